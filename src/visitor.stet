// How a computer visitor makes and answers offers, and shops for a step. Nothing here can reach the
// clerk, or anyone else's notebook.
import ./forecast { Forecast, SavingSeconds, WaitSeconds }
import ./notebook { Notebook, leaves_calls_open }
import ./rule { History, Number, Slot }
import ./tickets { Holders, Offer, Seat, is_about, is_between_owners }

// An offer that the whole room heard, after this many calls.
pub data Heard { offer: Offer, calls_made: Int }

// What everyone in the room knows. `slots` says which step each seat was told, but not what it is,
// and `bystander` is the notebook of someone who was told nothing.
pub data Room {
  shown: read History,
  holders: Holders,
  heard: [Heard],
  slots: [Slot; 4],
  bystander: read Notebook,
}

pub type Verdict = accepts | not_interested | suspicious

type Percent = Int where 0 <= it <= 100

// A visitor doesn't bother to ask for less than this.
const least_saving_seconds = 30

const suspicion_per_eager_offer = 10

// How suspicious each visitor is of a first offer. You make up your own mind.
table wariness(seat: Seat) -> Percent {
  :you or :ada => 0
  :boris       => 5
  :cleo        => 15
}

// Looks for a swap that's good by the visitor's own notebook, but that a bystander would think is
// no loss for the other side. Those are the swaps that its secret step is good for.
pub fn choose_offer(seat: Seat, notebook: Notebook, room: Room) -> Offer? {
  require notebook.candidates.size > 0, room.bystander.candidates.size > 0
  claim if result is some(offer) { is_open_to(seat, offer, room) }
  claim if result is some(offer) {
    every earlier in room.heard { not is_about(earlier.offer, offer.given, offer.wanted) }
  }

  claim never panics

  waits = expected_waits(notebook, room)
  possible_offers(seat, room)
    .filter(offer => appeal(offer, waits) > 0 and not was_tried(offer, room.heard))
    .max_by(offer => appeal(offer, waits))
}

// Says that the seat offers its own ticket for someone else's, and that neither has been called.
spec fn is_open_to(seat: Seat, offer: Offer, room: Room) -> Bool {
  offer.from == seat
    and is_between_owners(offer, room.holders)
    and not room.shown.has(offer.given)
    and not room.shown.has(offer.wanted)
}

fn possible_offers(from: Seat, room: Room) -> List<Offer> {
  claim every offer in result { is_open_to(from, offer, room) }
  claim never panics

  var offers = List<Offer>()
  for given, owner in room.holders {
    if owner != from or room.shown.has(given) { continue }
    for wanted, holder in room.holders {
      if holder is some(to) and to != from and not room.shown.has(wanted) {
        offers.push(Offer { from, given, to, wanted })
      }
    }
  }

  offers
}

// A ticket's expected wait, by the visitor's own notebook and by a bystander's.
type Waits { own: WaitSeconds, common: WaitSeconds }

fn expected_waits(notebook: Notebook, room: Room) -> Map<Number, Waits> {
  require notebook.candidates.size > 0, room.bystander.candidates.size > 0
  claim never panics
  claim every ticket: Number {
    if room.holders[ticket] is not none { result.has(ticket) }
  }

  own = Forecast(notebook, room.shown)
  common = Forecast(room.bystander, room.shown)
  var waits = Map<Number, Waits>()
  for ticket, holder in room.holders {
    if holder is none { continue }
    waits[ticket] = Waits { own: own.wait_seconds(ticket), common: common.wait_seconds(ticket) }
  }

  waits
}

// Is 0 for a swap that isn't worth asking for. One that looks generous is likelier to be accepted.
fn appeal(offer: Offer, waits: Map<Number, Waits>) -> Int {
  given = waits.get(offer.given) else panic("every held ticket has its waits")
  wanted = waits.get(offer.wanted) else panic("every held ticket has its waits")
  saving = given.own - wanted.own
  seeming_gift = wanted.common - given.common
  if saving < least_saving_seconds or seeming_gift < 0 { 0 } else { saving + seeming_gift }
}

// A swap back counts too, so that two tickets don't go to and fro.
fn was_tried(offer: Offer, heard: [Heard]) -> Bool {
  heard.any(earlier => {
    pair = (earlier.offer.given, earlier.offer.wanted)
    pair == (offer.given, offer.wanted) or pair == (offer.wanted, offer.given)
  })
}

// Picks whoever was told the step with the most possibilities left, or the earlier step on a tie.
// Returns none if the remaining calls are settled, since no step could help then.
pub fn choose_seller(notebook: Notebook, slots: [Slot; 4], shown: History) -> Seat? {
  require notebook.candidates.size > 0
  claim (result is none)
    == (not leaves_calls_open(notebook, shown)
      or every seat: Seat { openness(notebook, slots[Int(seat)]) == 1 })
  claim if result is some(seller) {
    wanted = slots[Int(seller)]
    openness(notebook, wanted) > 1 and every slot in slots {
      openness(notebook, slot) < openness(notebook, wanted)
        or (openness(notebook, slot) == openness(notebook, wanted) and Int(wanted) <= Int(slot))
    }
  }

  if Forecast(notebook, shown).is_settled() { return none }

  Seat.all
    .filter(seat => notebook.settled_step(slots[Int(seat)]) is none)
    .min_by(seat => (-notebook.possible_steps(slots[Int(seat)]).size, Int(slots[Int(seat)])))
}

spec fn openness(notebook: Notebook, slot: Slot) -> Int { notebook.possible_steps(slot).size }

// Answers an offer that was put to the visitor with this notebook. `room.heard` doesn't have it
// yet.
pub fn judge(offer: Offer, notebook: Notebook, room: Room) -> Verdict {
  require notebook.candidates.size > 0
  claim never panics

  // A visitor never takes a swap that it expects to lose by.
  claim if result is :accepts {
    forecast = Forecast(notebook, room.shown)
    forecast.wait_seconds(offer.given) < forecast.wait_seconds(offer.wanted)
  }

  expected = saving_for_receiver(offer, notebook, room.shown)

  // "What do they know that I don't?" The visitor tries each step that they may have been told.
  slot = room.slots[Int(offer.from)]
  var feared = expected
  for step in notebook.possible_steps(slot) {
    feared = min(feared, saving_for_receiver(offer, notebook.knowing(slot, step), room.shown))
  }

  weigh(expected, feared, suspicion(offer.to, eagerness(offer, room.heard, room.shown.size - 1)))
}

fn saving_for_receiver(offer: Offer, notebook: Notebook, shown: History) -> SavingSeconds {
  Forecast(notebook, shown).saving_seconds(gives: offer.wanted, gets: offer.given)
}

// Counts the asker's earlier offers that were made to the same visitor since the last call, or that
// were about either of the same tickets.
fn eagerness(offer: Offer, heard: [Heard], calls_made: Int) -> Size {
  // Nobody can keep on about a ticket unnoticed, whoever held it at the time.
  claim result >= heard.count(earlier => {
    earlier.offer.from == offer.from
      and (names(earlier.offer, offer.given) or names(earlier.offer, offer.wanted))
  })

  tickets = [offer.given, offer.wanted]
  heard.count(earlier => {
    is_pestering = earlier.offer.to == offer.to and earlier.calls_made == calls_made
    is_harping = tickets.has(earlier.offer.given) or tickets.has(earlier.offer.wanted)
    earlier.offer.from == offer.from and (is_pestering or is_harping)
  })
}

spec fn names(offer: Offer, ticket: Number) -> Bool {
  offer.given == ticket or offer.wanted == ticket
}

fn suspicion(seat: Seat, eager_offers: Size) -> Percent {
  min(wariness(seat) + suspicion_per_eager_offer * eager_offers, 100)
}

// The more suspicious a visitor is, the more it goes by what it fears and not by what it expects.
fn weigh(expected: SavingSeconds, feared: SavingSeconds, doubt: Percent) -> Verdict {
  require feared <= expected
  claim if result is :accepts { expected > 0 }
  claim if feared > 0 { result is :accepts }

  if expected <= 0 { return :not_interested }
  if expected * (100 - doubt) + feared * doubt > 0 { :accepts } else { :suspicious }
}

pub proof fn eagerness_never_helps(
  seat: Seat,
  expected: SavingSeconds,
  feared: SavingSeconds,
  fewer: Size,
  more: Size,
) {
  require feared <= expected, fewer <= more
  claim if weigh(expected, feared, suspicion(seat, more)) is :accepts {
    weigh(expected, feared, suspicion(seat, fewer)) is :accepts
  }
}
