// Who holds each ticket. The only way to move one is an offer from one owner and a yes from the
// other.
import ./rule { Number }

pub type Seat = you | ada | boris | cleo

// The holder of each number, or none if no ticket has that number. So a ticket can't have two.
pub type Holders = [Seat?; 100]

// `from` will hand over `given` if `to` hands over `wanted`.
pub data Offer { from: Seat, given: Number, to: Seat, wanted: Number }

pub type BadOffer =
  | not_yours(Number)
  | nobody_holds(Number)
  | already_yours(Number)
  | already_called(Number)

pub type Tickets { pub readonly holders: Holders, pub readonly pending: Offer? = none }
  // No ticket appears or vanishes.
  claim every method {
    every number in 0..100 {
      (@holders[number] is none) == ((old @holders)[number] is none)
    }
  }

  // An offer that's waiting for its answer is between the two tickets' owners.
  claim if @pending is some(offer) { is_between_owners(offer, @holders) }

pub spec fn is_between_owners(offer: Offer, holders: Holders) -> Bool {
  offer.from != offer.to
    and holders[offer.given] == offer.from
    and holders[offer.wanted] == offer.to
}

pub spec fn can_offer(
  from: Seat,
  given: Number,
  wanted: Number,
  holders: Holders,
  shown: [Number],
) -> Bool {
  holders[given] == from
    and holders[wanted] is not none
    and holders[wanted] != from
    and not shown.has(given)
    and not shown.has(wanted)
}

// Says that the offer is about these two tickets, whichever way round.
pub spec fn is_about(offer: Offer, one: Number, other: Number) -> Bool {
  (offer.given == one and offer.wanted == other) or (offer.given == other and offer.wanted == one)
}

// Says that the offer's two tickets changed hands, and that no other did.
pub spec fn is_swapped(offer: Offer, before: Holders, after: Holders) -> Bool {
  after[offer.given] == offer.to and after[offer.wanted] == offer.from and every number in 0..100 {
    number == offer.given or number == offer.wanted or after[number] == before[number]
  }
}

pub fn Tickets.new(holders: Holders) -> Tickets {
  claim result.holders == holders and result.pending is none

  Tickets { holders }
}

// Returns the seat's tickets, lowest first, including any that have been called.
pub fn Tickets.hand(self, seat: Seat) -> List<Number> {
  claim every number: Number { result.has(number) == (@holders[number] == seat) }
  claim result == range_list(0, 100).filter(number => @holders[number] == seat)

  var hand = List<Number>()
  for number in 0..100 {
    if @holders[number] == seat { hand.push(number) }
  }

  hand
}

// Puts an offer to whoever holds `wanted`. Making it is the first owner's consent.
pub fn Tickets.propose(
  edit self,
  from: Seat,
  given: Number,
  wanted: Number,
  shown: [Number],
) -> Offer {
  require @pending is none
  claim @holders == old @holders
  claim succeeds == can_offer(from, given, wanted, @holders, shown)
  claim if succeeds {
    @pending == result and result.from == from and result.given == given and result.wanted == wanted
  } else {
    @pending is none
  }

  if @holders[given] != from { fail BadOffer.not_yours(given) }
  to = @holders[wanted] else fail BadOffer.nobody_holds(wanted)
  if to == from { fail BadOffer.already_yours(wanted) }
  if shown.has(given) { fail BadOffer.already_called(given) }
  if shown.has(wanted) { fail BadOffer.already_called(wanted) }

  offer = Offer { from, given, to, wanted }
  @pending = offer
  offer
}

// Settles the pending offer. Only the player that it was put to can answer.
pub fn Tickets.answer(edit self, by: Seat, accepts: Bool) {
  proved require @pending is some(offer) and offer.to == by
  claim @pending is none
  claim if accepts and old @pending is some(offer) {
    is_swapped(offer, old @holders, @holders)
  } else {
    @holders == old @holders
  }

  offer = @pending.take() else panic("an offer is pending")
  if accepts {
    @holders[offer.given] = by
    @holders[offer.wanted] = offer.from
  }
}
