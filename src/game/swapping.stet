// Offers for tickets, and their answers.
part of game

// An offer to a visitor, and how it was answered.
pub data Exchange { offer: Offer, verdict: Verdict }

pub type Turn = passed | asked_you(Offer) | asked_visitor(Exchange)

// Makes your offer to whoever holds `wanted`, who answers at once.
pub fn Game.offer(edit self, given: Number, wanted: Number) -> Exchange {
  require @tickets.pending is none, @bid is none
  claim never panics
  claim @tickets.pending is none and has_same_shopping(old self, self)
  claim succeeds == can_offer(:you, given, wanted, (old @tickets).holders, @clerk.shown)
  claim if succeeds {
    result.offer.from == :you and result.offer.given == given and result.offer.wanted == wanted
  }

  claim if succeeds { is_by_consent(result, old self, self) } else { @tickets == old @tickets }
  claim if succeeds { is_recorded(result.offer, old self, self) } else { @heard == old @heard }
  claim if succeeds and result.verdict is :accepts {
    is_listed(:swap(result.offer), old self, self)
  } else {
    @ledger == old @ledger
  }

  @ask_visitor(:you, given, wanted)
}

// Lets a visitor make one offer, if it has one. An offer to you waits for `answer`.
pub fn Game.visitor_turn(edit self, seat: Seat) -> Turn {
  require seat != :you, @tickets.pending is none, @bid is none
  claim never panics
  claim has_same_shopping(old self, self)
  claim (result is :passed) == ((old self).wish_of(seat) is none)
  claim match result {
    :passed => @tickets == old @tickets and @heard == old @heard
    :asked_you(offer) => @tickets.holders == (old @tickets).holders and @tickets.pending == offer
    :asked_visitor(exchange) => is_by_consent(exchange, old self, self)
  }

  claim if result is :asked_you(offer) { offer.to == :you }
  claim if result is :asked_you(offer) | :asked_visitor(Exchange { offer, .. }) {
    (old self).wish_of(seat) == offer and is_recorded(offer, old self, self)
  }

  claim if result is :asked_visitor(Exchange { offer, verdict: :accepts }) {
    is_listed(:swap(offer), old self, self)
  } else {
    @ledger == old @ledger
  }

  // Your tickets never move on a visitor's turn.
  claim every number in 0..100 {
    (@tickets.holders[number] == :you) == ((old @tickets).holders[number] == :you)
  }

  wish = @wish_of(seat) else return :passed
  {
    if wish.to != :you {
      return :asked_visitor(@ask_visitor(seat, wish.given, wish.wanted))
    }

    offer = @tickets.propose(seat, wish.given, wish.wanted, @clerk.shown)
    @heard.push(Heard { offer, calls_made: @clerk.calls_made() })
    :asked_you(offer)
  } catch _ {
    panic("a visitor offers its own ticket for someone else's, and neither has been called")
  }
}

// Gives your answer to the offer that's waiting.
pub fn Game.answer(edit self, accepts: Bool) {
  require @tickets.pending is some(waiting) and waiting.to == :you
  claim @tickets.pending is none and @heard == old @heard and has_same_shopping(old self, self)
  claim if accepts and (old @tickets).pending is some(offer) {
    is_swapped(offer, (old @tickets).holders, @tickets.holders)
      and is_listed(:swap(offer), old self, self)
  } else {
    @tickets.holders == (old @tickets).holders and @ledger == old @ledger
  }

  @settle(:you, accepts)
}

fn Game.ask_visitor(edit self, from: Seat, given: Number, wanted: Number) -> Exchange {
  require @tickets.pending is none
  proved require from == :you
    or every earlier in @heard { not is_about(earlier.offer, given, wanted) }

  offer = @tickets.propose(from, given, wanted, @clerk.shown)
  verdict = @verdict_on(offer)
  @settle(offer.to, verdict is :accepts)
  @heard.push(Heard { offer, calls_made: @clerk.calls_made() })
  Exchange { offer, verdict }
}

// Answers the offer that's waiting. Every swap is made here.
fn Game.settle(edit self, by: Seat, accepts: Bool) {
  proved require @tickets.pending is some(waiting) and waiting.to == by

  offer = @tickets.pending else panic("an offer is waiting")
  @tickets.answer(by, accepts)
  if accepts {
    @ledger.push(Entry { deal: :swap(offer), calls_made: @clerk.calls_made() })
  }
}

fn Game.wish_of(self, seat: Seat) -> Offer? {
  visitor.choose_offer(seat, @notebooks[Int(seat)], @room())
}

fn Game.verdict_on(self, offer: Offer) -> Verdict {
  // A visitor never accepts a loss by its own notebook. `judge` claims that of whichever notebook
  // it's given, so this is what shows that it's given the right one.
  claim if result is :accepts {
    forecast = Forecast(@notebooks[Int(offer.to)], @clerk.shown)
    forecast.wait_seconds(offer.given) < forecast.wait_seconds(offer.wanted)
  }

  visitor.judge(offer, @notebooks[Int(offer.to)], @room())
}

fn Game.room(self) -> Room {
  Room {
    shown: @clerk.shown,
    holders: @tickets.holders,
    heard: @heard,
    slots: @slots,
    bystander: @bystander,
  }
}

// Says that no ticket appeared or vanished, and that each that had been called is where it was.
spec fn keeps_tickets(before: Holders, after: Holders, shown: [Number]) -> Bool {
  (every number in 0..100 { (after[number] is none) == (before[number] is none) })
    and every number in shown { after[number] == before[number] }
}

spec fn are_proper_offers(heard: [Heard], pending: Offer?, shown: [Number]) -> Bool {
  // An offer that's waiting for its answer is for tickets that haven't been called.
  if pending is some(offer) and (shown.has(offer.given) or shown.has(offer.wanted)) { return false }

  // A visitor never asks about a pair of tickets that has come up before.
  every later in 0..heard.size {
    offer = heard[later].offer
    offer.from == :you or every earlier in 0..later {
      not is_about(heard[earlier].offer, offer.given, offer.wanted)
    }
  }
}

// Says that the offer was between the owners, that the verdict was its receiver's own, and that the
// tickets moved only if that was a yes.
spec fn is_by_consent(exchange: Exchange, before: Game, after: Game) -> Bool {
  is_between_owners(exchange.offer, before.tickets.holders)
    and exchange.verdict == before.verdict_on(exchange.offer)
    and if exchange.verdict is :accepts {
      is_swapped(exchange.offer, before.tickets.holders, after.tickets.holders)
    } else {
      after.tickets.holders == before.tickets.holders
    }
}

// Says that the record has gained this offer, with the time when it was made, and no other.
spec fn is_recorded(offer: Offer, before: Game, after: Game) -> Bool {
  after.heard == before.heard + [Heard { offer, calls_made: before.clerk.calls_made() }]
}
