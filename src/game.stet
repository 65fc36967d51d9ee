// One hour in the office: the clerk, the tickets, and what each player knows. The moves are in
// the parts, with the terms that their claims use.
import ./clerk { Clerk }
import ./forecast { Forecast }
import ./ledger { Deal, Entry, leads_to, sales_in }
import ./notebook {
  Notebook, agree, calling, either_order, explaining, explaining_one_more, explains, having,
  having_one_more, leaves_calls_open, needing_every_step, truth_is_kept,
}
import ./rule { History, Number, Rule, Slot, Step, all_rules }
import ./sales { Sale, purchases, visitors_price, your_prices }
import ./setup { Setup }
import ./tickets {
  Holders, Offer, Seat, Tickets, can_offer, is_about, is_between_owners, is_swapped,
}
import ./visitor { Heard, Room, Verdict }

part game/swapping, game/buying, game/shopping, game/secrecy

type Notebooks = List<Notebook> where it.size == 4

// A game can't be copied, so nobody can go back to an earlier one and undo a call, swap or sale.
pub unique type Game {
  pub readonly clerk: Clerk,
  pub readonly tickets: Tickets,
  pub readonly dealt: ProofOnly<Holders>,
  pub readonly slots: [Slot; 4],
  notebooks: Notebooks,
  pub readonly bystander: Notebook,
  heard: List<Heard> = [],
  pub readonly ledger: List<Entry> = [],
  pub readonly bid: Sale? = none,     // A visitor's offer for your step, until you answer it.
  will_shop: [Bool; 4] = [false; 4],  // Which seats have sold to you since their last turn.
}
  // The rule is fixed before play, and no ticket appears or vanishes. Clerk and Tickets claim that
  // of their own methods, but a method here could replace either one, so the proof needs both.
  claim every method { @clerk.secret() == (old @clerk).secret() }
  claim every method {
    keeps_tickets((old @tickets).holders, @tickets.holders, (old @clerk).shown)
  }

  // Nobody ever rules out the true rule. The exact lists below don't say that by themselves, since
  // they don't say that the true rule needs every step.
  claim every notebook in @notebooks { notebook.candidates.has(@clerk.secret()) }
  claim @bystander.candidates.has(@clerk.secret())

  // The bystander's notebook has just the rules that would have made the same calls, and in which
  // every step changes a call by closing time. This fixes their order too, and how often each is
  // listed, which a forecast could notice.
  claim @bystander.candidates
    == explaining(needing_every_step(all_rules(), @clerk.shown[0]), @clerk.shown)

  // A player's has just those of them that fit the steps that the player was told or bought.
  claim every seat: Seat {
    @notebooks[Int(seat)].candidates
      == having(@bystander.candidates, known_slots(seat, @slots, @ledger), @clerk.secret())
  }

  // The past is never rewritten: not the setup, nor any call, offer or deal.
  claim every method {
    @slots == old @slots
      and @dealt == old @dealt
      and @clerk.shown[..(old @clerk).shown.size] == (old @clerk).shown
      and (old @heard).is_prefix_of(@heard)
      and (old @ledger).is_prefix_of(@ledger)
  }

  // The ledger's swaps account for where every ticket is.
  claim leads_to(@dealt, @ledger, @tickets.holders)

  // Every offer, sale and bid has kept to the rules in the part that makes it.
  claim are_proper_offers(@heard, @tickets.pending, @clerk.shown)
  claim are_proper_sales(@ledger, @slots)
  claim if @bid is some(sale) {
    is_proper_bid(sale, @slots, @ledger, @notebooks[Int(sale.buyer)], @clerk.shown)
  }

pub fn Game.new(setup: Setup) -> Game {
  require setup.rule.needs_every_step(setup.yesterday)
  claim result.clerk.secret() == setup.rule and result.tickets.holders == setup.holders
  claim result.clerk.shown == [setup.yesterday] and result.slots == setup.slots
  claim result.tickets.pending is none and result.heard.is_empty()
  claim result.bid is none and result.will_shop == [false; 4]
  claim result.ledger.is_empty() and result.dealt == setup.holders

  bystander = Notebook().starting_from(setup.yesterday)
  proof filter_all(bystander.candidates, rule => explains(rule, [setup.yesterday]))
  prove every seat: Seat {
    slot = setup.slots[Int(seat)]
    bystander.knowing(slot, setup.rule.step(slot)).candidates
      == having(bystander.candidates, known_slots(seat, setup.slots, []), setup.rule)
  } by {
    filter_same(
      bystander.candidates,
      rule => rule.step(setup.slots[Int(seat)]) == setup.rule.step(setup.slots[Int(seat)]),
      rule => agree(rule, setup.rule, known_slots(seat, setup.slots, [])),
    )
  }

  Game {
    clerk: Clerk(setup.rule, setup.yesterday),
    tickets: Tickets(setup.holders),
    dealt: proof_only(setup.holders),
    slots: setup.slots,
    notebooks: setup.slots.map(slot => bystander.knowing(slot, setup.rule.step(slot))),
    bystander,
  }
}

pub fn Game.your_notebook(self) -> read Notebook {
  claim result.candidates
    == having(@bystander.candidates, known_slots(:you, @slots, @ledger), @clerk.secret())

  @notebooks[Int(Seat.you)]
}

// The step that you were told.
pub fn Game.your_step(self) -> Step {
  claim result == @clerk.secret().step(@slots[Int(Seat.you)])

  @known_step(:you, @slots[Int(Seat.you)])
}

// Reads a step that the seat was told or has bought. Every rule in its notebook has that step.
fn Game.known_step(self, seat: Seat, slot: Slot) -> Step {
  proved require known_slots(seat, @slots, @ledger).has(slot)
  claim result == @clerk.secret().step(slot)

  @notebooks[Int(seat)].candidates[0].step(slot)
}

// The visitors take turns at going first.
pub fn Game.turn_order(self) -> List<Seat> {
  visitors: [Seat; 3] = [:ada, :boris, :cleo]
  List.filled_by(3, at => visitors[(at + @clerk.calls_made()) % 3])
}

pub fn Game.call(edit self) -> Number {
  require not @clerk.is_closed(), @tickets.pending is none, @bid is none
  claim @tickets == old @tickets and @heard == old @heard
  claim @clerk.shown == (old @clerk).shown + [result]
  claim has_same_shopping(old self, self) and @ledger == old @ledger

  before = copy @clerk.shown
  called = @clerk.call()
  @bystander.hear(before, called)
  for edit notebook in @notebooks { notebook.hear(before, called) }

  // Each notebook lost the same rules as the bystander's, so it still differs by just its steps.
  prove every seat: Seat {
    @notebooks[Int(seat)].candidates
      == having(@bystander.candidates, known_slots(seat, @slots, @ledger), @clerk.secret())
  } by {
    either_order(
      (old @bystander).candidates,
      known_slots(seat, @slots, @ledger),
      @clerk.secret(),
      before,
      called,
    )
  }

  // So each still has the true rule, as the bystander's does.
  prove every seat: Seat { @notebooks[Int(seat)].candidates.has(@clerk.secret()) } by {
    truth_is_kept(@bystander.candidates, known_slots(seat, @slots, @ledger), @clerk.secret())
  }

  proof explaining_one_more(
    needing_every_step(all_rules(), before[0]),
    before,
    @clerk.shown,
    called,
  )
  called
}

// The slots whose steps the seat was told or has bought.
pub spec fn known_slots(seat: Seat, slots: [Slot; 4], entries: [Entry]) -> [Slot] {
  [slots[Int(seat)]] + sales_in(entries).filter(sale => sale.buyer == seat).map(sale => sale.slot)
}

// Says that the ledger has gained this deal, with the time when it was made, and no other.
spec fn is_listed(deal: Deal, before: Game, after: Game) -> Bool {
  after.ledger == before.ledger + [Entry { deal, calls_made: before.clerk.calls_made() }]
}
