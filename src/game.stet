// One hour in the office: the clerk, the tickets, and what each player knows.
import ./clerk { Clerk }
import ./forecast { Forecast }
import ./ledger { Entry, Deal, leads_to, sales_in }
import ./notebook {
  Notebook, agree, calling, either_order, explaining, explaining_one_more, explains, having,
  having_one_more, leaves_calls_open, needing_every_step,
}
import ./rule { Number, Rule, Slot, Step, all_rules }
import ./sales { Sale, purchases, visitors_price, your_prices }
import ./setup { Setup }
import ./tickets {
  Holders, Offer, Seat, Tickets, can_offer, is_about, is_between_owners, is_swapped,
}
import ./visitor { Heard, Room, Verdict }

type Notebooks = List<Notebook> where it.size == 4

// A game can't be copied, so nobody can go back to an earlier one and undo a call, swap or sale.
pub unique type Game {
  pub readonly clerk: Clerk,
  pub readonly tickets: Tickets,
  pub readonly dealt: ProofOnly<Holders>,
  pub readonly slots: [Slot; 4],
  notebooks: Notebooks,
  pub readonly bystander: Notebook,
  heard: List<Heard> = [],
  pub readonly ledger: List<Entry> = [],
  pub readonly bid: Sale? = none,     // A visitor's offer for your step, until you answer it.
  will_shop: [Bool; 4] = [false; 4],  // Which seats have sold to you since their last turn.
}
  // The rule is fixed before play.
  claim every method { @clerk.secret() == (old @clerk).secret() }

  // No call is forgotten, so the clerk can't make it again.
  claim every method {
    @clerk.shown[..(old @clerk).shown.size] == (old @clerk).shown
  }

  // Who was told which step never changes, and no ticket appears or vanishes.
  claim every method { @slots == old @slots }
  claim every method {
    every number in 0..100 {
      (@tickets.holders[number] is none) == ((old @tickets).holders[number] is none)
    }
  }

  // A ticket that has been called stays with its holder.
  claim every method {
    every number in (old @clerk).shown {
      @tickets.holders[number] == (old @tickets).holders[number]
    }
  }

  // Nobody ever rules out the true rule.
  claim every notebook in @notebooks { notebook.candidates.has(@clerk.secret()) }
  claim @bystander.candidates.has(@clerk.secret())

  // The bystander's notebook has just the rules that would have made the same calls, and in which
  // every step changes a call by closing time. This fixes their order too, and how often each is
  // listed, which a forecast could notice.
  claim @bystander.candidates
    == explaining(needing_every_step(all_rules(), @clerk.shown[0]), @clerk.shown)

  // A player's has just those of them that fit the steps that the player was told or bought.
  claim every seat: Seat {
    @notebooks[Int(seat)].candidates == having(
      @bystander.candidates,
      known_slots(seat, @slots, sales_in(@ledger)),
      @clerk.secret(),
    )
  }

  // An offer that's waiting for its answer is for tickets that haven't been called.
  claim if @tickets.pending is some(offer) {
    not @clerk.shown.has(offer.given) and not @clerk.shown.has(offer.wanted)
  }

  // Nobody pays for a step that they were told or have bought before.
  claim every at in 0..sales_in(@ledger).size {
    is_new_and_first_hand(sales_in(@ledger)[at], @slots, sales_in(@ledger)[..at])
  }

  claim if @bid is some(sale) {
    sale.seller == :you and is_new_and_first_hand(sale, @slots, sales_in(@ledger))
  }

  // So you can't run out of prices.
  claim known_slots(:you, @slots, sales_in(@ledger)).all_distinct(slot => slot)

  // No visitor asks for your step once its notebook fixes all the remaining calls.
  claim if @bid is some(sale) { leaves_calls_open(@notebooks[Int(sale.buyer)], @clerk.shown) }

  // No deal is struck from the ledger or changed.
  claim every method { (old @ledger).is_prefix_of(@ledger) }

  // Its swaps account for where every ticket is.
  claim every method { @dealt == old @dealt }
  claim leads_to(@dealt, @ledger, @tickets.holders)

  // No offer is forgotten.
  claim every method { (old @heard).is_prefix_of(@heard) }

  // A visitor never asks about a pair of tickets that has come up before.
  claim every later in 0..@heard.size {
    offer = @heard[later].offer
    offer.from == :you or every earlier in 0..later {
      not is_about(@heard[earlier].offer, offer.given, offer.wanted)
    }
  }

// The slots whose steps the seat was told or has bought.
pub spec fn known_slots(seat: Seat, slots: [Slot; 4], sales: [Sale]) -> [Slot] {
  [slots[Int(seat)]] + sales.filter(sale => sale.buyer == seat).map(sale => sale.slot)
}

// Says that the step is new to the buyer, and is the one that the seller was told, so not resold.
spec fn is_new_and_first_hand(sale: Sale, slots: [Slot; 4], earlier: [Sale]) -> Bool {
  sale.slot == slots[Int(sale.seller)]
    and not known_slots(sale.buyer, slots, earlier).has(sale.slot)
}

// An offer to a visitor, and how it was answered.
pub data Exchange { offer: Offer, verdict: Verdict }

pub type Turn = passed | asked_you(Offer) | asked_visitor(Exchange)

// A sale to you, and the step that was whispered.
pub data Purchase { sale: Sale, step: Step }

// Your notes leave just one possibility for the step that you tried to buy.
pub type AlreadyKnown {}

pub type Shopping = nothing | asked_you(Sale) | bought(Sale)

pub fn Game.new(setup: Setup) -> Game {
  require setup.rule.needs_every_step(setup.yesterday)
  claim result.clerk.secret() == setup.rule and result.tickets.holders == setup.holders
  claim result.clerk.shown == [setup.yesterday] and result.slots == setup.slots
  claim result.tickets.pending is none and result.heard.is_empty()
  claim result.bid is none and result.will_shop == [false; 4]
  claim result.ledger.is_empty() and result.dealt == setup.holders

  bystander = Notebook().starting_from(setup.yesterday)
  proof filter_all(bystander.candidates, rule => explains(rule, [setup.yesterday]))
  prove every seat: Seat {
    slot = setup.slots[Int(seat)]
    bystander.knowing(slot, setup.rule.step(slot)).candidates
      == having(bystander.candidates, known_slots(seat, setup.slots, []), setup.rule)
  } by {
    filter_same(
      bystander.candidates,
      rule => rule.step(setup.slots[Int(seat)]) == setup.rule.step(setup.slots[Int(seat)]),
      rule => agree(rule, setup.rule, known_slots(seat, setup.slots, [])),
    )
  }

  Game {
    clerk: Clerk(setup.rule, setup.yesterday),
    tickets: Tickets(setup.holders),
    dealt: proof_only(setup.holders),
    slots: setup.slots,
    notebooks: setup.slots.map(slot => bystander.knowing(slot, setup.rule.step(slot))),
    bystander,
  }
}

pub fn Game.your_notebook(self) -> read Notebook {
  claim result.candidates
    == having(@bystander.candidates, known_slots(:you, @slots, sales_in(@ledger)), @clerk.secret())

  @notebooks[Int(Seat.you)]
}

// The step that you were told.
pub fn Game.your_step(self) -> Step {
  claim result == @clerk.secret().step(@slots[Int(Seat.you)])

  @known_step(:you, @slots[Int(Seat.you)])
}

pub fn Game.your_purchases(self) -> List<Purchase> {
  purchases(:you, @sales()).map(sale => Purchase { sale, step: @known_step(:you, sale.slot) })
}

// Reads a step that the seat was told or has bought. Every rule in its notebook has that step.
fn Game.known_step(self, seat: Seat, slot: Slot) -> Step {
  proved require known_slots(seat, @slots, sales_in(@ledger)).has(slot)
  claim result == @clerk.secret().step(slot)

  @notebooks[Int(seat)].candidates[0].step(slot)
}

pub fn Game.sales(self) -> List<Sale> {
  claim result == sales_in(@ledger)

  @ledger.filter_map(entry => if entry.deal is :sale(sale) { some(sale) } else { none })
}

// The visitors take turns at going first.
pub fn Game.turn_order(self) -> List<Seat> {
  visitors: [Seat; 3] = [:ada, :boris, :cleo]
  List.filled_by(3, at => visitors[(at + @clerk.calls_made()) % 3])
}

pub fn Game.call(edit self) -> Number {
  require not @clerk.is_closed(), @tickets.pending is none, @bid is none
  claim @tickets == old @tickets and @heard == old @heard
  claim @clerk.shown == (old @clerk).shown + [result]
  claim has_same_shopping(old self, self) and @ledger == old @ledger

  before = copy @clerk.shown
  called = @clerk.call()
  @bystander.hear(before, called)
  for edit notebook in @notebooks { notebook.hear(before, called) }

  // Each notebook lost the same rules as the bystander's, so it still differs by just its steps.
  prove every seat: Seat {
    @notebooks[Int(seat)].candidates == having(
      @bystander.candidates,
      known_slots(seat, @slots, sales_in(@ledger)),
      @clerk.secret(),
    )
  } by {
    either_order(
      (old @bystander).candidates,
      known_slots(seat, @slots, sales_in(@ledger)),
      @clerk.secret(),
      before,
      called,
    )
  }

  proof explaining_one_more(
    needing_every_step(all_rules(), before[0]),
    before,
    @clerk.shown,
    called,
  )
  called
}

// Makes your offer to whoever holds `wanted`, who answers at once.
pub fn Game.offer(edit self, given: Number, wanted: Number) -> Exchange {
  require @tickets.pending is none, @bid is none
  claim never panics
  claim @tickets.pending is none and has_same_shopping(old self, self)
  claim succeeds == can_offer(:you, given, wanted, (old @tickets).holders, @clerk.shown)
  claim if succeeds {
    result.offer.from == :you and result.offer.given == given and result.offer.wanted == wanted
  }

  claim if succeeds { is_by_consent(result, old self, self) } else { @tickets == old @tickets }
  claim if succeeds { is_recorded(result.offer, old self, self) } else { @heard == old @heard }
  claim if succeeds and result.verdict is :accepts {
    is_listed(:swap(result.offer), old self, self)
  } else {
    @ledger == old @ledger
  }

  @ask_visitor(:you, given, wanted)
}

// Lets a visitor make one offer, if it has one. An offer to you waits for `answer`.
pub fn Game.visitor_turn(edit self, seat: Seat) -> Turn {
  require seat != :you, @tickets.pending is none, @bid is none
  claim never panics
  claim has_same_shopping(old self, self)
  claim (result is :passed) == ((old self).wish_of(seat) is none)
  claim match result {
    :passed => @tickets == old @tickets and @heard == old @heard
    :asked_you(offer) => @tickets.holders == (old @tickets).holders and @tickets.pending == offer
    :asked_visitor(exchange) => is_by_consent(exchange, old self, self)
  }

  claim if result is :asked_you(offer) { offer.to == :you }
  claim if result is :asked_you(offer) | :asked_visitor(Exchange { offer, .. }) {
    (old self).wish_of(seat) == offer and is_recorded(offer, old self, self)
  }

  claim if result is :asked_visitor(Exchange { offer, verdict: :accepts }) {
    is_listed(:swap(offer), old self, self)
  } else {
    @ledger == old @ledger
  }

  // Your tickets never move on a visitor's turn.
  claim every number in 0..100 {
    (@tickets.holders[number] == :you) == ((old @tickets).holders[number] == :you)
  }

  wish = @wish_of(seat) else return :passed
  {
    if wish.to != :you {
      return :asked_visitor(@ask_visitor(seat, wish.given, wish.wanted))
    }

    offer = @tickets.propose(seat, wish.given, wish.wanted, @clerk.shown)
    @heard.push(Heard { offer, calls_made: @clerk.calls_made() })
    :asked_you(offer)
  } catch _ {
    panic("a visitor offers its own ticket for someone else's, and neither has been called")
  }
}

// Gives your answer to the offer that's waiting.
pub fn Game.answer(edit self, accepts: Bool) {
  require @tickets.pending is some(waiting) and waiting.to == :you
  claim @tickets.pending is none and @heard == old @heard and has_same_shopping(old self, self)
  claim if accepts and (old @tickets).pending is some(offer) {
    is_swapped(offer, (old @tickets).holders, @tickets.holders)
      and is_listed(:swap(offer), old self, self)
  } else {
    @tickets.holders == (old @tickets).holders and @ledger == old @ledger
  }

  @settle(:you, accepts)
}

// Buys you the step that a visitor was told. A visitor always sells.
pub fn Game.buy(edit self, seller: Seat) -> Purchase {
  require seller != :you, @tickets.pending is none, @bid is none
  claim never panics
  claim has_same_swaps_and_calls(old self, self) and @bid is none
  claim fails == ((old self).your_notebook().possible_steps(@slots[Int(seller)]).size == 1)
  claim if fails { identical(self, old self) }
  claim if succeeds {
    result.sale.buyer == :you
      and result.sale.seller == seller
      and result.sale.price == 5 + 5 * sales_in(old @ledger).count(sale => sale.buyer == :you)
      and result.step == @clerk.secret().step(@slots[Int(seller)])
      and is_listed(:sale(result.sale), old self, self)
  }

  // The seller goes shopping, and nobody else does.
  claim every seat: Seat {
    @will_shop[Int(seat)] == ((old @will_shop)[Int(seat)] or (succeeds and seat == seller))
  }

  slot = @slots[Int(seller)]
  if @your_notebook().settled_step(slot) is not none { fail AlreadyKnown {} }

  // There are only four steps, so this is at most your third purchase.
  proof pigeonhole_in_range(
    known_slots(:you, @slots, sales_in(@ledger)) + [slot],
    known => Int(known),
    0,
    4,
  )
  sale = Sale { buyer: :you, seller, slot, price: your_prices[purchases(:you, @sales()).size] }
  @will_shop[Int(seller)] = true
  Purchase { sale, step: @sell(sale) }
}

// Gives a visitor who has sold to you its one try at buying a step. A bid for yours waits for
// `answer_bid`, and another visitor always sells.
pub fn Game.shop(edit self, seat: Seat) -> Shopping {
  require seat != :you, @tickets.pending is none, @bid is none
  claim never panics
  claim has_same_swaps_and_calls(old self, self)
  claim (result is :nothing) == ((old self).step_wish_of(seat) is none)
  claim match result {
    :nothing => @bid is none
    :asked_you(sale) => @bid == sale
    :bought(sale) => @bid is none and sale.seller != :you
  }

  claim if result is :asked_you(sale) | :bought(sale) {
    (old self).step_wish_of(seat) == sale
      and (old @will_shop)[Int(seat)]
      and sale.buyer == seat
      and sale.price == 5
  }

  claim if result is :bought(sale) {
    is_listed(:sale(sale), old self, self)
  } else {
    @ledger == old @ledger
  }

  // That was its one try, and selling to it sends nobody shopping.
  claim every other: Seat {
    @will_shop[Int(other)] == ((old @will_shop)[Int(other)] and other != seat)
  }

  wish = @step_wish_of(seat)
  @will_shop[Int(seat)] = false
  sale = wish else return :nothing
  if sale.seller is :you {
    @bid = sale
    return :asked_you(sale)
  }

  _ = @sell(sale)
  :bought(sale)
}

// Gives your answer to the bid that's waiting.
pub fn Game.answer_bid(edit self, accepts: Bool) {
  require @bid is not none
  claim never panics
  claim has_same_swaps_and_calls(old self, self) and @bid is none and @will_shop == old @will_shop
  claim if accepts and old @bid is some(sale) {
    is_listed(:sale(sale), old self, self)
  } else {
    @ledger == old @ledger
  }

  sale = @bid.take() else panic("a bid is waiting")
  if accepts { _ = @sell(sale) }
}

// Makes an agreed sale. The seller reads the step from their own notebook, and the buyer notes it.
fn Game.sell(edit self, sale: Sale) -> Step {
  proved require is_new_and_first_hand(sale, @slots, sales_in(@ledger)) and @bid is none

  // No visitor pays for a step once its notebook fixes all the remaining calls.
  proved require sale.buyer == :you or leaves_calls_open(@notebooks[Int(sale.buyer)], @clerk.shown)
  claim result == @clerk.secret().step(sale.slot)
  claim is_listed(:sale(sale), old self, self)

  spec known = known_slots(sale.buyer, @slots, sales_in(@ledger))
  step = @known_step(sale.seller, sale.slot)
  @notebooks[Int(sale.buyer)] = @notebooks[Int(sale.buyer)].knowing(sale.slot, step)
  @ledger.push(Entry { deal: :sale(sale), calls_made: @clerk.calls_made() })

  // The buyer knows one more slot, and nobody else does.
  prove every seat: Seat {
    known_slots(seat, @slots, sales_in(@ledger))
      == if seat == sale.buyer {
        known + [sale.slot]
      } else {
        known_slots(seat, @slots, sales_in(old @ledger))
      }
  }

  proof having_one_more(@bystander.candidates, known, @clerk.secret(), sale.slot)
  step
}

fn Game.ask_visitor(edit self, from: Seat, given: Number, wanted: Number) -> Exchange {
  require @tickets.pending is none
  proved require from == :you
    or every earlier in @heard { not is_about(earlier.offer, given, wanted) }

  offer = @tickets.propose(from, given, wanted, @clerk.shown)
  verdict = @verdict_on(offer)
  @settle(offer.to, verdict is :accepts)
  @heard.push(Heard { offer, calls_made: @clerk.calls_made() })
  Exchange { offer, verdict }
}

// Answers the offer that's waiting. Every swap is made here.
fn Game.settle(edit self, by: Seat, accepts: Bool) {
  proved require @tickets.pending is some(waiting) and waiting.to == by

  offer = @tickets.pending else panic("an offer is waiting")
  @tickets.answer(by, accepts)
  if accepts {
    @ledger.push(Entry { deal: :swap(offer), calls_made: @clerk.calls_made() })
  }
}

// Says that the offer was between the owners, that the verdict was its receiver's own, and that the
// tickets moved only if that was a yes.
spec fn is_by_consent(exchange: Exchange, before: Game, after: Game) -> Bool {
  is_between_owners(exchange.offer, before.tickets.holders)
    and exchange.verdict == before.verdict_on(exchange.offer)
    and if exchange.verdict is :accepts {
      is_swapped(exchange.offer, before.tickets.holders, after.tickets.holders)
    } else {
      after.tickets.holders == before.tickets.holders
    }
}

// Says that the record has gained this offer, with the time when it was made, and no other.
spec fn is_recorded(offer: Offer, before: Game, after: Game) -> Bool {
  after.heard == before.heard + [Heard { offer, calls_made: before.clerk.calls_made() }]
}

// Says that the ledger has gained this deal, with the time when it was made, and no other.
spec fn is_listed(deal: Deal, before: Game, after: Game) -> Bool {
  after.ledger == before.ledger + [Entry { deal, calls_made: before.clerk.calls_made() }]
}

spec fn has_same_shopping(before: Game, after: Game) -> Bool {
  after.bid == before.bid and after.will_shop == before.will_shop
}

// A sale moves no ticket, takes no time, and isn't remembered as an eager offer.
spec fn has_same_swaps_and_calls(before: Game, after: Game) -> Bool {
  after.tickets == before.tickets
    and after.heard == before.heard
    and after.clerk.shown == before.clerk.shown
}

fn Game.wish_of(self, seat: Seat) -> Offer? {
  visitor.choose_offer(seat, @notebooks[Int(seat)], @room())
}

fn Game.step_wish_of(self, buyer: Seat) -> Sale? {
  claim if result is some(sale) { is_new_and_first_hand(sale, @slots, sales_in(@ledger)) }
  claim if @will_shop[Int(buyer)] {
    result?.seller == visitor.choose_seller(@notebooks[Int(buyer)], @slots, @clerk.shown)
  }

  if not @will_shop[Int(buyer)] { return none }

  // A step that it already knows is settled in its notebook, so it won't choose that one.
  prove every slot in known_slots(buyer, @slots, sales_in(@ledger)) {
    @notebooks[Int(buyer)].settled_step(slot) is not none
  }

  seller = try visitor.choose_seller(@notebooks[Int(buyer)], @slots, @clerk.shown)
  Sale { buyer, seller, slot: @slots[Int(seller)], price: visitors_price }
}

fn Game.verdict_on(self, offer: Offer) -> Verdict {
  // A visitor never accepts a loss by its own notebook, which knows more than the bystander's.
  claim if result is :accepts {
    forecast = Forecast(@notebooks[Int(offer.to)], @clerk.shown)
    forecast.wait_seconds(offer.given) < forecast.wait_seconds(offer.wanted)
  }

  visitor.judge(offer, @notebooks[Int(offer.to)], @room())
}

fn Game.room(self) -> Room {
  Room {
    shown: @clerk.shown,
    holders: @tickets.holders,
    heard: @heard,
    slots: @slots,
    bystander: @bystander,
  }
}

// Says that two games differ only in the steps that the seat wasn't told and hasn't bought.
pub spec fn look_alike(a: Game, b: Game, seat: Seat) -> Bool {
  a.clerk.shown == b.clerk.shown
    and a.tickets == b.tickets
    and a.heard == b.heard
    and a.slots == b.slots
    and sales_in(a.ledger) == sales_in(b.ledger)
    and a.will_shop == b.will_shop
    and agree(a.clerk.secret(), b.clerk.secret(), known_slots(seat, a.slots, sales_in(a.ledger)))
}

// In two such games, the seat has the same notebook.
pub proof fn notebooks_match(a: Game, b: Game, seat: Seat) {
  require look_alike(a, b, seat)
  claim identical(a.notebooks[Int(seat)], b.notebooks[Int(seat)])

  known = known_slots(seat, a.slots, sales_in(a.ledger))
  filter_same(
    a.bystander.candidates,
    rule => agree(rule, a.clerk.secret(), known),
    rule => agree(rule, b.clerk.secret(), known),
  )
}

// A visitor's offers and answers never depend on a step that it wasn't told and hasn't bought.
pub proof fn visitors_cannot_peek(a: Game, b: Game, seat: Seat, offer: Offer) {
  require look_alike(a, b, seat)
  claim a.wish_of(seat) == b.wish_of(seat)
  claim a.step_wish_of(seat) == b.step_wish_of(seat)
  claim if offer.to == seat { a.verdict_on(offer) == b.verdict_on(offer) }
  claim a.turn_order() == b.turn_order()

  notebooks_match(a, b, seat)
}
