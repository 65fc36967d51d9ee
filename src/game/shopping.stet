// A visitor's one try at buying a step, after it has sold its own to you.
part of game

pub type Shopping = nothing | asked_you(Sale) | bought(Sale)

// Gives a visitor who has sold to you its one try at buying a step. A bid for yours waits for
// `answer_bid`, and another visitor always sells.
pub fn Game.shop(edit self, seat: Seat) -> Shopping {
  require seat != :you, @tickets.pending is none, @bid is none
  claim never panics
  claim has_same_swaps_and_calls(old self, self)
  claim (result is :nothing) == ((old self).step_wish_of(seat) is none)
  claim match result {
    :nothing => @bid is none
    :asked_you(sale) => @bid == sale
    :bought(sale) => @bid is none and sale.seller != :you
  }

  claim if result is :asked_you(sale) | :bought(sale) {
    (old self).step_wish_of(seat) == sale
      and (old @will_shop)[Int(seat)]
      and sale.buyer == seat
      and sale.price == 5
  }

  claim if result is :bought(sale) {
    is_listed(:sale(sale), old self, self)
  } else {
    @ledger == old @ledger
  }

  // That was its one try, and selling to it sends nobody shopping.
  claim every other: Seat {
    @will_shop[Int(other)] == ((old @will_shop)[Int(other)] and other != seat)
  }

  wish = @step_wish_of(seat)
  @will_shop[Int(seat)] = false
  sale = wish else return :nothing
  if sale.seller is :you {
    @bid = sale
    return :asked_you(sale)
  }

  _ = @sell(sale)
  :bought(sale)
}

// Gives your answer to the bid that's waiting.
pub fn Game.answer_bid(edit self, accepts: Bool) {
  require @bid is not none
  claim never panics
  claim has_same_swaps_and_calls(old self, self) and @bid is none and @will_shop == old @will_shop
  claim if accepts and old @bid is some(sale) {
    is_listed(:sale(sale), old self, self)
  } else {
    @ledger == old @ledger
  }

  sale = @bid.take() else panic("a bid is waiting")
  if accepts { _ = @sell(sale) }
}

fn Game.step_wish_of(self, buyer: Seat) -> Sale? {
  claim if result is some(sale) { is_new_and_first_hand(sale, @slots, @ledger) }
  claim if @will_shop[Int(buyer)] {
    result?.seller == visitor.choose_seller(@notebooks[Int(buyer)], @slots, @clerk.shown)
  }

  if not @will_shop[Int(buyer)] { return none }

  // A step that it already knows is settled in its notebook, so it won't choose that one.
  prove every slot in known_slots(buyer, @slots, @ledger) {
    @notebooks[Int(buyer)].settled_step(slot) is not none
  }

  seller = try visitor.choose_seller(@notebooks[Int(buyer)], @slots, @clerk.shown)
  Sale { buyer, seller, slot: @slots[Int(seller)], price: visitors_price }
}

// Says that the bid is for your own step, which is new to the buyer, and that the buyer's notebook
// doesn't yet fix all the remaining calls.
spec fn is_proper_bid(
  bid: Sale,
  slots: [Slot; 4],
  entries: [Entry],
  notebook: Notebook,
  shown: History,
) -> Bool {
  bid.seller == :you
    and is_new_and_first_hand(bid, slots, entries)
    and leaves_calls_open(notebook, shown)
}

spec fn has_same_shopping(before: Game, after: Game) -> Bool {
  after.bid == before.bid and after.will_shop == before.will_shop
}
