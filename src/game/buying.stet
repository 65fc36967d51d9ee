// Your purchases of steps, and how any sale is made.
part of game

// A sale to you, and the step that was whispered.
pub data Purchase { sale: Sale, step: Step }

// Your notes leave just one possibility for the step that you tried to buy.
pub type AlreadyKnown {}

// Buys you the step that a visitor was told. A visitor always sells.
pub fn Game.buy(edit self, seller: Seat) -> Purchase {
  require seller != :you, @tickets.pending is none, @bid is none
  claim never panics
  claim has_same_swaps_and_calls(old self, self) and @bid is none
  claim fails == ((old self).your_notebook().possible_steps(@slots[Int(seller)]).size == 1)
  claim if fails { identical(self, old self) }
  claim if succeeds {
    result.sale.buyer == :you
      and result.sale.seller == seller
      and result.sale.price == 5 + 5 * sales_in(old @ledger).count(sale => sale.buyer == :you)
      and result.step == @clerk.secret().step(@slots[Int(seller)])
      and is_listed(:sale(result.sale), old self, self)
  }

  // The seller goes shopping, and nobody else does.
  claim every seat: Seat {
    @will_shop[Int(seat)] == ((old @will_shop)[Int(seat)] or (succeeds and seat == seller))
  }

  slot = @slots[Int(seller)]
  if @your_notebook().settled_step(slot) is not none { fail AlreadyKnown {} }

  // There are only four steps, so this is at most your third purchase.
  proof pigeonhole_in_range(known_slots(:you, @slots, @ledger) + [slot], known => Int(known), 0, 4)
  sale = Sale { buyer: :you, seller, slot, price: your_prices[purchases(:you, @sales()).size] }
  @will_shop[Int(seller)] = true
  Purchase { sale, step: @sell(sale) }
}

// Makes an agreed sale. The seller reads the step from their own notebook, and the buyer notes it.
fn Game.sell(edit self, sale: Sale) -> Step {
  proved require is_new_and_first_hand(sale, @slots, @ledger) and @bid is none

  // No visitor pays for a step once its notebook fixes all the remaining calls.
  proved require sale.buyer == :you or leaves_calls_open(@notebooks[Int(sale.buyer)], @clerk.shown)
  claim result == @clerk.secret().step(sale.slot)
  claim is_listed(:sale(sale), old self, self)

  spec known = known_slots(sale.buyer, @slots, @ledger)
  step = @known_step(sale.seller, sale.slot)
  @notebooks[Int(sale.buyer)] = @notebooks[Int(sale.buyer)].knowing(sale.slot, step)
  @ledger.push(Entry { deal: :sale(sale), calls_made: @clerk.calls_made() })

  // The buyer knows one more slot, and nobody else does.
  prove every seat: Seat {
    known_slots(seat, @slots, @ledger)
      == if seat == sale.buyer {
        known + [sale.slot]
      } else {
        known_slots(seat, @slots, old @ledger)
      }
  }

  proof having_one_more(@bystander.candidates, known, @clerk.secret(), sale.slot)
  step
}

pub fn Game.sales(self) -> List<Sale> {
  claim result == sales_in(@ledger)

  @ledger.filter_map(entry => if entry.deal is :sale(sale) { some(sale) } else { none })
}

pub fn Game.your_purchases(self) -> List<Purchase> {
  claim result == sales_in(@ledger)
    .filter(sale => sale.buyer == :you)
    .map(sale => Purchase { sale, step: @clerk.secret().step(sale.slot) })

  purchases(:you, @sales()).map(sale => Purchase { sale, step: @known_step(:you, sale.slot) })
}

// Says that nobody has paid for a step that they were told or had bought before. So your slots are
// all different, which is said as well because `buy` counts them to show that it has a price left.
spec fn are_proper_sales(entries: [Entry], slots: [Slot; 4]) -> Bool {
  known_slots(:you, slots, entries).all_distinct(slot => slot) and every at in 0..entries.size {
    if entries[at].deal is :sale(sale) { is_new_and_first_hand(sale, slots, entries[..at]) }
  }
}

// Says that the step is new to the buyer, and is the one that the seller was told, so not resold.
spec fn is_new_and_first_hand(sale: Sale, slots: [Slot; 4], earlier: [Entry]) -> Bool {
  sale.slot == slots[Int(sale.seller)]
    and not known_slots(sale.buyer, slots, earlier).has(sale.slot)
}

// A sale moves no ticket, takes no time, and isn't remembered as an eager offer.
spec fn has_same_swaps_and_calls(before: Game, after: Game) -> Bool {
  after.tickets == before.tickets
    and after.heard == before.heard
    and after.clerk.shown == before.clerk.shown
}
