// Who waited how long, and who won.
import ./ledger { Entry, leads_to, undone }
import ./rule { History }
import ./sales { Sale, net_paid }
import ./tickets { Holders, Offer, Seat, Tickets, is_between_owners }
import ./waiting

pub fn total(seat: Seat, holders: Holders, sales: [Sale], day: History) -> Int {
  claim result == true_total(seat, holders, sales, day)
  claim never panics

  ticket_waits(seat, holders, day) + net_paid(seat, sales)
}

// How much less the seat's tickets wait than those that it was dealt.
pub fn saved_by_swaps(seat: Seat, dealt: Holders, holders: Holders, day: History) -> Int {
  claim result == true_waits(seat, dealt, day) - true_waits(seat, holders, day)

  ticket_waits(seat, dealt, day) - ticket_waits(seat, holders, day)
}

fn ticket_waits(seat: Seat, holders: Holders, day: History) -> Int {
  claim result == true_waits(seat, holders, day)
  claim 0 <= result <= 100 * 90
  claim never panics

  waiting.total(Tickets(holders).hand(seat), day)
}

pub fn winners(holders: Holders, sales: [Sale], day: History) -> List<Seat> {
  // You win if nobody's total is less than yours, so equal totals share the win.
  claim every seat: Seat {
    result.has(seat) == every other: Seat {
      true_total(seat, holders, sales, day) <= true_total(other, holders, sales, day)
    }
  }

  Seat.all.filter(seat => {
    Seat.all.all(other => total(seat, holders, sales, day) <= total(other, holders, sales, day))
  })
}

// Swaps and sales only move minutes between players. So the four totals add up to the waits of the
// tickets that were dealt, whoever holds them now.
pub proof fn no_minutes_appear_or_vanish(
  dealt: Holders,
  holders: Holders,
  sales: [Sale],
  day: History,
) {
  require every number in 0..100 { (holders[number] is none) == (dealt[number] is none) }
  claim total(:you, holders, sales, day)
      + total(:ada, holders, sales, day)
      + total(:boris, holders, sales, day)
      + total(:cleo, holders, sales, day)
    == range_list(0, 100)
      .filter(number => dealt[number] is not none)
      .sum(number => waiting.minutes(number, day))

  waits_add_up(dealt, holders, day, 100)
  payments_cancel(sales)
}

proof fn waits_add_up(dealt: Holders, holders: Holders, day: History, end: Int) {
  require 0 <= end <= 100
  require every number in 0..100 { (holders[number] is none) == (dealt[number] is none) }
  claim waits_below(end, :you, holders, day)
      + waits_below(end, :ada, holders, day)
      + waits_below(end, :boris, holders, day)
      + waits_below(end, :cleo, holders, day)
    == range_list(0, end)
      .filter(number => dealt[number] is not none)
      .sum(number => waiting.minutes(number, day))

  if end > 0 { waits_add_up(dealt, holders, day, end - 1) }
}

spec fn waits_below(end: Int, seat: Seat, holders: Holders, day: History) -> Int {
  require 0 <= end <= 100

  range_list(0, end)
    .filter(number => holders[number] == seat)
    .sum(number => waiting.minutes(number, day))
}

proof fn payments_cancel(sales: [Sale]) {
  claim true_paid(:you, sales)
      + true_paid(:ada, sales)
      + true_paid(:boris, sales)
      + true_paid(:cleo, sales)
    == 0

  if sales.size > 0 { payments_cancel(sales[..sales.size - 1]) }
}

// What a player saved in the ledger's swaps, less what others saved in swaps with them, is their
// "saved by swaps".
pub proof fn ledger_adds_up(
  seat: Seat,
  dealt: Holders,
  entries: [Entry],
  holders: Holders,
  day: History,
) {
  require leads_to(dealt, entries, holders)
  claim true_waits(seat, dealt, day) - true_waits(seat, holders, day)
    == entries.sum(entry => gain(seat, entry, day))

  if entries.last() is some(last) {
    earlier = entries[..entries.size - 1]
    match last.deal {
      :sale(_) => ledger_adds_up(seat, dealt, earlier, holders, day)
      :swap(offer) => {
        ledger_adds_up(seat, dealt, earlier, undone(offer, holders), day)
        swap_moves_two_waits(seat, offer, holders, day, 100)
      }
    }
  }
}

proof fn swap_moves_two_waits(seat: Seat, offer: Offer, after: Holders, day: History, end: Int) {
  require 0 <= end <= 100, is_between_owners(offer, undone(offer, after))

  spec given = if offer.given < end { waiting.minutes(offer.given, day) } else { 0 }
  spec wanted = if offer.wanted < end { waiting.minutes(offer.wanted, day) } else { 0 }
  claim waits_below(end, seat, undone(offer, after), day) - waits_below(end, seat, after, day)
    == if seat == offer.from {
      given - wanted
    } else if seat == offer.to {
      wanted - given
    } else {
      0
    }

  if end > 0 { swap_moves_two_waits(seat, offer, after, day, end - 1) }
}

// What the seat saved by a deal, or minus what the other side saved.
spec fn gain(seat: Seat, entry: Entry, day: History) -> Int {
  :swap(offer) = entry.deal else return 0
  saving = waiting.minutes(offer.given, day) - waiting.minutes(offer.wanted, day)
  if seat == offer.from { saving } else if seat == offer.to { -saving } else { 0 }
}

spec fn true_total(seat: Seat, holders: Holders, sales: [Sale], day: History) -> Int {
  true_waits(seat, holders, day) + true_paid(seat, sales)
}

spec fn true_paid(seat: Seat, sales: [Sale]) -> Int {
  sales.filter(sale => sale.buyer == seat).sum(sale => sale.price)
    - sales.filter(sale => sale.seller == seat).sum(sale => sale.price)
}

// Counts the wait of each number that the seat holds once, and no other.
spec fn true_waits(seat: Seat, holders: Holders, day: History) -> Int {
  range_list(0, 100)
    .filter(number => holders[number] == seat)
    .sum(number => waiting.minutes(number, day))
}

test "the lowest total wins, and equal totals share the win" {
  day: History = [40, 7, 14, 21]
  var holders: Holders = [none; 100]
  for (ticket, seat) in [(7, Seat.you), (14, :you), (21, :ada), (40, :boris), (99, :cleo)] {
    holders[ticket] = seat
  }

  expect Seat.all.map(seat => total(seat, holders, [], day)) == [15, 15, 90, 90]
  expect winners(holders, [], day) == [:you, :ada]

  sales = [
    Sale { buyer: :you, seller: :ada, slot: :add, price: 5 },
    Sale { buyer: :you, seller: :cleo, slot: :skip, price: 10 },
    Sale { buyer: :cleo, seller: :boris, slot: :flip, price: 5 },
  ]
  expect Seat.all.map(seat => total(seat, holders, sales, day)) == [30, 10, 85, 85]
  expect winners(holders, sales, day) == [:ada]

  dealt = holders
  holders[7] = :cleo
  expect winners(holders, [], day) == [:you]
  expect Seat.all.map(seat => saved_by_swaps(seat, dealt, holders, day)) == [5, 0, 0, -5]
}
