import ./tickets { Tickets }
import ./waiting

test "everyone starts with five tickets, two to be called, and the same total" (seed: Int) {
  deal = Deal(seed)
  day = deal.rule.finish_day([deal.yesterday])
  expect deal.holders[deal.yesterday] is none
  for seat in Seat.all {
    hand = Tickets(deal.holders).hand(seat)
    expect hand.size == 5
    expect hand.count(ticket => day.has(ticket)) == 2
    expect waiting.total(hand, day) == 335
  }
}

test "every step is used in the day, and two of them not in its first half" (seed: Int) {
  deal = Deal(seed)
  day = deal.rule.finish_day([deal.yesterday])
  expect slots_used(deal.rule, day).size == 4
  expect slots_used(deal.rule, day.first_items(7)).size <= 2
}

test "each player is told a different step" (seed: Int) {
  expect Set.of(Deal(seed).slots).size == 4
}

test "a seed always gives the same deal, and seeds differ" {
  expect Deal(1) == Deal(1)
  expect Set.of(List.filled_by(20, seed => Deal(seed).rule)).size == 20
}

test "a step counts as used once it has changed a number" {
  rule = Rule { stride: 7, ending: 3, tens: 6, scale: :halve, divisor: 5 }
  expect slots_used(rule, [11, 18]) == Set.of([Slot.add])
  expect slots_used(rule, [16, 32]) == Set.of([Slot.add, :flip])
  expect slots_used(rule, [26, 33]) == Set.of([Slot.add])  // 33 is its own reverse.
  expect slots_used(rule, [54, 31]) == Set.of([Slot.add, :jump, :skip])
}
