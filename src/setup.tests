import ./by_hand
import ./tickets { Tickets }
import ./waiting

test "everyone starts with five tickets, two to be called, and the same total" (seed: Int) {
  setup = Setup(seed)
  day = setup.rule.finish_day([setup.yesterday])
  expect setup.holders[setup.yesterday] is none
  for seat in Seat.all {
    hand = Tickets(setup.holders).hand(seat)
    expect hand.size == 5
    expect hand.count(ticket => day.has(ticket)) == 2
    expect waiting.total(hand, day) == 335
  }
}

// A bad day may be one in some hundreds, so this tries a run of seeds.
test "every step changes a call, and two of them none in the day's first half" (seed: Int) {
  for offset in 0..50 {
    setup = Setup(seed +% offset)
    day = setup.rule.finish_day([setup.yesterday])
    expect by_hand.needs_every_step(setup.rule, day)
    expect Slot.all.count(slot => by_hand.needs_step(setup.rule, slot, day[..=6])) <= 2
  }
}

test "each player is told a different step" (seed: Int) {
  expect Set.of(Setup(seed).slots).size == 4
}

test "a seed always gives the same setup, and seeds differ" {
  expect Setup(1) == Setup(1)
  expect Set.of(List.filled_by(20, seed => Setup(seed).rule)).size == 20
}

test "a day isn't lively if someone's step changes no call" {
  (rule, yesterday) = each(
    // The only multiple of 9 that comes up is yesterday's 36, which is passed anyway.
    (Rule { stride: 13, ending: 9, tens: 7, scale: :halve, divisor: 9 }, 36),

    // Yesterday's 01 is doubled to 02, which is where counting up would have got to.
    (Rule { stride: 12, ending: 8, tens: 0, scale: :double, divisor: 7 }, 1),

    // 21 is reversed to 12. Left alone it would be halved to 10, and both count up to 20.
    (Rule { stride: 6, ending: 1, tens: 2, scale: :halve, divisor: 7 }, 10),
  )
  expect not is_lively(rule, yesterday)
}

test "a day isn't lively if a third step shows in its first half" {
  // The fifth call halves 39 to 19, which has been called, and then skips 20.
  expect not is_lively(Rule { stride: 10, ending: 7, tens: 3, scale: :halve, divisor: 4 }, 89)
}
