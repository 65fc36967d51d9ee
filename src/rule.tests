import ./by_hand
import ./samples { sample }

test "each step does what its description says" {
  expect Slot.all.map(slot => sample.step(slot).describe()) == [
    "Add 7.",
    "If it ends in 3, reverse its digits.",
    "If it starts with 6, halve it.",
    "Skip multiples of 5.",
  ]
  expect sample.next([11]) == 18
  expect sample.next([97]) == 4  // 104 loses its hundred.
  expect sample.next([16]) == 32  // 23 is reversed.
  expect sample.next([60]) == 33  // 67 is halved, rounding down.
  expect sample.next([18]) == 26  // 25 is skipped.
  expect sample.next([96]) == 31  // 03 is reversed to 30, which is skipped.
  expect Rule { ..sample, scale: :double }.next([60]) == 34  // 134 loses its hundred.
}

test "each step works on what the one before it left" {
  expect Rule { ..sample, tens: 3 }.work_out([6])
    == Working { added: 13, flipped: 31, jumped: 15, called: 16 }
}

test "skipping passes shown numbers too, and goes round after 99" {
  expect sample.next([99, 1, 92]) == 2
}

test "a step counts as used once it has changed a call" {
  expect Set.of(sample.slots_used([11, 18])) == Set.of([Slot.add])
  expect Set.of(sample.slots_used([16, 32])) == Set.of([Slot.add, :flip])
  expect Set.of(sample.slots_used([26, 33])) == Set.of([Slot.add])  // 33 is its own reverse.
  expect Set.of(sample.slots_used([54, 31])) == Set.of([Slot.add, :jump, :skip])
}

test "a whole day matches the steps done by hand" (rule: Rule, yesterday: Number) {
  day = rule.finish_day([yesterday])
  expect day.size == 13 and day[0] == yesterday
  expect Set.of(day).size == 13
  for call in 1..day.size { expect day[call] == by_hand.next(rule, day[..call]) }
}
