test "a fresh notebook has each rule once" {
  expect Notebook().candidates.size == 9 * 10 * 20 * 6
  expect Set.of(Notebook().candidates).size == 10_800
  expect Slot.all.map(slot => Notebook().possible_steps(slot).size) == [9, 10, 20, 6]
}

test "a step and a call narrow down the other steps" {
  var notebook = Notebook().knowing(:add, :add(7))
  expect notebook.candidates.size == 1200

  notebook.hear([16], 32)
  expect notebook.possible_steps(:add) == [:add(7)]
  expect notebook.possible_steps(:flip) == [:flip(3)]
  expect notebook.possible_steps(:skip) == [:skip(5), :skip(6), :skip(7), :skip(9)]
  expect notebook.settled_step(:flip) == :flip(3) and notebook.settled_step(:skip) is none
}

test "just the rules that fit the step and the calls are left" (
  truth: Rule,
  yesterday: Number,
  slot: Slot,
) {
  day = truth.finish_day([yesterday])
  told = Notebook().knowing(slot, truth.step(slot))
  var notebook = copy told
  for call in 1..day.size {
    notebook.hear(day[..call], day[call])
    expect notebook.candidates.has(truth)
  }

  expect notebook.candidates == told.candidates.filter(rule => rule.finish_day([yesterday]) == day)
}
