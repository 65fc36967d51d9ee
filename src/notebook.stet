// The rules that someone still thinks possible. Only facts cross a rule out: that every step
// changes a call, the steps that they were told or bought, and the clerk's calls. Offers never do,
// since an offer can be a bluff.
import ./rule { History, Number, Rule, Slot, Step, all_rules, calls_per_day }

pub type Notebook { pub readonly candidates: List<Rule> }

pub fn Notebook.new() -> Notebook {
  claim every rule: Rule { result.candidates.has(rule) }

  Notebook { candidates: all_rules() }
}

// Returns what's left of this notebook once it's known that, in the day that follows yesterday's
// number, every step changes a call.
pub fn Notebook.starting_from(self, yesterday: Number) -> Notebook {
  claim result.candidates == needing_every_step(@candidates, yesterday)

  Notebook { candidates: @candidates.filter(rule => rule.needs_every_step(yesterday)) }
}

// Returns what's left of this notebook once it's known what the slot holds.
pub fn Notebook.knowing(self, slot: Slot, step: Step) -> Notebook {
  claim every rule: Rule {
    result.candidates.has(rule) == (@candidates.has(rule) and rule.step(slot) == step)
  }

  Notebook { candidates: @candidates.filter(rule => rule.step(slot) == step) }
}

// Crosses out the rules that would have called anything else after `shown`.
pub fn Notebook.hear(edit self, shown: [Number], called: Number) {
  require 1 <= shown.size <= calls_per_day
  claim @candidates == calling(old @candidates, shown, called)

  @candidates = @candidates.filter(rule => rule.next(shown) == called)
}

pub fn Notebook.possible_steps(self, slot: Slot) -> List<Step> {
  claim every step in result {
    any rule in @candidates { rule.step(slot) == step }
  }

  claim every rule in @candidates { result.has(rule.step(slot)) }
  claim every later in 0..result.size {
    every earlier in 0..later { result[earlier] != result[later] }
  }

  var steps = List<Step>()
  for rule in @candidates { steps.push_unique(rule.step(slot)) }
  steps
}

// Returns the slot's step, if just one possibility is left for it.
pub fn Notebook.settled_step(self, slot: Slot) -> Step? {
  claim match result {
    some(step) => @candidates.size > 0 and every rule in @candidates { rule.step(slot) == step }
    none => @candidates.is_empty()
      or any rule in @candidates { rule.step(slot) != @candidates[0].step(slot) }
  }

  [step] = @possible_steps(slot) else return none
  step
}

pub spec fn explains(rule: Rule, shown: History) -> Bool {
  every call in 1..shown.size { rule.next(shown[..call]) == shown[call] }
}

// Says that the notebook's rules don't all make the same calls from here to closing time.
pub spec fn leaves_calls_open(notebook: Notebook, shown: History) -> Bool {
  rules = notebook.candidates
  any rule in rules { rule.finish_day(shown) != rules[0].finish_day(shown) }
}

// The rules in which every step changes one of the day's calls.
pub spec fn needing_every_step(rules: [Rule], yesterday: Number) -> [Rule] {
  rules.filter(rule => rule.needs_every_step(yesterday))
}

// The rules that would have made all of these calls.
pub spec fn explaining(rules: [Rule], shown: History) -> [Rule] {
  rules.filter(rule => explains(rule, shown))
}

// The rules that would make this call next.
pub spec fn calling(rules: [Rule], shown: [Number], called: Number) -> [Rule] {
  rules.filter(rule => 1 <= shown.size <= calls_per_day and rule.next(shown) == called)
}

// Says that two rules have the same step in each of these slots.
pub spec fn agree(a: Rule, b: Rule, slots: [Slot]) -> Bool {
  every slot in slots { a.step(slot) == b.step(slot) }
}

// The rules that have the true step in each slot that's known.
pub spec fn having(rules: [Rule], known: [Slot], truth: Rule) -> [Rule] {
  rules.filter(rule => agree(rule, truth, known))
}

// Learning true steps never crosses out the true rule.
pub proof fn truth_is_kept(rules: [Rule], known: [Slot], truth: Rule) {
  require rules.has(truth)
  claim having(rules, known, truth).has(truth)
}

// It doesn't matter whether a step is learned before a call or after it.
pub proof fn either_order(
  rules: [Rule],
  known: [Slot],
  truth: Rule,
  shown: History,
  called: Number,
) {
  claim calling(having(rules, known, truth), shown, called)
    == having(calling(rules, shown, called), known, truth)

  if rules.size > 0 {
    either_order(rules[..rules.size - 1], known, truth, shown, called)
  }
}

// Learning steps one at a time leaves the same list as checking them all at once.
pub proof fn having_one_more(rules: [Rule], known: [Slot], truth: Rule, slot: Slot) {
  claim having(rules, known + [slot], truth)
    == having(rules, known, truth).filter(rule => rule.step(slot) == truth.step(slot))

  prove every rule: Rule {
    agree(rule, truth, known + [slot])
      == (agree(rule, truth, known) and rule.step(slot) == truth.step(slot))
  }

  if rules.size > 0 { having_one_more(rules[..rules.size - 1], known, truth, slot) }
}

// Crossing rules out a call at a time leaves the same list as checking all the calls at once.
pub proof fn explaining_one_more(rules: [Rule], before: History, after: History, called: Number) {
  require after == before + [called]
  claim explaining(rules, after) == calling(explaining(rules, before), before, called)

  prove every rule: Rule {
    explains(rule, after) == (explains(rule, before) and rule.next(before) == called)
  }

  if rules.size > 0 {
    explaining_one_more(rules[..rules.size - 1], before, after, called)
  }
}
