// The rules that someone still thinks possible. Only facts cross a rule out: the step that they
// were told, and the clerk's calls. Offers never do, since an offer can be a bluff.
import ./rule { Number, Rule, Slot, Step, all_rules, calls_per_day }

pub type Notebook { pub readonly candidates: List<Rule> }

pub fn Notebook.new() -> Notebook {
  claim every rule: Rule { result.candidates.has(rule) }

  Notebook { candidates: all_rules() }
}

// Returns what's left of this notebook once it's known what the slot holds.
pub fn Notebook.knowing(self, slot: Slot, step: Step) -> Notebook {
  claim every rule: Rule {
    result.candidates.has(rule) == (@candidates.has(rule) and rule.step(slot) == step)
  }

  Notebook { candidates: @candidates.filter(rule => rule.step(slot) == step) }
}

// Crosses out the rules that would have called anything else after `shown`.
pub fn Notebook.hear(edit self, shown: [Number], called: Number) {
  require 1 <= shown.size <= calls_per_day
  claim every rule: Rule {
    @candidates.has(rule) == ((old @candidates).has(rule) and rule.next(shown) == called)
  }

  @candidates.retain(rule => rule.next(shown) == called)
}

pub fn Notebook.possible_steps(self, slot: Slot) -> List<Step> {
  claim every step in result {
    any rule in @candidates { rule.step(slot) == step }
  }

  var steps = List<Step>()
  for rule in @candidates { steps.push_unique(rule.step(slot)) }
  steps
}
