// The rules that a clerk may follow. Each has four steps, which turn one number into the next.

// A number on the board or on a ticket. It's always shown with two digits.
pub type Number = Int where 0 <= it <= 99

pub type Stride = Int where 6 <= it <= 14
pub type Digit = Int where 0 <= it <= 9
pub type Divisor = Int where 4 <= it <= 9
pub type Scale = halve | double

pub const calls_per_day = 12

// The numbers that the board has shown, in order. The first is left over from yesterday, so call
// number n is at position n.
pub type History = List<Number> where 1 <= it.size <= calls_per_day + 1

pub data Rule { stride: Stride, ending: Digit, tens: Digit, scale: Scale, divisor: Divisor }

// The places in a rule, in the order that the clerk works through them.
pub type Slot = add | flip | jump | skip

// What a rule has in one slot. This is the piece that a player is told.
pub type Step = add(Stride) | flip(ending: Digit) | jump(tens: Digit, Scale) | skip(Divisor)

pub fn Rule.step(self, slot: Slot) -> Step {
  match slot {
    :add => :add(@stride)
    :flip => :flip(@ending)
    :jump => :jump(@tens, @scale)
    :skip => :skip(@divisor)
  }
}

// No part of the rule is left out of the four steps, so pooling them would give all of it.
pub proof fn steps_make_up_the_rule(a: Rule, b: Rule) {
  require Slot.all.all(slot => a.step(slot) == b.step(slot))
  claim a == b
}

pub fn Step.describe(self) -> Text {
  match self {
    :add(stride) => "Add {stride}."
    :flip(ending) => "If it ends in {ending}, reverse its digits."
    :jump(tens, scale) => "If it starts with {tens}, {scale.name} it."
    :skip(divisor) => "Skip multiples of {divisor}."
  }
}

// The number as it stands after each step of one call.
pub data Working { added: Number, flipped: Number, jumped: Number, called: Number }

pub fn Rule.work_out(self, shown: [Number]) -> Working {
  require 1 <= shown.size <= calls_per_day

  added = (shown[shown.size - 1] + @stride) % 100
  flipped = if added % 10 == @ending { added % 10 * 10 + added / 10 } else { added }
  jumped = @jump(flipped)
  Working { added, flipped, jumped, called: first_callable(jumped, @divisor, shown) }
}

pub fn Rule.next(self, shown: [Number]) -> Number {
  require 1 <= shown.size <= calls_per_day
  claim not shown.has(result)
  claim result % @divisor != 0
  claim never panics

  @work_out(shown).called
}

// Continues `shown` up to closing time.
pub fn Rule.finish_day(self, shown: History) -> History {
  var day = copy shown
  while day.size <= calls_per_day { day.push(@next(day)) }
  day
}

// Says whether each step changes at least one call in the day that follows yesterday's number.
pub fn Rule.needs_every_step(self, yesterday: Number) -> Bool {
  @slots_used(@finish_day([yesterday])).size == Slot.all.size
}

// The slots whose steps changed at least one of these calls.
pub fn Rule.slots_used(self, shown: [Number]) -> List<Slot> {
  require shown.size <= calls_per_day + 1

  var used = List<Slot>()
  for call in 1..shown.size {
    for slot in Slot.all {
      if not used.has(slot) and @needs(slot, shown[..call]) { used.push(slot) }
    }
  }

  used
}

// Says whether the next call would be another number without this step. A step can change a number
// and still not be needed, since counting up may lead to the same call.
fn Rule.needs(self, slot: Slot, shown: [Number]) -> Bool {
  require 1 <= shown.size <= calls_per_day

  Working { added, flipped, jumped, called } = @work_out(shown)
  match slot {
    :add => true  // One call may not need it, but no whole day can do without it.
    :flip => first_callable(@jump(added), @divisor, shown) != called
    :jump => first_callable(flipped, @divisor, shown) != called
    :skip => first_callable(jumped, none, shown) != called
  }
}

fn Rule.jump(self, number: Number) -> Number {
  if number / 10 == @tens { @scale.apply(number) } else { number }
}

fn Scale.apply(self, number: Number) -> Number {
  match self {
    :halve => number / 2
    :double => number * 2 % 100
  }
}

// Counts up from `from`, past any numbers that were shown, and any multiples of a divisor.
fn first_callable(from: Number, divisor: Divisor?, shown: [Number]) -> Number {
  require shown.size <= calls_per_day

  for offset in 0..100 {
    invariant every passed in 0..100 {
      if (passed + 100 - from) % 100 < offset { is_skipped(passed, divisor) or shown.has(passed) }
    }

    number = (from + offset) % 100
    if not is_skipped(number, divisor) and not shown.has(number) { return number }
  }

  // These 13 numbers are 1 or primes over 9, so none is a multiple, and 12 calls can't use them up.
  spec spare: [Number] = [1, 11, 13, 17, 19, 23, 29, 31, 37, 41, 43, 47, 53]
  proof pigeonhole(spare, number => number, shown)
  panic("there's always a number left to call")
}

fn is_skipped(number: Int, divisor: Divisor?) -> Bool { divisor is some(by) and number % by == 0 }

const rule_count = 9 * 10 * 10 * 2 * 6

pub fn all_rules() -> List<Rule> {
  claim every rule: Rule { result.has(rule) }

  rules = List.filled_by(rule_count, at => rule_at(at))
  prove every rule: Rule { rules[position_of(rule)] == rule }
  rules
}

// Counts through the rules as an odometer does, with a wheel for each field.
fn rule_at(position: Int) -> Rule {
  require 0 <= position < rule_count

  Rule {
    stride: 6 + position / 1200,
    ending: position / 120 % 10,
    tens: position / 12 % 10,
    scale: if position / 6 % 2 == 0 { :halve } else { :double },
    divisor: 4 + position % 6,
  }
}

spec fn position_of(rule: Rule) -> Int {
  scale = if rule.scale is :halve { 0 } else { 1 }
  (rule.stride - 6) * 1200 + rule.ending * 120 + rule.tens * 12 + scale * 6 + (rule.divisor - 4)
}
