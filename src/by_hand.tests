// The steps as a person would do them on paper, with the number written as two digits.
import ./rule { Number, Rule, Slot }

// Works out the next call, leaving out the step in `without`.
pub fn next(rule: Rule, shown: [Number], without: Slot? = none) -> Int {
  after_each_step(rule, shown, without)[3]
}

pub fn after_each_step(rule: Rule, shown: [Number], without: Slot? = none) -> [Int; 4] {
  stride = if without == :add { 0 } else { rule.stride }
  var digits = "{100 + shown[shown.size - 1] + stride}".last_bytes(2).char_list()
  added = number_of(digits)
  if without != :flip and "{digits[1]}" == "{rule.ending}" { digits.reverse() }

  flipped = number_of(digits)
  var number = flipped
  if without != :jump and "{digits[0]}" == "{rule.tens}" {
    number = if rule.scale is :halve { number / 2 } else { number + number }
  }

  jumped = number % 100
  loop {
    if number >= 100 { number -= 100 }
    is_skipped = without != :skip and number % rule.divisor == 0
    if not is_skipped and not shown.any(seen => seen == number) {
      return [added, flipped, jumped, number]
    }

    number += 1
  }
}

// Says whether this step, if it were left out of just one of these calls, could change that call.
pub fn needs_step(rule: Rule, slot: Slot, shown: [Number]) -> Bool {
  List
    .filled_by(shown.size - 1, at => at + 1)
    .any(call => next(rule, shown[..call], without: slot) != shown[call])
}

pub fn needs_every_step(rule: Rule, day: [Number]) -> Bool {
  Slot.all.all(slot => needs_step(rule, slot, day))
}

fn number_of(digits: [Char]) -> Int {
  "{digits[0]}{digits[1]}".to_int() else panic("two digits are a number")
}
