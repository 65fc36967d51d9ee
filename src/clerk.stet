// The clerk, who keeps the rule secret until closing time and calls numbers by it.
import ./rule { History, Number, Rule, calls_per_day }

// A clerk can't be copied, so nobody can run one ahead to see the calls that are coming.
pub unique type Clerk { rule: Rule, pub readonly shown: History }
  // The rule is fixed before play, and a number stays in the history once it has been shown.
  claim every method {
    @rule == old @rule and @shown[..(old @shown).size] == old @shown
  }

  // Every call follows the rule.
  claim every call in 1..@shown.size { @shown[call] == @rule.next(@shown[..call]) }

  // No number is called twice.
  claim every later in 0..@shown.size {
    every earlier in 0..later { @shown[earlier] != @shown[later] }
  }

pub fn Clerk.new(rule: Rule, yesterday: Number) -> Clerk {
  claim result.secret() == rule and result.shown == [yesterday]

  Clerk { rule, shown: [yesterday] }
}

// Only claims can call this, so the running program can't peek.
pub spec fn Clerk.secret(self) -> Rule { @rule }

pub fn Clerk.calls_made(self) -> Int { @shown.size - 1 }

pub fn Clerk.is_closed(self) -> Bool { @calls_made() == calls_per_day }

pub fn Clerk.call(edit self) -> Number {
  require not @is_closed()
  claim result == @secret().next(old @shown)
  claim @shown == old @shown + [result]

  number = @rule.next(@shown)
  @shown.push(number)
  number
}

pub fn Clerk.revealed_rule(self) -> Rule? {
  claim result == if @is_closed() { some(@secret()) } else { none }

  if @is_closed() { @rule } else { none }
}

test "the clerk makes twelve calls, and only then tells the rule" (rule: Rule, yesterday: Number) {
  var clerk = Clerk(rule, yesterday)
  for _ in 0..12 {
    expect clerk.revealed_rule() is none
    number = clerk.call()
    expect clerk.shown.last() == number
  }

  expect clerk.is_closed()
  expect clerk.shown == rule.finish_day([yesterday])
  expect clerk.revealed_rule() == rule
}
