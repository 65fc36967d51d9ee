// Sets up a game: the clerk's rule, the step that each player is told, and the tickets.
import random { Rng }
import ./rule { History, Number, Rule, Scale, Slot, calls_per_day }
import ./tickets { Holders, Seat }

const hopeless_per_player = 3

// `slots` has the slot whose step each seat is told.
pub data Setup { rule: Rule, yesterday: Number, slots: [Slot; 4], holders: Holders }

pub fn Setup.new(seed: Int) -> Setup {
  claim result.rule.needs_every_step(result.yesterday)

  var rng = random.new(seed)
  loop {
    rule = random_rule(edit rng)
    yesterday = rng.below(100)
    if not is_lively(rule, yesterday) { continue }

    day = rule.finish_day([yesterday])
    var slots: [Slot; 4] = [:add, :flip, :jump, :skip]
    rng.shuffle(edit slots)
    return Setup { rule, yesterday, slots, holders: hand_out(day, edit rng) }
  }
}

fn random_rule(edit rng: Rng) -> Rule {
  Rule {
    stride: rng.between(6, 14),
    ending: rng.between(0, 9),
    tens: rng.between(0, 9),
    scale: Scale.all[rng.below(Scale.all.size)],
    divisor: rng.between(4, 9),
  }
}

// A day is worth playing if every player's step matters, and two of the steps stay out of sight for
// its first half. Otherwise the calls give the rule away at once, and nobody has a reason to swap.
fn is_lively(rule: Rule, yesterday: Number) -> Bool {
  day = rule.finish_day([yesterday])
  first_half = day[..=calls_per_day / 2]
  rule.needs_every_step(yesterday) and rule.slots_used(first_half).size <= 2
}

// Everyone gets an early call, the call that's as far from the end of the day, and some hopeless
// numbers. So all totals start equal, and only the day's swaps and sales decide who wins.
fn hand_out(day: History, edit rng: Rng) -> Holders {
  var early_calls = List.filled_by(calls_per_day / 2, at => at + 1)
  var hopeless = List<Number>()
  for number in 0..100 {
    if not day.has(number) { hopeless.push(number) }
  }

  rng.shuffle(edit early_calls)
  rng.shuffle(edit hopeless)

  var holders: Holders = [none; 100]
  for at, seat in Seat.all {
    holders[day[early_calls[at]]] = seat
    holders[day[day.size - early_calls[at]]] = seat
    for extra in 0..hopeless_per_player {
      holders[hopeless[at * hopeless_per_player + extra]] = seat
    }
  }

  holders
}
