// Random input for whole games.
import random
import ../setup { Setup }
import ../tickets { Seat, Tickets }

// Types ahead, so that any kind of line may meet either prompt. Half are swaps of dealt tickets.
pub fn random_input(setup: Setup, seed: Int) -> Text {
  var rng = random.new(seed), input = ""
  tickets = Tickets(setup.holders)
  everyones = Seat.all.flat_map(seat => tickets.hand(seat))
  for _ in 0..rng.between(60, 200) {
    given = rng.choice(if rng.chance(0.7) { tickets.hand(:you) } else { copy everyones })
      else panic("there are tickets")
    wanted = rng.choice(everyones) else panic("there are tickets")
    other = rng.choice([
      "yes", "yes", "yes", "no", "wait", "wait", "notes", "board", "ledger", "help", "dance",
    ]) else panic("there are words")
    input.add(if rng.chance(0.5) { "swap {given} {wanted}\n" } else { "{other}\n" })
  }

  input
}

// The same lines, with some attempts to buy among them. Sparse ones come later in the day.
pub fn with_purchases(input: Str, seed: Int) -> Text {
  var rng = random.new(seed), mixed = ""
  frequency = if rng.chance(0.5) { 0.3 } else { 0.05 }
  for line in input.lines() {
    name = rng.choice(["Ada", "Boris", "Cleo", "Ada", "Boris", "Cleo", "You", ""])
      else panic("there are names")
    verb = if rng.chance(0.5) { "buy" } else { "buy from" }
    if rng.chance(frequency) { mixed.add("{verb} {name}\n") }
    mixed.add("{line}\n")
  }

  mixed
}
