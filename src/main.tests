// These tests play the real program on a simulated machine.
import random
import server/scenarios { becomes_true, run_command, start_command }
import ./deal { Deal }
import ./referee
import ./tickets { Seat, Tickets }
import ./whole_games/helpers { play, refusing_for, with_tool }

// Types ahead, so that any kind of line may meet either prompt. Half are swaps of dealt tickets.
fn random_input(deal: Deal, seed: Int) -> Text {
  var rng = random.new(seed), input = ""
  tickets = Tickets(deal.holders)
  everyones = Seat.all.flat_map(seat => tickets.hand(seat))
  for _ in 0..rng.between(60, 200) {
    given = rng.choice(if rng.chance(0.7) { tickets.hand(:you) } else { copy everyones })
      else panic("there are tickets")
    wanted = rng.choice(everyones) else panic("there are tickets")
    other = rng.choice([
      "yes", "yes", "yes", "no", "wait", "wait", "notes", "board", "ledger", "help", "dance",
    ]) else panic("there are words")
    input.add(if rng.chance(0.5) { "swap {given} {wanted}\n" } else { "{other}\n" })
  }

  input
}

// The same lines, with some attempts to buy among them. Sparse ones come later in the day.
fn with_purchases(input: Str, seed: Int) -> Text {
  var rng = random.new(seed), mixed = ""
  frequency = if rng.chance(0.5) { 0.3 } else { 0.05 }
  for line in input.lines() {
    name = rng.choice(["Ada", "Boris", "Cleo", "Ada", "Boris", "Cleo", "You", ""])
      else panic("there are names")
    verb = if rng.chance(0.5) { "buy" } else { "buy from" }
    if rng.chance(frequency) { mixed.add("{verb} {name}\n") }
    mixed.add("{line}\n")
  }

  mixed
}

fn expect_referee_agrees(input: Str, seed: Int) {
  referee.check_game(seed, input, play(input, seed))
}

test "a referee agrees with every swap, call, total and winner" (seed: Int) with scenarios {
  set_time_limit(120s)
  expect_referee_agrees(random_input(Deal(seed), seed), seed)
}

test "a referee agrees with every sale, and with each visitor's shopping" (seed: Int)
    with scenarios {
  set_time_limit(120s)
  expect_referee_agrees(with_purchases(random_input(Deal(seed), seed), seed), seed)
}

test "looking at the ledger at every prompt changes nothing else" (seed: Int) with scenarios {
  set_time_limit(120s)
  input = with_purchases(random_input(Deal(seed), seed), seed).replace("notes\n", "")
  plain = play(input, seed)
  looking = play(input.replace("\n", "\nledger\n"), seed)
  expect without_looks(looking) == without_looks(plain)
}

// Leaves out each ledger that was asked for, and the prompt that it answered.
fn without_looks(output: Str) -> Text {
  var kept = List<Text>(), is_in_ledger = false
  for line in output.lines() {
    if line is "Deals:" | "No deals yet." and kept.last() != "" {
      _ = kept.pop()
      is_in_ledger = true
    } else if not (is_in_ledger and line.starts_with("  4:")) {
      kept.push(line)
      is_in_ledger = false
    }
  }

  kept.join("\n")
}

// Late in the day, a visitor may have nothing left to buy, or no turn in which to buy it.
test "a referee agrees with purchases before any call" with scenarios {
  set_time_limit(120s)
  input = "{refusing_for(each(0..12))}buy Cleo\nbuy Boris\nbuy Ada\nwait\nyes\n"
  expect_referee_agrees(input, seed: each(1..=3))
}

// Ties are commonest when you don't deal.
test "a referee agrees with a day that you sit out" with scenarios {
  expect_referee_agrees("", seed: each(1..=20))
}

test "quitting at any point gives nothing away" with scenarios {
  expect_referee_agrees("{"no\nwait\n".repeat(each(0..12))}quit\n", seed: 1)
}

test "a random game is the one that its number deals, and gives nothing away" with scenarios {
  with_tool(() => {
    output = run_command("").stdout
    closing = output.cut_text("comes down on game ").1 else panic("the day is played out")
    seed = closing.cut('.').0.to_int() else panic("the game has a number")
    referee.check_game(seed, "", output)
  })
}

test "options" with scenarios {
  with_tool(() => {
    expect run_command("").stdout.contains("The rule was")
    expect run_command("--help").stdout.contains("--seed N")
    expect run_command("--seed soon").exit_code == 2
  })
}
