// These tests play the real program on a simulated machine.
import random
import server/scenarios { becomes_true, run_command, start_command }
import ./deal { Deal }
import ./referee
import ./tickets { Seat, Tickets }
import ./whole_games/helpers {
  expect_block, expect_closing, expect_lines, expect_totals, heading, heading_after_sale, play,
  refusing_for, with_tool, your_move,
}

test "the welcome and the help give the prices" with scenarios {
  expect_lines(play("help\nquit\n"), [
    "To learn a visitor's step, type buy NAME. Your first purchase adds 5 minutes to",
    "your total, your second 10 and your third 15. Those come off the seller's total,",
    "  buy ada     buy a visitor's step, for 5 min, then 10, then 15",
  ])
}

test "an offer that's waiting isn't in the ledger, and is asked again" with scenarios {
  expected = """
    Ada offers you 17 for your 88. Yes, no or notes?
    No deals yet.
    Ada offers you 17 for your 88. Yes, no or notes?
    You keep 88.
    """
  expect_block(play("ledger\nsit\n", seed: 6), expected)
}

test "it's still your move after the ledger" with scenarios {
  expected = """
    {your_move}
    Deals:
      4:00  You bought the flip from Cleo for 5 min.
    {your_move}
    You walk out of the office.
    """
  expect_block(play("no\nbuy cleo\nLEDGER\nquit\n", seed: 91), expected)
}

test "the ledger says who saved, once both tickets have been called" with scenarios {
  input = "{refusing_for(8)}ledger\nsit\n"
  deals = "Deals:\n  4:20  Boris gave Ada 27 for 29. Ada saved 10 min."
  expect_block(play(input, seed: 58), "{your_move}\n{deals}\n{your_move}")
}

// Otherwise you'd learn at 4:00 that 93 is the last call, and that 41, 68 and 91 are hopeless.
test "the ledger keeps back a saving that your notes don't settle" with scenarios {
  expect_block(play("swap 91 93\nledger\nquit\n"), """
    Deals:
      4:00  Boris gave Ada 41 for 68. The saving isn't known yet.
      4:00  Cleo gave Boris 40 for 72. The saving isn't known yet.
      4:00  You gave Ada 91 for 93. The saving isn't known yet.
    {your_move}
    """)
}

test "the ledger gives a saving that your notes settle before any call" with scenarios {
  expect_block(play("swap 91 93\nbuy ada\nbuy boris\nbuy cleo\nledger\nquit\n"), """
    Deals:
      4:00  Boris gave Ada 41 for 68. Neither saved any time.
      4:00  Cleo gave Boris 40 for 72. Cleo saved 40 min.
      4:00  You gave Ada 91 for 93. You saved 30 min.
      4:00  You bought the add from Ada for 5 min.
      4:00  You bought the flip from Boris for 10 min.
      4:00  You bought the skip from Cleo for 15 min.
    {your_move}
    """)
}

test "a day with no deals has no ledger at closing time" with scenarios {
  output = play("ledger\nsit\n", seed: 6)
  expect_closing(output, "", heading)
  expect_totals(output, [335, 335, 335, 335])
}

test "all four can share the win" with scenarios {
  expect_lines(play("sit\n", seed: 6), ["You, Ada, Boris and Cleo tie for the shortest wait."])
}

test "the ledger is printed at closing time, though you've already seen it" with scenarios {
  input = "{refusing_for(8)}ledger\nsit\n"
  deals = "\nDeals:\n  4:20  Boris gave Ada 27 for 29. Ada saved 10 min.\n"
  output = play(input, seed: 58)
  expect_closing(output, deals, heading)
  expect_totals(output, [335, 325, 345, 335])
}

test "the closing ledger has every saving, even after your input ends" with scenarios {
  deals = """
    Deals:
      4:00  Boris gave Ada 41 for 68. Neither saved any time.
      4:00  Cleo gave Boris 40 for 72. Cleo saved 40 min.
      4:00  You gave Ada 91 for 93. You saved 30 min.
      4:10  Cleo gave Boris 57 for 40. Neither saved any time.
    """
  output = play("swap 91 93\n")
  expect_closing(output, "\n{deals}\n", heading)
  expect_totals(output, [305, 365, 375, 295])
}

test "the closing ledger has the deals between visitors" with scenarios {
  deals = """
    Deals:
      4:00  Boris gave Cleo 74 for 03. Neither saved any time.
      4:00  Cleo gave Boris 57 for 02. Neither saved any time.
      4:00  You bought the flip from Ada for 5 min.
      4:05  Ada bought the jump from Boris for 5 min.
      4:20  Ada gave Cleo 85 for 82. Ada saved 40 min.
    """
  output = play("buy ada\nsit\n", seed: 3)
  expect_closing(output, "\n{deals}\n", heading_after_sale)
  expect_totals(output, [340, 295, 330, 375])
}

test "the closing ledger leaves out a bid that you refused" with scenarios {
  input = "buy ada\nbuy boris\nbuy cleo\n\nyes\nno\nyes\nsit\n"
  deals = """
    Deals:
      4:00  Boris gave Ada 41 for 68. Neither saved any time.
      4:00  Cleo gave Boris 40 for 72. Cleo saved 40 min.
      4:00  You bought the add from Ada for 5 min.
      4:00  You bought the flip from Boris for 10 min.
      4:00  You bought the skip from Cleo for 15 min.
      4:05  Boris bought the jump from you for 5 min.
      4:05  Ada bought the jump from you for 5 min.
    """
  output = play(input)
  expect_closing(output, "\n{deals}\n", heading_after_sale)
  expect_totals(output, [355, 335, 370, 280])
}

test "the help lists the ledger" with scenarios {
  expect_lines(play("help\nquit\n"), ["  ledger      list the swaps and sales so far"])
}

// In game 59 the jump and the skip have changed no call by 4:55, so both have to change the last.
test "the notes leave out a last call that would leave a step idle all day" with scenarios {
  output = play("{refusing_for(11)}notes\nbuy cleo\nsit\n", seed: 59)
  expect_lines(output, [
    "4:55  Now serving 73. Nobody stirs.",
    "Just 1 rule fits your step and the calls so far.",
    "  jump  halve if it starts with 8",
    "The next call: 41 (100%)",
    "You already know Cleo's step.",
  ])
  expect output.contains(" 41 (60/60)")
  expect_totals(output, [335, 305, 335, 365])
}

test "everyone goes by every step mattering, from the start of play" with scenarios {
  output = play("notes\nsit\n")
  expect_lines(output, [
    "  4. skip  Skip multiples of ? (4 to 9).",
    "Every step changes at least one of the day's calls.",
    `Ada offers Boris 97 for 53. Boris: "No, thank you."`,
    `Boris offers Ada 41 for 68. Ada: "Deal!"`,
    `Cleo offers Boris 40 for 72. Boris: "Deal!"`,
    your_move,
    "181 rules fit your step and the calls so far.",
    "The next call: 64 (15%), 62 (13%), 61 (11%), 65 (9%), or another",
    "  You    04 (82/85)  71 (80/80)  75 (82/82)  82 (85/84)  91 (76/82)",
  ])

  calls = output.lines().filter_map(line => line.cut_text("Now serving ").1?.first_bytes(2))
  expect calls.join(" ") == "61 71 81 92 02 12 22 16 62 72 82 93"
  expect_totals(output, [335, 365, 345, 295])
}

test "after a sale, the closing table fits in 80 columns" with scenarios {
  lines = play("buy ada\nsit\n").lines().map(line => "{line}")
  expect lines.filter(line => line.size > 80) == []
  expect lines.last_items(8).join("\n") == """
               total  saved by  paid for
                wait     swaps     steps  tickets (minutes)
      Cleo   295 min    40 min     0 min  12 (30) 22 (35) 72 (50) 15 (90) 40 (90)
      You    340 min     0 min     5 min  71 (10) 82 (55) 04 (90) 75 (90) 91 (90)
      Boris  345 min   -10 min     0 min  81 (15) 93 (60) 55 (90) 57 (90) 68 (90)
      Ada    360 min   -30 min    -5 min  61 (5)  17 (90) 41 (90) 53 (90) 97 (90)

    Cleo wins.
    """
}

test "the last board fits in 80 columns" with scenarios {
  expect_lines(play(refusing_for(11), seed: 59), [
    "  Board: 32 > 39 > 46 > 53 > 60 > 67 > 47 > 45 > 52 > 59 > 66  (2 calls left)",
    "  Board: 32 > 39 > 46 > 53 > 60 > 67 > 47 > 45 > 52 > 59 > 66 > 73  (1 left)",
  ])
}

// Types ahead, so that any kind of line may meet either prompt. Half are swaps of dealt tickets.
fn random_input(deal: Deal, seed: Int) -> Text {
  var rng = random.new(seed), input = ""
  tickets = Tickets(deal.holders)
  everyones = Seat.all.flat_map(seat => tickets.hand(seat))
  for _ in 0..rng.between(60, 200) {
    given = rng.choice(if rng.chance(0.7) { tickets.hand(:you) } else { copy everyones })
      else panic("there are tickets")
    wanted = rng.choice(everyones) else panic("there are tickets")
    other = rng.choice([
      "yes", "yes", "yes", "no", "wait", "wait", "notes", "board", "ledger", "help", "dance",
    ]) else panic("there are words")
    input.add(if rng.chance(0.5) { "swap {given} {wanted}\n" } else { "{other}\n" })
  }

  input
}

// The same lines, with some attempts to buy among them. Sparse ones come later in the day.
fn with_purchases(input: Str, seed: Int) -> Text {
  var rng = random.new(seed), mixed = ""
  frequency = if rng.chance(0.5) { 0.3 } else { 0.05 }
  for line in input.lines() {
    name = rng.choice(["Ada", "Boris", "Cleo", "Ada", "Boris", "Cleo", "You", ""])
      else panic("there are names")
    verb = if rng.chance(0.5) { "buy" } else { "buy from" }
    if rng.chance(frequency) { mixed.add("{verb} {name}\n") }
    mixed.add("{line}\n")
  }

  mixed
}

fn expect_referee_agrees(input: Str, seed: Int) {
  referee.check_game(seed, input, play(input, seed))
}

test "a referee agrees with every swap, call, total and winner" (seed: Int) with scenarios {
  set_time_limit(120s)
  expect_referee_agrees(random_input(Deal(seed), seed), seed)
}

test "a referee agrees with every sale, and with each visitor's shopping" (seed: Int)
    with scenarios {
  set_time_limit(120s)
  expect_referee_agrees(with_purchases(random_input(Deal(seed), seed), seed), seed)
}

test "looking at the ledger at every prompt changes nothing else" (seed: Int) with scenarios {
  set_time_limit(120s)
  input = with_purchases(random_input(Deal(seed), seed), seed).replace("notes\n", "")
  plain = play(input, seed)
  looking = play(input.replace("\n", "\nledger\n"), seed)
  expect without_looks(looking) == without_looks(plain)
}

// Leaves out each ledger that was asked for, and the prompt that it answered.
fn without_looks(output: Str) -> Text {
  var kept = List<Text>(), is_in_ledger = false
  for line in output.lines() {
    if line is "Deals:" | "No deals yet." and kept.last() != "" {
      _ = kept.pop()
      is_in_ledger = true
    } else if not (is_in_ledger and line.starts_with("  4:")) {
      kept.push(line)
      is_in_ledger = false
    }
  }

  kept.join("\n")
}

// Late in the day, a visitor may have nothing left to buy, or no turn in which to buy it.
test "a referee agrees with purchases before any call" with scenarios {
  set_time_limit(120s)
  input = "{refusing_for(each(0..12))}buy Cleo\nbuy Boris\nbuy Ada\nwait\nyes\n"
  expect_referee_agrees(input, seed: each(1..=3))
}

// Ties are commonest when you don't deal.
test "a referee agrees with a day that you sit out" with scenarios {
  expect_referee_agrees("", seed: each(1..=20))
}

test "quitting at any point gives nothing away" with scenarios {
  expect_referee_agrees("{"no\nwait\n".repeat(each(0..12))}quit\n", seed: 1)
}

// Whoever has the number can play the game out elsewhere, and read its rule.
test "the game's number is kept back until closing time" with scenarios {
  (day, closing) = play("", seed: 878996).cut_text("The shutter comes down")
  expect not day.contains("878996")
  expect closing is some(text) and text.contains("878996")
}

test "a random game is the one that its number deals, and gives nothing away" with scenarios {
  with_tool(() => {
    output = run_command("").stdout
    closing = output.cut_text("comes down on game ").1 else panic("the day is played out")
    seed = closing.cut('.').0.to_int() else panic("the game has a number")
    referee.check_game(seed, "", output)
  })
}

test "the prompt is shown before the program waits for your line" with scenarios {
  with_tool(() => {
    process = start_command("--seed 1")
    expect becomes_true(1s, () => process.stdout().ends_with("or help.\n"))
    expect not process.stdout().contains("Now serving")

    process.type_text("\n")
    expect becomes_true(1s, () => process.stdout().contains("Now serving 61."))

    process.type_text("quit\n")
    expect process.wait_for_exit(1s) == 0
    expect not process.stdout().contains("The rule was")
  })
}

test "options" with scenarios {
  with_tool(() => {
    expect run_command("").stdout.contains("The rule was")
    expect run_command("--help").stdout.contains("--seed N")
    expect run_command("--seed soon").exit_code == 2
  })
}
