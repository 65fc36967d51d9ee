// The ledger, when you ask for it and at closing time.
import server/scenarios
import ../setup { Setup }
import ./generated { random_input, with_purchases }
import ./helpers {
  expect_block, expect_closing, expect_totals, heading, heading_after_sale, play, refusing_for,
  your_move,
}

test "an offer that's waiting isn't in the ledger, and is asked again" with scenarios {
  expected = """
    Ada offers you 17 for your 88. Yes, no or notes?
    No deals yet.
    Ada offers you 17 for your 88. Yes, no or notes?
    You keep 88.
    """
  expect_block(play("ledger\nsit\n", seed: 6), expected)
}

test "you can look at the ledger, and quit, while a bid waits" with scenarios {
  ending = """
    Ada offers you 5 min for your step. Yes, no or notes?
    Deals:
      4:00  Boris gave Ada 41 for 68. Neither saved any time.
      4:00  Cleo gave Boris 40 for 72. The saving isn't known yet.
      4:00  You bought the add from Ada for 5 min.
    Ada offers you 5 min for your step. Yes, no or notes?
    You walk out of the office.
    """
  expect play("buy ada\n\nledger\nquit\n").ends_with("\n{ending}\n")
}

test "it's still your move after the ledger" with scenarios {
  expected = """
    {your_move}
    Deals:
      4:00  You bought the flip from Cleo for 5 min.
    {your_move}
    You walk out of the office.
    """
  expect_block(play("no\nbuy cleo\nLEDGER\nquit\n", seed: 91), expected)
}

test "the ledger says who saved, once both tickets have been called" with scenarios {
  input = "{refusing_for(8)}ledger\nsit\n"
  deals = "Deals:\n  4:20  Boris gave Ada 27 for 29. Ada saved 10 min."
  expect_block(play(input, seed: 58), "{your_move}\n{deals}\n{your_move}")
}

// Otherwise you'd learn at 4:00 that 93 is the last call, and that 41, 68 and 91 are hopeless.
test "the ledger keeps back a saving that your notes don't settle" with scenarios {
  expect_block(play("swap 91 93\nledger\nquit\n"), """
    Deals:
      4:00  Boris gave Ada 41 for 68. The saving isn't known yet.
      4:00  Cleo gave Boris 40 for 72. The saving isn't known yet.
      4:00  You gave Ada 91 for 93. The saving isn't known yet.
    {your_move}
    """)
}

test "the ledger gives a saving that your notes settle before any call" with scenarios {
  expect_block(play("swap 91 93\nbuy ada\nbuy boris\nbuy cleo\nledger\nquit\n"), """
    Deals:
      4:00  Boris gave Ada 41 for 68. Neither saved any time.
      4:00  Cleo gave Boris 40 for 72. Cleo saved 40 min.
      4:00  You gave Ada 91 for 93. You saved 30 min.
      4:00  You bought the add from Ada for 5 min.
      4:00  You bought the flip from Boris for 10 min.
      4:00  You bought the skip from Cleo for 15 min.
    {your_move}
    """)
}

test "a day with no deals has no ledger at closing time" with scenarios {
  output = play("ledger\nsit\n", seed: 6)
  expect_closing(output, "", heading)
  expect_totals(output, [335, 335, 335, 335])
}

test "the ledger is printed at closing time, though you've already seen it" with scenarios {
  input = "{refusing_for(8)}ledger\nsit\n"
  deals = "\nDeals:\n  4:20  Boris gave Ada 27 for 29. Ada saved 10 min.\n"
  output = play(input, seed: 58)
  expect_closing(output, deals, heading)
  expect_totals(output, [335, 325, 345, 335])
}

test "the closing ledger has every saving, even after your input ends" with scenarios {
  deals = """
    Deals:
      4:00  Boris gave Ada 41 for 68. Neither saved any time.
      4:00  Cleo gave Boris 40 for 72. Cleo saved 40 min.
      4:00  You gave Ada 91 for 93. You saved 30 min.
      4:10  Cleo gave Boris 57 for 40. Neither saved any time.
    """
  output = play("swap 91 93\n")
  expect_closing(output, "\n{deals}\n", heading)
  expect_totals(output, [305, 365, 375, 295])
}

test "the closing ledger follows a ticket that changes hands twice" with scenarios {
  deals = """
    Deals:
      4:00  Boris gave Ada 41 for 68. Neither saved any time.
      4:00  Cleo gave Boris 40 for 72. Cleo saved 40 min.
      4:00  You gave Ada 91 for 93. You saved 30 min.
      4:10  Cleo gave Boris 57 for 40. Neither saved any time.
      4:15  Ada gave you 41 for 93. Ada saved 30 min.
    """
  output = play("swap 91 93\n\n\nno\n\nyes\nsit\n")
  expect_closing(output, "\n{deals}\n", heading)
  expect_totals(output, [335, 335, 375, 295])
  expect output.contains("\n  You       335 min           0 min  ")
}

test "the closing ledger has the deals between visitors" with scenarios {
  deals = """
    Deals:
      4:00  Boris gave Cleo 74 for 03. Neither saved any time.
      4:00  Cleo gave Boris 57 for 02. Neither saved any time.
      4:00  You bought the flip from Ada for 5 min.
      4:05  Ada bought the jump from Boris for 5 min.
      4:20  Ada gave Cleo 85 for 82. Ada saved 40 min.
    """
  output = play("buy ada\nsit\n", seed: 3)
  expect_closing(output, "\n{deals}\n", heading_after_sale)
  expect_totals(output, [340, 295, 330, 375])
}

test "the closing ledger leaves out a bid that you refused" with scenarios {
  input = "buy ada\nbuy boris\nbuy cleo\n\nyes\nno\nyes\nsit\n"
  deals = """
    Deals:
      4:00  Boris gave Ada 41 for 68. Neither saved any time.
      4:00  Cleo gave Boris 40 for 72. Cleo saved 40 min.
      4:00  You bought the add from Ada for 5 min.
      4:00  You bought the flip from Boris for 10 min.
      4:00  You bought the skip from Cleo for 15 min.
      4:05  Boris bought the jump from you for 5 min.
      4:05  Ada bought the jump from you for 5 min.
    """
  output = play(input)
  expect_closing(output, "\n{deals}\n", heading_after_sale)
  expect_totals(output, [355, 335, 370, 280])
}

test "looking at the ledger at every prompt changes nothing else" (seed: Int) with scenarios {
  set_time_limit(120s)
  input = with_purchases(random_input(Setup(seed), seed), seed).replace("notes\n", "")
  plain = play(input, seed)
  looking = play(input.replace("\n", "\nledger\n"), seed)
  expect without_looks(looking) == without_looks(plain)
}

// Leaves out each ledger that was asked for, and the prompt that it answered.
fn without_looks(output: Str) -> Text {
  var kept = List<Text>(), is_in_ledger = false
  for line in output.lines() {
    if line is "Deals:" | "No deals yet." and kept.last() != "" {
      _ = kept.pop()
      is_in_ledger = true
    } else if not (is_in_ledger and line.starts_with("  4:")) {
      kept.push(line)
      is_in_ledger = false
    }
  }

  kept.join("\n")
}
