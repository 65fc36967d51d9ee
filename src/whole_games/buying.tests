// Your purchases of the visitors' steps.
import server/scenarios
import ./helpers { expect_block, expect_lines, expect_totals, play, your_move }

test "a step that you buy is whispered, and your notes use it" with scenarios {
  expect_lines(play("buy ada\nnotes\nsit\n"), [
    "You pay Ada 5 min. Ada whispers the add:",
    `  "Add 10."`,
    "Your move: swap YOURS THEIRS, buy NAME, Enter to wait, notes or help.",
    "21 rules fit your steps and the calls so far.",
    "  add   10",
    "4:05  Now serving 61. Ada goes up to the counter.",
    "Ada offers you 5 min for your step. Yes, no or notes?",
    "You keep your step.",
    `Ada offers Cleo 97 for 12. Cleo: "No, thank you."`,
    "  Cleo   295 min    40 min     0 min  12 (30) 22 (35) 72 (50) 15 (90) 40 (90)",
    "  You    340 min     0 min     5 min  71 (10) 82 (55) 04 (90) 75 (90) 91 (90)",
    "  Boris  345 min   -10 min     0 min  81 (15) 93 (60) 55 (90) 57 (90) 68 (90)",
    "  Ada    360 min   -30 min    -5 min  61 (5)  17 (90) 41 (90) 53 (90) 97 (90)",
    "Cleo wins.",
  ])
}

test "each step that you buy has its own line, however short" with scenarios {
  expected = """
    You pay Ada 5 min. Ada whispers the add:
      "Add 10."
    {your_move}
    You pay Boris 10 min. Boris whispers the flip:
      "If it ends in 6, reverse its digits."
    {your_move}
    """
  expect_block(play("buy ada\nbuy boris\nquit\n"), expected)
}

test "each purchase costs more, and a refusal doesn't count as one" with scenarios {
  output = play("buy ada\nbuy ada\nbuy dave\nbuy you\nbuy\nBUY Boris\nbuy cleo\nnotes\nsit\n")
  expect_lines(output, [
    "You pay Ada 5 min. Ada whispers the add:",
    `  "Add 10."`,
    "You already know Ada's step.",
    "Type buy ada, buy boris or buy cleo.",
    "Type buy ada, buy boris or buy cleo.",
    "Type buy ada, buy boris or buy cleo.",
    "You pay Boris 10 min. Boris whispers the flip:",
    `  "If it ends in 6, reverse its digits."`,
    "You pay Cleo 15 min. Cleo whispers the skip:",
    `  "Skip multiples of 7."`,
    "Just 1 rule fits your steps and the calls so far.",
    "           total  saved by  paid for",
    "            wait     swaps     steps  tickets (minutes)",
    "  Cleo   280 min    40 min   -15 min  12 (30) 22 (35) 72 (50) 15 (90) 40 (90)",
    "  Boris  335 min   -10 min   -10 min  81 (15) 93 (60) 55 (90) 57 (90) 68 (90)",
    "  Ada    360 min   -30 min    -5 min  61 (5)  17 (90) 41 (90) 53 (90) 97 (90)",
    "  You    365 min     0 min    30 min  71 (10) 82 (55) 04 (90) 75 (90) 91 (90)",
    "Cleo wins.",
  ])
}

test "you can't buy while an offer waits, or buy what the calls have shown" with scenarios {
  expect_lines(play("\n\n\nbuy boris\nno\n\nno\nbuy ada\nbuy boris\nsit\n"), [
    "Boris offers you 55 for your 04. Yes, no or notes?",
    "Please answer the offer first.",
    "You keep 04.",
    "4:20  Now serving 92. Nobody stirs.",
    "You already know Ada's step.",
    "You pay Boris 5 min. Boris whispers the flip:",
    `  "If it ends in 6, reverse its digits."`,
    "  Cleo   295 min    40 min     0 min  12 (30) 22 (35) 72 (50) 15 (90) 40 (90)",
    "  You    340 min     0 min     5 min  71 (10) 82 (55) 04 (90) 75 (90) 91 (90)",
    "  Boris  340 min   -10 min    -5 min  81 (15) 93 (60) 55 (90) 57 (90) 68 (90)",
    "  Ada    365 min   -30 min     0 min  61 (5)  17 (90) 41 (90) 53 (90) 97 (90)",
  ])
}

test "buy from ada buys her step, and she shops while her calls are open" with scenarios {
  output = play("BUY From Ada\n\nyes\nsit\n")
  expect_lines(output, [
    "You pay Ada 5 min. Ada whispers the add:",
    `  "Add 10."`,
    "4:05  Now serving 61. Ada goes up to the counter.",
    "Ada offers you 5 min for your step. Yes, no or notes?",
    "Ada pays you 5 min for the jump.",
  ])

  expect output == play("buy ada\n\nyes\nsit\n")
  expect_totals(output, [335, 335, 375, 295])
}

test "any other line that begins with buy is told what to type, and costs nothing" with scenarios {
  input = "buy\nbuy from\nbuy from you\nbuy add\nbuy from ada boris\nsit\n"
  output = play(input)
  hints = "{your_move}\nType buy ada, buy boris or buy cleo.\n".repeat(5)
  expect output.contains("{hints}{your_move}\n")
  expect output.replace(hints, "") == play("sit\n")
  expect_totals(output, [335, 365, 345, 295])
}

test "each line that the reply to a bad purchase suggests makes a purchase" with scenarios {
  output = play("buy\nquit\n")
  reply = output.cut_text("{your_move}\n").1?.cut('\n').0 else panic("buy gets a reply")
  choices = reply.trim_prefix("Type ").trim_suffix(".").replace(" or ", ",")
  for line in choices.split(',') { expect play("{line}\nquit\n").contains("\nYou pay ") }
}
