// What a visitor does after selling to you: it tries to buy a step too.
import server/scenarios
import ./helpers { expect_lines, expect_totals, heading_after_sale, play, refusing_for }

test "a yes sells your step, and the buyer trades on it at once" with scenarios {
  expect_lines(play("buy ada\n\nyes\nsit\n"), [
    "Ada offers you 5 min for your step. Yes, no or notes?",
    "Ada pays you 5 min for the jump.",
    `Ada offers Cleo 97 for 15. Cleo: "No, thank you."`,
    "           total  saved by  paid for",
    "            wait     swaps     steps  tickets (minutes)",
    "  Cleo   295 min    40 min     0 min  12 (30) 22 (35) 72 (50) 15 (90) 40 (90)",
    "  You    335 min     0 min     0 min  71 (10) 82 (55) 04 (90) 75 (90) 91 (90)",
    "  Ada    335 min     0 min     0 min  61 (5)  93 (60) 17 (90) 53 (90) 97 (90)",
    "  Boris  375 min   -40 min     0 min  81 (15) 41 (90) 55 (90) 57 (90) 68 (90)",
    "Cleo wins.",
  ])
}

test "nothing but a yes sells your step" with scenarios {
  reply = each("no\n", "sit\n", "", "\n", "buy boris\n", "91 93\n", "yes please\n", "notes\n")
  expect_lines(play("buy ada\n\n{reply}"), [
    "You keep your step.",
    "  You    340 min     0 min     5 min  71 (10) 82 (55) 04 (90) 75 (90) 91 (90)",
  ])
}

test "each visitor who sold to you shops once, in its turn" with scenarios {
  output = play("buy ada\nbuy boris\nbuy cleo\n\nyes\nno\nyes\nboard\nsit\n")
  expect_lines(output, [
    "4:05  Now serving 61. Ada goes up to the counter.",
    "Boris offers you 5 min for your step. Yes, no or notes?",
    "Boris pays you 5 min for the jump.",
    `Boris offers Cleo 53 for 12. Cleo: "No, thank you."`,
    "Cleo offers you 5 min for your step. Yes, no or notes?",
    "You keep your step.",
    "Ada offers you 5 min for your step. Yes, no or notes?",
    "Ada pays you 5 min for the jump.",
    "  Boris bought the jump from you for 5 min.",
    "4:10  Now serving 71. That's yours!",
    "  Cleo   280 min    40 min   -15 min  12 (30) 22 (35) 72 (50) 15 (90) 57 (90)",
    "  Ada    335 min     0 min     0 min  61 (5)  93 (60) 17 (90) 41 (90) 97 (90)",
    "  You    355 min     0 min    20 min  71 (10) 82 (55) 04 (90) 75 (90) 91 (90)",
    "  Boris  370 min   -40 min    -5 min  81 (15) 40 (90) 53 (90) 55 (90) 68 (90)",
  ])
  expect output.count("min for your step") == 3
}

test "a sale between visitors keeps the step from you, and sends nobody shopping" with scenarios {
  expect_lines(play("buy ada\nsit\n", seed: 3), [
    "You pay Ada 5 min. Ada whispers the flip:",
    `  "If it ends in 6, reverse its digits."`,
    "4:05  Now serving 51. That's yours!",
    "Ada pays Boris 5 min for the jump.",
    "  Ada    295 min    40 min     0 min  87 (20) 70 (45) 82 (50) 21 (90) 81 (90)",
    "  Boris  330 min     0 min    -5 min  11 (30) 46 (35) 03 (90) 53 (90) 57 (90)",
    "  You    340 min     0 min     5 min  51 (5)  61 (60) 20 (90) 36 (90) 45 (90)",
    "  Cleo   375 min   -40 min     0 min  75 (15) 02 (90) 37 (90) 74 (90) 85 (90)",
  ])

  output = play("buy ada\n\nboard\nsit\n", seed: 3)
  (day, closing) = output.cut_text("The shutter comes down")
  jump = "If it starts with 2, double it."
  expect day.contains("Ada bought the jump from Boris for 5 min.") and not day.contains(jump)
  expect closing is some(text) and text.contains(jump)
  expect day.count(" pays ") == 1 and not day.contains("for your step")
}

// Once 74 is called in game 90, the three rules left in Ada's notebook have the same calls to come.
test "a visitor who knows all the remaining calls asks for no step" with scenarios {
  input = "\nno\n\n\nno\n\nno\nbuy ada\n\nsit\n"
  output = play(input, seed: 90)
  expect output.contains("\n  4:20  You bought the jump from Ada for 5 min.\n")
  expect not output.contains("for your step") and not output.contains(" pays ")
  expect_totals(output, [340, 370, 295, 335])
}

test "a visitor who sells to you on the last move never shops" with scenarios {
  output = play("{refusing_for(11)}buy ada\n\n", seed: 58)
  expect_lines(output, [
    "4:55  Now serving 18. Cleo goes up to the counter.",
    "You pay Ada 5 min. Ada whispers the jump:",
    `  "If it starts with 3, halve it."`,
  ])
  expect not output.contains("for your step") and not output.contains(" pays ")
  expect output.contains(
    "\n  4:55  You bought the jump from Ada for 5 min.\n\n{heading_after_sale}"
  )
  expect_totals(output, [340, 320, 345, 335])
}
