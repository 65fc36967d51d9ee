// Offers for tickets: yours, and those that visitors make to you.
import server/scenarios
import ./helpers { expect_lines, expect_totals, play }

test "a good swap saves you time" with scenarios {
  expect_lines(play(each("swap 91 93\nsit\n", "swap 91 93\n")), [
    `You offer Ada 91 for 93. Ada: "Deal!"`,
    "  You    jump   04 71 75 82 93",
    "5:00  Now serving 93. That's yours!",
    "The shutter comes down on game 1. The rule was:",
    "         total wait  saved by swaps  tickets (minutes)",
    "  Cleo      295 min          40 min  12 (30) 22 (35) 72 (50) 15 (90) 40 (90)",
    "  You       305 min          30 min  71 (10) 82 (55) 93 (60) 04 (90) 75 (90)",
    "  Ada       365 min         -30 min  61 (5)  17 (90) 41 (90) 91 (90) 97 (90)",
    "  Boris     375 min         -40 min  81 (15) 53 (90) 55 (90) 57 (90) 68 (90)",
    "Cleo wins.",
  ])
}

test "a mistake is explained, and costs no time" with scenarios {
  expect_lines(play("\nyes\n4 100\n17 4\n4 5\n4 71\n4 61\nquit\n"), [
    "4:05  Now serving 61. Ada goes up to the counter.",
    "There's no offer to answer.",
    "I didn't follow that. Tickets run from 00 to 99. Try help.",
    "You don't hold 17. Name your own ticket first.",
    "Nobody holds 05.",
    "You already hold 71.",
    "61 has already been called.",
    "You walk out of the office.",
  ])
}

test "pestering spoils a swap that would have been taken" with scenarios {
  pestering = "82 61\n".repeat(10)
  expect_lines(play("{pestering}91 93\nquit\n"), [
    `You offer Ada 82 for 61. Ada: "No, thank you."`,
    `You offer Ada 91 for 93. Ada: "Why so keen? No."`,
  ])
}

test "a call clears pestering" with scenarios {
  output = play("{"82 61\n".repeat(10)}91 93\n\n91 93\nsit\n")
  expect_lines(output, [
    `You offer Ada 91 for 93. Ada: "Why so keen? No."`,
    "4:05  Now serving 61. Ada goes up to the counter.",
    `You offer Ada 91 for 93. Ada: "Deal!"`,
    "4:10  Now serving 71. That's yours!",
  ])
  expect_totals(output, [305, 365, 375, 295])
}

test "a yes takes a visitor's offer" with scenarios {
  expect_lines(play("\n\n\nno\n\nyes\n"), [
    "Boris offers you 93 for your 82. Yes, no or notes?",
    "You hand over 82 and take 93.",
    "4:55  Now serving 82. Boris goes up to the counter.",
    "  You       340 min          -5 min  71 (10) 93 (60) 04 (90) 75 (90) 91 (90)",
    "Cleo wins.",
  ])
}

test "nothing but a yes gives your ticket away" with scenarios {
  reply = each("no\n", "sit\n", "", "\n", "82 93\n", "yes please\n", "board\nnotes\nhelp\n")
  expect_lines(play("\n\n\nno\n\n{reply}"), ["You keep 82.", "4:55  Now serving 82. That's yours!"])
}

test "the README's example runs as shown" with scenarios {
  lines = play("swap 45 87\n", seed: 3).lines().map(line => "{line}")
  expect lines[40..50].join("\n") == """
             knows  waiting with    served
      You    skip   20 36 45 51 61
      Ada    flip   21 70 81 85 87
      Boris  jump   03 11 46 53 57
      Cleo   add    02 37 74 75 82
      Board: 39  (12 calls left)
      Your step: Skip multiples of 6.

    Your move: swap YOURS THEIRS, buy NAME, Enter to wait, notes or help.
    You offer Ada 45 for 87. Ada: "Deal!"
    """
  expect lines.last_items(12).join("\n") == """
    Deals:
      4:00  Boris gave Cleo 74 for 03. Neither saved any time.
      4:00  Cleo gave Boris 57 for 02. Neither saved any time.
      4:00  You gave Ada 45 for 87. You saved 70 min.

             total wait  saved by swaps  tickets (minutes)
      You       265 min          70 min  51 (5)  87 (20) 61 (60) 20 (90) 36 (90)
      Boris     335 min           0 min  11 (30) 46 (35) 03 (90) 53 (90) 57 (90)
      Cleo      335 min           0 min  75 (15) 82 (50) 02 (90) 37 (90) 74 (90)
      Ada       405 min         -70 min  70 (45) 21 (90) 45 (90) 81 (90) 85 (90)

    You win!
    """
}
