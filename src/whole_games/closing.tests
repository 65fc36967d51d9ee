// The end of the day: the last board, the game's number, the totals and the winner.
import server/scenarios
import ./helpers { expect_lines, play, refusing_for }

test "the last board fits in 80 columns" with scenarios {
  expect_lines(play(refusing_for(11), seed: 59), [
    "  Board: 32 > 39 > 46 > 53 > 60 > 67 > 47 > 45 > 52 > 59 > 66  (2 calls left)",
    "  Board: 32 > 39 > 46 > 53 > 60 > 67 > 47 > 45 > 52 > 59 > 66 > 73  (1 left)",
  ])
}

// Whoever has the number can play the game out elsewhere, and read its rule.
test "the game's number is kept back until closing time" with scenarios {
  (day, closing) = play("", seed: 878996).cut_text("The shutter comes down")
  expect not day.contains("878996")
  expect closing is some(text) and text.contains("878996")
}

test "after a sale, the closing table fits in 80 columns" with scenarios {
  lines = play("buy ada\nsit\n").lines().map(line => "{line}")
  expect lines.filter(line => line.size > 80) == []
  expect lines.last_items(8).join("\n") == """
               total  saved by  paid for
                wait     swaps     steps  tickets (minutes)
      Cleo   295 min    40 min     0 min  12 (30) 22 (35) 72 (50) 15 (90) 40 (90)
      You    340 min     0 min     5 min  71 (10) 82 (55) 04 (90) 75 (90) 91 (90)
      Boris  345 min   -10 min     0 min  81 (15) 93 (60) 55 (90) 57 (90) 68 (90)
      Ada    360 min   -30 min    -5 min  61 (5)  17 (90) 41 (90) 53 (90) 97 (90)

    Cleo wins.
    """
}

test "a payment can make a tie, and equal totals keep the seats' order" with scenarios {
  rows = play("buy ada\nsit\n", seed: 124).lines().last_items(6).map(line => "{line}")
  expect rows[0].starts_with("  Ada    330 min     0 min    -5 min  ")
  expect rows[1].starts_with("  Boris  330 min     5 min     0 min  ")
  expect rows[2].starts_with("  You    340 min ")
  expect rows[3].starts_with("  Cleo   340 min ")
  expect rows[5] == "Ada and Boris tie for the shortest wait."
}

test "all four can share the win" with scenarios {
  expect_lines(play("sit\n", seed: 6), ["You, Ada, Boris and Cleo tie for the shortest wait."])
}
