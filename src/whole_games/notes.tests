// The page that `notes` shows.
import server/scenarios
import ./helpers { expect_lines, expect_totals, play, refusing_for, your_move }

test "everyone goes by every step mattering, from the start of play" with scenarios {
  output = play("notes\nsit\n")
  expect_lines(output, [
    "  4. skip  Skip multiples of ? (4 to 9).",
    "Every step changes at least one of the day's calls.",
    `Ada offers Boris 97 for 53. Boris: "No, thank you."`,
    `Boris offers Ada 41 for 68. Ada: "Deal!"`,
    `Cleo offers Boris 40 for 72. Boris: "Deal!"`,
    your_move,
    "181 rules fit your step and the calls so far.",
    "The next call: 64 (15%), 62 (13%), 61 (11%), 65 (9%), or another",
    "  You    04 (82/85)  71 (80/80)  75 (82/82)  82 (85/84)  91 (76/82)",
  ])

  calls = output.lines().filter_map(line => line.cut_text("Now serving ").1?.first_bytes(2))
  expect calls.join(" ") == "61 71 81 92 02 12 22 16 62 72 82 93"
  expect_totals(output, [335, 365, 345, 295])
}

// In game 59 the jump and the skip have changed no call by 4:55, so both have to change the last.
test "the notes leave out a last call that would leave a step idle all day" with scenarios {
  output = play("{refusing_for(11)}notes\nbuy cleo\nsit\n", seed: 59)
  expect_lines(output, [
    "4:55  Now serving 73. Nobody stirs.",
    "Just 1 rule fits your step and the calls so far.",
    "  jump  halve if it starts with 8",
    "The next call: 41 (100%)",
    "You already know Cleo's step.",
  ])
  expect output.contains(" 41 (60/60)")
  expect_totals(output, [335, 305, 335, 365])
}

// Two rules call 88 and two call 89, and the lower number is listed.
test "a call that's possible may be listed at 0%" with scenarios {
  expect_lines(play("no\nno\n\nnotes\nquit\n", seed: 26), [
    "316 rules fit your step and the calls so far.",
    "The next call: 49 (82%), 94 (14%), 47 (1%), 88 (0%), or another",
  ])
}
