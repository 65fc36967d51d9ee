import ./deal { Deal }

// In game 1 you know the jump. The calls are 61 71 81 92 02 12 22 16 62 72 82 93.
fn page_after(calls: Int) -> Text {
  var game = Game(Deal(1))
  for _ in 0..calls { _ = game.call() }
  page(game)
}

test "at first the notes know just your step" {
  expect page_after(0).starts_with("""
    540 rules fit your step and the calls so far.
      add   6, 7, 8, 9, 10, 11, 12, 13 or 14
      flip  if it ends in 0, 1, 2, 3, 4, 5, 6, 7, 8 or 9
      jump  halve if it starts with 3
      skip  multiples of 4, 5, 6, 7, 8 or 9
    The next call: 61 (15%), 65 (11%), 57 (10%), 58 (10%), or another
    """)
}

test "four calls leave only the flip open" {
  // 92 and 10 make 02, which one of the nine flips would reverse.
  expect page_after(4).starts_with("""
    9 rules fit your step and the calls so far.
      add   10
      flip  if it ends in 0, 2, 3, 4, 5, 6, 7, 8 or 9
      jump  halve if it starts with 3
      skip  multiples of 7
    The next call: 02 (88%), 20 (11%)
    """)
}

test "once every step has shown itself, the waits are exact" {
  expect page_after(9).starts_with("Just 1 rule fits")
  expect page_after(9).ends_with("""
      You    04 (90/90)  75 (90/90)  82 (55/55)  91 (90/90)
      Ada    17 (90/90)  68 (90/90)  93 (60/60)  97 (90/90)
      Boris  41 (90/90)  53 (90/90)  55 (90/90)  72 (50/50)
      Cleo   15 (90/90)  40 (90/90)  57 (90/90)
    """)
}

test "an unknown jump is listed for halving and for doubling" {
  expect possibilities(Notebook(), :jump) == """
    halve if it starts with 0, 1, 2, 3, 4, 5, 6, 7, 8 or 9,
            or double if it starts with 0, 1, 2, 3, 4, 5, 6, 7, 8 or 9
    """
}
