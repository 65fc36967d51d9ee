// The tests in this folder play the real program on a simulated machine. `play` returns all that a
// game printed, and the other helpers look at that.
//
// In game 1 you hold 04 71 75 82 91. After the third call Boris offers you his 55 for your 04, and
// after the fourth his 93 for your 82.
import server/scenarios { run_command }
import ../main

pub const your_move = "Your move: swap YOURS THEIRS, buy NAME, Enter to wait, notes or help."

// How the closing table begins, on a day with no sale and on a day with one.
pub const heading = "         total wait"
pub const heading_after_sale = "           total  saved by"

pub fn with_tool(scene: fn()) { scenarios.run(main.main, autostart: false, scene) }

// Plays a game, which has to end cleanly.
pub fn play(input: Str, seed: Int = 1) -> Text {
  var output = ""
  with_tool(() => {
    result = run_command("--seed={seed}", input: input)
    expect result.exit_code == 0 and result.stderr == ""
    output = result.stdout
  })

  expect output.ends_with("\n")
  output
}

// Refuses every offer until it's your move after this many calls. A spare "no" does nothing.
pub fn refusing_for(calls: Size) -> Text { "{"no\nno\nno\nwait\n".repeat(calls)}no\nno\nno\n" }

// Expects these lines in this order, with any others between them.
pub fn expect_lines(output: Str, expected: [Str]) {
  var found = List<Text>()
  for line in output.lines() {
    if expected.get(found.size) == line { found.push(line) }
  }

  expect found.join("\n") == expected.join("\n")
}

// Expects these lines with none between them.
pub fn expect_block(output: Str, expected: Str) { expect output.contains("\n{expected}\n") }

// Expects just this between the rule's workings and the closing table, which has this heading.
pub fn expect_closing(output: Str, between: Str, table_heading: Str) {
  closing = output.cut_text("The shutter comes down").1 else panic("the day is played out")
  last_working = closing.cut_text("\n  5:00  ").1 else panic("the workings end at five")
  rest = last_working.cut('\n').1 else panic("more follows them")
  expect rest.starts_with("{between}\n{table_heading}")
}

// Expects the closing table to have these totals for you, Ada, Boris and Cleo.
pub fn expect_totals(output: Str, totals: [Int]) {
  rows = output.lines().last_items(6).map(line => line.words().list().join(" "))
  for at, name in ["You", "Ada", "Boris", "Cleo"] {
    expect rows.any(row => row.starts_with("{name} {totals[at]} min "))
  }
}
