import ../by_hand
import ../rule { History, all_rules }
import ../samples { after_calls }
import ../setup { Setup }

test "at first the notes know just your step" {
  expect page(after_calls(0)).starts_with("""
    181 rules fit your step and the calls so far.
      add   6, 7, 8, 9, 10, 11, 12, 13 or 14
      flip  if it ends in 0, 1, 2, 3, 4, 5, 6, 7, 8 or 9
      jump  halve if it starts with 3
      skip  multiples of 4, 5, 6, 7, 8 or 9
    The next call: 64 (15%), 62 (13%), 61 (11%), 65 (9%), or another
    """)
}

test "four calls leave only the flip open" {
  // 92 and 10 make 02, which one of the four flips would reverse.
  expect page(after_calls(4)).starts_with("""
    4 rules fit your step and the calls so far.
      add   10
      flip  if it ends in 2, 6, 8 or 9
      jump  halve if it starts with 3
      skip  multiples of 7
    The next call: 02 (75%), 20 (25%)
    """)
}

test "once every step has shown itself, the waits are exact" {
  expect page(after_calls(9)).starts_with("Just 1 rule fits")
  expect page(after_calls(9)).ends_with("""
      You    04 (90/90)  75 (90/90)  82 (55/55)  91 (90/90)
      Ada    17 (90/90)  68 (90/90)  93 (60/60)  97 (90/90)
      Boris  41 (90/90)  53 (90/90)  55 (90/90)  72 (50/50)
      Cleo   15 (90/90)  40 (90/90)  57 (90/90)
    """)
}

test "an unknown jump is listed for halving and for doubling" {
  expect possibilities(Notebook(), :jump) == """
    halve if it starts with 0, 1, 2, 3, 4, 5, 6, 7, 8 or 9,
            or double if it starts with 0, 1, 2, 3, 4, 5, 6, 7, 8 or 9
    """
}

type CallsMade = Int where 0 <= it <= 11

// Plays out every rule, and works the figures out from the days that began as this one did.
test "the figures agree with a count of the rules" (seed: Int, calls: CallsMade) {
  setup = Setup(seed)
  game = after_calls(calls, seed)

  var yours = List<History>(), common = List<History>()
  for rule in all_rules() {
    day = rule.finish_day([setup.yesterday])
    if day[..=calls] != game.clerk.shown or not by_hand.needs_every_step(rule, day) { continue }
    common.push(day)
    if rule.step(setup.slots[0]) == game.your_step() { yours.push(day) }
  }

  lines = page(game).lines().map(line => line.words().list().join(" "))
  expect lines[0].trim_prefix("Just ").starts_with("{yours.size.with_commas()} rule")

  next_calls = yours.map(day => day[calls + 1])
  ranked = Set.of(next_calls).keys().sorted_by(call => (-next_calls.count(n => n == call), call))
  chances = ranked.first_items(4).map(call => {
    "{call.zero_pad(2)} ({100 * next_calls.count(n => n == call) / yours.size}%)"
  })

  more = if ranked.size > 4 { ", or another" } else { "" }
  expect lines.has("The next call: {chances.join(", ")}{more}")

  for seat in Seat.all {
    waits = game.tickets.hand(seat)
      .filter(ticket => not game.clerk.shown.has(ticket))
      .map(ticket => {
        " {ticket.zero_pad(2)} ({average_wait(ticket, yours)}/{average_wait(ticket, common)})"
      })

    expect lines.has("{name(seat)}{waits.join("")}")
  }
}

fn average_wait(ticket: Number, days: [History]) -> Int {
  total = days.sum(day => if day.find(ticket) is some(call) { 5 * call } else { 90 })
  (2 * total + days.size) / (2 * days.size)
}
