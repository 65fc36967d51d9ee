import ../rule { Slot }
import ../samples { after_calls }
import ../setup { Setup }
import ./welcome

test "the board shows every ticket, and the calls so far" {
  expect page(after_calls(2)) == """

             knows  waiting with    served
      You    jump   04 75 82 91     71
      Ada    add    17 68 93 97     61
      Boris  flip   41 53 55 72 81
      Cleo   skip   12 15 22 40 57
      Board: 51 > 61 > 71  (10 calls left)
      Your step: If it starts with 3, halve it.
    """
}

test "the board shows the steps that you bought under yours, and then the sales" {
  var game = after_calls(1)
  _ = game.buy(:cleo)
  _ = game.buy(:boris)
  expect page(game).ends_with("""
      Board: 51 > 61  (11 calls left)
      Your step: If it starts with 3, halve it.
      Cleo's step: Skip multiples of 7.
      Boris's step: If it ends in 6, reverse its digits.
      You bought the skip from Cleo for 5 min.
      You bought the flip from Boris for 10 min.
    """)
}

type CallsMade = Int where 0 <= it <= 12

test "any board has each ticket with its holder, waiting or served" (seed: Int, calls: CallsMade) {
  setup = Setup(seed)
  var game = Game(setup), served = List<Number>()
  for _ in 0..calls { served.push(game.call()) }

  lines = page(game).lines().map(line => "{line}")
  column = lines[1].find_bytes("served") else panic("the board has that heading")
  for at, seat in Seat.all {
    waiting = game.tickets.hand(seat).filter(ticket => not served.has(ticket))
    row = lines[2 + at].pad_end(column)
    expect row[..column].words().list().join(" ")
      == "{name(seat)} {setup.slots[at].name} {waiting.map(n => n.zero_pad(2)).join(" ")}"
    expect row[column..]
      == served.filter(n => setup.holders[n] == seat).map(n => n.zero_pad(2)).join(" ")
  }

  shown = ([setup.yesterday] + served).map(number => number.zero_pad(2))
  left = if calls == 11 { "1 left" } else { "{12 - calls} calls left" }
  expect lines[6] == "  Board: {shown.join(" > ")}  ({left})"
}

test "the welcome and the board give away your step and no other" (seed: Int) {
  setup = Setup(seed)
  game = Game(setup)
  for text in [welcome.page(game), page(game)] {
    for slot in Slot.all {
      expect text.contains(setup.rule.step(slot).describe()) == (slot == setup.slots[0])
    }
  }
}
