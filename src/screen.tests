import random
import ./samples { after_calls }
import ./setup { Setup }

test "the board shows every ticket, and the calls so far" {
  expect board(after_calls(2)) == """

             knows  waiting with    served
      You    jump   04 75 82 91     71
      Ada    add    17 68 93 97     61
      Boris  flip   41 53 55 72 81
      Cleo   skip   12 15 22 40 57
      Board: 51 > 61 > 71  (10 calls left)
      Your step: If it starts with 3, halve it.
    """
}

test "the board shows the steps that you bought under yours, and then the sales" {
  var game = after_calls(1)
  _ = game.buy(:cleo)
  _ = game.buy(:boris)
  expect board(game).ends_with("""
      Board: 51 > 61  (11 calls left)
      Your step: If it starts with 3, halve it.
      Cleo's step: Skip multiples of 7.
      Boris's step: If it ends in 6, reverse its digits.
      You bought the skip from Cleo for 5 min.
      You bought the flip from Boris for 10 min.
    """)
}

test swap_receipt {
  Offer { from: :you, given: 91, to: :ada, wanted: 93 }, 30   =>
    "You gave Ada 91 for 93. You saved 30 min."
  Offer { from: :ada, given: 97, to: :you, wanted: 3 }, -5    =>
    "Ada gave you 97 for 03. You saved 5 min."
  Offer { from: :boris, given: 5, to: :ada, wanted: 68 }, 0   =>
    "Boris gave Ada 05 for 68. Neither saved any time."
  Offer { from: :you, given: 91, to: :ada, wanted: 93 }, none =>
    "You gave Ada 91 for 93. The saving isn't known yet."
}

type CallsMade = Int where 0 <= it <= 12

test "any board has each ticket with its holder, waiting or served" (seed: Int, calls: CallsMade) {
  setup = Setup(seed)
  var game = Game(setup), served = List<Number>()
  for _ in 0..calls { served.push(game.call()) }

  lines = board(game).lines().map(line => "{line}")
  column = lines[1].find_bytes("served") else panic("the board has that heading")
  for at, seat in Seat.all {
    waiting = game.tickets.hand(seat).filter(ticket => not served.has(ticket))
    row = lines[2 + at].pad_end(column)
    expect row[..column].words().list().join(" ")
      == "{name(seat)} {setup.slots[at].name} {waiting.map(n => n.zero_pad(2)).join(" ")}"
    expect row[column..]
      == served.filter(n => setup.holders[n] == seat).map(n => n.zero_pad(2)).join(" ")
  }

  shown = ([setup.yesterday] + served).map(number => number.zero_pad(2))
  left = if calls == 11 { "1 left" } else { "{12 - calls} calls left" }
  expect lines[6] == "  Board: {shown.join(" > ")}  ({left})"
}

test "the welcome and the board give away your step and no other" (seed: Int) {
  setup = Setup(seed)
  game = Game(setup)
  for text in [welcome(game), board(game)] {
    for slot in Slot.all {
      expect text.contains(setup.rule.step(slot).describe()) == (slot == setup.slots[0])
    }
  }
}

test "the closing shows the rule, its workings and the totals" {
  setup = Setup(1)

  // Pretend that you began with Ada's 61, and she with your 04.
  var dealt = copy setup.holders
  dealt.swap(4, 61)
  lines = closing(after_calls(12), setup.rule, dealt, 1).lines().map(line => "{line}")
  for line in [
    "  1. add   Add 10.                               (Ada)",
    "  4. skip  Skip multiples of 7.                  (Cleo)",
    "  4:20  81    91   .     .     92    92",
    "  4:40  22    32   .     16    .     16",
    "  4:45  16    26   62    .     .     62",
    "  You       335 min         -85 min  71 (10) 82 (55) 04 (90) 75 (90) 91 (90)",
    "  Ada       335 min          85 min  61 (5)  93 (60) 17 (90) 68 (90) 97 (90)",
  ] {
    expect lines.has(line)
  }
}

// Play seldom reaches the longest figures, which need a hand that's all hopeless or all called.
test "the closing fits in 80 columns, whoever ends up with which tickets" (seed: Int) {
  setup = Setup(seed)
  day = setup.rule.finish_day([setup.yesterday])
  var tickets = List.filled_by(100, at => at).filter(ticket => setup.holders[ticket] is not none)
  var rng = random.new(seed), holders = copy setup.holders
  rng.shuffle(edit tickets)
  if each(false, true) {
    tickets.sort_by(ticket => day.find(Number(ticket)) else day.size)
  }

  for at, ticket in tickets { holders[ticket] = Seat.all[at / 5] }

  var game = Game(Setup { ..setup, holders })
  for seller in Seat.all[1..=each(0, 3)] {
    _ = game.buy(seller) catch _ { continue }
  }

  while not game.clerk.is_closed() { _ = game.call() }

  text = closing(game, setup.rule, setup.holders, Int.min_value())
  expect text.lines().filter(line => line.char_count() > 80) == []
}

test outcome {
  [:you]                => "You win!"
  [:cleo]               => "Cleo wins."
  [:you, :ada]          => "You and Ada tie for the shortest wait."
  [:ada, :boris, :cleo] => "Ada, Boris and Cleo tie for the shortest wait."
}
