import random
import ../samples { after_calls }
import ../setup { Setup }

test "the closing shows the rule, its workings and the totals" {
  setup = Setup(1)

  // Pretend that you began with Ada's 61, and she with your 04.
  var dealt = copy setup.holders
  dealt.swap(4, 61)
  lines = page(after_calls(12), setup.rule, dealt, 1).lines().map(line => "{line}")
  for line in [
    "  1. add   Add 10.                               (Ada)",
    "  4. skip  Skip multiples of 7.                  (Cleo)",
    "  4:20  81    91   .     .     92    92",
    "  4:40  22    32   .     16    .     16",
    "  4:45  16    26   62    .     .     62",
    "  You       335 min         -85 min  71 (10) 82 (55) 04 (90) 75 (90) 91 (90)",
    "  Ada       335 min          85 min  61 (5)  93 (60) 17 (90) 68 (90) 97 (90)",
  ] {
    expect lines.has(line)
  }
}

// Play seldom reaches the longest figures, which need a hand that's all hopeless or all called.
test "the closing fits in 80 columns, whoever ends up with which tickets" (seed: Int) {
  setup = Setup(seed)
  day = setup.rule.finish_day([setup.yesterday])
  var tickets = List.filled_by(100, at => at).filter(ticket => setup.holders[ticket] is not none)
  var rng = random.new(seed), holders = copy setup.holders
  rng.shuffle(edit tickets)
  if each(false, true) {
    tickets.sort_by(ticket => day.find(Number(ticket)) else day.size)
  }

  for at, ticket in tickets { holders[ticket] = Seat.all[at / 5] }

  var game = Game(Setup { ..setup, holders })
  for seller in Seat.all[1..=each(0, 3)] {
    _ = game.buy(seller) catch _ { continue }
  }

  while not game.clerk.is_closed() { _ = game.call() }

  text = page(game, setup.rule, setup.holders, Int.min_value())
  expect text.lines().filter(line => line.char_count() > 80) == []
}

test outcome {
  [:you]                => "You win!"
  [:cleo]               => "Cleo wins."
  [:you, :ada]          => "You and Ada tie for the shortest wait."
  [:ada, :boris, :cleo] => "Ada, Boris and Cleo tie for the shortest wait."
}
