// Games that the referee follows line by line.
import server/scenarios
import ../referee
import ../setup { Setup }
import ./generated { random_input, with_purchases }
import ./helpers { play, refusing_for }

fn expect_referee_agrees(input: Str, seed: Int) {
  referee.check_game(seed, input, play(input, seed))
}

test "a referee agrees with every swap, call, total and winner" (seed: Int) with scenarios {
  set_time_limit(120s)
  expect_referee_agrees(random_input(Setup(seed), seed), seed)
}

test "a referee agrees with every sale, and with each visitor's shopping" (seed: Int)
    with scenarios {
  set_time_limit(120s)
  expect_referee_agrees(with_purchases(random_input(Setup(seed), seed), seed), seed)
}

// Late in the day, a visitor may have nothing left to buy, or no turn in which to buy it.
test "a referee agrees with purchases before any call" with scenarios {
  set_time_limit(120s)
  input = "{refusing_for(each(0..12))}buy Cleo\nbuy Boris\nbuy Ada\nwait\nyes\n"
  expect_referee_agrees(input, seed: each(1..=3))
}

// Ties are commonest when you don't deal.
test "a referee agrees with a day that you sit out" with scenarios {
  expect_referee_agrees("", seed: each(1..=20))
}

test "quitting at any point gives nothing away" with scenarios {
  expect_referee_agrees("{"no\nwait\n".repeat(each(0..12))}quit\n", seed: 1)
}
