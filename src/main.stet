// Deals a game, and prints the day's calls and its rule.
import cli
import ./clerk { Clerk }
import ./deal { Deal }
import ./rule { Slot }

// Swap tickets in an office that calls numbers by a secret rule.
data Options {
  seed: Int?,  // play the game with this number, and not a random one
}

Options is cli.Cli { seed as "--seed N" }

fn main() -> u8 {
  options = cli.read<Options>("now-serving") catch e { return cli.report(e) }
  deal = Deal(options.seed else Random.below(1_000_000))
  var clerk = Clerk(deal.rule, deal.yesterday)
  while not clerk.is_closed() { Console.print("Now serving {clerk.call().zero_pad(2)}.") }
  for slot in Slot.all { Console.print(deal.rule.step(slot).describe()) }
  0
}
