// Deals a game, and shows a day on which nobody swaps.
import cli
import ./deal { Deal }
import ./game { Game }
import ./screen

// Swap tickets in an office that calls numbers by a secret rule.
data Options {
  seed: Int?,  // play the game with this number, and not a random one
}

Options is cli.Cli { seed as "--seed N" }

fn main() -> u8 {
  options = cli.read<Options>("now-serving") catch e { return cli.report(e) }
  seed = options.seed else Random.below(1_000_000)
  deal = Deal(seed)
  var game = Game(deal)
  Console.print(screen.welcome(game, seed))
  while not game.clerk.is_closed() {
    Console.print(screen.board(game))
    _ = game.call()
    Console.print(screen.call(game))
  }

  rule = game.clerk.revealed_rule() else panic("the office has closed")
  Console.print(screen.closing(game, rule, deal.holders))
  0
}
