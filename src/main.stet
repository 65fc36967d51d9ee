import cli
import io
import ./play
import ./talk

// Swap tickets in an office that calls numbers by a secret rule.
data Options {
  seed: Int?,  // play the game with this number, and not a random one
}

Options is cli.Cli { seed as "--seed N" }

fn main() -> u8 {
  options = cli.read<Options>("now-serving") catch e { return cli.report(e) }
  play.play(options.seed else Random.below(1_000_000)) catch e {
    match e {
      play.Left(_) => Console.print(talk.farewell)
      io.Error(problem) => return io.report(1, "now-serving: {problem}")
    }
  }

  0
}
