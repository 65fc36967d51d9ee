// A rule and a game that several modules' tests share.
import ./game { Game }
import ./rule { Rule }
import ./setup { Setup }

pub const sample = Rule { stride: 7, ending: 3, tens: 6, scale: :halve, divisor: 5 }

// A game with no offers or sales. In game 1 you know the jump, and the calls are
// 61 71 81 92 02 12 22 16 62 72 82 93.
pub fn after_calls(count: Int, seed: Int = 1) -> Game {
  var game = Game(Setup(seed))
  for _ in 0..count { _ = game.call() }
  game
}
