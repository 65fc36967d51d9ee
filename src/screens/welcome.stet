// What's shown before play: how the game works, and the step that you're told.
import ../game { Game, look_alike, your_views_match }
import ../rule { Slot, calls_per_day }
import ../sales { your_prices }
import ../tickets { Seat }
import ../waiting { hopeless_minutes }
import ../words { digits, numbered_steps, time_of }

// The form of each step, which everyone knows.
table outline(slot: Slot) -> Str {
  :add  => "Add ? (6 to 14)."
  :flip => "If it ends in ?, reverse its digits."
  :jump => "If it starts with ?, halve it or double it."
  :skip => "Skip multiples of ? (4 to 9)."
}

pub fn page(game: Game) -> Text {
  """
    NOW SERVING SOME NUMBER

    The clerk makes {calls_per_day} calls between {time_of(0)} and {time_of(calls_per_day)}, and gets each number from
    the one before it by a secret rule:

    {numbered_steps(slot => copy outline(slot))}

    Every step changes at least one of the day's calls.

    Numbers have two digits: 104 becomes 04, and halves round down. To skip, the
    clerk counts up by ones, and also passes any number that has been on the board.

    Each ticket costs its holder the minutes until it's called, or {hopeless_minutes} if it never
    is. Everyone starts with two that will be called and three that won't, at the
    same total cost. Swap your way to the lowest total.

    To learn a visitor's step, type buy NAME. Your first purchase adds {your_prices[0]} minutes to
    your total, your second {your_prices[1]} and your third {your_prices[2]}. Those come off the seller's total,
    and the seller may then try to buy a step too.

    Each of you is told one step. The doorman whispers yours, the {game.slots[Int(Seat.you)].name}:
      "{game.your_step().describe()}"

    {time_of(0)}  The board still shows {digits(game.clerk.shown[0])} from yesterday.
    """
}

// The welcome never depends on a step that you weren't told and haven't bought.
pub proof fn welcome_keeps_secrets(a: Game, b: Game) {
  require look_alike(a, b, :you)
  claim page(a) == page(b)

  your_views_match(a, b)
}
