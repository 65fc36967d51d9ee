// The words that describe the room. They show only what you're allowed to know.
import unicode
import ./game { Game, look_alike, your_views_match }
import ./rule { Number, Slot, calls_per_day }
import ./sales { your_prices }
import ./screens/ledger { sale_receipt }
import ./tickets { Seat }
import ./waiting { hopeless_minutes }
import ./words { digits, indented, name, numbered_steps, time_of }

// The form of each step, which everyone knows.
table outline(slot: Slot) -> Str {
  :add  => "Add ? (6 to 14)."
  :flip => "If it ends in ?, reverse its digits."
  :jump => "If it starts with ?, halve it or double it."
  :skip => "Skip multiples of ? (4 to 9)."
}

pub fn welcome(game: Game) -> Text {
  """
    NOW SERVING SOME NUMBER

    The clerk makes {calls_per_day} calls between {time_of(0)} and {time_of(calls_per_day)}, and gets each number from
    the one before it by a secret rule:

    {numbered_steps(slot => copy outline(slot))}

    Every step changes at least one of the day's calls.

    Numbers have two digits: 104 becomes 04, and halves round down. To skip, the
    clerk counts up by ones, and also passes any number that has been on the board.

    Each ticket costs its holder the minutes until it's called, or {hopeless_minutes} if it never
    is. Everyone starts with two that will be called and three that won't, at the
    same total cost. Swap your way to the lowest total.

    To learn a visitor's step, type buy NAME. Your first purchase adds {your_prices[0]} minutes to
    your total, your second {your_prices[1]} and your third {your_prices[2]}. Those come off the seller's total,
    and the seller may then try to buy a step too.

    Each of you is told one step. The doorman whispers yours, the {game.slots[Int(Seat.you)].name}:
      "{game.your_step().describe()}"

    {time_of(0)}  The board still shows {digits(game.clerk.shown[0])} from yesterday.
    """
}

pub fn board(game: Game) -> Text {
  shown = game.clerk.shown
  var rows: List<List<Text>> = [["", "knows", "waiting with", "served"]]
  for seat in Seat.all {
    hand = game.tickets.hand(seat)
    rows.push([
      name(seat),
      game.slots[Int(seat)].name,
      listed(hand.filter(ticket => not shown.has(ticket))),
      listed(shown.filter(ticket => hand.has(ticket))),
    ])
  }

  // The last board has no room for the word.
  calls_left = calls_per_day - game.clerk.calls_made()
  left = if calls_left == 1 { "1" } else { "{calls_left} calls" }
  """

    {indented(unicode.format_table(rows, []))}
      Board: {shown.map(number => digits(number)).join(" > ")}  ({left} left)
    {indented((known_steps(game) + game.sales().map(sale => sale_receipt(sale))).join("\n"))}
    """
}

fn known_steps(game: Game) -> List<Text> {
  bought = game.your_purchases().map(purchase => {
    "{name(purchase.sale.seller)}'s step: {purchase.step.describe()}"
  })

  ["Your step: {game.your_step().describe()}"] + bought
}

fn listed(numbers: [Number]) -> Text { numbers.map(number => digits(number)).join(" ") }

// Neither the welcome nor the board depends on a step that you weren't told and haven't bought.
pub proof fn screens_keep_secrets(a: Game, b: Game) {
  require look_alike(a, b, :you)
  claim welcome(a) == welcome(b)
  claim board(a) == board(b)

  your_views_match(a, b)
  prove known_steps(a) == known_steps(b)
}
