// The state of play: everyone's tickets, the calls so far, your steps and the sales.
import unicode
import ../game { Game, look_alike, your_views_match }
import ../rule { Number, calls_per_day }
import ../tickets { Seat }
import ../words { digits, indented, name }
import ./ledger { sale_receipt }

pub fn page(game: Game) -> Text {
  shown = game.clerk.shown
  var rows: List<List<Text>> = [["", "knows", "waiting with", "served"]]
  for seat in Seat.all {
    hand = game.tickets.hand(seat)
    rows.push([
      name(seat),
      game.slots[Int(seat)].name,
      listed(hand.filter(ticket => not shown.has(ticket))),
      listed(shown.filter(ticket => hand.has(ticket))),
    ])
  }

  // The last board has no room for the word.
  calls_left = calls_per_day - game.clerk.calls_made()
  left = if calls_left == 1 { "1" } else { "{calls_left} calls" }
  """

    {indented(unicode.format_table(rows, []))}
      Board: {shown.map(number => digits(number)).join(" > ")}  ({left} left)
      {(known_steps(game) + game.sales().map(sale => sale_receipt(sale))).join("\n  ")}
    """
}

fn known_steps(game: Game) -> List<Text> {
  bought = game.your_purchases().map(purchase => {
    "{name(purchase.sale.seller)}'s step: {purchase.step.describe()}"
  })

  ["Your step: {game.your_step().describe()}"] + bought
}

fn listed(numbers: [Number]) -> Text { numbers.map(number => digits(number)).join(" ") }

// The board never depends on a step that you weren't told and haven't bought.
pub proof fn board_keeps_secrets(a: Game, b: Game) {
  require look_alike(a, b, :you)
  claim page(a) == page(b)

  your_views_match(a, b)
  prove known_steps(a) == known_steps(b)
}
