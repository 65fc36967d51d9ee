// What's shown at closing time, when nothing is secret any more.
import unicode
import ../game { Game }
import ../rule { History, Number, Rule }
import ../sales { net_paid }
import ../score
import ../tickets { Holders, Seat }
import ../waiting
import ../words { digits, indented, name, numbered_steps, time_of }
import ./ledger

// Reveals the rule, how it made each call, any deals and everyone's total. The game's number is as
// secret as the rule, which is drawn from it.
pub fn page(game: Game, rule: Rule, dealt: Holders, seed: Int) -> Text {
  told = Map.of(Seat.all, seat => (game.slots[Int(seat)], seat))
  deals = if game.ledger.is_empty() { "" } else { "{ledger.page(game)}\n\n" }
  """

    The shutter comes down on game {seed}. The rule was:

    {numbered_steps(slot => "{rule.step(slot).describe().pad_end(38)}({name(told[slot])})")}

    {workings(rule, game.clerk.shown)}

    {deals}{scores(game, dealt)}
    """
}

fn workings(rule: Rule, day: [Number]) -> Text {
  var rows: List<List<Text>> = [["", "from", "add", "flip", "jump", "skip", "called"]]
  for count in 1..day.size {
    working = rule.work_out(day[..count])
    rows.push([
      time_of(count),
      digits(day[count - 1]),
      digits(working.added),
      change(working.added, working.flipped),
      change(working.flipped, working.jumped),
      change(working.jumped, working.called),
      digits(day[count]),
    ])
  }

  indented(unicode.format_table(rows, []))
}

fn change(before: Number, after: Number) -> Text {
  if after == before { "." } else { digits(after) }
}

// The closing table's headings, and how many of a player's figures it has columns for.
data Layout { headings: List<List<Text>>, figures: Int }

const plain_layout = Layout {
  headings: [["", "total wait", "saved by swaps", "tickets (minutes)"]],
  figures: 2,
}

// With a column for sales, the headings need two lines to fit in 80 columns.
const layout_with_sales = Layout {
  headings: [
    ["", "total", "saved by", "paid for"],
    ["", "wait", "swaps", "steps", "tickets (minutes)"],
  ],
  figures: 3,
}

fn scores(game: Game, dealt: Holders) -> Text {
  day = game.clerk.shown
  holders = game.tickets.holders
  sales = game.sales()
  totals = Seat.all.map(seat => score.total(seat, holders, sales, day))
  layout = if sales.is_empty() { plain_layout } else { layout_with_sales }

  var rows = copy layout.headings
  for seat in Seat.all.sorted_by(seat => totals[Int(seat)]) {
    saved = score.saved_by_swaps(seat, dealt, holders, day)
    figures = [totals[Int(seat)], saved, net_paid(seat, sales)]
    var row: List<Text> = [name(seat)]
    for minutes in figures[..layout.figures] { row.push("{minutes} min") }
    row.push(ticket_list(game.tickets.hand(seat), day))
    rows.push(row)
  }

  alignments = [unicode.Align.left] + List.filled(layout.figures, unicode.Align.right)
  winners = score.winners(holders, sales, day)
  "{indented(unicode.format_table(rows, alignments))}\n\n{outcome(winners)}"
}

// Lists a hand with each ticket's wait, shortest first.
fn ticket_list(hand: [Number], day: History) -> Text {
  hand
    .sorted_by(ticket => waiting.minutes(ticket, day))
    .map(ticket => "{digits(ticket)} ({waiting.minutes(ticket, day)})".pad_end(7))
    .join(" ")
    .trim_end()
}

fn outcome(winners: [Seat]) -> Text {
  match winners {
    [:you] => "You win!"
    [seat] => "{name(seat)} wins."
    else => {
      names = winners.map(seat => name(seat))
      "{names[..names.size - 1].join(", ")} and {names[names.size - 1]} tie for the shortest wait."
    }
  }
}
