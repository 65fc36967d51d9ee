// The words that describe the room. They show only what you're allowed to know.
import unicode
import ./forecast { Forecast }
import ./game { Game, look_alike, your_views_match }
import ./rule { History, Number, Rule, Slot, calls_per_day }
import ./sales { Sale, net_paid, your_prices }
import ./score
import ./tickets { Holders, Offer, Seat }
import ./waiting { hopeless_minutes }
import ./words { digits, indented, name, numbered_steps, object_name, time_of }

// The form of each step, which everyone knows.
table outline(slot: Slot) -> Str {
  :add  => "Add ? (6 to 14)."
  :flip => "If it ends in ?, reverse its digits."
  :jump => "If it starts with ?, halve it or double it."
  :skip => "Skip multiples of ? (4 to 9)."
}

pub fn welcome(game: Game) -> Text {
  """
    NOW SERVING SOME NUMBER

    The clerk makes {calls_per_day} calls between {time_of(0)} and {time_of(calls_per_day)}, and gets each number from
    the one before it by a secret rule:

    {numbered_steps(slot => copy outline(slot))}

    Every step changes at least one of the day's calls.

    Numbers have two digits: 104 becomes 04, and halves round down. To skip, the
    clerk counts up by ones, and also passes any number that has been on the board.

    Each ticket costs its holder the minutes until it's called, or {hopeless_minutes} if it never
    is. Everyone starts with two that will be called and three that won't, at the
    same total cost. Swap your way to the lowest total.

    To learn a visitor's step, type buy NAME. Your first purchase adds {your_prices[0]} minutes to
    your total, your second {your_prices[1]} and your third {your_prices[2]}. Those come off the seller's total,
    and the seller may then try to buy a step too.

    Each of you is told one step. The doorman whispers yours, the {game.slots[Int(Seat.you)].name}:
      "{game.your_step().describe()}"

    {time_of(0)}  The board still shows {digits(game.clerk.shown[0])} from yesterday.
    """
}

pub fn board(game: Game) -> Text {
  shown = game.clerk.shown
  var rows: List<List<Text>> = [["", "knows", "waiting with", "served"]]
  for seat in Seat.all {
    hand = game.tickets.hand(seat)
    rows.push([
      name(seat),
      game.slots[Int(seat)].name,
      listed(hand.filter(ticket => not shown.has(ticket))),
      listed(shown.filter(ticket => hand.has(ticket))),
    ])
  }

  // The last board has no room for the word.
  calls_left = calls_per_day - game.clerk.calls_made()
  left = if calls_left == 1 { "1" } else { "{calls_left} calls" }
  """

    {indented(unicode.format_table(rows, []))}
      Board: {shown.map(number => digits(number)).join(" > ")}  ({left} left)
    {indented((known_steps(game) + game.sales().map(sale => receipt(sale))).join("\n"))}
    """
}

fn known_steps(game: Game) -> List<Text> {
  bought = game.your_purchases().map(purchase => {
    "{name(purchase.sale.seller)}'s step: {purchase.step.describe()}"
  })

  ["Your step: {game.your_step().describe()}"] + bought
}

fn receipt(sale: Sale) -> Text {
  "{name(sale.buyer)} bought the {sale.slot.name} from {object_name(sale.seller)} for {sale.price} min."
}

// Lists the deals so far. The savings come from your notebook, since the true waits would give
// away calls that are still to come.
pub fn ledger(game: Game) -> Text {
  // A saving is given whenever your notes settle it, and it's what each of their rules makes it.
  claim before swap_receipt(offer, saving) {
    rules = game.your_notebook().candidates
    match saving {
      some(minutes) => every rule in rules { minutes == saving_by(rule, offer, game.clerk.shown) }
      none => any rule in rules {
        saving_by(rule, offer, game.clerk.shown) != saving_by(rules[0], offer, game.clerk.shown)
      }
    }
  }

  // So it's never wrong, and at closing time none is missing.
  claim before swap_receipt(offer, saving) {
    day = game.clerk.shown
    if game.clerk.is_closed() {
      saving == waiting.minutes(offer.given, day) - waiting.minutes(offer.wanted, day)
    } else {
      saving is none or saving == saving_by(game.clerk.secret(), offer, day)
    }
  }

  if game.ledger.is_empty() { return "No deals yet." }

  forecast = Forecast(game.your_notebook(), game.clerk.shown)
  lines = game.ledger.map(entry => {
    words = match entry.deal {
      :swap(offer) =>
        swap_receipt(offer, forecast.settled_saving_minutes(offer.given, offer.wanted))
      :sale(sale) => receipt(sale)
    }

    "  {time_of(entry.calls_made)}  {words}"
  })

  "Deals:\n{lines.join("\n")}"
}

// What a swap saves the player who offered it, if the rest of the day goes by this rule.
spec fn saving_by(rule: Rule, offer: Offer, shown: History) -> Int {
  day = rule.finish_day(shown)
  waiting.minutes(offer.given, day) - waiting.minutes(offer.wanted, day)
}

// `saving` is the minutes that the swap saved the player who offered it, if that's known.
fn swap_receipt(offer: Offer, saving: Int?) -> Text {
  effect = match saving {
    none => "The saving isn't known yet."
    some(0) => "Neither saved any time."
    some(minutes) if minutes > 0 => "{name(offer.from)} saved {minutes} min."
    some(minutes) => "{name(offer.to)} saved {-minutes} min."
  }

  terms = "{digits(offer.given)} for {digits(offer.wanted)}"
  "{name(offer.from)} gave {object_name(offer.to)} {terms}. {effect}"
}

// None of those depends on a step that you weren't told and haven't bought.
pub proof fn screens_keep_secrets(a: Game, b: Game) {
  require look_alike(a, b, :you)
  claim welcome(a) == welcome(b)
  claim board(a) == board(b)

  your_views_match(a, b)
  prove known_steps(a) == known_steps(b)
}

// Nor does the ledger, if the same deals were made.
pub proof fn ledger_keeps_secrets(a: Game, b: Game) {
  require look_alike(a, b, :you), a.ledger == b.ledger
  claim ledger(a) == ledger(b)

  // Your notebook is the only private thing that the ledger reads.
  your_views_match(a, b)
}

// Reveals the rule, how it made each call, any deals and everyone's total. The game's number is as
// secret as the rule, which is drawn from it.
pub fn closing(game: Game, rule: Rule, dealt: Holders, seed: Int) -> Text {
  told = Map.of(Seat.all, seat => (game.slots[Int(seat)], seat))
  deals = if game.ledger.is_empty() { "" } else { "{ledger(game)}\n\n" }
  """

    The shutter comes down on game {seed}. The rule was:

    {numbered_steps(slot => "{rule.step(slot).describe().pad_end(38)}({name(told[slot])})")}

    {workings(rule, game.clerk.shown)}

    {deals}{scores(game, dealt)}
    """
}

fn workings(rule: Rule, day: [Number]) -> Text {
  var rows: List<List<Text>> = [["", "from", "add", "flip", "jump", "skip", "called"]]
  for count in 1..day.size {
    working = rule.work_out(day[..count])
    rows.push([
      time_of(count),
      digits(day[count - 1]),
      digits(working.added),
      change(working.added, working.flipped),
      change(working.flipped, working.jumped),
      change(working.jumped, working.called),
      digits(day[count]),
    ])
  }

  indented(unicode.format_table(rows, []))
}

fn change(before: Number, after: Number) -> Text {
  if after == before { "." } else { digits(after) }
}

// The closing table's headings, and how many of a player's figures it has columns for.
data Layout { headings: List<List<Text>>, figures: Int }

const plain_layout = Layout {
  headings: [["", "total wait", "saved by swaps", "tickets (minutes)"]],
  figures: 2,
}

// With a column for sales, the headings need two lines to fit in 80 columns.
const layout_with_sales = Layout {
  headings: [
    ["", "total", "saved by", "paid for"],
    ["", "wait", "swaps", "steps", "tickets (minutes)"],
  ],
  figures: 3,
}

fn scores(game: Game, dealt: Holders) -> Text {
  day = game.clerk.shown
  holders = game.tickets.holders
  sales = game.sales()
  totals = Seat.all.map(seat => score.total(seat, holders, sales, day))
  layout = if sales.is_empty() { plain_layout } else { layout_with_sales }

  var rows = copy layout.headings
  for seat in Seat.all.sorted_by(seat => totals[Int(seat)]) {
    saved = score.saved_by_swaps(seat, dealt, holders, day)
    figures = [totals[Int(seat)], saved, net_paid(seat, sales)]
    var row: List<Text> = [name(seat)]
    for minutes in figures[..layout.figures] { row.push("{minutes} min") }
    row.push(ticket_list(game.tickets.hand(seat), day))
    rows.push(row)
  }

  alignments = [unicode.Align.left] + List.filled(layout.figures, unicode.Align.right)
  winners = score.winners(holders, sales, day)
  "{indented(unicode.format_table(rows, alignments))}\n\n{outcome(winners)}"
}

// Lists a hand with each ticket's wait, shortest first.
fn ticket_list(hand: [Number], day: History) -> Text {
  hand
    .sorted_by(ticket => waiting.minutes(ticket, day))
    .map(ticket => "{digits(ticket)} ({waiting.minutes(ticket, day)})".pad_end(7))
    .join(" ")
    .trim_end()
}

fn outcome(winners: [Seat]) -> Text {
  match winners {
    [:you] => "You win!"
    [seat] => "{name(seat)} wins."
    else => {
      names = winners.map(seat => name(seat))
      "{names[..names.size - 1].join(", ")} and {names[names.size - 1]} tie for the shortest wait."
    }
  }
}

fn listed(numbers: [Number]) -> Text { numbers.map(number => digits(number)).join(" ") }
