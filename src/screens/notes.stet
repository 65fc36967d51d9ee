// Your own notebook, which is kept just as the visitors keep theirs.
import unicode
import ../forecast { Forecast }
import ../game { Game, look_alike, your_views_match }
import ../notebook { Notebook }
import ../rule { Number, Scale, Slot }
import ../tickets { Seat }
import ../words { digits, indented, name }

const likely_calls_shown = 4

pub fn page(game: Game) -> Text {
  require not game.clerk.is_closed()

  notebook = game.your_notebook()
  count = notebook.candidates.size
  fitting = if count == 1 { "Just 1 rule fits" } else { "{count.with_commas()} rules fit" }
  steps = if game.your_purchases().is_empty() { "step" } else { "steps" }
  """
    {fitting} your {steps} and the calls so far.
    {Slot.all.map(slot => "  {slot.name.pad_end(4)}  {possibilities(notebook, slot)}").join("\n")}
    The next call: {likely_calls(notebook, game.clerk.shown)}
    Each ticket's average wait in minutes, as you see it / as a bystander would:
    {indented(expected_waits(notebook, game))}
    """
}

// Your notes never depend on a step that you weren't told and haven't bought.
pub proof fn notes_keep_secrets(a: Game, b: Game) {
  require look_alike(a, b, :you), not a.clerk.is_closed()
  claim page(a) == page(b)

  your_views_match(a, b)
}

fn possibilities(notebook: Notebook, slot: Slot) -> Text {
  rules = notebook.candidates
  match slot {
    :add => either(rules.map(rule => rule.stride))
    :flip => "if it ends in {either(rules.map(rule => rule.ending))}"
    :jump => Scale.all
      .filter(scale => rules.any(rule => rule.scale == scale))
      .map(scale => {
        tens = rules.filter(rule => rule.scale == scale).map(rule => Int(rule.tens))
        "{scale.name} if it starts with {either(tens)}"
      })
      .join(",\n        or ")
    :skip => "multiples of {either(rules.map(rule => rule.divisor))}"
  }
}

// Lists each value once, as in "3, 5 or 8".
fn either(values: [Int]) -> Text {
  var words = Set.of(values).keys().sorted().map(value => "{value}")
  last = words.pop() else panic("the true rule is always a candidate")
  if words.is_empty() { last } else { "{words.join(", ")} or {last}" }
}

fn likely_calls(notebook: Notebook, shown: [Number]) -> Text {
  var counts = Map<Number, Int>()
  for rule in notebook.candidates { counts.increment(rule.next(shown)) }

  ranked = counts.entry_list().sorted_by(entry => (-entry.value, entry.key))
  likely = ranked.first_items(likely_calls_shown).map(entry => {
    "{digits(entry.key)} ({entry.value * 100 / notebook.candidates.size}%)"
  })

  likely.join(", ") + if ranked.size > likely.size { ", or another" } else { "" }
}

fn expected_waits(notebook: Notebook, game: Game) -> Text {
  yours = Forecast(notebook, game.clerk.shown)
  common = Forecast(game.bystander, game.clerk.shown)
  var rows = List<List<Text>>()
  for seat in Seat.all {
    var row: List<Text> = [name(seat)]
    for ticket in game.tickets.hand(seat).filter(held => not game.clerk.shown.has(held)) {
      row.push("{digits(ticket)} ({minutes(yours, ticket)}/{minutes(common, ticket)})")
    }

    rows.push(row)
  }

  unicode.format_table(rows, [])
}

fn minutes(forecast: Forecast, ticket: Number) -> Int { (forecast.wait_seconds(ticket) + 30) / 60 }
