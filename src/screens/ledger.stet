// The list of the day's deals, which you can ask for, and which is part of the closing.
import ../forecast { Forecast }
import ../game { Game, look_alike, your_views_match }
import ../rule { History, Rule }
import ../sales { Sale }
import ../tickets { Offer }
import ../waiting
import ../words { digits, name, object_name, time_of }

// The savings come from your notebook, since the true waits would give away calls that are still
// to come.
pub fn page(game: Game) -> Text {
  // A saving is given whenever your notes settle it, and it's what each of their rules makes it.
  claim before swap_receipt(offer, saving) {
    rules = game.your_notebook().candidates
    match saving {
      some(minutes) => every rule in rules { minutes == saving_by(rule, offer, game.clerk.shown) }
      none => any rule in rules {
        saving_by(rule, offer, game.clerk.shown) != saving_by(rules[0], offer, game.clerk.shown)
      }
    }
  }

  // So it's never wrong, and at closing time none is missing.
  claim before swap_receipt(offer, saving) {
    day = game.clerk.shown
    if game.clerk.is_closed() {
      saving == waiting.minutes(offer.given, day) - waiting.minutes(offer.wanted, day)
    } else {
      saving is none or saving == saving_by(game.clerk.secret(), offer, day)
    }
  }

  if game.ledger.is_empty() { return "No deals yet." }

  forecast = Forecast(game.your_notebook(), game.clerk.shown)
  lines = game.ledger.map(entry => {
    words = match entry.deal {
      :swap(offer) =>
        swap_receipt(offer, forecast.settled_saving_minutes(offer.given, offer.wanted))
      :sale(sale) => sale_receipt(sale)
    }

    "  {time_of(entry.calls_made)}  {words}"
  })

  "Deals:\n{lines.join("\n")}"
}

// What a swap saves the player who offered it, if the rest of the day goes by this rule.
spec fn saving_by(rule: Rule, offer: Offer, shown: History) -> Int {
  day = rule.finish_day(shown)
  waiting.minutes(offer.given, day) - waiting.minutes(offer.wanted, day)
}

// `saving` is the minutes that the swap saved the player who offered it, if that's known.
fn swap_receipt(offer: Offer, saving: Int?) -> Text {
  effect = match saving {
    none => "The saving isn't known yet."
    some(0) => "Neither saved any time."
    some(minutes) if minutes > 0 => "{name(offer.from)} saved {minutes} min."
    some(minutes) => "{name(offer.to)} saved {-minutes} min."
  }

  terms = "{digits(offer.given)} for {digits(offer.wanted)}"
  "{name(offer.from)} gave {object_name(offer.to)} {terms}. {effect}"
}

// The board words a sale this way too.
pub fn sale_receipt(sale: Sale) -> Text {
  "{name(sale.buyer)} bought the {sale.slot.name} from {object_name(sale.seller)} for {sale.price} min."
}

// Given the same deals, the ledger never depends on a step that you weren't told and haven't
// bought.
pub proof fn ledger_keeps_secrets(a: Game, b: Game) {
  require look_alike(a, b, :you), a.ledger == b.ledger
  claim page(a) == page(b)

  your_views_match(a, b)
}
