// Every prompt, reply and announcement. The screens are the only other text that a game prints.
import ./game { Exchange, Game, Purchase, look_alike }
import ./sales { Sale, your_prices }
import ./tickets { BadOffer, Offer, Seat }
import ./words { digits, name, object_name, time_of }

pub const your_move = "Your move: swap YOURS THEIRS, buy NAME, Enter to wait, notes or help."

pub const help = """
  Commands:
    swap 12 34  offer your 12 for someone's 34 (or just type 12 34)
    buy ada     buy a visitor's step, for {your_prices[0]} min, then {your_prices[1]}, then {your_prices[2]}
    yes, no     answer an offer
    wait        wait for the next call (or just press Enter)
    board       show the tickets and the calls so far
    notes       show which rules still fit, and what they predict
    ledger      list the swaps and sales so far
    sit         swap no more, and wait until closing time
    help        show this list
    quit        leave now
  Visitors get suspicious if you pester them, or keep on about one ticket.
  """

pub const not_understood = "I didn't follow that. Tickets run from 00 to 99. Try help."
pub const answer_first = "Please answer the offer first."
pub const nothing_to_answer = "There's no offer to answer."
pub const how_to_buy = "Type buy ada, buy boris or buy cleo."
pub const farewell = "You walk out of the office."

pub fn question(offer: Offer) -> Text {
  "{name(offer.from)} offers you {digits(offer.given)} for your {digits(offer.wanted)}. Yes, no or notes?"
}

pub fn your_answer(offer: Offer, accepts: Bool) -> Text {
  if accepts {
    "You hand over {digits(offer.wanted)} and take {digits(offer.given)}."
  } else {
    "You keep {digits(offer.wanted)}."
  }
}

pub fn exchange(exchange: Exchange) -> Text {
  offer = exchange.offer
  verb = if offer.from is :you { "offer" } else { "offers" }
  reply = match exchange.verdict {
    :accepts => "\"Deal!\""
    :not_interested => "\"No, thank you.\""
    :suspicious => "\"Why so keen? No.\""
  }

  terms = "{digits(offer.given)} for {digits(offer.wanted)}"
  "{name(offer.from)} {verb} {name(offer.to)} {terms}. {name(offer.to)}: {reply}"
}

pub fn objection(problem: BadOffer) -> Text {
  match problem {
    :not_yours(number) => "You don't hold {digits(number)}. Name your own ticket first."
    :nobody_holds(number) => "Nobody holds {digits(number)}."
    :already_yours(number) => "You already hold {digits(number)}."
    :already_called(number) => "{digits(number)} has already been called."
  }
}

pub fn purchase(purchase: Purchase) -> Text {
  Purchase { sale, step } = purchase
  seller = name(sale.seller)
  "You pay {seller} {sale.price} min. {seller} whispers the {sale.slot.name}:\n  \"{step.describe()}\""
}

pub fn already_known(seller: Seat) -> Text { "You already know {name(seller)}'s step." }

pub fn bid(sale: Sale) -> Text {
  "{name(sale.buyer)} offers you {sale.price} min for your step. Yes, no or notes?"
}

pub fn your_answer_to_bid(sale: Sale, accepts: Bool) -> Text {
  if accepts { payment(sale) } else { "You keep your step." }
}

pub fn payment(sale: Sale) -> Text {
  "{name(sale.buyer)} pays {object_name(sale.seller)} {sale.price} min for the {sale.slot.name}."
}

// Announces the latest call.
pub fn call(game: Game) -> Text {
  count = game.clerk.calls_made()
  number = game.clerk.shown[count]
  reaction = match game.tickets.holders[number] {
    none => "Nobody stirs."
    some(:you) => "That's yours!"
    some(seat) => "{name(seat)} goes up to the counter."
  }

  "\n{time_of(count)}  Now serving {digits(number)}. {reaction}"
}

// How a call is announced never depends on a step that you weren't told and haven't bought.
pub proof fn call_keeps_secrets(a: Game, b: Game) {
  require look_alike(a, b, :you)
  claim call(a) == call(b)
}
