// What's said when offers are made and answered, and when steps are sold.
import ./game { Exchange, Purchase }
import ./sales { Sale }
import ./tickets { BadOffer, Offer, Seat }
import ./words { digits, name, object_name }

pub const your_move = "Your move: swap YOURS THEIRS, buy NAME, Enter to wait, notes or help."

pub fn question(offer: Offer) -> Text {
  "{name(offer.from)} offers you {digits(offer.given)} for your {digits(offer.wanted)}. Yes, no or notes?"
}

pub fn your_answer(offer: Offer, accepts: Bool) -> Text {
  if accepts {
    "You hand over {digits(offer.wanted)} and take {digits(offer.given)}."
  } else {
    "You keep {digits(offer.wanted)}."
  }
}

pub fn exchange(exchange: Exchange) -> Text {
  offer = exchange.offer
  verb = if offer.from is :you { "offer" } else { "offers" }
  reply = match exchange.verdict {
    :accepts => "\"Deal!\""
    :not_interested => "\"No, thank you.\""
    :suspicious => "\"Why so keen? No.\""
  }

  terms = "{digits(offer.given)} for {digits(offer.wanted)}"
  "{name(offer.from)} {verb} {name(offer.to)} {terms}. {name(offer.to)}: {reply}"
}

pub fn objection(problem: BadOffer) -> Text {
  match problem {
    :not_yours(number) => "You don't hold {digits(number)}. Name your own ticket first."
    :nobody_holds(number) => "Nobody holds {digits(number)}."
    :already_yours(number) => "You already hold {digits(number)}."
    :already_called(number) => "{digits(number)} has already been called."
  }
}

pub fn purchase(purchase: Purchase) -> Text {
  Purchase { sale, step } = purchase
  seller = name(sale.seller)
  "You pay {seller} {sale.price} min. {seller} whispers the {sale.slot.name}:\n  \"{step.describe()}\""
}

pub fn already_known(seller: Seat) -> Text { "You already know {name(seller)}'s step." }

pub fn bid(sale: Sale) -> Text {
  "{name(sale.buyer)} offers you {sale.price} min for your step. Yes, no or notes?"
}

pub fn payment(sale: Sale) -> Text {
  "{name(sale.buyer)} pays {object_name(sale.seller)} {sale.price} min for the {sale.slot.name}."
}
