import random
import ./by_hand

// Plays a whole game in which you make and answer offers at random, and follows the tickets with a
// plain map that changes only when both owners were heard to agree.
test "tickets move only by consent, and the true rule is never lost" (seed: Int) {
  setup = Setup(seed)
  var game = Game(setup), rng = random.new(seed), holders = Map<Int, Seat>()
  for number, held_by in setup.holders {
    if held_by is some(seat) { holders[number] = seat }
  }

  while not game.clerk.is_closed() {
    for seat in game.turn_order() {
      match game.visitor_turn(seat) {
        :passed => {}
        :asked_you(offer) => {
          accepts = rng.chance(0.5)
          expect offer.from == seat and offer.to == :you
          game.answer(accepts)
          follow(offer, accepts, edit holders, game)
        }
        :asked_visitor(exchange) => {
          expect exchange.offer.from == seat and exchange.offer.to != :you
          follow(exchange.offer, exchange.verdict is :accepts, edit holders, game)
        }
      }
    }

    given = rng.choice(game.tickets.hand(:you)) else panic("you hold tickets")
    wanted = rng.choice(game.tickets.hand(game.turn_order()[0])) else panic("so do they")
    if game.clerk.shown.has(given) or game.clerk.shown.has(wanted) {
      expect game.offer(given, wanted) fails :already_called(_)
    } else {
      exchange = game.offer(given, wanted)
      follow(exchange.offer, exchange.verdict is :accepts, edit holders, game)
    }

    _ = game.call()
    expect game.notebooks.all(notebook => notebook.candidates.has(setup.rule))
  }

  expect game.clerk.shown == setup.rule.finish_day([setup.yesterday])
  expect Seat.all.all(seat => game.tickets.hand(seat).size == 5)
}

fn follow(offer: Offer, is_agreed: Bool, edit holders: Map<Int, Seat>, game: Game) {
  expect holders.get(offer.given) == offer.from and holders.get(offer.wanted) == offer.to
  expect not game.clerk.shown.has(offer.given) and not game.clerk.shown.has(offer.wanted)
  if is_agreed {
    holders[offer.given] = offer.to
    holders[offer.wanted] = offer.from
  }

  for number in 0..100 { expect game.tickets.holders[number] == holders.get(number) }
}

// Keeps its own list of the pairs that have come up, so it doesn't trust the game's record.
test "a visitor never asks about the same two tickets twice in a game" {
  var game = Game(Setup(each(1..=4))), pairs = List<(Number, Number)>()
  while not game.clerk.is_closed() {
    for seat in game.turn_order() {
      turn = game.visitor_turn(seat)
      if turn is :asked_you(_) { game.answer(false) }
      if turn is :asked_you(offer) | :asked_visitor(Exchange { offer, .. }) {
        pair = (min(offer.given, offer.wanted), max(offer.given, offer.wanted))
        expect not pairs.has(pair)
        pairs.push(pair)
      }
    }

    _ = game.call()
  }

  expect pairs.size > 3
}

// Makes each choice again from outside the game, with nothing but the steps that a player was told
// or bought, and the offers that were made aloud.
test "every offer and answer in a game follows from the steps that the visitor knows" {
  setup = Setup(each(1..=4))
  var game = Game(setup), heard = List<Heard>(), sales = List<Sale>()
  var bystander = Notebook().starting_from(setup.yesterday)
  if each(false, true) {
    for seller in [Seat.ada, :boris, :cleo] { sales.push(game.buy(seller).sale) }
  }

  while not game.clerk.is_closed() {
    shown = copy game.clerk.shown
    calls_made = shown.size - 1
    for seat in game.turn_order() + [Seat.you] {
      if seat != :you {
        shopping = game.shop(seat)
        if shopping is :asked_you(_) { game.answer_bid(true) }
        if shopping is :asked_you(sale) | :bought(sale) { sales.push(sale) }
      }

      var notebooks = setup.slots.map(slot => bystander.knowing(slot, setup.rule.step(slot)))
      for Sale { buyer, slot, .. } in sales {
        notebooks[Int(buyer)] = notebooks[Int(buyer)].knowing(slot, setup.rule.step(slot))
      }

      room = Room { shown, holders: game.tickets.holders, heard, slots: setup.slots, bystander }

      // You make the offer that a visitor in your place would.
      wish = visitor.choose_offer(seat, notebooks[Int(seat)], room)
      offer = wish else {
        if seat != :you { expect game.visitor_turn(seat) == :passed }
        continue
      }

      // It's a gain by the asker's notebook, and a bystander sees no loss for the other side.
      (own, common) = (Forecast(notebooks[Int(seat)], shown), Forecast(bystander, shown))
      expect own.wait_seconds(offer.wanted) < own.wait_seconds(offer.given)
      expect common.wait_seconds(offer.given) <= common.wait_seconds(offer.wanted)

      exchange = Exchange { offer, verdict: visitor.judge(offer, notebooks[Int(offer.to)], room) }
      if seat == :you {
        expect game.offer(offer.given, offer.wanted) == exchange
      } else if offer.to == :you {
        expect game.visitor_turn(seat) == :asked_you(offer)
        game.answer(exchange.verdict is :accepts)
      } else {
        expect game.visitor_turn(seat) == :asked_visitor(exchange)
      }

      heard.push(Heard { offer, calls_made })
    }

    bystander.hear(shown, game.call())
  }
}

test "a visitor's opening offer doesn't depend on the steps that it wasn't told" (
  pick: Size,
  seat: Seat,
) {
  setup = Setup { ..Setup(1), slots: [:add, :flip, :jump, :skip] }
  slot = setup.slots[Int(seat)]
  others = all_rules().filter(rule => {
    rule.step(slot) == setup.rule.step(slot) and rule.needs_every_step(setup.yesterday)
  })

  rule = others[pick % others.size]
  expect Game(Setup { ..setup, rule }).wish_of(seat) == Game(setup).wish_of(seat)
}

test "each visitor has one turn before each call, and they take turns at going first" {
  var game = Game(Setup(1))
  for call in 0..12 {
    expect game.turn_order().sorted_by(seat => Int(seat)) == [:ada, :boris, :cleo]
    expect game.turn_order()[0] == Seat.all[1 + call % 3]
    _ = game.call()
  }
}

test "all day, each notebook has just the rules that fit and whose steps all change a call" (
  seed: Int,
) {
  set_time_limit(120s)
  setup = Setup(seed)
  var game = Game(setup)
  var fitting = all_rules().filter(rule => {
    by_hand.needs_every_step(rule, rule.finish_day([setup.yesterday]))
  })

  loop {
    expect game.bystander.candidates.size == fitting.size
    expect game.bystander.candidates == fitting and fitting.has(setup.rule)
    for at, slot in setup.slots {
      expect game.notebooks[at].candidates
        == fitting.filter(rule => rule.step(slot) == setup.rule.step(slot))
    }

    if game.clerk.is_closed() { break }
    shown = copy game.clerk.shown
    called = game.call()
    fitting.retain(rule => by_hand.next(rule, shown) == called)
  }
}

test "a purchase tells you the true step, and changes no other notebook" (seed: Int) {
  setup = Setup(seed)
  seller = each(Seat.ada, :boris, :cleo)
  slot = setup.slots[Int(seller)]
  var game = Game(setup), notebooks = copy game.notebooks
  sale = Sale { buyer: :you, seller, slot, price: 5 }
  expect game.buy(seller) == Purchase { sale, step: setup.rule.step(slot) }
  expect game.buy(seller) fails AlreadyKnown {}

  notebooks[0] = notebooks[0].knowing(slot, setup.rule.step(slot))
  expect game.notebooks == notebooks and game.bystander == Notebook().starting_from(setup.yesterday)
  expect game.sales() == [sale]
}

test "a refused bid changes nothing, and isn't made again" {
  var game = Game(Setup(1))
  expect game.shop(:ada) == :nothing

  sale = game.buy(:ada).sale
  notebooks = copy game.notebooks
  expect game.shop(:boris) == :nothing
  expect game.shop(:ada) == :asked_you(Sale { buyer: :ada, seller: :you, slot: :jump, price: 5 })

  game.answer_bid(false)
  expect game.shop(:ada) == :nothing
  expect game.sales() == [sale] and game.notebooks == notebooks and game.heard.is_empty()
}

test "the ledger has the deals in order, but no offer that was refused or is waiting" {
  var game = Game(Setup(1))
  swap = game.offer(91, 93).offer
  expect game.offer(82, 61).verdict == :not_interested
  purchase = game.buy(:ada).sale
  expect game.buy(:ada) fails AlreadyKnown {}

  var entries: List<Entry> = [
    Entry { deal: :swap(swap), calls_made: 0 },
    Entry { deal: :sale(purchase), calls_made: 0 },
  ]
  _ = game.call()
  :asked_you(bid) = game.shop(:ada) else panic("Ada wants your step")
  expect game.ledger == entries

  accepts = each(false, true)
  game.answer_bid(accepts)
  if accepts { entries.push(Entry { deal: :sale(bid), calls_made: 1 }) }
  expect game.ledger == entries
}

test "a visitor's offer to you goes into the ledger only on your yes" {
  var game = Game(Setup(6))
  :asked_you(offer) = game.visitor_turn(:ada) else panic("Ada offers 17 for your 88")
  expect game.ledger.is_empty()

  accepts = each(false, true)
  game.answer(accepts)
  expect game.ledger == if accepts { [Entry { deal: :swap(offer), calls_made: 0 }] } else { [] }
}
