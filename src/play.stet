// Runs a game at the terminal, a line at a time.
import io
import ./command { Command }
import ./game { Game }
import ./screens/board
import ./screens/closing
import ./screens/ledger
import ./screens/notes
import ./screens/welcome
import ./setup { Setup }
import ./talk
import ./tickets { Seat }

// You've quit before closing time.
pub type Left {}

// Once you sit down, or your input ends, you make no more offers and refuse any that come.
unique type Player { input: io.Reader, is_sitting: Bool = false }

pub fn play(seed: Int) {
  // Nothing else speaks for you, so the claims on these two cover every swap of yours.
  claim never uses Game.offer except [Player.make_offers]
  claim never uses Game.answer except [visitors_make_offers]

  // The same goes for every sale that you're a party to.
  claim never uses Game.buy except [Player.make_offers]
  claim never uses Game.answer_bid except [visitor_shops]

  // The day ends with the rule that it began with, and that's the rule that is revealed.
  claim before closing.page(ended, rule, dealt, _) {
    ended.clerk.is_closed()
      and last Setup.new returned first
      and rule == first.rule
      and ended.clerk.secret() == rule
      and dealt == first.holders
      and dealt == ended.dealt
  }

  claim Setup.new.calls.size <= 1 and Game.new.calls.size <= 1

  setup = Setup(seed)
  var game = Game(setup), player = Player { input: io.stdin() }
  Console.print(welcome.page(game))
  while not game.clerk.is_closed() {
    player.look_at(game)
    before = game.tickets.holders
    visitors_make_offers(edit game, edit player)
    if game.tickets.holders != before { player.look_at(game) }

    player.make_offers(edit game)
    _ = game.call()
    Console.print(talk.call(game))
  }

  rule = game.clerk.revealed_rule() else panic("the office has closed")
  Console.print(closing.page(game, rule, setup.holders, seed))
}

fn visitors_make_offers(edit game: Game, edit player: Player) {
  // The offer that's settled is the one that you were just asked about, and it gets your answer.
  claim before Game.answer(now, accepts) {
    last Player.accepts(_, question, _) returned said
      and said == accepts
      and now.tickets.pending is some(offer)
      and question == talk.question(offer)
  }

  // A visitor does any shopping just before it chooses its ticket offer.
  claim before Game.visitor_turn(_, seat) {
    last Game.shop(_, shopper) returned _ and shopper == seat
  }

  for seat in game.turn_order() {
    visitor_shops(seat, edit game, edit player)
    match game.visitor_turn(seat) {
      :passed => {}
      :asked_visitor(exchange) => Console.print(talk.exchange(exchange))
      :asked_you(offer) => {
        accepts = player.accepts(talk.question(offer), game)
        game.answer(accepts)
        Console.print(talk.your_answer(offer, accepts))
      }
    }
  }
}

fn visitor_shops(seat: Seat, edit game: Game, edit player: Player) {
  // The bid that's settled is the one that you were just asked about, and it gets your answer.
  claim before Game.answer_bid(now, accepts) {
    last Player.accepts(_, question, _) returned said
      and said == accepts
      and now.bid is some(sale)
      and question == talk.bid(sale)
  }

  match game.shop(seat) {
    :nothing => {}
    :bought(sale) => Console.print(talk.payment(sale))
    :asked_you(sale) => {
      accepts = player.accepts(talk.bid(sale), game)
      game.answer_bid(accepts)
      Console.print(talk.your_answer_to_bid(sale, accepts))
    }
  }
}

fn Player.accepts(edit self, question: Str, game: Game) -> Bool {
  claim if succeeds { result == last Player.ask returned :yes }
  claim before Player.ask(_, prompt, _) { prompt == question }

  loop {
    match @ask(question, game) {
      :yes => return true
      :no | :sit => return false
      else => Console.print(talk.answer_first)
    }
  }
}

fn Player.make_offers(edit self, edit game: Game) {
  // Each offer is the swap that you've just typed, and no line makes two.
  claim before Game.offer(_, given, wanted) {
    last Player.ask returned :swap(yours, theirs) and given == yours and wanted == theirs
  }

  claim before Game.offer {
    after Game.offer returned _ { Player.ask called }
  }

  // No swap that you type is dropped.
  claim after Player.ask returned :swap(yours, theirs) { Game.offer(_, yours, theirs) called }

  // The same goes for purchases.
  claim before Game.buy(_, seller) {
    last Player.ask returned :buy(some(named)) and seller == named
  }

  claim before Game.buy {
    after Game.buy returned _ { Player.ask called }
  }

  claim after Player.ask returned :buy(some(named)) { Game.buy(_, named) called }

  if @is_sitting { return }

  loop {
    match @ask(talk.your_move, game) {
      :swap(given, wanted) => {
        exchange = game.offer(given, wanted) catch problem {
          Console.print(talk.objection(problem))
          continue
        }

        Console.print(talk.exchange(exchange))
        if exchange.verdict is :accepts { @look_at(game) }
      }
      :buy(none) => Console.print(talk.how_to_buy)
      :buy(some(seller)) => {
        purchase = game.buy(seller) catch _ {
          Console.print(talk.already_known(seller))
          continue
        }

        Console.print(talk.purchase(purchase))
      }
      :wait | :sit => return
      else => Console.print(talk.nothing_to_answer)
    }
  }
}

// Prompts until you type a move. The commands that only look or leave are dealt with here.
fn Player.ask(edit self, prompt: Str, game: Game) -> Command {
  // A move is what the latest line says, and that line was read with the prompt on show.
  claim if succeeds and result is not :sit { last command.parse returned typed and typed == result }
  claim before command.parse(line) {
    last io.Reader.read_line returned some(read) and line == read
  }

  claim before io.Reader.read_line { last Console.print(text) returned _ and text == prompt }

  loop {
    Console.print(prompt)
    if @is_sitting { return :sit }

    typed = if @input.read_line() is some(line) { command.parse(line) } else { Command.sit }
    match typed {
      none => Console.print(talk.not_understood)
      some(:board) => @look_at(game)
      some(:notes) => Console.print(notes.page(game))
      some(:ledger) => Console.print(ledger.page(game))
      some(:help) => Console.print(talk.help)
      some(:quit) => fail Left {}
      some(move) => {
        @is_sitting = move is :sit
        return move
      }
    }
  }
}

fn Player.look_at(self, game: Game) {
  if not @is_sitting { Console.print("{board.page(game)}\n") }
}
