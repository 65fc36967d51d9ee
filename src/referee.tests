// A referee for whole games at the terminal. It's given the setup and what you typed, and follows
// the game by reading what was printed. Until the last call it accounts for every line, so an extra
// word that gave a step away would fail.
import ./by_hand
import ./game { Game }
import ./ledger { Entry }
import ./notebook { Notebook }
import ./rule { Number, Slot }
import ./sales { Sale }
import ./screens/board
import ./screens/notes
import ./screens/welcome
import ./setup { Setup }
import ./talk
import ./tickets { Holders, Offer, Seat }

const names: List<Text> = ["You", "Ada", "Boris", "Cleo"]

type Referee {
  setup: Setup,
  unread: List<Text>,   // What's left of the output, last line first.
  untyped: List<Text>,  // What's left of your input, last line first.
  is_sitting: Bool = false,
  has_left: Bool = false,
  asked: Offer? = none,
  holders: Holders,
  calls: List<Number> = [],
  notebooks: List<Notebook>,
  sales: List<Sale> = [],
  sellers: List<Seat> = [],  // Who has sold to you since the last call.
  due: List<Sale> = [],      // What visitors have yet to ask for before your move, in order.
  is_bid_waiting: Bool = false,
  deals: List<Entry> = [],
}

pub fn check_game(seed: Int, input: Str, output: Str) {
  expect output.lines().filter(line => line.char_count() > 80) == []

  setup = Setup(seed)
  bystander = Notebook().starting_from(setup.yesterday)
  var referee = Referee {
    setup,
    unread: stack(output),
    untyped: stack(input),
    holders: setup.holders,
    notebooks: setup.slots.map(slot => bystander.knowing(slot, setup.rule.step(slot))),
  }

  referee.expect_text(welcome.page(referee.stand_in()))
  while referee.calls.size < 12 and not referee.has_left { referee.follow_line() }
  if referee.has_left { expect referee.unread.is_empty() } else { referee.check_closing(seed) }
}

fn stack(text: Str) -> List<Text> { text.lines().map(line => "{line}").reversed() }

fn Referee.next_line(edit self) -> Text { @unread.pop() else panic("the output ended early") }

fn Referee.expect_text(edit self, text: Str) {
  for line in text.lines() { expect @next_line() == line }
}

// A game that's the same as far as you know, but has the first rule in your notebook as its secret.
// It has to show you just what the real one does, apart from any sales that it's not given.
fn Referee.stand_in(self, purchases: [Sale] = []) -> Game {
  var game = Game(Setup { ..@setup, rule: @notebooks[0].candidates[0], holders: @holders })
  for sale in purchases { expect game.buy(sale.seller).sale == sale }
  for called in @calls { expect game.call() == called }
  game
}

fn Referee.your_purchases(self) -> List<Sale> { @sales.filter(sale => sale.buyer == :you) }

fn Referee.board(self) -> Text {
  var text = board.page(@stand_in())
  for sale in @your_purchases() {
    text.add("\n  {names[Int(sale.seller)]}'s step: {@setup.rule.step(sale.slot).describe()}")
  }

  for sale in @sales { text.add("\n  {sale_line(sale)}") }
  text
}

fn sale_line(sale: Sale) -> Text {
  terms = "the {sale.slot.name} from {seller_name(sale)} for {sale.price} min"
  "{names[Int(sale.buyer)]} bought {terms}."
}

fn Referee.ledger(self) -> Text {
  if @deals.is_empty() { return "No deals yet." }

  // Each way that the day's calls could go, for all that you know.
  days = @notebooks[0].candidates.map(rule => copy rule.finish_day([@setup.yesterday])[1..])
  var text = "Deals:"
  for Entry { deal, calls_made } in @deals {
    line = match deal {
      :swap(offer) => swap_line(offer, days)
      :sale(sale) => sale_line(sale)
    }

    text.add("\n  {time_of(calls_made)}  {line}")
  }

  text
}

fn swap_line(offer: Offer, days: [List<Number>]) -> Text {
  (from, to) = (names[Int(offer.from)], names[Int(offer.to)])
  effects = Set.of(days.map(calls => {
    (given, wanted) = (wait_among(calls, offer.given), wait_among(calls, offer.wanted))
    if given == wanted { return "Neither saved any time." }
    "{if given < wanted { to } else { from }} saved {(given - wanted).abs()} min."
  }))

  effect = if effects.keys() is [only] { only } else { "The saving isn't known yet." }
  terms = "{offer.given.zero_pad(2)} for {offer.wanted.zero_pad(2)}"
  "{from} gave {if offer.to is :you { "you" } else { to }} {terms}. {effect}"
}

fn Referee.follow_line(edit self) {
  line = @next_line()
  match line.words().list() {
    [] => expect line == ""
    ["knows", ..] => {
      @unread.push(line)
      @expect_text(@board().trim_prefix("\n"))
    }
    [_, "Now", "serving", called, ..] => @hear_call(line, number(called))
    ["Your", "move:", ..] => {
      expect line == "Your move: swap YOURS THEIRS, buy NAME, Enter to wait, notes or help."
      expect @asked is none and @due.is_empty()
      @take_input()
    }
    [_, "offers", "you", _, "min", ..] => {
      sale = @due.first() else panic("nobody has shopping to do")
      expect line == "{names[Int(sale.buyer)]} offers you 5 min for your step. Yes, no or notes?"
      expect sale.seller == :you and @asked is none
      @is_bid_waiting = true
      @take_input()
    }
    [_, "pays", ..] => {
      sale = @due.remove(0)
      expect sale.seller != :you and @asked is none
      @hear_payment(line, sale)
    }
    [from, "offers", "you", given, "for", "your", wanted, ..] => {
      offer = @offer(seat_named(from), number(given), number(wanted), :you)
      terms = "{offer.given.zero_pad(2)} for your {offer.wanted.zero_pad(2)}"
      expect line == "{from} offers you {terms}. Yes, no or notes?"
      expect @asked is none or @asked == offer
      @asked = offer
      @take_input()
    }
    [from, "offers", to, given, "for", wanted, ..] =>
      @hear_exchange(line, @offer(seat_named(from), number(given), number(wanted), seat_named(to)))
    else => panic("nothing accounts for this line: {line}")
  }
}

// Each prompt takes one line, until you sit down. This checks the reply to it.
fn Referee.take_input(edit self) {
  typed = if @is_sitting { "sit" } else { @untyped.pop() else "sit" }
  @is_sitting = typed == "sit"
  @has_left = typed == "quit"
  match (typed.words().list(), @asked is not none or @is_bid_waiting) {
    (["board"], _) => @expect_text(@board())
    (["notes"], _) => @expect_text(notes.page(@stand_in(@your_purchases())))
    (["ledger"], _) => @expect_text(@ledger())
    (["help"], _) => @expect_text(talk.help)
    (["quit"], _) => @expect_text("You walk out of the office.")
    (["dance"], _) => @expect_text("I didn't follow that. Tickets run from 00 to 99. Try help.")
    (["yes" | "no" | "sit"], true) if @is_bid_waiting => @hear_your_answer_to_bid(typed == "yes")
    (["yes" | "no" | "sit"], true) => @hear_your_answer(typed == "yes")
    (_, true) => @expect_text("Please answer the offer first.")
    (["swap", given, wanted], false) => @hear_your_offer(number(given), number(wanted))
    (["buy", name] | ["buy", "from", name], false) if name is "Ada" | "Boris" | "Cleo" =>
      @hear_purchase(seat_named(name))
    (["buy", ..], false) => @expect_text("Type buy ada, buy boris or buy cleo.")
    (["wait" | "sit"], false) => {}
    else => @expect_text("There's no offer to answer.")
  }
}

fn Referee.hear_your_offer(edit self, given: Number, wanted: Number) {
  to = @holders[wanted] else panic("these tests ask only for tickets that were dealt")
  if @holders[given] != :you {
    @expect_text("You don't hold {given.zero_pad(2)}. Name your own ticket first.")
  } else if to == :you {
    @expect_text("You already hold {wanted.zero_pad(2)}.")
  } else if [given, wanted].first_where(ticket => @calls.has(ticket)) is some(called) {
    @expect_text("{called.zero_pad(2)} has already been called.")
  } else {
    line = @next_line()
    @hear_exchange(line, @offer(:you, given, wanted, to))
  }
}

fn Referee.hear_exchange(edit self, line: Str, offer: Offer) {
  (from, to) = (names[Int(offer.from)], names[Int(offer.to)])
  verb = if offer.from is :you { "offer" } else { "offers" }
  terms = "{offer.given.zero_pad(2)} for {offer.wanted.zero_pad(2)}"
  reply = line.trim_prefix("{from} {verb} {to} {terms}. {to}: ")
  expect offer.to != :you and reply != line
  expect reply is `"Deal!"` | `"No, thank you."` | `"Why so keen? No."`
  if reply == `"Deal!"` { @swap(offer) }
}

fn Referee.offer(self, from: Seat, given: Number, wanted: Number, to: Seat) -> Offer {
  expect from != to and @holders[given] == from and @holders[wanted] == to
  expect not @calls.has(given) and not @calls.has(wanted)

  // A visitor shops before its own ticket offer, and so before those of the visitors after it.
  expect @due.all(sale => @place_in_turn(sale.buyer) > @place_in_turn(from))
  Offer { from, given, to, wanted }
}

fn Referee.swap(edit self, offer: Offer) {
  @holders.swap(offer.given, offer.wanted)
  @deals.push(Entry { deal: :swap(offer), calls_made: @calls.size })
}

fn Referee.hear_your_answer(edit self, accepts: Bool) {
  line = @next_line()
  offer = @asked.take() else panic("you weren't asked")
  if accepts {
    expect line == "You hand over {offer.wanted.zero_pad(2)} and take {offer.given.zero_pad(2)}."
    @swap(offer)
  } else {
    expect line == "You keep {offer.wanted.zero_pad(2)}."
  }
}

fn Referee.hear_purchase(edit self, seller: Seat) {
  (name, slot) = (names[Int(seller)], @setup.slots[Int(seller)])
  if @possibilities(:you, slot) == 1 {
    @expect_text("You already know {name}'s step.")
    return
  }

  price = 5 + 5 * @your_purchases().size
  step = @setup.rule.step(slot).describe()
  @expect_text("You pay {name} {price} min. {name} whispers the {slot.name}:\n  \"{step}\"")
  @record(Sale { buyer: :you, seller, slot, price })
  @sellers.push(seller)
}

fn Referee.hear_your_answer_to_bid(edit self, accepts: Bool) {
  line = @next_line()
  sale = @due.remove(0)
  @is_bid_waiting = false
  if accepts { @hear_payment(line, sale) } else { expect line == "You keep your step." }
}

fn Referee.hear_payment(edit self, line: Str, sale: Sale) {
  expect line == "{names[Int(sale.buyer)]} pays {seller_name(sale)} 5 min for the {sale.slot.name}."
  @record(sale)
}

fn Referee.record(edit self, sale: Sale) {
  edit notebook = @notebooks[Int(sale.buyer)]
  notebook = notebook.knowing(sale.slot, @setup.rule.step(sale.slot))
  @sales.push(sale)
  @deals.push(Entry { deal: :sale(sale), calls_made: @calls.size })
}

fn Referee.possibilities(self, seat: Seat, slot: Slot) -> Int {
  Set.of(@notebooks[Int(seat)].candidates.map(rule => rule.step(slot))).size
}

// Works out what each visitor who has just sold to you should ask for.
fn Referee.plan_shopping(edit self) {
  for buyer in @sellers.sorted_by(seat => @place_in_turn(seat)) {
    days = @notebooks[Int(buyer)].candidates.map(rule => rule.finish_day([@setup.yesterday]))
    if Set.of(days).size == 1 { continue }

    var slot = Slot.add
    for later in [Slot.flip, :jump, :skip] {
      if @possibilities(buyer, later) > @possibilities(buyer, slot) { slot = later }
    }

    seller = Seat.all[@setup.slots.find(slot) else panic("each step is told to someone")]
    @due.push(Sale { buyer, seller, slot, price: 5 })
  }

  @sellers.clear()
}

fn Referee.place_in_turn(self, visitor: Seat) -> Int {
  (Int(visitor) - 1 - @calls.size).floor_mod(3)
}

fn Referee.hear_call(edit self, line: Str, called: Number) {
  expect @asked is none and @due.is_empty() and not @calls.has(called)
  expect called == @setup.rule.next([@setup.yesterday] + @calls)
  shown = [@setup.yesterday] + @calls
  for edit notebook in @notebooks { notebook.hear(shown, called) }
  @calls.push(called)
  @plan_shopping()

  reaction = match @holders[called] {
    none => "Nobody stirs."
    some(:you) => "That's yours!"
    some(seat) => "{names[Int(seat)]} goes up to the counter."
  }

  expect line == "{time_of(@calls.size)}  Now serving {called.zero_pad(2)}. {reaction}"
}

fn Referee.check_closing(self, seed: Int) {
  lines = @unread.reversed().map(line => line.words().list().join(" "))
  expect lines.has("The shutter comes down on game {seed}. The rule was:")

  rule = @setup.rule
  teller = @setup.slots.map(slot => slot.name)
  for at, (slot, step) in [
    ("add", "Add {rule.stride}."),
    ("flip", "If it ends in {rule.ending}, reverse its digits."),
    ("jump", "If it starts with {rule.tens}, {rule.scale.name} it."),
    ("skip", "Skip multiples of {rule.divisor}."),
  ] {
    told = teller.find(slot) else panic("each step is told to someone")
    expect lines.has("{at + 1}. {slot} {step} ({names[told]})")
  }

  for call in 1..=12 { expect lines.has(@working_line(call)) }

  ranked = Seat.all.sorted_by(seat => @total(seat))
  winners = ranked.filter(seat => @total(seat) == @total(ranked[0]))
  headings: List<Text> = if @sales.is_empty() {
    ["total wait saved by swaps tickets (minutes)"]
  } else {
    ["total saved by paid for", "wait swaps steps tickets (minutes)"]
  }

  ending = headings + ranked.map(seat => @score_line(seat)) + ["", verdict(winners)]
  expect lines.last_items(ending.size) == ending
  expect Seat.all.sum(seat => @total(seat)) == 1340

  workings_end = lines.find(@working_line(12)) else panic("the last call has its working")
  between = @unread.reversed()[workings_end + 1..lines.size - ending.size].join("\n")
  expect between == if @deals.is_empty() { "" } else { "\n{@ledger()}\n" }
  expect not between.contains("isn't known")
  for seat in Seat.all {
    expect saved_in(between, seat) == 335 - @total(seat) + @paid(seat)
  }
}

// Adds up a printed ledger: what the seat saved, less what others saved in swaps with it.
fn saved_in(ledger: Str, seat: Seat) -> Int {
  var saved = 0
  for line in ledger.lower_ascii().lines() {
    [_, from, "gave", to, _, "for", _, saver, "saved", amount, "min."] =
      line.words().list() else continue
    minutes = amount.to_int() else panic("a saving is a number")
    if seat.name == from or seat.name == to {
      saved += if seat.name == saver { minutes } else { -minutes }
    }
  }

  saved
}

// A step that leaves the number alone shows a dot.
fn Referee.working_line(self, call: Int) -> Text {
  shown = [@setup.yesterday] + @calls[..call - 1]
  numbers = by_hand.after_each_step(@setup.rule, shown)
  steps = List.filled_by(4, at => {
    if at > 0 and numbers[at] == numbers[at - 1] { "." } else { numbers[at].zero_pad(2) }
  })

  "{time_of(call)} {shown[call - 1].zero_pad(2)} {steps.join(" ")} {@calls[call - 1].zero_pad(2)}"
}

fn Referee.score_line(self, seat: Seat) -> Text {
  total = @total(seat)
  hand = held_by(seat, @holders).sorted_by(ticket => @wait(ticket))
  waits = hand.map(ticket => "{ticket.zero_pad(2)} ({@wait(ticket)})").join(" ")
  paid = if @sales.is_empty() { "" } else { " {@paid(seat)} min" }
  "{names[Int(seat)]} {total} min {335 - total + @paid(seat)} min{paid} {waits}"
}

fn Referee.total(self, seat: Seat) -> Int {
  held_by(seat, @holders).sum(ticket => @wait(ticket)) + @paid(seat)
}

fn Referee.paid(self, seat: Seat) -> Int {
  var paid = [0; 4]
  for sale in @sales {
    paid[Int(sale.buyer)] += sale.price
    paid[Int(sale.seller)] -= sale.price
  }

  paid[Int(seat)]
}

fn Referee.wait(self, ticket: Int) -> Int { wait_among(@calls, ticket) }

fn wait_among(calls: [Number], ticket: Int) -> Int {
  if calls.find_where(call => call == ticket) is some(at) { 5 * (at + 1) } else { 90 }
}

fn held_by(seat: Seat, holders: Holders) -> List<Int> {
  List.filled_by(100, at => at).filter(ticket => holders[ticket] == seat)
}

fn verdict(winners: [Seat]) -> Text {
  match winners.map(seat => copy names[Int(seat)]) {
    ["You"] => "You win!"
    [a] => "{a} wins."
    [a, b] => "{a} and {b} tie for the shortest wait."
    [a, b, c] => "{a}, {b} and {c} tie for the shortest wait."
    else => "You, Ada, Boris and Cleo tie for the shortest wait."
  }
}

fn time_of(call: Int) -> Text {
  if call == 12 { "5:00" } else { "4:{(5 * call).zero_pad(2)}" }
}

fn number(word: Str) -> Number {
  Number.of(word.trim_suffix(".").to_int() else panic("not a number")) else panic("not a ticket")
}

fn seller_name(sale: Sale) -> Text {
  if sale.seller is :you { "you" } else { names[Int(sale.seller)] }
}

fn seat_named(name: Str) -> Seat {
  Seat.all[names.find_where(each_name => each_name == name) else panic("nobody has that name")]
}
