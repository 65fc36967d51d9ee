// A referee for whole games at the terminal. It's given the deal and what you typed, and follows
// the game by reading what was printed.
import ./deal { Deal }
import ./rule { Number }
import ./tickets { Holders, Offer, Seat }

const names: List<Text> = ["You", "Ada", "Boris", "Cleo"]

type Referee {
  deal: Deal,
  unread: List<Text>,   // What's left of the output, last line first.
  untyped: List<Text>,  // What's left of your input, last line first.
  typed: Text = "",
  is_sitting: Bool = false,
  asked: Offer? = none,
  holders: Holders,
  calls: List<Number> = [],
}

pub fn check_game(deal: Deal, input: Str, output: Str) {
  var referee = Referee {
    deal,
    unread: stack(output),
    untyped: stack(input),
    holders: deal.holders,
  }

  while referee.calls.size < 12 { referee.follow_line() }
  referee.check_closing()
}

fn stack(text: Str) -> List<Text> { text.lines().map(line => "{line}").reversed() }

fn Referee.next_line(edit self) -> Text { @unread.pop() else panic("the output ended early") }

fn Referee.follow_line(edit self) {
  line = @next_line()
  match line.words().list() {
    [_, "Now", "serving", called, ..] => @hear_call(line, number(called))
    ["Your", "move:", ..] => @take_input()
    [from, "offers", "you", given, "for", "your", wanted, ..] => {
      @asked = @offer(seat_named(from), number(given), number(wanted), :you)
      @take_input()
    }
    ["You", "hand" | "keep", ..] => @hear_your_answer(line)
    [from, "offer" | "offers", to, given, "for", wanted, ..] => {
      offer = @offer(seat_named(from), number(given), number(wanted), seat_named(to))
      if offer.from is :you { expect @typed == "swap {offer.given} {offer.wanted}" }
      if line.ends_with("{to}: \"Deal!\"") { @swap(offer) }
      @typed = ""
    }
    else => {}
  }
}

// Each prompt takes one line, until you sit down.
fn Referee.take_input(edit self) {
  @typed = if @is_sitting { "sit" } else { @untyped.pop() else "sit" }
  @is_sitting = @typed == "sit"
}

fn Referee.offer(self, from: Seat, given: Number, wanted: Number, to: Seat) -> Offer {
  expect from != to and @holders[given] == from and @holders[wanted] == to
  expect not @calls.has(given) and not @calls.has(wanted)
  Offer { from, given, to, wanted }
}

fn Referee.swap(edit self, offer: Offer) { @holders.swap(offer.given, offer.wanted) }

fn Referee.hear_your_answer(edit self, line: Str) {
  offer = @asked.take() else panic("you weren't asked")
  if @typed == "yes" {
    expect line == "You hand over {offer.wanted.zero_pad(2)} and take {offer.given.zero_pad(2)}."
    @swap(offer)
  } else {
    expect @typed is "no" | "sit"
    expect line == "You keep {offer.wanted.zero_pad(2)}."
  }
}

fn Referee.hear_call(edit self, line: Str, called: Number) {
  expect @asked is none and not @calls.has(called)
  expect called == @deal.rule.next([@deal.yesterday] + @calls)
  @calls.push(called)

  time = if @calls.size == 12 { "5:00" } else { "4:{(5 * @calls.size).zero_pad(2)}" }
  reaction = match @holders[called] {
    none => "Nobody stirs."
    some(:you) => "That's yours!"
    some(seat) => "{names[Int(seat)]} goes up to the counter."
  }

  expect line == "{time}  Now serving {called.zero_pad(2)}. {reaction}"
}

fn Referee.check_closing(self) {
  lines = @unread.reversed().map(line => line.words().list().join(" "))
  rule = @deal.rule
  teller = @deal.slots.map(slot => slot.name)
  for at, (slot, step) in [
    ("add", "Add {rule.stride}."),
    ("flip", "If it ends in {rule.ending}, reverse its digits."),
    ("jump", "If it starts with {rule.tens}, {rule.scale.name} it."),
    ("skip", "Skip multiples of {rule.divisor}."),
  ] {
    told = teller.find(slot) else panic("each step is told to someone")
    expect lines.has("{at + 1}. {slot} {step} ({names[told]})")
  }

  ranked = Seat.all.sorted_by(seat => @total(seat))
  winners = ranked.filter(seat => @total(seat) == @total(ranked[0]))
  expect lines.last_items(6) == ranked.map(seat => @score_line(seat)) + ["", verdict(winners)]
}

fn Referee.score_line(self, seat: Seat) -> Text {
  total = @total(seat)
  hand = held_by(seat, @holders).sorted_by(ticket => @wait(ticket))
  waits = hand.map(ticket => "{ticket.zero_pad(2)} ({@wait(ticket)})").join(" ")
  "{names[Int(seat)]} {total} min {335 - total} min {waits}"
}

fn Referee.total(self, seat: Seat) -> Int { held_by(seat, @holders).sum(ticket => @wait(ticket)) }

fn Referee.wait(self, ticket: Int) -> Int {
  if @calls.find_where(call => call == ticket) is some(at) { 5 * (at + 1) } else { 90 }
}

fn held_by(seat: Seat, holders: Holders) -> List<Int> {
  List.filled_by(100, at => at).filter(ticket => holders[ticket] == seat)
}

fn verdict(winners: [Seat]) -> Text {
  match winners.map(seat => copy names[Int(seat)]) {
    ["You"] => "You win!"
    [a] => "{a} wins."
    [a, b] => "{a} and {b} tie for the shortest wait."
    [a, b, c] => "{a}, {b} and {c} tie for the shortest wait."
    else => "You, Ada, Boris and Cleo tie for the shortest wait."
  }
}

fn number(word: Str) -> Number {
  Number.of(word.trim_suffix(".").to_int() else panic("not a number")) else panic("not a ticket")
}

fn seat_named(name: Str) -> Seat {
  Seat.all[names.find_where(each_name => each_name == name) else panic("nobody has that name")]
}
