// The lines that you can type.
import ./rule { Number }
import ./tickets { Seat }

pub type Command =
  | swap(given: Number, wanted: Number)
  | buy(seller: Seat?)  // The seller is none unless the line names a visitor.
  | wait
  | yes
  | no
  | board
  | notes
  | ledger
  | sit
  | help
  | quit

// Returns none for a line that isn't a command.
pub fn parse(line: [u8]) -> Command? {
  text = line.utf8_lossy().lower_ascii()
  match text.words().list() {
    [] | ["wait" | "w"] => :wait
    ["yes" | "y"] => :yes
    ["no" | "n"] => :no
    ["board" | "b"] => :board
    ["notes"] => :notes
    ["ledger"] => :ledger
    ["sit"] => :sit
    ["help" | "h" | "?"] => :help
    ["quit" | "q"] => :quit
    ["buy", name] | ["buy", "from", name] => :buy(visitor(name))
    ["buy", ..] => :buy(none)
    [given, wanted] | ["swap" | "s", given, wanted] | ["swap" | "s", given, "for", wanted] =>
      :swap(try ticket(given), try ticket(wanted))
    else => none
  }
}

fn ticket(word: Str) -> Number? { Number.of(try word.parse_digits(10)) }

fn visitor(name: Str) -> Seat? {
  seat = try Seat.from_name(name)
  if seat is :you { none } else { seat }
}

test parse {
  ""                       => :wait
  "  YES "                 => :yes
  "n"                      => :no
  "Ledger"                 => :ledger
  "swap 07 99"             => :swap(7, 99)
  "swap 7 for 0"           => :swap(7, 0)
  "12\t34"                 => :swap(12, 34)
  "swap 12"                => none
  "swap 12 100"            => none
  "swap -1 5"              => none
  "1 99999999999999999999" => none
  "buy ada"                => :buy(:ada)
  " BUY  Boris"            => :buy(:boris)
  "buy CLEO"               => :buy(:cleo)
  "buy"                    => :buy(none)
  "buy you"                => :buy(none)
  "buy dave"               => :buy(none)
  "buy 12"                 => :buy(none)
  "buy ada boris"          => :buy(none)
  "dance"                  => none
  "yes please"             => none
}

expect parse([0xff]) is none

test "a swap keeps its two numbers, and their order" (given: Number, wanted: Number) {
  for line in ["{given} {wanted}", "swap {given} for {wanted}", "S {given.zero_pad(2)} {wanted}"] {
    expect parse(line) == :swap(given, wanted)
  }
}

test "a line whose first word is buy names a seller just if it's buy NAME or buy from NAME" {
  buy = each("buy", " BUY", "Buy\t")
  from = each("", "from ", "FROM  ", "from from ", "to ", "ada ")
  name = each("ada", "Boris", "CLEO", "you", "add", "12", "adam")
  more = each<List<u8>>([], [' '], [' ', 'x'], [0xff], [' ', 0xff])
  is_purchase = from.trim() is "" | "from" | "FROM" and more.trim().is_empty()
  seller = [Seat.ada, :boris, :cleo].first_where(seat => seat.name == name.lower_ascii())
  expect parse(concat(["{buy} {from}{name}", more]))
    == :buy(if is_purchase { seller } else { none })
}

test "only y and yes are a yes" {
  word = each("y", "yes", "ye", "yess", "n", "no", "w", "s", "sit", "ok", "1", "?", "")
  more = each("", " ", " no", " y", " 12 34")
  expect (parse("{word}{more}") == :yes) == ("{word}{more}".trim() is "y" | "yes")
}
