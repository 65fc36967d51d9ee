// How names, numbers, times and lists are written, in every screen and reply.
import ./rule { Number, Slot }
import ./tickets { Seat }
import ./waiting { minutes_per_call }

pub table name(seat: Seat) -> Str {
  :you   => "You"
  :ada   => "Ada"
  :boris => "Boris"
  :cleo  => "Cleo"
}

// The name as it's written in the middle of a sentence.
pub fn object_name(seat: Seat) -> Str {
  if seat is :you { "you" } else { name(seat) }
}

pub fn digits(number: Number) -> Text { number.zero_pad(2) }

// The office opens at four, for one hour.
pub fn time_of(call: Int) -> Text {
  minutes = call * minutes_per_call
  "{4 + minutes / 60}:{(minutes % 60).zero_pad(2)}"
}

pub fn numbered_steps(describe: fn(Slot) -> Text) -> Text {
  Slot.all.map(slot => "  {Int(slot) + 1}. {slot.name.pad_end(4)}  {describe(slot)}").join("\n")
}

pub fn indented(block: Str) -> Text { block.lines().map(line => "  {line}").join("\n") }
