// How long a ticket waits, which is what the game is scored by.
import ./rule { Number }

pub const minutes_per_call = 5

// A ticket that's never called counts for more than the whole hour, as its holder has to come back.
pub const hopeless_minutes = 90

// `day` is all that the board showed, starting with yesterday's number, which isn't a call.
pub fn minutes(ticket: Number, day: [Number]) -> Int {
  claim every call in 1..day.size {
    if day[call] == ticket and not day[1..call].has(ticket) { result == 5 * call }
  }

  claim if every call in 1..day.size { day[call] != ticket } { result == 90 }

  for call in 1..day.size {
    if day[call] == ticket { return call * minutes_per_call }
  }

  hopeless_minutes
}

pub fn total(hand: [Number], day: [Number]) -> Int { hand.sum(ticket => minutes(ticket, day)) }

// The minutes that someone saves by a swap, which are negative if it's a bad one.
pub fn saving_minutes(gives: Number, gets: Number, day: [Number]) -> Int {
  minutes(gives, day) - minutes(gets, day)
}

test total {
  [], [40, 7, 14]      => 0
  [7], [40, 7, 14]     => 5
  [14, 7], [40, 7, 14] => 15
  [14, 8], [40, 7, 14] => 100
  [40], [40, 7, 14]    => 90
}
