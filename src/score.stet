// Who waited how long, and who won.
import ./rule { History }
import ./tickets { Holders, Seat, Tickets }
import ./waiting

pub fn total(seat: Seat, holders: Holders, day: History) -> Int {
  claim result == true_total(seat, holders, day)
  claim never panics

  waiting.total(Tickets(holders).hand(seat), day)
}

pub fn winners(holders: Holders, day: History) -> List<Seat> {
  // You win if nobody waited less than you, so equal totals share the win.
  claim every seat: Seat {
    result.has(seat) == every other: Seat {
      true_total(seat, holders, day) <= true_total(other, holders, day)
    }
  }

  Seat.all.filter(
    seat => Seat.all.all(other => total(seat, holders, day) <= total(other, holders, day))
  )
}

// Counts the wait of each number that the seat holds once, and no other.
spec fn true_total(seat: Seat, holders: Holders, day: History) -> Int {
  range_list(0, 100)
    .filter(number => holders[number] == seat)
    .sum(number => waiting.minutes(number, day))
}

test "the lowest total wins, and equal totals share the win" {
  day: History = [40, 7, 14, 21]
  var holders: Holders = [none; 100]
  for (ticket, seat) in [(7, Seat.you), (14, :you), (21, :ada), (40, :boris), (99, :cleo)] {
    holders[ticket] = seat
  }

  expect Seat.all.map(seat => total(seat, holders, day)) == [15, 15, 90, 90]
  expect winners(holders, day) == [:you, :ada]

  holders[7] = :cleo
  expect winners(holders, day) == [:you]
}
