fn sample_tickets() -> Tickets {
  var holders: Holders = [none; 100]
  for (number, seat) in [(0, Seat.you), (12, :you), (34, :ada), (56, :ada), (99, :boris)] {
    holders[number] = seat
  }

  Tickets(holders)
}

test "tickets change hands on a yes, and not before" {
  var tickets = sample_tickets()
  expect tickets.propose(:you, 12, 99, [])
    == Offer { from: :you, given: 12, to: :boris, wanted: 99 }
  expect tickets.hand(:you) == [0, 12]

  tickets.answer(:boris, true)
  expect Seat.all.map(seat => tickets.hand(seat)) == [[0, 99], [34, 56], [12], []]
}

test "a no leaves everything as it was" {
  var tickets = sample_tickets()
  _ = tickets.propose(:ada, 34, 0, [])
  tickets.answer(:you, false)
  expect tickets == sample_tickets()
}

test "an offer needs two uncalled tickets with different owners" {
  var tickets = sample_tickets()
  expect tickets.propose(:you, 34, 99, []) fails :not_yours(34)
  expect tickets.propose(:you, 1, 99, []) fails :not_yours(1)
  expect tickets.propose(:you, 12, 98, []) fails :nobody_holds(98)
  expect tickets.propose(:you, 12, 0, []) fails :already_yours(0)
  expect tickets.propose(:you, 12, 12, []) fails :already_yours(12)
  expect tickets.propose(:you, 12, 34, [5, 12]) fails :already_called(12)
  expect tickets.propose(:you, 12, 34, [5, 34]) fails :already_called(34)
  expect tickets == sample_tickets()
}
