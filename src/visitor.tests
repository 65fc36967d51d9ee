import ./samples { sample }

// Only the last call is left, and all but the skip is known. Adding 7 to 11 makes it 18, unless the
// clerk skips multiples of 6 or of 9, and calls 19. You and Cleo know that it's 18.
const shown: History = [80, 81, 82, 83, 84, 85, 86, 87, 88, 89, 90, 11]

fn unsure() -> Notebook {
  Notebook().knowing(:add, :add(7)).knowing(:flip, :flip(3)).knowing(:jump, sample.step(:jump))
}

fn sure() -> Notebook { unsure().knowing(:skip, :skip(5)) }

fn in_room<R: Owned>(hands: [(Number, Seat)], heard: [Heard], decide: fn(Room) -> R) -> R {
  var holders: Holders = [none; 100]
  for (ticket, seat) in hands { holders[ticket] = seat }
  bystander = unsure()
  decide(Room { shown, holders, heard, slots: [:skip, :add, :flip, :skip], bystander })
}

fn verdict_after(repeats: Size, notebook: Notebook, given: Number, wanted: Number) -> Verdict {
  offer = Offer { from: :you, given, to: :ada, wanted }
  heard = List.filled(repeats, Heard { offer, calls_made: 11 })
  in_room([(given, :you), (wanted, :ada)], heard, room => judge(offer, notebook, room))
}

test "a visitor takes a likelier ticket, and refuses one that's worse or no better" {
  expect verdict_after(0, unsure(), given: 18, wanted: 19) == :accepts
  expect verdict_after(0, unsure(), given: 19, wanted: 18) == :not_interested
  expect verdict_after(0, unsure(), given: 50, wanted: 51) == :not_interested
}

test "the same offer is refused once it has been made eagerly" {
  // Ada expects to save 10 minutes, and fears to lose 30. So a doubt of 25% or more puts her off.
  expect verdict_after(2, unsure(), given: 18, wanted: 19) == :accepts
  expect verdict_after(3, unsure(), given: 18, wanted: 19) == :suspicious
}

test "it's eager to offer a ticket that you kept asking for, or to ask for one you kept offering" {
  offer = Offer { from: :you, given: 18, to: :ada, wanted: 19 }
  earlier = each(Offer { ..offer, given: 50, wanted: 18 }, Offer { ..offer, given: 19, wanted: 50 })
  heard = List.filled(3, Heard { offer: earlier, calls_made: 2 })
  expect in_room([(18, :you), (19, :ada)], heard, room => judge(offer, unsure(), room))
    == :suspicious
}

test "no amount of eagerness puts a visitor off a sure thing" {
  expect verdict_after(50, sure(), given: 18, wanted: 19) == :accepts
}

test "eagerness counts pestering since the last call, and harping on a ticket" {
  offer = Offer { from: :you, given: 1, to: :ada, wanted: 2 }
  other = Offer { from: :you, given: 3, to: :ada, wanted: 4 }
  for (earlier, calls_made, count) in [
    (other, 5, 1),
    (other, 4, 0),
    (Offer { ..other, to: :boris }, 5, 0),
    (Offer { ..other, wanted: 2 }, 0, 1),
    (Offer { ..other, given: 1, to: :boris }, 0, 1),
    (Offer { ..offer, from: :cleo }, 5, 0),
  ] {
    expect eagerness(offer, [Heard { offer: earlier, calls_made }], 5) == count
  }
}

test "a visitor unloads a ticket that only it knows is hopeless, but asks just once" {
  hands: List<(Number, Seat)> = [(19, :cleo), (18, :ada), (50, :ada)]
  notebook = unsure().knowing(:skip, :skip(6))

  // By this notebook 19 is next, so Cleo has nothing to gain.
  expect in_room(hands, [], room => choose_offer(:cleo, notebook, room)) is none

  // By this one 18 is next, but anyone can see that 19 for 18 is a poor offer.
  expect in_room(hands, [], room => choose_offer(:cleo, sure(), room)) is none

  // Here Cleo holds the favorite, and knows that it will be skipped.
  swapped: List<(Number, Seat)> = [(18, :cleo), (19, :ada), (50, :ada)]
  offer = Offer { from: :cleo, given: 18, to: :ada, wanted: 19 }
  expect in_room(swapped, [], room => choose_offer(:cleo, notebook, room)) == offer
  expect in_room(
    swapped,
    [Heard { offer, calls_made: 3 }],
    room => choose_offer(:cleo, notebook, room),
  ) is none
}

test "a visitor leaves called tickets out of its offers" {
  hands: List<(Number, Seat)> = [(18, :cleo), (81, :cleo), (19, :ada), (82, :ada)]
  expect in_room(hands, [], room => possible_offers(:cleo, room))
    == [Offer { from: :cleo, given: 18, to: :ada, wanted: 19 }]
}

test "a visitor shops for its most open step, and for nothing once all are settled" {
  slots: [Slot; 4] = [:skip, :jump, :add, :flip]
  expect choose_seller(Notebook(), slots, shown) == :ada
  expect choose_seller(Notebook().knowing(:jump, sample.step(:jump)), slots, shown) == :cleo
  expect choose_seller(unsure(), slots, shown) == :you
  expect choose_seller(sure(), slots, shown) is none
}

test "a visitor shops for nothing if its open steps can't change a remaining call" {
  // The flip is open. But whatever it is, 7 and 15 make 22, which is its own reverse.
  notebook =
    Notebook().knowing(:add, :add(7)).knowing(:jump, :jump(6, :halve)).knowing(:skip, :skip(5))
  slots: [Slot; 4] = [:skip, :jump, :add, :flip]
  expect choose_seller(notebook, slots, shown[..11] + [15]) is none

  // With two calls left, the second is 29 or 92.
  expect choose_seller(notebook, slots, shown[..10] + [15]) == :cleo
}

test "of two steps that are equally open, a visitor wants the earlier, whoever was told it" {
  // These calls rule out four flips. They're primes, so they rule out no skip.
  var notebook = Notebook().knowing(:add, :add(6)).knowing(:jump, :jump(9, :halve))
  for called in [17, 23, 29, 41] { notebook.hear([called - 6], called) }

  expect Slot.all.map(slot => notebook.possible_steps(slot).size) == [1, 6, 1, 6]
  expect choose_seller(notebook, [:skip, :jump, :add, :flip], [41]) == :cleo
  expect choose_seller(notebook, [:flip, :jump, :add, :skip], [41]) == :you
}
