// The proofs that no player goes by a step that they weren't told and haven't bought.
part of game

// Says that two games differ only in the steps that the seat wasn't told and hasn't bought.
pub spec fn look_alike(a: Game, b: Game, seat: Seat) -> Bool {
  a.clerk.shown == b.clerk.shown
    and a.tickets == b.tickets
    and a.heard == b.heard
    and a.slots == b.slots
    and sales_in(a.ledger) == sales_in(b.ledger)
    and a.will_shop == b.will_shop
    and agree(a.clerk.secret(), b.clerk.secret(), known_slots(seat, a.slots, a.ledger))
}

// In two such games, the seat has the same notebook.
pub proof fn notebooks_match(a: Game, b: Game, seat: Seat) {
  require look_alike(a, b, seat)
  claim identical(a.notebooks[Int(seat)], b.notebooks[Int(seat)])

  known = known_slots(seat, a.slots, a.ledger)
  prove known_slots(seat, b.slots, b.ledger) == known
  prove a.bystander.candidates == b.bystander.candidates
  filter_same(
    a.bystander.candidates,
    rule => agree(rule, a.clerk.secret(), known),
    rule => agree(rule, b.clerk.secret(), known),
  )
}

// So all that the screens can ask a game about your steps has the same answer in both.
pub proof fn your_views_match(a: Game, b: Game) {
  require look_alike(a, b, :you)
  claim identical(a.your_notebook(), b.your_notebook())
  claim a.your_step() == b.your_step()
  claim a.your_purchases() == b.your_purchases() and a.sales() == b.sales()

  notebooks_match(a, b, :you)
}

// A visitor's offers and answers never depend on a step that it wasn't told and hasn't bought.
pub proof fn visitors_cannot_peek(a: Game, b: Game, seat: Seat, offer: Offer) {
  require look_alike(a, b, seat)
  claim a.wish_of(seat) == b.wish_of(seat)
  claim a.step_wish_of(seat) == b.step_wish_of(seat)
  claim if offer.to == seat { a.verdict_on(offer) == b.verdict_on(offer) }
  claim a.turn_order() == b.turn_order()

  notebooks_match(a, b, seat)
}
