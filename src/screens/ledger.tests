test swap_receipt {
  Offer { from: :you, given: 91, to: :ada, wanted: 93 }, 30   =>
    "You gave Ada 91 for 93. You saved 30 min."
  Offer { from: :ada, given: 97, to: :you, wanted: 3 }, -5    =>
    "Ada gave you 97 for 03. You saved 5 min."
  Offer { from: :boris, given: 5, to: :ada, wanted: 68 }, 0   =>
    "Boris gave Ada 05 for 68. Neither saved any time."
  Offer { from: :you, given: 91, to: :ada, wanted: 93 }, none =>
    "You gave Ada 91 for 93. The saving isn't known yet."
}
