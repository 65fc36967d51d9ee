# Notes

## Open questions about the spec
None.

## Rules that must always hold
1. The clerk's rule is fixed before play, and every call follows it.
2. No number is called twice.
3. A notebook has exactly the rules that fit its owner's steps and the calls so far, and in which every
   step changes a call. So it never loses the true rule, whatever anyone offers, refuses or buys.
4. A swap happens only when both owners have agreed to that very swap.
5. Each ticket has one holder. No ticket appears or vanishes, and a called ticket stays where it is.
6. A computer visitor acts only on its own step, any step that it bought, and what everyone can see.
7. A total is the true waits of the tickets that the player ends up with, plus minutes paid, less
   minutes received. The four totals always add up to 1,340.
8. Until closing time, you're shown only your own step, those that you bought, and what everyone can see.
9. A step that's sold is the true one, and only its buyer is told it.
10. Minutes move only in an agreed sale, once, from its buyer to its seller.
11. The ledger lists every swap and sale that was made once, in order, and nothing else.
12. At closing time, what a player saved in the ledger's swaps, less what others saved in swaps with
    them, is their "saved by swaps".
13. Looking at the ledger changes nothing in the game.
14. No visitor asks or pays for a step once its notebook fixes all the remaining calls.
15. No line that a game prints is wider than 80 columns.

## Other rules that a player would notice
- A rule always has the same four kinds of step, in the same order. Everyone knows who was told which.
- Every step changes at least one call in the day, and two of them change none until its second half.
  A step changes a call if that call would be another number without it, after the same earlier calls.
  Passing a number that has been on the board doesn't count as the skip's doing.
- The game's number gives the rule away, so it's shown only at closing time, and not if you quit.
- Yesterday's number starts the rule off. It's on no ticket, and is never called.
- Everyone is dealt one early call, the call that's as far from the end, and three hopeless numbers.
  So all totals start at 335 minutes. Equal totals share the win.
- Tickets and offers are public, and swaps are one for one.
- Before each call, each visitor may make one offer, and then you may make any number.
- On your move you may buy the step that a visitor was told. It always sells, and it's still your move.
  A refusal costs nothing and changes nothing: you can't buy a step for which your notes leave just one
  possibility, or while an offer is waiting for your answer.
- On your move, a line whose first word is `buy`, but that isn't `buy NAME` or `buy from NAME` for a
  visitor, gets "Type buy ada, buy boris or buy cleo." and costs nothing. Capitals don't matter.
- A visitor who has sold to you tries once to buy a step, at its next turn, before it chooses its
  ticket offer. It has no turn after the last call. Selling to a visitor sends nobody shopping.
- It wants the step with the most possibilities in its own notebook, or the earlier step on a tie. Each
  digit with "halve" or "double" is one possibility for the jump.
- If every rule in its notebook makes the same remaining calls, it asks for nothing and nothing is
  printed, but that was its try. Your own purchases get no such check.
- It pays 5 minutes to the player who was told that step, so nothing is resold. Another visitor always
  sells, and you sell only by saying yes.
- Sales are public, apart from the step itself. The board lists them, below the steps that you know.
  The bystander's figures ignore them.
- Once there has been a sale, the closing table has "paid for steps", which is negative for a net
  seller. "Total wait" includes it, and "saved by swaps" counts tickets alone. The headings then
  take two lines.
- A visitor makes and judges ticket offers by all the steps that it knows.
- A visitor offers only a swap that's good by its own notebook and doesn't look bad to a bystander,
  and never for a pair of tickets that has come up before.
- A visitor judges an offer by what it expects to save, and by the worst that the step that the asker
  was first told could mean. The worst case counts for more with each ticket offer that the asker has
  made to it since the last call, or has ever made about either ticket. A sale isn't such an offer.
  Suspicion never stops it from taking a sure gain.
- `ledger` works on your move and while an offer is waiting. It lists everyone's deals, each with the
  time of the latest call when it was made, or 4:00 before the first, or else says "No deals yet."
- A swap in the ledger begins with the player who offered it. Whoever got the ticket with the shorter
  wait saved the difference, whoever holds the tickets later. A sale is worded as on the board.
- The ledger gives a swap's saving as soon as every rule left in your notes makes it the same. That's
  always so once both tickets have been called, and at closing time. Until then the swap ends with
  "The saving isn't known yet.", even where you could tell who saved but not how much.
- At closing time, if there was any deal, the ledger comes between the workings and the totals.
- `notes` rounds chances down, so a call that's listed at 0% is still possible.
- The end of input counts as `sit`: every later offer is refused, and the day is played out.
  `quit` reveals nothing. Both exit with 0.
