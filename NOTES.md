# Notes

## Open questions about the spec
None.

## Rules that must always hold
1. The clerk's rule is fixed before play, and every call follows it.
2. No number is called twice.
3. A notebook has exactly the rules that fit its owner's steps and the calls so far, and in which every
   step changes a call. So it never loses the true rule, whatever anyone offers, refuses or buys.
4. A swap happens only when both owners have agreed to that very swap.
5. Each ticket has one holder. No ticket appears or vanishes, and a called ticket stays where it is.
6. Until closing time, a visitor acts on, and you are shown, only the player's own step, any that they
   bought, and what everyone can see.
7. A step that's sold is the true one, and only its buyer is told it.
8. Minutes move only in an agreed sale, once, from its buyer to its seller.
9. No visitor asks or pays for a step once its notebook fixes all the remaining calls.
10. A total is the true waits of the tickets that the player ends up with, plus minutes paid, less
    minutes received. The four totals always add up to 1,340.
11. The ledger lists every swap and sale that was made once, in order, and nothing else. Looking at it
    changes nothing in the game.
12. At closing time, what a player saved in the ledger's swaps, less what others saved in swaps with
    them, is their "saved by swaps".
13. No line that a game prints is wider than 80 columns.

## Other rules that a player would notice
**The setup**
- A rule always has the same four kinds of step, in the same order. Everyone knows who was told which.
- A step changes a call if that call would be another number without it, after the same earlier calls.
  Passing a number that has been on the board doesn't count as the skip's doing.
- Yesterday's number starts the rule off. It's on no ticket, and is never called.
- Everyone is dealt one early call, the call that's as far from the end, and three hopeless numbers.
  So all totals start at 335 minutes.

**Swaps**
- Tickets and offers are public. Before each call, each visitor may make one offer, and then you may
  make any number.
- A visitor offers only a swap that's good by its own notebook and doesn't look bad to a bystander.
- A visitor judges an offer by what it expects to save, and by the worst that the step that the asker
  was first told could mean. The worst case counts for more with each ticket offer that the asker has
  made to it since the last call, or has ever made about either ticket. Suspicion never stops it from
  taking a sure gain.

**Sales**
- You can buy only on your move, and it's still your move afterward. On your move, a line whose first
  word is `buy`, but that isn't `buy NAME` or `buy from NAME` for a visitor, gets "Type buy ada, buy
  boris or buy cleo." A purchase that's refused costs nothing. Capitals don't matter.
- A visitor's one try at shopping comes at its next turn after selling to you, so it has none after the
  last call. Each digit with "halve" or "double" counts as one possibility for the jump. Another visitor
  always sells to it. If rule 9 stops the try, nothing is printed.
- Sales are public, apart from the step itself. The board lists them, below the steps that you know.

**The ledger and the notes**
- `ledger` works on your move and while an offer is waiting. It gives each deal the time of the latest
  call when it was made, or 4:00 before the first, or else says "No deals yet."
- A swap in the ledger begins with the player who offered it. Whoever got the ticket with the shorter
  wait saved the difference, whoever holds the tickets later. A sale is worded as on the board.
- Until every rule in your notes gives a swap the same saving, it ends with "The saving isn't known
  yet.", even where you could tell who saved but not how much.
- `notes` lists the four likeliest next calls, with the lower number first on a tie. It rounds chances
  down, so a call that's listed at 0% is still possible.

**The end**
- At closing time, if there was any deal, the ledger comes between the workings and the totals.
- The closing table runs from the lowest total, with equal totals in the order You, Ada, Boris, Cleo.
  Once there has been a sale, it has "paid for steps", which is negative for a net seller and is part
  of "total wait". The headings then take two lines.
- The game's number gives the rule away, so it's shown only at closing time. `quit` reveals neither.
- The end of input counts as `sit`: every later offer is refused, and the day is played out. Both that
  and `quit` exit with 0.
