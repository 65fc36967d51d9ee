# Notes

## Open questions about the spec
- **May the deal give the rule away?** Everyone is told that each hand has two calls and the same
  total. In about 84% of games, only one day's calls fit that and the opening board, so a player with
  a computer can know them all before the first. The visitors don't use this. Hands that are drawn
  without looking at the rule would give nothing away, but wouldn't start equal.
- **May you question a visitor without limit?** "No, thank you" always means that it expects no gain,
  however suspicious it is. So by trying every swap before the first call, a player with a computer
  can work out all three visitors' steps in about 83% of games. The alternatives are a limit on your
  offers, or a pestered visitor who refuses everything in the same words.
- **How many people play?** The spec doesn't say. One person plays against three computer visitors.
- **What is "total waiting time" with several tickets?** Each ticket is an errand of its own, and a
  player's total adds up the waits of all the tickets that they end up with.

## Rules that must always hold
1. The clerk's rule is fixed before play, and every call follows it.
2. No number is called twice.
3. A computer visitor never rules out the true rule, whatever anyone offers or refuses.
4. A swap happens only when both owners have agreed to that very swap.
5. Each ticket has one holder. No ticket appears or vanishes, and a called ticket stays where it is.
6. A computer visitor knows only its own step and what everyone can see.
7. The totals at the end are the true waits of the tickets that each player holds.
8. Until closing time, you're shown only your own step and what everyone can see.

## Other rules that a player would notice
- A rule always has the same four kinds of step, in the same order. Everyone knows who was told which.
- Every step changes at least one call in the day, and two of them change none until its second half.
  Passing a number that has been on the board doesn't count as the skip's doing.
- The game's number gives the rule away, so it's shown only at closing time, and not if you quit.
- Yesterday's number starts the rule off. It's on no ticket, and is never called.
- Everyone is dealt one early call, the call that's as far from the end, and three hopeless numbers.
  So all totals start at 335 minutes. Equal totals share the win.
- Tickets and offers are public, and swaps are one for one.
- Before each call, each visitor may make one offer, and then you may make any number.
- A visitor offers only a swap that's good by its own notebook and doesn't look bad to a bystander,
  and never for a pair of tickets that has come up before.
- A visitor judges an offer by what it expects to save, and by the worst that the asker's step could
  mean. The worst case counts for more with each offer that the asker has made to it since the last
  call, or has ever made about either ticket. Suspicion never stops it from taking a sure gain.
- `notes` rounds chances down, so a call that's listed at 0% is still possible.
- The end of input counts as `sit`: every later offer is refused, and the day is played out.
  `quit` reveals nothing. Both exit with 0.
