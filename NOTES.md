# Notes

## Open questions about the spec
- **How many people play?** The spec doesn't say. One person plays against three computer visitors.
- **What is "total waiting time" with several tickets?** Each ticket is an errand of its own, and a
  player's total adds up the waits of all the tickets that they end up with.

## Rules that must always hold
1. The clerk's rule is fixed before play, and every call follows it.
2. No number is called twice.
3. A computer visitor never rules out the true rule, whatever anyone offers or refuses.
4. A swap happens only when both owners have agreed to that very swap.
5. Each ticket has one holder. No ticket appears or vanishes, and a called ticket stays where it is.
6. A computer visitor knows only its own step and what everyone can see.
7. The totals at the end are the true waits of the tickets that each player holds.
