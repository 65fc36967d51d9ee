# Reviews

## 2027-01-09, at 1d19bb0: no bug found
**What I tried**, all on the built program:
- 5,000 games (numbers -500 to 4499) of random swaps, purchases, answers and `sit`, against a separate
  model in Python. It agreed with every call, board, page of notes, visitor's answer, purchase, ledger,
  working, total and winner. That covered about 35,000 swaps, 8,500 sales, and ties of two, three and four.
- The ticket's six cases. `ledger`, `buy` and swaps while an offer waits. Buying the same step twice.
- Capitals, tabs, CRLF, a byte order mark, invalid UTF-8, random bytes and a last line with no newline.
  Ctrl-D at a terminal, closed input, a full output device, and the program piped into itself.
- Bad, negative and huge game numbers. The same offer 100,000 times, which takes 45 s, or under 0.5 ms each.

**For the owner to decide.** These are gaps that README.md or NOTES.md names, or that follow from them.
1. **Mid-game, the ledger often doesn't say who saved.** In game 1, `swap 91 93` and then `ledger` gives
   "You gave Ada 91 for 93. The saving isn't known yet." The ticket's wording gives "You saved 30 min.",
   but that would reveal a call to come. About a third of the swaps in my mid-game ledgers read this way,
   and none at closing time. This is the open question in NOTES.md.
2. **`notes` can favor a call that can't happen.** It counts rules that would never be dealt, because
   one of their steps changes no call all day. In game 59, refuse every offer, wait for 11 calls and type
   `notes`: "The next call: 81 (80%), 41 (10%), 61 (10%)". No game that could be dealt calls 81 there, and
   41 is called. The last call's favorite was impossible like this in 83 of games 1 to 500. The visitors
   count the same way. README.md warns that notebooks ignore the tickets, but not that they ignore this.
3. **The opening board can give the whole day away.** In 431 of games 1 to 500, including game 1, only one
   day's calls give each hand two calls and 335 minutes. A player with a script need buy nothing.
4. **Free offers can give away the steps that are for sale.** Trying every swap before the first call, and
   noting only which got "No, thank you", revealed all three visitors' steps in 143 of games 1 to 200,
   including game 1. Buying them costs 30 minutes.
