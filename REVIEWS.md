# Reviews

## 2027-01-09, at 1d19bb0: no bug found
**What I tried**, all on the built program:
- 5,000 games (numbers -500 to 4499) of random swaps, purchases, answers and `sit`, against a separate
  model in Python. It agreed with every call, board, page of notes, visitor's answer, purchase, ledger,
  working, total and winner. That covered about 35,000 swaps, 8,500 sales, and ties of two, three and four.
- The ticket's six cases. `ledger`, `buy` and swaps while an offer waits. Buying the same step twice.
- Capitals, tabs, CRLF, a byte order mark, invalid UTF-8, random bytes and a last line with no newline.
  Ctrl-D at a terminal, closed input, a full output device, and the program piped into itself.
- Bad, negative and huge game numbers. The same offer 100,000 times, which takes 45 s, or under 0.5 ms each.

**For the owner to decide.** These are gaps that README.md or NOTES.md names, or that follow from them.
1. **Mid-game, the ledger often doesn't say who saved.** In game 1, `swap 91 93` and then `ledger` gives
   "You gave Ada 91 for 93. The saving isn't known yet." The ticket's wording gives "You saved 30 min.",
   but that would reveal a call to come. About a third of the swaps in my mid-game ledgers read this way,
   and none at closing time. This is the open question in NOTES.md.
2. **`notes` can favor a call that can't happen.** It counts rules that would never be dealt, because
   one of their steps changes no call all day. In game 59, refuse every offer, wait for 11 calls and type
   `notes`: "The next call: 81 (80%), 41 (10%), 61 (10%)". No game that could be dealt calls 81 there, and
   41 is called. The last call's favorite was impossible like this in 83 of games 1 to 500. The visitors
   count the same way. README.md warns that notebooks ignore the tickets, but not that they ignore this.
3. **The opening board can give the whole day away.** In 431 of games 1 to 500, including game 1, only one
   day's calls give each hand two calls and 335 minutes. A player with a script need buy nothing.
4. **Free offers can give away the steps that are for sale.** Trying every swap before the first call, and
   noting only which got "No, thank you", revealed all three visitors' steps in 143 of games 1 to 200,
   including game 1. Buying them costs 30 minutes.

## 2027-01-09, at 1da7f18: no bug found
**What I tried**, all on the built program, and where the review above didn't look:
- The visitors' own moves. 3,000 games (10000 to 12999) played live through pipes, against a separate model
  in Python. It agreed on all 108,000 turns: when a visitor passes, which swap it offers (30,200), and which
  step it shops for, and from whom (3,855).
- Rounding. I worked out 180,590 answers in exact fractions. No visitor refused a sure gain or took an
  expected loss. Counting in whole seconds tipped 15 borderline answers, and let through 46 offers that look
  bad to a bystander by under a second. I don't count those as bugs.
- The deal, in 30,000 random games: equal hands, every step changes a call, and two change none in the first
  half. No two games were the same. 300 games with no `--seed` each replayed exactly from the number shown.
- 2,000 games played to win by the notes, which reach hands with all five tickets served. Buying pays: with
  0, 1, 2 and 3 steps bought, my total averaged 324, 316, 314 and 306 minutes.
- The first six cases of the earlier ticket, "Buy and sell steps for minutes".
- At a terminal: Ctrl-C, stopping and resuming in mid-line, a resize signal, a hang-up, non-blocking input,
  Ctrl-D in mid-line and an arrow key. A folder as input.

**For the owner to decide.** None breaks a stated rule. The four gaps above still stand.
1. **A visitor may pay for a step that can't help it.** In game 90, refuse every offer, wait for four calls,
   and type `buy ada` and Enter. Ada offers 5 min for your step, though the three rules left in her notebook
   all make the same calls for the rest of the day. That was so in 25 of the 3,855 tries at shopping. It's
   what the ticket asked for, since she counts a step's possibilities and not its use.
2. **`buy from ada` is answered with "Buy from Ada, Boris or Cleo."**, which reads as an instruction to type
   just that. Only `buy ada` works. Nothing is charged.
3. **After any sale, the closing table is 92 columns wide**, so each player's row wraps in an 80-column
   terminal. Try `buy ada` and `sit` in game 1. With no sale it's 76.
