# Now Serving Some Number

A ticket-swapping game for the terminal. The clerk makes twelve calls by a secret rule of four
steps, such as "add 10; if it ends in 6, reverse its digits; if it starts with 3, halve it; skip
multiples of 7". You and three computer visitors are each told one step, and hold five tickets.
Between calls, anyone can offer to swap a ticket for another, and you can buy a visitor's step.

A ticket costs you the minutes until it's called, or 90 if it never is. Your total is those waits, plus
minutes that you paid for steps, less minutes that you received. At closing time the rule is revealed
with the day's deals and everyone's total, and the lowest wins.

## Playing
    stet build
    tmp/main             # a random game
    tmp/main --seed 1    # the game with this number, which is shown when a game ends

| Type | To |
|-|-|
| `swap 91 93`, or `91 93` | offer your 91 for someone's 93 |
| `buy ada`, or `buy from ada` | buy the step that Ada, Boris or Cleo was told. Your first costs 5 minutes, your second 10 and your third 15 |
| `yes`, `no` | answer an offer for a ticket or for your step |
| Enter, or `wait` | wait for the next call |
| `notes` | see which rules still fit your steps and the calls, and what they predict for each ticket |
| `board` | see the tickets, the calls so far, your steps and the sales |
| `ledger` | see every swap and sale so far, and who saved time by each swap, once your notes settle that |
| `sit` | swap no more, and wait until closing time |
| `help`, `quit` | list the commands, or leave |

For a quick win, try `echo 'swap 45 87' | tmp/main --seed 3`.

- Offer tickets that look good to a bystander, but that your step says are poor. `notes` shows both.
- A visitor who wants your ticket probably knows something. They think the same of you, and more so
  each time you pester them. Ada is the most trusting, and Cleo the least.
- Buying a step can arm a rival. The seller then tries once to buy a step too, perhaps yours.
- Eight of the twelve calls are on somebody's ticket. No notebook takes that into account, but you can.

## Limits
Every notebook, yours and the visitors', knows that each step changes at least one of the day's calls.
It ignores two other facts, so `notes` can still list a rule or a call that they rule out.
- **Notebooks ignore the tickets,** though those are dealt by the rule.
- **Notebooks ignore that two of the steps change nothing in the day's first half.**

Only a player with a computer can fully exploit the next two, so both are left as they are. The figures
are for games 1 to 2,000.
- **The even deal can give the calls away.** Each hand has two calls and the same total. In about 90%
  of games, only one day's calls fit that, the opening board, and every step's changing a call. The
  visitors don't use this.
- **Your offers are unlimited, and the answers can give steps away.** "No, thank you" always means that
  a visitor expects no gain. Trying every swap before the first call, including those of the tickets
  that you get by it, reveals all three visitors' steps in about 95% of games.

## What's proved
The proofs are about the game's own records. Two jobs are only tested, for every rule below: working out
which command a line is, and printing the right words and figures.

A player's *notebook* is the list of rules that they still think possible, and `notes` shows yours.
The *bystander* is an imaginary onlooker who was told no step.

**The clerk**
- The rule never changes during a game, every call follows it, and no number is called twice. The
  clerk always finds a number to call. The rule that's revealed is the one that the game began with.
- The step that you're told comes from that rule, and the four steps together make up all of it.
  That the clerk does just what each step says is only tested.

**What each player knows**
- Each notebook has exactly the rules that fit the player's own step, any that they bought, and the
  calls so far, and in which every step changes a call by closing time. The rule that's dealt is such a
  rule, so every notebook always has it. The bystander's is the same, with no step known. Working out
  whether a step changes a call is only tested.
- A visitor can't peek. Given the same calls, tickets, offers and sales so far, a step that it wasn't
  told and hasn't bought makes no difference to what it offers, accepts or shops for.
- Nor can you. Given all that, and the same deals at the same times, a step that you weren't told and
  haven't bought makes no difference to your welcome, board, notes or ledger, or to how a call is
  announced. That no other line gives it away is only tested.
- A step can still be worked out from the tickets, which are dealt by the rule, or from the visitors'
  offers, answers and shopping. Those can give away a lot: see "Limits".

**Tickets and swaps**
- Each ticket has one holder. None appears or vanishes, and a called ticket stays where it is.
- Tickets move only in a swap that one owner offered and the other accepted, and then just those two
  move.
- An offer of yours is the swap that you just typed, and is made once. A visitor's offer to you goes
  through only if you say yes to the question about that very offer.
- A visitor offers only its own ticket for someone else's, and never one that has been called.
- Every offer is remembered, and a visitor never asks about a pair of tickets that has come up before.
- Visitors distrust eager offers. All that's proved here is that their count of eagerness includes each
  earlier offer that the asker made about either ticket. That other pestering counts too, and that the
  count affects a visitor's answer at all, are only tested.
- A visitor never accepts a swap that it expects to lose by. How it estimates a ticket's wait is only
  tested, and so is that visitors make and accept any offers at all.

**Buying and selling steps**
- A step that's sold is the true one, and goes into the buyer's notebook and no other. It comes from
  the player who was told it, and nobody pays for a step that they were told or have already bought.
- A purchase of yours is the one that you just typed, and is made once, for 5, then 10, then 15 minutes.
  On your move a visitor always sells, unless your notes already show its step, and then nothing changes.
- A visitor shops only after selling to you, gets one try just before it chooses a ticket offer, and
  pays 5 minutes. It asks for the step with the most possibilities in its own notebook, the earlier on
  a tie. That every visitor gets its turn is only tested.
- No visitor asks or pays for a step once every rule in its notebook makes the same remaining calls.
  Its try is used up all the same. Playing each rule out to closing time is only tested.
- Your step is sold only if you say yes to the question about that very offer.
- Each sale is recorded once and never undone, and nothing else is recorded as one. A sale moves no
  ticket, and doesn't count as an eager offer.

**The ledger**
- Each swap and sale is recorded once, in order, with the number of calls made by then, and is never
  changed. Nothing else is recorded, so no offer that was refused or is still waiting. That the printed
  ledger has a line for each record is only tested.
- The ledger works out a swap's saving just when every rule in your notebook agrees on it, and it's then
  the true saving. At closing time it can work them all out.
- The recorded swaps add up. What a player saved in them, less what others saved in swaps with that
  player, is how much less their final tickets wait than the ones that they were dealt.
- That looking at the ledger changes nothing is only tested, though the code that shows it can't edit
  the game.

**The score**
- A ticket waits five minutes for each call up to its own, or 90 if it's never called. A player's total
  counts each ticket that they hold once, plus what they paid for steps, less what they received. The
  winners are just those with the lowest total.
- Whatever is swapped or sold, the four totals add up to the waits of the tickets that were dealt.
  That the deal makes those 1,340 is only tested.
- That the closing table uses those totals and winners is only tested. So is its "saved by swaps"
  column, which it works out for itself.

**Crashes**
- Making an offer, a visitor's choosing or judging one, and buying or selling a step can't crash the
  game, provided that the last offer was answered. That isn't proved of the rest, such as dealing,
  printing, or taking your answer to a ticket offer. See "What's checked as the game runs".

## What's only tested
- Each step does the arithmetic that its description says.
- The deal gives everyone the same total and a different step, and two of the steps change no call in
  the day's first half.
- Visitors choose sensible offers, and grow suspicious of eager ones.
- No line is wider than 80 columns.
- What's printed. A referee (src/referee.tests) follows whole games with random deals and input, and
  keeps its own count of who holds, knows and has paid what, of the deals, and of who should shop for
  which step. It accounts for every line up to the last call, and then checks the game's number, the
  revealed rule and its workings, the ledger, each player's total and the winner.
  The board and the figures in the notes are checked in random games too. The notes' lists of possible
  steps, and most of the spacing, are checked in game 1 alone.

## What's checked as the game runs
That each offer is answered before the next offer, purchase or call, and the indexes and arithmetic in dealing
and printing. A slip there would stop the game with an error.
