# Now Serving Some Number

This is a ticket-swapping game for the terminal. You wait in an office with three computer visitors,
Ada, Boris and Cleo, and each of you holds five numbered tickets. The clerk calls twelve numbers, one
every five minutes, by a secret rule of four steps. One such rule is "add 10; if it ends in 6, reverse
its digits; if it starts with 3, halve it; skip multiples of 7".

Each player is told just one of the steps. Between calls, anyone can offer to swap one ticket for
another, and you can pay minutes to learn a visitor's step.

A ticket costs you the minutes until it's called, or 90 if it never is. Your total is those waits, plus
the minutes that you paid for steps, less the minutes that you received. At closing time the rule is
revealed, with the day's deals and everyone's total. The lowest total wins, and equal totals share the win.

## Building and playing
The game is written in Stet. Run these commands in this folder:

    stet build
    tmp/main             # Play a random game.
    tmp/main --seed 1    # Play the game with this number. A game shows its number when it ends.

| Type | To |
|-|-|
| `swap 91 93`, or `91 93` | offer your 91 for someone's 93 |
| `buy ada`, or `buy from ada` | buy the step that Ada, Boris or Cleo was told. Your first costs 5 minutes, your second 10 and your third 15 |
| `yes`, `no` | answer an offer for a ticket or for your step |
| Enter, or `wait` | wait for the next call |
| `notes` | see which rules still fit your steps and the calls, and what they predict for each ticket |
| `board` | see the tickets, the calls so far, your steps and the sales |
| `ledger` | see every swap and sale so far, and who saved time by each swap, once your notes settle that |
| `sit` | swap no more, and wait until closing time |
| `help`, `quit` | list the commands, or leave |

A player's *notebook* is the list of rules that they still think possible, and `notes` shows yours.
The *bystander* is an imaginary onlooker who hears the calls but knows no step.

- Offer tickets that look good to the bystander, but that your step says are poor. `notes` shows both views.
- A visitor who wants your ticket probably knows something. They think the same of you, and more so
  each time you pester them. Ada is the most trusting, and Cleo the least.
- Buying a step can arm a rival. The seller then tries once to buy a step too, perhaps yours.
- Eight of the twelve calls are on somebody's ticket. No notebook takes that into account, but you can.

### An example
In game 3, you offer your 45 for Ada's 87, and she agrees. These lines show the board and your offer:

    $ echo 'swap 45 87' | tmp/main --seed 3 | sed -n 41,50p
             knows  waiting with    served
      You    skip   20 36 45 51 61
      Ada    flip   21 70 81 85 87
      Boris  jump   03 11 46 53 57
      Cleo   add    02 37 74 75 82
      Board: 39  (12 calls left)
      Your step: Skip multiples of 6.

    Your move: swap YOURS THEIRS, buy NAME, Enter to wait, notes or help.
    You offer Ada 45 for 87. Ada: "Deal!"

Your input ends there, so you sit out the day. The clerk calls 87 at 4:20 and never calls 45:

    $ echo 'swap 45 87' | tmp/main --seed 3 | tail -n 12
    Deals:
      4:00  Boris gave Cleo 74 for 03. Neither saved any time.
      4:00  Cleo gave Boris 57 for 02. Neither saved any time.
      4:00  You gave Ada 45 for 87. You saved 70 min.

             total wait  saved by swaps  tickets (minutes)
      You       265 min          70 min  51 (5)  87 (20) 61 (60) 20 (90) 36 (90)
      Boris     335 min           0 min  11 (30) 46 (35) 03 (90) 53 (90) 57 (90)
      Cleo      335 min           0 min  75 (15) 82 (50) 02 (90) 37 (90) 74 (90)
      Ada       405 min         -70 min  70 (45) 21 (90) 45 (90) 81 (90) 85 (90)

    You win!

## Limits
Every notebook, yours and the visitors', knows that each step changes at least one of the day's calls.
It ignores two other facts, so `notes` can still list a rule or a call that they rule out.
- **Notebooks ignore the tickets,** though those are dealt by the rule.
- **Notebooks ignore that two of the steps change nothing in the day's first half.**

Only a player with a computer can fully exploit the next two limits. The figures are for games 1 to 2,000.
- **The even hands can give the calls away.** Each hand is dealt two calls and the same total. In about
  90% of games, only one day's calls fit that, the opening board, and every step's changing a call. The
  visitors don't use this.
- **Your offers are unlimited, and the answers can give steps away.** "No, thank you" always means that
  a visitor expects no gain. Trying every swap before the first call, including those of the tickets
  that you get by it, reveals all three visitors' steps in about 95% of games.

## What's proved
`stet prove` shows that everything in this section holds in every game. The proofs are about the game's
own records and the commands that it has understood. The next section lists what they leave out.

**The clerk**
- The rule never changes during a game, every call follows it, and no number is called twice.
- The clerk always finds a number to call.
- The rule that's revealed is the one that the game began with.
- The step that you're told comes from that rule, and its four steps together make up all of it.

**What each player knows**
- Each notebook has exactly the rules that fit the player's own step, any that they bought, and the
  calls so far, and in which every step changes a call by closing time. The bystander's is the same,
  with no step known. Every notebook always has the true rule.
- A visitor can't peek. Given the same public facts, a step that it wasn't told and hasn't bought makes
  no difference to what it offers, accepts or shops for. Those facts are the calls, tickets, offers and
  sales so far, who was told which step, and who has yet to shop.
- Nor can you. Given those facts, and the same deals at the same times, a step that you weren't told and
  haven't bought makes no difference to your welcome, board, notes or ledger, or to how a call is
  announced. The public facts themselves can still give a step away, as "Limits" says.

**Tickets and swaps**
- Each ticket has one holder. None appears or vanishes, and a called ticket stays where it is.
- Tickets move only in a swap that one owner offered and the other accepted, and then just those two move.
- An offer of yours is the swap that you just asked for, and is made once. A visitor's offer to you goes
  through only if you say yes to the question about that very offer.
- A visitor offers only its own ticket for someone else's, and never one that has been called.
- Every offer is remembered, and a visitor never asks about a pair of tickets that has come up before.
- A visitor's count of an asker's eagerness includes each earlier offer that they made about either ticket.
- A visitor never accepts a swap that it expects to lose by.

**Buying and selling steps**
- A step that's sold is the true one, and goes into the buyer's notebook and no other. It comes from
  the player who was told it, and nobody pays for a step that they were told or have already bought.
- A purchase of yours is the one that you just asked for, and is made once, for 5, then 10, then 15 minutes.
  On your move a visitor always sells, unless your notes already show its step, and then nothing changes.
- A visitor shops only after selling to you, gets at most one try, just before it chooses a ticket offer,
  and pays 5 minutes. It asks for the step with the most possibilities in its own notebook, or the earlier
  step on a tie.
- No visitor asks or pays for a step once every rule in its notebook makes the same remaining calls.
  Its try is used up all the same.
- Your step is sold only if you say yes to the question about that very offer.
- A sale moves no ticket, and doesn't count as an eager offer.

**The ledger**
- Each swap and sale is recorded once, in order, with the number of calls made by then, and is never
  changed or undone. Nothing else is recorded, not even an offer that was refused or is still waiting.
- The ledger works out a swap's saving just when every rule in your notebook agrees on it, and it's then
  the true saving. At closing time it can work them all out.
- The recorded swaps add up. What a player saved in them, less what others saved in swaps with that
  player, is the player's "saved by swaps".

**The score**
- A ticket waits five minutes for each call up to its own, or 90 if it's never called.
- A player's total counts each ticket that they hold once, plus what they paid for steps, less what they
  received. The winners are just those with the lowest total.
- "Saved by swaps" is how much less a player's final tickets wait than the ones that they were dealt.
- Whatever is swapped or sold, the four totals add up to the waits of the tickets that were dealt.

**Crashes**
- Making an offer, a visitor's choosing or judging one, and buying or selling a step can't crash the
  game, provided that the last offer was answered.

## What's only tested
Nothing in this section is proved. `stet test --scripts` tries it on chosen and random cases.

- **Your input.** Each line that you type is read as the right command.
- **The rule.** Each step does the arithmetic that its description says. The game is right about whether
  a step changes a call, and about how a rule would play out to closing time.
- **The setup.** Everyone is told a different step and starts with the same total, and the four totals
  come to 1,340. Two of the steps change no call in the day's first half.
- **The visitors.** Each gets its turn, estimates a ticket's wait correctly from its notebook, and makes
  and accepts sensible offers. Pestering counts as eagerness too, and eagerness does put a visitor off.
- **Secrets.** No other line of the game gives away a step that you shouldn't know.
- **The ledger.** It prints a line for each record, and looking at it changes nothing.
- **All that's printed.** The words and figures are the right ones, the closing table shows the totals,
  savings and winners that were worked out, and no line is wider than 80 columns.

Much of that is checked by a referee (src/referee.tests), which follows whole games with random setups
and input. It keeps its own count of who holds, knows and has paid what, of the deals, and of who should
shop for which step. It accounts for every line up to the last call, and then checks the game's number,
the revealed rule and its workings, the ledger, each player's total and the winner. The board and the
figures in the notes are checked in random games too. The notes' lists of possible steps, and most of
the spacing, are checked only in a few chosen games.

## What's checked as the game runs
The rest of the game, such as setting it up, printing, and taking your answer to a ticket offer, isn't
proved free of crashes. The game checks its indexes and arithmetic there as it runs. It also checks that
each offer is answered before the next offer, purchase or call. A slip would stop it with an error.
