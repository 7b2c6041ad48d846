# The Puppets Who Lie

A logic duel for the terminal. You hand statement cards to a row of six wooden puppets, trying to
force yours to be honest and your rival's to be liars. The computer tries all 64 assignments of
noses, and explains every one that's forced.

    stet build -o tmp/puppets
    tmp/puppets                  # against the computer
    tmp/puppets --level hard     # easy, normal, hard or perfect
    tmp/puppets --two-players    # two people at one keyboard
    tmp/puppets --seed 12        # a deal that you can repeat

With `--seed 12`, typing `3 Cy` and then `2 Bo` includes this:

    Blue gives Dot "At least one of my neighbors lies."
    Now we know that Dot is honest:
      - Suppose Dot lies.
          - Dot lies, so "At least one of my neighbors lies" is false. So Cy and
            Eli are honest.
          - Eli is honest, so "Both my neighbors are honest" has to be true. But
            Dot lies, so it's false.
      - That's impossible, so Dot is honest.

       .-'-.        .-'-.        .-'-.        .-'-.        .-'-.        .-'-.
      ( O O )      ( ^ ^ )      ( o o )      ( ^ ^ )      ( o o )      ( o o )
      (  ======>   (  >  )      (  ?  )      (  >  )      (  ?  )      (  ?  )
       '-+-'        '-+-'        '-+-'        '-+-'        '-+-'        '-+-'
        /|\          /|\          /|\          /|\          /|\          /|\
      Ada (Red)    Bo (Blue)    Cy (Red)     Dot (Blue)   Eli (Red)    Fay (Blue)
      LYING        honest       undecided    honest       undecided    undecided
      +1 Blue      +1 Blue                   +1 Blue

## How to play
Red and Blue own alternate puppets, and have four cards each, face up. Red leads. On your turn, give
a card to any puppet, even one that already has some. All that an honest puppet says is true, and
all that a liar says is false. Left and right are as you see them. The ends of the row don't meet,
so Ada can't take a card that speaks of her left, nor Fay one that speaks of her right.

You get a point for each of your puppets that must be honest, and each of your rival's that must be
lying. A card that would leave no consistent assignment is refused. You're shown the smallest
conflict, and you try again. If no puppet can take a card, such as "My own nose will grow", you may
burn it to pass.

An act ends when every nose is decided or the cards run out. Then you change sides and replay the
same deal. The higher total wins.

| Type | To |
|-|-|
| `2 Cy`, `2 c` or `give 2 to Cy` | give your card 2 to Cy |
| `burn 2` | throw away a card that no puppet can take |
| `oops` | put back the card that a person just played |
| `try 3 Cy, 2 Bo` | rehearse some moves, for both sides in turn, without playing them |
| `hint` | see the best move, and best play from it to the end of the act |
| `why Cy` | see why Cy's nose is forced, or a consistent assignment each way |
| `ways` | list the consistent assignments |
| Enter or `next` | begin the second act |
| `stage`, `help`, `quit` | see the stage again, read the rules, or leave |

## Undoing a move
`oops` undoes the latest move that a person made in this act, and the computer's reply with it. Then
the duel goes on as if that move had never been made, though any hints still count.

    Blue picks up "Both my neighbors are honest."
    Red picks up "At least four of us lie."

Each person has one `oops` in each act, and it's charged to the one whose move is undone. It can't
go back twice in a row, or into an act that's over. A point is never taken back, so it's also
refused if the move or the reply scored for either side. A refusal costs nothing.

Be warned that `oops` is therefore often refused against the computer. It replies at once, and a
reply that scores rules out undoing your move, even if yours scored nothing.

## The coach
`try` says what your moves would force and score, or why one would be refused. The sides take turns,
so each number is from the hand whose turn it would be. The computer doesn't reply.

A side's lead is its points in this act minus its rival's. A best move gives the greatest lead at
the act's end, if both sides go on playing best. `hint` gives one, at any level, and a line that you
can type to see it through. In act 2, it also says who would then win.

    Best for Red: 2 Bo. With best play, Red ends this act 2 ahead.
      try 2 Bo, 1 Dot, 1 Fay, 2 Ada, 3 Fay, burn 3, 4 Cy

When the duel ends, a review lists each move that gave some of that lead away:

    Where the duel turned:
      Act 1, turn 1: you gave away 2.
        Red gave Fay "My nose matches my left neighbor's."
        Best was to give Bo "My left neighbor lies."
      Act 2, turn 2: you gave away 2.
        Blue gave Cy "Everyone to my right lies."
        Best was to give Bo "At least one of my neighbors lies."
    Given away: you 4, the computer 0.
    Turns with a hint: you 2.

## How long an explanation is
Each has as few of the game's steps as any argument does, where "Suppose" and "That's impossible"
are one each. After a move, it goes from the noses already known to all the new ones. `why` starts
from nothing, and may use any card now on the stage. A refusal uses just the statements shown.

The counting cards are "At least four of us are honest", "At least four of us lie" and "Exactly
three of us lie". One step can use two or three of them together, once their speakers' noses are
known or supposed:

    - Ada lies, so Ada's "At least four of us lie" and "Exactly three of us lie"
      are both false. So at most two of the six lie. As Ada and Eli lie, Cy, Dot
      and Fay are honest.

In random play, half of all explanations take four lines or fewer, and nine in ten take twelve or
fewer. About one in 200 runs over 24 lines, and is still printed whole. The longest of all take 36
steps after a move, 33 in a refusal and 31 for `why`, on up to about 60 lines. They go case by case,
as they set "Exactly three of us lie" against cards such as "My two neighbors' noses match". To see
one, type `1 Cy`, `1 Cy`, `4 Bo` and `3 Eli` with `--seed 53 --two-players`.

## What's proved
The proofs cover what the game decides. Getting from the line that you type to the move that's
played, and from each decision to the words on the screen, is only tested. So is what each card
means, which puppets it fits, and whether it's a counting card. The game as a whole isn't proved
never to crash or hang.

The referee:
- A puppet is called honest or lying exactly when every consistent assignment agrees, and no
  assignment is left untried.
- An otherwise legal card is refused as a contradiction exactly when it would leave no consistent
  assignment. Any other refusal names a rule that the move really breaks. A refused move changes
  nothing.
- The statements blamed for a refusal are the refused card and some from the stage. They conflict,
  and no smaller set of the stage's statements and the refused card does.
- A turn uses up the card that was played, and every other card stays in the hand that held it.
- A side's points in an act are its puppets that must be honest, plus the rival's that must be
  lying. No move lowers them.
- An act is over exactly when every nose is decided or the cards have run out. Until then, whoever
  is to move has a legal move.

The duel:
- The referee's rules hold in both acts, and any move that the computer picks is legal.
- There are at most sixteen turns, apart from any that are undone.
- There's no result until both acts have been played out. The second starts from the same deal with
  the sides swapped. If both are played alike, it's a draw.
- A player's total is their points in both acts, and never falls. The higher total is the winner,
  and equal totals have none.

Undoing:
- `oops` goes back to just before the latest move that a person made, whatever was asked or refused
  since. The stage, hands, turn, record of moves and reasons for the noses are all as they were. It
  spends the mover's `oops`, and changes nothing else.
- It's refused in just four cases: the act is over; no person has moved in this act, or since the
  last `oops` that worked; the mover has spent theirs in this act; or either side would lose a
  point. A refused `oops` changes nothing.
- No command, `oops` included, lowers either player's total.

The explanations:
- At every turn, the game has a sound argument for all the noses that are forced, and for no others.
  "[Sound](src/soundness.stet)" means that each step follows from the played cards that it quotes
  and the noses found or supposed before it, and that each supposition ends in a clash.
- A step quotes one statement, or else two or three counting cards whose speakers' noses it cites.
- The argument for `why` is sound by itself, and reaches the nose in question.
- Each contradiction has a sound argument from the blamed statements to a clash.
- The search for an argument after a move or a refusal always ends with one, unless it runs out of
  stack or memory. That `why` always gets to its answer is only tested.

The coach ([src/best_play.stet](src/best_play.stet) says what "best play" means):
- `try` changes nothing, and `hint` changes only the count of turns with a hint.
- Each of a hint's moves is legal in its turn, and no other move guarantees more. They end the act,
  with just the lead that best play gives.
- The review finds every move of both acts that gave something away, in order, and no others. Each
  has its true amount and a best move.
- The winner's margin is what the loser gave away minus what the winner did. In a draw the sums are
  equal.

## What's only tested
- That each card means what its words say, fits just the puppets with the neighbors it names, and is
  true from an honest puppet and false from a liar. A test checks every card in every seat against
  all 64 assignments.
- The English of the explanations. Each step that any card or group of counting cards can give, in
  any seats and whatever is known, is read back from its sentences, and has to say the same.
  Suppositions are read back in generated games.
- That each explanation is as short as any. In generated acts and duels, the steps after each move,
  for each `why` and in each refusal are counted against a plain search's.
- The order of a refusal's statements, and the choice between equally small conflicts. In generated
  duels, they're compared with a search of every set.
- That the rules on the screen say which puppets can't take which cards, for every card and seat.
- That the move you type is the one that's played, and the screen shows what the referee decided. In
  generated duels, a spectator with its own tally checks the noses, statements, hands, names,
  points, refusals, explanations and result, and that the computer takes its own turns and no
  others.
- That a rehearsal tells what its moves would really do. It plays them in a copy of the game, and in
  generated duels its words are compared with what the real moves print, and the side that a
  refusal names with whose turn it would be.
- The coach's choice between equally good moves, the words of hints and reviews, and the count of
  turns with a hint. The spectator works them all out with a plain search.
- That all that's printed after an `oops` is as if the move had never been made. Generated duels
  with undone moves are compared with the same duels without them. The spectator checks the cards
  that are picked up, the reason for each refusal, and the count of hints.
- That no line is wider than 79 columns, in generated duels and with a seed of every length.
- Dealing, reading commands, the options and the exit codes.
- How well the computer plays. At each level, its choice on every turn of twenty deals is compared
  with a plain search's. That `perfect` doesn't lose is also tried in whole duels.
