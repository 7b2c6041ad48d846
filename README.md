# The Puppets Who Lie

This is a logic duel for the terminal, for people who enjoy puzzles about liars. You hand statement
cards to a row of six wooden puppets, trying to force yours to be honest and your rival's to be
liars. The game tries all 64 assignments of noses, and explains every nose that's forced. Your rival
is the computer, or another person at the same keyboard.

## Building it and playing a duel
The game is written in Stet. Build it from this folder, and then start it in one of these ways:

    stet build -o tmp/puppets
    tmp/puppets                  # against the computer
    tmp/puppets --level hard     # easy, normal, hard or perfect
    tmp/puppets --two-players    # two people at one keyboard
    tmp/puppets --seed 12        # a deal that you can repeat

It prints the rules, the puppets and both hands, and asks for your move. Type a card's number and a
puppet's name, such as `3 Cy`, and press Enter. This command types two moves for you:

    printf '3 Cy\n2 Bo\n' | tmp/puppets --seed 12

The computer replies to each. Your second move and its reply look like this:

    Red gives Bo "My left neighbor lies."
    Now we know that Ada lies:
      - Bo is honest, so "My left neighbor lies" is true. So Ada lies.

    Blue gives Dot "At least one of my neighbors lies."
    Now we know that Dot is honest:
      - Suppose Dot lies.
          - Dot lies, so "At least one of my neighbors lies" is false. So Cy and
            Eli are honest.
          - Eli is honest, so "Both my neighbors are honest" has to be true. But
            Dot lies, so it's false.
      - That's impossible, so Dot is honest.

       .-'-.        .-'-.        .-'-.        .-'-.        .-'-.        .-'-.
      ( O O )      ( ^ ^ )      ( o o )      ( ^ ^ )      ( o o )      ( o o )
      (  ======>   (  >  )      (  ?  )      (  >  )      (  ?  )      (  ?  )
       '-+-'        '-+-'        '-+-'        '-+-'        '-+-'        '-+-'
        /|\          /|\          /|\          /|\          /|\          /|\
      Ada (Red)    Bo (Blue)    Cy (Red)     Dot (Blue)   Eli (Red)    Fay (Blue)
      LYING        honest       undecided    honest       undecided    undecided
      +1 Blue      +1 Blue                   +1 Blue

## The rules
Red and Blue own alternate puppets, and have four cards each, face up. Red leads. On your turn, give
a card to any puppet, even one that already has some. All that an honest puppet says is true, and
all that a liar says is false. Left and right are as you see them. The ends of the row don't meet,
so Ada can't take a card that speaks of her left, nor Fay one that speaks of her right.

You get a point for each of your puppets that must be honest, and each of your rival's that must be
lying. A card that would leave no consistent assignment is refused. You're shown the smallest
conflict, and you try again. If no puppet can take a card, such as "My own nose will grow", you may
burn it to pass.

An act ends when every nose is decided or the cards run out. Then you change sides and replay the
same deal. The higher total wins, and equal totals are a draw.

| Type | To |
|-|-|
| `2 Cy`, `2 c` or `give 2 to Cy` | give your card 2 to Cy |
| `burn 2` | throw away a card that no puppet can take |
| `oops` | put back the card that a person just played |
| `try 3 Cy, 2 Bo` | rehearse some moves, for both sides in turn, without playing them |
| `hint` | see the best move, and best play from it to the end of the act |
| `why Cy` | see why Cy's nose is forced, or a consistent assignment each way |
| `ways` | list the consistent assignments |
| Enter or `next` | begin the second act |
| `stage`, `help`, `quit` | see the stage again, read the rules, or leave |

## Undoing a move
`oops` undoes the latest move that a person made in this act, and the computer's reply with it. Then
the duel goes on as if that move had never been made, though any hints still count. With
`--seed 12`, type `1 Ada` and then `oops`, and the reply begins:

    Blue picks up "Both my neighbors are honest."
    Red picks up "At least four of us lie."

Each person has one `oops` in each act, and it's charged to the one whose move is undone. It can't
go back twice in a row, or into an act that's over. A point is never taken back, so it's also
refused if the move or the reply scored for either side. A refusal costs nothing.

Be warned that `oops` is therefore often refused against the computer. It replies at once, and a
reply that scores rules out undoing your move, even if yours scored nothing.

## The coach
`try` says what your moves would force and score, or why one would be refused. The sides take turns,
so each number is from the hand whose turn it would be. The computer doesn't reply.

A side's lead is its points in this act minus its rival's. A best move gives the greatest lead at
the act's end, if both sides go on playing best. `hint` gives one, at any level, and a line that you
can type to see it through. In act 2, it also says who would then win. With `--seed 12`, type `hint`
before your first move:

    Best for Red: 2 Bo. With best play, Red ends this act 2 ahead.
      try 2 Bo, 1 Dot, 1 Fay, 2 Ada, 3 Fay, burn 3, 4 Cy

When the duel ends, a review lists each move that gave some of that lead away. This command plays a
whole duel, in which the empty line begins act 2:

    printf '%s\n' '3 Fay' hint '1 Bo' '2 Bo' '' hint '2 Cy' '4 Cy' 'burn 3' '1 Eli' |
      tmp/puppets --seed 12

Its review is:

    Where the duel turned:
      Act 1, turn 1: you gave away 2.
        Red gave Fay "My nose matches my left neighbor's."
        Best was to give Bo "My left neighbor lies."
      Act 2, turn 2: you gave away 2.
        Blue gave Cy "Everyone to my right lies."
        Best was to give Bo "At least one of my neighbors lies."
    Given away: you 4, the computer 0.
    Turns with a hint: you 2.

## How long an explanation is
An explanation is measured in steps. Each item that begins with a dash is one, including "Suppose"
and "That's impossible", and the game gives an argument with as few as any. After a move, it goes
from the noses already known to all the new ones. `why` starts from nothing, and may use any card
now on the stage. A refusal uses just the statements shown.

The counting cards are "At least four of us are honest", "At least four of us lie" and "Exactly
three of us lie". One step can use two or three of them together, once their speakers' noses are
known or supposed. With `--seed 27 --two-players`, type `3 Ada`, `1 Ada`, `4 Cy` and `4 Eli`, and
the last step is:

      - Ada lies, so Ada's "At least four of us lie" and "Exactly three of us lie"
        are both false. So at most two of the six lie. As Ada and Eli lie, Cy, Dot
        and Fay are honest.

In random play, half of all explanations take four lines or fewer, and nine in ten take twelve or
fewer. About one in 200 runs over 24 lines, and is still printed whole. The longest of all take 36
steps after a move, 33 in a refusal and 31 for `why`, on up to about 60 lines. They go case by case,
as they set "Exactly three of us lie" against cards such as "My two neighbors' noses match". To see
one, type `1 Cy`, `1 Cy`, `4 Bo` and `3 Eli` with `--seed 53 --two-players`.

## What's proved, and what's only tested
What the game decides is proved, and `stet prove` checks that. Getting from the line that you type
to the move that's played, and from each decision to the words on the screen, is only tested, by
`stet test --scripts`. The game as a whole isn't proved never to crash or hang.

### The referee and the duel
- A puppet is called honest or lying exactly when every consistent assignment agrees.
- A move is refused exactly when it breaks a rule, which the refusal names, and nothing changes.
- A contradiction is blamed on the refused card and some from the stage. They conflict, and no
  smaller set of those statements does.
- A turn uses up just the card that was played, and any move that the computer picks is legal.
- Nobody is stuck without a move, and there are at most sixteen turns, apart from any undone.
- Points are counted as the rules say, and no command lowers a player's total.
- Both acts are played out on the same deal, with the sides swapped, and the higher total wins. If
  both are played alike, it's a draw.

**Only tested:** Each card's meaning and the puppets that it fits are checked in every seat, against
its words and the rules on the screen. Dealing is tested too, as are the order of a refusal's
statements and the choice between equally small conflicts.

### The explanations
- Every forced nose and every contradiction has a [sound](src/soundness.stet) argument, and the one
  for `why` is sound by itself. Each step follows from the cards that it quotes and the noses found
  or supposed before it, and each supposition ends in a clash.
- A step quotes one statement, or two or three counting cards whose speakers' noses it cites.
- The search after a move or a refusal always ends, unless it runs out of stack or memory.

**Only tested:** Tests check that `why` gets to its answer, which cards are counting cards, and that
each argument is as short as a plain search's. Every possible step is read back from its English,
and so are the suppositions in generated games.

### Undoing and the coach
- `oops` brings back the stage, hands, turn, moves and reasons from just before a person's latest
  move, and spends the mover's `oops`. It's refused only as described above, which changes nothing.
- `try` changes nothing, and `hint` changes only the count of turns with a hint.
- A hint's moves are legal and [best](src/best_play.stet), and end the act with best play's lead.
- The review finds just the moves that gave something away, each with its true amount and a best
  move. The winner's margin is what the loser gave away minus what the winner did.

**Only tested:** Generated duels check that a rehearsal tells what its moves really do, and that all
that's printed after an `oops` is as if the move had never been made. They also check the coach's
choice between equally good moves, and the count of hints.

### The screen and the computer's skill
Nothing here is proved. In generated duels, a spectator with its own tally checks what's printed,
that the typed move is the one played, and that the computer takes just its own turns. Other tests
cover the commands, options, exit codes and the width of 79 columns. The computer's choices at each
level are compared with a plain search's on twenty deals, and `perfect` is tried in whole duels.
