# The Puppets Who Lie

A logic duel for the terminal. You hand statement cards to a row of six wooden puppets, trying to
force yours to be honest and your rival's to be liars. The computer tries all 64 assignments of
noses, and explains every one that's forced.

    stet build -o tmp/puppets
    tmp/puppets                  # against the computer
    tmp/puppets --level hard     # easy, normal, hard or perfect
    tmp/puppets --two-players    # two people at one keyboard
    tmp/puppets --seed 12        # a deal that you can repeat

With `--seed 12`, typing `3 Cy` and then `2 Bo` includes this:

    Blue gives Dot "At least one of my neighbors lies."
    Now we know that Dot is honest:
      - Suppose Dot lies.
          - Dot lies, so "At least one of my neighbors lies" is false. So Cy and
            Eli are honest.
          - Eli is honest, so "Both my neighbors are honest" has to be true. But
            Dot lies, so it's false.
      - That's impossible, so Dot is honest.

       .-'-.        .-'-.        .-'-.        .-'-.        .-'-.        .-'-.
      ( O O )      ( ^ ^ )      ( o o )      ( ^ ^ )      ( o o )      ( o o )
      (  ======>   (  >  )      (  ?  )      (  >  )      (  ?  )      (  ?  )
       '-+-'        '-+-'        '-+-'        '-+-'        '-+-'        '-+-'
        /|\          /|\          /|\          /|\          /|\          /|\
      Ada (Red)    Bo (Blue)    Cy (Red)     Dot (Blue)   Eli (Red)    Fay (Blue)
      LYING        honest       undecided    honest       undecided    undecided
      +1 Blue      +1 Blue                   +1 Blue

## How to play
Red and Blue own alternate puppets, and have four cards each, face up. Red leads. On your turn, give
a card to any puppet, even one that already has some. All that an honest puppet says is true, and
all that a liar says is false. Left and right are as you see them.

You get a point for each of your puppets that must be honest, and each of your rival's that must be
lying. A card that would leave no consistent assignment is refused, and you try again. If no puppet
can take a card, such as "My own nose will grow", you may burn it to pass.

An act ends when every nose is decided or the cards run out. Then you change sides and replay the
same deal. The higher total wins.

| Type | To |
|-|-|
| `2 Cy`, `2 c` or `give 2 to Cy` | give your card 2 to Cy |
| `burn 2` | throw away a card that no puppet can take |
| `why Cy` | see why Cy's nose is forced, or a consistent assignment each way |
| `ways` | list the consistent assignments |
| Enter or `next` | begin the second act |
| `stage`, `help`, `quit` | see the stage again, read the rules, or leave |

## What's proved
- A puppet is called honest or lying exactly when every consistent assignment agrees, and no
  assignment is left untried.
- A card that you hold, given on your turn to a puppet with the neighbors it names, is refused
  exactly when it would leave no consistent assignment. A refused move changes nothing.
- The statements blamed for a refusal come from the stage and the refused card. They conflict, and
  wouldn't with any one of them left out.
- A side's points in an act are its puppets that must be honest, plus the rival's that must be
  lying. No move lowers them.
- An act is over exactly when every nose is decided or the cards have run out. Until then, whoever
  is to move has a legal move, and each turn uses up the card that was played.
- The second act starts from the same deal with the sides swapped, and nobody's total changes.

## What's only tested
- That each card means what its words say. The proofs take that as given, and a test checks every
  card in every seat against all 64 assignments.
- The explanations. On generated games, every forced nose and refusal has one, and each step is
  checked by brute force. Their English is tested by examples.
- Dealing, reading commands, drawing the stage, adding up the two acts and naming the winner.
- The computer's choice of move, against a plain search, and that `perfect` doesn't lose. Its moves
  go through the same referee as yours at run time.
