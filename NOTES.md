# Notes

## Open questions
SPEC.md is a short brief. These are the largest things that it leaves open, and what was chosen.

- **Does a refused card cost the turn?** No. The player keeps the card and the turn.
- **What use is "My own nose will grow"?** It's a paradox, so every puppet refuses it. A card that
  no puppet can take may be burned in place of a move, and that's the only way to pass.
- **Do the ends of the row meet?** No. A card that speaks of a missing neighbor can't go there.
- **How long is a duel?** Two acts on one deal, with the sides swapped, so that luck cancels out.
- **Who is the rival?** The computer, or a second person at the same keyboard. Hands are face up.
- **How short must an explanation be?** There's no limit. Most take a few lines, but they reason one
  nose at a time, so cards that count liars can take 80. To see one, run `--seed 27 --two-players`
  and type `2 a`, `1 a` and `3 a`. The alternative is a new kind of step that reasons about counts.
- **Which conflict does a refusal show, if there are several?** It leaves out the oldest statements
  that it can, so a smaller conflict may exist. The alternative is to show the smallest.

## Rules that must always hold
1. A puppet is called honest or lying when every consistent assignment agrees, and only then.
2. A card that would leave no consistent assignment is refused, and a refusal changes nothing. No
   card is called a contradiction unless it is one.
3. The statements shown with a refusal really conflict, and each of them is needed.
4. I score for my puppets that must be honest and the rival's that must be lying. Undecided puppets
   score for nobody, and a point that I've won is never taken back.
5. Every forced nose is explained, and each step of an explanation follows from the ones before.
6. I'm never stuck without a move, and every duel ends.
7. Neither player gets the better deal.

## Other rules that a player would notice
- A deal is eight different cards from a deck of twenty. Nobody draws more.
- A card keeps its number, 1 to 4, for the whole act.
- "Us" on a card means all six puppets, including the speaker.
- "Everyone to my left" and the like need at least one puppet on that side.
- A card that adds nothing new is still a legal move.
- Against the computer, the person is Red in the first act. The levels look 1, 2, 4 and 8 turns
  ahead, so the best result against `perfect` is a draw. The default is `normal`.
- Equal totals are a draw.
- The same seed, level and moves give the same game. The seed is printed at the end, or on `quit`,
  but not after Ctrl-C.
- Commands ignore case, and any beginning of a puppet's name will do. A mistake costs no turn.
- The end of the input is the same as `quit`, and exits with 0. A wrong option exits with 2, and
  input that can't be read with 1.
