# Notes

## Rules that must always hold
1. A puppet is called honest or lying when every consistent assignment agrees, and only then.
2. A card that would leave no consistent assignment is refused, and no other card is called a
   contradiction. The statements shown really conflict, and no smaller set of the stage's statements
   and the refused card does.
3. A refusal changes nothing, whether it's of a move or of an `oops`.
4. I score for my puppets that must be honest and the rival's that must be lying. Undecided puppets
   score for nobody, and a point that I've won is never taken back.
5. Every forced nose and every contradiction is explained, in as few of the game's steps as any
   argument takes: from the stage after a move or for `why`, and from the statements shown in a
   refusal. Each step follows from the statements that it quotes and the noses found or supposed
   before it.
6. I'm never stuck without a move, and every duel ends.
7. Neither player gets the better deal.
8. A rehearsal tells what its moves would really do. Neither it nor a hint changes the stage, the
   hands, the points, whose turn it is, or any later explanation or computer's move.
9. A hint's moves are legal and reach the lead that it names, and no other move guarantees more.
10. The winner's margin is exactly what the loser gave away minus what the winner did. In a draw the
    sums are equal.
11. Once a move is undone, the duel goes on as if it had never been made, with the same
    explanations, hints, computer's moves and list of moves in the review.
12. No line is wider than 79 columns, whatever the seed. The one exception is the error for an
    unknown option, which repeats what was typed.

## Other rules that a player would notice
The cards:
- A deal is eight different cards from a deck of twenty. Nobody draws more.
- A card keeps its number, 1 to 4, for the whole act.
- "Us" on a card means all six puppets, including the speaker.
- A card that adds nothing new is still a legal move.

The explanations:
- A refusal lists its statements in the order played, with the refused card last. Of equally small
  conflicts, it shows the one whose oldest statement was played latest. If that's shared, the next
  oldest decides, and so on.
- A counting step says whose each card is and whether it's true, and how many of the six can then
  lie. It ends in a clash, or makes all the remaining puppets honest or all of them liars, and names
  the noses that it relies on.
- `why` repeats the steps that first found the nose if no argument is shorter.

The computer and the coach:
- Against the computer, the person is Red in the first act. The levels look 1, 2, 4 and 8 turns
  ahead, so the best result against `perfect` is a draw. The default is `normal`.
- Of equally good moves, the coach takes the lowest card number, then the leftmost puppet, whatever
  the computer's level.
- A rehearsal stops at the first move that would be refused or would come after the act's end. It
  gives the usual reason, counts rehearsed statements as played, and doesn't advise burning. Where a
  real refusal says "you", it names the side whose turn it would be. That side "has already used" a
  card that was really played or burned, and "would already have used" one that was only rehearsed.
- A `try` with no moves, or with a part that isn't a move, rehearses nothing and gets advice, even
  at the interval. Any other `try` or `hint` at the interval gets `This act is over.`
- The review comes between the last score and the result, and never at the interval or on `quit`.
  Its turns count from 1 in each act, for both sides. If nobody gave anything away, it says so in
  place of its heading and list.
- The review counts the turns on which each person had a hint, if there were any. A turn counts
  once, even if it's played again after an `oops`, and asking at the interval doesn't count.

Commands and options:
- If an `oops` is refused for several reasons, it gives the first of these: the interval, no move to
  undo, an `oops` already spent, and a point.
- Commands ignore case, and any beginning of a puppet's name will do. `?` is the same as `help`. A
  mistake costs no turn.
- The same seed, level and moves give the same game. The seed is printed before the first act, and
  again at the end or on `quit`, whose two sentences take a line each if they don't fit on one.
- The end of the input is the same as `quit`, and exits with 0. A wrong option exits with 2, and
  input that can't be read with 1.
