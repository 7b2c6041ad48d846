# Notes

## Rules that must always hold
1. A puppet is called honest or lying when every consistent assignment agrees, and only then.
2. A card that would leave no consistent assignment is refused, and a refusal changes nothing. No
   card is called a contradiction unless it is one.
3. The statements shown with a refusal really conflict, and no smaller set of the stage's statements
   and the refused card does.
4. I score for my puppets that must be honest and the rival's that must be lying. Undecided puppets
   score for nobody, and a point that I've won is never taken back.
5. Every forced nose and every refusal is explained. Each step, counting or not, follows from the
   statements that it quotes and the noses found or supposed before it.
6. I'm never stuck without a move, and every duel ends.
7. Neither player gets the better deal.
8. Trying and hinting never change the stage, the hands, the points, whose turn it is, or any later
   explanation or computer's move.
9. A rehearsal tells what those moves would really do.
10. A hint's moves are legal and reach the lead that it names, and no other move guarantees more.
11. The winner's margin is exactly what the loser gave away minus what the winner did. In a draw the
    sums are equal.
12. Once a move is undone, the duel goes on as if it had never been made, with the same
    explanations, hints and computer's moves.
13. An `oops` that's refused changes nothing.
14. The argument that I'm shown has as few of the game's steps as any: from the stage after a move
    or for `why`, and from the statements shown in a refusal.
15. No line is wider than 79 columns, whatever the seed.

## Other rules that a player would notice
- A deal is eight different cards from a deck of twenty. Nobody draws more.
- A card keeps its number, 1 to 4, for the whole act.
- "Us" on a card means all six puppets, including the speaker.
- "Everyone to my left" and the like need at least one puppet on that side.
- A card that adds nothing new is still a legal move.
- A refusal lists its statements in the order played, with the refused card last, and its argument
  uses no others. Of equally small conflicts, it shows the one whose oldest statement was played
  latest. If that's shared, the next oldest decides, and so on.
- A counting step quotes two or three counting cards whose speakers' noses are known or supposed,
  says whose each is and whether it's true, and says how many of the six can then lie. It ends in a
  clash, or makes all the remaining puppets honest or all of them liars, and names the noses that
  it relies on.
- An argument is measured in steps, and "Suppose" and "That's impossible" are one each. After a
  move, it starts from the noses already known and reaches all the new ones. It's never cut short.
- `why` starts from nothing, and may use any card now on the stage. It repeats the steps that first
  found the nose if no argument is shorter.
- Against the computer, the person is Red in the first act. The levels look 1, 2, 4 and 8 turns
  ahead, so the best result against `perfect` is a draw. The default is `normal`.
- Equal totals are a draw.
- A rehearsal stops at the first move that would be refused or would come after the act's end. It
  gives the usual reason, counts rehearsed statements as played, and doesn't advise burning. Where a
  real refusal says "you", it names the side whose turn it would be. That side "has already used" a
  card that was really played or burned, and "would already have used" one that was only rehearsed.
- A `try` with no moves, or with a part that isn't a move, rehearses nothing and gets advice, even
  at the interval. Any other `try` or `hint` at the interval gets `This act is over.`
- Of equally good moves, the coach takes the lowest card number, then the leftmost puppet. The level
  doesn't affect it.
- `oops` undoes the latest move that a person made in this act, and any reply by the computer. Each
  person has one in each act, and it's charged to the one whose move is undone.
- `oops` is refused for the first of these that applies: it's the interval; no person has moved in
  this act, or since the last `oops` that worked; the mover has spent theirs; or it would take back
  a point, even the computer's.
- The review comes between the last score and the result, and never at the interval or on `quit`.
  Its turns count from 1 in each act, for both sides, and it leaves out moves that were undone. If
  nobody gave anything away, it says so in place of its heading and list.
- The review counts the turns on which each person had a hint, if there were any. Asking twice in a
  turn counts once, and asking at the interval doesn't count. A hint still counts after an `oops`,
  and a turn that's played again is the same turn.
- The same seed, level and moves give the same game. The seed is printed before the first act, and
  again at the end or on `quit`, whose two sentences take a line each if they don't fit on one.
- Commands ignore case, and any beginning of a puppet's name will do. A mistake costs no turn.
- The end of the input is the same as `quit`, and exits with 0. A wrong option exits with 2, and
  input that can't be read with 1.
