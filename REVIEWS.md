# Reviews

## 2027-01-09, at 9bf8537
No bug found.

### For the owner to decide
1. **`oops` refuses the very slip that its ticket asks to undo.** With `--seed 12`, type `2 Cy` and
   `oops`. The move forces nothing, but the computer's reply does, so the answer is `That move led
   to a point, and a point is never taken back.` The mistyped card stays, and so does the computer's
   lead. TICKET.md would undo both cards, and has no such refusal. It comes from rule 4 of NOTES.md,
   where it's the open question, and not from SPEC.md. Against the computer, it refused 19 of the 21
   legal first moves on seed 12, and 562 of 719 on seeds 100 to 139. With two players, it refused 10
   of 21, and 137 of 719.
2. **An explanation can be too long to follow,** as README.md warns. With `--seed 2000989
   --two-players`, type `4 Dot`, `1 Eli`, `1 Ada`, `3 Bo`, `3 Cy` and `4 Cy`. The last is refused,
   with an argument of 53 lines. That's the longest that I saw. In random duels, about one
   explanation in 250 ran over 24 lines.

### What I tried
- 1,360 duels through the built program, at every level and with two players, against a separate
  model written from the rules. It checked the noses, hands, points, each step of each explanation,
  the smallest conflict and its ties, `why`, `ways`, hints and their `try` lines, the computer's
  moves, `oops` and its refusals, the review and the result. All agreed, and no reply took 0.1 s.
- 34,000 more duels on deals with two or three counting cards, putting off forced noses and trying
  the contradictions at each turn. None crashed, or printed a line over 79 columns.
- Mistyped and partial commands, huge numbers, tabs, CRLF, bytes that aren't text, wrong and
  repeated options, closed input, a full disk, and the program piped into itself. All were handled.
  One trifle: the line that `quit` prints passes 79 columns if the seed has 18 characters or more.

## 2027-01-09, at 66c35b1
No bug found. This review looked where the one above didn't. That one's question about `oops` is
still open.

### For the owner to decide
1. **`why` can take 40 lines where one step would do.** With `--seed -229 --two-players`, type
   `3 Ada`, `3 Bo`, `4 Bo`, `1 Fay`, `2 Eli`, `4 Eli`, `1 Bo` and `why Ada`. The answer has 26 steps.
   Yet Bo's "My nose matches my left neighbor's", the last card played, makes Ada honest by itself.
   NOTES.md allows this: `why` repeats the steps that first found the nose, and looks for a shorter
   argument only once two counting cards are on the stage. About one answer in a hundred about a
   forced nose was ten or more steps longer than it needed to be, in acts that put off forced noses.
2. **Four moves can bring an explanation of 65 lines,** where the last review's longest was 53. That's
   within README.md's 70. With `--seed 524 --two-players`, type `1 Dot`, `3 Dot`, `2 Fay` and `2 Bo`.
   It's the longest that I found in 350,000 rehearsals, which were steered toward long explanations,
   on 700 deals with a counting card.

### What I tried
- 42,000 random rehearsals of up to nine moves, in several spellings and with illegal moves among
  them, against a separate model. The moves, new noses, points, refusals and stopping places agreed.
- `why` about every puppet after every move of 6,000 acts, since it isn't proved to end. All 252,000
  were answered, with the right verdict. With two or more counting cards on the stage, each of
  32,000 explanations had as few steps as the model's own search.
- Most of the cases of the last three tickets, and README.md's examples, in the built program.
- A real terminal: Ctrl-C, Ctrl-D on an empty line and on a half-typed one, erasing, an arrow key,
  stopping and resuming, output held for 40 s, two idle minutes and a hang-up. Also input that
  doesn't block, a byte-order mark, and a last line with no newline. All were handled.
- The deals of seeds -5,000 to 14,999. All differ, none repeats a card, and each card comes to each
  place about equally often. On 10,000 of them, starting and giving the first hint took 0.03 s at most.
- The order of the levels. Following the hints on 300 deals won 206 duels against `easy`, 173
  against `normal`, 81 against `hard` and none against `perfect`, and drew the rest.
