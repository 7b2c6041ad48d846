# Reviews

## 2027-01-09, at 9bf8537
No bug found.

### For the owner to decide
1. **`oops` refuses the very slip that its ticket asks to undo.** With `--seed 12`, type `2 Cy` and
   `oops`. The move forces nothing, but the computer's reply does, so the answer is `That move led
   to a point, and a point is never taken back.` The mistyped card stays, and so does the computer's
   lead. TICKET.md would undo both cards, and has no such refusal. It comes from rule 4 of NOTES.md,
   where it's the open question, and not from SPEC.md. Against the computer, it refused 19 of the 21
   legal first moves on seed 12, and 562 of 719 on seeds 100 to 139. With two players, it refused 10
   of 21, and 137 of 719.
2. **An explanation can be too long to follow,** as README.md warns. With `--seed 2000989
   --two-players`, type `4 Dot`, `1 Eli`, `1 Ada`, `3 Bo`, `3 Cy` and `4 Cy`. The last is refused,
   with an argument of 53 lines. That's the longest that I saw. In random duels, about one
   explanation in 250 ran over 24 lines.

### What I tried
- 1,360 duels through the built program, at every level and with two players, against a separate
  model written from the rules. It checked the noses, hands, points, each step of each explanation,
  the smallest conflict and its ties, `why`, `ways`, hints and their `try` lines, the computer's
  moves, `oops` and its refusals, the review and the result. All agreed, and no reply took 0.1 s.
- 34,000 more duels on deals with two or three counting cards, putting off forced noses and trying
  the contradictions at each turn. None crashed, or printed a line over 79 columns.
- Mistyped and partial commands, huge numbers, tabs, CRLF, bytes that aren't text, wrong and
  repeated options, closed input, a full disk, and the program piped into itself. All were handled.
  One trifle: the line that `quit` prints passes 79 columns if the seed has 18 characters or more.
