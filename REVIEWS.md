# Reviews

## 2027-01-07, after `build` was added
**No bug found.**

### For the owner to decide
- A `build` that leaves fossils out takes apart the trees that they were in. With `--seed 0`, type
  `build (A (B ((C E) D)))`, which wins, and then `build (C E)`. A, B and D now lie loose, and only
  the drawing and "3 joins to go" say so. That could surprise a student who types a tree a part at a
  time, though `undo` brings it back. Should it be refused? This is question 2 in NOTES.md.

### What I tried, on the built program
- 2,000 random games of 60 moves, at all five levels, against a model of my own. They mixed `build`,
  `join`, `move`, `cut`, `root` and `undo`, and I checked each drawing, refusal, score, win, hint,
  gap and piece of advice. In 500 of them I also checked which of several equal histories is shown,
  each change's date, and which trait a hint prefers.
- Odd `build` lines: forks with no, one or three sides, stray semicolons, repeated and unknown
  fossils, fork numbers, branch lengths, tabs, CRLF, control characters and bytes that aren't text.
- 100,000 fresh drawers, for crashes and for the rules in NOTES.md on the oldest fossil, the youngest
  and joining by age. At each level, a seed that `new` showed gave the same drawer with `--seed`.
- A tree three million forks deep (0.8 s), and 100,000 builds with their undos (5 s).
- Bad options, the largest seed, huge fork numbers, a terminal, a last line with no newline, closed
  input, a full disk, and the game piped into itself.
- The given cases. All match, apart from the old one that turns.jsonl replaces.
