# Reviews

## 2027-01-07, after `build` was added
**No bug found.**

### For the owner to decide
- A `build` that leaves fossils out takes apart the trees that they were in. With `--seed 0`, type
  `build (A (B ((C E) D)))`, which wins, and then `build (C E)`. A, B and D now lie loose, and only
  the drawing and "3 joins to go" say so. That could surprise a student who types a tree a part at a
  time, though `undo` brings it back. Should it be refused? This is question 2 in NOTES.md.

### What I tried, on the built program
- 2,000 random games of 60 moves, at all five levels, against a model of my own. They mixed `build`,
  `join`, `move`, `cut`, `root` and `undo`, and I checked each drawing, refusal, score, win, hint,
  gap and piece of advice. In 500 of them I also checked which of several equal histories is shown,
  each change's date, and which trait a hint prefers.
- Odd `build` lines: forks with no, one or three sides, stray semicolons, repeated and unknown
  fossils, fork numbers, branch lengths, tabs, CRLF, control characters and bytes that aren't text.
- 100,000 fresh drawers, for crashes and for the rules in NOTES.md on the oldest fossil, the youngest
  and joining by age. At each level, a seed that `new` showed gave the same drawer with `--seed`.
- A tree three million forks deep (0.8 s), and 100,000 builds with their undos (5 s).
- Bad options, the largest seed, huge fork numbers, a terminal, a last line with no newline, closed
  input, a full disk, and the game piped into itself.
- The given cases. All match, apart from the old one that turns.jsonl replaces.

## 2027-01-07, a second look, where the first didn't go
**No bug found.**

### For the owner to decide
Neither of these changes the game, but each turns away a good tree with a reply that doesn't help.
- `build(A (B ((C E) D)))` gets `There's no command "build(A". Try "help".` The ticket asks for a
  space after `build`, and NOTES.md says so, but no other bracket needs one. Should it be accepted?
- A no-break space, which a tree pasted from a web page may have, doesn't count as a space. With one
  after the A in `build (A (B ((C E) D)))`, the reply looks like `There's no fossil "A ".` With one
  between C and E, it's the reply for a wrong form, though the line looks right. Should it count?

### What I tried, on the built program
- Every possible tree, in place of random ones, for 500 drawers at level 1, 24 at level 2 and 4 at
  level 3. That's 842,520 trees, 72 of which beat par. For each, I checked the branches, score,
  verdict, hint's counts, ghost time and choice of advice against a model of my own.
- Every `join`, `move`, `cut` and `root` from each of the 266 ways that five fossils can lie, each
  typed just after `answer`, and undone if it was accepted.
- 1,000 games from the first drawer to the last by `next`, with `next` after an undone win and after
  a backwards one. Each drawer matched the one that `--level` gives. In all 5,000, each `look` matched
  the drawing and its key, and each name's ending went only by preserved traits.
- Play through a pipe, a reply at a time and a byte at a time. Non-blocking input and output, a slow
  reader, stopping and resuming, a resize, Ctrl-C, Ctrl-D in mid-line, a hang-up and no locale.
- Text that's nearly a command, such as `look A Altotitan`, `cut fork 1`, `move A to` and help's own
  `build (A (B ...))`. A byte-order mark, direction marks, escapes and wide letters.
- `time` on the deepest tree at level 5 (3 ms), a word of 50 MB (0.4 s) and ten million words (0.1 s).
