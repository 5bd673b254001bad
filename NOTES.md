# Notes

## Open questions about the spec
None.

## Rules that must always hold
1. My score is the exact minimum number of changes that my tree needs.
2. The changes that I'm shown explain my fossils, and there are as many as my score says.
3. A trait that's missing from a fossil never counts as an absent one.
4. Every fossil appears exactly once, whatever I join, build, move, cut, root or undo.
5. Any tree of all the fossils that meets or beats par wins, and nothing else does.
6. Every drawer can be won.
7. A hint only names a trait that my tree makes evolve at least twice, and I get one if there is one.
8. A hint tells me that I can do better only when a tree of all the fossils has fewer changes than I
   have now.
9. When I'm over par, a hint names a trait that changes less often in a tree at par, if any trait
   changes twice.
10. A join, move or cut puts the limb where I asked, and disturbs nothing else.
11. `undo` brings back my trees exactly as they were before my latest move.
12. A fork number that I've just been shown means that fork when I type it.
13. Rooting puts X where I asked, and never alters how often any trait changes, so it can't win or
    lose a drawer.
14. The ghost time is exactly the sum of my trees' gaps, one for each fork.
15. Advice from `time`, typed as shown, is accepted, saves exactly what it says, and never raises my
    score.
16. After a `build` that's accepted, each pair of brackets that I typed is a fork with just those two
    sides.
17. One `undo` takes back a whole `build`, and one that's refused or mistyped changes nothing.
18. A line that begins `build(` gets the same reply, and leaves the same trees, as it does with a
    space before that bracket.
19. Swapping one kind of space for another never changes the reply to a line, or what it does to my
    trees.

## Other rules
- Ages don't affect the score, par, hints or winning. They order the drawer, date each change, give
  a rough clue and make up the ghost time. No tree is refused because of them.
- The first ancestor's traits are free: it may have had any, at no cost.
- A loss is a change like a gain, so a trait that's gained and then lost evolves twice. A hint
  prefers a trait that's gained twice, and says "change" if any of the changes is a loss.
- Par is the score of the hidden tree, along which the drawer's creatures were made to evolve. A
  better tree may exist, which is how par can be beaten.
- Where several histories are equally cheap, one is shown: the root lacks the trait if it can, and
  each change comes as late as it can.
- A change is dated by the oldest fossil on its limb.
- Until the fossils are in one tree, the changes so far are the sum over the separate trees, and
  hints count the same way.
- A hint names a trait that changes more often than in the tree that set par, if there is one.
  That comes before preferring one that's gained twice, so it may name a trait that's only lost.
  Its last line says how often the trait changes at par. Over par, finished or not, it says "You can
  do better". On a winning tree it adds "but its score is no lower", and on unfinished trees at par
  or under it says neither. If the trait changes no less often there, "That may be no mistake".
- Hints and `answer` are free, and a tree that's copied from the answer wins like any other.
- Play goes on after a win. `next` needs the tree to be winning now, and keeps the seed. `new` takes
  a fresh seed. Neither asks first, and neither can be undone.
- Commands may be in either case, any start of a fossil's name will do, and `move X to Y` is a move.
- Only a line feed ends a line. Unicode's other line breaks, such as U+0085 and U+2028, count as
  spaces. A line of nothing but spaces gets no reply.
- A move that's impossible or would change nothing is refused, and isn't one to undo.
- `build` is a move, and replaces all my trees. Fossils that it doesn't name lie loose, so `build A`
  takes everything apart. It's refused if that leaves just what I have now, root and all.
- In `build`, commas count as spaces, brackets need no space beside them, and fork numbers name
  nothing. One semicolon may end the line, and any other makes the form wrong. The word `build`
  needs a space or `(` after it, so `buildA`, `build,(A B)` and `build)` are no commands. Nor is any
  other command's word that runs into a bracket, as in `join(A B)`.
- `build` reports one fault, however long the line: a wrong form, or else the first word that names
  no fossil, or else the first fossil to be named a second time, as in
  `You've named C Calovolans more than once.`
- Moving a limb to a fork that it's part of puts it beside the rest of that fork's limb.
- `root X` is a move. It refuses a loose fossil or a whole tree as not attached, and either side of
  a first fork because the root is there already.
- A branches off first only if it's alone on its side of the first fork. When a move or an undo
  leaves a winning tree in which it doesn't, a line under the score says that the story may run
  backwards. `tree`, `changes` and `hint` don't repeat that line.
- `time` lists the longest gap first, across all the trees. Equal gaps go in the order of the named
  limbs' rows in the drawing. It always says "million years", and its numbers have no commas.
- `time` gives par's ghost time and advice only once the fossils are in one tree, winning or not.
  The advice is `root A` if A doesn't branch off first, even if some move would save more. Otherwise
  it's the `move` that saves most without raising the score, if any saves time. Ties go to the lower
  score, then to the X nearest the top of the drawing, then likewise Y. It says "adds no change" of
  a move that lowers the score too.
- Forks are numbered down the page, afresh after each move. The side with the oldest fossil is on top.
  The tree that `answer` shows has no numbers, since its forks aren't yours to move.
- The oldest fossil lacks every trait, and the youngest has feathers, a small body and a beak.
  Nothing is missing from either. Joining the fossils one by one, youngest first, never makes par.
- A name's ending goes only by traits that were preserved.
- Nothing is saved. The game exits with 0 at `quit` or the end of input, with 1 if its input can't
  be read, with 2 for a bad option, and with 101 if its output can't be written.
