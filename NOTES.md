# Notes

## Open questions about the spec
None.

## Rules that must always hold
1. My score is the exact minimum number of changes that my tree needs. The changes that I'm shown
   explain my fossils, and there are as many as my score says.
2. A trait that's missing from a fossil never counts as an absent one.
3. Every fossil appears exactly once, whatever I join, build, move, cut, root or undo.
4. Any tree of all the fossils that meets or beats par wins, and nothing else does.
5. Every drawer can be won.
6. A hint only names a trait that my tree makes evolve at least twice, and I get one if there is
   one. When I'm over par, it names one that changes less often in a tree at par.
7. A hint tells me that I can do better only when a tree of all the fossils has fewer changes than I
   have now.
8. A join, move or cut puts the limb where I asked, and disturbs nothing else.
9. After a `build` that's accepted, each pair of brackets that I typed is a fork with just those two
   sides.
10. Rooting puts X where I asked, and never alters how often any trait changes, so it can't win or
    lose a drawer.
11. `undo` brings back my trees exactly as they were before my latest move, and a whole `build` is
    one move. A move that's refused or mistyped changes nothing, and isn't one to undo.
12. A fork number that I've just been shown means that fork when I type it.
13. The ghost time is exactly the sum of my trees' gaps, one for each fork.
14. Advice from `time`, typed as shown, is accepted, saves exactly what it says, and never raises my
    score.
15. Neither the kind of space that I type, nor leaving out the space in `build (`, ever changes the
    reply to a line or what it does to my trees.

## Other rules
**Drawers**
- The oldest fossil lacks every trait, and the youngest has feathers, a small body and a beak.
  Nothing is missing from either. Joining the fossils one by one, youngest first, never makes par.
- A name's ending goes only by traits that were preserved.

**Scores and changes**
- The first ancestor's traits are free: it may have had any, at no cost.
- Until the fossils are in one tree, the changes so far are the sum over the separate trees, and
  hints count the same way.
- Where several histories are equally cheap, one is shown: the root lacks the trait if it can, and
  each change comes as late as it can.
- A change is dated by the oldest fossil on its limb.
- Forks are numbered down the page, afresh after each move. The side with the oldest fossil is on
  top. The tree that `answer` shows has no numbers, since its forks aren't yours to move.

**Typing**
- Commands may be in either case, any start of a fossil's name will do, and `move X to Y` is a move.
- Only a line feed ends a line. A line of nothing but spaces gets no reply.
- The word `build` needs a space or `(` after it, so `buildA`, `build,(A B)` and `build)` are no
  commands. Nor is any other command's word that runs into a bracket, as in `join(A B)`.
- In a `build`, fork numbers name nothing, and any semicolon but one at the end makes the form
  wrong.
- `build` reports one fault, however long the line: a wrong form, or else the first word that names
  no fossil, or else the first fossil to be named a second time, as in
  `You've named C Calovolans more than once.`

**Moves**
- A move that's impossible or would change nothing is refused. For `build`, that's one that leaves
  just what I have now, root and all. No tree is refused because of its ages.
- `root X` refuses a loose fossil or a whole tree as not attached, and either side of a first fork
  because the root is there already.
- A branches off first only if it's alone on its side of the first fork. The line that says that a
  story may run backwards comes under the score, after a move or an undo that leaves such a win.
  `tree`, `changes` and `hint` don't repeat it.

**Hints**
- A trait that's gained and then lost evolves twice. A hint says "change" in place of "evolve" if
  any of the changes is a loss.
- A hint prefers a trait that changes more often than in the tree that set par, even if it's only
  lost. After that, it prefers one that's gained twice.
- A hint's last line says how often the trait changes at par. If that's no less often, it says "That
  may be no mistake". Otherwise it adds "but its score is no lower" on a winning tree, and promises
  nothing on unfinished trees at par or under.
- Hints and `answer` are free, and a tree that's copied from the answer wins like any other.

**Ghost time**
- `time` lists the longest gap first, across all the trees. Equal gaps go in the order of the named
  limbs' rows in the drawing. It always says "million years", and its numbers have no commas.
- `time` gives par's ghost time and advice only once the fossils are in one tree, winning or not.
  The advice is `root A` if A doesn't branch off first, even if some move would save more.
- Between moves that save the same time, the advice goes to the lower score, then to the X nearest
  the top of the drawing, then likewise Y. It says "adds no change" of one that lowers the score
  too.

**Going on and leaving**
- Play goes on after a win. `new` takes a fresh seed. Neither it nor `next` asks first.
- Nothing is saved. The game exits with 0 at `quit` or the end of input, with 1 if its input can't
  be read, with 2 for a bad option, and with 101 if its output can't be written.
