# From Giants to Sparrows

A puzzle for the terminal. You get a drawer of invented fossils, each with an age and some traits,
a few of which weren't preserved. Join them into one family tree, and regraft its limbs, so that
feathers, beaks, small bodies and the rest have to change as few times as possible.

Your *score* is the fewest changes that your tree needs. Each drawer's creatures were made to evolve
along a hidden tree, and that tree's score is *par*. You win with any tree of all the fossils that
scores par or less. A better tree than the hidden one may exist, so par can sometimes be beaten.
There are five levels, from 5 fossils to 12, and each seed makes new drawers.

    stet build
    tmp/main                      # start at the first drawer
    tmp/main --level 4 --seed 7   # the same drawer every time

## Playing
With `--seed 0`, type `join C E`, `join C D`, `join B C` and `join A B`, one on each line:

                         age fe sm be ho
    ┌─A Altotitan        239  ·  ·  ·  ·
    1
    │ ┌─B Bathysaurus    163  ·  ?  ·  ·
    └─2
      │   ┌─C Calovolans 138  ●  ●  ●  ?
      │ ┌─3                      +  +
      │ │ └─E Elatopipio  18  ●  ●  ●  ●
      └─4                     +        +
        └─D Duriraptor    75  ●  ·  ·  ●
                     changes  1  1  1  1
    Score: 4 changes. That's par. You win!

`●` is a trait that the fossil has, `·` one that it lacks, and `?` one that's missing from it. `+`
and `-` mark a gain and a loss, and each costs one. Here feathers (`fe`) evolve once, on the way to
fork 4. A limb goes by a fossil's letter or name, or by a fork's number in the latest drawing of
your trees.

| Type | To |
|-|-|
| `join X Y` | give the whole trees that X and Y are in a common ancestor |
| `build (A (B ...))` | write out a whole tree, with each fork in brackets |
| `move X Y` | cut off limb X, and regraft it as Y's closest relative |
| `cut X`, `undo` | leave a limb loose, or take back a move |
| `root X` | turn X's tree so that X branches off first |
| `tree`, `look F` | draw the tree with its key, or read a fossil's label |
| `changes` | list where and when each trait changes |
| `time` | list the gaps that your tree leaves in the fossil record |
| `hint`, `answer` | name a trait that evolves twice, or show the tree that set par |
| `next`, `new [1-5]` | go on after a win, or open a fresh drawer |
| `help`, `quit` | list the commands, or leave |

Any character that Unicode calls white space counts as a space, including the no-break spaces in
text that's pasted from a web page. Other invisible characters, such as the zero-width space U+200B,
don't: they're read as part of a word. So if a pasted line looks right and is turned away, type it
afresh.

## A tree in one line
If you've worked out a tree on paper, type it as textbooks do. This is the tree that's drawn above:

    build (A (B ((C E) D)))

Each pair of brackets is a fork, and holds its two sides in either order. A side is a fossil's letter
or name, or another fork. Commas count as spaces, a bracket needs no space beside it, and a semicolon
may end the line, so `build(A,(B,((C,E),D)));` is the same tree.

It replaces whatever trees you had, and one `undo` brings them back. Any fossils that you leave out
lie loose, and a tree that names a fossil twice is refused.

## Which way up?
Traits can say who is related to whom, but not where the story starts: feathers that are gained
once, read from the other end, are feathers that are lost once. So a winning tree may begin with a
bird, and have the giants lose its feathers. Where a tree starts is its *root*.

Think of the tree as a mobile. `root X` picks it up by X's stem, so that the first fork has X on one
side and all the rest on the other. No branch is cut, and each trait changes as often as before,
though a loss may become a gain. A, the oldest fossil, is the natural one to branch off first, and
the game says so if you win with another root.

## Ghost time
The ages help you choose between trees with the same score. A limb is as old as its oldest fossil.
The two sides of a fork began together, so if one is 239 million years old and the other only 163,
the younger must have lived for 76 million years without leaving a fossil. Paleontologists call that
a ghost lineage. Each fork has one such gap, and their sum is your tree's *ghost time*. The less of
it there is, the better your story fits the rocks.

With `--seed 0`, `join A B`, `join A D`, `join A C` and `join A E` win too, but backwards. `time` says:

    221 million years to E Elatopipio, from 239 to 18
    164 million years to D Duriraptor, from 239 to 75
    101 million years to C Calovolans, from 239 to 138
    76 million years to B Bathysaurus, from 239 to 163
    Ghost time: 562 million years. The tree that set par has 284.
    Try "root A": it saves 278 million years, and adds no change.

`root A` turns that into the tree that's drawn above. Once A branches off first, `time` suggests the
`move` that saves most without raising your score, if there is one. It looks only one move ahead,
and your tree may well have less ghost time than the one that set par. Ages never affect your score,
par, hints or winning.

## What's proved
These rules are proved of what the game does once it has understood your command, as long as it
doesn't crash. Reading what you type is only tested. So is putting the reply on your screen,
including the names that it prints for traits and limbs.

**Scores and changes**
- The score is the exact minimum for your tree: for each trait, no history that fits the fossils has
  fewer changes, and one has just that many.
- The changes explain the fossils, and there are as many as the score counts. Each is on a limb of
  your trees. Follow them from the first ancestor, and nothing gains a trait that it had or loses
  one that it lacked, and each fossil ends up with what it's seen to have.
- The drawing marks a gain with `+` and a loss with `-`, and marks nothing else that way. In
  `changes` and in a hint, each change has a line that rightly says "gained" or "lost".
- A missing trait is shown as `?`, and counts as present or absent, whichever is cheaper. So it
  never costs more than if it had been preserved. A trait that no fossil is seen to lack is free.

**Moves**
- Every fossil is in your trees exactly once, after any joins, builds, moves, cuts, roots and undos.
- A move puts the limb where you asked, whole. `join` makes the two trees the two sides of a new
  one, `cut` leaves the limb as a tree of its own, and `move X Y` makes X the closest relative of Y,
  or of the rest of Y if X was a part of it.
- A `join`, `move` or `cut` disturbs nothing else. The fossils outside a moved or cut limb are
  related to one another just as they were, and a join leaves every other tree alone.
- After a `build` that's accepted, each pair of brackets is a fork with just the two sides that it
  held, and every fossil outside that tree is loose.
- `root X` makes X, whole, one side of its tree's first fork, and leaves every other tree alone. The
  tree keeps its fossils and its branches, and only its root moves. Each trait changes as often as
  it did, so rooting never wins or loses a drawer.
- A move is refused only if it's impossible, or if you already have what it asks for.
- `undo` brings back your trees exactly as they were before the latest move that you haven't taken
  back, and does nothing if there's none. A whole `build` is one move. A refused move, a mistyped
  line, or a command that only shows something leaves the game as it was.

**Winning and hints**
- You win exactly when all the fossils are in one tree, and its score is par or less. The line that
  gives your score has the right number, and ends "You win!" exactly when you've won.
- Every drawer has a tree that makes par, since par is the score of its hidden tree. That this tree
  holds all the fossils is checked each time a drawer is made.
- `next` opens another drawer, with the same seed, exactly when your tree is winning and there's a
  next level. After that, or after `new`, there's nothing to undo.
- The trait that a hint names changes at least twice in your trees, and one is named whenever there
  is one. When you're over par, finished or not, one is always named, and it changes less often in
  the tree that set par.
- A hint's last line begins "You can do better" exactly when the tree that set par, which has all
  the fossils, has fewer changes than you have now.

**Ghost time**
- Each fork has one gap, which leads to its younger side, and runs from the older side's age to the
  younger's. The ghost time is exactly the sum of the gaps in all your trees.
- The `root` or `move` that `time` suggests is accepted, saves exactly the time that's worked out for
  it, and doesn't raise your score. Writing it as a command for you to type is only tested.
- `time` suggests `root A` only when the fossils are in one tree and A doesn't branch off first.
  That it always does so then is only tested.
- If the fossils are in one tree and it doesn't suggest `root A`, it suggests the `move` that saves
  most without raising your score, if any such move saves time.

## What's only tested
- Reading commands, handing each one on to be carried out, and which limb a letter, a name or a
  number stands for.
- That the kind of space never matters, which is tried with each of Unicode's 25 in every command,
  and that `build(` is answered just as `build (` is.
- That `build` splits its line into the right brackets and words, that it reads every tree of the
  right form that names no fossil twice, and which fault it reports in any other line. The form is
  tried on every line of up to ten brackets and words.
- That each reply is made of the right parts: for example, that `hint` prints the hint with its
  changes, and that a move is followed by your own trees and your score.
- The layout of the drawing and of the list of changes: each cell's row and column, the branches,
  the limbs' names, the totals and the dates. test/read_the_screen.py types random moves and undos
  into the built game, and checks each drawing, list and refusal against a plain model.
- The lines that `time` prints, the order of its gaps, which of several equally good moves it
  suggests, and that `root A` always saves some time. The same script checks each of its replies.
- When you're told that a story may run backwards.
- That the older side of a fork stays on top. Refusing every `move` or `build` that would change
  nothing depends on that.
- Which history is shown when several are equally cheap, and which trait a hint prefers.
- The rest of a hint's words, including which other last line you get at par or under, and all else
  that's printed. test/play_by_sight.py plays the built game from its output alone, and checks each
  score and verdict by another method.
- What's in a drawer, the order of the levels, and that the tree that set par can be typed in.
- That making a drawer always finishes, and that the game doesn't crash.
