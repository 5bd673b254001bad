# From Giants to Sparrows

This is a puzzle for the terminal, which lets a student of natural history try out how family trees
are worked out from fossils. You get a drawer of invented fossils, each with an age and some traits,
a few of which weren't preserved. You join them into one family tree, and regraft its limbs, so that
feathers, beaks, small bodies and the rest have to change as few times as possible.

Your *score* is the fewest changes that your tree needs. Each drawer's creatures were made to evolve
along a hidden tree, and that tree's score is *par*. You win with any tree of all the fossils that
scores par or less. A better tree than the hidden one may exist, so par can sometimes be beaten.

## Your first drawer
Build the game, and start it:

    stet build
    tmp/main --seed 0

It opens this drawer, whose par is 4:

                  age fe sm be ho
    A Altotitan   239  ·  ·  ·  ·
    B Bathysaurus 163  ·  ?  ·  ·
    C Calovolans  138  ●  ●  ●  ?
    D Duriraptor   75  ●  ·  ·  ●
    E Elatopipio   18  ●  ●  ●  ●
              changes  0  0  0  0

Ages are in millions of years, and the traits are feathers, a small body, a beak and hollow bones.
`●` is a trait that the fossil has, `·` is one that it lacks, and `?` is one that wasn't preserved.

Creatures that share a trait may be kin. Only C and E have beaks, so join them first. D has feathers
too, so it comes next, and then B and A. Type these four lines:

    join C E
    join C D
    join B C
    join A B

The game draws your trees after each one, and its last reply is:

                         age fe sm be ho
    ┌─A Altotitan        239  ·  ·  ·  ·
    1
    │ ┌─B Bathysaurus    163  ·  ?  ·  ·
    └─2
      │   ┌─C Calovolans 138  ●  ●  ●  ?
      │ ┌─3                      +  +
      │ │ └─E Elatopipio  18  ●  ●  ●  ●
      └─4                     +        +
        └─D Duriraptor    75  ●  ·  ·  ●
                     changes  1  1  1  1
    Score: 4 changes. That's par. You win!
    Type "next" for The Quarry Crate, or keep regrafting.

`+` marks a gain and `-` marks a loss, and each costs one. Here feathers (`fe`) evolve once, on the
way to fork 4. The other three traits also evolve once each, which makes a score of 4.

There are five levels, from 5 fossils to 12. Without `--seed` you get new drawers each time, and
`tmp/main --level 4 --seed 7` always starts at the same drawer of the fourth level.

## Commands
X and Y are *limbs*. A limb goes by a fossil's letter or name, or by a fork's number in the latest
drawing of your trees. The first five commands are *moves*.

| Type | To |
|-|-|
| `join X Y` | give the whole trees that X and Y are in a common ancestor |
| `build (A (B ...))` | write out a whole tree, with each fork in brackets |
| `move X Y` | cut off limb X, and regraft it as Y's closest relative |
| `cut X` | cut off limb X, and leave it loose |
| `root X` | turn X's tree so that X branches off first |
| `undo` | take back a move |
| `tree`, `look F` | draw the tree with its key, or read fossil F's label |
| `changes` | list where and when each trait changes |
| `time` | list the gaps that your tree leaves in the fossil record |
| `hint`, `answer` | name a trait that evolves twice, or show the tree that set par |
| `next`, `new [1-5]` | go on after a win, or open a fresh drawer |
| `help`, `quit` | list the commands, or leave |

Any character that Unicode calls white space counts as a space, including the no-break spaces in
text that's pasted from a web page. Other invisible characters, such as the zero-width space U+200B,
don't: they're read as part of a word. So if a pasted line looks right and is turned away, type it
afresh.

## A tree in one line
If you've worked out a tree on paper, type it as textbooks do. This is the tree that's drawn above:

    build (A (B ((C E) D)))

Each pair of brackets is a fork, and holds its two sides in either order. A side is a fossil's
letter or name, or another fork. Commas count as spaces, a bracket needs no space beside it, and a
semicolon may end the line, so `build(A,(B,((C,E),D)));` is the same tree.

It replaces whatever trees you had, and one `undo` brings them back. Any fossils that you leave out
lie loose, and a tree that names a fossil twice is refused.

## Which way up?
Traits can say who is related to whom, but not where the story starts: feathers that are gained
once, read from the other end, are feathers that are lost once. So a winning tree may begin with a
bird, and have the giants lose its feathers. Where a tree starts is its *root*.

Think of the tree as a mobile. `root X` picks it up by X's stem, so that the first fork has X on one
side and all the rest on the other. No branch is cut, and each trait changes as often as before,
though a loss may become a gain. A, the oldest fossil, is the natural one to branch off first, and
the game says so if you win with another root.

## Ghost time
The ages help you choose between trees with the same score. A limb is as old as its oldest fossil.
The two sides of a fork began together, so if one is 239 million years old and the other only 163,
the younger must have lived for 76 million years without leaving a fossil. Paleontologists call that
a ghost lineage. Each fork has one such gap, and their sum is your tree's *ghost time*. The less of
it there is, the better your story fits the rocks.

With `--seed 0`, the first of these lines wins too, but backwards:

    build ((((A B) D) C) E)
    time

The reply to `time` is:

    221 million years to E Elatopipio, from 239 to 18
    164 million years to D Duriraptor, from 239 to 75
    101 million years to C Calovolans, from 239 to 138
    76 million years to B Bathysaurus, from 239 to 163
    Ghost time: 562 million years. The tree that set par has 284.
    Try "root A": it saves 278 million years, and adds no change.

`root A` turns that into the tree that's drawn above. Once A branches off first, `time` suggests the
`move` that saves most without raising your score, if there is one. It looks only one move ahead,
and your tree may well have less ghost time than the one that set par. Ages never affect your score,
par, hints or winning.

## What's proved, and what's only tested
The proofs cover what the game does once it has understood your command, as long as it doesn't
crash. These rules are proved:

- **Your score is exact.** No history that fits the fossils has fewer changes on your tree, and one
  has just that many. A missing trait counts as present or absent, whichever is cheaper.
- **The changes explain the fossils.** There are as many as the score counts, and each is marked and
  listed rightly as a gain or a loss. A missing trait is drawn as `?`.
- **Every fossil is in your trees exactly once,** after any moves and undos.
- **A move does what you asked.** A `join`, `move` or `cut` disturbs nothing else, and a limb that's
  moved to a fork that it's part of goes beside the rest of that fork. A `build` makes each pair of
  brackets a fork. `root` never alters how often a trait changes.
- **A move is refused only if** it's impossible, or you already have what it asks for.
- **`undo` brings back your trees exactly** as they were before the latest move. A refused move, a
  mistyped line or a command that only shows something changes nothing.
- **You win, and are told so, exactly when** all the fossils are in one tree at par or under. Only
  then does `next` open the next level, with the same seed. After that or `new`, there's nothing to
  undo.
- **Every drawer has a tree that makes par.** That this tree holds all the fossils is checked each
  time a drawer is made.
- **A hint names a trait that changes at least twice,** whenever there is one. It says "You can do
  better" exactly when you're over par, and then its trait changes less often in the tree that set
  par.
- **The ghost time is the sum of the gaps,** one for each fork.
- **The advice that `time` chooses is sound.** It's accepted, saves the time that's worked out for
  it, and doesn't raise your score. In a finished tree, unless it's `root A`, it's the `move` that
  saves most without raising your score, if any does.

The rest is only tested:

- **Reading what you type is only tested.** That covers spacing, which limb a word stands for, and
  handing each command on. It also covers splitting a `build` into words, accepting every right one,
  and choosing which fault to report.
- **Putting a reply on your screen is only tested.** That covers which parts it has, its layout, its
  names, totals and dates, the rest of its words, and writing advice as a command for you to type.
- **The game's choices are only tested.** They include which of several equal histories or moves is
  shown, which trait a hint prefers, and what a hint ends with at par or under. They also include
  the order of the gaps, and when a story is said to run backwards.
- **Two things about `root A` are only tested:** that `time` always suggests it when A doesn't
  branch off first in a finished tree, and that it always saves some time.
- **Keeping the older side of a fork on top is only tested.** Refusing every `move` or `build` that
  would change nothing depends on it.
- **Making drawers is only tested.** That covers what's in them, the order of the levels, that
  making one always finishes, and that the tree that set par can be typed in.
- **It's only tested that the game doesn't crash.**

`stet prove` checks the proofs, and `stet test --scripts` runs the tests. Two of the scripts play
the built game from its output alone, and check its replies against plain models of their own.
AGENTS.md says where a new test goes.
