# From Giants to Sparrows

A puzzle for the terminal. You get a drawer of invented fossils, each with an age and some traits,
a few of which weren't preserved. Join them into one family tree, and regraft its limbs, so that
feathers, beaks, small bodies and the rest have to change as few times as possible. Meet or beat par
to win. There are five levels, from 5 fossils to 12, and each seed makes new drawers.

    stet build
    tmp/main                      # start at the first drawer
    tmp/main --level 4 --seed 7   # the same drawer every time

## Playing
With `--seed 0`, type `join C E`, `join C D`, `join B C` and `join A B`, one on each line:

                         age fe sm be ho
    ┌─A Altotitan        239  ·  ·  ·  ·
    1
    │ ┌─B Bathysaurus    163  ·  ?  ·  ·
    └─2
      │   ┌─C Calovolans 138  ●  ●  ●  ?
      │ ┌─3                      +  +
      │ │ └─E Elatopipio  18  ●  ●  ●  ●
      └─4                     +        +
        └─D Duriraptor    75  ●  ·  ·  ●
                     changes  1  1  1  1
    Score: 4 changes. That's par. You win!

`●` is a trait that the fossil has, `·` one that it lacks, and `?` one that's missing from it. `+`
and `-` mark a gain and a loss, and each costs one. Here feathers (`fe`) evolve once, on the way to
fork 4. A limb goes by a fossil's letter or name, or by a fork's number in the latest drawing.

| Type | To |
|-|-|
| `join X Y` | give the whole trees that X and Y are in a common ancestor |
| `move X Y` | cut off limb X, and regraft it as Y's closest relative |
| `cut X`, `undo` | leave a limb loose, or take back a move |
| `tree`, `look F` | draw the tree with its key, or read a fossil's label |
| `changes` | list where and when each trait changes |
| `hint`, `answer` | name a trait that evolves twice, or show the tree that set par |
| `next`, `new [1-5]` | go on after a win, or open a fresh drawer |
| `help`, `quit` | list the commands, or leave |

## What's proved
- The score is the exact minimum for your tree: for each trait, no history that fits the fossils has
  fewer changes, and one has just that many.
- The changes that are worked out explain the fossils, and there are as many as the score counts.
  Each is on a limb of your trees. Follow them from the first ancestor, and nothing gains a trait
  that it had or loses one that it lacked, and each fossil ends up with what it's seen to have.
- A missing trait fits a history either way, so it never costs more than it would if it had been
  preserved. A trait that no fossil is seen to lack costs nothing.
- Every fossil is in your trees exactly once, after any joins, moves, cuts and undos.
- A move puts the limb where you asked, whole. `join` makes the two trees the two sides of a new
  one, `cut` leaves the limb as a tree of its own, and `move X Y` makes X the closest relative of Y,
  or of the rest of Y if X was a part of it. A move is refused only if it's impossible or the limb
  is there already.
- A move disturbs nothing else. The fossils outside a moved or cut limb are related to one another
  just as they were, and a join leaves every other tree alone.
- `undo` brings back your trees exactly as they were before the latest move that you haven't taken
  back, and does nothing if there's none. A refused move, a mistyped line or a command that only
  shows something leaves the game as it was.
- You win exactly when all the fossils are in one tree, and its score is par or less. The line
  under the drawing gives that score, and ends "You win!" just then.
- `next` opens the next drawer, with the same seed, exactly when your tree is winning and there is
  one. After that, or after `new`, there's nothing to undo.
- Every drawer has a tree that makes par.
- The trait that a hint names changes at least twice in your trees, and one is named
  whenever there is one. When you're over par, finished or not, one is always named, and it changes
  less often in the tree that set par.
- A hint's last line begins "You can do better" exactly when the tree that set par, which has all
  the fossils, has fewer changes than you have now.

## What's only tested
- That each change is shown in the right row and column, with the right date.
- The rest of a hint's words, including which other last line you get at par or under.
- Reading commands, and all else that's printed. test/play_by_sight.py plays the built game from its
  output alone, and checks each score and verdict by another method.
  test/read_the_screen.py types random moves and undos, and checks every drawing, list of changes
  and refusal against a plain model.
- That making a drawer always finishes, and that the game doesn't crash. The proofs cover the calls
  that return, and a limb that isn't on the bench is caught at run time.
