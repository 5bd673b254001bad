// The commands that change the player's trees. Each is either refused, or is one step to undo.
import ./benches { Bench }
import ./trees { Tree }

pub type Move =
  | join(Tree, Tree)
  | build(Tree)
  | regraft(limb: Tree, target: Tree)
  | cut(Tree)
  | root(Tree)

// Returns the bench that the move leaves, or fails with the bench's Refusal.
pub fn make(move: Move, bench: Bench) -> Bench {
  proved require fits_drawer(move, bench.fossil_count)

  claim if outcome(move, bench) is some(next) { succeeds and result == next } else { fails }
  claim if succeeds { result.fossil_count == bench.fossil_count }

  match move {
    :join(a, b) => bench.join(a, b)
    :build(tree) => bench.build(tree)
    :regraft(limb, target) => bench.regraft(limb, target)
    :cut(limb) => bench.cut(limb)
    :root(limb) => bench.root(limb)
  }
}

// A tree that's to be built has no fossil twice, and none that a drawer of this size lacks.
pub spec fn fits_drawer(move: Move, size: Int) -> Bool {
  if move is :build(tree) { trees.fits_drawer(tree, size) } else { true }
}

// What claims mean by each move, which is none if it's refused. It's kept apart from `make`, so
// that a slip in either is caught.
pub spec fn outcome(move: Move, bench: Bench) -> Bench? {
  if not fits_drawer(move, bench.fossil_count) { return none }
  {
    match move {
      :join(a, b) => bench.join(a, b)
      :build(tree) => bench.build(tree)
      :regraft(limb, target) => bench.regraft(limb, target)
      :cut(limb) => bench.cut(limb)
      :root(limb) => bench.root(limb)
    }
  } catch _ {
    none
  }
}
