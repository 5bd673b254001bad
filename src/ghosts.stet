// Ghost time: how long the player's trees need creatures to have lived without leaving a fossil.
import ./benches { Bench, has_limb_in }
import ./drawers { Drawer, limb_age }
import ./trees { Tree, has_limb, tip_count }

// `limb` is the younger side of a fork. `from` is the older side's age, and `to` is its own.
pub data Gap { limb: Tree, from: Int, to: Int }

// In millions of years.
pub fn Gap.length(self) -> Int { @from - @to }

// The gap names the fork's younger side, and runs from the other side's age to its own.
spec fn is_gap_of(gap: Gap, fork: Tree, drawer: Drawer) -> Bool {
  :fork(left, right) = fork else return false
  older = if gap.limb == left { right } else { left }
  (gap.limb == left or gap.limb == right)
    and gap.from == limb_age(drawer, older)
    and gap.to == limb_age(drawer, gap.limb)
    and gap.from >= gap.to
}

// Each fork adds the difference between the ages of its sides.
spec fn tree_ghost_time(drawer: Drawer, tree: Tree) -> Int {
  :fork(left, right) = tree else return 0
  difference = limb_age(drawer, left) - limb_age(drawer, right)
  max(difference, -difference) + tree_ghost_time(drawer, left) + tree_ghost_time(drawer, right)
}

// What `ghost_time` returns, for other modules' claims.
pub spec fn exact_ghost_time(drawer: Drawer, bench: Bench) -> Int {
  bench.pieces.sum(piece => tree_ghost_time(drawer, piece))
}

fn gap_between(drawer: Drawer, a: Tree, b: Tree) -> Gap {
  age_a = drawer.age_of(a)
  age_b = drawer.age_of(b)
  Gap { limb: if age_a < age_b { a } else { b }, from: max(age_a, age_b), to: min(age_a, age_b) }
}

fn gaps_in(drawer: Drawer, tree: Tree) -> List<Gap> {
  claim result.size == tip_count(tree) - 1
  claim result.sum(gap => gap.from - gap.to) == tree_ghost_time(drawer, tree)
  claim every fork: Tree {
    if has_limb(tree, fork) and fork is :fork(_, _) {
      any gap in result { is_gap_of(gap, fork, drawer) }
    }
  }

  :fork(left, right) = tree else return []
  gaps_in(drawer, left) + [gap_between(drawer, left, right)] + gaps_in(drawer, right)
}

// The longest comes first, and equal ones go by their limbs' rows in the drawing.
pub fn gaps(drawer: Drawer, bench: Bench) -> List<Gap> {
  // There are as many gaps as forks, each fork's is among them, and they add up to the ghost time.
  claim result.size == bench.pieces.sum(piece => tip_count(piece) - 1)
  claim every fork: Tree {
    if has_limb_in(bench.pieces, fork) and fork is :fork(_, _) {
      any gap in result { is_gap_of(gap, fork, drawer) }
    }
  }

  claim result.sum(gap => gap.from - gap.to) == exact_ghost_time(drawer, bench)

  rows = bench.limbs()
  var found = bench.pieces.flat_map(piece => gaps_in(drawer, piece))
  found.sort_by(gap => (-gap.length(), rows.find(gap.limb) else panic("every limb has a row")))
  found
}

pub fn ghost_time(drawer: Drawer, bench: Bench) -> Int {
  claim result == exact_ghost_time(drawer, bench)

  gaps(drawer, bench).sum(gap => gap.length())
}
