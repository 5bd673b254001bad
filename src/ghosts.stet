// Ghost time: how long the player's trees need creatures to have lived without leaving a fossil.
import ./benches { Bench }
import ./drawers { Drawer }
import ./trees { Tree }

// `limb` is the younger side of a fork. `from` is the older side's age, and `to` is its own.
pub data Gap { limb: Tree, from: Int, to: Int }

// In millions of years.
pub fn Gap.length(self) -> Int { @from - @to }

fn gap_between(drawer: Drawer, a: Tree, b: Tree) -> Gap {
  age_a = drawer.age_of(a)
  age_b = drawer.age_of(b)
  Gap { limb: if age_a < age_b { a } else { b }, from: max(age_a, age_b), to: min(age_a, age_b) }
}

fn gaps_in(drawer: Drawer, tree: Tree) -> List<Gap> {
  :fork(left, right) = tree else return []
  gaps_in(drawer, left) + [gap_between(drawer, left, right)] + gaps_in(drawer, right)
}

// The longest comes first, and equal ones go by their limbs' rows in the drawing.
pub fn gaps(drawer: Drawer, bench: Bench) -> List<Gap> {
  rows = bench.limbs()
  var found = bench.pieces.flat_map(piece => gaps_in(drawer, piece))
  found.sort_by(gap => (-gap.length(), rows.find(gap.limb) else panic("every limb has a row")))
  found
}

pub fn ghost_time(drawer: Drawer, bench: Bench) -> Int {
  gaps(drawer, bench).sum(gap => gap.length())
}
