// Inputs that several modules' tests share.
import random
import ./benches { Bench }
import ./drawers { Column, Drawer, Fossil }
import ./moves { Move }
import ./puzzles { Puzzle }
import ./trees { Tree }

pub type Shape = u16

// A tree of the fossils from 0 to `size - 1`. Any such tree may come out.
pub fn tree_of(shape: Shape, size: Int) -> Tree {
  var rng = random.new(shape), pieces = List.filled_by(size, fossil => Tree.tip(fossil))
  while pieces.size > 1 {
    a = pieces.swap_remove(rng.below(pieces.size))
    b = pieces.swap_remove(rng.below(pieces.size))
    pieces.push(trees.joined(a, b))
  }

  pieces[0]
}

pub fn pair(a: Int, b: Int) -> Tree { :fork(:tip(a), :tip(b)) }

// Its best trees pair the last two fossils, and need three changes.
pub fn small_drawer() -> Drawer {
  Drawer {
    fossils: [
      Fossil { name: "Altotitan", age: 220 },
      Fossil { name: "Brumosaurus", age: 170 },
      Fossil { name: "Caloraptor", age: 120 },
      Fossil { name: "Dulcipasser", age: 9 },
    ],
    columns: [
      Column { kind: :feathers, marks: [:absent, :absent, :present, :present] },
      Column { kind: :small_body, marks: [:absent, :absent, :present, :present] },
      Column { kind: :beak, marks: [:absent, :absent, :missing, :present] },
    ],
  }
}

// Par is 3.
pub fn small_puzzle() -> Puzzle {
  answer = Bench.new(4).join(:tip(2), :tip(3)).join(:tip(1), :tip(2)).join(:tip(0), :tip(1))
  Puzzle.new(:first, 0, small_drawer(), answer)
}

// Its answer is (A (B (C (D (E F))))). There feathers are lost at a fork, and a beak at a fossil.
// The first ancestor has both. A crest is gained, so that the two kinds of change appear together.
pub fn puzzle_with_losses() -> Puzzle {
  drawer = Drawer {
    fossils: [
      Fossil { name: "Altopluma", age: 220 },
      Fossil { name: "Brumopluma", age: 170 },
      Fossil { name: "Caloraptor", age: 120 },
      Fossil { name: "Dromopteryx", age: 90 },
      Fossil { name: "Eremodon", age: 50 },
      Fossil { name: "Fulvidraco", age: 10 },
    ],
    columns: [
      Column { kind: :feathers, marks: [:present, :present, :present, :present, :absent, :absent] },
      Column { kind: :beak, marks: [:present, :missing, :absent, :present, :present, :present] },
      Column { kind: :crest, marks: [:absent, :absent, :present, :present, :present, :absent] },
    ],
  }

  var tree = pair(4, 5)
  for fossil in reverse 0..4 { tree = :fork(:tip(fossil), tree) }
  Puzzle.new(:first, 0, drawer, bench_of(tree))
}

// Builds the tree as a player would, one join at a time.
pub fn bench_of(tree: Tree) -> Bench {
  var bench = Bench.new(tree.fossils().size)
  for limb in tree.limbs().sorted_by(limb => limb.fossils().size) {
    if limb is :fork(left, right) { bench = bench.join(left, right) }
  }

  bench
}

// A move that a test can generate, since it picks its limbs by their places on the bench.
pub type Step = join(u8, u8) | regraft(u8, u8) | cut(u8)

pub fn Step.move_on(self, bench: Bench) -> Move {
  limbs = bench.limbs()
  match self {
    :join(a, b) => :join(limbs[a % limbs.size], limbs[b % limbs.size])
    :regraft(a, b) => :regraft(limbs[a % limbs.size], limbs[b % limbs.size])
    :cut(a) => :cut(limbs[a % limbs.size])
  }
}
