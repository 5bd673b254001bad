import ./samples { Shape, tree_of }

const pairs: Tree = :fork(:fork(:tip(0), :tip(1)), :fork(:tip(2), :tip(3)))

test "a trait that one limb shares changes once, and a scattered one twice" {
  expect fewest_changes(pairs, [:absent, :absent, :present, :present]) == 1
  expect fewest_changes(pairs, [:absent, :present, :absent, :present]) == 2
  expect fewest_changes(pairs, [:present, :present, :present, :present]) == 0
}

test "a missing trait costs nothing where an absent one would" {
  expect fewest_changes(pairs, [:absent, :present, :absent, :present]) == 2
  expect fewest_changes(pairs, [:missing, :present, :absent, :present]) == 1
  expect fewest_changes(pairs, [:missing, :present, :missing, :present]) == 0
  expect fewest_changes(pairs, [:missing, :missing, :missing, :missing]) == 0
}

test "a tie is told as two gains, and not as a loss" {
  expect cheapest_history(pairs, [:absent, :present, :absent, :present])
    == :fork(false, :fork(false, :tip(false), :tip(true)), :fork(false, :tip(false), :tip(true)))
}

// Tries every way to give the trait to the tips and the forks.
fn fewest_by_trying_all(tree: Tree, marks: [Mark]) -> Int {
  limbs = tree.limbs()
  var fewest = limbs.size
  for choice in 0..(1 << limbs.size) {
    var count = 0, is_possible = true
    for at, limb in limbs {
      has = ((choice >> at) & 1) == 1
      match limb {
        :tip(fossil) => if marks[fossil] == (if has { Mark.absent } else { Mark.present }) {
          is_possible = false
        }
        :fork(left, right) => for child in [left, right] {
          child_at = limbs.find(child) else panic("a child is a limb")
          if (((choice >> child_at) & 1) == 1) != has { count += 1 }
        }
      }
    }

    if is_possible { fewest = min(fewest, count) }
  }

  fewest
}

test "the count matches a search of every history" (shape: Shape, marks: [Mark; 5]) {
  tree = tree_of(shape, 5)
  expect fewest_changes(tree, marks) == fewest_by_trying_all(tree, marks)
}

test "each change is placed on its limb" {
  expect changes(pairs, [:absent, :absent, :present, :present])
    == [Change { limb: :fork(:tip(2), :tip(3)), is_gain: true }]
  expect changes(pairs, [:present, :present, :present, :absent])
    == [Change { limb: :tip(3), is_gain: false }]
}

test "replaying the changes from the root gives what each fossil shows" (
  shape: Shape,
  marks: [Mark; 12],
) {
  tree = tree_of(shape, 12)
  found = changes(tree, marks)
  for fossil, mark in marks {
    var has = cheapest_history(tree, marks).has_trait()
    for change in found {
      if not change.limb.holds(:tip(fossil)) { continue }
      expect change.is_gain != has
      has = change.is_gain
    }

    match mark {
      :present => expect has
      :absent => expect not has
      :missing => expect not found.any(change => change.limb == :tip(fossil))
    }
  }
}
