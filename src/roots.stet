// Turns a tree, like a mobile that's hung from another of its branches.
import ./parsimony { Mark, minimum }
import ./trees { Tree, appearances, has_limb, joined }

// One statement that doesn't depend on the root: a branch parts fossils `a` and `b` from `c` and
// `d`. Apart from its root, a tree is settled by which of these are true.
pub data Split { a: Int, b: Int, c: Int, d: Int }

spec fn has_only_first_pair(limb: Tree, a: Int, b: Int, c: Int, d: Int) -> Bool {
  appearances(limb, a) > 0
    and appearances(limb, b) > 0
    and appearances(limb, c) == 0
    and appearances(limb, d) == 0
}

spec fn shows_split(tree: Tree, split: Split) -> Bool {
  has_only_first_pair(tree, split.a, split.b, split.c, split.d)
    or has_only_first_pair(tree, split.c, split.d, split.a, split.b)
    or (tree is :fork(left, right) and (shows_split(left, split) or shows_split(right, split)))
}

spec fn has_each_once(tree: Tree, split: Split) -> Bool {
  appearances(tree, split.a) == 1
    and appearances(tree, split.b) == 1
    and appearances(tree, split.c) == 1
    and appearances(tree, split.d) == 1
}

// The trees have the same fossils and the same branches, and each trait changes as often in both.
pub spec fn differs_only_in_root(after: Tree, before: Tree) -> Bool {
  (every fossil: Int { appearances(after, fossil) == appearances(before, fossil) })
    and (every split: Split {
      if has_each_once(before, split) { shows_split(after, split) == shows_split(before, split) }
    })
    and every marks: List<Mark> { minimum(after, marks) == minimum(before, marks) }
}

// Turns the tree so that the limb branches off first.
pub fn rooted_at(tree: Tree, limb: Tree) -> Tree {
  claim result.branches_first(limb) and differs_only_in_root(result, tree)

  :fork(left, right) = tree else panic("the tree is more than the limb")
  if left.holds(limb) { turned(left, right, limb) } else { turned(right, left, limb) }
}

// The root is on the branch between `near` and `far`, and slides toward the limb a fork at a time.
fn turned(take near: Tree, take far: Tree, limb: Tree) -> Tree {
  claim result.branches_first(limb)
  claim differs_only_in_root(result, :fork(old near, old far))

  if near == limb { return joined(near, far) }
  :fork(left, right) = take near else panic("the near side holds the limb")
  if left.holds(limb) {
    turned(left, joined(right, far), limb)
  } else {
    turned(right, joined(left, far), limb)
  }
}
