// Family trees. Each tip is a fossil, known by its position in the drawer. A limb is any part of a
// tree from one tip or fork outward, and is itself a Tree.
part proofs/trees

pub type Tree = tip(Int) | fork(Tree, Tree)

// How many times the fossil appears in the tree.
pub spec fn appearances(tree: Tree, fossil: Int) -> Int {
  claim result >= 0

  match tree {
    :tip(own) => if own == fossil { 1 } else { 0 }
    :fork(left, right) => appearances(left, fossil) + appearances(right, fossil)
  }
}

pub spec fn has_no_repeats(tree: Tree) -> Bool {
  every fossil: Int { appearances(tree, fossil) <= 1 }
}

// The tree has no fossil twice, and none that a drawer of this size lacks.
pub spec fn fits_drawer(tree: Tree, size: Int) -> Bool {
  every fossil: Int {
    appearances(tree, fossil) <= if 0 <= fossil < size { 1 } else { 0 }
  }
}

pub spec fn tip_count(tree: Tree) -> Int {
  claim result >= 1

  if tree is :fork(left, right) { tip_count(left) + tip_count(right) } else { 1 }
}

// The limb is the tree itself, or is somewhere in it, whole.
pub spec fn has_limb(tree: Tree, limb: Tree) -> Bool {
  claim if result { tip_count(limb) <= tip_count(tree) }
  claim if result {
    every fossil: Int { appearances(limb, fossil) <= appearances(tree, fossil) }
  }

  tree == limb or (tree is :fork(left, right) and (has_limb(left, limb) or has_limb(right, limb)))
}

// The two limbs are the two sides of the fork, in either order.
pub spec fn is_fork_of(fork: Tree, a: Tree, b: Tree) -> Bool {
  fork == :fork(a, b) or fork == :fork(b, a)
}

// Both limbs are in the tree, whole, and each is the other's closest relative.
pub spec fn has_sisters(tree: Tree, a: Tree, b: Tree) -> Bool {
  has_limb(tree, :fork(a, b)) or has_limb(tree, :fork(b, a))
}

// Each fork of one tree is a fork of the other, with just the same two sides, in either order.
pub spec fn differs_only_in_order(a: Tree, b: Tree) -> Bool {
  :fork(a_left, a_right) = a else return a == b
  :fork(b_left, b_right) = b else return false
  (differs_only_in_order(a_left, b_left) and differs_only_in_order(a_right, b_right))
    or (differs_only_in_order(a_left, b_right) and differs_only_in_order(a_right, b_left))
}

// One statement about kinship: fossils `a` and `b` are on a limb that `outsider` isn't on. A tree
// is settled by which of these are true. With an outsider that's no fossil, it says that they're
// joined.
pub data Kinship { a: Int, b: Int, outsider: Int }

pub spec fn shows_kinship(tree: Tree, kinship: Kinship) -> Bool {
  claim if result { appearances(tree, kinship.a) > 0 }

  (appearances(tree, kinship.a) > 0
      and appearances(tree, kinship.b) > 0
      and appearances(tree, kinship.outsider) == 0)
    or (tree is :fork(left, right)
      and (shows_kinship(left, kinship) or shows_kinship(right, kinship)))
}

// None of the three fossils is on the limb.
pub spec fn is_clear_of(kinship: Kinship, limb: Tree) -> Bool {
  appearances(limb, kinship.a) == 0
    and appearances(limb, kinship.b) == 0
    and appearances(limb, kinship.outsider) == 0
}

// The drawer is in order of age, so this is the lowest position.
pub fn Tree.oldest_fossil(self) -> Int {
  claim appearances(self, result) > 0
  claim every fossil: Int {
    if appearances(self, fossil) > 0 { result <= fossil }
  }

  match self {
    :tip(fossil) => fossil
    :fork(left, right) => min(left.oldest_fossil(), right.oldest_fossil())
  }
}

// Puts the older side first, so that two trees with the same relationships are equal.
pub fn joined(take a: Tree, take b: Tree) -> Tree {
  claim is_fork_of(result, old a, old b)
  claim every fossil: Int {
    appearances(result, fossil) == appearances(old a, fossil) + appearances(old b, fossil)
  }

  if a.oldest_fossil() <= b.oldest_fossil() { :fork(a, b) } else { :fork(b, a) }
}

// The same tree, with the older side of every fork first.
pub fn Tree.oldest_first(self) -> Tree {
  claim differs_only_in_order(result, self)
  claim every fossil: Int { appearances(result, fossil) == appearances(self, fossil) }

  if self is :fork(left, right) { joined(left.oldest_first(), right.oldest_first()) } else { self }
}

pub fn Tree.fossils(self) -> List<Int> {
  match self {
    :tip(fossil) => [fossil]
    :fork(left, right) => left.fossils() + right.fossils()
  }
}

// Every limb, including the whole tree, in the order that they're drawn from top to bottom.
pub fn Tree.limbs(self) -> List<Tree> {
  claim every limb: Tree { result.has(limb) == has_limb(self, limb) }

  :fork(left, right) = self else return [self]
  left.limbs() + [self] + right.limbs()
}

pub fn Tree.holds(self, limb: Tree) -> Bool {
  claim result == has_limb(self, limb)

  self == limb or (self is :fork(left, right) and (left.holds(limb) or right.holds(limb)))
}

// The limb, whole, is one side of the first fork.
pub fn Tree.branches_first(self, limb: Tree) -> Bool {
  claim result == any rest: Tree { is_fork_of(self, limb, rest) }

  self is :fork(left, right) and (left == limb or right == limb)
}

// What's left when the limb is cut off, which is none if the limb is the whole tree.
pub fn Tree.without(self, limb: Tree) -> Tree? {
  claim (result is none) == (self == limb)
  claim every kinship: Kinship {
    if is_clear_of(kinship, limb) {
      shows_kinship(self, kinship) == (result is some(rest) and shows_kinship(rest, kinship))
    }
  }

  claim every fossil: Int {
    appearances(self, fossil) - appearances(limb, fossil)
      == if result is some(rest) { appearances(rest, fossil) } else { 0 }
  }

  if self == limb { return none }
  :fork(left, right) = self else panic("the tree holds the limb")
  if left.holds(limb) {
    if left.without(limb) is some(rest) { joined(rest, right) } else { right }
  } else {
    if right.without(limb) is some(rest) { joined(left, rest) } else { left }
  }
}

// Adds a fork above `sister`, with the new limb on its other side.
pub fn Tree.with_graft(self, take limb: Tree, sister: Tree) -> Tree {
  claim has_sisters(result, old limb, sister)
  claim if self == sister { is_fork_of(result, old limb, sister) }
  claim every kinship: Kinship {
    if is_clear_of(kinship, old limb) {
      shows_kinship(result, kinship) == shows_kinship(self, kinship)
    }
  }

  claim every fossil: Int {
    appearances(result, fossil) == appearances(self, fossil) + appearances(old limb, fossil)
  }

  if self == sister { return joined(self, limb) }
  :fork(left, right) = self else panic("the tree holds the sister")
  if left.holds(sister) {
    joined(left.with_graft(limb, sister), right)
  } else {
    joined(left, right.with_graft(limb, sister))
  }
}
