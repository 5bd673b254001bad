// Family trees. Each tip is a fossil, known by its position in the drawer. A limb is any part of a
// tree from one tip or fork outward, and is itself a Tree.

pub type Tree = tip(Int) | fork(Tree, Tree)

// How many times the fossil appears in the tree.
pub spec fn appearances(tree: Tree, fossil: Int) -> Int {
  claim result >= 0

  match tree {
    :tip(own) => if own == fossil { 1 } else { 0 }
    :fork(left, right) => appearances(left, fossil) + appearances(right, fossil)
  }
}

// The drawer is in order of age, so this is the lowest position.
pub fn Tree.oldest_fossil(self) -> Int {
  match self {
    :tip(fossil) => fossil
    :fork(left, right) => min(left.oldest_fossil(), right.oldest_fossil())
  }
}

// Puts the older side first, so that two trees with the same relationships are equal.
pub fn joined(take a: Tree, take b: Tree) -> Tree {
  claim every fossil: Int {
    appearances(result, fossil) == appearances(old a, fossil) + appearances(old b, fossil)
  }

  if a.oldest_fossil() <= b.oldest_fossil() { :fork(a, b) } else { :fork(b, a) }
}

pub fn Tree.fossils(self) -> List<Int> {
  match self {
    :tip(fossil) => [fossil]
    :fork(left, right) => left.fossils() + right.fossils()
  }
}

// Every limb, including the whole tree, in the order that they're drawn from top to bottom.
pub fn Tree.limbs(self) -> List<Tree> {
  :fork(left, right) = self else return [self]
  left.limbs() + [self] + right.limbs()
}

pub fn Tree.holds(self, limb: Tree) -> Bool {
  self == limb or (self is :fork(left, right) and (left.holds(limb) or right.holds(limb)))
}
