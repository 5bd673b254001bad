// Lemmas about the limbs of a tree.
part of trees

// Every limb has a fossil, and this names one for a proof to follow.
pub spec fn top_fossil(limb: Tree) -> Int {
  claim appearances(limb, result) > 0
  claim Int.min_value() <= result <= Int.max_value()

  match limb {
    :tip(fossil) => fossil
    :fork(upper, _) => top_fossil(upper)
  }
}

// If no fossil is repeated then no limb is, so a limb names just one place in the tree.
pub proof fn limbs_are_distinct(left: Tree, right: Tree) {
  require has_no_repeats(:fork(left, right))

  claim has_no_repeats(left) and has_no_repeats(right)
  claim not has_limb(left, :fork(left, right)) and not has_limb(right, :fork(left, right))
  claim every limb: Tree { not (has_limb(left, limb) and has_limb(right, limb)) }

  prove every limb: Tree { not (has_limb(left, limb) and has_limb(right, limb)) } by {
    prove appearances(:fork(left, right), top_fossil(limb)) <= 1
  }
}

pub proof fn has_the_limbs_of_its_limbs(tree: Tree, limb: Tree, twig: Tree) {
  claim if has_limb(tree, limb) and has_limb(limb, twig) { has_limb(tree, twig) }

  if tree is :fork(left, right) {
    has_the_limbs_of_its_limbs(left, limb, twig)
    has_the_limbs_of_its_limbs(right, limb, twig)
  }
}

pub proof fn has_the_tips_of_its_fossils(tree: Tree, fossil: Int) {
  require Int.min_value() <= fossil <= Int.max_value()

  claim has_limb(tree, :tip(fossil)) == (appearances(tree, fossil) > 0)

  if tree is :fork(left, right) {
    has_the_tips_of_its_fossils(left, fossil)
    has_the_tips_of_its_fossils(right, fossil)
  }
}
