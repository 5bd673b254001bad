// Why the list of changes explains the fossils. A change is looked up by its limb, so the proof
// rests on no limb being in two places.
part of parsimony

// Changes in other trees make no difference to this one.
pub proof fn explain_with_others(
  own: [Change],
  before: [Change],
  after: [Change],
  tree: Tree,
  marks: [Mark],
) {
  require every change in before { not has_limb(tree, change.limb) }
  require every change in after { not has_limb(tree, change.limb) }

  claim changes_explain(before + own + after, tree, marks) == changes_explain(own, tree, marks)

  // That holds whether the first ancestor lacked the trait or had it.
  other_limbs_are_ignored(own, before + own + after, tree, marks, false)
  other_limbs_are_ignored(own, before + own + after, tree, marks, true)
}

proof fn other_limbs_are_ignored(
  own: [Change],
  all: [Change],
  limb: Tree,
  marks: [Mark],
  inherited: Bool,
) {
  require every change: Change {
    if has_limb(limb, change.limb) { all.has(change) == own.has(change) }
  }

  claim leads_to_fossils(all, limb, marks, inherited)
    == leads_to_fossils(own, limb, marks, inherited)

  if limb is :fork(left, right) {
    other_limbs_are_ignored(own, all, left, marks, true)
    other_limbs_are_ignored(own, all, left, marks, false)
    other_limbs_are_ignored(own, all, right, marks, true)
    other_limbs_are_ignored(own, all, right, marks, false)
  }
}

// What `changes_along` returns.
spec fn listed(tree: Tree, history: History, inherited: Bool) -> [Change] {
  claim every change in result { has_limb(tree, change.limb) }

  has = history.has_trait()
  own: [Change] = if has == inherited { [] } else { [Change { limb: tree, is_gain: has }] }
  :fork(_, left_past, right_past) = history else return own
  :fork(left, right) = tree else return own
  own + listed(left, left_past, has) + listed(right, right_past, has)
}

proof fn listing_leads_to_fossils(tree: Tree, history: History, marks: [Mark], inherited: Bool) {
  require has_no_repeats(tree) and explains(history, tree, marks)

  claim leads_to_fossils(listed(tree, history, inherited), tree, marks, inherited)

  if tree is :fork(left, right) and history is :fork(has, left_past, right_past) {
    all = listed(tree, history, inherited)
    trees.limbs_are_distinct(left, right)
    listing_leads_to_fossils(left, left_past, marks, has)
    listing_leads_to_fossils(right, right_past, marks, has)
    prove not all.has(Change { limb: tree, is_gain: inherited })
    prove all.has(Change { limb: tree, is_gain: not inherited }) == (has != inherited)
    other_limbs_are_ignored(listed(left, left_past, has), all, left, marks, has)
    other_limbs_are_ignored(listed(right, right_past, has), all, right, marks, has)
  }
}

pub proof fn explain_each_limb(changes: [Change], tree: Tree, limb: Tree, marks: [Mark]) {
  claim if changes_explain(changes, tree, marks) and has_limb(tree, limb) {
    changes_explain(changes, limb, marks)
  }

  if tree is :fork(left, right) {
    explain_each_limb(changes, left, limb, marks)
    explain_each_limb(changes, right, limb, marks)
  }
}
