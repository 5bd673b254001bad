// The fewest changes of one trait that a tree requires, by Sankoff's method.
part proofs/parsimony

import ./trees { Tree, appearances, has_limb, has_no_repeats }

// What a fossil shows of one trait. `missing` means that the part wasn't preserved.
pub type Mark = present | absent | missing

// One possible past for a trait: whether the creature at each tip and each fork had it.
pub type History = tip(Bool) | fork(Bool, History, History)

pub fn History.has_trait(self) -> Bool {
  match self {
    :tip(has) => has
    :fork(has, _, _) => has
  }
}

// A missing trait contradicts nothing.
pub spec fn contradicts(marks: [Mark], fossil: Int, has: Bool) -> Bool {
  marks.get(fossil) == some(if has { Mark.absent } else { Mark.present })
}

// The history has the tree's shape and contradicts no fossil.
pub spec fn explains(history: History, tree: Tree, marks: [Mark]) -> Bool {
  match tree {
    :tip(fossil) => history is :tip(has) and not contradicts(marks, fossil, has)
    :fork(left, right) => history is :fork(_, left_past, right_past)
      and explains(left_past, left, marks)
      and explains(right_past, right, marks)
  }
}

// How many creatures differ from their parent, if the first one's parent had `inherited`.
pub spec fn changes_below(history: History, inherited: Bool) -> Int {
  claim result >= 0

  own = if history.has_trait() == inherited { 0 } else { 1 }
  match history {
    :tip(_) => own
    :fork(has, left, right) => own + changes_below(left, has) + changes_below(right, has)
  }
}

// The root has no parent, so whatever it has is free.
pub spec fn change_count(history: History) -> Int { changes_below(history, history.has_trait()) }

// The fewest changes on a limb and its stem, if its parent had `inherited`.
spec fn least_below(tree: Tree, marks: [Mark], inherited: Bool) -> Int {
  claim result >= 0
  claim every past: History {
    if explains(past, tree, marks) { result <= changes_below(past, inherited) }
  }

  match tree {
    :tip(fossil) => if contradicts(marks, fossil, inherited) { 1 } else { 0 }
    :fork(left, right) => min(
      least_below(left, marks, inherited) + least_below(right, marks, inherited),
      1 + least_below(left, marks, not inherited) + least_below(right, marks, not inherited),
    )
  }
}

// What `fewest_changes` returns, for other modules' claims.
pub spec fn minimum(tree: Tree, marks: [Mark]) -> Int {
  min(least_below(tree, marks, false), least_below(tree, marks, true))
}

data Costs { from_absent: Int, from_present: Int }

fn Costs.from(self, inherited: Bool) -> Int {
  if inherited { @from_present } else { @from_absent }
}

fn costs(tree: Tree, marks: [Mark]) -> Costs {
  claim result.from_absent == least_below(tree, marks, false)
  claim result.from_present == least_below(tree, marks, true)

  match tree {
    :tip(fossil) => match marks[fossil] {
      :present => Costs { from_absent: 1, from_present: 0 }
      :absent => Costs { from_absent: 0, from_present: 1 }
      :missing => Costs { from_absent: 0, from_present: 0 }
    }
    :fork(left, right) => {
      a = costs(left, marks)
      b = costs(right, marks)
      lacking = a.from_absent + b.from_absent
      having = a.from_present + b.from_present
      Costs { from_absent: min(lacking, having + 1), from_present: min(having, lacking + 1) }
    }
  }
}

// On a tie a creature keeps what it inherited, so each change comes as late as it can.
fn cheapest_below(tree: Tree, marks: [Mark], inherited: Bool) -> History {
  claim explains(result, tree, marks)
  claim changes_below(result, inherited) == least_below(tree, marks, inherited)

  match tree {
    :tip(fossil) => match marks[fossil] {
      :present => :tip(true)
      :absent => :tip(false)
      :missing => :tip(inherited)
    }
    :fork(left, right) => {
      a = costs(left, marks)
      b = costs(right, marks)
      keeping = a.from(inherited) + b.from(inherited)
      switching = 1 + a.from(not inherited) + b.from(not inherited)
      has = if keeping <= switching { inherited } else { not inherited }
      :fork(has, cheapest_below(left, marks, has), cheapest_below(right, marks, has))
    }
  }
}

// On a tie the root lacks the trait, so that the story is one of gains.
pub fn cheapest_history(tree: Tree, marks: [Mark]) -> History {
  claim explains(result, tree, marks)
  claim change_count(result) == minimum(tree, marks)

  whole = costs(tree, marks)
  cheapest_below(tree, marks, whole.from_present < whole.from_absent)
}

// No history needs fewer changes than this, and `cheapest_history` needs just this many.
pub fn fewest_changes(tree: Tree, marks: [Mark]) -> Int {
  claim every past: History {
    if explains(past, tree, marks) { result <= change_count(past) }
  }

  claim result == minimum(tree, marks)

  whole = costs(tree, marks)
  min(whole.from_absent, whole.from_present)
}

// The trait is gained or lost on the stem that leads to `limb`.
pub data Change { limb: Tree, is_gain: Bool }

// Reads the changes as a player would, from a parent that had `inherited` out to each tip. Nothing
// gains what it had already or loses what it lacked, and no fossil is contradicted.
pub spec fn leads_to_fossils(
  changes: [Change],
  limb: Tree,
  marks: [Mark],
  inherited: Bool,
) -> Bool {
  is_gained = changes.has(Change { limb, is_gain: true })
  is_lost = changes.has(Change { limb, is_gain: false })
  if (is_gained and inherited) or (is_lost and not inherited) { return false }

  has = is_gained or (inherited and not is_lost)
  match limb {
    :tip(fossil) => not contradicts(marks, fossil, has)
    :fork(left, right) =>
      leads_to_fossils(changes, left, marks, has) and leads_to_fossils(changes, right, marks, has)
  }
}

// The first ancestor may have had the trait or not.
pub spec fn changes_explain(changes: [Change], tree: Tree, marks: [Mark]) -> Bool {
  leads_to_fossils(changes, tree, marks, false) or leads_to_fossils(changes, tree, marks, true)
}

fn changes_along(tree: Tree, history: History, inherited: Bool) -> List<Change> {
  claim result.size == changes_below(history, inherited)
  claim result == listed(tree, history, inherited)

  has = history.has_trait()
  own: List<Change> = if has == inherited { [] } else { [Change { limb: tree, is_gain: has }] }
  :fork(_, left_past, right_past) = history else return own
  :fork(left, right) = tree else panic("a history has its tree's shape")
  own + changes_along(left, left_past, has) + changes_along(right, right_past, has)
}

// Where the changes of the cheapest history happen, with each ancestor before its descendants.
pub fn changes(tree: Tree, marks: [Mark]) -> List<Change> {
  claim result.size == minimum(tree, marks)
  claim every change in result { has_limb(tree, change.limb) }
  claim if has_no_repeats(tree) { changes_explain(result, tree, marks) }

  history = cheapest_history(tree, marks)
  proof if has_no_repeats(tree) {
    listing_leads_to_fossils(tree, history, marks, history.has_trait())
  }

  changes_along(tree, history, history.has_trait())
}

// If no fossil is seen to lack a trait, it costs nothing, however many fossils it's missing from.
pub proof fn missing_is_not_absent(tree: Tree, marks: [Mark]) {
  require not marks.has(:absent)

  claim if fewest_changes(tree, marks) returns count { count == 0 }

  everyone_may_have_it(tree, marks)
}

// Nor does a missing trait ever cost more than it would have if it had been preserved, either way.
pub proof fn a_missing_trait_never_adds_a_change(tree: Tree, preserved: [Mark], damaged: [Mark]) {
  require damaged.size == preserved.size
  require every fossil, mark in damaged { mark == :missing or mark == preserved[fossil] }

  claim minimum(tree, damaged) <= minimum(tree, preserved)

  missing_traits_cost_nothing_below(tree, preserved, damaged)
}

proof fn missing_traits_cost_nothing_below(tree: Tree, preserved: [Mark], damaged: [Mark]) {
  require damaged.size == preserved.size
  require every fossil, mark in damaged { mark == :missing or mark == preserved[fossil] }

  claim every has: Bool {
    least_below(tree, damaged, has) <= least_below(tree, preserved, has)
  }

  if tree is :fork(left, right) {
    missing_traits_cost_nothing_below(left, preserved, damaged)
    missing_traits_cost_nothing_below(right, preserved, damaged)
  }
}

proof fn everyone_may_have_it(tree: Tree, marks: [Mark]) {
  require not marks.has(:absent)

  claim least_below(tree, marks, true) == 0

  if tree is :fork(left, right) {
    everyone_may_have_it(left, marks)
    everyone_may_have_it(right, marks)
  }
}

// A trait that never changes in one tree never changes in another that's made of its fossils.
pub proof fn unchanging_in_any_part(whole: Tree, part: Tree, marks: [Mark]) {
  require every fossil: Int { appearances(part, fossil) <= appearances(whole, fossil) }

  claim minimum(whole, marks) >= 0
  claim if minimum(whole, marks) == 0 { minimum(part, marks) == 0 }

  // The whole is free only if all its fossils can lack the trait, or all can have it.
  free_if_all_agree(whole, marks, false)
  free_if_all_agree(whole, marks, true)  // Either way, the same goes for the part.
}

proof fn free_if_all_agree(tree: Tree, marks: [Mark], has: Bool) {
  claim (least_below(tree, marks, has) == 0) == every fossil: Int {
    if appearances(tree, fossil) > 0 { not contradicts(marks, fossil, has) }
  }

  match tree {
    :tip(fossil) => prove appearances(tree, fossil) > 0
    :fork(left, right) => {
      free_if_all_agree(left, marks, has)
      free_if_all_agree(right, marks, has)
    }
  }
}
