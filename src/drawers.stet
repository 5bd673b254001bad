// A drawer of fossils, and what a player's trees cost for their traits.
import ./benches { appearances_in, has_limb_in }
import ./parsimony { Change, Mark, changes_explain, minimum }
import ./trees { Tree }

// The code heads the trait's column. Traits of birds arise on the line that leads to the sparrow.
pub table Trait | code: Str | title: Str     | is_of_birds: Bool {
  feathers      | "fe"      | "feathers"     | true
  small_body    | "sm"      | "small body"   | true
  beak          | "be"      | "beak"         | true
  wishbone      | "wi"      | "wishbone"     | true
  hollow_bones  | "ho"      | "hollow bones" | true
  long_arms     | "lo"      | "long arms"    | true
  short_tail    | "sh"      | "short tail"   | true
  big_eyes      | "bi"      | "big eyes"     | true
  perching_toe  | "pe"      | "perching toe" | true
  keeled_chest  | "ke"      | "keeled chest" | true
  fused_hand    | "fu"      | "fused hand"   | true
  voice_box     | "vo"      | "voice box"    | true
  crest         | "cr"      | "crest"        | false
  armor         | "ar"      | "armor"        | false
  sail          | "sa"      | "sail"         | false
  sickle_claw   | "si"      | "sickle claw"  | false
  nose_horn     | "no"      | "nose horn"    | false
  tail_club     | "ta"      | "tail club"    | false
  frill         | "fr"      | "frill"        | false
  tusks         | "tu"      | "tusks"        | false
  webbed_feet   | "we"      | "webbed feet"  | false
}

// The age is in millions of years.
pub data Fossil { name: Text, age: Int }

// One trait, with a mark for each fossil.
pub data Column { kind: Trait, marks: List<Mark> }

// The fossils are in order, from the oldest to the youngest.
pub data Drawer { fossils: List<Fossil>, columns: List<Column> }

// A limb is as old as its oldest fossil.
pub spec fn limb_age(drawer: Drawer, limb: Tree) -> Int {
  match limb {
    :tip(fossil) => drawer.fossils.get(fossil)?.age else 0
    :fork(left, right) => max(limb_age(drawer, left), limb_age(drawer, right))
  }
}

pub fn Drawer.age_of(self, limb: Tree) -> Int {
  claim result == limb_age(self, limb)

  match limb {
    :tip(fossil) => @fossils[fossil].age
    :fork(left, right) => max(@age_of(left), @age_of(right))
  }
}

pub spec fn column_minimum(column: Column, pieces: [Tree]) -> Int {
  pieces.sum(piece => minimum(piece, column.marks))
}

pub spec fn drawer_minimum(drawer: Drawer, pieces: [Tree]) -> Int {
  drawer.columns.sum(column => column_minimum(column, pieces))
}

// Where this trait changes in the trees.
pub fn Column.changes(self, pieces: [Tree]) -> List<Change> {
  proved require every fossil: Int { appearances_in(pieces, fossil) <= 1 }

  claim result.size == column_minimum(self, pieces)

  // Each change is on a limb of the trees, and together they explain the fossils in every tree.
  claim every change in result { has_limb_in(pieces, change.limb) }
  claim every piece in pieces { changes_explain(result, piece, @marks) }

  var found = List<Change>()
  for at, piece in pieces {
    invariant every change in found { has_limb_in(pieces[..at], change.limb) }

    // The trees share no limb, so one's changes never spoil the story of another.
    invariant every earlier in pieces[..at] { changes_explain(found, earlier, @marks) }

    own = parsimony.changes(piece, @marks)
    proof benches.pieces_are_distinct(pieces, at)
    proof parsimony.explain_with_others(own, found, [], piece, @marks)
    prove every earlier in pieces[..at] { changes_explain(found + own, earlier, @marks) } by {
      parsimony.explain_with_others(found, [], own, earlier, @marks)
    }

    found.append(own)
  }

  found
}

// Traits change independently, so the fewest changes in all is the sum of each one's fewest.
pub fn Drawer.score(self, pieces: [Tree]) -> Int {
  claim result == drawer_minimum(self, pieces)

  var total = 0
  for column in @columns {
    for piece in pieces { total += parsimony.fewest_changes(piece, column.marks) }
  }

  total
}
