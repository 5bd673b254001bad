// Lemmas about the pieces on a bench.
part of benches

proof fn holds_the_fossils_of_its_limbs(pieces: [Tree], limb: Tree, fossil: Int) {
  // `has_limb` only speaks of 64-bit fossils, and without this the prover needs a long search.
  require Int.min_value() <= fossil <= Int.max_value()

  claim if has_limb_in(pieces, limb) { appearances(limb, fossil) <= appearances_in(pieces, fossil) }
}

// If no fossil is repeated, a piece has no limb in common with those before it.
pub proof fn pieces_are_distinct(pieces: [Tree], at: Int) {
  require 0 <= at < pieces.size and every fossil: Int { appearances_in(pieces, fossil) <= 1 }

  claim trees.has_no_repeats(pieces[at])
  claim every limb: Tree {
    not (has_limb(pieces[at], limb) and has_limb_in(pieces[..at], limb))
  }

  prove every fossil: Int {
    appearances_in(pieces[..at], fossil) + appearances(pieces[at], fossil)
      <= appearances_in(pieces, fossil)
  }

  prove every limb: Tree {
    not (has_limb(pieces[at], limb) and has_limb_in(pieces[..at], limb))
  } by {
    prove appearances_in(pieces, trees.top_fossil(limb)) <= 1
    holds_the_fossils_of_its_limbs(pieces[..at], limb, trees.top_fossil(limb))
  }
}

proof fn a_limb_is_in_one_piece(pieces: [Tree], limb: Tree) {
  require every fossil: Int { appearances_in(pieces, fossil) <= 1 }

  claim every i, first in pieces {
    every j, second in pieces {
      if has_limb(first, limb) and has_limb(second, limb) { i == j }
    }
  }

  prove every at in 0..pieces.size {
    not (has_limb(pieces[at], limb) and has_limb_in(pieces[..at], limb))
  } by {
    pieces_are_distinct(pieces, at)
  }
}
