// The workbench, where the fossils lie in one or more separate trees. Each move returns a new
// Bench, so a refused move changes nothing.
part proofs/benches

import ./roots
import ./trees { Kinship, Tree, appearances, has_limb, has_sisters, is_clear_of, is_fork_of }

pub type Bench { pub readonly fossil_count: Int, pub readonly pieces: List<Tree> }
  // Every fossil appears once, and nothing else appears.
  claim every fossil: Int {
    appearances_in(@pieces, fossil) == if 0 <= fossil < @fossil_count { 1 } else { 0 }
  }

pub spec fn appearances_in(pieces: [Tree], fossil: Int) -> Int {
  claim result >= 0
  claim every piece in pieces { appearances(piece, fossil) <= result }

  pieces.sum(piece => appearances(piece, fossil))
}

pub spec fn has_limb_in(pieces: [Tree], limb: Tree) -> Bool {
  any piece in pieces { has_limb(piece, limb) }
}

pub spec fn has_sisters_in(pieces: [Tree], a: Tree, b: Tree) -> Bool {
  any piece in pieces { has_sisters(piece, a, b) }
}

// The limb's closest relative is the target, or the rest of the target if it was a part of that.
pub spec fn is_beside(pieces: [Tree], limb: Tree, target: Tree) -> Bool {
  if not has_limb(target, limb) { return has_sisters_in(pieces, limb, target) }
  any rest: Tree {
    has_sisters_in(pieces, limb, rest) and every fossil: Int {
      appearances(rest, fossil) == appearances(target, fossil) - appearances(limb, fossil)
    }
  }
}

pub spec fn shows_kinship_in(pieces: [Tree], kinship: Kinship) -> Bool {
  any piece in pieces { trees.shows_kinship(piece, kinship) }
}

// The fossils that aren't on the limb are related to one another just as they were.
pub spec fn differs_only_in(after: [Tree], before: [Tree], limb: Tree) -> Bool {
  every kinship: Kinship {
    if is_clear_of(kinship, limb) {
      shows_kinship_in(after, kinship) == shows_kinship_in(before, kinship)
    }
  }
}

// The tree is one of the pieces, fork for fork, and every other piece is a loose fossil.
pub spec fn has_only_tree(pieces: [Tree], tree: Tree) -> Bool {
  (any piece in pieces { trees.differs_only_in_order(piece, tree) })
    and every piece in pieces { piece is :tip(_) or trees.differs_only_in_order(piece, tree) }
}

pub type Refusal =
  | already_built
  | already_joined
  | already_loose
  | already_rooted
  | already_there
  | onto_itself

// Each fossil starts out by itself.
pub fn Bench.new(fossil_count: Size) -> Bench {
  claim result.fossil_count == fossil_count
  claim result.pieces.size == fossil_count
  claim every fossil, piece in result.pieces { piece == :tip(fossil) }

  var pieces = List<Tree>()
  for next in 0..fossil_count { pieces.push(:tip(next)) }

  Bench { fossil_count, pieces }
}

// The family tree, once all of the fossils are in one.
pub fn Bench.whole_tree(self) -> Tree? {
  claim (result is not none) == (@pieces.size == 1)
  claim if result is some(tree) {
    every fossil: Int {
      appearances(tree, fossil) == if 0 <= fossil < @fossil_count { 1 } else { 0 }
    }
  }

  if @pieces.size == 1 { @pieces[0] } else { none }
}

pub fn Bench.limbs(self) -> List<Tree> {
  claim every limb: Tree { result.has(limb) == has_limb_in(@pieces, limb) }

  @pieces.flat_map(piece => piece.limbs())
}

fn position_of(pieces: [Tree], limb: Tree) -> Int {
  pieces.find_where(piece => piece.holds(limb)) else panic("the limb is on the bench")
}

// Keeps the pieces in order of age, so that two benches with the same trees are equal.
fn add_piece(edit pieces: List<Tree>, piece: Tree) {
  claim pieces.has(piece) and every other in old pieces { pieces.has(other) }
  claim every other in pieces { other == piece or (old pieces).has(other) }
  claim every kinship: Kinship {
    shows_kinship_in(pieces, kinship)
      == (shows_kinship_in(old pieces, kinship) or trees.shows_kinship(piece, kinship))
  }

  claim every fossil: Int {
    appearances_in(pieces, fossil)
      == appearances_in(old pieces, fossil) + appearances(piece, fossil)
  }

  pieces.insert(pieces.count(other => other.oldest_fossil() < piece.oldest_fossil()), piece)
}

fn remove_limb(edit pieces: List<Tree>, limb: Tree) {
  claim every piece in old pieces { has_limb(piece, limb) or pieces.has(piece) }
  claim differs_only_in(pieces, old pieces, limb)
  claim every fossil: Int {
    appearances_in(pieces, fossil) == appearances_in(old pieces, fossil) - appearances(limb, fossil)
  }

  piece = pieces.remove(position_of(pieces, limb))
  if piece.without(limb) is some(rest) { add_piece(edit pieces, rest) }
}

// Gives the two trees that hold these limbs a common ancestor.
pub fn Bench.join(self, a: Tree, b: Tree) -> Bench {
  claim if succeeds { result.fossil_count == @fossil_count }

  // It's refused only if there's nothing to join.
  claim fails == any piece in @pieces { has_limb(piece, a) and has_limb(piece, b) }
  claim if fails { fails :already_joined }

  // The two trees become the two sides of a new one.
  claim if succeeds {
    every one in @pieces {
      every other in @pieces {
        if has_limb(one, a) and has_limb(other, b) {
          any piece in result.pieces { is_fork_of(piece, one, other) }
        }
      }
    }
  }

  // Every other tree stays as it is.
  claim if succeeds {
    every piece in @pieces {
      has_limb(piece, a) or has_limb(piece, b) or result.pieces.has(piece)
    }
  }

  proof a_limb_is_in_one_piece(@pieces, a)
  first = @pieces[position_of(@pieces, a)]
  if first.holds(b) { fail Refusal.already_joined }
  second = @pieces[position_of(@pieces, b)]

  // They're separate trees, so regrafting one beside the other can't be refused.
  proof trees.has_the_limbs_of_its_limbs(first, second, b)
  proof a_limb_is_in_one_piece(@pieces, b)
  prove every piece in @pieces { not has_sisters(piece, second, first) }

  @regraft(second, first)
}

// Replaces all the trees with this one. The fossils that it lacks lie loose.
pub fn Bench.build(self, tree: Tree) -> Bench {
  proved require trees.fits_drawer(tree, @fossil_count)

  claim if succeeds { result.fossil_count == @fossil_count }
  claim if succeeds { has_only_tree(result.pieces, tree) and result != self }

  // It's refused only if that's what the bench has already.
  claim if fails { fails :already_built and has_only_tree(@pieces, tree) }

  var pieces: List<Tree> = [tree.oldest_first()]
  for next in 0..@fossil_count {
    invariant has_only_tree(pieces, tree)
    invariant every fossil: Int {
      appearances_in(pieces, fossil)
        == if 0 <= fossil < next { 1 } else { appearances(tree, fossil) }
    }

    proof trees.has_the_tips_of_its_fossils(tree, next)
    if not tree.holds(:tip(next)) { add_piece(edit pieces, :tip(next)) }
  }

  if pieces == @pieces { fail Refusal.already_built }
  Bench { fossil_count: @fossil_count, pieces }
}

// Cuts the limb off, and leaves it on the bench as a tree of its own.
pub fn Bench.cut(self, limb: Tree) -> Bench {
  claim if succeeds { result.fossil_count == @fossil_count }
  claim if @pieces.has(limb) { fails :already_loose } else { succeeds and result.pieces.has(limb) }
  claim if succeeds { differs_only_in(result.pieces, @pieces, limb) }

  if @pieces.has(limb) { fail Refusal.already_loose }
  var pieces = copy @pieces
  remove_limb(edit pieces, limb)
  add_piece(edit pieces, limb)
  Bench { fossil_count: @fossil_count, pieces }
}

// Cuts the limb off, and grafts it back as the closest relative of `target`.
pub fn Bench.regraft(self, limb: Tree, target: Tree) -> Bench {
  claim if succeeds { result.fossil_count == @fossil_count }

  // It's refused only if it's impossible, or if the limb is there already.
  claim (fails :onto_itself) == has_limb(limb, target)
  claim if fails and not has_limb(limb, target) {
    fails :already_there and is_beside(@pieces, limb, target)
  }

  claim if succeeds { is_beside(result.pieces, limb, target) and result != self }
  claim if succeeds { differs_only_in(result.pieces, @pieces, limb) }

  // If the target is a whole tree, the new fork is its root, and trees with neither stay as they
  // are.
  claim if succeeds and @pieces.has(target) and not has_limb(target, limb) {
    (any piece in result.pieces { is_fork_of(piece, limb, target) }) and every piece in @pieces {
      piece == target or has_limb(piece, limb) or result.pieces.has(piece)
    }
  }

  if limb.holds(target) { fail Refusal.onto_itself }

  // If the limb is a part of the target, it goes beside what's left of that.
  sister = if target.holds(limb) {
    target.without(limb) else panic("the target is more than the limb")
  } else {
    target
  }

  var pieces = copy @pieces
  remove_limb(edit pieces, limb)
  proof a_limb_is_in_one_piece(pieces, sister)
  host = pieces.remove(position_of(pieces, sister))
  add_piece(edit pieces, host.with_graft(limb, sister))
  if pieces == @pieces { fail Refusal.already_there }
  Bench { fossil_count: @fossil_count, pieces }
}

// Turns the tree that holds the limb, so that the limb branches off first.
pub fn Bench.root(self, limb: Tree) -> Bench {
  claim if succeeds {
    result.fossil_count == @fossil_count and result.pieces.size == @pieces.size
  }

  // It's refused only if the limb is a whole tree, or branches off first already.
  claim (fails :already_loose) == @pieces.has(limb)
  claim fails == (@pieces.has(limb) or any piece in @pieces { piece.branches_first(limb) })
  claim if fails and not @pieces.has(limb) { fails :already_rooted }

  // The limb's tree is turned, and every other stays as it is.
  claim if succeeds {
    has_limb_in(@pieces, limb) and every at, piece in @pieces {
      if has_limb(piece, limb) {
        result.pieces[at].branches_first(limb)
          and roots.differs_only_in_root(result.pieces[at], piece)
      } else {
        result.pieces[at] == piece
      }
    }
  }

  proof a_limb_is_in_one_piece(@pieces, limb)
  if @pieces.has(limb) { fail Refusal.already_loose }
  at = position_of(@pieces, limb)
  if @pieces[at].branches_first(limb) { fail Refusal.already_rooted }

  // The tree keeps its oldest fossil, and so its place on the bench.
  var pieces = copy @pieces
  pieces[at] = roots.rooted_at(@pieces[at], limb)
  Bench { fossil_count: @fossil_count, pieces }
}
