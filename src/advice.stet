// Chooses the move that `time` suggests.
import ./benches { Bench, has_limb_in }
import ./drawers { drawer_minimum }
import ./games { Game }
import ./ghosts { exact_ghost_time, ghost_time }
import ./trees { Tree }

// `saving` is the ghost time that the move saves, and `score` is the score after it.
pub data Regraft { limb: Tree, target: Tree, saving: Int, score: Int }

// A greater saving is better, and then a lower score.
fn Regraft.rank(self) -> (Int, Int) { (@saving, -@score) }

pub type Advice = root(saving: Int) | move(Regraft) | stay

// The fossil to root on. The drawer is in order of age.
pub const oldest: Tree = :tip(0)

// The fossils are in one tree, and the oldest of them doesn't branch off first.
pub fn may_run_backwards(game: Game) -> Bool {
  game.bench.whole_tree() is some(tree) and not tree.branches_first(oldest)
}

spec fn time_saved(game: Game, next: Bench) -> Int {
  exact_ghost_time(game.puzzle.drawer, game.bench) - exact_ghost_time(game.puzzle.drawer, next)
}

spec fn adds_no_change(game: Game, next: Bench) -> Bool {
  drawer_minimum(game.puzzle.drawer, next.pieces)
    <= drawer_minimum(game.puzzle.drawer, game.bench.pieces)
}

spec fn is_as_promised(game: Game, regraft: Regraft) -> Bool {
  game.bench.regraft(regraft.limb, regraft.target) returns next
    and time_saved(game, next) == regraft.saving
    and regraft.saving > 0
    and adds_no_change(game, next)
}

// The move is refused, or adds a change, or saves no more than this.
spec fn saves_at_most(game: Game, limb: Tree, target: Tree, most: Int) -> Bool {
  if game.bench.regraft(limb, target) returns next and adds_no_change(game, next) {
    time_saved(game, next) <= most
  } else {
    true
  }
}

spec fn no_move_saves_more(game: Game, most: Int) -> Bool {
  every limb: Tree {
    every target: Tree {
      if has_limb_in(game.bench.pieces, limb) and has_limb_in(game.bench.pieces, target) {
        saves_at_most(game, limb, target, most)
      }
    }
  }
}

// There's no advice until the fossils are in one tree.
pub fn choose(game: Game) -> Advice? {
  claim (result is none) == (game.bench.pieces.size != 1)
  claim (result is some(:root(_))) == may_run_backwards(game)

  // The move that it names is accepted, saves just what it says, and doesn't raise the score.
  claim if result is some(:root(saving)) {
    game.bench.root(oldest) returns next
      and time_saved(game, next) == saving
      and adds_no_change(game, next)
  }

  claim if result is some(:move(best)) { is_as_promised(game, best) }

  // Once the oldest fossil branches off first, no move that adds no change saves more.
  claim if result is some(:move(best)) { no_move_saves_more(game, best.saving) }
  claim if result is some(:stay) { no_move_saves_more(game, 0) }

  if game.bench.whole_tree() is none { return none }
  if not may_run_backwards(game) {
    return if best_regraft(game) is some(best) { :move(best) } else { :stay }
  }

  rooted = game.bench.root(oldest) catch _ { panic("it's attached, and doesn't branch off first") }
  :root(ghost_time(game.puzzle.drawer, game.bench) - ghost_time(game.puzzle.drawer, rooted))
}

// It's none unless the move is accepted, saves time and doesn't raise the score.
fn helpful_regraft(game: Game, limb: Tree, target: Tree) -> Regraft? {
  claim if result is some(regraft) { is_as_promised(game, regraft) }
  claim saves_at_most(game, limb, target, result?.saving else 0)

  drawer = game.puzzle.drawer
  next = game.bench.regraft(limb, target) catch _ { return none }
  score = drawer.score(next.pieces)
  if score > game.score() { return none }
  saving = ghost_time(drawer, game.bench) - ghost_time(drawer, next)
  if saving > 0 { Regraft { limb, target, saving, score } } else { none }
}

// The limbs are tried from the top of the drawing down, and the first of several equals is kept.
fn best_regraft(game: Game) -> Regraft? {
  claim if result is some(best) { is_as_promised(game, best) }
  claim no_move_saves_more(game, result?.saving else 0)

  limbs = game.bench.limbs()
  var best: Regraft? = none
  for row, limb in limbs {
    invariant if best is some(kept) { is_as_promised(game, kept) }
    invariant every x in limbs[..row] {
      every y in limbs { saves_at_most(game, x, y, best?.saving else 0) }
    }

    spec before = best?.saving else 0
    for at, target in limbs {
      invariant before <= (best?.saving else 0)
      invariant every y in limbs[..at] { saves_at_most(game, limb, y, best?.saving else 0) }

      found = helpful_regraft(game, limb, target) else continue
      if best is some(kept) and kept.rank() >= found.rank() { continue }
      best = found
    }
  }

  best
}
