// Chooses the move that `time` suggests.
import ./games { Game }
import ./ghosts { ghost_time }
import ./trees { Tree }

// `saving` is the ghost time that the move saves, and `score` is the score after it.
pub data Regraft { limb: Tree, target: Tree, saving: Int, score: Int }

pub type Advice = root(saving: Int) | move(Regraft) | stay

// The drawer is in order of age.
const oldest: Tree = :tip(0)

// The fossils are in one tree, and the oldest of them doesn't branch off first.
pub fn may_run_backwards(game: Game) -> Bool {
  game.bench.whole_tree() is some(tree) and not tree.branches_first(oldest)
}

// There's no advice until the fossils are in one tree.
pub fn choose(game: Game) -> Advice? {
  if game.bench.whole_tree() is none { return none }
  if not may_run_backwards(game) {
    return if best_regraft(game) is some(best) { :move(best) } else { :stay }
  }

  rooted = game.bench.root(oldest) catch _ { panic("it's attached, and doesn't branch off first") }
  :root(ghost_time(game.puzzle.drawer, game.bench) - ghost_time(game.puzzle.drawer, rooted))
}

// It's none unless the move is accepted, saves time and doesn't raise the score.
fn helpful_regraft(game: Game, limb: Tree, target: Tree) -> Regraft? {
  drawer = game.puzzle.drawer
  next = game.bench.regraft(limb, target) catch _ { return none }
  score = drawer.score(next.pieces)
  if score > game.score() { return none }
  saving = ghost_time(drawer, game.bench) - ghost_time(drawer, next)
  if saving > 0 { Regraft { limb, target, saving, score } } else { none }
}

// The limbs are tried from the top of the drawing down, and the first of several equals is kept.
fn best_regraft(game: Game) -> Regraft? {
  limbs = game.bench.limbs()
  limbs
    .flat_map(limb => limbs.filter_map(target => helpful_regraft(game, limb, target)))
    .min_by(regraft => (-regraft.saving, regraft.score))
}
