// Chooses the trait that a hint names.
import ./drawers { Column, column_minimum }
import ./games { Game }

// `count` is how often the trait changes on the bench, and `par_count` in the tree that set par.
pub data Hint { column: Column, count: Int, gains: Int, par_count: Int }

// Prefers a trait that's above its share of par, since some may evolve twice in any good tree. Then
// it prefers one that's gained twice to one that's lost, and then the one with most to save.
pub fn choose(game: Game) -> Hint? {
  claim (result is none)
    == every column in game.puzzle.drawer.columns { column_minimum(column, game.bench.pieces) < 2 }
  claim if result is some(hint) {
    game.puzzle.drawer.columns.has(hint.column)
      and hint.count == column_minimum(hint.column, game.bench.pieces)
      and hint.count >= 2
  }

  var best: Hint? = none, best_rank = (false, false, 0)
  for column in game.puzzle.drawer.columns {
    changes = column.changes(game.bench.pieces)
    if changes.size < 2 { continue }
    par_count = column.changes(game.puzzle.answer.pieces).size
    gains = changes.count(change => change.is_gain)
    rank = (changes.size > par_count, gains >= 2, changes.size - par_count)
    if best is none or rank > best_rank {
      best = Hint { column, count: changes.size, gains, par_count }
      best_rank = rank
    }
  }

  best
}
