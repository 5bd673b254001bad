// Chooses the trait that a hint names.
import ./drawers { Column, column_minimum }
import ./games { Game }

// `count` is how often the trait changes on the bench, and `par_count` in the tree that set par.
pub data Hint { column: Column, count: Int, par_count: Int }

// Prefers the trait that's furthest above its share of par, since some have to evolve twice in any
// good tree. Among equals, it prefers the one that's gained most often.
pub fn choose(game: Game) -> Hint? {
  claim (result is none)
    == every column in game.puzzle.drawer.columns { column_minimum(column, game.bench.pieces) < 2 }
  claim if result is some(hint) {
    game.puzzle.drawer.columns.has(hint.column)
      and hint.count == column_minimum(hint.column, game.bench.pieces)
      and hint.count >= 2
  }

  var best: Hint? = none, best_rank = (0, 0)
  for column in game.puzzle.drawer.columns {
    changes = column.changes(game.bench.pieces)
    if changes.size < 2 { continue }
    par_count = column.changes(game.puzzle.answer.pieces).size
    rank = (changes.size - par_count, changes.count(change => change.is_gain))
    if best is none or rank > best_rank {
      best = Hint { column, count: changes.size, par_count }
      best_rank = rank
    }
  }

  best
}
