// Chooses the trait that a hint names.
import ./drawers { Column, column_minimum, drawer_minimum }
import ./games { Game }
import ./parsimony { minimum }

// `count` is how often the trait changes on the bench, and `par_count` in the tree that set par.
pub data Hint { column: Column, count: Int, gains: Int, par_count: Int }

// Prefers a trait that's above its share of par, since some may evolve twice in any good tree. Then
// it prefers one that's gained twice to one that's lost, and then the one with most to save.
pub fn choose(game: Game) -> Hint? {
  claim (result is none)
    == every column in game.puzzle.drawer.columns { column_minimum(column, game.bench.pieces) < 2 }
  claim if result is some(hint) {
    game.puzzle.drawer.columns.has(hint.column)
      and hint.count == column_minimum(hint.column, game.bench.pieces)
      and hint.count >= 2
      and hint.par_count == column_minimum(hint.column, game.puzzle.answer.pieces)
  }

  // Over par, there's always a trait that changes less often in the tree that set par.
  claim if drawer_minimum(game.puzzle.drawer, game.bench.pieces) > game.puzzle.par {
    result is some(hint) and hint.par_count < hint.count
  } by {
    over_par_somewhere(game)
  }

  var best: Hint? = none, best_rank = (false, false, 0)
  for at, column in game.puzzle.drawer.columns {
    invariant best_rank.0 == (best is some(hint) and hint.par_count < hint.count)
    invariant every earlier in game.puzzle.drawer.columns[..at] {
      if is_over_its_share(earlier, game) { best_rank.0 }
    }

    changes = column.changes(game.bench.pieces)
    if changes.size < 2 { continue }
    par_count = column.changes(game.puzzle.answer.pieces).size
    gains = changes.count(change => change.is_gain)
    rank = (changes.size > par_count, gains >= 2, changes.size - par_count)
    if best is none or rank > best_rank {
      best = Hint { column, count: changes.size, gains, par_count }
      best_rank = rank
    }
  }

  best
}

// The trait changes often enough for a hint, and more often than in the tree that set par.
spec fn is_over_its_share(column: Column, game: Game) -> Bool {
  count = column_minimum(column, game.bench.pieces)
  count >= 2 and count > column_minimum(column, game.puzzle.answer.pieces)
}

// Over par, some trait changes more often than in the tree that set par. It changes there too, or
// it would change in no tree, so on the bench it changes at least twice.
proof fn over_par_somewhere(game: Game) {
  claim if drawer_minimum(game.puzzle.drawer, game.bench.pieces) > game.puzzle.par {
    any column in game.puzzle.drawer.columns { is_over_its_share(column, game) }
  }

  prove every column in game.puzzle.drawer.columns {
    column_minimum(column, game.puzzle.answer.pieces) >= 1
      or (column_minimum(column, game.puzzle.answer.pieces) == 0
        and column_minimum(column, game.bench.pieces) <= 0)
  } by {
    prove every piece in game.bench.pieces {
      if minimum(game.puzzle.answer.pieces[0], column.marks) == 0 {
        minimum(piece, column.marks) == 0
      }
    } by {
      parsimony.unchanging_in_any_part(game.puzzle.answer.pieces[0], piece, column.marks)
    }
  }
}
