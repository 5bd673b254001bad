// Chooses the trait that a hint names, and what it can truly say of it.
import ./drawers { Column, column_minimum, drawer_minimum }
import ./games { Game }
import ./parsimony { minimum }

// `count` is how often the trait changes on the bench, and `par_count` in the tree that set par.
pub data Hint { column: Column, count: Int, gains: Int, par_count: Int }

fn Hint.changes_less_at_par(self) -> Bool { @par_count < @count }

// A trait that's above its share of par is better, since some may evolve twice in any good tree.
// Then one that's gained twice is better than one that's lost, and then the one with most to save.
fn Hint.rank(self) -> (Bool, Bool, Int) {
  (@changes_less_at_par(), @gains >= 2, @count - @par_count)
}

// The first of several equals is kept.
pub fn choose(game: Game) -> Hint? {
  claim (result is none)
    == every column in game.puzzle.drawer.columns { column_minimum(column, game.bench.pieces) < 2 }
  claim if result is some(hint) {
    game.puzzle.drawer.columns.has(hint.column)
      and hint.count == column_minimum(hint.column, game.bench.pieces)
      and hint.count >= 2
      and hint.par_count == column_minimum(hint.column, game.puzzle.answer.pieces)
  }

  // Over par, there's always a trait that changes less often in the tree that set par.
  claim if drawer_minimum(game.puzzle.drawer, game.bench.pieces) > game.puzzle.par {
    result is some(hint) and hint.par_count < hint.count
  } by {
    over_par_somewhere(game)
  }

  var best: Hint? = none
  for at, column in game.puzzle.drawer.columns {
    invariant every earlier in game.puzzle.drawer.columns[..at] {
      if is_over_its_share(earlier, game) { best is some(kept) and kept.changes_less_at_par() }
    }

    changes = column.changes(game.bench.pieces)
    if changes.size < 2 { continue }
    found = Hint {
      column,
      count: changes.size,
      gains: changes.count(change => change.is_gain),
      par_count: column.changes(game.puzzle.answer.pieces).size,
    }

    if best is some(kept) and kept.rank() >= found.rank() { continue }
    best = found
  }

  best
}

// How the player's trees compare with the tree that set par.
pub type Verdict =
  | may_be_no_mistake  // The trait changes at least as often there.
  | can_do_better      // It changes less often there, and that tree has the lower score.
  | no_lower_score     // It changes less often there, but the player has won.
  | too_soon_to_tell   // It changes less often there, but unfinished trees are at par or under.

// The tree at par may pay for this trait with others, so only the scores say which is better.
pub fn Hint.verdict(self, game: Game) -> Verdict {
  claim (result == :can_do_better)
    == (@par_count < @count
      and drawer_minimum(game.puzzle.drawer, game.bench.pieces) > game.puzzle.par)

  if not @changes_less_at_par() { return :may_be_no_mistake }
  if game.score() > game.puzzle.par { return :can_do_better }
  if game.standing().is_win() { :no_lower_score } else { :too_soon_to_tell }
}

// The trait changes often enough for a hint, and more often than in the tree that set par.
spec fn is_over_its_share(column: Column, game: Game) -> Bool {
  count = column_minimum(column, game.bench.pieces)
  count >= 2 and count > column_minimum(column, game.puzzle.answer.pieces)
}

// Over par, some trait changes more often than in the tree that set par. It changes there too, or
// it would change in no tree, so on the bench it changes at least twice.
proof fn over_par_somewhere(game: Game) {
  claim if drawer_minimum(game.puzzle.drawer, game.bench.pieces) > game.puzzle.par {
    any column in game.puzzle.drawer.columns { is_over_its_share(column, game) }
  }

  prove every column in game.puzzle.drawer.columns {
    column_minimum(column, game.puzzle.answer.pieces) >= 1
      or (column_minimum(column, game.puzzle.answer.pieces) == 0
        and column_minimum(column, game.bench.pieces) <= 0)
  } by {
    prove every piece in game.bench.pieces {
      if minimum(game.puzzle.answer.pieces[0], column.marks) == 0 {
        minimum(piece, column.marks) == 0
      }
    } by {
      parsimony.unchanging_in_any_part(game.puzzle.answer.pieces[0], piece, column.marks)
    }
  }
}
