// One puzzle in play.
import ./benches { Bench }
import ./drawers { column_minimum, drawer_minimum }
import ./puzzles { Puzzle }
import ./trees { Tree }

pub type Game {
  pub readonly puzzle: Puzzle,
  pub readonly bench: Bench,
  pub readonly past: List<Bench>,
}
  // The bench holds this drawer's fossils, now and after any number of undos.
  claim @bench.fossil_count == @puzzle.drawer.fossils.size
  claim every earlier in @past { earlier.fossil_count == @puzzle.drawer.fossils.size }
  // Nothing that's done in a game changes its fossils or its par.
  claim every method { @puzzle == old @puzzle }

pub type Standing = unfinished | over_par | at_par | under_par

pub fn Standing.is_win(self) -> Bool { self is :at_par | :under_par }

pub fn Game.new(take puzzle: Puzzle) -> Game {
  // The fossils start out loose, with no move to take back.
  claim result.puzzle == old puzzle and result.past.is_empty()
  claim result.bench == Bench.new(result.puzzle.drawer.fossils.size)

  Game { bench: Bench.new(puzzle.drawer.fossils.size), past: [], puzzle }
}

pub fn Game.score(self) -> Int {
  claim result == drawer_minimum(@puzzle.drawer, @bench.pieces)

  @puzzle.drawer.score(@bench.pieces)
}

pub fn Game.standing(self) -> Standing {
  // One tree that meets or beats par wins, and nothing else does.
  claim result.is_win()
    == (@bench.pieces.size == 1 and drawer_minimum(@puzzle.drawer, @bench.pieces) <= @puzzle.par)

  // No drawer is hopeless, and leaving out an awkward fossil never wins.
  claim if @bench == @puzzle.answer { result == :at_par }
  claim if @bench.pieces.size > 1 { result == :unfinished }

  if @bench.whole_tree() is none { return :unfinished }
  score = @score()
  if score > @puzzle.par { :over_par } else if score == @puzzle.par { :at_par } else { :under_par }
}

pub fn Game.move_to(edit self, take next: Bench) {
  require next.fossil_count == @bench.fossil_count

  claim is_after_move(self, old self, old next)

  @past.push(replace(edit @bench, next))
}

// Returns false if there's no move to take back.
pub fn Game.undo(edit self) -> Bool {
  claim result == not (old @past).is_empty()
  claim is_after_undo(self, old self)

  @bench = @past.pop() else return false
  true
}

// The bench is now `next`, and the one that the move was made on is kept for `undo`.
pub spec fn is_after_move(game: Game, before: Game, next: Bench) -> Bool {
  game.puzzle == before.puzzle and game.bench == next and game.past == before.past + [before.bench]
}

// The latest bench that was kept is back. If there was none, nothing has changed.
pub spec fn is_after_undo(game: Game, before: Game) -> Bool {
  if before.past.is_empty() { return game == before }
  game.puzzle == before.puzzle and game.past + [game.bench] == before.past
}

// After a move there's one to take back, and `undo` leaves the game just as it was before it. That
// includes its past, so this holds for a run of undos too.
pub proof fn undo_takes_back_a_move(before: Game, next: Bench, moved: Game, undone: Game) {
  require is_after_move(moved, before, next) and is_after_undo(undone, moved)

  claim not moved.past.is_empty() and undone == before
}

// Rooting never alters how often any trait changes, so it can't win or lose a drawer.
pub proof fn rooting_changes_no_count(before: Game, after: Game, limb: Tree) {
  require after.puzzle == before.puzzle
  require before.bench.root(limb) returns next and after.bench == next

  claim every column in before.puzzle.drawer.columns {
    column_minimum(column, after.bench.pieces) == column_minimum(column, before.bench.pieces)
  }

  claim if before.standing() returns was and after.standing() returns now {
    now.is_win() == was.is_win()
  }
}
