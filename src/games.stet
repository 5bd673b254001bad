// One puzzle in play.
import ./benches { Bench }
import ./drawers { drawer_minimum }
import ./puzzles { Puzzle }

pub type Game {
  pub readonly puzzle: Puzzle,
  pub readonly bench: Bench,
  pub readonly past: List<Bench>,
}
  // The bench holds this drawer's fossils, now and after any number of undos.
  claim @bench.fossil_count == @puzzle.drawer.fossils.size
  claim every earlier in @past { earlier.fossil_count == @puzzle.drawer.fossils.size }

pub type Standing = unfinished | over_par | at_par | under_par

pub fn Standing.is_win(self) -> Bool { self is :at_par | :under_par }

pub fn Game.new(take puzzle: Puzzle) -> Game {
  Game { bench: Bench.new(puzzle.drawer.fossils.size), past: [], puzzle }
}

pub fn Game.score(self) -> Int {
  claim result == drawer_minimum(@puzzle.drawer, @bench.pieces)

  @puzzle.drawer.score(@bench.pieces)
}

pub fn Game.standing(self) -> Standing {
  // One tree that meets or beats par wins, and nothing else does.
  claim result.is_win()
    == (@bench.pieces.size == 1 and drawer_minimum(@puzzle.drawer, @bench.pieces) <= @puzzle.par)

  // No drawer is hopeless, and leaving out an awkward fossil never wins.
  claim if @bench == @puzzle.answer { result == :at_par }
  claim if @bench.pieces.size > 1 { result == :unfinished }

  if @bench.whole_tree() is none { return :unfinished }
  score = @score()
  if score > @puzzle.par { :over_par } else if score == @puzzle.par { :at_par } else { :under_par }
}

pub fn Game.play(edit self, take next: Bench) {
  require next.fossil_count == @bench.fossil_count

  @past.push(replace(edit @bench, next))
}

// Returns false if there's no move to take back.
pub fn Game.undo(edit self) -> Bool {
  @bench = @past.pop() else return false
  true
}
