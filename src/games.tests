import ./puzzles { Level }
import ./samples { small_puzzle }

fn Game.join_all(edit self, pairs: [(Int, Int)]) {
  for (a, b) in pairs { @move_to(@bench.join(:tip(a), :tip(b))) }
}

test "separate trees don't win, however few changes they need" {
  var game = Game.new(small_puzzle())
  game.join_all([(0, 1), (2, 3)])
  expect game.score() == 0 and game.standing() == :unfinished
}

test "a tree that isn't the hidden one wins at par" {
  var game = Game.new(small_puzzle())
  game.join_all([(0, 1), (2, 3), (0, 2)])
  expect game.bench != game.puzzle.answer and game.standing() == :at_par
}

test "a tree over par doesn't win, and one under par does" {
  var game = Game.new(small_puzzle())
  game.join_all([(0, 2), (1, 3), (0, 1)])
  expect game.standing() == :over_par and not game.standing().is_win()

  var easy = Game.new(Puzzle.new(:first, 0, game.puzzle.drawer, game.bench))
  easy.move_to(game.puzzle.answer)
  expect easy.standing() == :under_par and easy.standing().is_win()
}

test "undo takes back one move at a time" {
  var game = Game.new(small_puzzle())
  game.join_all([(0, 2)])
  after_one = game.bench
  game.join_all([(1, 3)])
  expect game.undo() and game.bench == after_one
  expect game.undo() and game.bench == Bench.new(4)
  expect not game.undo() and game.bench == Bench.new(4)
}
