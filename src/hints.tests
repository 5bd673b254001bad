import ./puzzles { Level }
import ./samples { Shape, bench_of, small_puzzle, tree_of }

test "there's no hint until a trait evolves twice" {
  var game = Game.new(small_puzzle())
  expect choose(game) is none
  game.play(game.puzzle.answer)
  expect choose(game) is none
}

test "a tree over par always gets a hint about a trait that can do better" (
  level: Level,
  seed: u16,
  shape: Shape,
) {
  var game = Game.new(puzzles.generate(level, seed))
  game.play(bench_of(tree_of(shape, level.fossils)))
  if game.standing() != :over_par { return }
  expect choose(game) is some(hint) and hint.count > hint.par_count
}
