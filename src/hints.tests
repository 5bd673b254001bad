import ./drawers { Drawer }
import ./puzzles { Level, Puzzle }
import ./reports
import ./samples { Shape, bench_of, pair, small_puzzle, tree_of }

test "there's no hint until a trait evolves twice" {
  var game = Game.new(small_puzzle())
  expect choose(game) is none
  game.play(game.puzzle.answer)
  expect choose(game) is none
}

test "a tree over par always gets a hint about a trait that can do better" (
  level: Level,
  seed: u16,
  shape: Shape,
) {
  var game = Game.new(puzzles.generate(level, seed))
  game.play(bench_of(tree_of(shape, level.fossils)))
  if game.standing() != :over_par { return }
  expect choose(game) is some(hint) and hint.count > hint.par_count
}

test "a trait that's gained twice is named before one that's lost twice, which is said to change" {
  lost = Column {
    kind: :feathers,
    marks: [:absent, :present, :present, :absent, :present, :present],
  }

  gained = Column { kind: :beak, marks: [:present, :absent, :absent, :present, :absent, :absent] }
  fossils = puzzles.generate(:second, 0).drawer.fossils.first_items(6)
  answer = bench_of(:fork(pair(0, 3), :fork(pair(1, 2), pair(4, 5))))
  mine = bench_of(:fork(:fork(pair(0, 1), :tip(2)), :fork(pair(3, 4), :tip(5))))

  var both = Game.new(Puzzle.new(:first, 0, Drawer { fossils, columns: [lost, gained] }, answer))
  both.play(mine)
  expect reports.hint(both)[0] == "Your tree makes \"beak\" evolve twice:"

  var one = Game.new(Puzzle.new(:first, 0, Drawer { fossils, columns: [lost] }, answer))
  one.play(mine)
  expect reports.hint(one)[0] == "Your tree makes \"feathers\" change twice:"
}
