// The gaps that `time` lists. Its advice is tested in advice.tests.
import ./drawers { Fossil }
import ./games { Game }
import ./players { joined_game, play, small_game }
import ./puzzles { Puzzle }
import ./samples { bench_of, pair, small_drawer, small_puzzle }

fn drawer_aged(ages: [Int]) -> Drawer {
  Drawer { fossils: ages.map(age => Fossil { name: "", age }), columns: [] }
}

test "loose fossils leave no gaps" {
  expect gaps(small_drawer(), Bench.new(4)).is_empty()
  expect ghost_time(small_drawer(), Bench.new(4)) == 0
}

test "each fork's gap runs from its older side's oldest fossil to its younger side's" {
  bench = bench_of(:fork(pair(0, 2), pair(1, 3)))
  expect gaps(small_drawer(), bench) == [
    Gap { limb: :tip(3), from: 170, to: 9 },
    Gap { limb: :tip(2), from: 220, to: 120 },
    Gap { limb: pair(1, 3), from: 220, to: 170 },
  ]
  expect ghost_time(small_drawer(), bench) == 161 + 100 + 50
}

test "equal gaps go by the rows of the limbs that they name, and not of their forks" {
  // The first fork is drawn above fossil 3's, but the limb that it names is drawn below fossil 3.
  young: Tree = :fork(pair(1, 3), :tip(2))
  found = gaps(drawer_aged([100, 80, 70, 60]), bench_of(:fork(:tip(0), young)))
  expect found.map(gap => (gap.limb, gap.length())) == [(:tip(3), 20), (young, 20), (:tip(2), 10)]
}

test "the gaps of separate trees are listed together" {
  bench = Bench.new(6).join(:tip(0), :tip(1)).join(:tip(2), :tip(3)).join(:tip(4), :tip(5))
  found = gaps(drawer_aged([100, 90, 80, 50, 40, 30]), bench)
  expect found.map(gap => gap.limb) == [:tip(3), :tip(1), :tip(5)]
}

test "time names the younger side of each fork, and compares one tree with par's" {
  expect play(small_game(), ["join a c", "join b d", "join 1 2", each("time", "TIME")]).reply() == [
    "161 million years to D Dulcipasser, from 170 to 9",
    "100 million years to C Caloraptor, from 220 to 120",
    "50 million years to fork 3 (B D), from 220 to 170",
    "Ghost time: 311 million years. The tree that set par has 211.",
    "Try \"root A\": it saves 50 million years, and adds no change.",
  ]
}

test "time takes no words, and isn't a move to take back" {
  game = small_game()
  expect play(game, ["time"]).reply() == ["Ghost time so far: 0 million years."]
  expect play(game, ["time", "undo"]).reply() == ["There's no move to take back."]
  expect play(game, ["time 2"]).reply()
    == ["Type \"time\" to list the gaps that your tree leaves in the fossil record."]
}

test "until the fossils are in one tree, time counts every tree" {
  expect play(joined_game(:second, 9, "A G, B C, B D, B E"), ["time"]).reply() == [
    "214 million years to G Glaucopasser, from 222 to 8",
    "76 million years to E Elatopasser, from 176 to 100",
    "60 million years to D Dendrodon, from 176 to 116",
    "32 million years to C Cupripteryx, from 176 to 144",
    "Ghost time so far: 382 million years.",
  ]
  expect play(joined_game(:second, 9, "A G, B C, B D, B E"), ["ROOT c", "time"]).reply() == [
    "214 million years to G Glaucopasser, from 222 to 8",
    "60 million years to fork 3 (D E), from 176 to 116",
    "32 million years to C Cupripteryx, from 176 to 144",
    "16 million years to E Elatopasser, from 116 to 100",
    "Ghost time so far: 322 million years.",
  ]
}

test "a gap of 1 is still in million years" {
  var drawer = small_drawer()
  drawer.fossils[1].age = 219
  game = Game.new(Puzzle.new(:first, 0, drawer, small_puzzle().answer))
  expect play(game, ["join a b", "time"]).reply()
    == ["1 million years to B Brumosaurus, from 220 to 219", "Ghost time so far: 1 million years."]
}
