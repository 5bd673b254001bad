import ./drawers { Fossil }
import ./samples { bench_of, pair, small_drawer }

fn drawer_aged(ages: [Int]) -> Drawer {
  Drawer { fossils: ages.map(age => Fossil { name: "", age }), columns: [] }
}

test "loose fossils leave no gaps" {
  expect gaps(small_drawer(), Bench.new(4)).is_empty()
  expect ghost_time(small_drawer(), Bench.new(4)) == 0
}

test "each fork's gap runs from its older side's oldest fossil to its younger side's" {
  bench = bench_of(:fork(pair(0, 2), pair(1, 3)))
  expect gaps(small_drawer(), bench) == [
    Gap { limb: :tip(3), from: 170, to: 9 },
    Gap { limb: :tip(2), from: 220, to: 120 },
    Gap { limb: pair(1, 3), from: 220, to: 170 },
  ]
  expect ghost_time(small_drawer(), bench) == 161 + 100 + 50
}

test "equal gaps go by the rows of the limbs that they name, and not of their forks" {
  // The first fork is drawn above fossil 3's, but the limb that it names is drawn below fossil 3.
  young: Tree = :fork(pair(1, 3), :tip(2))
  found = gaps(drawer_aged([100, 80, 70, 60]), bench_of(:fork(:tip(0), young)))
  expect found.map(gap => (gap.limb, gap.length())) == [(:tip(3), 20), (young, 20), (:tip(2), 10)]
}

test "the gaps of separate trees are listed together" {
  bench = Bench.new(6).join(:tip(0), :tip(1)).join(:tip(2), :tip(3)).join(:tip(4), :tip(5))
  found = gaps(drawer_aged([100, 90, 80, 50, 40, 30]), bench)
  expect found.map(gap => gap.limb) == [:tip(3), :tip(1), :tip(5)]
}
