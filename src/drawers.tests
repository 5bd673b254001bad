import ./samples { Shape, pair, small_drawer, tree_of }

test "the score adds up every trait on every tree" {
  drawer = small_drawer()
  expect drawer.score([:tip(0), :tip(1), :tip(2), :tip(3)]) == 0
  expect drawer.score([pair(0, 2), pair(1, 3)]) == 5
  expect drawer.score([:fork(pair(0, 2), pair(1, 3))]) == 5
  expect drawer.score([:fork(pair(0, 1), pair(2, 3))]) == 3
}

test "as many changes are listed as the score counts" (shape: Shape) {
  drawer = small_drawer()
  pieces = [tree_of(shape, 4)]
  expect drawer.columns.sum(column => column.changes(pieces).size) == drawer.score(pieces)
}

test "no two traits share a code" {
  expect Set.of(Trait.all.map(kind => "{kind.code}")).size == Trait.all.size
}
