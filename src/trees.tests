const three: Tree = :fork(:tip(0), :fork(:tip(1), :tip(2)))

test "the order of joining doesn't change a tree" {
  expect joined(joined(:tip(2), :tip(1)), :tip(0)) == three
  expect joined(:tip(0), joined(:tip(1), :tip(2))) == three
}

test "a tree's limbs are listed from top to bottom" {
  young: Tree = :fork(:tip(1), :tip(2))
  expect three.limbs() == [:tip(0), three, :tip(1), young, :tip(2)]
  expect three.limbs().all(limb => three.holds(limb))
  expect not three.holds(:fork(:tip(0), :tip(1)))
  expect three.fossils() == [0, 1, 2]
}
