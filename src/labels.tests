import ./samples { pair, small_drawer }

fn sample_bench() -> Bench { Bench.new(4).join(:tip(2), :tip(3)).join(:tip(1), :tip(2)) }

test "a fossil goes by its letter or any start of its name, in either case" {
  word = each("c", "C", "calo", "CALORAPTOR")
  expect find_limb(small_drawer(), sample_bench(), word) == some(Tree.tip(2))
}

test "a fork goes by its number" {
  expect find_limb(small_drawer(), sample_bench(), "2") == some(pair(2, 3))
  expect describe(small_drawer(), sample_bench(), pair(2, 3)) == "fork 2 (C D)"
}

test "other words name nothing" {
  word = each("", "0", "3", "-1", "e", "cat", "é", "99999999999999999999999")
  expect find_limb(small_drawer(), sample_bench(), word) is none
}
