import ./moves
import ./parsimony { Mark }
import ./samples { Shape, Step, pair }

// ((0 1) (2 3))
fn two_pairs() -> Bench {
  Bench.new(4).join(:tip(0), :tip(1)).join(:tip(3), :tip(2)).join(:tip(1), :tip(3))
}

test "joining takes the whole tree that each fossil is in" {
  expect Bench.new(3).join(:tip(2), :tip(0)).pieces == [pair(0, 2), :tip(1)]
  expect Bench.new(3).join(:tip(2), :tip(0)).whole_tree() is none
  expect two_pairs().whole_tree() == some(Tree.fork(pair(0, 1), pair(2, 3)))
}

test "building replaces every tree, and puts the older side of each fork first" {
  expect two_pairs().build(:fork(:fork(pair(3, 1), :tip(2)), :tip(0))).pieces
    == [:fork(:tip(0), :fork(pair(1, 3), :tip(2)))]
}

test "the fossils that a built tree leaves out lie loose, in order of age" {
  expect two_pairs().build(pair(2, 1)).pieces == [:tip(0), pair(1, 2), :tip(3)]
  expect two_pairs().build(pair(0, 1)).pieces == [pair(0, 1), :tip(2), :tip(3)]
  expect two_pairs().build(:tip(each(0..4))) == Bench.new(4)
}

test "building is refused only if it gives what's on the bench, root and all" {
  expect two_pairs().build(:fork(pair(3, 2), pair(1, 0))) fails :already_built
  expect Bench.new(4).join(:tip(1), :tip(2)).build(pair(2, 1)) fails :already_built
  expect Bench.new(4).build(:tip(2)) fails :already_built
  expect two_pairs().build(:fork(:tip(0), :fork(:tip(1), pair(2, 3)))) == two_pairs().root(:tip(0))
}

test "a limb is regrafted beside a fossil, or beside a limb that it was part of" {
  expect two_pairs().regraft(:tip(1), :tip(3)).pieces
    == [:fork(:tip(0), :fork(pair(1, 3), :tip(2)))]
  expect two_pairs().regraft(:tip(0), two_pairs().pieces[0]).pieces
    == [:fork(:tip(0), :fork(:tip(1), pair(2, 3)))]
}

test "a cut limb stays on the bench" {
  expect two_pairs().cut(pair(2, 3)).pieces == [pair(0, 1), pair(2, 3)]
  expect two_pairs().cut(:tip(0)).pieces == [:tip(0), :fork(:tip(1), pair(2, 3))]
}

test "a move that's impossible or would do nothing is refused" {
  bench = two_pairs()
  expect bench.join(:tip(0), :tip(3)) fails :already_joined
  expect Bench.new(2).join(:tip(0), :tip(0)) fails :already_joined
  expect bench.cut(bench.pieces[0]) fails :already_loose
  expect bench.regraft(:tip(0), :tip(0)) fails :onto_itself
  expect bench.regraft(pair(0, 1), :tip(1)) fails :onto_itself
  expect bench.regraft(:tip(0), :tip(1)) fails :already_there
  expect bench.regraft(:tip(0), pair(0, 1)) fails :already_there
}

test "rooting hangs a tree from a fossil or a fork, and leaves the other trees alone" {
  expect two_pairs().root(:tip(3)).pieces == [:fork(:fork(pair(0, 1), :tip(2)), :tip(3))]
  expect two_pairs().root(:tip(3)).root(pair(0, 1)) == two_pairs()

  bench = Bench.new(6).join(:tip(0), :tip(5)).join(:tip(1), :tip(2)).join(:tip(1), :tip(4))
  expect bench.root(:tip(1)).pieces == [pair(0, 5), :fork(:tip(1), pair(2, 4)), :tip(3)]
}

test "rooting refuses what isn't attached, and either side of a first fork" {
  expect Bench.new(2).root(:tip(1)) fails :already_loose
  expect two_pairs().root(two_pairs().pieces[0]) fails :already_loose
  expect two_pairs().root(each(pair(0, 1), pair(2, 3))) fails :already_rooted
}

// Each branch parts a tree's fossils in two, and is known by the part that fossil 0 isn't in.
fn branches(tree: Tree) -> Set<List<Int>> {
  all = tree.fossils().sorted()
  Set.of(tree.limbs().map(limb => all.filter(f => limb.holds(:tip(f)) != limb.holds(:tip(0)))))
}

test "rooting at any limb cuts no branch, and changes no trait's count" (
  shape: Shape,
  marks: [Mark; 9],
) {
  tree = samples.tree_of(shape, 9)
  bench = samples.bench_of(tree)
  for limb in tree.limbs() {
    if limb == tree or tree.branches_first(limb) { continue }
    turned = bench.root(limb).pieces[0]
    expect turned is :fork(upper, lower) and (upper == limb or lower == limb)
    expect branches(turned) == branches(tree)
    expect parsimony.fewest_changes(turned, marks) == parsimony.fewest_changes(tree, marks)

    // The older side of each fork is on top, as it would be if the tree had been joined up.
    expect samples.bench_of(turned).pieces == [turned]
  }
}

// The groups of relatives on the bench, as they'd be if these fossils had never been found.
fn groups_without(bench: Bench, ignored: [Int]) -> Set<List<Int>> {
  groups = bench.limbs().map(limb => limb.fossils().filter(f => not ignored.has(f)).sorted())
  Set.of(groups.filter(group => not group.is_empty()))
}

test "any moves keep each fossil once, and disturb only the limb that moves" (steps: List<Step>) {
  var bench = Bench.new(6)
  for step in steps {
    move = step.move_on(bench)
    next = moves.make(move, bench) catch _ { continue }
    match move {
      :join(_, _) => {
        expect next.pieces.size == bench.pieces.size - 1
        expect bench.limbs().all(limb => next.limbs().has(limb))
      }
      :regraft(limb, target) => {
        expect next.limbs().has(limb)
        expect groups_without(next, limb.fossils()) == groups_without(bench, limb.fossils())
        expect groups_without(next, [])
          .has(Set.of(limb.fossils() + target.fossils()).keys().sorted())
      }
      :cut(limb) => {
        expect next.pieces.has(limb)
        expect groups_without(next, limb.fossils()) == groups_without(bench, limb.fossils())
      }
      :build(_) | :root(_) => panic("no step builds or roots")
    }

    bench = next
    expect bench.pieces.flat_map(piece => piece.fossils()).sorted() == [0, 1, 2, 3, 4, 5]
  }
}
