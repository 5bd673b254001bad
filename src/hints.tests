// Which trait `hint` names, and what it says of it.
import ./drawers { Drawer, Trait }
import ./moves
import ./parsimony { Mark }
import ./players { joined_game, new_game, play, small_game }
import ./puzzles { Level, Puzzle }
import ./reports
import ./samples { Shape, Step, bench_of, pair, small_puzzle, tree_of }

test "there's no hint until a trait evolves twice" {
  var game = Game.new(small_puzzle())
  expect choose(game) is none
  game.move_to(game.puzzle.answer)
  expect choose(game) is none
}

test "a tree over par always gets a hint about a trait that can do better" (
  level: Level,
  seed: u16,
  shape: Shape,
) {
  var game = Game.new(puzzles.generate(level, seed))
  game.move_to(bench_of(tree_of(shape, level.fossils)))
  if game.standing() != :over_par { return }
  expect choose(game) is some(hint) and hint.count > hint.par_count
}

test "a trait that's gained twice is named before one that's lost twice, which is said to change" {
  lost = Column {
    kind: :feathers,
    marks: [:absent, :present, :present, :absent, :present, :present],
  }

  gained = Column { kind: :beak, marks: [:present, :absent, :absent, :present, :absent, :absent] }
  fossils = puzzles.generate(:second, 0).drawer.fossils.first_items(6)
  answer = bench_of(:fork(pair(0, 3), :fork(pair(1, 2), pair(4, 5))))
  mine = bench_of(:fork(:fork(pair(0, 1), :tip(2)), :fork(pair(3, 4), :tip(5))))

  var both = Game.new(Puzzle.new(:first, 0, Drawer { fossils, columns: [lost, gained] }, answer))
  both.move_to(mine)
  expect reports.hint(both)[0] == "Your tree makes \"beak\" evolve twice:"

  var one = Game.new(Puzzle.new(:first, 0, Drawer { fossils, columns: [lost] }, answer))
  one.move_to(mine)
  expect reports.hint(one)[0] == "Your tree makes \"feathers\" change twice:"
}

// Has a 1 for each fossil that has the trait.
fn column_of(kind: Trait, row: Str) -> Column {
  Column {
    kind,
    marks: row.bytes.map(digit => if digit == '1' { Mark.present } else { Mark.absent }),
  }
}

// The player's tree is (A (B (C …))), and so is the one that set par.
fn hint_on_a_ladder(columns: [Column]) -> List<Text> {
  var tree = pair(10, 11)
  for fossil in reverse 0..10 { tree = :fork(:tip(fossil), tree) }
  fossils = puzzles.generate(:fifth, 0).drawer.fossils
  var game = Game.new(Puzzle.new(:fifth, 0, Drawer { fossils, columns }, bench_of(tree)))
  game.move_to(game.puzzle.answer)
  reports.hint(game)
}

test "a trait that's gained twice is named before one that's gained and then lost" {
  gained_and_lost = column_of(:feathers, "000111110000")
  expect hint_on_a_ladder([gained_and_lost])[0] == "Your tree makes \"feathers\" change twice:"
  expect hint_on_a_ladder([gained_and_lost, column_of(:beak, "000100010000")])[0]
    == "Your tree makes \"beak\" evolve twice:"
}

test "a trait that's gained twice is still said to change if it's also lost" {
  expect hint_on_a_ladder([column_of(:crest, "000111000111")])[0]
    == "Your tree makes \"crest\" change 3 times:"
}

type Steps = List<Step> where it.size <= 12

// A random tree is nearly always far over par, so this strays from the tree that set it.
test "near par, a hint's last line is true of the player's score" (
  level: Level,
  seed: u16,
  steps: Steps,
) {
  puzzle = puzzles.generate(level, seed)
  var game = Game.new(puzzle)
  game.move_to(puzzle.answer)
  for step in steps {
    game.move_to(moves.make(step.move_on(game.bench), game.bench) catch _ { continue })
    hint = choose(game) else continue
    at_par = hint.column.changes(puzzle.answer.pieces).size
    often = if at_par <= 2 { ["once", "twice"][at_par - 1] } else { "{at_par} times" }
    tree = "a tree at par in which it changes {often}"
    said = reports.hint(game).last()
    if game.score() > puzzle.par {
      expect at_par < hint.count and said == "You can do better: there's {tree}."
    } else if at_par >= hint.count {
      expect said == "That may be no mistake: there's {tree}."
    } else if game.standing().is_win() {
      expect said == "There's {tree}, but its score is no lower."
    } else {
      expect said == "There's {tree}."
    }
  }
}

test "a hint names a trait that evolves twice, and says where" {
  game = small_game()
  expect play(game, ["join a c", "join b d", "join 1 2", "hint"]).reply() == [
    "Your tree makes \"feathers\" evolve twice:",
    "  gained at C Caloraptor, by 120 million years ago",
    "  gained at D Dulcipasser, by 9 million years ago",
    "You can do better: there's a tree at par in which it changes once.",
  ]
  expect play(game, ["hint"]).reply()
    == ["No trait evolves twice.", "0 changes so far, with 3 joins to go. Par is 3."]
}

test "a hint on a winning tree says that the tree at par scores no lower" {
  // This one beats par by 1, and no tree scores less.
  expect play(joined_game(:third, 31, "F H, B F, B E, B G, B C, B D, A B"), ["hint"]).reply() == [
    "Your tree makes \"beak\" evolve twice:",
    "  gained at H Halopasser, by 27 million years ago",
    "  gained at E Echinodon, by 116 million years ago",
    "There's a tree at par in which it changes once, but its score is no lower.",
  ]
  expect play(joined_game(:second, 9, "B D, E G, C E, C F, B C, A B"), ["hint"]).reply() == [
    "Your tree makes \"tail club\" evolve twice:",
    "  gained at D Dendrodon, by 116 million years ago",
    "  gained at F Fulvidraco, by 42 million years ago",
    "There's a tree at par in which it changes once, but its score is no lower.",
  ]
}

test "a hint on unfinished trees that aren't over par promises nothing" {
  expect play(joined_game(:second, 9, "B D, E G, C E, C F, B C"), ["hint"]).reply() == [
    "Your tree makes \"tail club\" evolve twice:",
    "  gained at D Dendrodon, by 116 million years ago",
    "  gained at F Fulvidraco, by 42 million years ago",
    "There's a tree at par in which it changes once.",
  ]
  expect play(joined_game(:third, 31, "F H, B F, B E, B G, B C, B D"), ["hint"]).last_line()
    == "There's a tree at par in which it changes once."
}

test "a hint over par says that you can do better, finished or not" {
  expect play(joined_game(:second, 9, "F G, E F, D E, C D, B C, A B"), ["hint"]).reply() == [
    "Your tree makes \"feathers\" evolve 3 times:",
    "  gained at C Cupripteryx, by 144 million years ago",
    "  gained at E Elatopasser, by 100 million years ago",
    "  gained at G Glaucopasser, by 8 million years ago",
    "You can do better: there's a tree at par in which it changes once.",
  ]
  expect play(joined_game(:second, 9, "A G, B E, A B"), ["hint"]).reply() == [
    "Your tree makes \"feathers\" evolve twice:",
    "  gained at G Glaucopasser, by 8 million years ago",
    "  gained at E Elatopasser, by 100 million years ago",
    "You can do better: there's a tree at par in which it changes once.",
  ]
}

test "a trait that changes as often in the tree that set par may be no mistake" {
  expect play(joined_game(:second, 9, "D F, B D, E G, C E, B C, A B"), ["hint"]).reply() == [
    "Your tree makes \"nose horn\" evolve twice:",
    "  gained at B Bellidraco, by 176 million years ago",
    "  gained at D Dendrodon, by 116 million years ago",
    "That may be no mistake: there's a tree at par in which it changes twice.",
  ]
}

test "a hint lists a loss as lost, after the gain that it follows" {
  var game = Game.new(samples.puzzle_with_losses())
  game.move_to(game.puzzle.answer)
  expect play(game, ["hint"]).reply() == [
    "Your tree makes \"crest\" change twice:",
    "  gained at fork 3 (C D E F), by 120 million years ago",
    "  lost at F Fulvidraco, by 10 million years ago",
    "That may be no mistake: there's a tree at par in which it changes twice.",
  ]
}

test "a hint may name a trait that's gained and lost in a real drawer's tree at par" {
  expect play(new_game(:second, 3), ["build (A ((B (((D G) F) E)) C))", "hint"]).reply() == [
    "Your tree makes \"feathers\" change twice:",
    "  gained at fork 2 (B D G F E), by 180 million years ago",
    "  lost at D Dendromimus, by 120 million years ago",
    "That may be no mistake: there's a tree at par in which it changes twice.",
  ]
}
