// The course of a game: making moves, taking them back, winning, and opening another drawer.
import ./labels
import ./players { joined_game, new_game, play, small_game }
import ./samples { small_puzzle }

test "a poor tree is regrafted until it wins" {
  game = small_game()
  expect play(game, ["join a c"]).last_line() == "2 changes so far, with 2 joins to go. Par is 3."
  expect play(game, ["join a c", "join b d", "join 1 2"]).last_line()
    == "Score: 5 changes, which is 2 over par. Try \"move\" or \"hint\"."
  expect play(game, ["join a c", "join b d", "join 1 2", "move c d"]).reply().last_items(2) == [
    "Score: 3 changes. That's par. You win!",
    "Type \"next\" for The Quarry Crate, or keep regrafting.",
  ]
}

test "cut and undo each take a join apart" {
  expect play(small_game(), ["join a c", each("cut c", "undo")]).last_line()
    == "0 changes so far, with 3 joins to go. Par is 3."
}

test "a refused move says why, and isn't one to take back" {
  game = small_game()
  expect play(game, ["move a a"]).reply() == ["A limb can't be grafted onto a part of itself."]
  expect play(game, ["move a a", "undo"]).reply() == ["There's no move to take back."]
  expect play(game, ["join a z"]).reply() == ["There's no fossil or fork \"z\"."]
}

test "refused moves leave a win as it was, and undo goes back past them" {
  won = play(new_game(:first, 0), ["build (A (B ((C E) D)))"])
  refused = play(won.game, ["join A D", "move 4 C", "move C E", "move C 3", "cut 1"])
  expect refused.game == won.game
  expect refused.replies == [
    ["Those are in the same tree already. Use \"move\" to rearrange it."],
    ["A limb can't be grafted onto a part of itself."],
    ["That limb is there already."],
    ["That limb is there already."],
    ["That isn't attached to anything."],
  ]

  undone = play(refused.game, ["cut 3", "next", "undo", "undo", "undo"])
  expect undone.replies[2] == won.reply()
  expect undone.last_lines() == [
    "2 changes so far, with 1 join to go. Par is 4.",
    "Win this drawer first, or type \"new\" for a fresh one.",
    "Type \"next\" for The Quarry Crate, or keep regrafting.",
    "0 changes so far, with 4 joins to go. Par is 4.",
    "There's no move to take back.",
  ]
}

test "a limb can be moved to a fork that it's part of, or to another tree" {
  won = play(new_game(:first, 0), ["build (A (B ((C E) D)))"])
  played = play(won.game, ["move C 2", "cut E", "move D to E", "move 3 C", "move A B C"])
  expect played.last_lines() == [
    "Score: 7 changes, which is 3 over par. Try \"move\" or \"hint\".",
    "5 changes so far, with 1 join to go. Par is 4.",
    "5 changes so far, with 1 join to go. Par is 4.",
    "Score: 6 changes, which is 2 over par. Try \"move\" or \"hint\".",
    "Type \"move X Y\" to cut off limb X, and regraft it as Y's closest relative.",
  ]
  expect played.replies[0] == play(won.game, ["build (A ((B (D E)) C))"]).reply()
  expect played.replies[3] == play(won.game, ["build (A (B (C (D E))))"]).reply()
}

test "looking leaves the game as it was, and nothing is answered after quit" {
  looked = play(new_game(:first, 0), ["look B", "look calo", "hint"])
  expect looked.game == new_game(:first, 0)
  expect looked.last_lines() == [
    "  Not preserved: small body",
    "  Not preserved: hollow bones",
    "0 changes so far, with 4 joins to go. Par is 4.",
  ]

  joined = joined_game(:first, 0, "A B")
  played = play(joined, ["look 1", "answer", "cut 2", "next", "tree", "quit", "help"])
  expect played.has_quit and played.game == joined
  expect played.last_lines() == [
    "There's no fossil \"1\".",
    "This tree set par at 4. Yours is as you left it: type \"tree\" to see it.",
    "There's no fossil or fork \"2\".",
    "Win this drawer first, or type \"new\" for a fresh one.",
    "0 changes so far, with 3 joins to go. Par is 4.",
  ]
}

test "root is answered like any move, and undo takes it back" {
  game = small_game()
  rooted = play(game, ["join a b", "join a c", "join a d", each("root a", "ROOT Alto")]).reply()
  expect rooted == play(game, ["join c d", "join b c", "join a b"]).reply()
  expect play(game, ["join a b", "join a c", "root a", "undo"]).reply()
    == play(game, ["join a b", "join a c"]).reply()
}

test "a root that's refused or mistyped says why, and isn't one to take back" {
  game = small_game()
  expect play(game, ["join b c", each("root a", "root 1")]).reply()
    == ["That isn't attached to anything."]
  expect play(game, ["join b c", each("root b", "root c")]).reply()
    == ["The root is there already."]
  expect play(game, ["join b c", "root b", "undo", "undo"]).reply()
    == ["There's no move to take back."]
  expect play(game, [each("root", "root a b")]).reply()
    == ["Type \"root X\" to turn X's tree so that X branches off first."]
  expect play(game, ["root 9"]).reply() == ["There's no fossil or fork \"9\"."]
}

test "a fresh drawer has the level that's asked for, and no moves to take back" {
  game = small_game()
  expect play(game, ["new 4", "new"]).reply()[0].starts_with("Drawer 4: The Desert Expedition")
  expect play(game, ["join a b", "new", "undo"]).reply() == ["There's no move to take back."]
  expect play(game, [each("new 0", "new 6", "new x")]).last_line().starts_with("Type \"new [1-5]\"")
}

test "all five drawers can be won by typing, one after another" (seed: Size) {
  var game = new_game(:first, seed)
  for level in Level.all {
    expect game.puzzle == puzzles.generate(level, seed)
    for limb in game.puzzle.answer.limbs().sorted_by(limb => limb.fossils().size) {
      :fork(left, right) = limb else continue
      expect not game.standing().is_win()
      line = "join {labels.letter(left.oldest_fossil())} {labels.letter(right.oldest_fossil())}"
      game = play(game, [line]).game
    }

    expect game.standing() == :at_par
    game = play(game, ["next"]).game
  }

  expect game.puzzle.level == :fifth and game.standing() == :at_par
}

table Operand | text: Str {
  nothing     | ""
  a           | "a"
  b           | "b"
  c           | "c"
  last        | "l"
  one         | "1"
  two         | "2"
  five        | "5"
}

test "whatever is typed, each fossil is drawn once" (
  lines: List<(commands.Verb, Operand, Operand)>,
) {
  var game = small_game()
  for (verb, x, y) in lines {
    game = play(game, ["{verb.name} {x.text} {y.text}"]).game
    drawn = reports.overview(game)
    for fossil in game.puzzle.drawer.fossils {
      expect drawn.count(line => line.contains(fossil.name)) == 1
    }
  }
}

// Par is 5, and the player's tree needs 3 changes.
fn game_under_par(level: Level) -> Game {
  loose_par = samples.bench_of(:fork(samples.pair(0, 2), samples.pair(1, 3)))
  var game = Game.new(puzzles.Puzzle.new(level, 7, samples.small_drawer(), loose_par))
  game.move_to(small_puzzle().answer)
  game
}

test "a tree that beats par is told by how much" {
  expect reports.standing(game_under_par(:first))
    == "Score: 3 changes. That beats par by 2. You win!"
}

test "a tree that beats par opens the next drawer, like one at par" {
  game = game_under_par(:first)
  expect reports.after_move(game).last()
    == "Type \"next\" for The Quarry Crate, or keep regrafting."
  expect play(game, ["next"]).game == new_game(:second, 7)
}

test "a win at the last drawer leads only to a fresh one" {
  expect play(game_under_par(:fifth), ["next"]).reply()
    == ["That was the last drawer, and the curator is impressed. Type \"new\" for more."]
}

test "next can't be undone, and the drawer that it opens has yet to be won" {
  played =
    play(new_game(:third, 31), ["build (A (D (C (G (E (B (F H)))))))", "next", "undo", "next"])
  expect played.replies[0].has("Score: 10 changes. That beats par by 1. You win!")
  expect played.game == new_game(:fourth, 31)
  expect played.last_lines() == [
    "Type \"next\" for The Desert Expedition, or keep regrafting.",
    "0 changes so far, with 9 joins to go. Par is 14.",
    "There's no move to take back.",
    "Win this drawer first, or type \"new\" for a fresh one.",
  ]
}

test "the last drawer stays open after next, and after a mistyped new" {
  tree = "(A (G (K (C (((L (J (I H))) F) (E (D B)))))))"
  played = play(new_game(:fifth, 3), ["build {tree}", "next", "new 6", "new 1 2", "undo"])
  expect played.game == new_game(:fifth, 3)
  expect played.last_lines() == [
    "That was the last drawer, and the curator is impressed. Type \"new\" for more.",
    "That was the last drawer, and the curator is impressed. Type \"new\" for more.",
    "Type \"new [1-5]\" to open a fresh drawer, at this level or another.",
    "Type \"new [1-5]\" to open a fresh drawer, at this level or another.",
    "0 changes so far, with 11 joins to go. Par is 18.",
  ]
}

test "next is refused once a winning tree has been spoiled" {
  expect play(small_game(), [
    "join c d",
    "join b c",
    "join a b",
    each("move c a", "cut a", "undo"),
    "next",
  ]).reply() == ["Win this drawer first, or type \"new\" for a fresh one."]
}

test "each fresh drawer has a seed of its own" {
  var game = small_game(), seeds = Set.of([game.puzzle.seed])
  for _ in 0..3 {
    game = play(game, ["new"]).game
    expect game.puzzle == puzzles.generate(:first, game.puzzle.seed)
    seeds.add(game.puzzle.seed)
  }

  expect seeds.size == 4
}
