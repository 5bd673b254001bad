import ./labels
import ./samples { Shape, puzzle_with_losses, small_puzzle }

// Types each line into a new game, and returns the reply to the last.
fn reply_to(lines: [Str]) -> List<Text> {
  var game = Game.new(small_puzzle()), reply = Reply.say([])
  for line in lines { reply = respond(edit game, line) }
  :say(said) = reply else panic("the game was left")
  said
}

fn last_line(lines: [Str]) -> Text { reply_to(lines).last() else panic("nothing was said") }

test "a poor tree is regrafted until it wins" {
  expect last_line(["join a c"]) == "2 changes so far, with 2 joins to go. Par is 3."
  expect last_line(["join a c", "join b d", "join 1 2"])
    == "Score: 5 changes, which is 2 over par. Try \"move\" or \"hint\"."
  expect reply_to(["join a c", "join b d", "join 1 2", "move c d"]).last_items(2) == [
    "Score: 3 changes. That's par. You win!",
    "Type \"next\" for The Quarry Crate, or keep regrafting.",
  ]
}

test "any move or undo that leaves a win in which A doesn't branch off first says so" {
  won: List<Str> = ["join c d", "join b c", "join a b"]
  lines: List<Str> = match each(0..4) {
    0 => ["join a b", "join c d", "join a c"]
    1 => won + ["move a b"]
    2 => won + ["root d"]
    else => won + ["root b", "cut a", "undo"]
  }

  expect reply_to(lines).last_items(3) == [
    "Score: 3 changes. That's par. You win!",
    "This story may run backwards. Try \"root A\", and then \"time\".",
    "Type \"next\" for The Quarry Crate, or keep regrafting.",
  ]
}

fn warns_of_backwards(lines: [Str]) -> Bool {
  reply_to(lines).any(line => line.contains("backwards"))
}

test "nothing else says that the story may run backwards" {
  expect not warns_of_backwards(["join a b", "join a c"])
  expect not warns_of_backwards(["join a c", "join b d", "join a b"])

  look = each("root a", "tree", "changes", "hint", "time", "answer")
  expect not warns_of_backwards(["join a b", "join c d", "join a c", look])
}

test "cut and undo each take a join apart" {
  expect last_line(["join a c", each("cut c", "undo")])
    == "0 changes so far, with 3 joins to go. Par is 3."
}

test "a refused move says why, and isn't one to take back" {
  expect reply_to(["move a a"]) == ["A limb can't be grafted onto a part of itself."]
  expect reply_to(["move a a", "undo"]) == ["There's no move to take back."]
  expect reply_to(["join a z"]) == ["There's no fossil or fork \"z\"."]
}

test "root is answered like any move, and undo takes it back" {
  rooted = reply_to(["join a b", "join a c", "join a d", each("root a", "ROOT Alto")])
  expect rooted == reply_to(["join c d", "join b c", "join a b"])
  expect reply_to(["join a b", "join a c", "root a", "undo"]) == reply_to(["join a b", "join a c"])
}

test "a root that's refused or mistyped says why, and isn't one to take back" {
  expect reply_to(["join b c", each("root a", "root 1")]) == ["That isn't attached to anything."]
  expect reply_to(["join b c", each("root b", "root c")]) == ["The root is there already."]
  expect reply_to(["join b c", "root b", "undo", "undo"]) == ["There's no move to take back."]
  expect reply_to([each("root", "root a b")])
    == ["Type \"root X\" to turn X's tree so that X branches off first."]
  expect reply_to(["root 9"]) == ["There's no fossil or fork \"9\"."]
}

test "help lists every command, and a command with the wrong words says how it's used" {
  verb = each(commands.Verb.all)
  expect reply_to(["help"]).count(line => line.starts_with("  {verb.name} ")) == 1
  expect reply_to(["cut"]) == ["Type \"cut X\" to cut off limb X, and leave it loose."]
}

test "control characters aren't echoed" {
  expect reply_to(["\u{1b}[2J"]) == ["There's no command \"\u{fffd}[2J\". Try \"help\"."]
}

test "a fossil's label keeps what's missing apart from what it lacks" {
  expect reply_to(["look c"]) == [
    "C Caloraptor lived 120 million years ago.",
    "  Has: feathers, small body",
    "  Not preserved: beak",
  ]
  expect last_line(["look a"]) == "  Lacks: feathers, small body, beak"
  expect reply_to(["join a b", "look 1"]) == ["There's no fossil \"1\"."]
}

test "each change is listed with its place and its date" {
  expect reply_to(["join c d", "join b c", "join a b", "changes"]) == [
    "feathers: 1 change",
    "  gained at fork 3 (C D), by 120 million years ago",
    "small body: 1 change",
    "  gained at fork 3 (C D), by 120 million years ago",
    "beak: 1 change",
    "  gained at D Dulcipasser, by 9 million years ago",
    "Score: 3 changes. That's par. You win!",
  ]
}

test "a loss is listed as lost, after the gain that it follows, and in a hint too" {
  var game = Game.new(puzzle_with_losses())
  game.play(game.puzzle.answer)
  expect respond(edit game, "changes") == :say([
    "feathers: 1 change",
    "  lost at fork 5 (E F), by 50 million years ago",
    "beak: 1 change",
    "  lost at C Caloraptor, by 120 million years ago",
    "crest: 2 changes",
    "  gained at fork 3 (C D E F), by 120 million years ago",
    "  lost at F Fulvidraco, by 10 million years ago",
    "Score: 4 changes. That's par. You win!",
  ])
  expect respond(edit game, "hint") == :say([
    "Your tree makes \"crest\" change twice:",
    "  gained at fork 3 (C D E F), by 120 million years ago",
    "  lost at F Fulvidraco, by 10 million years ago",
    "That may be no mistake: there's a tree at par in which it changes twice.",
  ])
}

test "help lists build after join" {
  expect reply_to(["help"])[..2] == [
    "  join X Y           give the trees that X and Y are in a common ancestor",
    "  build (A (B ...))  write out a whole tree, with each fork in brackets",
  ]
}

test "help lists root after cut, and time after changes" {
  help = reply_to(["help"])
  expect help[3].starts_with("  cut X ") and help[8].starts_with("  changes ")
  expect help[4] == "  root X             turn X's tree so that X branches off first"
  expect help[9] == "  time               list the gaps that your tree leaves in the fossil record"
}

test "seeing the answer neither wins nor moves anything" {
  expect reply_to(["answer"]).has("  └─┤                    +  +")
  expect last_line(["join a c", "answer"])
    == "This tree set par at 3. Yours is as you left it: type \"tree\" to see it."
  expect reply_to(["join a c", "answer", "tree"]) == reply_to(["join a c", "tree"])
  expect reply_to(["answer", "next"]) == ["Win this drawer first, or type \"new\" for a fresh one."]
}

test "the answer's forks have no numbers, which would stand for the player's own" {
  expect reply_to(["join a b", "join a c", "join a d", "answer"])[1..8] == [
    "┌─A Altotitan       220  ·  ·  ·",
    "┤",
    "│ ┌─B Brumosaurus   170  ·  ·  ·",
    "└─┤",
    "  │ ┌─C Caloraptor  120  ●  ●  ?",
    "  └─┤                    +  +",
    "    └─D Dulcipasser   9  ●  ● +●",
  ]
}

test "a fresh drawer has the level that's asked for, and no moves to take back" {
  expect reply_to(["new 4", "new"])[0].starts_with("Drawer 4: The Desert Expedition")
  expect reply_to(["join a b", "new", "undo"]) == ["There's no move to take back."]
  expect last_line([each("new 0", "new 6", "new x")]).starts_with("Type \"new [1-5]\"")
}

test "all five drawers can be won by typing, one after another" (seed: Size) {
  var game = Game.new(puzzles.generate(:first, seed))
  for level in Level.all {
    expect game.puzzle == puzzles.generate(level, seed)
    for limb in game.puzzle.answer.limbs().sorted_by(limb => limb.fossils().size) {
      :fork(left, right) = limb else continue
      expect not game.standing().is_win()
      _ = respond(
        edit game,
        "join {labels.letter(left.oldest_fossil())} {labels.letter(right.oldest_fossil())}",
      )
    }

    expect game.standing() == :at_par
    _ = respond(edit game, "next")
  }

  expect game.puzzle.level == :fifth and game.standing() == :at_par
}

table Operand | text: Str {
  nothing     | ""
  a           | "a"
  b           | "b"
  c           | "c"
  last        | "l"
  one         | "1"
  two         | "2"
  five        | "5"
}

test "whatever is typed, each fossil is drawn once" (
  lines: List<(commands.Verb, Operand, Operand)>,
) {
  var game = Game.new(small_puzzle())
  for (verb, x, y) in lines {
    _ = respond(edit game, "{verb.name} {x.text} {y.text}")
    drawn = reports.overview(game)
    for fossil in game.puzzle.drawer.fossils {
      expect drawn.count(line => line.contains(fossil.name)) == 1
    }
  }
}

// One row of a drawing. `name` is the first word after its branches.
data Row { indent: Int, name: Text }

// The rows between a drawing's heading and its totals, with the blank ones that keep trees apart.
fn drawn_rows(reply: [Text]) -> List<Row> {
  heading = reply.find_where(line => line.contains(" age ")) else return []
  totals = reply.find_where(line => line.contains("  changes ")) else panic("a drawing has totals")
  reply[heading + 1..totals].map(line => {
    spaced = line.replace("│", " ").replace("┌─", "  ").replace("└─", "  ")
    label = spaced.trim_start()
    Row { indent: spaced.size - label.size, name: label.cut(' ').0 }
  })
}

// Each fork number that a reply shows, with the letters of the fossils that it's shown to lead to.
fn forks_shown(reply: [Text]) -> List<(Text, Text)> {
  var shown = List<(Text, Text)>()
  rows = drawn_rows(reply)
  for at, fork in rows {
    if fork.name.to_int() is none { continue }

    // A fork's limb is the run of rows on each side of it that are indented further.
    var top = at, end = at + 1
    while top > 0 and rows[top - 1].indent > fork.indent { top -= 1 }
    while end < rows.size and rows[end].indent > fork.indent { end += 1 }
    letters = rows[top..end].filter(row => row.name[0].is_letter()).map(row => row.name)
    shown.push((fork.name, letters.join(" ")))
  }

  for line in reply {
    if line.contains(commands.Verb.build.purpose) { continue }  // Its "each fork" has no number.
    (_, some(place)) = line.cut_text(" fork ") else continue
    (number, some(letters)) = place.cut(')').0.cut_text(" (") else panic("its fossils are listed")
    shown.push((number, letters))
  }

  shown
}

test "whatever the command, each fork number in its reply can be typed next, and means that fork" (
  level: Level,
  shape: Shape,
) {
  var start = Game.new(puzzles.generate(level, 0))
  start.play(samples.bench_of(samples.tree_of(shape, level.fossils)))
  expect forks_shown(reports.overview(start)).size == level.fossils - 1

  for verb in commands.Verb.all {
    for operands in ["", "b", "2", "a 3", "((e b) (a c))"] {
      var game = copy start
      :say(reply) = respond(edit game, "{verb.name} {operands}") else continue
      for (number, letters) in forks_shown(reply) {
        :cut(limb) =
          commands.parse("cut {number}", game.puzzle.drawer, game.bench) else panic("it's a cut")
        meant = limb.fossils().map(fossil => "{labels.letter(fossil)}").join(" ")
        expect "{verb.name}: fork {number} is {meant}" == "{verb.name}: fork {number} is {letters}"
      }
    }
  }
}

// Par is 5, and the player's tree needs 3 changes.
fn game_under_par(level: Level) -> Game {
  loose_par = samples.bench_of(:fork(samples.pair(0, 2), samples.pair(1, 3)))
  var game = Game.new(puzzles.Puzzle.new(level, 7, samples.small_drawer(), loose_par))
  game.play(small_puzzle().answer)
  game
}

test "a tree that beats par is told by how much" {
  expect reports.standing(game_under_par(:first))
    == "Score: 3 changes. That beats par by 2. You win!"
}

test "a tree that beats par opens the next drawer, like one at par" {
  var game = game_under_par(:first)
  expect reports.after_move(game).last()
    == "Type \"next\" for The Quarry Crate, or keep regrafting."
  _ = respond(edit game, "next")
  expect game == Game.new(puzzles.generate(:second, 7))
}

test "a win at the last drawer leads only to a fresh one" {
  var game = game_under_par(:fifth)
  expect respond(edit game, "next")
    == :say(["That was the last drawer, and the curator is impressed. Type \"new\" for more."])
}

test "next is refused once a winning tree has been spoiled" {
  expect reply_to(["join c d", "join b c", "join a b", each("move c a", "cut a", "undo"), "next"])
    == ["Win this drawer first, or type \"new\" for a fresh one."]
}

test "each fresh drawer has a seed of its own" {
  var game = Game.new(small_puzzle()), seeds = Set.of([game.puzzle.seed])
  for _ in 0..3 {
    _ = respond(edit game, "new")
    expect game.puzzle == puzzles.generate(:first, game.puzzle.seed)
    seeds.add(game.puzzle.seed)
  }

  expect seeds.size == 4
}
