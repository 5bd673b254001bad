// What `help`, `look`, `changes` and `answer` say, and the other lines that reports.stet decides.
import ./players { new_game, play, small_game }
import ./samples { puzzle_with_losses }

test "help lists every command, in order" {
  help = play(small_game(), ["help"]).reply()
  expect help == [
    "  join X Y           give the trees that X and Y are in a common ancestor",
    "  build (A (B ...))  write out a whole tree, with each fork in brackets",
    "  move X Y           cut off limb X, and regraft it as Y's closest relative",
    "  cut X              cut off limb X, and leave it loose",
    "  root X             turn X's tree so that X branches off first",
    "  undo               take back a move",
    "  tree               draw the tree again, with its key",
    "  look F             read the label of fossil F",
    "  changes            list where and when each trait changes",
    "  time               list the gaps that your tree leaves in the fossil record",
    "  hint               name a trait that your tree makes evolve twice",
    "  answer             show the tree that set par",
    "  next               open the next drawer, once you've won this one",
    "  new [1-5]          open a fresh drawer, at this level or another",
    "  help               show this list",
    "  quit               leave the museum",
    "X and Y are limbs: a fossil's letter or name, or a fork's number in the tree.",
  ]
  for verb in Verb.all {
    expect help.count(line => line.starts_with("  {verb.name} ")) == 1
  }
}

test "a command with the wrong words says how it's used" {
  expect play(small_game(), ["cut"]).reply()
    == ["Type \"cut X\" to cut off limb X, and leave it loose."]
}

test "control characters aren't echoed" {
  expect play(small_game(), ["\u{1b}[2J"]).reply()
    == ["There's no command \"\u{fffd}[2J\". Try \"help\"."]
}

test "a fossil's label keeps what's missing apart from what it lacks" {
  game = small_game()
  expect play(game, ["look c"]).reply() == [
    "C Caloraptor lived 120 million years ago.",
    "  Has: feathers, small body",
    "  Not preserved: beak",
  ]
  expect play(game, ["look a"]).last_line() == "  Lacks: feathers, small body, beak"
  expect play(game, ["join a b", "look 1"]).reply() == ["There's no fossil \"1\"."]
}

test "each change is listed with its place and its date" {
  expect play(small_game(), ["join c d", "join b c", "join a b", "changes"]).reply() == [
    "feathers: 1 change",
    "  gained at fork 3 (C D), by 120 million years ago",
    "small body: 1 change",
    "  gained at fork 3 (C D), by 120 million years ago",
    "beak: 1 change",
    "  gained at D Dulcipasser, by 9 million years ago",
    "Score: 3 changes. That's par. You win!",
  ]
}

test "a loss is listed as lost, after the gain that it follows" {
  var game = Game.new(puzzle_with_losses())
  game.move_to(game.puzzle.answer)
  expect play(game, ["changes"]).reply() == [
    "feathers: 1 change",
    "  lost at fork 5 (E F), by 50 million years ago",
    "beak: 1 change",
    "  lost at C Caloraptor, by 120 million years ago",
    "crest: 2 changes",
    "  gained at fork 3 (C D E F), by 120 million years ago",
    "  lost at F Fulvidraco, by 10 million years ago",
    "Score: 4 changes. That's par. You win!",
  ]
}

test "a real drawer's changes are listed trait by trait" {
  expect play(new_game(:second, 3), ["build (A ((B (((D G) F) E)) C))", "changes"]).reply() == [
    "feathers: 2 changes",
    "  gained at fork 2 (B D G F E), by 180 million years ago",
    "  lost at D Dendromimus, by 120 million years ago",
    "small body: 1 change",
    "  gained at fork 4 (D G F), by 120 million years ago",
    "beak: 1 change",
    "  gained at fork 3 (D G), by 120 million years ago",
    "hollow bones: 1 change",
    "  gained at fork 4 (D G F), by 120 million years ago",
    "big eyes: 1 change",
    "  gained at fork 3 (D G), by 120 million years ago",
    "voice box: 1 change",
    "  gained at fork 5 (D G F E), by 120 million years ago",
    "Score: 7 changes. That's par. You win!",
  ]
}

test "seeing the answer neither wins nor moves anything" {
  game = small_game()
  expect play(game, ["answer"]).reply().has("  └─┤                    +  +")
  expect play(game, ["join a c", "answer"]).last_line()
    == "This tree set par at 3. Yours is as you left it: type \"tree\" to see it."
  expect play(game, ["join a c", "answer", "tree"]).reply()
    == play(game, ["join a c", "tree"]).reply()
  expect play(game, ["answer", "next"]).reply()
    == ["Win this drawer first, or type \"new\" for a fresh one."]
}

test "the answer's forks have no numbers, which would stand for the player's own" {
  expect play(small_game(), ["join a b", "join a c", "join a d", "answer"]).reply()[1..8] == [
    "┌─A Altotitan       220  ·  ·  ·",
    "┤",
    "│ ┌─B Brumosaurus   170  ·  ·  ·",
    "└─┤",
    "  │ ┌─C Caloraptor  120  ●  ●  ?",
    "  └─┤                    +  +",
    "    └─D Dulcipasser   9  ●  ● +●",
  ]
}

test "any move or undo that leaves a win in which A doesn't branch off first says so" {
  won: List<Str> = ["join c d", "join b c", "join a b"]
  lines: List<Str> = match each(0..4) {
    0 => ["join a b", "join c d", "join a c"]
    1 => won + ["move a b"]
    2 => won + ["root d"]
    else => won + ["root b", "cut a", "undo"]
  }

  expect play(small_game(), lines).reply().last_items(3) == [
    "Score: 3 changes. That's par. You win!",
    "This story may run backwards. Try \"root A\", and then \"time\".",
    "Type \"next\" for The Quarry Crate, or keep regrafting.",
  ]
}

fn warns_of_backwards(lines: [Str]) -> Bool {
  play(small_game(), lines).reply().any(line => line.contains("backwards"))
}

test "nothing else says that the story may run backwards" {
  expect not warns_of_backwards(["join a b", "join a c"])
  expect not warns_of_backwards(["join a c", "join b d", "join a b"])

  look = each("root a", "tree", "changes", "hint", "time", "answer")
  expect not warns_of_backwards(["join a b", "join c d", "join a c", look])
}
