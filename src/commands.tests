// How a line is split and read as a command, whatever its case and spacing.
import clock { FakeRandom }
import random
import ./players { joined_game, new_game, play, small_game }
import ./samples { Shape, pair, small_puzzle }

fn read(line: Str) -> Command? {
  puzzle = small_puzzle()
  parse(line, puzzle.drawer, puzzle.answer)
}

test "commands are read in either case, with any spacing" {
  expect read("  JOIN a\tDulci ") == some(Command.move(:join(:tip(0), :tip(3))))
  expect read(each("move 3 a", "move 3 to a")) == some(Command.move(:regraft(pair(2, 3), :tip(0))))
  expect read(each("", "  ")) is none
}

test "each kind of mistake is told apart" {
  expect read("dig") fails :unknown_verb("dig")
  expect read(each("join", "join a", "join a b c")) fails :wrong_words(:join)
  expect read("undo 2") fails :wrong_words(:undo)
  expect read("cut 4") fails :unknown_limb("4")
}

test "a move is read with its \"to\" in capitals" {
  expect read("MOVE 3 TO A") == some(Command.move(:regraft(pair(2, 3), :tip(0))))
}

test "every command that's read in small letters is read the same way in capitals" {
  verb = each(Verb.all)
  words = ["", "a", "dulci", "3", "to"]
  line = "{verb.name} {each(words)} {each(words)} {each(words)}"
  command = read(line) catch _ { return }
  expect read(line.upper_ascii()) == command
}

test "no word but build is a command when it runs into a bracket or a fossil" {
  lines: List<(Str, Str)> = [
    ("buildA", "buildA"),
    ("builds(A B)", "builds(A"),
    ("builds(a b)", "builds(a"),
    ("build,(A B)", "build,(A"),
    ("join(A B)", "join(A"),
    ("build)", "build)"),
  ]

  game = each(new_game(:first, 0), joined_game(:first, 0, "A C"))
  for (line, word) in lines {
    played = play(game, [line])
    expect played.reply() == ["There's no command \"{word}\". Try \"help\"."]
    expect played.game == game
  }
}

test "a blank line gets no reply" {
  expect play(small_game(), [each("", " \t")]).reply().is_empty()
}

fn words_for(tree: Tree) -> List<Text> {
  match tree {
    :tip(fossil) => ["{labels.letter(fossil)}"]
    :fork(left, right) => ["("] + words_for(left) + words_for(right) + [")"]
  }
}

table Slip  | word: Str {
  open      | "("
  close     | ")"
  comma     | ","
  semicolon | ";"
  repeat    | "alto"
  unknown   | "Zed"
}

type FossilCount = Int where 1 <= it <= 4

test "in a build, right or wrong, a bracket means the same with or without a space beside it" (
  shape: Shape,
  size: FossilCount,
  slip: (Size, Slip)?,
  seed: Size,
) {
  var words = words_for(samples.tree_of(shape, size))
  if slip is some((at, wrong)) { words[at % words.size] = wrong.word }
  words.insert(0, each("build", "BUILD", "Build"))

  var rng = random.new(seed), line = copy words[0]
  for at in 1..words.size {
    // `build)` is no command, so there a closing bracket does need its space.
    may_touch = words[at - 1] is "(" | ")" or words[at] == "(" or (words[at] == ")" and at > 1)
    if not may_touch or rng.below(2) == 0 { line.add(" ") }
    line.add(words[at])
  }

  game = play(small_game(), ["join a c"]).game
  expect play(game, [line]) == play(game, [words.join(" ")])
}

// The 25 characters that have Unicode's White_Space property.
const spaces = "\t\n\u{b}\u{c}\r \u{85}\u{a0}\u{1680}\u{2000}\u{2001}\u{2002}\u{2003}\u{2004}"
  + "\u{2005}\u{2006}\u{2007}\u{2008}\u{2009}\u{200a}\u{2028}\u{2029}\u{202f}\u{205f}\u{3000}"

test "in every command, each kind of space gets the same reply and leaves the same trees" {
  game = play(small_game(), ["join a c"]).game
  space = "{each(spaces.char_list())}"
  expect play(game, [space]) == play(game, [""])
  for verb in Verb.all {
    for rest in ["", " b ", " a  d", " a to b", " 2", " Zed ", " ( a , b ) ; ", "(a (b c))"] {
      line = " {verb.name}{rest}"

      // Both lines get the same seed from `new`.
      plain = with Random = FakeRandom.new() { play(game, [line]) }
      with Random = FakeRandom.new() { expect play(game, [line.replace(" ", space)]) == plain }
    }
  }
}

test "a character that only looks like a space, or like nothing, is a part of its word" {
  game = small_game()
  other = each("\u{1f}", "\u{ad}", "\u{180e}", "\u{200b}", "\u{2060}", "\u{2800}", "\u{feff}")
  expect play(game, [other]).last_line().starts_with("There's no command ")
  expect play(game, ["look{other}a"]).last_line().starts_with("There's no command \"look")
  expect play(game, ["build{other}(a b)"]).last_line().starts_with("There's no command \"build")
  expect play(game, ["build (a{other} b)"]).last_line().starts_with("There's no fossil \"a")
}

test "a tree that's pasted with no-break spaces wins" {
  game = new_game(:first, 0)
  won = play(game, ["build (A (B ((C E) D)))"]).reply()
  all_loose = play(game, ["join A B", "undo"]).reply()
  expect play(game, [
    "build (A\u{a0}(B ((C E) D)))",
    "undo",
    "build (A (B ((C\u{a0}E) D)))",
    "build\u{a0}(A,\u{a0}(B,\u{a0}((C,\u{a0}E),\u{a0}D)));\u{a0}",
  ]).replies == [won, all_loose, won, ["You have that tree already."]]

  line = "build((G, (K, (C, (((L, (J, (I, H))), F), (E, (D, B)))))), A);"
  pasted = play(new_game(:fifth, 3), [line.replace(" ", "\u{a0}"), "time"])
  expect pasted.replies[0].has("Score: 18 changes. That's par. You win!")
  expect pasted == play(new_game(:fifth, 3), [line, "time"])
}

test "other commands, mistakes and blank lines may have pasted spaces too" {
  game = new_game(:first, 0)
  expect play(game, [
    "look\u{a0}A",
    "\u{a0}join\u{2009}C\u{202f}E",
    "\u{a0}\u{3000} ",
    "join C\u{a0} \u{a0}D",
    "move\u{3000}D\u{a0}to\u{a0}E",
    "time\u{a0}",
    "undo\u{2003}",
  ]) == play(game, ["look A", "join C E", "", "join C D", "move D to E", "time", "undo"])

  mistyped = play(game, ["dig\u{a0}here", "look\u{a0}Zed\u{a0}"])
  expect mistyped.game == game
  expect mistyped.replies
    == [["There's no command \"dig\". Try \"help\"."], ["There's no fossil \"Zed\"."]]
}
