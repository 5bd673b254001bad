import ./samples { pair, small_puzzle }

fn read(line: Str) -> Command? {
  puzzle = small_puzzle()
  parse(line, puzzle.drawer, puzzle.answer)
}

test "commands are read in either case, with any spacing" {
  expect read("  JOIN a\tDulci ") == some(Command.join(:tip(0), :tip(3)))
  expect read(each("move 3 a", "move 3 to a")) == some(Command.move(pair(2, 3), :tip(0)))
  expect read(each("", "  ")) is none
}

test "each kind of mistake is told apart" {
  expect read("dig") fails :unknown_verb("dig")
  expect read(each("join", "join a", "join a b c")) fails :wrong_words(:join)
  expect read("undo 2") fails :wrong_words(:undo)
  expect read("cut 4") fails :unknown_limb("4")
}

test "a move is read with its \"to\" in capitals" {
  expect read("MOVE 3 TO A") == some(Command.move(pair(2, 3), :tip(0)))
}

test "every command that's read in small letters is read the same way in capitals" {
  verb = each(Verb.all)
  words = ["", "a", "dulci", "3", "to"]
  line = "{verb.name} {each(words)} {each(words)} {each(words)}"
  command = read(line) catch _ { return }
  expect read(line.upper_ascii()) == command
}
