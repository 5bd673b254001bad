// These tests run the real main on a simulated machine.
import server/scenarios { becomes_true, run_command, start_command }
import ./players

fn with_game(scene: fn()) { scenarios.run(main, autostart: false, scene) }

test "each line is answered as it's typed, until the player quits" with scenarios {
  with_game(() => {
    game = start_command("--level 2 --seed 7")
    expect becomes_true(1s, () => game.stdout().contains("Drawer 2: The Quarry Crate (seed 7)"))
    game.type_text("join a b\n")
    expect becomes_true(1s, () => game.stdout().contains("with 5 joins to go"))
    game.type_text("quit\n")
    expect game.wait_for_exit(1s) == 0
  })
}

test "the game ends quietly when its input does" with scenarios {
  with_game(() => {
    result = run_command("", input: "help")
    expect result.exit_code == 0 and result.stderr == "" and result.stdout.contains("move X Y")
  })
}

test "with no options, each game opens at the first drawer with a seed of its own" with scenarios {
  with_game(() => {
    opening = run_command("").stdout
    expect opening.starts_with("FROM GIANTS TO SPARROWS\n")
    expect opening.contains("Drawer 1: The Teaching Set")
    expect run_command("").stdout != opening
  })
}

test "a bad option is refused" with scenarios {
  with_game(() => {
    for arguments in ["--level 0", "--level 6", "--seed -1", "--seed x", "extra"] {
      result = run_command(arguments)
      expect result.exit_code == 2 and result.stdout == ""
    }
  })
}

// This is why other files can test the replies without running main.
test "main opens the drawer that's asked for, and prints each reply and a blank line"
    with scenarios {
  (level, seed) = (each(Level.all), each(0, 31))
  lines: List<Str> = [
    "join B C",
    "BUILD((d,\u{a0}(E, c)), (b, A));",
    "",
    "hint",
    "root A",
    "time",
    "move B to 3",
    "changes",
    "\u{3000}look\u{2009}A",
    "build (A\u{200b} B)",
    "cut 2",
    "undo",
    "answer",
    "next",
    "quit",
    "help",
  ]

  game = players.new_game(level, seed)
  paragraphs = [reports.welcome(), reports.overview(game)] + players.play(game, lines).replies
  expected = paragraphs.filter(said => not said.is_empty()).map(said => said.join("\n") + "\n\n")
  with_game(() => {
    result = run_command("--level {level.number()} --seed {seed}", input: lines.join("\n"))
    expect result.exit_code == 0 and result.stdout == expected.join("")
  })
}

// Joins each pair of fossils, types the commands, and returns the last paragraph's lines.
fn reply_after(arguments: Str, pairs: Str, commands: [Str]) -> List<Text> {
  var input = ""
  for pair in pairs.split(',') { input.add("join {pair}\n") }
  result = run_command(arguments, input: "{input}{commands.join("\n")}\n")
  expect result.exit_code == 0
  paragraph = result.stdout.trim_end().split_text("\n\n").last() else panic("nothing was said")
  paragraph.lines().map(line => "{line}")
}

// Types the lines, and returns all that's printed after the opening screen.
fn replies(arguments: Str, lines: [Str]) -> Text {
  result = run_command(arguments, input: lines.join("\n"))
  expect result.exit_code == 0
  result.stdout.strip_prefix(run_command(arguments).stdout) else panic("the opening comes first")
}

test "a winning tree is typed in one line, and taken back by one undo" with scenarios {
  with_game(() => {
    won = replies("--seed 0", ["build (A (B ((C E) D)))"])
    expect won.lines() == [
      "                     age fe sm be ho",
      "┌─A Altotitan        239  ·  ·  ·  ·",
      "1",
      "│ ┌─B Bathysaurus    163  ·  ?  ·  ·",
      "└─2",
      "  │   ┌─C Calovolans 138  ●  ●  ●  ?",
      "  │ ┌─3                      +  +",
      "  │ │ └─E Elatopipio  18  ●  ●  ●  ●",
      "  └─4                     +        +",
      "    └─D Duriraptor    75  ●  ·  ·  ●",
      "                 changes  1  1  1  1",
      "Score: 4 changes. That's par. You win!",
      "Type \"next\" for The Quarry Crate, or keep regrafting.",
      "",
    ]
    expect replies("--seed 0", ["build (A,(B,((C,E),D)));"]) == won
    expect replies("--seed 0", ["build (A (B ((C E) D)))", "undo", "undo"])
      .ends_with("with 4 joins to go. Par is 4.\n\nThere's no move to take back.\n\n")
    expect replies("--seed 0", ["build (A(B((C E)D)))", "next"])
      .starts_with("{won}Drawer 2: The Quarry Crate (seed 0)\n")
  })
}

test "a tree is the same whichever side of each fork is typed first" with scenarios {
  with_game(() => {
    first = "BUILD ((d, (Elato, c)), (b, Altotitan))"
    again = "build ( (A B) ((C E) D) ) ;"
    built = replies("--seed 0", [first])
    expect built.contains("You win!\nThis story may run backwards.")
    expect replies("--seed 0", [again]) == built
    expect replies("--seed 0", [first, again]) == "{built}You have that tree already.\n\n"

    undone = replies("--seed 0", [first, again, "root A", "undo", "undo", "undo"])
    expect undone.count(built) == 2
    expect undone.ends_with("with 4 joins to go. Par is 4.\n\nThere's no move to take back.\n\n")
  })
}

test "a build replaces several trees, and undo brings them back" with scenarios {
  with_game(() => {
    game = "--level 2 --seed 9"
    ladder = "build (A (B (C (D (E (F G))))))"
    expect reply_after(game, "A G, B C", [ladder])
      == reply_after(game, "F G, E F, D E, C D, B C, A B", [])
    expect reply_after(game, "A G, B C", [ladder, "hint"])
      == reply_after(game, "F G, E F, D E, C D, B C, A B", ["hint"])

    after_one = replies(game, ["join A G"])
    two_trees = replies(game, ["join A G", "join B C"]).trim_prefix(after_one)
    expect replies(game, ["join A G", "join B C", ladder, "hint", "undo"]).ends_with(two_trees)
  })
}

test "a build's form is judged before its words" with scenarios {
  with_game(() => {
    usage = "Type \"build (A (B ...))\" to write out a whole tree, with each fork in brackets."
    faults: List<(Str, Str)> = [
      ("build", usage),
      ("build (A (B ((C E) D))", usage),
      ("build (A (B ((C E) D))))", usage),
      ("build (A (B (C D E)))", usage),
      ("build ((A (B ((C E) D))))", usage),
      ("build A (B ((C E) D))", usage),
      ("build (A (B ((C E) D)));;", usage),
      ("build (A (B (Zed ((C E) (D Y)))))", "There's no fossil \"Zed\"."),
      ("build ((A 1) (B ((C E) D)))", "There's no fossil \"1\"."),
      ("build (A (B (Zed (C E) D)))", usage),
    ]

    for (line, reply) in faults {
      expect replies("--seed 0", [line, "undo"]) == "{reply}\n\nThere's no move to take back.\n\n"
    }
  })
}

test "a built tree's forks have the numbers that time and move go by" with scenarios {
  with_game(() => {
    game = "--level 3 --seed 0"
    pairs = "B E, B H, B D, C F, B C, B G, A B"
    line = "build (A (G ((C F) (D (H (B E))))))"
    built = reply_after(game, pairs, []).join("\n")
    gaps = reply_after(game, pairs, ["time"]).join("\n")
    moved = reply_after(game, pairs, ["move B 3"]).join("\n")
    expect replies(game, [line, "time", "move B 3", line, "undo"])
      == "{built}\n\n{gaps}\n\n{moved}\n\n{built}\n\n{moved}\n\n"
  })
}

test "twelve fossils are typed in one line" with scenarios {
  with_game(() => {
    line = "build ((G,(K,(C,(((L,(J,(I,H))),F),(E,(D,B)))))),A);"
    said = replies("--level 5 --seed 3", [line, "time"]).lines()
    expect said.has("Score: 18 changes. That's par. You win!")
    expect said.has("33 million years to fork 11 (B D E F H I J L C K G), from 237 to 204")
    expect said.last_items(3) == [
      "Ghost time: 662 million years. The tree that set par has 662.",
      "Try \"move 2 4\": it saves 51 million years, and adds no change.",
      "",
    ]
  })
}

test "build needs no space before its first bracket" with scenarios {
  with_game(() => {
    won = replies("--seed 0", ["build(A,(B,((C,E),D)));"])
    expect won.contains("Score: 4 changes. That's par. You win!")
    expect replies("--seed 0", [
      "build(A,(B,((C,E),D)));",
      "build (A (B ((C E) D)))",
      "undo",
      "undo",
    ]) == "{won}You have that tree already.\n\n{loose_again()}There's no move to take back.\n\n"

    usage = "Type \"build (A (B ...))\" to write out a whole tree, with each fork in brackets."
    faults: List<(Str, Str)> = [
      ("Build(E C)", "You have that tree already."),
      ("build(A B C)", usage),
      ("build(", usage),
      ("build(A Zed)", "There's no fossil \"Zed\"."),
      ("build((A C) Calo)", "You've named C Calovolans more than once."),
    ]

    joined = replies("--seed 0", ["join C E"])
    for (line, reply) in faults {
      expect replies("--seed 0", ["  BUILD(c e)", line, "undo"])
        == "{joined}{reply}\n\n{loose_again()}"
    }
  })
}

// The reply to an undo that leaves every fossil loose, with seed 0.
fn loose_again() -> Text {
  replies("--seed 0", ["join A B", "undo"]).trim_prefix(replies("--seed 0", ["join A B"]))
}

test "no other word that runs into a bracket or a fossil is a command" with scenarios {
  with_game(() => {
    lines: List<(Str, Str)> = [
      ("buildA", "buildA"),
      ("builds(A B)", "builds(A"),
      ("build,(A B)", "build,(A"),
      ("join(A B)", "join(A"),
      ("build)", "build)"),
    ]

    for (line, word) in lines {
      expect replies("--seed 0", [line, "undo"])
        == "There's no command \"{word}\". Try \"help\".\n\nThere's no move to take back.\n\n"
    }
  })
}

test "a tree that's pasted with no-break spaces wins" with scenarios {
  with_game(() => {
    won = replies("--seed 0", ["build (A (B ((C E) D)))"])
    expect replies("--seed 0", [
      "build (A\u{a0}(B ((C E) D)))",
      "undo",
      "build (A (B ((C\u{a0}E) D)))",
      "build\u{a0}(A,\u{a0}(B,\u{a0}((C,\u{a0}E),\u{a0}D)));\u{a0}",
    ]) == "{won}{loose_again()}{won}You have that tree already.\n\n"

    line = "build((G, (K, (C, (((L, (J, (I, H))), F), (E, (D, B)))))), A);"
    said = replies("--level 5 --seed 3", [line.replace(" ", "\u{a0}"), "time"])
    expect said.contains("Score: 18 changes. That's par. You win!")
    expect said == replies("--level 5 --seed 3", [line, "time"])
  })
}

test "other commands, mistakes and blank lines may have pasted spaces too" with scenarios {
  with_game(() => {
    expect replies("--seed 0", [
      "look\u{a0}A",
      "\u{a0}join\u{2009}C\u{202f}E",
      "\u{a0}\u{3000} ",
      "join C\u{a0} \u{a0}D",
      "move\u{3000}D\u{a0}to\u{a0}E",
      "time\u{a0}",
      "undo\u{2003}",
    ]) == replies("--seed 0", ["look A", "join C E", "join C D", "move D to E", "time", "undo"])

    usage = "Type \"build (A (B ...))\" to write out a whole tree, with each fork in brackets."
    faults: List<(Str, Str)> = [
      ("dig\u{a0}here", "There's no command \"dig\". Try \"help\"."),
      ("look\u{a0}Zed\u{a0}", "There's no fossil \"Zed\"."),
      ("build (A\u{a0}Zed)", "There's no fossil \"Zed\"."),
      ("build (A\u{a0}B\u{a0}C)", usage),
      ("build (A\u{200b} B)", "There's no fossil \"A\u{200b}\"."),
    ]

    for (line, reply) in faults {
      expect replies("--seed 0", [line, "undo"]) == "{reply}\n\nThere's no move to take back.\n\n"
    }
  })
}

test "a space that Unicode takes for a line break doesn't end a line" with scenarios {
  with_game(() => {
    for space in ["\r", "\u{b}", "\u{c}", "\u{85}", "\u{2028}", "\u{2029}"] {
      expect replies("--seed 0", ["look{space}A"]) == replies("--seed 0", ["look A"])
    }
  })
}
