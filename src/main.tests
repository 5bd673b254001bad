// These tests run the real main on a simulated machine.
import server/scenarios { becomes_true, run_command, start_command }

fn with_game(scene: fn()) { scenarios.run(main, autostart: false, scene) }

test "each line is answered as it's typed, until the player quits" with scenarios {
  with_game(() => {
    game = start_command("--level 2 --seed 7")
    expect becomes_true(1s, () => game.stdout().contains("Drawer 2: The Quarry Crate (seed 7)"))
    game.type_text("join a b\n")
    expect becomes_true(1s, () => game.stdout().contains("with 5 joins to go"))
    game.type_text("quit\n")
    expect game.wait_for_exit(1s) == 0
  })
}

test "the game ends quietly when its input does" with scenarios {
  with_game(() => {
    result = run_command("", input: "help")
    expect result.exit_code == 0 and result.stderr == "" and result.stdout.contains("move X Y")
  })
}

test "with no options, each game opens at the first drawer with a seed of its own" with scenarios {
  with_game(() => {
    opening = run_command("").stdout
    expect opening.starts_with("FROM GIANTS TO SPARROWS\n")
    expect opening.contains("Drawer 1: The Teaching Set")
    expect run_command("").stdout != opening
  })
}

test "a bad option is refused" with scenarios {
  with_game(() => {
    for arguments in ["--level 0", "--level 6", "--seed -1", "--seed x", "extra"] {
      result = run_command(arguments)
      expect result.exit_code == 2 and result.stdout == ""
    }
  })
}

// Joins each pair of fossils, types the commands, and returns the last paragraph's lines.
fn reply_after(arguments: Str, pairs: Str, commands: [Str]) -> List<Text> {
  var input = ""
  for pair in pairs.split(',') { input.add("join {pair}\n") }
  result = run_command(arguments, input: "{input}{commands.join("\n")}\n")
  expect result.exit_code == 0
  paragraph = result.stdout.trim_end().split_text("\n\n").last() else panic("nothing was said")
  paragraph.lines().map(line => "{line}")
}

fn hint_after(arguments: Str, pairs: Str) -> List<Text> { reply_after(arguments, pairs, ["hint"]) }

test "a hint on a winning tree says that the tree at par scores no lower" with scenarios {
  with_game(() => {
    // This one beats par by 1, and no tree scores less.
    expect hint_after("--level 3 --seed 31", "F H, B F, B E, B G, B C, B D, A B") == [
      "Your tree makes \"beak\" evolve twice:",
      "  gained at H Halopasser, by 27 million years ago",
      "  gained at E Echinodon, by 116 million years ago",
      "There's a tree at par in which it changes once, but its score is no lower.",
    ]
    expect hint_after("--level 2 --seed 9", "B D, E G, C E, C F, B C, A B") == [
      "Your tree makes \"tail club\" evolve twice:",
      "  gained at D Dendrodon, by 116 million years ago",
      "  gained at F Fulvidraco, by 42 million years ago",
      "There's a tree at par in which it changes once, but its score is no lower.",
    ]
  })
}

test "a hint on unfinished trees that aren't over par promises nothing" with scenarios {
  with_game(() => {
    expect hint_after("--level 2 --seed 9", "B D, E G, C E, C F, B C") == [
      "Your tree makes \"tail club\" evolve twice:",
      "  gained at D Dendrodon, by 116 million years ago",
      "  gained at F Fulvidraco, by 42 million years ago",
      "There's a tree at par in which it changes once.",
    ]
    expect hint_after("--level 3 --seed 31", "F H, B F, B E, B G, B C, B D").last()
      == "There's a tree at par in which it changes once."
  })
}

test "a hint over par says that you can do better, finished or not" with scenarios {
  with_game(() => {
    expect hint_after("--level 2 --seed 9", "F G, E F, D E, C D, B C, A B") == [
      "Your tree makes \"feathers\" evolve 3 times:",
      "  gained at C Cupripteryx, by 144 million years ago",
      "  gained at E Elatopasser, by 100 million years ago",
      "  gained at G Glaucopasser, by 8 million years ago",
      "You can do better: there's a tree at par in which it changes once.",
    ]
    expect hint_after("--level 2 --seed 9", "A G, B E, A B") == [
      "Your tree makes \"feathers\" evolve twice:",
      "  gained at G Glaucopasser, by 8 million years ago",
      "  gained at E Elatopasser, by 100 million years ago",
      "You can do better: there's a tree at par in which it changes once.",
    ]
  })
}

test "a trait that changes as often in the tree that set par may be no mistake" with scenarios {
  with_game(() => {
    expect hint_after("--level 2 --seed 9", "D F, B D, E G, C E, B C, A B") == [
      "Your tree makes \"nose horn\" evolve twice:",
      "  gained at B Bellidraco, by 176 million years ago",
      "  gained at D Dendrodon, by 116 million years ago",
      "That may be no mistake: there's a tree at par in which it changes twice.",
    ]
  })
}

test "until the fossils are in one tree, time counts every tree" with scenarios {
  with_game(() => {
    expect reply_after("--level 2 --seed 9", "A G, B C, B D, B E", ["time"]) == [
      "214 million years to G Glaucopasser, from 222 to 8",
      "76 million years to E Elatopasser, from 176 to 100",
      "60 million years to D Dendrodon, from 176 to 116",
      "32 million years to C Cupripteryx, from 176 to 144",
      "Ghost time so far: 382 million years.",
    ]
    expect reply_after("--level 2 --seed 9", "A G, B C, B D, B E", ["ROOT c", "time"]) == [
      "214 million years to G Glaucopasser, from 222 to 8",
      "60 million years to fork 3 (D E), from 176 to 116",
      "32 million years to C Cupripteryx, from 176 to 144",
      "16 million years to E Elatopasser, from 116 to 100",
      "Ghost time so far: 322 million years.",
    ]
  })
}

test "time advises root A until A branches off first, winning or not" with scenarios {
  with_game(() => {
    expect reply_after("--level 1 --seed 0", "A B, A D, A C, A E", ["time"]) == [
      "221 million years to E Elatopipio, from 239 to 18",
      "164 million years to D Duriraptor, from 239 to 75",
      "101 million years to C Calovolans, from 239 to 138",
      "76 million years to B Bathysaurus, from 239 to 163",
      "Ghost time: 562 million years. The tree that set par has 284.",
      "Try \"root A\": it saves 278 million years, and adds no change.",
    ]
    expect reply_after("--level 1 --seed 0", "A B, A D, A C, A E", ["root A", "time"]) == [
      "120 million years to E Elatopipio, from 138 to 18",
      "76 million years to fork 2 (B C E D), from 239 to 163",
      "63 million years to D Duriraptor, from 138 to 75",
      "25 million years to fork 4 (C E D), from 163 to 138",
      "Ghost time: 284 million years. The tree that set par has 284.",
      "No one move saves time without adding a change.",
    ]

    ladder = "F G, E F, D E, C D, B C, A B"
    expect reply_after("--level 2 --seed 9", ladder, ["root 5", "time"]) == [
      "122 million years to fork 5 (E F G), from 222 to 100",
      "106 million years to D Dendrodon, from 222 to 116",
      "78 million years to C Cupripteryx, from 222 to 144",
      "58 million years to fork 6 (F G), from 100 to 42",
      "46 million years to B Bellidraco, from 222 to 176",
      "34 million years to G Glaucopasser, from 42 to 8",
      "Ghost time: 444 million years. The tree that set par has 348.",
      "Try \"root A\": it saves 230 million years, and adds no change.",
    ]
    expect reply_after("--level 2 --seed 9", ladder, ["root 5", "root A", "root A"])
      == ["The root is there already."]
  })
}

test "time then advises the move that saves most, even past par's ghost time" with scenarios {
  with_game(() => {
    pairs = "B E, B H, B D, C F, B C, B G, A B"
    expect reply_after("--level 3 --seed 0", pairs, ["time"]).last_items(2) == [
      "Ghost time: 676 million years. The tree that set par has 576.",
      "Try \"move B 3\": it saves 100 million years, and adds no change.",
    ]
    expect reply_after("--level 3 --seed 0", pairs, ["move B 3", "time"]).last_items(2) == [
      "Ghost time: 576 million years. The tree that set par has 576.",
      "Try \"move 2 5\": it saves 31 million years, and adds no change.",
    ]
  })
}

test "time settles ties between gaps, and between moves" with scenarios {
  with_game(() => {
    expect reply_after("--level 2 --seed 0", "B G, C F, C E, B C, B D, A B", ["time"]).last()
      == "Try \"move C D\": it saves 76 million years, and adds no change."
    expect reply_after("--level 2 --seed 10", "F G, C F, C E, B C, B D, A B", ["time"]) == [
      "76 million years to fork 4 (F G), from 141 to 65",
      "76 million years to D Duripluma, from 196 to 120",
      "66 million years to E Elatodraco, from 141 to 75",
      "55 million years to fork 5 (C F G E), from 196 to 141",
      "43 million years to G Gelidovolans, from 65 to 22",
      "27 million years to fork 6 (B C F G E D), from 223 to 196",
      "Ghost time: 343 million years. The tree that set par has 508.",
      "Try \"move D 4\": it saves 76 million years, and adds no change.",
    ]
  })
}

// Types the lines, and returns all that's printed after the opening screen.
fn replies(arguments: Str, lines: [Str]) -> Text {
  result = run_command(arguments, input: lines.join("\n"))
  expect result.exit_code == 0
  result.stdout.strip_prefix(run_command(arguments).stdout) else panic("the opening comes first")
}

test "a winning tree is typed in one line, and taken back by one undo" with scenarios {
  with_game(() => {
    won = replies("--seed 0", ["build (A (B ((C E) D)))"])
    expect won.lines() == [
      "                     age fe sm be ho",
      "┌─A Altotitan        239  ·  ·  ·  ·",
      "1",
      "│ ┌─B Bathysaurus    163  ·  ?  ·  ·",
      "└─2",
      "  │   ┌─C Calovolans 138  ●  ●  ●  ?",
      "  │ ┌─3                      +  +",
      "  │ │ └─E Elatopipio  18  ●  ●  ●  ●",
      "  └─4                     +        +",
      "    └─D Duriraptor    75  ●  ·  ·  ●",
      "                 changes  1  1  1  1",
      "Score: 4 changes. That's par. You win!",
      "Type \"next\" for The Quarry Crate, or keep regrafting.",
      "",
    ]
    expect replies("--seed 0", ["build (A,(B,((C,E),D)));"]) == won
    expect replies("--seed 0", ["build (A (B ((C E) D)))", "undo", "undo"])
      .ends_with("with 4 joins to go. Par is 4.\n\nThere's no move to take back.\n\n")
    expect replies("--seed 0", ["build (A(B((C E)D)))", "next"])
      .starts_with("{won}Drawer 2: The Quarry Crate (seed 0)\n")
  })
}

test "a tree is the same whichever side of each fork is typed first" with scenarios {
  with_game(() => {
    first = "BUILD ((d, (Elato, c)), (b, Altotitan))"
    again = "build ( (A B) ((C E) D) ) ;"
    built = replies("--seed 0", [first])
    expect built.contains("You win!\nThis story may run backwards.")
    expect replies("--seed 0", [again]) == built
    expect replies("--seed 0", [first, again]) == "{built}You have that tree already.\n\n"

    undone = replies("--seed 0", [first, again, "root A", "undo", "undo", "undo"])
    expect undone.count(built) == 2
    expect undone.ends_with("with 4 joins to go. Par is 4.\n\nThere's no move to take back.\n\n")
  })
}

test "a build replaces several trees, and undo brings them back" with scenarios {
  with_game(() => {
    game = "--level 2 --seed 9"
    ladder = "build (A (B (C (D (E (F G))))))"
    expect reply_after(game, "A G, B C", [ladder])
      == reply_after(game, "F G, E F, D E, C D, B C, A B", [])
    expect reply_after(game, "A G, B C", [ladder, "hint"])
      == hint_after(game, "F G, E F, D E, C D, B C, A B")

    after_one = replies(game, ["join A G"])
    two_trees = replies(game, ["join A G", "join B C"]).trim_prefix(after_one)
    expect replies(game, ["join A G", "join B C", ladder, "hint", "undo"]).ends_with(two_trees)
  })
}

test "a build's form is judged before its words" with scenarios {
  with_game(() => {
    usage = "Type \"build (A (B ...))\" to write out a whole tree, with each fork in brackets."
    faults: List<(Str, Str)> = [
      ("build", usage),
      ("build (A (B ((C E) D))", usage),
      ("build (A (B ((C E) D))))", usage),
      ("build (A (B (C D E)))", usage),
      ("build ((A (B ((C E) D))))", usage),
      ("build A (B ((C E) D))", usage),
      ("build (A (B ((C E) D)));;", usage),
      ("build (A (B (Zed ((C E) (D Y)))))", "There's no fossil \"Zed\"."),
      ("build ((A 1) (B ((C E) D)))", "There's no fossil \"1\"."),
      ("build (A (B (Zed (C E) D)))", usage),
    ]

    for (line, reply) in faults {
      expect replies("--seed 0", [line, "undo"]) == "{reply}\n\nThere's no move to take back.\n\n"
    }
  })
}

test "a built tree's forks have the numbers that time and move go by" with scenarios {
  with_game(() => {
    game = "--level 3 --seed 0"
    pairs = "B E, B H, B D, C F, B C, B G, A B"
    line = "build (A (G ((C F) (D (H (B E))))))"
    built = reply_after(game, pairs, []).join("\n")
    gaps = reply_after(game, pairs, ["time"]).join("\n")
    moved = reply_after(game, pairs, ["move B 3"]).join("\n")
    expect replies(game, [line, "time", "move B 3", line, "undo"])
      == "{built}\n\n{gaps}\n\n{moved}\n\n{built}\n\n{moved}\n\n"
  })
}

test "twelve fossils are typed in one line" with scenarios {
  with_game(() => {
    line = "build ((G,(K,(C,(((L,(J,(I,H))),F),(E,(D,B)))))),A);"
    said = replies("--level 5 --seed 3", [line, "time"]).lines()
    expect said.has("Score: 18 changes. That's par. You win!")
    expect said.has("33 million years to fork 11 (B D E F H I J L C K G), from 237 to 204")
    expect said.last_items(3) == [
      "Ghost time: 662 million years. The tree that set par has 662.",
      "Try \"move 2 4\": it saves 51 million years, and adds no change.",
      "",
    ]
  })
}

test "build needs no space before its first bracket" with scenarios {
  with_game(() => {
    won = replies("--seed 0", ["build(A,(B,((C,E),D)));"])
    expect won.contains("Score: 4 changes. That's par. You win!")
    expect replies("--seed 0", [
      "build(A,(B,((C,E),D)));",
      "build (A (B ((C E) D)))",
      "undo",
      "undo",
    ]) == "{won}You have that tree already.\n\n{loose_again()}There's no move to take back.\n\n"

    usage = "Type \"build (A (B ...))\" to write out a whole tree, with each fork in brackets."
    faults: List<(Str, Str)> = [
      ("Build(E C)", "You have that tree already."),
      ("build(A B C)", usage),
      ("build(", usage),
      ("build(A Zed)", "There's no fossil \"Zed\"."),
      ("build((A C) Calo)", "You've named C Calovolans more than once."),
    ]

    joined = replies("--seed 0", ["join C E"])
    for (line, reply) in faults {
      expect replies("--seed 0", ["  BUILD(c e)", line, "undo"])
        == "{joined}{reply}\n\n{loose_again()}"
    }
  })
}

// The reply to an undo that leaves every fossil loose, with seed 0.
fn loose_again() -> Text {
  replies("--seed 0", ["join A B", "undo"]).trim_prefix(replies("--seed 0", ["join A B"]))
}

test "no other word that runs into a bracket or a fossil is a command" with scenarios {
  with_game(() => {
    lines: List<(Str, Str)> = [
      ("buildA", "buildA"),
      ("builds(A B)", "builds(A"),
      ("build,(A B)", "build,(A"),
      ("join(A B)", "join(A"),
      ("build)", "build)"),
    ]

    for (line, word) in lines {
      expect replies("--seed 0", [line, "undo"])
        == "There's no command \"{word}\". Try \"help\".\n\nThere's no move to take back.\n\n"
    }
  })
}

test "a tree that's pasted with no-break spaces wins" with scenarios {
  with_game(() => {
    won = replies("--seed 0", ["build (A (B ((C E) D)))"])
    expect replies("--seed 0", [
      "build (A\u{a0}(B ((C E) D)))",
      "undo",
      "build (A (B ((C\u{a0}E) D)))",
      "build\u{a0}(A,\u{a0}(B,\u{a0}((C,\u{a0}E),\u{a0}D)));\u{a0}",
    ]) == "{won}{loose_again()}{won}You have that tree already.\n\n"

    line = "build((G, (K, (C, (((L, (J, (I, H))), F), (E, (D, B)))))), A);"
    said = replies("--level 5 --seed 3", [line.replace(" ", "\u{a0}"), "time"])
    expect said.contains("Score: 18 changes. That's par. You win!")
    expect said == replies("--level 5 --seed 3", [line, "time"])
  })
}

test "other commands, mistakes and blank lines may have pasted spaces too" with scenarios {
  with_game(() => {
    expect replies("--seed 0", [
      "look\u{a0}A",
      "\u{a0}join\u{2009}C\u{202f}E",
      "\u{a0}\u{3000} ",
      "join C\u{a0} \u{a0}D",
      "move\u{3000}D\u{a0}to\u{a0}E",
      "time\u{a0}",
      "undo\u{2003}",
    ]) == replies("--seed 0", ["look A", "join C E", "join C D", "move D to E", "time", "undo"])

    usage = "Type \"build (A (B ...))\" to write out a whole tree, with each fork in brackets."
    faults: List<(Str, Str)> = [
      ("dig\u{a0}here", "There's no command \"dig\". Try \"help\"."),
      ("look\u{a0}Zed\u{a0}", "There's no fossil \"Zed\"."),
      ("build (A\u{a0}Zed)", "There's no fossil \"Zed\"."),
      ("build (A\u{a0}B\u{a0}C)", usage),
      ("build (A\u{200b} B)", "There's no fossil \"A\u{200b}\"."),
    ]

    for (line, reply) in faults {
      expect replies("--seed 0", [line, "undo"]) == "{reply}\n\nThere's no move to take back.\n\n"
    }
  })
}

test "a space that Unicode takes for a line break doesn't end a line" with scenarios {
  with_game(() => {
    for space in ["\r", "\u{b}", "\u{c}", "\u{85}", "\u{2028}", "\u{2029}"] {
      expect replies("--seed 0", ["look{space}A"]) == replies("--seed 0", ["look A"])
    }
  })
}
