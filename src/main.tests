// These tests run the real main on a simulated machine.
import server/scenarios { becomes_true, run_command, start_command }
import ./players

fn with_game(scene: fn()) { scenarios.run(main, autostart: false, scene) }

test "each line is answered as it's typed, until the player quits" with scenarios {
  with_game(() => {
    game = start_command("--level 2 --seed 7")
    expect becomes_true(1s, () => game.stdout().contains("Drawer 2: The Quarry Crate (seed 7)"))
    game.type_text("join a b\n")
    expect becomes_true(1s, () => game.stdout().contains("with 5 joins to go"))
    game.type_text("quit\n")
    expect game.wait_for_exit(1s) == 0
  })
}

test "the game ends quietly when its input does" with scenarios {
  with_game(() => {
    result = run_command("", input: "help")
    expect result.exit_code == 0 and result.stderr == "" and result.stdout.contains("move X Y")
  })
}

test "with no options, each game opens at the first drawer with a seed of its own" with scenarios {
  with_game(() => {
    opening = run_command("").stdout
    expect opening.starts_with("FROM GIANTS TO SPARROWS\n")
    expect opening.contains("Drawer 1: The Teaching Set")
    expect run_command("").stdout != opening
  })
}

test "a bad option is refused" with scenarios {
  with_game(() => {
    for arguments in ["--level 0", "--level 6", "--seed -1", "--seed x", "extra"] {
      result = run_command(arguments)
      expect result.exit_code == 2 and result.stdout == ""
    }
  })
}

// This is why other files can test the replies without running main.
test "main opens the drawer that's asked for, and prints each reply and a blank line"
    with scenarios {
  (level, seed) = (each(Level.all), each(0, 31))
  lines: List<Str> = [
    "join B C",
    "BUILD((d,\u{a0}(E, c)), (b, A));",
    "",
    "hint",
    "root A",
    "time",
    "move B to 3",
    "changes",
    "\u{3000}look\u{2009}A",
    "build (A\u{200b} B)",
    "cut 2",
    "undo",
    "answer",
    "next",
    "quit",
    "help",
  ]

  game = players.new_game(level, seed)
  paragraphs = [reports.welcome(), reports.overview(game)] + players.play(game, lines).replies
  expected = paragraphs.filter(said => not said.is_empty()).map(said => said.join("\n") + "\n\n")
  with_game(() => {
    result = run_command("--level {level.number()} --seed {seed}", input: lines.join("\n"))
    expect result.exit_code == 0 and result.stdout == expected.join("")
  })
}

// Types the lines, and returns all that's printed after the opening screen.
fn replies(arguments: Str, lines: [Str]) -> Text {
  result = run_command(arguments, input: lines.join("\n"))
  expect result.exit_code == 0
  result.stdout.strip_prefix(run_command(arguments).stdout) else panic("the opening comes first")
}

// The reply to an undo that leaves every fossil loose, with seed 0.
fn loose_again() -> Text {
  replies("--seed 0", ["join A B", "undo"]).trim_prefix(replies("--seed 0", ["join A B"]))
}

test "a tree that's pasted with no-break spaces wins" with scenarios {
  with_game(() => {
    won = replies("--seed 0", ["build (A (B ((C E) D)))"])
    expect replies("--seed 0", [
      "build (A\u{a0}(B ((C E) D)))",
      "undo",
      "build (A (B ((C\u{a0}E) D)))",
      "build\u{a0}(A,\u{a0}(B,\u{a0}((C,\u{a0}E),\u{a0}D)));\u{a0}",
    ]) == "{won}{loose_again()}{won}You have that tree already.\n\n"

    line = "build((G, (K, (C, (((L, (J, (I, H))), F), (E, (D, B)))))), A);"
    said = replies("--level 5 --seed 3", [line.replace(" ", "\u{a0}"), "time"])
    expect said.contains("Score: 18 changes. That's par. You win!")
    expect said == replies("--level 5 --seed 3", [line, "time"])
  })
}

test "other commands, mistakes and blank lines may have pasted spaces too" with scenarios {
  with_game(() => {
    expect replies("--seed 0", [
      "look\u{a0}A",
      "\u{a0}join\u{2009}C\u{202f}E",
      "\u{a0}\u{3000} ",
      "join C\u{a0} \u{a0}D",
      "move\u{3000}D\u{a0}to\u{a0}E",
      "time\u{a0}",
      "undo\u{2003}",
    ]) == replies("--seed 0", ["look A", "join C E", "join C D", "move D to E", "time", "undo"])

    usage = "Type \"build (A (B ...))\" to write out a whole tree, with each fork in brackets."
    faults: List<(Str, Str)> = [
      ("dig\u{a0}here", "There's no command \"dig\". Try \"help\"."),
      ("look\u{a0}Zed\u{a0}", "There's no fossil \"Zed\"."),
      ("build (A\u{a0}Zed)", "There's no fossil \"Zed\"."),
      ("build (A\u{a0}B\u{a0}C)", usage),
      ("build (A\u{200b} B)", "There's no fossil \"A\u{200b}\"."),
    ]

    for (line, reply) in faults {
      expect replies("--seed 0", [line, "undo"]) == "{reply}\n\nThere's no move to take back.\n\n"
    }
  })
}

test "a space that Unicode takes for a line break doesn't end a line" with scenarios {
  with_game(() => {
    for space in ["\r", "\u{b}", "\u{c}", "\u{85}", "\u{2028}", "\u{2029}"] {
      expect replies("--seed 0", ["look{space}A"]) == replies("--seed 0", ["look A"])
    }
  })
}
