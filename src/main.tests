// What only main decides: the options, where a line ends, how replies are printed and the exit
// code. These tests run the real main on a simulated machine.
import server/scenarios { becomes_true, run_command, start_command }
import ./players

fn with_game(scene: fn()) { scenarios.run(main, autostart: false, scene) }

test "each line is answered as it's typed, until the player quits" with scenarios {
  with_game(() => {
    game = start_command("--level 2 --seed 7")
    expect becomes_true(1s, () => game.stdout().contains("Drawer 2: The Quarry Crate (seed 7)"))
    game.type_text("join a b\n")
    expect becomes_true(1s, () => game.stdout().contains("with 5 joins to go"))
    game.type_text("quit\n")
    expect game.wait_for_exit(1s) == 0
  })
}

test "the game ends quietly when its input does" with scenarios {
  with_game(() => {
    result = run_command("", input: "help")
    expect result.exit_code == 0 and result.stderr == "" and result.stdout.contains("move X Y")
  })
}

test "with no options, each game opens at the first drawer with a seed of its own" with scenarios {
  with_game(() => {
    opening = run_command("").stdout
    expect opening.starts_with("FROM GIANTS TO SPARROWS\n")
    expect opening.contains("Drawer 1: The Teaching Set")
    expect run_command("").stdout != opening
  })
}

test "a bad option is refused" with scenarios {
  with_game(() => {
    for arguments in ["--level 0", "--level 6", "--seed -1", "--seed x", "extra"] {
      result = run_command(arguments)
      expect result.exit_code == 2 and result.stdout == ""
    }

    expect run_command("--level 6").stderr.contains("level")
  })
}

// This is why other files can test the replies without running main.
test "main opens the drawer that's asked for, and prints each reply and a blank line"
    with scenarios {
  (level, seed) = (each(Level.all), each(0, 31))
  lines: List<Str> = [
    "join B C",
    "BUILD((d,\u{a0}(E, c)), (b, A));",
    "",
    "hint",
    "root A",
    "time",
    "move B to 3",
    "changes",
    "\u{3000}look\u{2009}A",
    "build (A\u{200b} B)",
    "cut 2",
    "undo",
    "answer",
    "next",
    "quit",
    "help",
  ]

  game = players.new_game(level, seed)
  paragraphs = [reports.welcome(), reports.overview(game)] + players.play(game, lines).replies
  expected = paragraphs.filter(said => not said.is_empty()).map(said => said.join("\n") + "\n\n")
  with_game(() => {
    result = run_command("--level {level.number()} --seed {seed}", input: lines.join("\n"))
    expect result.exit_code == 0 and result.stdout == expected.join("")
  })
}

test "a space that Unicode takes for a line break doesn't end a line" with scenarios {
  with_game(() => {
    plain = run_command("--seed 0", input: "look A")
    expect plain.exit_code == 0 and plain.stdout.contains("A Altotitan lived")
    for space in ["\r", "\u{b}", "\u{c}", "\u{85}", "\u{2028}", "\u{2029}"] {
      expect run_command("--seed 0", input: "look{space}A") == plain
    }
  })
}
