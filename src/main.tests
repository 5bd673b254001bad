// These tests run the real main on a simulated machine.
import server/scenarios { becomes_true, run_command, start_command }

fn with_game(scene: fn()) { scenarios.run(main, autostart: false, scene) }

test "each line is answered as it's typed, until the player quits" with scenarios {
  with_game(() => {
    game = start_command("--level 2 --seed 7")
    expect becomes_true(1s, () => game.stdout().contains("Drawer 2: The Quarry Crate (seed 7)"))
    game.type_text("join a b\n")
    expect becomes_true(1s, () => game.stdout().contains("with 5 joins to go"))
    game.type_text("quit\n")
    expect game.wait_for_exit(1s) == 0
  })
}

test "the game ends quietly when its input does" with scenarios {
  with_game(() => {
    result = run_command("", input: "help")
    expect result.exit_code == 0 and result.stderr == "" and result.stdout.contains("move X Y")
  })
}

test "a bad option is refused" with scenarios {
  with_game(() => {
    for arguments in ["--level 0", "--level 6", "--seed -1", "--seed x", "extra"] {
      result = run_command(arguments)
      expect result.exit_code == 2 and result.stdout == ""
    }
  })
}
