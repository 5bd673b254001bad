// The advice that `time` ends with.
import ./players { joined_game, new_game, play }
import ./puzzles { Level }
import ./samples { Shape }

test "time advises root A until A branches off first, winning or not" {
  expect play(joined_game(:first, 0, "A B, A D, A C, A E"), ["time"]).reply() == [
    "221 million years to E Elatopipio, from 239 to 18",
    "164 million years to D Duriraptor, from 239 to 75",
    "101 million years to C Calovolans, from 239 to 138",
    "76 million years to B Bathysaurus, from 239 to 163",
    "Ghost time: 562 million years. The tree that set par has 284.",
    "Try \"root A\": it saves 278 million years, and adds no change.",
  ]
  expect play(joined_game(:first, 0, "A B, A D, A C, A E"), ["root A", "time"]).reply() == [
    "120 million years to E Elatopipio, from 138 to 18",
    "76 million years to fork 2 (B C E D), from 239 to 163",
    "63 million years to D Duriraptor, from 138 to 75",
    "25 million years to fork 4 (C E D), from 163 to 138",
    "Ghost time: 284 million years. The tree that set par has 284.",
    "No one move saves time without adding a change.",
  ]

  ladder = "F G, E F, D E, C D, B C, A B"
  expect play(joined_game(:second, 9, ladder), ["root 5", "time"]).reply() == [
    "122 million years to fork 5 (E F G), from 222 to 100",
    "106 million years to D Dendrodon, from 222 to 116",
    "78 million years to C Cupripteryx, from 222 to 144",
    "58 million years to fork 6 (F G), from 100 to 42",
    "46 million years to B Bellidraco, from 222 to 176",
    "34 million years to G Glaucopasser, from 42 to 8",
    "Ghost time: 444 million years. The tree that set par has 348.",
    "Try \"root A\": it saves 230 million years, and adds no change.",
  ]
  expect play(joined_game(:second, 9, ladder), ["root 5", "root A", "root A"]).reply()
    == ["The root is there already."]
}

test "time then advises the move that saves most, even past par's ghost time" {
  pairs = "B E, B H, B D, C F, B C, B G, A B"
  expect play(joined_game(:third, 0, pairs), ["time"]).reply().last_items(2) == [
    "Ghost time: 676 million years. The tree that set par has 576.",
    "Try \"move B 3\": it saves 100 million years, and adds no change.",
  ]
  expect play(joined_game(:third, 0, pairs), ["move B 3", "time"]).reply().last_items(2) == [
    "Ghost time: 576 million years. The tree that set par has 576.",
    "Try \"move 2 5\": it saves 31 million years, and adds no change.",
  ]
}

test "time settles ties between gaps, and between moves" {
  expect play(joined_game(:second, 0, "B G, C F, C E, B C, B D, A B"), ["time"]).last_line()
    == "Try \"move C D\": it saves 76 million years, and adds no change."
  expect play(joined_game(:second, 10, "F G, C F, C E, B C, B D, A B"), ["time"]).reply() == [
    "76 million years to fork 4 (F G), from 141 to 65",
    "76 million years to D Duripluma, from 196 to 120",
    "66 million years to E Elatodraco, from 141 to 75",
    "55 million years to fork 5 (C F G E), from 196 to 141",
    "43 million years to G Gelidovolans, from 65 to 22",
    "27 million years to fork 6 (B C F G E D), from 223 to 196",
    "Ghost time: 343 million years. The tree that set par has 508.",
    "Try \"move D 4\": it saves 76 million years, and adds no change.",
  ]
}

test "advice from time, typed as shown, saves what it says and adds no change, until none is left" (
  level: Level,
  seed: Size,
  shape: Shape,
) {
  var game = new_game(level, seed)
  game.move_to(samples.bench_of(samples.tree_of(shape, level.fossils)))
  loop {
    line = play(game, ["time"]).last_line()
    [_, typed, promise] = line.split('"').list() else break
    after = play(game, [typed]).game
    saved = ghost_time(game.puzzle.drawer, game.bench) - ghost_time(game.puzzle.drawer, after.bench)
    expect saved > 0 and promise == ": it saves {saved} million years, and adds no change."
    expect after.score() <= game.score()
    game = after
  }

  expect play(game, ["time"]).last_line() == "No one move saves time without adding a change."
}
