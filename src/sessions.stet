// Carries out the player's commands.
import ./benches { Bench, Refusal }
import ./commands { Command, Mistake }
import ./games { Game }
import ./puzzles { Level }
import ./reports
import ./trees

pub type Reply = say(List<Text>) | leave

spec fn is_refused(command: Command, bench: Bench) -> Bool {
  match command {
    :join(a, b) => not (bench.join(a, b) returns _)
    :build(tree) =>
      not (trees.fits_drawer(tree, bench.fossil_count) and bench.build(tree) returns _)
    :move(limb, target) => not (bench.regraft(limb, target) returns _)
    :cut(limb) => not (bench.cut(limb) returns _)
    :root(limb) => not (bench.root(limb) returns _)
    else => false
  }
}

pub fn respond(edit game: Game, line: Str) -> Reply {
  // A blank line or a mistake neither changes the game nor ends it.
  claim if not (commands.parse(line, (old game).puzzle.drawer, (old game).bench) returns some(_)) {
    game == old game and result is :say(_)
  }

  // Nor does a move that's refused.
  claim if commands.parse(line, (old game).puzzle.drawer, (old game).bench) returns some(command) {
    if is_refused(command, (old game).bench) { game == old game and result is :say(_) }
  }

  {
    command = commands.parse(line, game.puzzle.drawer, game.bench) else return :say([])
    perform(edit game, command)
  } catch e {
    match e {
      Mistake(mistake) => :say([reports.mistake(mistake)])
      Refusal(reason) => :say([reports.refusal(reason)])
    }
  }
}

fn perform(edit game: Game, command: Command) -> Reply {
  proved require if command is :build(tree) { trees.fits_drawer(tree, game.bench.fossil_count) }

  // A refused move changes nothing, so it isn't one to undo. Nor is a command that only looks.
  claim if fails { game == old game }
  claim if command is :tree | :look(_) | :changes | :time | :hint | :answer | :help | :quit {
    game == old game
  }

  // Each move is made, or refused, as the bench decides.
  spec bench = old game.bench
  claim match command {
    :join(a, b) => if bench.join(a, b) returns next {
      succeeds and game.bench == next
    } else {
      fails
    }
    :build(tree) => if bench.build(tree) returns next {
      succeeds and game.bench == next
    } else {
      fails
    }
    :move(limb, target) => if bench.regraft(limb, target) returns next {
      succeeds and game.bench == next
    } else {
      fails
    }
    :cut(limb) => if bench.cut(limb) returns next { succeeds and game.bench == next } else { fails }
    :root(limb) => if bench.root(limb) returns next {
      succeeds and game.bench == next
    } else {
      fails
    }
    else => succeeds
  }

  // Each move leaves the bench that it was made on for `undo`, which brings back the latest.
  claim if succeeds and command is :join(_, _) | :build(_) | :move(_, _) | :cut(_) | :root(_) {
    game.puzzle == old game.puzzle and game.past == old game.past + [old game.bench]
  }

  claim if command is :undo {
    game.puzzle == old game.puzzle
      and if (old game.past).is_empty() {
        game == old game
      } else {
        game.past + [game.bench] == old game.past
      }
  }

  // Any win opens the next drawer, if there is one, with the same seed. Nothing else does.
  claim if command is :next {
    if (old game).standing().is_win() and (old game).puzzle.level.next() is some(level) {
      game.puzzle.level == level
        and game.puzzle.seed == old game.puzzle.seed
        and game.past.is_empty()
    } else {
      game == old game
    }
  }

  claim if command is :new(level) {
    game.puzzle.level == (level else old game.puzzle.level) and game.past.is_empty()
  }

  :say(match command {
    :join(a, b) => make_move(edit game, game.bench.join(a, b))
    :build(tree) => make_move(edit game, game.bench.build(tree))
    :move(limb, target) => make_move(edit game, game.bench.regraft(limb, target))
    :cut(limb) => make_move(edit game, game.bench.cut(limb))
    :root(limb) => make_move(edit game, game.bench.root(limb))
    :undo => if game.undo() { reports.after_move(game) } else { ["There's no move to take back."] }
    :tree => reports.overview(game)
    :look(fossil) => reports.fossil_label(game.puzzle.drawer, fossil)
    :changes => reports.all_changes(game)
    :time => reports.time(game)
    :hint => reports.hint(game)
    :answer => reports.answer(game)
    :next => if game.standing().is_win() and game.puzzle.level.next() is some(level) {
      open_drawer(edit game, level, game.puzzle.seed)
    } else {
      [reports.way_onward(game)]
    }
    :new(level) => open_drawer(edit game, level else game.puzzle.level, fresh_seed())
    :help => reports.help()
    :quit => return :leave
  })
}

fn make_move(edit game: Game, take next: Bench) -> List<Text> {
  game.move_to(next)
  reports.after_move(game)
}

fn open_drawer(edit game: Game, level: Level, seed: Size) -> List<Text> {
  game = Game.new(puzzles.generate(level, seed))
  reports.overview(game)
}

// It's short, so that a player can pass it on to a friend.
pub fn fresh_seed() -> Size { Random.below(100_000) }
