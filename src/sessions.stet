// Carries out the player's commands.
import ./benches { Refusal }
import ./commands { Command, Mistake }
import ./games { Game, is_after_move, is_after_undo }
import ./moves
import ./puzzles { Level }
import ./reports

pub type Reply = say(List<Text>) | leave

pub fn respond(edit game: Game, line: Str) -> Reply {
  // A blank line or a mistake neither changes the game nor ends it.
  spec drawer = old game.puzzle.drawer
  spec bench = old game.bench
  claim if not (commands.parse(line, drawer, bench) returns some(_)) {
    game == old game and result is :say(_)
  }

  // Nor does a move that's refused.
  claim if commands.parse(line, drawer, bench) returns some(:move(move)) {
    if moves.outcome(move, bench) is none { game == old game and result is :say(_) }
  }

  {
    command = commands.parse(line, game.puzzle.drawer, game.bench) else return :say([])
    perform(edit game, command)
  } catch e {
    match e {
      Mistake(mistake) => :say([reports.mistake(mistake)])
      Refusal(reason) => :say([reports.refusal(reason)])
    }
  }
}

fn perform(edit game: Game, command: Command) -> Reply {
  proved require if command is :move(move) { moves.fits_drawer(move, game.bench.fossil_count) }

  // Only a move can be refused, and it's refused just when the bench refuses it.
  claim fails == (command is :move(move) and moves.outcome(move, old game.bench) is none)
  claim is_after_command(game, old game, command)

  :say(match command {
    :move(move) => {
      game.move_to(moves.make(move, game.bench))
      reports.after_move(game)
    }
    :undo => if game.undo() { reports.after_move(game) } else { [reports.nothing_to_undo()] }
    :tree => reports.overview(game)
    :look(fossil) => reports.fossil_label(game.puzzle.drawer, fossil)
    :changes => reports.all_changes(game)
    :time => reports.time(game)
    :hint => reports.hint(game)
    :answer => reports.answer(game)
    :next => if game.standing().is_win() and game.puzzle.level.next() is some(level) {
      open_drawer(edit game, level, game.puzzle.seed)
    } else {
      [reports.way_onward(game)]
    }
    :new(level) => open_drawer(edit game, level else game.puzzle.level, fresh_seed())
    :help => reports.help()
    :quit => return :leave
  })
}

fn open_drawer(edit game: Game, level: Level, seed: Size) -> List<Text> {
  game = Game.new(puzzles.generate(level, seed))
  reports.overview(game)
}

// It's short, so that a player can pass it on to a friend.
pub fn fresh_seed() -> Size { Random.below(100_000) }

// What each command does to the game. There's no `else` arm, so a new command has to be added here.
spec fn is_after_command(game: Game, before: Game, command: Command) -> Bool {
  match command {
    // A refused move changes nothing, so it isn't one to undo. Nor is a command that only looks.
    :move(move) => match moves.outcome(move, before.bench) {
      some(next) => is_after_move(game, before, next)
      none => game == before
    }
    :tree | :look(_) | :changes | :time | :hint | :answer | :help | :quit => game == before
    :undo => is_after_undo(game, before)

    // Any win opens the next drawer, if there is one, with the same seed. Nothing else does.
    :next => if before.standing().is_win() and before.puzzle.level.next() is some(level) {
      game.puzzle.level == level and game.puzzle.seed == before.puzzle.seed and game.past.is_empty()
    } else {
      game == before
    }
    :new(level) => game.puzzle.level == (level else before.puzzle.level) and game.past.is_empty()
  }
}
