// The one way that tests type lines into a game and read its replies.
import ./games { Game }
import ./puzzles { Level }
import ./samples
import ./sessions

// The reply to each line that was typed, and the game that they left.
pub data Played { replies: List<List<Text>>, game: Game, has_quit: Bool = false }

// The reply to the last line.
pub fn Played.reply(self) -> List<Text> {
  if @has_quit { panic("the game was left") }
  @replies.last() else panic("nothing was typed")
}

pub fn Played.last_line(self) -> Text { @reply().last() else panic("nothing was said") }

// The last line of each reply.
pub fn Played.last_lines(self) -> List<Text> {
  @replies.map(reply => reply.last() else panic("nothing was said"))
}

// Types the lines into a copy of the game. It stops at `quit`, which gets no reply.
pub fn play(start: Game, lines: [Str]) -> Played {
  var played = Played { replies: [], game: start }
  for line in lines {
    :say(reply) = sessions.respond(edit played.game, line)
      else return Played { ..played, has_quit: true }
    played.replies.push(reply)
  }

  played
}

// A new game with the four fossils of `samples.small_puzzle`.
pub fn small_game() -> Game { Game.new(samples.small_puzzle()) }

// The game that `--level` and `--seed` open.
pub fn new_game(level: Level, seed: Size) -> Game { Game.new(puzzles.generate(level, seed)) }

// That game, once each pair in a list such as "A B, C D" has been joined.
pub fn joined_game(level: Level, seed: Size, pairs: Str) -> Game {
  var game = new_game(level, seed)
  for pair in pairs.split(',') { game = play(game, ["join {pair}"]).game }
  game
}
