import cli
import io
import ./games { Game }
import ./puzzles { Level }
import ./reports
import ./sessions

type LevelNumber = Int where Level.numbered(it) is not none, "must be from 1 to 5"

// From Giants to Sparrows: arrange fossils in the family tree that needs the fewest changes.
data Options {
  level: LevelNumber = 1,  // start at this drawer, from 1 to 5
  seed: Size?,             // get the same drawers as another game with this seed
}

Options is cli.Cli { level as "--level N", seed as "--seed N" }

fn print_paragraph(lines: [Text]) {
  for line in lines { Console.print(line) }
  if not lines.is_empty() { Console.print("") }
}

fn play(edit game: Game) {
  print_paragraph(reports.welcome())
  print_paragraph(reports.overview(game))
  var input = io.stdin()
  while input.read_line() is some(line) {
    :say(lines) = sessions.respond(edit game, line.utf8_lossy()) else return
    print_paragraph(lines)
  }
}

fn main() -> u8 {
  options = cli.read<Options>("sparrows") catch e { return cli.report(e) }
  level = Level.numbered(options.level) else panic("the option's type checks the level")
  var game = Game.new(puzzles.generate(level, options.seed else sessions.fresh_seed()))
  play(edit game) catch e { return io.report(1, "sparrows: {e}") }
  0
}
