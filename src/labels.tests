// Which limb a letter, a name or a number stands for.
import ./commands
import ./players { new_game, play }
import ./puzzles { Level }
import ./samples { Shape, pair, small_drawer }

fn sample_bench() -> Bench { Bench.new(4).join(:tip(2), :tip(3)).join(:tip(1), :tip(2)) }

test "a fossil goes by its letter or any start of its name, in either case" {
  word = each("c", "C", "calo", "CALORAPTOR")
  expect find_limb(small_drawer(), sample_bench(), word) == some(Tree.tip(2))
}

test "a fork goes by its number" {
  expect find_limb(small_drawer(), sample_bench(), "2") == some(pair(2, 3))
  expect describe(small_drawer(), sample_bench(), pair(2, 3)) == "fork 2 (C D)"
}

test "other words name nothing" {
  word = each("", "0", "3", "-1", "e", "cat", "é", "99999999999999999999999")
  expect find_limb(small_drawer(), sample_bench(), word) is none
}

// One row of a drawing. `name` is the first word after its branches.
data Row { indent: Int, name: Text }

// The rows between a drawing's heading and its totals, with the blank ones that keep trees apart.
fn drawn_rows(reply: [Text]) -> List<Row> {
  heading = reply.find_where(line => line.contains(" age ")) else return []
  totals = reply.find_where(line => line.contains("  changes ")) else panic("a drawing has totals")
  reply[heading + 1..totals].map(line => {
    spaced = line.replace("│", " ").replace("┌─", "  ").replace("└─", "  ")
    label = spaced.trim_start()
    Row { indent: spaced.size - label.size, name: label.cut(' ').0 }
  })
}

// Each fork number that a reply shows, with the letters of the fossils that it's shown to lead to.
fn forks_shown(reply: [Text]) -> List<(Text, Text)> {
  var shown = List<(Text, Text)>()
  rows = drawn_rows(reply)
  for at, fork in rows {
    if fork.name.to_int() is none { continue }

    // A fork's limb is the run of rows on each side of it that are indented further.
    var top = at, end = at + 1
    while top > 0 and rows[top - 1].indent > fork.indent { top -= 1 }
    while end < rows.size and rows[end].indent > fork.indent { end += 1 }
    letters = rows[top..end].filter(row => row.name[0].is_letter()).map(row => row.name)
    shown.push((fork.name, letters.join(" ")))
  }

  for line in reply {
    if line.contains(commands.Verb.build.purpose) { continue }  // Its "each fork" has no number.
    (_, some(place)) = line.cut_text(" fork ") else continue
    (number, some(letters)) = place.cut(')').0.cut_text(" (") else panic("its fossils are listed")
    shown.push((number, letters))
  }

  shown
}

test "whatever the command, each fork number in its reply can be typed next, and means that fork" (
  level: Level,
  shape: Shape,
) {
  var start = new_game(level, 0)
  start.move_to(samples.bench_of(samples.tree_of(shape, level.fossils)))
  expect forks_shown(play(start, ["tree"]).reply()).size == level.fossils - 1

  for verb in commands.Verb.all {
    for operands in ["", "b", "2", "a 3", "((e b) (a c))"] {
      played = play(start, ["{verb.name} {operands}"])
      if played.has_quit { continue }
      game = played.game
      for (number, letters) in forks_shown(played.reply()) {
        :move(:cut(limb)) =
          commands.parse("cut {number}", game.puzzle.drawer, game.bench) else panic("it's a cut")
        meant = limb.fossils().map(fossil => "{letter(fossil)}").join(" ")
        expect "{verb.name}: fork {number} is {meant}" == "{verb.name}: fork {number} is {letters}"
      }
    }
  }
}
