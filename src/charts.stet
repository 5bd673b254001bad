// Draws the trees on the bench, with a column for each trait beside them. A change is marked in its
// trait's column, on the row of the fossil or fork that it leads to.
import ./benches { Bench }
import ./drawers { Column, Drawer }
import ./labels
import ./parsimony { Change, Mark, changes_explain }
import ./trees { Tree, has_limb }

const page_width = 80
const age_width = 4

table symbol(mark: Mark) -> Str {
  :present => "●"
  :absent  => "·"
  :missing => "?"
}

// A number stands for one of the player's own forks, so any other tree's have to be unnumbered.
pub type Forks = numbered | unnumbered

// `branches` is the part of the drawing that's to the left of the limb's label.
data Row { limb: Tree, branches: Text }

// The three texts go before the rows above the limb's own row, before that row, and below it.
fn rows_of(limb: Tree, above: Str, level: Str, below: Str) -> List<Row> {
  // Every limb gets a row, and nothing else does.
  claim every row in result { has_limb(limb, row.limb) }
  claim every part: Tree {
    if has_limb(limb, part) {
      any row in result { row.limb == part }
    }
  }

  own = Row { limb, branches: level }
  :fork(upper, lower) = limb else return [own]
  rows_of(upper, "{above}  ", "{above}┌─", "{above}│ ")
    + [own]
    + rows_of(lower, "{below}│ ", "{below}└─", "{below}  ")
}

fn Row.label(self, drawer: Drawer, bench: Bench, forks: Forks) -> Text {
  match @limb {
    :tip(_) => @branches + labels.describe(drawer, bench, @limb)
    :fork(_, _) if forks == :unnumbered => "{@branches}┤"
    :fork(_, _) => "{@branches}{labels.fork_number(bench, @limb)}"
  }
}

fn cell(limb: Tree, column: Column, changes: [Change]) -> Text {
  proved require changes_explain(changes, limb, column.marks)

  claim result.starts_with("+") == changes.has(Change { limb, is_gain: true })
  claim result.starts_with("-") == changes.has(Change { limb, is_gain: false })

  // What's missing from a fossil is never drawn as absent.
  claim if limb is :tip(fossil) {
    result.ends_with("●") == (column.marks[fossil] == :present)
      and result.ends_with("·") == (column.marks[fossil] == :absent)
      and result.ends_with("?") == (column.marks[fossil] == :missing)
  }

  sign = match changes.first_where(change => change.limb == limb) {
    some(change) => if change.is_gain { "+" } else { "-" }
    none => ""
  }

  if limb is :tip(fossil) { "{sign}{symbol(column.marks[fossil])}" } else { sign }
}

fn line(heading: Str, cells: [Text]) -> Text {
  text = heading + cells.map(cell => cell.pad_start(3)).join("")
  text.trim_end()
}

pub fn draw(drawer: Drawer, bench: Bench, forks: Forks = :numbered) -> List<Text> {
  changes = drawer.columns.map(column => column.changes(bench.pieces))
  pieces = bench.pieces.map(piece => rows_of(piece, "", "", ""))
  widths = pieces.flat_map(rows => rows.map(row => row.label(drawer, bench, forks).char_count()))
  width = widths.max() else panic("a drawer has fossils")

  codes = drawer.columns.map(column => "{column.kind.code}")
  var lines: List<Text> = [line("age".pad_start(width + age_width), codes)]
  for at, rows in pieces {
    // A blank line sets each tree apart, but loose fossils stay together.
    if at > 0 and (rows.size > 1 or pieces[at - 1].size > 1) { lines.push("") }
    for row in rows {
      // `cell` only accepts changes that explain the fossils on its limb.
      prove every i, column in drawer.columns {
        changes_explain(changes[i], row.limb, column.marks)
      } by {
        parsimony.explain_each_limb(changes[i], bench.pieces[at], row.limb, column.marks)
      }

      age = if row.limb is :tip(fossil) { "{drawer.fossils[fossil].age}" } else { "" }
      cells = List.filled_by(changes.size, i => cell(row.limb, drawer.columns[i], changes[i]))
      label = row.label(drawer, bench, forks)
      lines.push(line(label.pad_end(width) + age.pad_start(age_width), cells))
    }
  }

  lines.push(line("changes".pad_start(width + age_width), changes.map(found => "{found.size}")))
  lines
}

// Explains the columns and the symbols.
pub fn key(drawer: Drawer) -> List<Text> {
  var lines = List<Text>(), current = ""
  for column in drawer.columns {
    entry = "{column.kind.code} {column.kind.title}   "
    if current.size + entry.trim_end().size > page_width {
      lines.push(replace(edit current, "").trim_end())
    }

    current.add(entry)
  }

  lines + [
    "{current.trim_end()}",
    "● present   · absent   ? missing from the fossil   + gained   - lost",
  ]
}
