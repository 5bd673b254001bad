// What the game says to the player.
import printf
import ./advice { Advice }
import ./benches { Bench, Refusal }
import ./charts
import ./commands { Mistake, Verb }
import ./drawers { Column, Drawer, drawer_minimum }
import ./games { Game }
import ./ghosts
import ./hints { Verdict }
import ./labels
import ./parsimony { Mark }

pub fn welcome() -> List<Text> {
  [
    "FROM GIANTS TO SPARROWS",
    "",
    "Join these fossils into one family tree, so that their traits have to change",
    "as few times as possible. Meet or beat par to win. Creatures that share a",
    "trait may be kin. Ages, in millions of years, are only a rough guide.",
    "",
    "Try \"join D E\", and then \"undo\". \"help\" lists the commands.",
  ]
}

pub fn help() -> List<Text> {
  Verb.all.map(verb => "  {verb.usage.pad_end(18)} {verb.purpose}")
    + ["X and Y are limbs: a fossil's letter or name, or a fork's number in the tree."]
}

pub fn standing(game: Game) -> Text {
  // The player is told the exact minimum, and is told of a win only for one tree at par or under.
  spec score = drawer_minimum(game.puzzle.drawer, game.bench.pieces)
  spec is_finished = game.bench.pieces.size == 1
  spec opening = if is_finished { "Score: " } else { "" }
  claim result.starts_with(opening + decimal_with_commas(score) + " change")
  claim result.ends_with("You win!") == (is_finished and score <= game.puzzle.par)

  changes = game.score().with_noun("change", "changes")
  par = game.puzzle.par
  match game.standing() {
    :unfinished => {
      joins = (game.bench.pieces.size - 1).with_noun("join", "joins")
      "{changes} so far, with {joins} to go. Par is {par}."
    }
    :over_par =>
      "Score: {changes}, which is {game.score() - par} over par. Try \"move\" or \"hint\"."
    :at_par => "Score: {changes}. That's par. You win!"
    :under_par => "Score: {changes}. That beats par by {par - game.score()}. You win!"
  }
}

pub fn way_onward(game: Game) -> Text {
  if not game.standing().is_win() {
    "Win this drawer first, or type \"new\" for a fresh one."
  } else if game.puzzle.level.next() is some(level) {
    "Type \"next\" for {level.title}, or keep regrafting."
  } else {
    "That was the last drawer, and the curator is impressed. Type \"new\" for more."
  }
}

fn root_on_oldest(bench: Bench) -> Text { "root {labels.short_name(bench, advice.oldest)}" }

pub fn after_move(game: Game) -> List<Text> {
  var lines = charts.draw(game.puzzle.drawer, game.bench) + [standing(game)]
  if not game.standing().is_win() { return lines }
  if advice.may_run_backwards(game) {
    command = root_on_oldest(game.bench)
    lines.push("This story may run backwards. Try \"{command}\", and then \"time\".")
  }

  lines + [way_onward(game)]
}

pub fn overview(game: Game) -> List<Text> {
  puzzle = game.puzzle
  title: List<Text> = [
    "Drawer {puzzle.level.number()}: {puzzle.level.title} (seed {puzzle.seed})",
    "",
  ]
  title
    + charts.draw(puzzle.drawer, game.bench)
    + [""]
    + charts.key(puzzle.drawer)
    + ["", standing(game)]
}

fn years(millions: Int) -> Text { "{millions} million years" }

fn years_ago(age: Int) -> Text { "{years(age)} ago" }

table heading(mark: Mark) -> Str {
  :present => "Has"
  :absent  => "Lacks"
  :missing => "Not preserved"
}

pub fn fossil_label(drawer: Drawer, fossil: Int) -> List<Text> {
  found = drawer.fossils[fossil]
  var lines: List<Text> = ["{labels.letter(fossil)} {found.name} lived {years_ago(found.age)}."]
  for mark in Mark.all {
    columns = drawer.columns.filter(column => column.marks[fossil] == mark)
    if columns.is_empty() { continue }
    lines.push("  {heading(mark)}: {columns.map(column => column.kind.title).join(", ")}")
  }

  lines
}

// A change on a limb's stem came before every fossil on that limb, which dates it.
fn change_lines(game: Game, column: Column) -> List<Text> {
  // Each change gets a line, which says which kind it is and names its limb.
  claim result.size == column.changes(game.bench.pieces).size
  claim every at, change in column.changes(game.bench.pieces) {
    place = labels.describe(game.puzzle.drawer, game.bench, change.limb)
    result[at].starts_with(
      if change.is_gain { "  gained at {place}," } else { "  lost at {place}," }
    )
  }

  drawer = game.puzzle.drawer
  column.changes(game.bench.pieces).map(change => {
    what = if change.is_gain { "gained" } else { "lost" }
    place = labels.describe(drawer, game.bench, change.limb)
    "  {what} at {place}, by {years_ago(drawer.age_of(change.limb))}"
  })
}

pub fn all_changes(game: Game) -> List<Text> {
  var lines = List<Text>()
  for column in game.puzzle.drawer.columns {
    changes = change_lines(game, column)
    lines.push("{column.kind.title}: {changes.size.with_noun("change", "changes")}")
    lines.append(changes)
  }

  lines + [standing(game)]
}

fn suggestion(command: Str, saving: Int) -> Text {
  "Try \"{command}\": it saves {years(saving)}, and adds no change."
}

fn advice_line(bench: Bench, chosen: Advice) -> Text {
  match chosen {
    :root(saving) => suggestion(root_on_oldest(bench), saving)
    :move(regraft) => {
      limb = labels.short_name(bench, regraft.limb)
      target = labels.short_name(bench, regraft.target)
      suggestion("move {limb} {target}", regraft.saving)
    }
    :stay => "No one move saves time without adding a change."
  }
}

pub fn time(game: Game) -> List<Text> {
  drawer = game.puzzle.drawer
  lines = ghosts.gaps(drawer, game.bench).map(gap => {
    place = labels.describe(drawer, game.bench, gap.limb)
    "{years(gap.length())} to {place}, from {gap.from} to {gap.to}"
  })

  total = years(ghosts.ghost_time(drawer, game.bench))
  chosen = advice.choose(game) else return lines + ["Ghost time so far: {total}."]
  at_par = ghosts.ghost_time(drawer, game.puzzle.answer)
  lines
    + ["Ghost time: {total}. The tree that set par has {at_par}.", advice_line(game.bench, chosen)]
}

fn times(count: Int) -> Text {
  match count {
    1 => "once"
    2 => "twice"
    else => "{count} times"
  }
}

fn verdict_line(verdict: Verdict, par_count: Int) -> Text {
  claim result.starts_with("You can do better") == (verdict == :can_do_better)

  at_par = "a tree at par in which it changes {times(par_count)}"
  match verdict {
    :may_be_no_mistake => "That may be no mistake: there's {at_par}."
    :can_do_better => "You can do better: there's {at_par}."
    :no_lower_score => "There's {at_par}, but its score is no lower."
    :too_soon_to_tell => "There's {at_par}."
  }
}

pub fn hint(game: Game) -> List<Text> {
  // It only promises better if a tree of all the fossils has fewer changes than the player has.
  claim if result.last() is some(line) and line.starts_with("You can do better") {
    drawer_minimum(game.puzzle.drawer, game.puzzle.answer.pieces)
      < drawer_minimum(game.puzzle.drawer, game.bench.pieces)
  }

  // Over par, it always does.
  claim if drawer_minimum(game.puzzle.drawer, game.bench.pieces) > game.puzzle.par {
    result.last() is some(line) and line.starts_with("You can do better")
  }

  // It names a trait that changes at least twice, unless there's none.
  claim if hints.choose(game) is some(chosen) {
    result[0].starts_with("Your tree makes {quoted(chosen.column.kind.title)} ")
  } else {
    result[0] == "No trait evolves twice."
  }

  chosen = hints.choose(game) else return ["No trait evolves twice.", standing(game)]
  verb = if chosen.gains == chosen.count { "evolve" } else { "change" }
  name = quoted(chosen.column.kind.title)
  opening: List<Text> = ["Your tree makes {name} {verb} {times(chosen.count)}:"]
  opening
    + change_lines(game, chosen.column)
    + [verdict_line(chosen.verdict(game), chosen.par_count)]
}

pub fn answer(game: Game) -> List<Text> {
  charts.draw(game.puzzle.drawer, game.puzzle.answer, forks: :unnumbered)
    + ["This tree set par at {game.puzzle.par}. Yours is as you left it: type \"tree\" to see it."]
}

pub fn nothing_to_undo() -> Text { "There's no move to take back." }

pub table refusal(reason: Refusal) -> Str {
  :already_built  => "You have that tree already."
  :already_joined => "Those are in the same tree already. Use \"move\" to rearrange it."
  :already_loose  => "That isn't attached to anything."
  :already_rooted => "The root is there already."
  :already_there  => "That limb is there already."
  :onto_itself    => "A limb can't be grafted onto a part of itself."
}

fn quoted(word: Str) -> Text { "\"{printf.replace_control_chars(word)}\"" }

pub fn mistake(mistake: Mistake) -> Text {
  match mistake {
    :unknown_verb(word) => "There's no command {quoted(word)}. Try \"help\"."
    :wrong_words(verb) => "Type \"{verb.usage}\" to {verb.purpose}."
    :unknown_fossil(word) => "There's no fossil {quoted(word)}."
    :unknown_limb(word) => "There's no fossil or fork {quoted(word)}."
    :repeated_fossil(label) => "You've named {label} more than once."
  }
}
