// What the game says to the player.
import printf
import ./benches { Refusal }
import ./charts
import ./commands { Mistake, Verb }
import ./games { Game }

pub fn welcome() -> List<Text> {
  [
    "FROM GIANTS TO SPARROWS",
    "",
    "Join these fossils into one family tree, so that their traits have to change",
    "as few times as possible. Meet or beat par to win. Creatures that share a",
    "trait may be kin. Ages, in millions of years, are only a rough guide.",
    "",
    "Try \"join D E\", and then \"undo\". \"help\" lists the commands.",
  ]
}

pub fn help() -> List<Text> {
  Verb.all.map(verb => "  {verb.usage.pad_end(18)} {verb.purpose}")
    + ["X and Y are limbs: a fossil's letter or name, or a fork's number in the tree."]
}

pub fn standing(game: Game) -> Text {
  changes = game.score().with_noun("change", "changes")
  par = game.puzzle.par
  match game.standing() {
    :unfinished => {
      joins = (game.bench.pieces.size - 1).with_noun("join", "joins")
      "{changes} so far, with {joins} to go. Par is {par}."
    }
    :over_par =>
      "Score: {changes}, which is {game.score() - par} over par. Regraft a limb with \"move\"."
    :at_par => "Score: {changes}. That's par. You win!"
    :under_par => "Score: {changes}. That beats par by {par - game.score()}. You win!"
  }
}

pub fn after_move(game: Game) -> List<Text> {
  charts.draw(game.puzzle.drawer, game.bench) + [standing(game)]
}

pub fn overview(game: Game) -> List<Text> {
  puzzle = game.puzzle
  title: List<Text> = [
    "Drawer {puzzle.level.number()}: {puzzle.level.title} (seed {puzzle.seed})",
    "",
  ]
  title
    + charts.draw(puzzle.drawer, game.bench)
    + [""]
    + charts.key(puzzle.drawer)
    + ["", standing(game)]
}

pub table refusal(reason: Refusal) -> Str {
  :already_joined => "Those are in the same tree already. Use \"move\" to rearrange it."
  :already_loose  => "That isn't attached to anything."
  :already_there  => "That limb is there already."
  :onto_itself    => "A limb can't be grafted onto a part of itself."
}

fn quoted(word: Str) -> Text { "\"{printf.replace_control_chars(word)}\"" }

pub fn mistake(mistake: Mistake) -> Text {
  match mistake {
    :unknown_verb(word) => "There's no command {quoted(word)}. Try \"help\"."
    :wrong_words(verb) => "Type \"{verb.usage}\" to {verb.purpose}."
    :unknown_limb(word) => "There's no fossil or fork {quoted(word)}."
  }
}
