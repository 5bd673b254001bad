// Reads a line that the player typed.
import unicode
import ./benches { Bench }
import ./brackets { Fault }
import ./drawers { Drawer }
import ./labels
import ./moves { Move }
import ./puzzles { Level }
import ./trees { Tree }

pub type Command =
  | move(Move)
  | undo
  | tree
  | look(fossil: Int)
  | changes
  | time
  | hint
  | answer
  | next
  | new(Level?)
  | help
  | quit

pub table Verb | usage: Str          | purpose: Str {
  join         | "join X Y"          | "give the trees that X and Y are in a common ancestor"
  build        | "build (A (B ...))" | "write out a whole tree, with each fork in brackets"
  move         | "move X Y"          | "cut off limb X, and regraft it as Y's closest relative"
  cut          | "cut X"             | "cut off limb X, and leave it loose"
  root         | "root X"            | "turn X's tree so that X branches off first"
  undo         | "undo"              | "take back a move"
  tree         | "tree"              | "draw the tree again, with its key"
  look         | "look F"            | "read the label of fossil F"
  changes      | "changes"           | "list where and when each trait changes"
  time         | "time"              | "list the gaps that your tree leaves in the fossil record"
  hint         | "hint"              | "name a trait that your tree makes evolve twice"
  answer       | "answer"            | "show the tree that set par"
  next         | "next"              | "open the next drawer, once you've won this one"
  new          | "new [1-5]"         | "open a fresh drawer, at this level or another"
  help         | "help"              | "show this list"
  quit         | "quit"              | "leave the museum"
}

pub type Mistake =
  | unknown_verb(Text)
  | wrong_words(Verb)
  | unknown_limb(Text)
  | unknown_fossil(Text)
  | repeated_fossil(label: Text)

// A blank line is no command.
pub fn parse(line: Str, drawer: Drawer, bench: Bench) -> Command? {
  claim if succeeds and result is some(:move(move)) { moves.fits_drawer(move, drawer.fossils.size) }

  (first, rest) = split_verb(unicode.trim(line))
  if first.is_empty() { return none }
  verb = Verb.from_name(first.lower_ascii()) else fail Mistake.unknown_verb(first)
  if verb == :build {
    tree = brackets.read_tree(rest, drawer) catch fault { fail mistake_of(fault, drawer, bench) }
    return :move(:build(tree))
  }

  match (verb, unicode.words(rest)) {
    (:join, [a, b]) => :move(:join(limb(a, drawer, bench), limb(b, drawer, bench)))
    (:move, [a, b]) => :move(:regraft(limb(a, drawer, bench), limb(b, drawer, bench)))
    (:move, [a, word, b]) if word.equals_no_case_ascii("to") =>
      :move(:regraft(limb(a, drawer, bench), limb(b, drawer, bench)))
    (:cut, [a]) => :move(:cut(limb(a, drawer, bench)))
    (:root, [a]) => :move(:root(limb(a, drawer, bench)))
    (:undo, []) => :undo
    (:tree, []) => :tree
    (:look, [a]) => :look(fossil(a, drawer))
    (:changes, []) => :changes
    (:time, []) => :time
    (:hint, []) => :hint
    (:answer, []) => :answer
    (:next, []) => :next
    (:new, []) => :new(none)
    (:new, [a]) => :new(level(a) else fail Mistake.wrong_words(verb))
    (:help, []) => :help
    (:quit, []) => :quit
    else => fail Mistake.wrong_words(verb)
  }
}

// Returns the first word, and all that follows it. A word ends at any of Unicode's white space, and
// `build` also ends at an opening bracket.
fn split_verb(line: Str) -> (Str, Str) {
  (word, _) = unicode.split_prefix_where(line, c => not c.is_space())
  (before_bracket, _) = word.cut('(')
  verb = if before_bracket.equals_no_case_ascii(Verb.build.name) { before_bracket } else { word }
  (verb, line[verb.size..])
}

fn mistake_of(fault: Fault, drawer: Drawer, bench: Bench) -> Mistake {
  match fault {
    :wrong_form => :wrong_words(:build)
    :unknown_fossil(word) => :unknown_fossil(word)
    :repeated_fossil(named) => :repeated_fossil(labels.describe(drawer, bench, :tip(named)))
  }
}

fn limb(word: Str, drawer: Drawer, bench: Bench) -> Tree {
  labels.find_limb(drawer, bench, word) else fail Mistake.unknown_limb(word)
}

fn fossil(word: Str, drawer: Drawer) -> Int {
  labels.find_fossil(drawer, word) else fail Mistake.unknown_fossil(word)
}

fn level(word: Str) -> Level? { Level.numbered(try word.to_int()) }
