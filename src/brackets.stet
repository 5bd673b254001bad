// Reads all that follows `build`: a tree that's written as textbooks do, such as (A (B C)) or
// (A,(B,C));
import unicode
import ./drawers { Drawer }
import ./labels
import ./trees { Tree, appearances }

// Only one is reported, and they're looked for in this order.
pub type Fault = wrong_form | unknown_fossil(word: Text) | repeated_fossil(Int)

pub fn read_tree(text: Str, drawer: Drawer) -> Tree {
  claim if succeeds { trees.fits_drawer(result, drawer.fossils.size) }

  // Written out again, the tree is just what was typed, bracket for bracket and fossil for fossil.
  claim if succeeds { is_typed_as(written(result), words_of(text), drawer) }

  words = words_of(text)
  outline = outline_of(words) else fail Fault.wrong_form
  tokens = words.map(word => token(word, drawer))

  // Repeats are refused before `tree_of` recurses, since only they could make the tree very deep.
  for at, next in tokens {
    if next is :fossil(named) and tokens[..at].has(next) { fail Fault.repeated_fossil(named) }
  }

  tree = tree_of(outline, drawer)
  prove written(tree) == tokens
  tree
}

fn is_separator(c: Char) -> Bool { c.is_space() or c == ',' }

fn is_punctuation(c: Char) -> Bool { c is '(' | ')' | ';' }

// Commas count as spaces. Each bracket is a word of its own. So is a semicolon, unless it comes
// last.
fn words_of(text: Str) -> List<Str> {
  var words = List<Str>(), rest = text
  loop {
    (_, ahead) = unicode.split_prefix_where(rest, c => is_separator(c))
    if ahead.is_empty() { break }
    (name, _) =
      unicode.split_prefix_where(ahead, c => not is_separator(c) and not is_punctuation(c))
    word = if name.is_empty() { ahead[..1] } else { name }
    words.push(word)
    rest = ahead[word.size..]
  }

  if words.last() == ";" { _ = words.pop() }
  words
}

// A tree whose names haven't been looked up. It's as deep as the line makes it, so nothing may
// recurse on it, or compare it, until its names are known to be different fossils.
type Outline = name(Str) | fork(Outline, Outline)

// A bracket that has yet to be closed, or a whole tree that has yet to be made a side of a fork.
type Part = open | side(Outline)

// The form of a tree: it's a name, or two trees in brackets. Any other words give none.
fn outline_of(words: [Str]) -> Outline? {
  claim if result is some(outline) { spelled(outline) == words and has_only_names(outline) }

  var parts = List<Part>()
  for at, word in words {
    invariant spelled_parts(parts) == words[..at]
    invariant every part in parts {
      if part is :side(side) { has_only_names(side) }
    }

    match word {
      "(" => parts.push(:open)
      ")" => {
        some(:side(right)) = parts.pop() else return none
        some(:side(left)) = parts.pop() else return none
        some(:open) = parts.pop() else return none
        parts.push(:side(:fork(left, right)))
      }
      ";" => return none
      else => parts.push(:side(:name(word)))
    }
  }

  some(:side(whole)) = parts.pop() else return none
  if parts.is_empty() { whole } else { none }
}

// A word, once its meaning is known.
type Token = open | close | fossil(Int)

fn token(word: Str, drawer: Drawer) -> Token {
  match word {
    "(" => :open
    ")" => :close
    else => :fossil(fossil_named(word, drawer))
  }
}

fn fossil_named(word: Str, drawer: Drawer) -> Int {
  labels.find_fossil(drawer, word) else fail Fault.unknown_fossil(word)
}

fn tree_of(outline: Outline, drawer: Drawer) -> Tree {
  proved require has_only_names(outline)

  claim if succeeds { is_typed_as(written(result), spelled(outline), drawer) }

  match outline {
    :name(word) => :tip(fossil_named(word, drawer))
    :fork(left, right) => :fork(tree_of(left, drawer), tree_of(right, drawer))
  }
}

// How a tree is written: each fork is a pair of brackets around just its two sides.
spec fn written(tree: Tree) -> [Token] {
  claim every fossil: Int {
    result.count(token => token is :fossil(own) and own == fossil) == appearances(tree, fossil)
  }

  match tree {
    :tip(fossil) => [:fossil(fossil)]
    :fork(left, right) => [Token.open] + written(left) + written(right) + [Token.close]
  }
}

// Each word is its token's bracket, or names its token's fossil.
spec fn is_typed_as(tokens: [Token], words: [Str], drawer: Drawer) -> Bool {
  tokens.size == words.size and every at, word in words {
    match tokens[at] {
      :open => word == "("
      :close => word == ")"
      :fossil(named) => word != "(" and word != ")" and labels.find_fossil(drawer, word) == named
    }
  }
}

spec fn spelled(outline: Outline) -> [Str] {
  match outline {
    :name(word) => [word]
    :fork(left, right) => ["("] + spelled(left) + spelled(right) + [")"]
  }
}

spec fn spelled_parts(parts: [Part]) -> [Str] {
  last = parts.last() else return []
  spelled_parts(parts[..parts.size - 1]) + if last is :side(side) { spelled(side) } else { ["("] }
}

spec fn has_only_names(outline: Outline) -> Bool {
  match outline {
    :name(word) => word != "(" and word != ")"
    :fork(left, right) => has_only_names(left) and has_only_names(right)
  }
}
