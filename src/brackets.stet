// Reads a tree that's written as textbooks do, such as (A (B C)) or (A,(B,C));
import ./trees { Tree, appearances }

// Each bracket is a word of its own. So is a semicolon, unless it ends the text. The text's
// spaces have to be ASCII ones, as they are once a command's words have been joined again.
pub fn words_of(text: Str) -> List<Text> {
  spaced = text.replace(",", " ").replace("(", " ( ").replace(")", " ) ").replace(";", " ; ")
  spaced.trim_end().trim_suffix(";").words().map(word => "{word}")
}

type Wanted = tree | close

// A line can have any number of brackets, so this doesn't recurse.
pub fn is_one_tree(words: [Text]) -> Bool {
  // What has yet to come, with the next part last.
  var wanted: List<Wanted> = [:tree]
  for word in words {
    if word == ";" { return false }
    found: Wanted = if word == ")" { :close } else { :tree }
    if wanted.pop() != found { return false }
    if word == "(" { wanted.extend([:close, :tree, :tree]) }
  }

  wanted.is_empty()
}

// A word, once its meaning is known.
pub type Token = open | close | fossil(Int)

// How a tree is written: each fork is a pair of brackets around just its two sides.
pub spec fn written(tree: Tree) -> [Token] {
  claim every fossil: Int {
    result.count(token => token is :fossil(own) and own == fossil) == appearances(tree, fossil)
  }

  match tree {
    :tip(fossil) => [:fossil(fossil)]
    :fork(left, right) => [Token.open] + written(left) + written(right) + [Token.close]
  }
}

// The tokens have to be one tree.
pub fn tree_of(tokens: [Token]) -> Tree {
  claim written(result) == tokens

  (tree, []) = first_tree(tokens) else panic("nothing follows the tree")
  tree
}

// Also returns the tokens that follow it.
fn first_tree(tokens: [Token]) -> (Tree, [Token]) {
  claim written(result.0) + result.1 == tokens

  match tokens[0] {
    :fossil(fossil) => (:tip(fossil), tokens[1..])
    :open => {
      (left, after_left) = first_tree(tokens[1..])
      (right, after_right) = first_tree(after_left)
      [:close, ..] = after_right else panic("a fork has just two sides")
      (:fork(left, right), after_right[1..])
    }
    :close => panic("a tree comes next")
  }
}
