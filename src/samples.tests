// Inputs that several modules' tests share.
import random
import ./trees { Tree }

pub type Shape = u16

// A tree of the fossils from 0 to `size - 1`. Any such tree may come out.
pub fn tree_of(shape: Shape, size: Int) -> Tree {
  var rng = random.new(shape), pieces = List.filled_by(size, fossil => Tree.tip(fossil))
  while pieces.size > 1 {
    a = pieces.swap_remove(rng.below(pieces.size))
    b = pieces.swap_remove(rng.below(pieces.size))
    pieces.push(trees.joined(a, b))
  }

  pieces[0]
}
