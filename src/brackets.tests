import ./samples { pair }

test "commas count as spaces, a bracket needs none, and one semicolon may end the text" {
  text = each("(A (Br c))", "(A,(Br,c));", "(A(Br c))", " ( A ,, ( Br\tc ) ) ; ", ",(A (Br c)),;,")
  expect words_of(text) == ["(", "A", "(", "Br", "c", ")", ")"]
}

test "any other semicolon spoils the form" {
  expect is_one_tree(words_of(each("A;", "(A B);")))
  expect not is_one_tree(words_of(each(";", "A;;", "(A B); ;", ";(A B)", "(A; B)", "(A ;)")))
}

// Every way to write a tree in this many words, straight from the ticket's definition.
fn trees_of_size(size: Int) -> List<Text> {
  var texts: List<Text> = if size == 1 { ["A"] } else { [] }
  for left_size in 1..size - 2 {
    for left in trees_of_size(left_size) {
      for right in trees_of_size(size - 2 - left_size) { texts.push("( {left} {right} )") }
    }
  }

  texts
}

test "of all the lines of up to ten words, just the trees are taken for trees" {
  var lines: List<List<Text>> = [[]]
  for size in 0..=10 {
    if size > 0 {
      lines = lines.flat_map(line => ["(", ")", "A"].map(word => line + ["{word}"]))
    }

    taken = lines.filter(line => is_one_tree(line)).map(line => line.join(" "))
    expect taken.sorted() == trees_of_size(size).sorted()
  }
}

test "each pair of brackets becomes a fork, with its sides as they were written" {
  expect tree_of([:fossil(2)]) == :tip(2)
  expect tree_of([:open, :fossil(0), :open, :fossil(2), :fossil(1), :close, :close])
    == :fork(:tip(0), pair(2, 1))
  expect tree_of([:open, :open, :fossil(2), :fossil(1), :close, :fossil(0), :close])
    == :fork(pair(2, 1), :tip(0))
}
