// Everything about `build`: how its tree is read, which fault is reported, and its reply.
import ./players { joined_game, new_game, play, small_game }
import ./samples { pair }

test "commas count as spaces, a bracket needs none, and one semicolon may end the text" {
  text = each("(A (Br c))", "(A,(Br,c));", "(A(Br c))", " ( A ,, ( Br\tc ) ) ; ", ",(A (Br c)),;,")
  expect words_of(text) == ["(", "A", "(", "Br", "c", ")", ")"]
}

test "any other semicolon spoils the form" {
  expect outline_of(words_of(each("A;", "(A B);"))) is not none
  expect outline_of(words_of(each(";", "A;;", "(A B); ;", ";(A B)", "(A; B)", "(A ;)"))) is none
}

// Every way to write a tree in this many words. A tree is a fossil, or two trees in brackets.
fn trees_of_size(size: Int) -> List<Text> {
  var texts: List<Text> = if size == 1 { ["A"] } else { [] }
  for left_size in 1..size - 2 {
    for left in trees_of_size(left_size) {
      for right in trees_of_size(size - 2 - left_size) { texts.push("( {left} {right} )") }
    }
  }

  texts
}

test "of all the lines of up to ten words, just the trees are taken for trees" {
  var lines: List<List<Str>> = [[]]
  for size in 0..=10 {
    if size > 0 {
      lines = lines.flat_map(line => ["(", ")", "A"].map(word => line + [word]))
    }

    taken = lines.filter(line => outline_of(line) is not none).map(line => line.join(" "))
    expect taken.sorted() == trees_of_size(size).sorted()
  }
}

test "each pair of brackets becomes a fork, with its sides as they were written" {
  drawer = samples.small_drawer()
  expect read_tree("C", drawer) == :tip(2)
  expect read_tree("(A (C B))", drawer) == :fork(:tip(0), pair(2, 1))
  expect read_tree("((C B) A)", drawer) == :fork(pair(2, 1), :tip(0))
}

test "a winning tree is typed in one line, and taken back by one undo" {
  game = new_game(:first, 0)
  line = each(
    "build (A (B ((C E) D)))",
    "build (A,(B,((C,E),D)));",
    "build (A(B((C E)D)))",
    "build(A,(B,((C,E),D)));",
  )

  expect play(game, [line]).reply() == [
    "                     age fe sm be ho",
    "┌─A Altotitan        239  ·  ·  ·  ·",
    "1",
    "│ ┌─B Bathysaurus    163  ·  ?  ·  ·",
    "└─2",
    "  │   ┌─C Calovolans 138  ●  ●  ●  ?",
    "  │ ┌─3                      +  +",
    "  │ │ └─E Elatopipio  18  ●  ●  ●  ●",
    "  └─4                     +        +",
    "    └─D Duriraptor    75  ●  ·  ·  ●",
    "                 changes  1  1  1  1",
    "Score: 4 changes. That's par. You win!",
    "Type \"next\" for The Quarry Crate, or keep regrafting.",
  ]
  expect play(game, [line, "next"]).reply()[0] == "Drawer 2: The Quarry Crate (seed 0)"

  all_loose = play(game, ["join A B", "undo"]).reply()
  expect all_loose.last() == "0 changes so far, with 4 joins to go. Par is 4."
  expect play(game, [line, "build (A (B ((C E) D)))", "undo", "undo"]).replies[1..]
    == [["You have that tree already."], all_loose, ["There's no move to take back."]]
}

test "a tree is the same whichever side of each fork is typed first" {
  game = new_game(:first, 0)
  first = "BUILD ((d, (Elato, c)), (b, Altotitan))"
  again = "build ( (A B) ((C E) D) ) ;"
  built = play(game, [first]).reply()
  expect built.join("\n").contains("You win!\nThis story may run backwards.")
  expect play(game, [again]).reply() == built
  expect play(game, [first, again]).reply() == ["You have that tree already."]

  all_loose = play(game, ["join A B", "undo"]).reply()
  expect play(game, [first, again, "root A", "undo", "undo", "undo"]).replies[3..]
    == [built, all_loose, ["There's no move to take back."]]
}

test "build is answered like any move, and one undo takes it all back" {
  game = small_game()
  expect play(game, ["join a c", each("build (a (b (c d)))", "BUILD (((Dulci,c),B),alto);")])
      .reply()
    == play(game, ["join c d", "join b c", "join a b"]).reply()
  expect play(game, ["join a c", "build (a (b (c d)))", "undo"]).reply()
    == play(game, ["join a c"]).reply()
}

test "the fossils that a build leaves out lie loose, whatever they were joined to" {
  game = small_game()
  expect play(game, ["join a d", "build (c b)"]).reply() == play(game, ["join b c"]).reply()
  expect play(game, ["join a d", "build a"]).reply() == play(game, ["join a d", "undo"]).reply()
  expect play(game, ["build (a b)", "next"]).reply() == play(game, ["next"]).reply()
}

test "a build of one fossil takes every tree apart, unless there's none" {
  start = new_game(:first, 0)
  played = play(start, ["build A", "build (A (B ((C E) D)))", "build (C E)", "build D;", "build E"])
  expect played.game.bench == start.bench
  expect played.last_lines() == [
    "You have that tree already.",
    "Type \"next\" for The Quarry Crate, or keep regrafting.",
    "0 changes so far, with 3 joins to go. Par is 4.",
    "0 changes so far, with 4 joins to go. Par is 4.",
    "You have that tree already.",
  ]
  expect play(played.game, ["undo", "undo"]).replies == [played.replies[2], played.replies[1]]
}

test "a build replaces several trees, and undo brings them back" {
  two_trees = play(new_game(:second, 9), ["join A G", "join B C"])
  ladder = play(joined_game(:second, 9, "F G, E F, D E, C D, B C"), ["join A B", "hint"])
  expect play(two_trees.game, ["build (A (B (C (D (E (F G))))))", "hint", "undo"]).replies
    == ladder.replies + [two_trees.reply()]
}

test "a built tree's forks have the numbers that time and move go by" {
  line = "build (A (G ((C F) (D (H (B E))))))"
  joined = joined_game(:third, 0, "B E, B H, B D, C F, B C, B G")
  [built, gaps, moved] =
    play(joined, ["join A B", "time", "move B 3"]).replies else panic("each line has a reply")
  expect play(new_game(:third, 0), [line, "time", "move B 3", line, "undo"]).replies
    == [built, gaps, moved, built, moved]
}

test "twelve fossils are typed in one line" {
  line = "build ((G,(K,(C,(((L,(J,(I,H))),F),(E,(D,B)))))),A);"
  played = play(new_game(:fifth, 3), [line, "time"])
  expect played.replies[0].has("Score: 18 changes. That's par. You win!")
  expect played.reply().has("33 million years to fork 11 (B D E F H I J L C K G), from 237 to 204")
  expect played.reply().last_items(2) == [
    "Ghost time: 662 million years. The tree that set par has 662.",
    "Try \"move 2 4\": it saves 51 million years, and adds no change.",
  ]
}

test "a build of just what's there is refused, and changes nothing" {
  joined = play(new_game(:first, 0), ["join C E"])
  expect play(new_game(:first, 0), ["  BUILD(c e)"]) == joined

  again = play(joined.game, [each("build (e c)", "Build(E C)")])
  expect again.reply() == ["You have that tree already."] and again.game == joined.game
}

test "a mistyped build names its first fault, and changes nothing" {
  usage = "Type \"build (A (B ...))\" to write out a whole tree, with each fork in brackets."
  faults: List<(Str, Str)> = [
    // The form is judged first.
    ("build", usage),
    ("build(", usage),
    ("build ()", usage),
    ("build(A B C)", usage),
    ("build (A\u{a0}B\u{a0}C)", usage),
    ("build (A (B ((C E) D))", usage),
    ("build (A (B ((C E) D))))", usage),
    ("build (A (B (C D E)))", usage),
    ("build ((A (B ((C E) D))))", usage),
    ("build A (B ((C E) D))", usage),
    ("build (A (B ((C E) D)));;", usage),
    ("build (A (B (Zed (C E) D)))", usage),
    ("build (a a zed)", usage),

    // Next comes the first word that names no fossil.
    ("build(A Zed)", "There's no fossil \"Zed\"."),
    ("build (A\u{a0}Zed)", "There's no fossil \"Zed\"."),
    ("build (A (B (Zed ((C E) (D Y)))))", "There's no fossil \"Zed\"."),
    ("build ((a a) (zed y))", "There's no fossil \"zed\"."),
    ("build (1 b)", "There's no fossil \"1\"."),
    ("build ((A 1) (B ((C E) D)))", "There's no fossil \"1\"."),
    ("build (A\u{200b} B)", "There's no fossil \"A\u{200b}\"."),

    // Last comes the first fossil to be named a second time.
    ("build (a a)", "You've named A Altotitan more than once."),
    ("build((A C) Calo)", "You've named C Calovolans more than once."),
    ("build ((a c) (Calo a))", "You've named C Calovolans more than once."),
    ("build ((a b) (c (d b)))", "You've named B Bathysaurus more than once."),
  ]

  game = each(new_game(:first, 0), joined_game(:first, 0, "C E"))
  for (line, reply) in faults {
    played = play(game, [line])
    expect played.reply() == ["{reply}"] and played.game == game
  }
}
