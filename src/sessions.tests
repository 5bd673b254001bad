import ./samples { small_puzzle }

// Types each line into a new game, and returns the reply to the last.
fn reply_to(lines: [Str]) -> List<Text> {
  var game = Game.new(small_puzzle()), reply = Reply.say([])
  for line in lines { reply = respond(edit game, line) }
  :say(said) = reply else panic("the game was left")
  said
}

fn last_line(lines: [Str]) -> Text { reply_to(lines).last() else panic("nothing was said") }

test "a poor tree is regrafted until it wins" {
  expect last_line(["join a c"]) == "2 changes so far, with 2 joins to go. Par is 3."
  expect last_line(["join a c", "join b d", "join 1 2"])
    == "Score: 5 changes, which is 2 over par. Try \"move\" or \"hint\"."
  expect last_line(["join a c", "join b d", "join 1 2", "move c d"])
    == "Score: 3 changes. That's par. You win!"
}

test "cut and undo each take a join apart" {
  expect last_line(["join a c", each("cut c", "undo")])
    == "0 changes so far, with 3 joins to go. Par is 3."
}

test "a refused move says why, and isn't one to take back" {
  expect reply_to(["move a a"]) == ["A limb can't be grafted onto a part of itself."]
  expect reply_to(["move a a", "undo"]) == ["There's no move to take back."]
  expect reply_to(["join a z"]) == ["There's no fossil or fork \"z\"."]
}

test "control characters aren't echoed" {
  expect reply_to(["\u{1b}[2J"]) == ["There's no command \"\u{fffd}[2J\". Try \"help\"."]
}

test "a fossil's label keeps what's missing apart from what it lacks" {
  expect reply_to(["look c"]) == [
    "C Caloraptor lived 120 million years ago.",
    "  Has: feathers, small body",
    "  Not preserved: beak",
  ]
  expect last_line(["look a"]) == "  Lacks: feathers, small body, beak"
  expect reply_to(["join a b", "look 1"]) == ["There's no fossil \"1\"."]
}

test "each change is listed with its place and its date" {
  expect reply_to(["join c d", "join b c", "join a b", "changes"]) == [
    "feathers: 1 change",
    "  gained at fork 3 (C D), by 120 million years ago",
    "small body: 1 change",
    "  gained at fork 3 (C D), by 120 million years ago",
    "beak: 1 change",
    "  gained at D Dulcipasser, by 9 million years ago",
    "Score: 3 changes. That's par. You win!",
  ]
}

test "a hint names a trait that evolves twice, and says where" {
  expect reply_to(["join a c", "join b d", "join 1 2", "hint"]) == [
    "Your tree makes \"feathers\" evolve twice:",
    "  gained at C Caloraptor, by 120 million years ago",
    "  gained at D Dulcipasser, by 9 million years ago",
    "There's a tree at par in which it evolves only once.",
  ]
  expect reply_to(["hint"])[0] == "No trait evolves twice."
}
