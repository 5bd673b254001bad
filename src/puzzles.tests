test "a drawer runs from a giant to a sparrow, and has its level's size" (
  level: Level,
  seed: Size,
) {
  drawer = generate(level, seed).drawer
  expect drawer.fossils.size == level.fossils and drawer.columns.size == level.traits
  expect drawer.columns.sum(column => column.marks.count(mark => mark == :missing)) == level.gaps
  expect drawer.columns[..3].map(column => column.kind) == [:feathers, :small_body, :beak]
  expect drawer.columns[..3].all(column => column.marks.last() == some(Mark.present))
  expect drawer.columns.all(column => column.marks[0] == :absent)
  for at, fossil in drawer.fossils {
    expect fossil.name[0] == u8('A' + at)
    expect fossil.age > (drawer.fossils.get(at + 1)?.age else 0)
  }
}

test "a seed repeats its puzzle, and another seed doesn't" {
  level = each(Level.all)
  expect generate(level, 7) == generate(level, 7)
  expect generate(level, 7).drawer != generate(level, 8).drawer
}

test "levels are numbered from one" {
  expect Level.numbered(1) == some(Level.first) and Level.numbered(5) == some(Level.fifth)
  expect Level.numbered(each(0, 6, Int.min_value())) is none
}
