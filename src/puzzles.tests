import ./charts

test "a drawer runs from a giant to a sparrow, and has its level's size" (
  level: Level,
  seed: Size,
) {
  drawer = generate(level, seed).drawer
  expect drawer.fossils.size == level.fossils and drawer.columns.size == level.traits
  expect drawer.columns.sum(column => column.marks.count(mark => mark == :missing)) == level.missing
  expect drawer.columns[..3].map(column => column.kind) == [:feathers, :small_body, :beak]
  expect drawer.columns[..3].all(column => column.marks.last() == some(Mark.present))
  expect drawer.columns.all(column => column.marks[0] == :absent)
  for at, fossil in drawer.fossils {
    expect fossil.name[0] == u8('A' + at)
    expect fossil.age > (drawer.fossils.get(at + 1)?.age else 0)
  }
}

test "nothing is missing from the youngest fossil" (level: Level, seed: Size) {
  expect generate(level, seed).drawer.columns
    .all(column => column.marks.last() != some(Mark.missing))
}

// A drawer that's too easy is rare even if nothing rules it out, so this tries a long run of seeds.
test "every drawer is worth playing, and joining its fossils by age never makes par" {
  level = each(Level.all)
  for seed in 0..40 {
    puzzle = generate(level, seed)
    columns = puzzle.drawer.columns
    var by_age = Bench.new(level.fossils)
    for fossil in reverse 1..level.fossils { by_age = by_age.join(:tip(fossil), :tip(fossil - 1)) }
    expect puzzle.drawer.score(by_age.pieces) > puzzle.par

    for column in columns {
      expect column.marks.count(mark => mark == :present) >= 2
      expect column.marks.count(mark => mark == :absent) >= 2
    }

    for fossil in 0..level.fossils {
      for older in 0..fossil {
        expect columns.any(column => column.marks[older] != column.marks[fossil])
      }
    }

    expect puzzle.par >= [4, 7, 10, 14, 17][level.number() - 1]
  }
}

test "a seed repeats its puzzle, and another seed doesn't" {
  level = each(Level.all)
  expect generate(level, 7) == generate(level, 7)
  expect generate(level, 7).drawer != generate(level, 8).drawer
}

// The heading and each fossil's row, as they're drawn before any move.
fn rows_of(level: Level, seed: Size) -> List<Text> {
  var lines = charts.draw(generate(level, seed).drawer, Bench.new(level.fossils))
  lines.truncate(1 + level.fossils)
  lines
}

// Players pass seeds on to their friends, so a change to the code mustn't change the drawers.
test "each level and seed gives the drawer that it always has" {
  expect rows_of(:first, 0) == [
    "              age fe sm be ho",
    "A Altotitan   239  ·  ·  ·  ·",
    "B Bathysaurus 163  ·  ?  ·  ·",
    "C Calovolans  138  ●  ●  ●  ?",
    "D Duriraptor   75  ●  ·  ·  ●",
    "E Elatopipio   18  ●  ●  ●  ●",
  ]
  expect rows_of(:second, 3) == [
    "               age fe sm be ho bi vo",
    "A Arctotitan   214  ·  ·  ·  ·  ·  ·",
    "B Bathyraptor  180  ●  ?  ·  ·  ·  ·",
    "C Cuprititan   170  ?  ·  ·  ·  ·  ·",
    "D Dendromimus  120  ·  ●  ●  ●  ●  ?",
    "E Echinopteryx  91  ●  ·  ·  ?  ·  ●",
    "F Fulvipluma    65  ●  ●  ·  ●  ?  ●",
    "G Gymnopasser   33  ●  ●  ●  ●  ●  ●",
  ]
  expect rows_of(:third, 31) == [
    "              age fe sm be ho lo ke fu vo",
    "A Aquititan   218  ·  ·  ·  ·  ·  ·  ·  ·",
    "B Bathypluma  187  ●  ?  ·  ●  ●  ●  ●  ?",
    "C Cryptodon   164  ·  ?  ·  ●  ·  ·  ·  ●",
    "D Dendrotitan 135  ·  ·  ?  ·  ·  ·  ·  ·",
    "E Echinodon   116  ·  ·  ●  ?  ●  ●  ●  ●",
    "F Fumipteryx   71  ●  ●  ·  ●  ?  ●  ●  ?",
    "G Glaucodon    57  ?  ·  ?  ●  ·  ●  ●  ·",
    "H Halopasser   27  ●  ●  ●  ●  ●  ●  ●  ●",
  ]
  expect rows_of(:fourth, 31) == [
    "               age fe sm be ke cr sa si no tu we",
    "A Aurititan    226  ·  ·  ·  ·  ·  ·  ·  ·  ·  ·",
    "B Bathydraco   201  ?  ·  ?  ●  ·  ●  ·  ·  ·  ?",
    "C Cupripasser  182  ●  ●  ●  ●  ●  ●  ·  ·  ?  ●",
    "D Dendropteryx 168  ●  ·  ?  ·  ·  ?  ·  ·  ?  ?",
    "E Elatocursor  121  ?  ●  ·  ●  ·  ·  ?  ·  ·  ·",
    "F Fumipasser   102  ●  ●  ●  ●  ●  ·  ●  ?  ●  ·",
    "G Gymnopasser   91  ●  ●  ●  ●  ●  ·  ●  ●  ●  ●",
    "H Haloraptor    63  ●  ●  ?  ●  ●  ●  ?  ●  ●  ●",
    "I Insulisaurus  48  ·  ·  ·  ·  ·  ?  ●  ?  ·  ·",
    "J Jovipasser    10  ●  ●  ●  ●  ·  ·  ·  ·  ·  ·",
  ]
  expect rows_of(:fifth, 3) == [
    "                age fe sm be wi bi pe ke cr ar si tu we",
    "A Arctotitan    237  ·  ·  ·  ·  ·  ·  ·  ·  ·  ·  ·  ·",
    "B Bellipteryx   204  ●  ·  ?  ·  ●  ·  ●  ●  ·  ●  ·  ●",
    "C Calopteryx    196  ●  ●  ?  ·  ·  ?  ·  ●  ?  ·  ·  ●",
    "D Dromopteryx   169  ●  ●  ·  ·  ?  ?  ?  ?  ·  ●  ?  ●",
    "E Elatoraptor   153  ●  ?  ·  ·  ●  ?  ●  ·  ?  ?  ·  ●",
    "F Fulvivolans   133  ●  ●  ●  ·  ●  ?  ?  ·  ·  ·  ·  ·",
    "G Gravisaurus   102  ·  ·  ?  ·  ·  ·  ·  ·  ·  ?  ●  ?",
    "H Hesperosaurus  89  ?  ?  ●  ?  ●  ·  ●  ·  ●  ·  ?  ?",
    "I Ignivolans     63  ●  ●  ●  ?  ●  ·  ●  ·  ●  ·  ●  ·",
    "J Jovipus        57  ·  ●  ●  ●  ●  ●  ●  ·  ·  ·  ●  ·",
    "K Kalliraptor    26  ●  ·  ·  ·  ·  ·  ·  ?  ·  ?  ·  ·",
    "L Lithopipio      7  ●  ●  ●  ●  ●  ●  ●  ·  ·  ·  ·  ·",
  ]
}

test "levels are numbered from one" {
  expect Level.numbered(1) == some(Level.first) and Level.numbered(5) == some(Level.fifth)
  expect Level.numbered(each(0, 6, Int.min_value())) is none
}
