// Makes puzzles by letting traits evolve along a hidden tree, and then damaging the fossils.
import random
import ./benches { Bench }
import ./drawers { Column, Drawer, Fossil, Trait, drawer_minimum }
import ./names
import ./parsimony { Mark }
import ./trees { Tree }

// A quirk is a change beyond a trait's first. `missing` counts the marks that weren't preserved.
pub table Level | title: Str              | fossils: Size | traits: Size | quirks: Size | missing: Size {
  first         | "The Teaching Set"      | 5             | 4            | 0            | 2
  second        | "The Quarry Crate"      | 7             | 6            | 1            | 5
  third         | "The Lagoon Slabs"      | 8             | 8            | 3            | 9
  fourth        | "The Desert Expedition" | 10            | 10           | 5            | 15
  fifth         | "The Curator's Despair" | 12            | 12           | 7            | 26
}

pub fn Level.number(self) -> Int { Int(self) + 1 }

pub fn Level.numbered(number: Int) -> Level? {
  Level.all.first_where(level => level.number() == number)
}

pub fn Level.next(self) -> Level? { Level.numbered(@number() + 1) }

pub type Puzzle {
  pub readonly level: Level,
  pub readonly seed: Size,
  pub readonly drawer: Drawer,
  pub readonly answer: Bench,
  pub readonly par: Int,
}
  // There's a tree of all the fossils that makes par.
  claim @answer.fossil_count == @drawer.fossils.size and @answer.pieces.size == 1
  claim @par == drawer_minimum(@drawer, @answer.pieces)

pub fn Puzzle.new(level: Level, seed: Size, take drawer: Drawer, take answer: Bench) -> Puzzle {
  require answer.fossil_count == drawer.fossils.size and answer.pieces.size == 1

  Puzzle { level, seed, par: drawer.score(answer.pieces), drawer, answer }
}

fn pick(edit rng: random.Rng, limbs: [Tree]) -> Tree {
  rng.choice(limbs) else panic("every level has limbs to choose from")
}

// The oldest fossil, the giant, branches off first. Each later one arises beside a limb that has
// one of the last few fossils in it, so age is a rough guide to kinship.
fn grow_tree(edit rng: random.Rng, size: Size) -> Bench {
  var bench = Bench.new(size).regraft(:tip(1), :tip(0))
  for fossil in 2..size {
    recent = bench.pieces[0].limbs().filter(limb => {
      limb.oldest_fossil() > 0 and limb.fossils().any(other => other >= fossil - 3)
    })

    bench = bench.regraft(:tip(fossil), pick(edit rng, recent))
  }

  bench
}

// Where each trait first evolves. The first three are feathers, a small body and a beak, in that
// order along the line to the youngest fossil. The rest go first to forks that have no trait yet.
fn choose_origins(edit rng: random.Rng, level: Level, tree: Tree) -> List<Tree>? {
  var forks = tree.limbs().filter(limb => 2 <= limb.fossils().size <= level.fossils - 2)
  main_line = forks.filter(limb => limb.holds(:tip(level.fossils - 1)))
  if main_line.size < 2 { return none }

  var origins = rng.sample(main_line, 3)
  if origins.size < 3 { origins.push(pick(edit rng, main_line)) }
  origins.sort_by(limb => -limb.fossils().size)
  rng.shuffle(edit forks)
  origins.append(forks.filter(limb => not origins.has(limb)))
  while origins.size < level.traits { origins.push(pick(edit rng, forks)) }
  origins.truncate(level.traits)
  origins
}

fn evolve_traits(edit rng: random.Rng, level: Level, origins: [Tree]) -> List<Column> {
  var of_birds = Trait.all.filter(kind => kind.is_of_birds)
  var of_others = Trait.all.filter(kind => not kind.is_of_birds)
  rng.shuffle(edit of_birds[3..])
  rng.shuffle(edit of_others)

  var columns = List<Column>()
  for origin in origins {
    is_on_main_line = origin.holds(:tip(level.fossils - 1))
    kind = if is_on_main_line { of_birds.remove(0) } else { of_others.remove(0) }
    marks = List.filled_by(level.fossils, fossil => {
      if origin.holds(:tip(fossil)) { Mark.present } else { Mark.absent }
    })

    columns.push(Column { kind, marks })
  }

  columns.sorted_by(column => Int(column.kind))
}

// Has some traits evolve again, or vanish, on a small limb. The giant and the sparrow are spared.
fn add_quirks(edit rng: random.Rng, level: Level, tree: Tree, edit columns: List<Column>) {
  twigs = tree.limbs().filter(limb => {
    limb.fossils().size <= 2 and limb.fossils().all(fossil => 0 < fossil < level.fossils - 1)
  })

  for at in rng.sample(List.filled_by(columns.size, at => at), level.quirks) {
    twig = pick(edit rng, twigs)
    flipped: Mark = if columns[at].marks[twig.oldest_fossil()] == :present {
      :absent
    } else {
      :present
    }

    for fossil in twig.fossils() { columns[at].marks[fossil] = flipped }
  }
}

// Has some traits go unpreserved. The giant and the sparrow are spared here too.
fn damage_fossils(edit rng: random.Rng, level: Level, edit columns: List<Column>) {
  cells = List.filled_by((level.fossils - 2) * columns.size, cell => cell)
  for cell in rng.sample(cells, level.missing) {
    columns[cell % columns.size].marks[1 + cell / columns.size] = :missing
  }
}

// Each fossil falls in its own slice of time, from 240 million years ago up to the present.
fn label_fossils(edit rng: random.Rng, size: Size, columns: [Column]) -> List<Fossil> {
  slice = 240 / size
  List.filled_by(size, fossil => Fossil {
    name: names.invent(edit rng, fossil, columns),
    age: (size - fossil) * slice - rng.below(slice),
  })
}

// The tree that a player gets by ignoring the traits, and joining the fossils in order of age.
fn ladder_by_age(size: Size) -> Tree {
  var tree = Tree.tip(size - 1)
  for fossil in reverse 0..size - 1 { tree = :fork(:tip(fossil), tree) }
  tree
}

// Every trait has to be evidence of something, no two fossils may look the same, most quirks have
// to cost a change, and the ages alone mustn't solve it.
fn Puzzle.is_worth_playing(self) -> Bool {
  columns = @drawer.columns
  size = @drawer.fossils.size
  looks = List.filled_by(size, fossil => columns.map(column => column.marks[fossil]))
  columns.all(
    column => [Mark.present, :absent].all(mark => column.marks.count(m => m == mark) >= 2)
  )
    and Set.of(looks).size == size
    and @par >= @level.traits + @level.quirks - @level.quirks / 3
    and @drawer.score([ladder_by_age(size)]) > @par
}

// The same level and seed always give the same puzzle.
pub fn generate(level: Level, seed: Size) -> Puzzle {
  claim result.level == level and result.seed == seed

  var rng = random.stream(seed, level.number())
  loop {
    answer = grow_tree(edit rng, level.fossils) catch _ { panic("a loose fossil can go anywhere") }
    tree = answer.pieces[0]
    origins = choose_origins(edit rng, level, tree) else continue
    var columns = evolve_traits(edit rng, level, origins)
    add_quirks(edit rng, level, tree, edit columns)
    damage_fossils(edit rng, level, edit columns)
    fossils = label_fossils(edit rng, level.fossils, columns)
    puzzle = Puzzle.new(level, seed, Drawer { fossils, columns }, answer)
    if puzzle.is_worth_playing() { return puzzle }
  }
}
