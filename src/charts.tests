import ./puzzles { Level }
import ./samples { puzzle_with_losses, small_drawer }

test "a tree is drawn with each change on the limb where it happens" {
  bench = Bench.new(4).join(:tip(2), :tip(3)).join(:tip(1), :tip(2)).join(:tip(0), :tip(1))
  expect draw(small_drawer(), bench) == [
    "                    age fe sm be",
    "┌─A Altotitan       220  ·  ·  ·",
    "1",
    "│ ┌─B Brumosaurus   170  ·  ·  ·",
    "└─2",
    "  │ ┌─C Caloraptor  120  ●  ●  ?",
    "  └─3                    +  +",
    "    └─D Dulcipasser   9  ●  ● +●",
    "                changes  1  1  1",
  ]
}

test "a loss is drawn as a minus, at a fork or at a fossil" {
  puzzle = puzzle_with_losses()
  expect draw(puzzle.drawer, puzzle.answer) == [
    "                       age fe be cr",
    "┌─A Altopluma          220  ●  ●  ·",
    "1",
    "│ ┌─B Brumopluma       170  ●  ?  ·",
    "└─2",
    "  │ ┌─C Caloraptor     120  ● -·  ●",
    "  └─3                             +",
    "    │ ┌─D Dromopteryx   90  ●  ●  ●",
    "    └─4",
    "      │ ┌─E Eremodon    50  ·  ●  ●",
    "      └─5                   -",
    "        └─F Fulvidraco  10  ·  ● -·",
    "                   changes  1  1  2",
  ]
}

test "the key names each column, and says what each symbol means" {
  expect key(small_drawer()) == [
    "fe feathers   sm small body   be beak",
    "● present   · absent   ? missing from the fossil   + gained   - lost",
  ]
}

test "loose fossils are listed apart from the trees" {
  expect draw(small_drawer(), Bench.new(4).join(:tip(0), :tip(3))) == [
    "                age fe sm be",
    "┌─A Altotitan   220  ·  ·  ·",
    "1",
    "└─D Dulcipasser   9 +● +● +●",
    "",
    "B Brumosaurus   170  ·  ·  ·",
    "C Caloraptor    120  ●  ●  ?",
    "            changes  1  1  1",
  ]
}

test "a tree is set apart from a loose fossil above it, and from another tree" {
  expect draw(small_drawer(), Bench.new(4).join(:tip(1), :tip(2)))[1..4]
    == ["A Altotitan     220  ·  ·  ·", "", "┌─B Brumosaurus 170  ·  ·  ·"]
  expect draw(small_drawer(), Bench.new(4).join(:tip(0), :tip(1)).join(:tip(2), :tip(3)))[4] == ""
}

test "the deepest tree of the largest drawer fits the page" (seed: Size) {
  drawer = puzzles.generate(Level.fifth, seed).drawer
  var bench = Bench.new(12)
  for fossil in 1..12 { bench = bench.join(:tip(0), :tip(fossil)) }
  expect (draw(drawer, bench) + key(drawer)).all(line => line.char_count() <= page_width)
}
