// Invents a name for each fossil. A name starts with the letter that the player types for it.
import random
import ./drawers { Column, Trait }

const stems: List<List<Text>> = [
  ["Alto", "Auri", "Arcto", "Aqui"],
  ["Brumo", "Belli", "Boreo", "Bathy"],
  ["Calo", "Cineri", "Crypto", "Cupri"],
  ["Dulci", "Dendro", "Dromo", "Duri"],
  ["Eremo", "Echino", "Elato", "Erythro"],
  ["Fulvi", "Ferro", "Fluvi", "Fumi"],
  ["Glauco", "Gelido", "Gravi", "Gymno"],
  ["Helio", "Hespero", "Halo", "Hylo"],
  ["Igni", "Imbri", "Idio", "Insuli"],
  ["Juni", "Jubato", "Junco", "Jovi"],
  ["Kalli", "Kryo", "Kymo", "Kosmo"],
  ["Luni", "Limno", "Lepto", "Litho"],
]

// Goes only by what was preserved, so that a name never gives away a missing trait.
fn endings(fossil: Int, columns: [Column]) -> List<Text> {
  shown = columns.filter(column => column.marks[fossil] == :present).map(column => column.kind)
  is_giant = columns.any(column => column.kind == :small_body and column.marks[fossil] == :absent)
  if is_giant and shown.is_empty() { return ["titan"] }
  if [Trait.feathers, :small_body, :beak].all(kind => shown.has(kind)) {
    return ["passer", "volans", "pipio"]
  }

  if shown.has(:feathers) { return ["pteryx", "pluma", "raptor"] }
  if shown.has(:small_body) { return ["cursor", "mimus", "pus"] }
  ["saurus", "don", "draco"]
}

pub fn invent(edit rng: random.Rng, fossil: Int, columns: [Column]) -> Text {
  choices = endings(fossil, columns)
  stems[fossil][rng.below(stems[fossil].size)] + choices[rng.below(choices.size)]
}

test "a fossil of unknown size is named neither as a giant nor as a small creature" (seed: u8) {
  var rng = random.new(seed)
  columns = [Column { kind: :small_body, marks: [:absent, :missing] }]
  giant = invent(edit rng, 0, columns)
  unknown = invent(edit rng, 1, columns)
  expect giant.starts_with("A") and giant.ends_with("titan")
  expect unknown.starts_with("B") and ["saurus", "don", "draco"].any(end => unknown.ends_with(end))
}

test "a fossil isn't named for feathers that weren't preserved" (seed: u8) {
  var rng = random.new(seed)
  columns = [Column { kind: :feathers, marks: [:present, :missing] }]
  feathered = invent(edit rng, 0, columns)
  unknown = invent(edit rng, 1, columns)
  expect ["pteryx", "pluma", "raptor"].any(end => feathered.ends_with(end))
  expect ["saurus", "don", "draco"].any(end => unknown.ends_with(end))
}
