// What the player calls each limb: a letter or a name for a fossil, and a number for a fork.
import ./benches { Bench }
import ./drawers { Drawer }
import ./trees { Tree }

pub fn letter(fossil: Int) -> Char { Char(u8('A' + fossil)) }

// Forks are numbered from 1, down the page.
fn forks(bench: Bench) -> List<Tree> { bench.limbs().filter(limb => limb is :fork(_, _)) }

pub fn fork_number(bench: Bench, fork: Tree) -> Int {
  1 + (forks(bench).find(fork) else panic("the fork is on the bench"))
}

// What to type for the limb, such as "C" or "2".
pub fn short_name(bench: Bench, limb: Tree) -> Text {
  if limb is :tip(fossil) { "{letter(fossil)}" } else { "{fork_number(bench, limb)}" }
}

// Such as "C Caloraptor", or "fork 2 (C D)".
pub fn describe(drawer: Drawer, bench: Bench, limb: Tree) -> Text {
  match limb {
    :tip(fossil) => "{letter(fossil)} {drawer.fossils[fossil].name}"
    :fork(_, _) => {
      letters = limb.fossils().map(fossil => "{letter(fossil)}").join(" ")
      "fork {fork_number(bench, limb)} ({letters})"
    }
  }
}

// A name starts with its fossil's letter, so any start of a name will do.
pub fn find_fossil(drawer: Drawer, word: Str) -> Int? {
  if word.is_empty() { return none }
  drawer.fossils.find_where(fossil => fossil.name.lower_ascii().starts_with(word.lower_ascii()))
}

pub fn find_limb(drawer: Drawer, bench: Bench, word: Str) -> Tree? {
  if word.parse_digits(10) is some(number) {
    all = forks(bench)
    return if 1 <= number <= all.size { all[Int(number) - 1] } else { none }
  }

  :tip(try find_fossil(drawer, word))
}
