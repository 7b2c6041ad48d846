// The lines that a player can type, for tests that try them all or pick some at random.
import ./reader { names }

// Each card for each puppet, and each burn, whether or not the referee would allow it.
pub fn all_moves() -> List<Text> {
  [1, 2, 3, 4].flat_map(number => names.map(name => "{number} {name}") + ["burn {number}"])
}

pub fn all_whys() -> List<Text> { names.map(name => "why {name}") }
