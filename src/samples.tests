// Small oaks for the tests, and games in them.
import random
import ./game { Game }
import ./horn { Pose, Reach, Slot, max_layers, slot_count }
import ./oak { Oak }
import ./puzzle { Puzzle }

// Each row is a layer, from the bark down, with . for a notch and # for wood. A row that ends in ~
// is loose.
pub fn drawn_oak(ridges: List<Slot?>, rows: [Str]) -> Oak {
  var notches = [[false; slot_count]; max_layers], is_loose = [false; max_layers]
  for layer, row in rows {
    is_loose[layer] = row.ends_with("~")
    for slot in 0..slot_count { notches[layer][slot] = row[slot] == '.' }
  }

  Oak { shape: horn.Shape { ridges, layer_count: rows.size, is_loose }, notches }
}

// From a reach of 2, the only way out is push, right, right, pull, pull, pull.
pub fn detour_oak() -> Oak { drawn_oak([0], ["##.#####", ".#.#####", "...#####"]) }

// From a reach of 3, one ridge is in the bark, and the tip's ridge is below a loose layer.
pub fn loose_oak() -> Oak {
  drawn_oak([0, none, 4], ["#.#...##", ".#######~", "..######"])
}

pub fn game_in(oak: Oak, reach: Reach) -> Game {
  Game(Puzzle.verified(oak, Pose { reach }) else panic("the sample has a way out"))
}

pub const random_start = Pose { reach: 4 }

// Returns an oak that random_start fits, and that may have no way out.
pub fn random_oak(edit rng: random.Rng) -> Oak {
  var oak = drawn_oak([0, none, rng.below(8), rng.below(8)], List.filled(5, "########"))
  for layer in 0..5 {
    oak.shape.is_loose[layer] = rng.chance(0.25)
    for slot in 0..slot_count { oak.notches[layer][slot] = rng.chance(0.65) }
    if oak.shape.slot_taken(random_start, layer) is some(slot) { oak.notches[layer][slot] = true }
  }

  oak
}

// Draws random oaks until one has a way out.
pub fn random_puzzle(edit rng: random.Rng) -> Puzzle {
  loop {
    if Puzzle.verified(random_oak(edit rng), random_start) is some(found) { return found }
  }
}
