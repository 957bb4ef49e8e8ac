// Small oaks that are drawn by hand, for the tests.
import ./horn { Slot, max_layers, slot_count }
import ./oak { Oak }

// Each row is a layer, from the bark down, with . for a notch and # for wood. A row that ends in ~
// is loose.
pub fn drawn_oak(ridges: List<Slot?>, rows: [Str]) -> Oak {
  var notches = [[false; slot_count]; max_layers], is_loose = [false; max_layers]
  for layer, row in rows {
    is_loose[layer] = row.ends_with("~")
    for slot in 0..slot_count { notches[layer][slot] = row[slot] == '.' }
  }

  Oak { shape: horn.Shape { ridges, layer_count: rows.size, is_loose }, notches }
}

// From a reach of 2, the only way out is push, right, right, pull, pull, pull.
pub fn detour_oak() -> Oak { drawn_oak([0], ["##.#####", ".#.#####", "...#####"]) }

// From a reach of 3, one ridge is in the bark, and the tip's ridge is below a loose layer.
pub fn loose_oak() -> Oak {
  drawn_oak([0, none, 4], ["#.#...##", ".#######~", "..######"])
}
