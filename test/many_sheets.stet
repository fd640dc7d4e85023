// Packs terrains onto dozens of sheets, where most of the time goes in searching full ones.

import vectors { vec2 }
import ./meshes { terrain }
import ./sheets { card }
import ./timed { Outcome, run_packing }

fn main() {
  rough = terrain(50, 200, 1.0)
  spaced = Outcome { pieces: 1_027, sheets: 32, on_first_sheet: 9, last: vec2(10.29, 9.03) }
  run_packing("terrain on dozens of cards", rough, card, 0.2, 10s, spaced)

  touching = Outcome { pieces: 1_027, sheets: 32, on_first_sheet: 17, last: vec2(0.0, 0.0) }
  run_packing("the same with no gap", rough, card, 0.0, 10s, touching)

  larger = Outcome { pieces: 5_005, sheets: 157, on_first_sheet: 10, last: vec2(10.5, 20.37) }
  run_packing("terrain on a stack of cards", terrain(250, 200, 1.0), card, 0.2, 250s, larger)
}
