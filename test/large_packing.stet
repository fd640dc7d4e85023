// Packs large patterns, to show that time and memory stay reasonable.

import unfold { Mesh, Sheet }
import vectors { vec2 }
import ./meshes { hoops, panels, scraps, terrain }
import ./shapes
import ./sheets { card, page, square }
import ./timed { Outcome, run_packing }

// It's 250 across, and its tube is 70 across.
fn ring(around: Size, across: Size) -> Mesh { shapes.torus(around, across, 90.0, 35.0) }

fn pack_curved_shapes(scale: Int) {
  run_packing("ring", ring(24, 12), page, 2.0, 1s)

  // Each of these has about 5,000 faces.
  rough = terrain(50, 50, 1.0)
  run_packing("fine ring", ring(100, 50), page, 2.0, 10s)
  run_packing("fine ring on cards", ring(100, 50), card, 0.0, 10s)
  run_packing("terrain", rough, card, 0.2, 10s)
  run_packing("terrain on small sheets", rough, Sheet { width: 5.0, height: 7.0 }, 0.0, 10s)
  run_packing("terrain on a roll", rough, Sheet { width: 5.0, height: 1e9 }, 0.0, 10s)
  run_packing("hoops", hoops(300, 4.0), square, 2.0, 10s)

  run_packing("large terrain", terrain(50 * scale, 200, 1.0), card, 0.2, 10s * scale * scale)
}

const plywood = Sheet { width: 1220.0, height: 2440.0 }

// Solid pieces have to pack quickly, however they and their faces compare with a sheet's step.
fn pack_every_size() {
  for steps in [0.03, 0.3, 1.0, 2.0] {
    size = steps * plywood.width / 100.0
    run_packing("scraps of {steps} steps", scraps(5_000, size), plywood, 0.0, 10s)
    run_packing("spaced scraps of {steps} steps", scraps(5_000, size), plywood, size / 10.0, 10s)
    run_packing("tiles of {steps} steps", panels(2_500, size, size, 2), plywood, 0.0, 10s)
  }
}

fn pack_with_no_gap() {
  stacked = Outcome { pieces: 300, sheets: 50, on_first_sheet: 6, last: vec2(0.0, 80.0) }
  run_packing("panels", panels(300, 85.0, 16.0, 16), square, 0.0, 10s, stacked)

  half_full = Outcome {
    pieces: 10_000,
    sheets: 1,
    on_first_sheet: 10_000,
    last: vec2(1207.8, 1207.8),
  }

  run_packing("squares", panels(10_000, 10.0, 10.0, 1), plywood, 0.0, 10s, half_full)

  run_packing("terrain on large sheets", terrain(250, 200, 1.0), page, 0.0, 20s)
}

fn main() {
  pack_curved_shapes(meshes.scale())
  pack_every_size()
  pack_with_no_gap()
}
