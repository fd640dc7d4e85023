// The positions that a piece may take on a sheet.
//
// They lie on lanes that run along the sheet's longer side. So there are only 101 lanes, however
// long the sheet is.

import vectors { vec2 }
import ./fit { Sheet }
import ./packing_promises { is_on_sheet, rounding }
import ./plane { Point }

pub const last_lane = 100

pub type Lane = Int where 0 <= it <= last_lane

// Positions are `step` apart. `slack` is the allowance for rounding, and `along` and `across` are
// unit vectors.
pub type Grid {
  pub readonly sheet: Sheet,
  pub readonly step: F64,
  pub readonly slack: F64,
  pub readonly along: Point,
  pub readonly across: Point,
}
  claim @sheet.has_size() and identical(@slack, rounding(@sheet))

pub fn Grid.of(sheet: Sheet) -> Grid {
  proved require sheet.has_size()

  shorter = min(sheet.width, sheet.height)
  (right, up) = (vec2(1.0, 0.0), vec2(0.0, 1.0))
  (along, across) = if sheet.width < sheet.height { (up, right) } else { (right, up) }
  Grid { sheet, step: shorter / F64(last_lane), slack: 1e-9 * shorter, along, across }
}

// `steps` is a whole number. It's a float since a sheet may have more of them than an Int holds.
pub fn Grid.position(self, lane: Lane, steps: F64) -> Point {
  (@across * F64(lane) + @along * steps) * @step
}

// Whether a rectangle of this size stays on the sheet, with its lower left corner at `position`.
pub fn Grid.holds(self, extent: Point, position: Point) -> Bool {
  claim if result { extent.x < F64.infinity() and extent.y < F64.infinity() }
  claim every point: Point {
    if result and 0.0 <= point.x <= extent.x and 0.0 <= point.y <= extent.y {
      is_on_sheet(point + position, @sheet)
    }
  }

  far = extent + position
  position.x >= 0.0
    and position.y >= 0.0
    and far.x - @sheet.width <= @slack
    and far.y - @sheet.height <= @slack
}
