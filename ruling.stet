// The lines along which a cover looks at shapes. One ruling serves every sheet and piece of a
// packing.
//
// Each of the grid's lanes has lines beside it, at the same offsets. A piece moves across the sheet
// by whole lanes, so the lines through it always lie on the sheet's.

import ./grid { Grid, Lane, last_lane }
import ./pattern { Piece }
import ./plane { Point }
import ./spacing { Outline }

const lane_count = last_lane + 1

// Up to this many narrow pieces cost less to place than more lines on every sheet do.
const few_pieces = 50

// With fewer lines through a piece than this, most of its clashes would fall between them.
const least_lines = 4

// Lines are never nearer than this, in steps, which limits the number that a sheet has.
const least_pitch = 1.0 / 1024.0

// A face's side often lies just on a lane, where a line would only graze it. So each line is moved
// over by this many slacks, which is more than a cover's reach falls short by.
const nudge = 5.0

// How far from each lane one of its lines is. Only a piece that's under `needed_under` across is
// looked at along those lines.
data Offset { distance: F64, needed_under: F64 }

pub type Ruling { pub readonly grid: Grid, offsets: List<Offset> }

// Returns a ruling with enough lines for all but a few of the pieces.
pub fn Ruling.for_pieces(pieces: [Piece], grid: Grid) -> Ruling {
  claim identical(result.grid, grid)

  widths = pieces.map(piece => min(piece.width, piece.height)).sorted_by(width => width)
  Ruling.for_width(widths.get(few_pieces) else F64.infinity(), grid)
}

// Returns a ruling with enough lines for pieces that are at least `width` across.
pub fn Ruling.for_width(width: F64, grid: Grid) -> Ruling {
  claim identical(result.grid, grid)

  shift = nudge * grid.slack
  var offsets: List<Offset> = [Offset { distance: shift, needed_under: F64.infinity() }]
  var pitch = 1.0
  while pitch > least_pitch {
    needed_under = F64(least_lines) * pitch * grid.step
    if needed_under <= width { break }

    // A piece starts on a lane, so a narrow one needs more lines only near there.
    for i in 0..least_lines {
      share = (F64(i) + 0.5) * pitch
      if share < 1.0 {
        offsets.push(Offset { distance: share * grid.step + shift, needed_under })
      }
    }

    pitch /= 2.0
  }

  Ruling { grid, offsets }
}

pub fn Ruling.line_count(self) -> Size { @offsets.size * lane_count }

// Names one of a ruling's lines. The search's inner loop looks lines up, and is about 5% slower if
// it has to work out their positions from an offset and a lane.
pub type LineId { pub readonly position: Size }

// Returns the line that's beside `lane`, at this position among the offsets.
fn LineId.new(offset: Size, lane: Lane) -> LineId {
  LineId { position: offset * lane_count + lane }
}

// Returns the line at the same offset, this many lanes further across the sheet.
pub inline fn LineId.shifted(self, lanes: Lane) -> LineId { LineId { position: @position + lanes } }

// A part of a line. Its ends are measured in steps.
pub data Stretch { from: F64, to: F64 }

// Where a shape crosses a line.
pub data Crossing { line: LineId, stretch: Stretch }

// Returns where the lines are within `reach` of an outline, or that far inside one if it's
// negative, in the order of the lines. It leaves out those that a piece of this `width` can spare.
pub fn Ruling.crossings(self, outlines: [Outline], reach: F64, width: F64 = 0.0) -> List<Crossing> {
  grid = @grid
  var found = List<Crossing>()
  for outline in outlines {
    (corners, bounds) = (outline.footprint.corners[..], outline.footprint.bounds)
    for offset, Offset { distance, needed_under } in @offsets {
      if width >= needed_under { continue }

      low = ((grid.across.dot(bounds.low) - reach - distance) / grid.step).ceil()
      high = ((grid.across.dot(bounds.high) + reach - distance) / grid.step).floor()
      for lane in low.to_int_clamped(0, last_lane)..=high.to_int_clamped(-1, last_lane) {
        origin = grid.position(lane, 0.0) + grid.across * distance
        (from, to) = if reach > 0.0 {
          line_near(corners, origin, grid.along, reach)
        } else {
          line_inside(corners, origin, grid.along, -reach)
        }

        if from <= to {
          stretch = Stretch { from: from / grid.step, to: to / grid.step }
          found.push(Crossing { line: LineId(offset, lane), stretch })
        }
      }
    }
  }

  found.sort_by_int(crossing => crossing.line.position)
  found
}

// Returns how far along a line it comes within `reach` of a convex polygon, and where it leaves. If
// it never does, the first is the larger.
fn line_near(polygon: [Point], origin: Point, along: Point, reach: F64) -> (F64, F64) {
  var from = F64.infinity(), to = -F64.infinity()
  for corner in 0..polygon.size {
    (start, end) = plane.side_ends(polygon, corner)

    // It may cross the circle around this corner.
    offset = along.cross(start - origin).abs()
    if offset <= reach {
      half = (reach - offset).sqrt() * (reach + offset).sqrt()
      from = min(from, along.dot(start - origin) - half)
      to = max(to, along.dot(start - origin) + half)
    }

    // It may cross this side, once that's moved outward.
    side = end - start
    moved = start - origin - side.perpendicular().normalize_or_zero() * reach
    share = moved.cross(along) / along.cross(side)
    if 0.0 <= share <= 1.0 {
      crossing = along.dot(moved + side * share)
      (from, to) = (min(from, crossing), max(to, crossing))
    }
  }

  (from, to)
}

// The same, for where the line is at least `depth` inside the polygon.
fn line_inside(polygon: [Point], origin: Point, along: Point, depth: F64) -> (F64, F64) {
  var from = -F64.infinity(), to = F64.infinity()
  for corner in 0..polygon.size {
    (start, end) = plane.side_ends(polygon, corner)
    inward = (end - start).perpendicular().normalize_or_zero()
    (missing, rate) = (depth - inward.dot(origin - start), inward.dot(along))
    if rate > 0.0 { from = max(from, missing / rate) }
    if rate < 0.0 { to = min(to, missing / rate) }
    if rate == 0.0 and missing >= 0.0 { return (F64.infinity(), -F64.infinity()) }
  }

  (from, to)
}
