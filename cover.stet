// Rules out most positions quickly, by looking at shapes only where a few lines cross them.
//
// Each of the grid's lanes has lines beside it, at the same offsets. A piece moves across the sheet
// by whole lanes, so the lines through it always lie on the sheet's. It has no room where one of
// its stretches meets one that's taken. It may have none elsewhere too, since shapes can meet
// between lines, so the board has the last word.

import ./grid { Grid, Lane, last_lane }
import ./plane { Point }
import ./spacing { Outline }

const lane_count = last_lane + 1

// With fewer lines through a piece than this, most of its clashes would fall between them.
const least_lines = 4

// Lines are never nearer than this, in steps, which limits the number that a sheet has.
const least_pitch = 1.0 / 1024.0

// A face's side often lies just on a lane, where a line would only graze it. So each line is moved
// over by this many slacks, which is more than a cover's reach falls short by.
const nudge = 5.0

// With no gap, that shortfall leaves a crack wherever two faces meet, and a search would have to
// step over them all. Those that are under this many steps wide are closed.
const widest_crack = 1e-5

// A part of a line. Its ends are measured in steps. The lines at the first offset are numbered like
// their lanes, and those at each further offset follow on.
pub type Stretch { line: Size, from: F64, to: F64 }

// Each line's stretches are in order, and don't meet. They may span cracks that are `closed` wide.
pub type Cover { offsets: List<F64>, reach: F64, closed: F64, lines: List<List<Stretch>> }

// Returns a cover with enough lines for pieces that are at least `width` across. So that an exact
// fit is never ruled out, its reach falls short of the gap by one slack that a piece is allowed,
// one that its stretches add, and one for rounding here.
pub fn Cover.new(width: F64, gap: F64, grid: Grid) -> Cover {
  (offsets, reach) = (offsets_for(width, grid), gap - 3.0 * grid.slack)
  lines = List.filled(offsets.size * lane_count, List<Stretch>())
  Cover { offsets, reach, closed: if reach > 0.0 { 0.0 } else { widest_crack }, lines }
}

// Returns how far from a lane its lines are. The list for a wider piece is the start of this one.
fn offsets_for(width: F64, grid: Grid) -> List<F64> {
  var shares: List<F64> = [0.0], pitch = 1.0
  while pitch > least_pitch and F64(least_lines) * pitch * grid.step > width {
    // A piece starts on a lane, so a narrow one needs more lines only near there.
    for i in 0..least_lines {
      share = (F64(i) + 0.5) * pitch
      if share < 1.0 { shares.push(share) }
    }

    pitch /= 2.0
  }

  shares.map(share => share * grid.step + nudge * grid.slack)
}

// Returns a piece's stretches on the lines for this width, longest first, as those rule out the
// most. They reach past its outlines by the grid's slack, which joins those of faces that meet.
pub fn stretches_of(outlines: [Outline], width: F64, grid: Grid) -> List<Stretch> {
  var stretches = List<Stretch>()
  found = crossings(outlines, grid.slack, offsets_for(width, grid), grid)
  for run in found.chunks_by(each => each.line) { stretches.append(joined(run, 0.0)) }
  stretches.sorted_by(stretch => stretch.from - stretch.to)
}

// Marks where no other piece's stretches can be.
pub fn Cover.keep_clear(edit self, outlines: [Outline], grid: Grid) {
  found = crossings(outlines, @reach, @offsets, grid)
  for run in found.chunks_by(each => each.line) {
    edit line = @lines[run[0].line]
    line = joined(line + run, @closed)
  }
}

// Returns none if a piece's stretches are clear, this many steps along a lane. Otherwise it returns
// a larger whole number of steps, before which they can't be.
pub fn Cover.blocked_until(self, stretches: [Stretch], lane: Lane, steps: F64) -> F64? {
  for own in stretches {
    taken = @lines[lane + own.line]
    passed = taken.partition_point(each => each.to - own.from <= steps)
    var clear = steps
    for ahead in taken[passed..] {
      if clear <= ahead.from - own.to { break }
      clear = (ahead.to - own.from).ceil()
    }

    // A stretch that could lie within a closed crack rules out nothing.
    if clear > steps and own.to - own.from >= 2.0 * @closed { return clear }
  }

  none
}

// Returns where the lines are within `reach` of an outline, or that far inside one if it's
// negative, in the order of the lines.
fn crossings(outlines: [Outline], reach: F64, offsets: [F64], grid: Grid) -> List<Stretch> {
  var found = List<Stretch>()
  for outline in outlines {
    (corners, bounds) = (outline.footprint.corners[..], outline.footprint.bounds)
    for i, offset in offsets {
      low = ((grid.across.dot(bounds.low) - reach - offset) / grid.step).ceil()
      high = ((grid.across.dot(bounds.high) + reach - offset) / grid.step).floor()
      for lane in low.to_int_clamped(0, last_lane)..=high.to_int_clamped(-1, last_lane) {
        origin = grid.position(lane, 0.0) + grid.across * offset
        (from, to) = if reach > 0.0 {
          line_near(corners, origin, grid.along, reach)
        } else {
          line_inside(corners, origin, grid.along, -reach)
        }

        line = i * lane_count + lane
        if from <= to {
          found.push(Stretch { line, from: from / grid.step, to: to / grid.step })
        }
      }
    }
  }

  found.sort_by_int(stretch => stretch.line)
  found
}

// Joins a line's stretches where they're at most `crack` apart.
fn joined(stretches: [Stretch], crack: F64) -> List<Stretch> {
  var kept = List<Stretch>()
  for next in stretches.sorted_by(stretch => stretch.from) {
    if edit kept.last() is some(last) and next.from <= last.to + crack {
      last.to = max(last.to, next.to)
    } else {
      kept.push(next)
    }
  }

  kept
}

// Returns how far along a line it comes within `reach` of a convex polygon, and where it leaves. If
// it never does, the first is the larger.
fn line_near(polygon: [Point], origin: Point, along: Point, reach: F64) -> (F64, F64) {
  var from = F64.infinity(), to = -F64.infinity()
  for corner in 0..polygon.size {
    (start, end) = plane.side_ends(polygon, corner)

    // It may cross the circle around this corner.
    offset = along.cross(start - origin).abs()
    if offset <= reach {
      half = (reach - offset).sqrt() * (reach + offset).sqrt()
      from = min(from, along.dot(start - origin) - half)
      to = max(to, along.dot(start - origin) + half)
    }

    // It may cross this side, once that's moved outward.
    side = end - start
    moved = start - origin - side.perpendicular().normalize_or_zero() * reach
    share = moved.cross(along) / along.cross(side)
    if 0.0 <= share <= 1.0 {
      crossing = along.dot(moved + side * share)
      (from, to) = (min(from, crossing), max(to, crossing))
    }
  }

  (from, to)
}

// The same, for where the line is at least `depth` inside the polygon.
fn line_inside(polygon: [Point], origin: Point, along: Point, depth: F64) -> (F64, F64) {
  var from = -F64.infinity(), to = F64.infinity()
  for corner in 0..polygon.size {
    (start, end) = plane.side_ends(polygon, corner)
    inward = (end - start).perpendicular().normalize_or_zero()
    (missing, rate) = (depth - inward.dot(origin - start), inward.dot(along))
    if rate > 0.0 { from = max(from, missing / rate) }
    if rate < 0.0 { to = min(to, missing / rate) }
    if rate == 0.0 and missing >= 0.0 { return (F64.infinity(), -F64.infinity()) }
  }

  (from, to)
}
