// Rules out most positions quickly, by looking at shapes only where the grid's lanes cross them.
//
// A piece moves across the sheet by whole lanes, so the lanes through it always lie on the sheet's.
// It has no room where one of its stretches meets one that's taken. It may have none elsewhere too,
// since shapes can meet between lanes, so the board has the last word.

import ./grid { Grid, Lane, last_lane }
import ./plane { Point }
import ./spacing { Outline }

// A part of a lane. Its ends are measured in steps.
pub type Stretch { lane: Lane, from: F64, to: F64 }

// Each lane's stretches are in order, and don't meet.
pub type Cover { lanes: List<List<Stretch>> }

pub fn Cover.new() -> Cover { Cover { lanes: List.filled_by(last_lane + 1, _ => []) } }

// Returns a piece's stretches, longest first, as those rule out the most. They reach past its
// outlines by the grid's slack, which joins those of faces that meet.
pub fn stretches_of(outlines: [Outline], grid: Grid) -> List<Stretch> {
  var cover = Cover()
  cover.add(outlines, grid.slack, grid)
  cover.lanes.flat_map(lane => lane).sorted_by(stretch => stretch.from - stretch.to)
}

// Marks where no other piece's stretches can be. So that an exact fit is never ruled out, this
// leaves one slack that a piece is allowed, one that its stretches add, and one for rounding here.
pub fn Cover.keep_clear(edit self, outlines: [Outline], gap: F64, grid: Grid) {
  @add(outlines, gap - 3.0 * grid.slack, grid)
}

// Returns none if a piece's stretches are clear, this many steps along a lane. Otherwise it returns
// a larger whole number of steps, before which they can't be.
pub fn Cover.blocked_until(self, stretches: [Stretch], lane: Lane, steps: F64) -> F64? {
  for own in stretches {
    taken = @lanes[lane + own.lane]
    passed = taken.partition_point(each => each.to - own.from <= steps)
    var clear = steps
    for ahead in taken[passed..] {
      if clear <= ahead.from - own.to { break }
      clear = (ahead.to - own.from).ceil()
    }

    if clear > steps { return clear }
  }

  none
}

// Covers all that's within `reach` of an outline, or that far inside one if it's negative.
fn Cover.add(edit self, outlines: [Outline], reach: F64, grid: Grid) {
  for outline in outlines {
    bounds = outline.footprint.bounds
    low = ((grid.across.dot(bounds.low) - reach) / grid.step).ceil()
    high = ((grid.across.dot(bounds.high) + reach) / grid.step).floor()
    for lane in low.to_int_clamped(0, last_lane)..=high.to_int_clamped(0, last_lane) {
      (corners, origin) = (outline.footprint.corners[..], grid.position(lane, 0.0))
      (from, to) = if reach > 0.0 {
        line_near(corners, origin, grid.along, reach)
      } else {
        line_inside(corners, origin, grid.along, -reach)
      }

      if from <= to {
        @lanes[lane].push(Stretch { lane, from: from / grid.step, to: to / grid.step })
      }
    }
  }

  for edit lane in @lanes { lane = joined(lane) }
}

fn joined(stretches: [Stretch]) -> List<Stretch> {
  var kept = List<Stretch>()
  for next in stretches.sorted_by(stretch => stretch.from) {
    if edit kept.last() is some(last) and next.from <= last.to {
      last.to = max(last.to, next.to)
    } else {
      kept.push(next)
    }
  }

  kept
}

// Returns how far along a line it comes within `reach` of a convex polygon, and where it leaves. If
// it never does, the first is the larger.
fn line_near(polygon: [Point], origin: Point, along: Point, reach: F64) -> (F64, F64) {
  var from = F64.infinity(), to = -F64.infinity()
  for corner in 0..polygon.size {
    (start, end) = plane.side_ends(polygon, corner)

    // It may cross the circle around this corner.
    offset = along.cross(start - origin).abs()
    if offset <= reach {
      half = (reach - offset).sqrt() * (reach + offset).sqrt()
      from = min(from, along.dot(start - origin) - half)
      to = max(to, along.dot(start - origin) + half)
    }

    // It may cross this side, once that's moved outward.
    side = end - start
    moved = start - origin - side.perpendicular().normalize_or_zero() * reach
    share = moved.cross(along) / along.cross(side)
    if 0.0 <= share <= 1.0 {
      crossing = along.dot(moved + side * share)
      (from, to) = (min(from, crossing), max(to, crossing))
    }
  }

  (from, to)
}

// The same, for where the line is at least `depth` inside the polygon.
fn line_inside(polygon: [Point], origin: Point, along: Point, depth: F64) -> (F64, F64) {
  var from = -F64.infinity(), to = F64.infinity()
  for corner in 0..polygon.size {
    (start, end) = plane.side_ends(polygon, corner)
    inward = (end - start).perpendicular().normalize_or_zero()
    (missing, rate) = (depth - inward.dot(origin - start), inward.dot(along))
    if rate > 0.0 { from = max(from, missing / rate) }
    if rate < 0.0 { to = min(to, missing / rate) }
    if rate == 0.0 and missing >= 0.0 { return (F64.infinity(), -F64.infinity()) }
  }

  (from, to)
}
