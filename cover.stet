// Rules out most positions quickly, by looking at shapes only where a ruling's lines cross them.
//
// A piece has no room where one of its stretches meets one that's taken. It may have none elsewhere
// too, since shapes can meet between lines, so the board has the last word.

import ./grid { Lane }
import ./ruling { Crossing, Ruling, Stretch }
import ./spacing { Outline }

// With no gap, a cover stops just inside each face. That leaves a crack wherever two meet, and a
// search would have to step over them all. Those that are under this many steps wide are closed.
const widest_crack = 1e-5

// A line with up to this many stretches is quicker to read from its start than by a binary search.
const few_stretches = 4

// `taken` has each line's stretches, which are in order and don't meet. They may span cracks that
// are up to `crack_width` wide.
pub type Cover { ruling: Ruling, reach: F64, crack_width: F64, taken: List<List<Stretch>> }

// So that an exact fit is never ruled out, a cover's reach falls short of the gap by one slack that
// a piece is allowed, one that its stretches add, and one for rounding here.
pub fn Cover.new(ruling: Ruling, gap: F64) -> Cover {
  reach = gap - 3.0 * ruling.grid.slack
  taken = List.filled(ruling.line_count(), List<Stretch>())
  Cover { ruling, reach, crack_width: if reach > 0.0 { 0.0 } else { widest_crack }, taken }
}

// Returns the stretches of a piece that's `width` across, longest first, as those rule out the
// most. They reach past its outlines by the grid's slack, which joins those of faces that meet.
pub fn profile_of(outlines: [Outline], width: F64, ruling: Ruling) -> List<Crossing> {
  var profile = List<Crossing>(), stretches = List<Stretch>()
  found = ruling.crossings(outlines, ruling.grid.slack, width)
  for run in found.chunks_by(each => each.line) {
    stretches.clear()
    merge(edit stretches, run, 0.0)
    for stretch in stretches { profile.push(Crossing { line: run[0].line, stretch }) }
  }

  profile.sort_by(each => each.stretch.from - each.stretch.to)
  profile
}

// Marks where no other piece's stretches can be.
pub fn Cover.keep_clear(edit self, outlines: [Outline]) {
  found = @ruling.crossings(outlines, @reach)
  for run in found.chunks_by(each => each.line) {
    edit taken = @taken[run[0].line.position]
    merge(edit taken, run, @crack_width)

    // Many crossings merge into a few stretches. Keeping room for them all would spread the lines
    // out in memory, which makes a search of dozens of sheets about 10% slower.
    taken.shrink_to_fit()
  }
}

// Returns none if a piece's profile is clear, this many steps along a lane. Otherwise it returns a
// larger whole number of steps, before which it can't be.
pub fn Cover.blocked_until(self, profile: [Crossing], lane: Lane, steps: F64) -> F64? {
  for crossing in profile {
    own = crossing.stretch
    taken = @taken[crossing.line.shifted(lane).position]
    var next = 0, clear = steps
    if taken.size > few_stretches {
      next = taken.partition_point(each => each.to - own.from <= steps)
    }

    // This usually ends soon. A `for` over a slice gets vectorized, which is slower here.
    while next < taken.size and taken[next].from - own.to < clear {
      past = taken[next].to - own.from
      if past > clear { clear = past.ceil() }
      next += 1
    }

    // A stretch that could lie within a closed crack rules out nothing.
    if clear > steps and own.to - own.from >= 2.0 * @crack_width { return clear }
  }

  none
}

// Adds crossings of one line to its stretches, and joins any that are at most `crack_width` apart.
fn merge(edit stretches: List<Stretch>, crossings: [Crossing], crack_width: F64) {
  for crossing in crossings { stretches.push(crossing.stretch) }
  stretches.sort_by(stretch => stretch.from)
  var last = 0
  for i in 1..stretches.size {
    next = stretches[i]
    if next.from <= stretches[last].to + crack_width {
      stretches[last].to = max(stretches[last].to, next.to)
    } else {
      last += 1
      stretches[last] = next
    }
  }

  stretches.truncate(last + 1)
}
