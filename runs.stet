// Tests quickly whether all of a face's corners are near a plane.
//
// A face may have thousands of corners, and as many neighbors to measure them from. So they're
// taken in runs, most of which can be judged by their ends.

import vectors { Vec3 }

const run_size = 128

// A face's vertices, with a bulge for each full run of them.
pub type Runs { vertices: [Int], bulges: List<F64> }

// `vertices` are positions in `places`.
pub fn Runs.of(vertices: [Int], places: [Vec3<F64>]) -> Runs {
  bulges = List.filled_by(vertices.size / run_size, i => {
    run = vertices[i * run_size..][..run_size]
    bulge_of(run.map(vertex => places[vertex] - places[vertices[0]]))
  })

  Runs { vertices, bulges }
}

// Returns how far a run of corners strays from the straight path between its ends.
fn bulge_of(run: [Vec3<F64>]) -> F64 {
  chord = run[run.size - 1] - run[0]
  (direction, length) = (chord.normalize_or_zero(), chord.length())
  var bulge = 0.0
  for corner in run {
    away = corner - run[0]
    bulge = max(bulge, (away - direction * away.dot(direction).clamp(0.0, length)).length())
  }

  bulge
}

// Whether every vertex is within `limit` of a plane, given each one's distance from it.
pub fn Runs.are_within(self, limit: F64, distance: fn(Int) -> F64) -> Bool {
  for i, run in @vertices.chunks(run_size) {
    // No corner of a run is further away than one of its ends, plus its bulge.
    if @bulges.get(i) is some(bulge) {
      at_ends = max(distance(run[0]), distance(run[run_size - 1]))
      if at_ends + bulge < limit { continue }
    }

    if run.any(vertex => distance(vertex) > limit) { return false }
  }

  true
}
