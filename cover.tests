import random { Rng }
import sim
import vectors { vec2 }
import ./fit { Sheet }
import ./grid { Grid }
import ./measure
import ./plane { Point }
import ./test/sheets { square }

fn rectangle(x: F64, width: F64, height: F64) -> List<Point> {
  [vec2(x, 0.0), vec2(x + width, 0.0), vec2(x + width, height), vec2(x, height)]
}

// It's a triangle, or a rectangle whose sides lie on eighths of `size`.
fn random_shape(edit rng: Rng, size: F64) -> List<Point> {
  (x, y) = (F64(1 + rng.below(8)) * size / 8.0, F64(1 + rng.below(8)) * size / 8.0)
  if rng.below(2) == 0 { return rectangle(0.0, x, y) }
  [vec2(0.0, y * rng.float()), vec2(x, 0.0), vec2(size * rng.float(), y)]
}

test "a cover never rules out a position that has room, however many lines it has" (seed: u32) {
  var rng = random.new(seed)
  grid = Grid.of(Sheet { width: 100.0, height: [100.0, 200.0][rng.below(2)] })
  size = 8.0 / 2.0.powi(rng.below(14))
  gap = size * [0.0, 0.0, 0.25, rng.float()][rng.below(4)]
  taken = List.filled_by(4, _ => {
    position = grid.position(rng.below(4), F64(rng.below(4)))
    random_shape(edit rng, size).map(corner => corner + position)
  })

  ruling = Ruling.for_width(size / 4.0, grid)
  var cover = Cover(ruling, gap)
  for shape in taken { cover.keep_clear([Outline.of(shape)]) }

  own = random_shape(edit rng, size)
  profile = profile_of([Outline.of(own)], size, ruling)
  for lane in 0..8 {
    for start in 0..8 {
      until = cover.blocked_until(profile, lane, F64(start)) else continue
      for steps in start..until.to_int_clamped() {
        moved = own.map(corner => corner + grid.position(lane, F64(steps)))
        expect taken.any(other => measure.distance(moved, other) < gap - 1e-7)
      }
    }
  }
}

test "a cover skips to the next room in a row of posts, however many there are" (seed: u32) {
  var rng = random.new(seed)
  posts = List.filled_by(rng.below(4 * few_stretches), _ => rng.below(80))
  ruling = Ruling.for_width(10.0, Grid.of(square))
  var cover = Cover(ruling, 0.25)
  cover.keep_clear(posts.map(x => Outline.of(rectangle(F64(x), 1.0, 2.0))))

  profile = profile_of([Outline.of(rectangle(0.0, 2.0, 2.0))], 2.0, ruling)
  for start in 0..90 {
    var free = start
    while posts.any(x => x - 2 <= free <= x + 1) { free += 1 }
    wanted: F64? = if free == start { none } else { F64(free) }
    expect cover.blocked_until(profile, 0, F64(start)) == wanted
  }
}

test "a hair has room in a crack that the cover has closed" {
  ruling = Ruling.for_width(10.0, Grid.of(square))
  var cover = Cover(ruling, 0.0)
  cover.keep_clear([0.0, 10.000005].map(x => Outline.of(rectangle(x, 10.0, 10.0))))
  (width, has_room) = each((5e-6, true), (5e-5, false))
  profile = profile_of([Outline.of(rectangle(0.0, width, 10.0))], 10.0, ruling)
  expect (cover.blocked_until(profile, 0, 10.0) is none) == has_room
}

// A list doesn't tell its capacity, but it only allocates when that's too small.
fn has_room_for(edit stretches: List<Stretch>, more: Size) -> Bool {
  sim.bytes_allocated(() => stretches.reserve(more)) == 0
}

test "a line's memory goes by its stretches, and not by the faces that crossed it" (seed: u32) {
  var rng = random.new(seed)
  ruling = Ruling.for_width([1.0, 10.0][rng.below(2)], Grid.of(square))
  var cover = Cover(ruling, [0.0, rng.float()][rng.below(2)])
  for _ in 0..=rng.below(3) {
    cover.keep_clear(List.filled_by(rng.below(50), _ => Outline.of(random_shape(edit rng, 8.0))))
  }

  // A list may have room to double, and a short one for a few more.
  for edit line in cover.taken { expect not has_room_for(edit line, line.size + 5) }
}
