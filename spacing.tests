import math { tau }
import random { Rng }
import ./measure

// Its corners are on an ellipse, which may be a sliver.
fn random_polygon(edit rng: Rng) -> List<Point> {
  (long, short, tilt) =
    (0.5 + rng.float() * 5.0, 1e-4 + rng.float().powi(4) * 5.0, rng.float() * tau)
  angles = List.filled_by(3 + rng.below(6), _ => rng.float() * tau).sorted_by(angle => angle)
  angles.map(
    angle => vec2(long * angle.cos(), short * angle.sin()).rotate(vec2(tilt.cos(), tilt.sin()))
  )
}

fn square(size: F64) -> Outline {
  Outline.of([vec2(0.0, 0.0), vec2(size, 0.0), vec2(size, size), vec2(0.0, size)])
}

test "two shapes are spaced by their true distance, and no more" (seed: u32) {
  var rng = random.new(seed)
  for _ in 0..100 {
    (a, b) = (random_polygon(edit rng), random_polygon(edit rng))
    shift = vec2(rng.float() - 0.5, rng.float() - 0.5) * 12.0
    distance = measure.distance(a.map(corner => corner + shift), b)
    expect Outline.of(a).is_spaced(shift, Outline.of(b), distance - 1e-12)
    expect not Outline.of(a).is_spaced(shift, Outline.of(b), distance + 1e-12)
  }
}

test "squares are measured side to side, corner to corner, and from inside" {
  (shift, distance) = each(
    (vec2(10.0, 3.0), 0.0),
    (vec2(-2.0, -2.0), 0.0),
    (vec2(4.0, -5.0), 3.0),
    (vec2(13.0, 14.0), 5.0),
    (vec2(4.0, 4.0), -6.0),
  )

  expect square(2.0).is_spaced(shift, square(10.0), distance - 1e-12)
  expect not square(2.0).is_spaced(shift, square(10.0), distance + 1e-12)
}

test "a speck that has become a point still keeps its distance" {
  expect not square(0.0).is_spaced(vec2(5.0, 5.0), square(10.0), -1.0)
  expect not square(10.0).is_spaced(vec2(-5.0, -5.0), square(0.0), -1.0)
  expect square(0.0).is_spaced(vec2(3.0, 4.0), square(0.0), 4.999)
  expect not square(0.0).is_spaced(vec2(3.0, 4.0), square(0.0), 5.001)
}
