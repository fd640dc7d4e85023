import random { Rng }

fn in_cube(edit rng: Rng) -> Vec3<F64> {
  vec3(rng.float() - 0.5, rng.float() - 0.5, rng.float() - 0.5)
}

fn turned(point: Vec3<F64>) -> Vec3<F64> {
  vec3(0.6 * point.y - 0.8 * point.z, 0.8 * point.y + 0.6 * point.z, point.x + 7.0)
}

test "a shape that can lie within 1 of its places is laid within 6, however thin it is" (
  seed: u32,
) {
  var rng = random.new(seed)
  for _ in 0..100 {
    size = in_cube(edit rng).map(power => 10.0.pow(1.0 + 4.0 * power))
    pairs = List.filled_by(3 + rng.below(10), _ => {
      place = in_cube(edit rng).times(size)
      Pair { point: turned(place + in_cube(edit rng).normalize_or_zero()), place }
    })

    expect is_near(pairs, 6.0)
  }
}

test "a shape isn't near its mirror image, or one that's shrunk to a line or a point" {
  scale = each(vec3(1.0, 1.0, -1.0), vec3(1.0, 0.0, 0.0), vec3(0.0, 0.0, 0.0))
  places = [vec3(0.0, 0.0, 0.0), vec3(9.0, 0.0, 0.0), vec3(1.0, 3.0, 0.0), vec3(1.0, 0.0, 2.0)]
  pairs = places.map(place => Pair { point: place.times(scale), place })
  expect not is_near(pairs, 1.0) and is_near(pairs, 5.0)
}
