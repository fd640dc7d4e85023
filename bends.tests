import ./mesh { Mesh }
import ./test/shapes { wings }

const first_wing = Side { face: 0, corner: 0, ends: (0, 1) }
const second_wing = Side { face: 1, corner: 0, ends: (1, 0) }

test "a ridge is positive and a valley is negative, from either face" {
  (y, z, degrees) = each(
    (-1.0, -1.0, 45.0),
    (0.0, 1.0, -90.0),
    (1.0, -1.0, 135.0),
    (-1.0, 1e-9, (-1e-9).to_degrees()),
    (1.0, 1e-9, 180.0),
  )

  surface = Surface.of(wings(y, z))
  expect bend_angle(surface, first_wing, second_wing).to_degrees().is_near(degrees, 1e-12)
  expect bend_angle(surface, second_wing, first_wing).to_degrees().is_near(degrees, 1e-12)
}

test "faces that face opposite ways need a cut, and each sees the bend from its own front" {
  mesh = Mesh { ..wings(-1.0, -1.0), faces: [[0, 1, 2], [0, 1, 3]] }
  expect Surface.of(mesh) fails :opposite_windings(0, 1)
  surface = Surface.of(mesh, [(0, 1)])
  reversed_wing = Side { ..second_wing, ends: (0, 1) }
  expect bend_angle(surface, first_wing, reversed_wing).to_degrees().is_near(45.0, 1e-12)
  expect bend_angle(surface, reversed_wing, first_wing).to_degrees().is_near(-45.0, 1e-12)
}

fn is_flat(mesh: Mesh) -> Bool {
  Gauge.of(Surface.of(mesh), 0.0).is_flat(first_wing, second_wing)
}

test "a bend counts as flat only under 0.00001 radians" {
  sign = each(1.0, -1.0)
  expect is_flat(wings(-1.0, sign * each(1e-9, 0.9e-5)))
  bent = wings(-1.0, sign * 1.1e-5)
  expect not is_flat(bent)
  expect bend_angle(Surface.of(bent), first_wing, second_wing).is_near(-sign * 1.1e-5, 1e-12)
}
