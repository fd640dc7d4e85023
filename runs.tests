// Tests that no corner of a long face is missed, by looking only at the finished pattern.

import vectors { vec3 }
import ./patterns { counts, is_about, one_flat_join, only_bend }
import ./rules { checked }
import ./test/shapes { bent_panels, turned }
import ./test/sheets { page }
import ./unfold { Mesh }

test "every corner counts, even among hundreds" {
  // A triangle rises by 1 in 10,000 from one side of a disc, whose far corner is about 60 from it.
  var mesh = shapes.prism(601, 30.0, 0.0)
  (a, b) = (mesh.vertices[0], mesh.vertices[1])
  middle = (a + b) / 2.0
  mesh.vertices[601] = vec3(2.0 * middle.x, 2.0 * middle.y, 1e-4 * middle.length())
  furthest = (30.0 + middle.length()) * 1e-4

  // That corner is at the start, the middle or the end of a run, or after the last full one.
  at = each(0, 64, 127, 128, 300, 511, 512, 600)
  mesh.faces = [List.filled_by(601, i => (i + 901 - at) % 601), [1, 0, 601]]
  (share, folds) = each((1.0 - 1e-6, 1), (1.0 + 1e-6, 0))
  expect counts(unfold.flatten(turned(mesh), page, tolerance: share * furthest)).folds == folds
}

test "one corner that's off a long, straight row can keep a bend" {
  // The first panel gets 300 more corners along x = 0, which are 0.0099 from the other's plane.
  var mesh = bent_panels(0.0099)
  for i in reverse 1..301 {
    mesh.faces[0].push(mesh.vertices.size)
    mesh.vertices.push(vec3(0.0, F64(i) * 10.0 / 301.0, 0.0))
  }

  for edit vertex in mesh.vertices { vertex.y *= 20.0 }
  (z, folds) = each((0.0, 0), (0.00005, 0), (-0.0002, 0), (0.0002, 1))
  mesh.vertices[mesh.faces[0][each(60, 127, 128, 200, 255, 280)]].z = z
  expect counts(unfold.flatten(turned(mesh), page, tolerance: 0.01)).folds == folds
}

test "the far end of a long row of corners can keep a bend" {
  // The row runs away from the triangle's plane, and ends 0.0127 from it.
  row = List.filled_by(255, k => vec3(-F64(k) / 2.0, 10.0, 0.0))
  mesh = Mesh {
    vertices: [vec3(0.0, 0.0, 0.0)] + row + [vec3(10.0, 5.0, 0.001)],
    faces: [List.filled_by(256, i => i), [1, 0, 256]],
  }

  expect is_about(only_bend(checked(mesh, page, tolerance: 0.01)), :valley, 0.0001)
  expect counts(checked(mesh, page, tolerance: 0.013)) == one_flat_join
}
