import vectors { vec3 }
import ./patterns { Counts, counts }
import ./rules { checked }
import ./surface { Surface }
import ./test/shapes { wings }
import ./test/sheets { page }

test "faces that share two vertices share an edge" {
  surface = Surface.of(wings(-1.0, 0.0))
  expect surface.edge_at == [[0, 1, 2], [0, 3, 4]]
  first = Side { face: 0, corner: 0, ends: (0, 1) }
  second = Side { face: 1, corner: 0, ends: (1, 0) }
  expect surface.edges[0] == Edge { length: 2.0, must_cut: false, first, second }
  expect surface.edges[1..].all(edge => edge.second is none)
}

test "a cut names an edge in either order, and may be repeated" {
  surface = Surface.of(wings(-1.0, 0.0), [each((0, 1), (1, 0)), (3, 0), (3, 0)])
  expect surface.edges.map(edge => edge.must_cut) == [true, false, false, true, false]
}

test "a cut has to be an edge" {
  expect Surface.of(wings(-1.0, 0.0), [(2, each(3, 2, -1, 99))]) fails :unknown_cut(2, _)
}

test "no more than two faces may share an edge" {
  var mesh = wings(-1.0, 0.0)
  mesh.vertices.push(vec3(0.0, 0.0, 1.0))
  mesh.faces.push([0, 1, 4])
  expect Surface.of(mesh) fails :crowded_edge(0, 1)
}

test "a side that meets two shorter ones is a border" {
  top = [(0.0, 0.0), (50.0, 0.0), (100.0, 0.0), (100.0, 50.0), (0.0, 50.0)]
  mesh = Mesh {
    vertices: top.map(((x, y)) => vec3(x, y, 0.0))
      + [0.0, 50.0, 100.0].map(x => vec3(x, 0.0, -20.0)),
    faces: [[0, 2, 3, 4], [5, 6, 1, 0], [6, 7, 2, 1]],
  }

  pattern = checked(mesh, page, tolerance: 0.01)
  expect counts(pattern) == Counts { pieces: 2, flat_joins: 1 }
  expect pattern.pieces.sum(piece => piece.borders.size) == 10
}
