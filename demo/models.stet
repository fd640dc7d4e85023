// Some shapes to unfold, in millimeters.

import math { tau }
import unfold { Mesh }
import vectors { Vec3, vec3 }

pub type Model = house | star | ring

pub fn Model.mesh(self) -> Mesh {
  match self {
    :house => house()
    :star => star()
    :ring => ring()
  }
}

fn house() -> Mesh {
  gable = [(0.0, 0.0), (50.0, 0.0), (50.0, 35.0), (25.0, 60.0), (0.0, 35.0)]
  var faces: List<List<Int>> = [[0, 1, 2, 3, 4], [9, 8, 7, 6, 5]]
  for i in 0..5 { faces.push([i, i + 5, (i + 1) % 5 + 5, (i + 1) % 5]) }
  Mesh { vertices: [0.0, 70.0].flat_map(y => gable.map(((x, z)) => vec3(x, y, z))), faces }
}

// A plump star with five points, which has valleys between them.
fn star() -> Mesh {
  rim = List.filled_by(10, i => on_circle(i, 10, if i % 2 == 0 { 60.0 } else { 26.0 }, 0.0))
  var faces = List<List<Int>>()
  for i in 0..10 {
    faces.push([i, (i + 1) % 10, 10])
    faces.push([(i + 1) % 10, i, 11])
  }

  Mesh { vertices: rim + [vec3(0.0, 0.0, 18.0), vec3(0.0, 0.0, -18.0)], faces }
}

// A ring of ten segments, which is too large for one sheet.
fn ring() -> Mesh {
  var mesh = Mesh { vertices: [], faces: [] }
  for i in 0..10 {
    for j in 0..5 {
      tube = on_circle(j, 5, 25.0, 0.0)
      mesh.vertices.push(on_circle(i, 10, 60.0 + tube.x, tube.y))
      (here, next, up) = (i * 5, (i + 1) % 10 * 5, (j + 1) % 5)
      mesh.faces.push([here + j, next + j, next + up, here + up])
    }
  }

  mesh
}

fn on_circle(step: Int, steps: Int, radius: F64, z: F64) -> Vec3<F64> {
  angle = tau * F64(step) / F64(steps)
  vec3(radius * angle.cos(), radius * angle.sin(), z)
}
