// Large meshes that only the scripts use.

import random
import unfold { Mesh }
import vectors { vec3 }
import ./shapes { on_circle }

// A script's first argument, if there is one, multiplies the number of triangles.
pub fn scale() -> Int {
  [arg] = Env.args() else return 1
  arg.to_int() else panic("the scale is a whole number")
}

// Triangles over a grid of unit squares, at random heights up to `roughness`.
pub fn terrain(columns: Int, rows: Int, roughness: F64) -> Mesh {
  var mesh = Mesh { vertices: [], faces: [] }, rng = random.new(1)
  for y in 0..=rows {
    for x in 0..=columns {
      last = mesh.vertices.size
      mesh.vertices.push(vec3(F64(x), F64(y), rng.float() * roughness))
      if x == 0 or y == 0 { continue }
      mesh.faces.push([last - columns - 2, last - columns - 1, last])
      mesh.faces.push([last - columns - 2, last, last - 1])
    }
  }

  mesh
}

// Thousands of slivers meet at its tip.
pub fn cone(sides: Size) -> Mesh {
  Mesh {
    vertices: List.filled_by(sides, i => on_circle(i, sides, 60.0, 0.0)) + [vec3(0.0, 0.0, 50.0)],
    faces: List.filled_by(sides, i => [i, (i + 1) % sides, sides]),
  }
}

// Its widest ring is 160 across, and each of the others is `step` further in and further up.
pub fn lampshade(rings: Size, around: Size, step: F64) -> Mesh {
  var mesh = Mesh { vertices: [], faces: [] }
  for level in 0..rings {
    for i in 0..around {
      mesh.vertices.push(on_circle(i, around, 80.0 - step * F64(level), step * F64(level)))
      if level == rings - 1 { continue }
      (a, b) = (around * level + i, around * level + (i + 1) % around)
      mesh.faces.push([a, b, b + around])
      mesh.faces.push([a, b + around, a + around])
    }
  }

  mesh
}

// A flat, oval rim of 180 by 270, whose faces are listed from the inside out.
pub fn oval_rim(rings: Size, around: Size) -> Mesh {
  shade = lampshade(rings, around, 0.2)
  vertices = shade.vertices.map(vertex => vec3(vertex.x * 90.0, vertex.y * 135.0, 0.0) / 80.0)
  Mesh { vertices, faces: shade.faces.reversed() }
}

// Two faces that are nearly in one plane, and meet along a straight row of thousands of edges.
pub fn zipper(edges: Size) -> Mesh {
  row = List.filled_by(edges + 1, i => vec3(0.0, 100.0 * F64(i) / F64(edges), 0.0))
  Mesh {
    vertices: row + [vec3(-10.0, 50.0, 0.0), vec3(10.0, 50.0, 0.009)],
    faces: [
      List.filled_by(edges + 2, i => i),
      List.filled_by(edges + 1, i => edges - i) + [edges + 2],
    ],
  }
}

// Flat hoops of 17 faces, each about 60 across. No two share a sheet of 100 by 100, though it's
// nearly empty, so every position on every sheet has to be ruled out.
pub fn hoops(count: Size, rim: F64) -> Mesh {
  var mesh = Mesh { vertices: [], faces: [] }
  for hoop in 0..count {
    (first, radius) = (mesh.vertices.size, 30.0 + F64(hoop) * 1e-4)
    for i in 0..17 {
      mesh.vertices.extend([on_circle(i, 17, radius, 0.0), on_circle(i, 17, radius - rim, 0.0)])
      (here, next) = (first + 2 * i, first + 2 * ((i + 1) % 17))
      mesh.faces.push([here, next, next + 1, here + 1])
    }
  }

  mesh
}

// Separate flat rectangles, each made of strips that run along its width.
pub fn panels(count: Size, width: F64, height: F64, strips: Size) -> Mesh {
  var mesh = Mesh { vertices: [], faces: [] }
  for _ in 0..count {
    for strip in 0..=strips {
      (y, first) = (height * F64(strip) / F64(strips), mesh.vertices.size)
      mesh.vertices.extend([vec3(0.0, y, 0.0), vec3(width, y, 0.0)])
      if strip < strips { mesh.faces.push([first, first + 1, first + 3, first + 2]) }
    }
  }

  mesh
}

// Separate triangles, whose corners are at random in a cube of this size.
pub fn scraps(count: Size, size: F64) -> Mesh {
  var rng = random.new(2)
  Mesh {
    vertices: List.filled_by(3 * count, _ => vec3(rng.float(), rng.float(), rng.float()) * size),
    faces: List.filled_by(count, i => [3 * i, 3 * i + 1, 3 * i + 2]),
  }
}
