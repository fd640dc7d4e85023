// Meshes for the tests and the scripts.

import math { tau }
import random
import unfold { Mesh }
import vectors { Vec3, vec3 }

// Vertex i is at the far end of x, y and z where i has bit 0, 1 and 2 set.
pub fn box(x: F64, y: F64, z: F64) -> Mesh {
  Mesh {
    vertices: List.filled_by(8, i => vec3(F64(i % 2) * x, F64(i / 2 % 2) * y, F64(i / 4) * z)),
    faces: [[0, 2, 3, 1], [4, 5, 7, 6], [0, 1, 5, 4], [2, 6, 7, 3], [0, 4, 6, 2], [1, 3, 7, 5]],
  }
}

pub fn cube() -> Mesh { box(10.0, 10.0, 10.0) }

pub fn on_circle(step: Int, steps: Int, radius: F64, z: F64) -> Vec3<F64> {
  angle = tau * F64(step) / F64(steps)
  vec3(radius * angle.cos(), radius * angle.sin(), z)
}

pub fn prism(sides: Size, radius: F64, height: F64) -> Mesh {
  var faces: List<List<Int>> = [
    List.filled_by(sides, i => sides - 1 - i),
    List.filled_by(sides, i => sides + i),
  ]

  for i in 0..sides {
    faces.push([i, (i + 1) % sides, sides + (i + 1) % sides, sides + i])
  }

  Mesh {
    vertices: List.filled_by(2 * sides, i => on_circle(i, sides, radius, F64(i / sides) * height)),
    faces,
  }
}

// An open tube of triangles, which is 50 across. Its rings of vertices are 10 apart.
pub fn open_tube(sides: Size, rings: Size) -> Mesh {
  var mesh = Mesh { vertices: [], faces: [] }
  for ring in 0..rings {
    for i in 0..sides {
      mesh.vertices.push(on_circle(i, sides, 25.0, 10.0 * F64(ring)))
      if ring == rings - 1 { continue }
      (a, b) = (sides * ring + i, sides * ring + (i + 1) % sides)
      mesh.faces.push([a, b, b + sides])
      mesh.faces.push([a, b + sides, a + sides])
    }
  }

  mesh
}

// `radius` is to the middle of the tube. By default, the ring is 80 across and its tube is 24.
pub fn torus(around: Size, across: Size, radius: F64 = 28.0, tube_radius: F64 = 12.0) -> Mesh {
  var mesh = Mesh { vertices: [], faces: [] }
  for i in 0..around {
    for j in 0..across {
      tube = on_circle(j, across, tube_radius, 0.0)
      mesh.vertices.push(on_circle(i, around, radius + tube.x, tube.y))
      (here, next, up) = (i * across, (i + 1) % around * across, (j + 1) % across)
      mesh.faces.push([here + j, next + j, next + up, here + up])
    }
  }

  mesh
}

// Triangles over a square grid, whose points are 10 apart and have these heights.
pub fn terrain(points: Size, height_at: fn(Int, Int) -> F64) -> Mesh {
  var mesh = Mesh { vertices: [], faces: [] }
  for y in 0..points {
    for x in 0..points {
      mesh.vertices.push(vec3(F64(x) * 10.0, F64(y) * 10.0, height_at(x, y)))
      if x == 0 or y == 0 { continue }
      last = y * points + x
      mesh.faces.push([last - points - 1, last - points, last])
      mesh.faces.push([last - points - 1, last, last - 1])
    }
  }

  mesh
}

// Its random heights leave no vertex flat, and no two edges equally long.
pub fn rough_terrain(points: Size, seed: u32) -> Mesh {
  var rng = random.new(seed)
  terrain(points, (_, _) => rng.float() * 12.0)
}

// A row of unit squares, each of two triangles.
pub fn strip(squares: Size) -> Mesh {
  var mesh = Mesh { vertices: [], faces: [] }
  for i in 0..=squares {
    mesh.vertices.extend([vec3(F64(i), 0.0, 0.0), vec3(F64(i), 1.0, 0.0)])
    if i == 0 { continue }
    mesh.faces.push([2 * i, 2 * i + 1, 2 * i - 2])
    mesh.faces.push([2 * i - 2, 2 * i + 1, 2 * i - 1])
  }

  mesh
}

// Triangles around a vertex where their angles add up to more than a full turn.
pub fn saddle() -> Mesh {
  rim = List.filled_by(8, i => on_circle(i, 8, 10.0, if i % 2 == 0 { 3.0 } else { -3.0 }))
  Mesh { vertices: rim + [vec3(0.0, 0.0, 0.0)], faces: List.filled_by(8, i => [8, i, (i + 1) % 8]) }
}

// Four triangles around a vertex at the height `peak`. Their rim goes up and down by `wave`.
pub fn fan(peak: F64, wave: F64) -> Mesh {
  Mesh {
    vertices: [
      vec3(0.0, 0.0, peak),
      vec3(50.0, 0.0, wave),
      vec3(0.0, 50.0, -wave),
      vec3(-50.0, 0.0, wave),
      vec3(0.0, -50.0, -wave),
    ],
    faces: [[0, 1, 2], [0, 2, 3], [0, 3, 4], [0, 4, 1]],
  }
}

// Laid flat, two of its faces cross by about 0.005.
pub fn shallow_saddle() -> Mesh { fan(0.0, 0.25) }

// Laid flat, it has a slit that opens to about 0.02.
pub fn shallow_cap() -> Mesh { fan(0.5, 0.0) }

// The strip closes, back to front, at the edge between vertices 0 and 1.
pub fn mobius_strip(steps: Size) -> Mesh {
  var mesh = Mesh { vertices: [], faces: [] }
  for i in 0..steps {
    for reach in [5.0, -5.0] {
      twist = on_circle(i, 2 * steps, reach, 0.0)
      mesh.vertices.push(on_circle(i, steps, 20.0 + twist.x, twist.y))
    }

    (next_top, next_bottom) = if i + 1 < steps { (2 * i + 2, 2 * i + 3) } else { (1, 0) }
    mesh.faces.push([2 * i, 2 * i + 1, next_top])
    mesh.faces.push([2 * i + 1, next_bottom, next_top])
  }

  mesh
}

// Turns some faces over, and returns the mesh with the edges that then have to be cut.
pub fn with_faces_reversed(take mesh: Mesh, chosen: [Int]) -> (Mesh, List<(Int, Int)>) {
  for face in chosen { mesh.faces[face].reverse() }

  var seen = Set<(Int, Int)>(), cuts = List<(Int, Int)>()
  for vertices in mesh.faces {
    for i, vertex in vertices {
      ends = (vertex, vertices[(i + 1) % vertices.size])
      if seen.has(ends) { cuts.push(ends) }
      seen.add(ends)
    }
  }

  (mesh, cuts)
}

// Turns a mesh by an awkward angle and moves it, so that none of its coordinates are round.
pub fn tilted(mesh: Mesh) -> Mesh {
  vertices = mesh.vertices.map(v => {
    once = vec3(0.6 * v.x - 0.8 * v.y, 0.8 * v.x + 0.6 * v.y, v.z)
    vec3(once.x + 0.1, 0.28 * once.y - 0.96 * once.z - 7.3, 0.96 * once.y + 0.28 * once.z)
  })

  Mesh { ..mesh, vertices }
}

// Turns a mesh by half a radian about the x axis, and then about the z axis.
pub fn turned(mesh: Mesh) -> Mesh {
  (cos, sin) = (0.5.cos(), 0.5.sin())
  vertices = mesh.vertices.map(v => {
    once = vec3(v.x, cos * v.y - sin * v.z, sin * v.y + cos * v.z)
    vec3(cos * once.x - sin * once.y, sin * once.x + cos * once.y, once.z)
  })

  Mesh { ..mesh, vertices }
}

pub type Precision = floats | decimals(Int)

// Rounds a mesh as a file would.
pub fn saved(mesh: Mesh, precision: Precision) -> Mesh {
  vertices = mesh.vertices.map(v => match precision {
    :floats => v.to_f32().to_f64()
    :decimals(places) => vec3(v.x.round_to(places), v.y.round_to(places), v.z.round_to(places))
  })

  Mesh { ..mesh, vertices }
}

// A mesh at z = 0, with a face for each outline. No two share a vertex, so each is its own piece.
pub fn flat_parts(outlines: [List<(F64, F64)>]) -> Mesh {
  var mesh = Mesh { vertices: [], faces: [] }
  for outline in outlines {
    mesh.faces.push(List.filled_by(outline.size, i => mesh.vertices.size + i))
    for (x, y) in outline { mesh.vertices.push(vec3(x, y, 0.0)) }
  }

  mesh
}

pub fn rectangles(sizes: [(F64, F64)]) -> Mesh {
  flat_parts(sizes.map(((x, y)) => [(0.0, 0.0), (x, 0.0), (x, y), (0.0, y)]))
}

// Adds a square frame of four trapezoids, as a part of its own.
pub fn with_frame(take mesh: Mesh, size: F64, rim: F64) -> Mesh {
  first = mesh.vertices.size
  for (low, high) in [(0.0, size), (rim, size - rim)] {
    for (x, y) in [(low, low), (high, low), (high, high), (low, high)] {
      mesh.vertices.push(vec3(x, y, 0.0))
    }
  }

  for i in 0..4 {
    (here, next) = (first + i, first + (i + 1) % 4)
    mesh.faces.push([here, next, next + 4, here + 4])
  }

  mesh
}

// Two rectangles of this size, which meet at the edge between vertices 1 and 2.
pub fn two_panels(x: F64, y: F64) -> Mesh {
  corners = [(0.0, 0.0), (x, 0.0), (x, y), (0.0, y), (2.0 * x, 0.0), (2.0 * x, y)]
  Mesh { vertices: corners.map(at => vec3(at.0, at.1, 0.0)), faces: [[0, 1, 2, 3], [1, 4, 5, 2]] }
}

// Two panels that meet at x = 10. The first reaches back to `left`, and the second rises by `h`.
pub fn bent_panels(h: F64, left: F64 = 0.0) -> Mesh {
  var mesh = two_panels(10.0, 10.0)
  for vertex in [0, 3] { mesh.vertices[vertex].x = left }
  for vertex in [4, 5] { mesh.vertices[vertex].z = h }
  mesh
}

// Two triangles that share the edge from vertex 0 to vertex 1, along the x axis. The first lies in
// the plane z = 0 and faces up, and the second has its tip at (0, y, z).
pub fn wings(y: F64, z: F64) -> Mesh {
  Mesh {
    vertices: [vec3(0.0, 0.0, 0.0), vec3(2.0, 0.0, 0.0), vec3(0.0, 1.0, 0.0), vec3(0.0, y, z)],
    faces: [[0, 1, 2], [1, 0, 3]],
  }
}

// A band that's 40 wide, along a path of points (x, z).
pub fn band(path: [(F64, F64)]) -> Mesh {
  var mesh = Mesh { vertices: [], faces: [] }
  for i, (x, z) in path {
    mesh.vertices.extend([vec3(x, 0.0, z), vec3(x, 40.0, z)])
    if i > 0 { mesh.faces.push([2 * i - 2, 2 * i, 2 * i + 1, 2 * i - 1]) }
  }

  mesh
}

// Two arms that are 50 long, and turn by `degrees` around a corner of radius 2 that has `steps`.
pub fn bracket(degrees: F64, steps: Size, faces_per_arm: Size = 1) -> Mesh {
  angle = degrees.to_radians()
  var path = List.filled_by(steps + 1, step => {
    turned = angle * F64(step) / F64(steps)
    (2.0 * turned.sin(), 2.0 - 2.0 * turned.cos())
  })

  (x, z) = path[steps]
  for face in 1..=faces_per_arm {
    reach = 50.0 * F64(face) / F64(faces_per_arm)
    path.insert(0, (-reach, 0.0))
    path.push((x + reach * angle.cos(), z + reach * angle.sin()))
  }

  band(path)
}

// Splits each face of four corners into two triangles.
pub fn triangulated(mesh: Mesh) -> Mesh {
  var faces = List<List<Int>>()
  for face in mesh.faces {
    faces.push([face[0], face[1], face[2]])
    faces.push([face[0], face[2], face[3]])
  }

  Mesh { ..mesh, faces }
}
