// Unfolds and packs large meshes, to show that time and memory stay reasonable. The first argument,
// if there is one, multiplies the number of triangles.

import math { tau }
import random
import tasks
import unfold { Mesh, Point, Sheet }
import vectors { Vec3, vec2, vec3 }

// Each mesh gets this much CPU time for every 100,000 faces, about ten times what it needs.
const time_limit = 30s

fn on_circle(step: Int, steps: Int, radius: F64, z: F64) -> Vec3<F64> {
  angle = tau * F64(step) / F64(steps)
  vec3(radius * angle.cos(), radius * angle.sin(), z)
}

// Triangles over a grid of unit squares, at random heights up to `roughness`.
fn terrain(columns: Int, rows: Int, roughness: F64) -> Mesh {
  var mesh = Mesh { vertices: [], faces: [] }, rng = random.new(1)
  for y in 0..=rows {
    for x in 0..=columns {
      last = mesh.vertices.size
      mesh.vertices.push(vec3(F64(x), F64(y), rng.float() * roughness))
      if x == 0 or y == 0 { continue }
      mesh.faces.push([last - columns - 2, last - columns - 1, last])
      mesh.faces.push([last - columns - 2, last, last - 1])
    }
  }

  mesh
}

// Its two ends are single faces, with thousands of corners.
fn can(sides: Size) -> Mesh {
  var faces: List<List<Int>> = [
    List.filled_by(sides, i => sides - 1 - i),
    List.filled_by(sides, i => sides + i),
  ]

  for i in 0..sides {
    faces.push([i, (i + 1) % sides, sides + (i + 1) % sides, sides + i])
  }

  vertices = List.filled_by(2 * sides, i => on_circle(i, sides, 30.0, F64(i / sides) * 100.0))
  Mesh { vertices, faces }
}

// Thousands of slivers meet at its tip.
fn cone(sides: Size) -> Mesh {
  Mesh {
    vertices: List.filled_by(sides, i => on_circle(i, sides, 60.0, 0.0)) + [vec3(0.0, 0.0, 50.0)],
    faces: List.filled_by(sides, i => [i, (i + 1) % sides, sides]),
  }
}

// Two faces that are nearly in one plane, and meet along a straight row of thousands of edges.
fn zipper(edges: Size) -> Mesh {
  row = List.filled_by(edges + 1, i => vec3(0.0, 100.0 * F64(i) / F64(edges), 0.0))
  Mesh {
    vertices: row + [vec3(-10.0, 50.0, 0.0), vec3(10.0, 50.0, 0.009)],
    faces: [
      List.filled_by(edges + 2, i => i),
      List.filled_by(edges + 1, i => edges - i) + [edges + 2],
    ],
  }
}

// The ring is 250 across, and its tube is 70 across.
fn ring(around: Size, across: Size) -> Mesh {
  var mesh = Mesh { vertices: [], faces: [] }
  for i in 0..around {
    for j in 0..across {
      tube = on_circle(j, across, 35.0, 0.0)
      mesh.vertices.push(on_circle(i, around, 90.0 + tube.x, tube.y))
      (here, next, up) = (i * across, (i + 1) % around * across, (j + 1) % across)
      mesh.faces.push([here + j, next + j, next + up, here + up])
    }
  }

  mesh
}

// Flat hoops of 17 faces, each about 60 across. No two share a sheet of 100 by 100, though it's
// nearly empty, so every position on every sheet has to be ruled out.
fn hoops(count: Size, rim: F64) -> Mesh {
  var mesh = Mesh { vertices: [], faces: [] }
  for hoop in 0..count {
    (first, radius) = (mesh.vertices.size, 30.0 + F64(hoop) * 1e-4)
    for i in 0..17 {
      mesh.vertices.extend([on_circle(i, 17, radius, 0.0), on_circle(i, 17, radius - rim, 0.0)])
      (here, next) = (first + 2 * i, first + 2 * ((i + 1) % 17))
      mesh.faces.push([here, next, next + 1, here + 1])
    }
  }

  mesh
}

// Separate flat rectangles, each made of strips that run along its width.
fn panels(count: Size, width: F64, height: F64, strips: Size) -> Mesh {
  var mesh = Mesh { vertices: [], faces: [] }
  for _ in 0..count {
    for strip in 0..=strips {
      (y, first) = (height * F64(strip) / F64(strips), mesh.vertices.size)
      mesh.vertices.extend([vec3(0.0, y, 0.0), vec3(width, y, 0.0)])
      if strip < strips { mesh.faces.push([first, first + 1, first + 3, first + 2]) }
    }
  }

  mesh
}

// Separate triangles, whose corners are at random in a cube of this size.
fn scraps(count: Size, size: F64) -> Mesh {
  var rng = random.new(2)
  Mesh {
    vertices: List.filled_by(3 * count, _ => vec3(rng.float(), rng.float(), rng.float()) * size),
    faces: List.filled_by(count, i => [3 * i, 3 * i + 1, 3 * i + 2]),
  }
}

// Tilts a mesh, and rounds it to four decimals as a file would.
fn saved(mesh: Mesh) -> Mesh {
  (cos, sin) = (0.5.cos(), 0.5.sin())
  vertices = mesh.vertices.map(v => {
    (y, z) = (cos * v.y - sin * v.z, sin * v.y + cos * v.z)
    vec3((cos * v.x - sin * y).round_to(4), (sin * v.x + cos * y).round_to(4), z.round_to(4))
  })

  Mesh { ..mesh, vertices }
}

// Returns the number of pieces.
fn run(name: Str, mesh: Mesh, sheet: Sheet, tolerance: F64 = 0.0) -> Int {
  began = Clock.monotonic()
  limits = tasks.Limits { cpu: :total(time_limit * mesh.faces.size.ceil_div(100_000)) }
  pieces =
    tasks.isolated(limits: limits, () => unfold.flatten(mesh, sheet, tolerance: tolerance).pieces)
  took = Clock.monotonic() - began
  Console.print("{name}: {mesh.faces.size} faces, {pieces.size} pieces, {took.ms()} ms")
  if pieces.sum(piece => piece.faces.size) != mesh.faces.size { panic("a face is missing") }
  pieces.size
}

// How many sheets a pattern takes, and where its last piece goes.
data Ending { sheets: Int, position: Point }

// `limit` is on the CPU time that packing takes.
fn run_packing(
  name: Str,
  mesh: Mesh,
  sheet: Sheet,
  gap: F64,
  limit: Duration,
  ending: Ending? = none,
) {
  pattern = unfold.flatten(mesh, sheet)
  began = Clock.monotonic()
  limits = tasks.Limits { cpu: :total(limit) }
  sheets = tasks.isolated(limits: limits, () => unfold.pack(pattern, sheet, gap))
  took = Clock.monotonic() - began
  counts = "{mesh.faces.size} faces, {pattern.pieces.size} pieces, {sheets.size} sheets"
  Console.print("packing {name}: {counts}, {took.ms()} ms")
  if sheets.sum(each => each.pieces.size) != pattern.pieces.size { panic("a piece is missing") }

  wanted = ending else return
  last = sheets[sheets.size - 1].pieces.last() else panic("no sheet is empty")
  if sheets.size != wanted.sheets or (last.position - wanted.position).length() > 1e-9 {
    panic("the last piece is in the wrong place")
  }
}

fn pack_all(scale: Int) {
  page = Sheet { width: 190.0, height: 277.0 }
  card = Sheet { width: 21.0, height: 30.0 }
  run_packing("ring", ring(24, 12), page, 2.0, 1s)

  // Each of these has about 5,000 faces.
  rough = terrain(50, 50, 1.0)
  run_packing("fine ring", ring(100, 50), page, 2.0, 10s)
  run_packing("fine ring on cards", ring(100, 50), card, 0.0, 10s)
  run_packing("terrain", rough, card, 0.2, 10s)
  run_packing("terrain on small sheets", rough, Sheet { width: 5.0, height: 7.0 }, 0.0, 10s)
  run_packing("terrain on a roll", rough, Sheet { width: 5.0, height: 1e9 }, 0.0, 10s)
  run_packing("hoops", hoops(300, 4.0), Sheet { width: 100.0, height: 100.0 }, 2.0, 10s)

  run_packing("large terrain", terrain(50 * scale, 200, 1.0), card, 0.2, 10s * scale * scale)
}

const plywood = Sheet { width: 1220.0, height: 2440.0 }

// Solid pieces have to pack quickly, however they and their faces compare with a sheet's step.
fn pack_every_size() {
  for steps in [0.03, 0.3, 1.0, 2.0] {
    size = steps * plywood.width / 100.0
    run_packing("scraps of {steps} steps", scraps(5_000, size), plywood, 0.0, 5s)
    run_packing("spaced scraps of {steps} steps", scraps(5_000, size), plywood, size / 10.0, 5s)
    run_packing("tiles of {steps} steps", panels(2_500, size, size, 2), plywood, 0.0, 5s)
  }
}

fn pack_with_no_gap() {
  square = Sheet { width: 100.0, height: 100.0 }
  stacked = Ending { sheets: 50, position: vec2(0.0, 80.0) }
  run_packing("panels", panels(300, 85.0, 16.0, 16), square, 0.0, 10s, stacked)

  half_full = Ending { sheets: 1, position: vec2(1207.8, 1207.8) }
  run_packing("squares", panels(10_000, 10.0, 10.0, 1), plywood, 0.0, 10s, half_full)

  page = Sheet { width: 190.0, height: 277.0 }
  run_packing("terrain on large sheets", terrain(250, 200, 1.0), page, 0.0, 20s)
}

fn main() {
  scale = if Env.args() is [arg] {
    arg.to_int() else panic("the scale is a whole number")
  } else {
    1
  }

  a4 = Sheet { width: 210.0, height: 297.0 }
  vast = Sheet { width: 1e9, height: 1e9 }
  _ = run("rough terrain", terrain(250 * scale, 200, 1.0), Sheet { width: 21.0, height: 30.0 })
  _ = run("gentle terrain", terrain(250 * scale, 200, 0.02), a4)
  _ = run("can on a tight sheet", can(5_000), Sheet { width: 190.0, height: 130.0 })
  _ = run("can that nearly fits", can(5_000), Sheet { width: 60.0, height: 219.99 })
  _ = run("gentle terrain with a tolerance", terrain(250 * scale, 200, 0.02), a4, 0.01)
  _ = run("tight can with a tolerance", can(5_000), Sheet { width: 190.0, height: 130.0 }, 0.01)
  whole = [
    run("plain", terrain(250 * scale, 200, 0.0), vast),
    run("strip", terrain(50_000 * scale, 1, 0.0), vast),
    run("can", can(2_000), vast),
    run("cone", cone(2_000 * scale), a4),
    run("plain from a file", saved(terrain(250 * scale, 200, 0.0)), vast, 0.01),
    run("cone from a file", saved(cone(2_000 * scale)), a4, 0.01),
    run("zipper", zipper(150_000), a4, 0.01),
  ]

  if whole.any(count => count != 1) { panic("a shape that needs one piece got more") }
  pack_all(scale)
  pack_every_size()
  pack_with_no_gap()
}
