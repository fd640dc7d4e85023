import vectors { vec2, vec3 }
import ./measure
import ./patterns { attached_lines, face_lists, only_piece }
import ./rules { checked }
import ./test/shapes { cube }
import ./test/sheets { vast }

test "a cube unfolds into a cross, however it's turned" {
  [piece] = checked(each(cube(), shapes.tilted(cube())), Sheet { width: 30.0, height: 40.0 }).pieces
    else panic("expected one piece")

  expect piece.width.is_near(30.0, 1e-9) and piece.height.is_near(40.0, 1e-9)
}

test "a mesh with no faces has no pieces" {
  expect checked(Mesh { vertices: [], faces: [] }, vast).pieces.is_empty()
}

test "a face that would overlap another starts a new piece" {
  expect checked(shapes.saddle(), vast).pieces.map(piece => piece.faces.size) == [6, 2]
}

test "a face that would overflow the sheet starts a new piece" {
  mesh = each(cube(), shapes.tilted(cube()))
  expect checked(mesh, Sheet { width: 10.0, height: 10.0 }).pieces.size == 6
  expect face_lists(checked(mesh, Sheet { width: 10.0, height: 40.0 })) == [[0, 1, 4, 5], [2], [3]]
}

test "cuts all around a face give it a piece of its own" {
  expect face_lists(checked(cube(), vast, cuts: [(4, 5), (7, 5), (7, 6), (4, 6)]))
    == [[0, 2, 3, 4, 5], [1]]
}

test "a cube has five square ridges and seven seams, and has valleys when it's inside out" {
  inside_out = Mesh { ..cube(), faces: cube().faces.map(face => face.reversed()) }
  (mesh, direction) = each((cube(), Direction.ridge), (inside_out, Direction.valley))
  piece = only_piece(checked(mesh, vast))
  expect piece.folds.size == 5 and piece.seams.size == 14
  for fold in piece.folds {
    expect fold.bend.direction == direction and fold.bend.angle.to_degrees().is_near(90.0, 1e-9)
  }
}

test "long edges are hinged first" {
  piece = only_piece(checked(shapes.tilted(shapes.box(10.0, 20.0, 50.0)), vast))
  lengths = piece.folds.map(fold => (fold.line.end - fold.line.start).length().round())
  expect lengths.sorted() == [20.0, 20.0, 50.0, 50.0, 50.0]
}

test "a pleated sheet has ridges and valleys, and no seams" {
  piece = only_piece(checked(shapes.tilted(shapes.terrain(4, (x, _) => F64(x % 2) * 5.0)), vast))
  expect piece.seams.is_empty()
  expect piece.folds.count(fold => fold.bend.direction is :ridge) == 3
  expect piece.folds.count(fold => fold.bend.direction is :valley) == 3
}

test "a Möbius strip unfolds once its twist is cut" {
  mesh = shapes.mobius_strip(9)
  expect flatten(mesh, vast) fails MeshError.opposite_windings(0, 17)
  expect checked(mesh, vast, cuts: [(0, 1)]).seam_count == 1
}

test "two faces back to back are folded shut" {
  piece = only_piece(checked(Mesh { ..cube(), faces: [[0, 1, 2], [2, 1, 0]] }, vast))
  expect piece.folds.map(fold => fold.bend.direction) == [Direction.ridge] and piece.seams.size == 4
}

test "a face that's larger than the sheet is refused" {
  sheet = Sheet { width: 20.0, height: 20.0 }
  expect flatten(shapes.box(10.0, 10.0, 30.0), sheet) fails SizeError.face_too_large(2)
}

test "a sheet needs a size" {
  size = each(0.0, -1.0, F64.nan(), F64.infinity())
  sheet = each(Sheet { ..vast, width: size }, Sheet { ..vast, height: size })
  expect flatten(cube(), sheet) fails SizeError.bad_sheet
}

test "curved shapes keep the rules, on sheets of several sizes" {
  mesh = each(shapes.torus(12, 7), shapes.tilted(shapes.torus(8, 4)), shapes.prism(17, 15.0, 20.0))
  _ = checked(
    mesh,
    each(vast, Sheet { width: 40.0, height: 90.0 }, Sheet { width: 36.0, height: 33.0 }),
  )
}

// Few heights make flat regions and ties common.
type Height = Int where -2 <= it <= 2
type Steepness = Int where 0 <= it <= 6
type SheetSide = Int where 30 <= it <= 90

test "any terrain keeps the rules, with any cuts" (
  heights: [Height; 25],
  steepness: Steepness,
  width: SheetSide,
  height: SheetSide,
  picks: List<u8>,
) {
  mesh = shapes.tilted(shapes.terrain(5, (x, y) => F64(heights[y * 5 + x] * steepness)))
  cuts = picks.map(pick => {
    face = mesh.faces[Int(pick) % 32]
    (face[Int(pick) / 32 % 3], face[(Int(pick) / 32 + 1 + Int(pick) / 128) % 3])
  })

  _ = checked(mesh, Sheet { width: F64(width), height: F64(height) }, cuts)
}

test "a piece stops growing only when each face beside it would overlap" (seed: u32) {
  mesh = shapes.rough_terrain(6, seed)
  pieces = flatten(mesh, vast).pieces
  for i, piece in pieces {
    for later in pieces[i + 1..] {
      for seam in piece.seams {
        mate = later.seams.first_where(each => each.number == seam.number) else continue
        face = later.faces.first_where(each => each.index == mate.line.face) else panic("no face")
        from = mate.line.end - mate.line.start
        to = seam.line.start - seam.line.end
        turn = vec2(from.dot(to), from.cross(to)).normalize_or_zero()
        hinged = face.corners.map(corner => (corner - mate.line.start).rotate(turn) + seam.line.end)
        expect piece.faces.any(other => measure.shared_area(hinged, other.corners) > 1e-13)
      }
    }
  }
}

test "pieces of hundreds of faces keep the rules" {
  mesh = each(shapes.torus(30, 16), shapes.rough_terrain(16, 7), shapes.prism(200, 30.0, 50.0))
  _ = checked(mesh, each(vast, Sheet { width: 70.0, height: 100.0 }), tab_height: 2.0)
}

test "the unit of length makes no difference" {
  scale = each(1e-45, 1e-3, 1e45)
  mesh = shapes.torus(8, 5)
  scaled = Mesh { ..mesh, vertices: mesh.vertices.map(vertex => vertex * scale) }
  expect face_lists(checked(scaled, Sheet { width: 70.0 * scale, height: 90.0 * scale }))
    == face_lists(checked(mesh, Sheet { width: 70.0, height: 90.0 }))
}

test "a mesh that was saved with 32-bit floats still unfolds" {
  exact = shapes.tilted(each(shapes.terrain(8, (_, _) => 0.0), shapes.prism(12, 15.0, 20.0)))
  mesh = Mesh { ..exact, vertices: exact.vertices.map(vertex => vertex.to_f32().to_f64()) }
  result = checked(mesh, vast)
  expect result.pieces.size == 1 and result.seam_count == flatten(exact, vast).seam_count
}

type Coordinate = Int where 0 <= it <= 3
type Vertex = Int where 0 <= it <= 5

test "any heap of triangles is refused or keeps the rules" (
  points: [(Coordinate, Coordinate, Coordinate); 6],
  triangles: List<(Vertex, Vertex, Vertex)>,
) {
  var mesh = Mesh { vertices: points.map(((x, y, z)) => vec3(F64(x), F64(y), F64(z))), faces: [] }
  sheet = Sheet { width: 4.0, height: 6.0 }
  for (a, b, c) in triangles {
    mesh.faces.push([a, b, c])
    result = flatten(mesh, sheet) catch _ {
      _ = mesh.faces.pop()
      continue
    }

    rules.expect_all(mesh, sheet, [], result)
  }
}

type Exponent = Int where -60 <= it <= 60

test "faces of wildly different sizes never cause a panic" (
  points: [(Coordinate, Coordinate, Exponent); 6],
  sheet: Sheet,
  tab_height: F64?,
  tolerance: F64,
) {
  vertices = points.map(((x, y, power)) => vec3(F64(x), F64(y), 1.0) * 2.0.powi(power))
  mesh = Mesh { vertices, faces: [[0, 1, 2], [2, 1, 3], [2, 3, 4], [4, 3, 5]] }
  _ = flatten(mesh, sheet, tab_height: tab_height, tolerance: each(0.0, tolerance)) catch _ {
    return
  }
}

type Squares = Int where 1 <= it <= 60
type Oversize = Int where -3 <= it <= 3

test "a strip that's the sheet's size to ten digits is one piece, and keeps the rules" (
  squares: Squares,
  across: Oversize,
  along: Oversize,
) {
  sheet = Sheet {
    width: 1.0 + F64(across) * 3e-11,
    height: F64(squares) * (1.0 + F64(along) * 3e-11),
  }

  expect checked(shapes.tilted(shapes.strip(squares)), sheet).pieces.size == 1
}

test "the last faces of a piece that barely fits aren't squashed" {
  squares = each(17, 20_000)
  sheet = Sheet { width: 1.0, height: F64(squares) * (1.0 - 6e-11) }
  for face in only_piece(flatten(shapes.strip(squares), sheet)).faces {
    expect measure.area(face.corners).is_near(0.5, 2e-10)
  }
}

test "a long piece that's slightly askew is turned to fit, and not squashed" {
  // The first side is 1e-10 radians out of square, which would push the far end off the sheet.
  var mesh = shapes.strip(20_000)
  mesh.vertices[3].x += 1e-10
  for face in only_piece(flatten(mesh, Sheet { width: 1.0, height: 30_000.0 })).faces {
    expect measure.area(face.corners).is_near(0.5, 2e-10)
  }
}

test "a spike whose faces shrink by thirty orders of magnitude keeps them all" {
  var mesh = Mesh { vertices: [], faces: [] }
  for level in 1..=60 {
    size = 10.0 * 0.3.powi(level)
    mesh.vertices.extend([vec3(0.0, -size, 0.0), vec3(size, -size, size)])
    last = mesh.vertices.size - 1
    if level == 1 { continue }
    mesh.faces.push([last - 3, last - 2, last])
    mesh.faces.push([last - 3, last, last - 1])
  }

  if each(true, false) { mesh.faces.reverse() }
  result = flatten(mesh, vast)
  expect face_lists(result).flat_map(faces => faces).size == mesh.faces.size

  // Rounding leaves a gap at the smallest faces' hinges, which mustn't turn them into seams.
  for piece in result.pieces { expect attached_lines(piece).size == piece.faces.size - 1 }
}

test "faces that are barely flat still meet at their fold" {
  // Lifting a corner by this much shortens each side of the square by nearly a millionth.
  var mesh = cube()
  mesh.vertices[each(0..8)].z += each(0.028, -0.028)
  expect only_piece(flatten(mesh, vast)).folds.size == 5
}

test "a sliver that would lie on another face starts a new piece" {
  // Four right angles take up the full turn around vertex 0, before the sliver gets there.
  mesh = Mesh {
    vertices: [
      vec3(0.0, 0.0, 0.0),
      vec3(10.0, 0.0, 0.0),
      vec3(0.0, 10.0, 0.0),
      vec3(-10.0, 0.0, 0.0),
      vec3(0.0, -10.0, 0.0),
      vec3(0.0, 0.0, 10.0),
      vec3(5e-6, 0.0, 10.0),
    ],
    faces: List.filled_by(5, i => [0, i + 1, i + 2]),
  }

  expect face_lists(flatten(mesh, vast)) == [[0, 1, 2, 3], [4]]
}

// Presses a mesh toward the x axis, which makes slivers of its faces.
fn thinned(mesh: Mesh, share: F64) -> Mesh {
  Mesh { ..mesh, vertices: mesh.vertices.map(v => vec3(v.x, v.y * share, v.z * share)) }
}

type Segments = Int where 3 <= it <= 9

test "however thin two faces or tabs are, they share at most a thousandth of either" (
  around: Segments,
  across: Segments,
) {
  mesh = shapes.tilted(thinned(shapes.torus(around, across), each(1e-4, 1e-5, 1e-6, 1e-7)))
  for piece in flatten(mesh, vast).pieces { rules.expect_no_overlap(piece, share: 1e-3) }
}

test "slivers that only touch stay in one piece" {
  mesh = shapes.tilted(thinned(shapes.terrain(12, (_, _) => 0.0), each(1e-4, 1e-6, 1e-8)))
  expect flatten(mesh, vast).pieces.size == 1
}
