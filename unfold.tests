import ./rules
import ./shapes

const vast = Sheet { width: 1e9, height: 1e9 }

// Unfolds a mesh, and checks every rule on the result.
fn checked(mesh: Mesh, sheet: Sheet = vast, cuts: [(Int, Int)] = []) -> Pattern {
  result = flatten(mesh, sheet, cuts)
  rules.expect_all(mesh, sheet, result)
  result
}

fn cube() -> Mesh { shapes.box(10.0, 10.0, 10.0) }

fn face_lists(result: Pattern) -> List<List<Int>> {
  result.pieces.map(piece => piece.faces.map(face => face.index))
}

test "a cube unfolds into a cross, however it's turned" {
  [piece] = checked(each(cube(), shapes.tilted(cube())), Sheet { width: 30.0, height: 40.0 }).pieces
    else panic("expected one piece")

  expect piece.width.is_near(30.0, 1e-9) and piece.height.is_near(40.0, 1e-9)
}

test "a mesh with no faces has no pieces" {
  expect checked(Mesh { vertices: [], faces: [] }).pieces.is_empty()
}

test "a face that would overlap another starts a new piece" {
  expect checked(shapes.saddle()).pieces.map(piece => piece.faces.size) == [6, 2]
}

test "a face that would overflow the sheet starts a new piece" {
  mesh = each(cube(), shapes.tilted(cube()))
  expect checked(mesh, Sheet { width: 10.0, height: 10.0 }).pieces.size == 6
  expect face_lists(checked(mesh, Sheet { width: 10.0, height: 40.0 })) == [[0, 1, 4, 5], [2], [3]]
}

test "cuts all around a face give it a piece of its own" {
  expect face_lists(checked(cube(), cuts: [(4, 5), (7, 5), (7, 6), (4, 6)]))
    == [[0, 2, 3, 4, 5], [1]]
}

test "a face that's larger than the sheet is refused" {
  sheet = Sheet { width: 20.0, height: 20.0 }
  expect flatten(shapes.box(10.0, 10.0, 30.0), sheet) fails SizeError.face_too_large(2)
}

test "a sheet needs a size" {
  size = each(0.0, -1.0, F64.nan(), F64.infinity())
  sheet = each(Sheet { ..vast, width: size }, Sheet { ..vast, height: size })
  expect flatten(cube(), sheet) fails SizeError.bad_sheet
}

test "curved shapes keep the rules, on sheets of several sizes" {
  mesh = each(shapes.torus(12, 7), shapes.tilted(shapes.torus(8, 4)), shapes.prism(17, 15.0, 20.0))
  _ = checked(
    mesh,
    each(vast, Sheet { width: 40.0, height: 90.0 }, Sheet { width: 36.0, height: 33.0 }),
  )
}

// Few heights make flat regions and ties common.
type Height = Int where -2 <= it <= 2
type Steepness = Int where 0 <= it <= 6
type SheetSide = Int where 30 <= it <= 90

test "any terrain keeps the rules, with any cuts" (
  heights: [Height; 25],
  steepness: Steepness,
  width: SheetSide,
  height: SheetSide,
  picks: List<u8>,
) {
  mesh = shapes.tilted(shapes.terrain(5, (x, y) => F64(heights[y * 5 + x] * steepness)))
  cuts = picks.map(pick => {
    face = mesh.faces[Int(pick) % 32]
    (face[Int(pick) / 32 % 3], face[(Int(pick) / 32 + 1 + Int(pick) / 128) % 3])
  })

  _ = checked(mesh, Sheet { width: F64(width), height: F64(height) }, cuts)
}
