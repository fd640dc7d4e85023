// Compares packing with a slow model, which tries every position and uses none of the package's
// code.

import random { Rng }
import vectors { vec2 }
import ./measure
import ./patterns { polygons_of }
import ./test/shapes
import ./unfold { Pattern, Piece, Point, Sheet }

// A piece on a sheet, with the corners of its faces and then of its tabs.
data Laid { index: Int, turns: Int, position: Point, polygons: List<List<Point>> }

fn model(flat: Pattern, sheet: Sheet, gap: F64) -> List<List<Laid>> {
  areas = flat.pieces.map(piece => piece.faces.sum(face => measure.area(face.corners)))
  var left = List.filled_by(areas.size, index => index), sheets = List<List<Laid>>()
  while left.map(index => areas[index]).max_by(area => area) is some(largest) {
    next = left.find_where(each => areas[each].is_near(largest, 1e-9 * largest))
    index = left.remove(next else panic("some piece is the largest"))
    add(edit sheets, flat.pieces[index], index, sheet, gap)
  }

  sheets
}

fn add(edit sheets: List<List<Laid>>, piece: Piece, index: Int, sheet: Sheet, gap: F64) {
  for edit others in sheets {
    taken = others.flat_map(other => other.polygons)
    if first_fit(piece, index, taken, sheet, gap) is some(laid) { return others.push(laid) }
  }

  sheets.push([first_fit(piece, index, [], sheet, gap) else panic("a piece fits alone")])
}

fn first_fit(piece: Piece, index: Int, taken: [List<Point>], sheet: Sheet, gap: F64) -> Laid? {
  shorter = min(sheet.width, sheet.height)
  (step, slack) = (shorter / 100.0, shorter * 1e-9)
  choices = List.filled_by(4, turns => turned(piece, turns))
  for row in 0..=(sheet.height / step).ceil().to_int_clamped() {
    for column in 0..=(sheet.width / step).ceil().to_int_clamped() {
      position = vec2(F64(column) * step, F64(row) * step)
      for turns, (size, polygons) in choices {
        far = position + size
        if far.x > sheet.width + slack or far.y > sheet.height + slack { continue }
        if polygons.all(polygon => keeps_away(shifted(polygon, position), taken, gap - slack)) {
          return Laid {
            index,
            turns,
            position,
            polygons: polygons.map(each => shifted(each, position)),
          }
        }
      }
    }
  }

  none
}

fn keeps_away(polygon: [Point], taken: [List<Point>], least: F64) -> Bool {
  taken.all(other => measure.distance(polygon, other) >= least)
}

fn shifted(polygon: [Point], by: Point) -> List<Point> { polygon.map(corner => corner + by) }

// Returns a piece's size and its polygons, after turning it one quarter at a time.
fn turned(piece: Piece, turns: Int) -> (Point, List<List<Point>>) {
  var size = vec2(piece.width, piece.height)
  var polygons = polygons_of(piece.faces, piece.seams)
  for _ in 0..turns {
    polygons = polygons.map(polygon => polygon.map(at => at.perpendicular() + vec2(size.y, 0.0)))
    size = vec2(size.y, size.x)
  }

  (size, polygons)
}

fn expect_as_model(flat: Pattern, sheet: Sheet, gap: F64) {
  sheets = unfold.pack(flat, sheet, gap)
  expected = model(flat, sheet, gap)
  expect sheets.map(
    each => each.pieces.map(piece => (piece.index, Int(piece.turns), piece.position))
  ) == expected.map(each => each.map(piece => (piece.index, piece.turns, piece.position)))
  for i, each in sheets {
    for j, piece in each.pieces {
      polygons = polygons_of(piece.faces, piece.seams)
      expect polygons.map(polygon => polygon.size)
        == expected[i][j].polygons.map(polygon => polygon.size)
      corners = expected[i][j].polygons.flat_map(polygon => polygon)
      for k, corner in polygons.flat_map(polygon => polygon) {
        expect (corner - corners[k]).length() <= 1e-12
      }
    }
  }
}

// It's square, tall or wide.
fn random_sheet(edit rng: Rng, shorter: F64) -> Sheet {
  longer = shorter * [1.0, 1.25, 1.4142][rng.below(3)]
  if rng.below(2) == 0 {
    Sheet { width: shorter, height: longer }
  } else {
    Sheet { width: longer, height: shorter }
  }
}

test "a rough terrain's pieces and tabs are packed as the model packs them" (seed: u32) {
  var rng = random.new(seed)
  sheet = random_sheet(edit rng, 24.0)
  gap = [0.0, 0.05, 3.0][rng.below(3)] * rng.float()
  expect_as_model(
    unfold.flatten(shapes.rough_terrain(3, seed), sheet, [(0, 4), (1, 4), (4, 8), (4, 5)]),
    sheet,
    gap,
  )
}

// Their sizes are round numbers, so they often fit exactly, and their areas often tie.
test "blocks, wedges and slivers are packed as the model packs them" (seed: u32) {
  var rng = random.new(seed)
  sheet = random_sheet(edit rng, 100.0)
  outlines = List.filled_by(5, _ => {
    x = 10.0 * F64(3 + rng.below(8))
    y = [0.01, 0.5, 20.0, 30.0, 50.0, 70.0, 100.0][rng.below(7)]
    kinds: List<List<(F64, F64)>> = [
      [(0.0, 0.0), (x, 0.0), (x, y), (0.0, y)],
      [(0.0, 0.0), (x, 0.0), (0.0, y)],
      [(0.0, 0.0), (0.25, 0.0), (x, y)],
    ]
    kinds[rng.below(3)]
  })

  gap = [0.0, 0.0, 0.5, 5.0, 10.0][rng.below(5)]
  expect_as_model(unfold.flatten(shapes.flat_parts(outlines), sheet), sheet, gap)
}

// Many are narrower than a step, and so may lie between two lanes.
test "scraps in a frame's hole are packed as the model packs them" (seed: u32) {
  var rng = random.new(seed)
  sheet = Sheet { width: 100.0, height: [100.0, 100.1][rng.below(2)] }
  outlines: List<List<(F64, F64)>> = List.filled_by(8, _ => {
    (x, y) = (0.2 + 8.0 * rng.float().powi(3), 0.2 + 8.0 * rng.float().powi(3))
    [(0.0, 0.0), (x, 0.0), (3.0 * x * rng.float(), y)]
  })

  mesh = shapes.with_frame(shapes.flat_parts(outlines), 100.0, [0.1, 1.0, 7.3][rng.below(3)])
  gap = [0.0, 2e-7, 0.3, 4.0][rng.below(4)]
  expect_as_model(unfold.flatten(shapes.tilted(mesh), sheet), sheet, gap)
}

// With this many, packing looks at them along more lines.
test "scores of scraps are packed as the model packs them" {
  var rng = random.new(1)
  outlines: List<List<(F64, F64)>> = List.filled_by(80, _ => {
    (x, y) = (0.05 + 2.0 * rng.float().powi(2), 0.05 + 2.0 * rng.float().powi(2))
    [(0.0, 0.0), (x, 0.0), (2.0 * x * rng.float(), y)]
  })

  sheet = Sheet { width: 100.0, height: each(100.0, 150.0) }
  expect_as_model(unfold.flatten(shapes.flat_parts(outlines), sheet), sheet, each(0.0, 0.1))
}
