// Tests which tab each seam gets, by looking only at the finished pattern.

import random
import vectors { vec2, vec3 }
import ./measure
import ./patterns { corners_of }
import ./rules { checked }
import ./test/shapes { cube }
import ./test/sheets { page, vast }
import ./unfold { Line, Mesh, Pattern, Seam, Sheet, SizeError }

const default_height = page.width / 30.0

fn tab_heights(pattern: Pattern) -> List<F64> {
  pattern.pieces.flat_map(piece => piece.seams.filter_map(seam => seam.tab)).map(tab => {
    ((tab[1] - tab[0]).cross(tab[3] - tab[0]) / (tab[3] - tab[0]).length()).round_to(6)
  })
}

test "every seam of a cube gets a tab of the height that was asked for" {
  mesh = each(cube(), shapes.tilted(cube()))
  expect tab_heights(checked(mesh, vast, tab_height: 1.5)) == List.filled(7, 1.5)
  expect tab_heights(checked(mesh, Sheet { width: 90.0, height: 60.0 })) == List.filled(7, 2.0)
  expect tab_heights(checked(mesh, Sheet { width: 45.0, height: 90.0 })) == List.filled(7, 1.5)
  expect tab_heights(checked(mesh, vast, tab_height: 0.0)).is_empty()
}

test "a tab is lower where the sheet is tight, and is left off where there's no room" {
  expect tab_heights(checked(cube(), Sheet { width: 10.0, height: 10.0 })).is_empty()
  heights = tab_heights(checked(cube(), Sheet { width: 10.0, height: 11.0 }, tab_height: 2.0))
  expect heights == List.filled(6, 1.0)
  expect tab_heights(checked(shapes.terrain(4, (_, _) => 0.0), vast, cuts: [(5, 6)])).is_empty()
}

test "a tab is no higher than the thin face that it's glued to" {
  heights = tab_heights(checked(shapes.box(50.0, 1.0, 1.0), vast, tab_height: 5.0))
  expect heights.size == 7 and heights.has(1.0)
}

test "a tab under 0.00001 of its edge's length in height is left off" {
  expect tab_heights(checked(cube(), vast, tab_height: 1.1e-4)).size == 7
  expect tab_heights(checked(cube(), vast, tab_height: 0.9e-4)).is_empty()
}

test "a face that's too thin to hide a tab carries it instead" {
  mesh = Mesh {
    vertices: [
      vec3(0.0, 0.0, 0.0),
      vec3(10.0, 0.0, 0.0),
      vec3(5.0, 8.0, 0.0),
      vec3(5.0, 0.0, 1e-5),
    ],
    faces: [[0, 1, 2], [1, 0, 3]],
  }

  pieces = checked(mesh, vast, cuts: [(0, 1)], tab_height: 1.0).pieces
  expect pieces.map(piece => piece.seams[0].tab is not none) == [false, true]
}

test "a tab leans to fit in a narrow wedge" {
  // A low pyramid's sides leave a gap of about 19 degrees.
  mesh = Mesh {
    vertices: cube().vertices[..4] + [vec3(5.0, 5.0, 2.1)],
    faces: [[0, 1, 4], [1, 3, 4], [3, 2, 4], [2, 0, 4]],
  }

  expect tab_heights(checked(mesh, vast, tab_height: 1.0)) == [1.0]
}

test "a tab's height has to be a length" {
  height = each(-1.0, F64.nan(), F64.infinity())
  expect unfold.flatten(cube(), vast, tab_height: height) fails SizeError.bad_tab_height
}

test "a twisted seam's tab leans away from the sharp corner that it's glued under" {
  // The second face has a sharp corner at vertex 0, and a blunt one at vertex 1. The first is too
  // low to hide as large a tab.
  mesh = Mesh {
    vertices: [
      vec3(0.0, 0.0, 0.0),
      vec3(10.0, 0.0, 0.0),
      vec3(5.0, 1.0, 0.0),
      vec3(12.0, 0.0, 3.0),
    ],
    faces: [[0, 1, 2], each([0, 1, 3], [1, 0, 3])],
  }

  pattern = checked(mesh, vast, [(0, 1)], tab_height: 1.0)
  seam = pattern.pieces[0].seams[0]
  tab = seam.tab else panic("there's room for a tab")
  expect seam.line.ends == (0, 1)
  expect (tab[1].x - tab[0].x).is_near(4.4, 1e-9) and (tab[3].x - tab[2].x).is_near(1.0, 1e-9)
}

// The tabs that a seam may have. Each has its share of the full height, and how far it leans in for
// each unit of height at the start and at the end of the side that it's glued to.
const choices = [
  (1.0, 1.0, 1.0),
  (1.0, 3.0, 1.0),
  (1.0, 1.0, 3.0),
  (0.5, 1.0, 1.0),
  (0.5, 3.0, 3.0),
  (1.0, 8.0, 1.0),
  (1.0, 1.0, 8.0),
  (0.25, 1.0, 1.0),
  (0.25, 4.0, 4.0),
]

fn length_of(line: Line) -> F64 { (line.end - line.start).length() }

// Returns a trapezoid on the line's right, whose ends lean in by these amounts.
fn trapezoid(line: Line, height: F64, at_start: F64, at_end: F64) -> List<Point> {
  along = (line.end - line.start).normalize_or_zero()
  out = along.perpendicular() * -height
  [line.start, line.start + along * at_start + out, line.end - along * at_end + out, line.end]
}

// Returns the tab of one choice that would stand on `line`, to be glued under the face of `mate`.
// Its full height is the one with the most area, and is found by narrowing a range by thirds.
fn plain_tab(line: Line, mate: Line, face: [Point], choice: Size, most: F64) -> List<Point> {
  base = length_of(mate)
  along = (mate.end - mate.start) / base
  upright =
    face.map(corner => vec2(along.dot(corner - mate.start), along.cross(corner - mate.start)))
  var low = 0.0, high = most
  for _ in 0..60 {
    (lower, higher) = (low + (high - low) / 3.0, high - (high - low) / 3.0)
    if area_at(upright, base, choice, higher) > area_at(upright, base, choice, lower) {
      low = lower
    } else {
      high = higher
    }
  }

  (at_start, at_end) = insets_at(upright, base, choice, low)
  (near, far) = if line.ends == mate.ends { (at_start, at_end) } else { (at_end, at_start) }
  share = choices[choice].0
  trapezoid(line, share * low, share * near, share * far)
}

// Returns how far in a tab's ends are at this height, under a face that stands on the x axis from 0
// to `base`.
fn insets_at(face: [Point], base: F64, choice: Size, height: F64) -> (F64, F64) {
  var left = F64.infinity(), right = -F64.infinity()
  for i, corner in face {
    next = face[(i + 1) % face.size]
    if (corner.y < height) == (next.y < height) { continue }
    x = corner.mix(next, (height - corner.y) / (next.y - corner.y)).x
    (left, right) = (min(left, x), max(right, x))
  }

  (_, at_start, at_end) = choices[choice]
  (max(at_start * height, 1.1 * left), max(at_end * height, 1.1 * (base - right)))
}

// A tab whose top is under a fifth of its base counts for nothing.
fn area_at(face: [Point], base: F64, choice: Size, height: F64) -> F64 {
  (at_start, at_end) = insets_at(face, base, choice, height)
  top = base - at_start - at_end
  if top < 0.2 * base { 0.0 } else { height * (base + top) / 2.0 }
}

// One of a seam's two edges, and the position of its piece.
data Half { piece: Size, seam: Seam }

// Returns each seam's two edges, with the one whose face is earlier in the mesh first.
fn seams_longest_first(pattern: Pattern) -> List<List<Half>> {
  var seams = List.filled(pattern.seam_count, List<Half>())
  for piece in 0..pattern.pieces.size {
    for seam in pattern.pieces[piece].seams { seams[seam.number - 1].push(Half { piece, seam }) }
  }

  for edit halves in seams { halves.sort_by(half => half.seam.line.face) }
  seams.sorted_by(halves => -length_of(halves[0].seam.line))
}

// Each tab that's larger than the seam's, on either edge, has to be blocked by the sheet or by
// what's `taken` in its piece. So does one that's as large, on an earlier face. Returns the choice
// that the seam got.
fn expect_best_tab(
  pattern: Pattern,
  sheet: Sheet,
  most: F64,
  halves: [Half],
  taken: [List<List<Point>>],
) -> Size? {
  holder = halves.find_where(half => half.seam.tab is not none)
  area = halves.filter_map(half => half.seam.tab).sum(tab => measure.area(tab))
  var got: Size? = none
  for choice in reverse 0..choices.size {
    for i, half in halves {
      mate = halves[1 - i].seam.line
      wanted = plain_tab(half.seam.line, mate, corners_of(pattern, mate.face), choice, most)
      if half.seam.tab is some(tab)
          and (tab[1] - wanted[1]).length() + (tab[2] - wanted[2]).length() < 1e-7 {
        got = choice
      }

      margin = if i == 0 and holder == 1 { -1e-6 } else { 1e-6 }
      if measure.area(wanted) <= area * (1.0 + margin) { continue }

      others = taken[half.piece]
      expect others.any(other => measure.shared_area(wanted, other) > 1e-13)
        or not measure.plainly_fits(others.join([]) + wanted, sheet.width, sheet.height)
    }
  }

  expect (got is none) == (holder is none)
  got
}

// No two seams may be equally long, since either could then go first. Returns each seam's choice.
fn expect_best_tabs(mesh: Mesh, sheet: Sheet, cuts: [(Int, Int)], most: F64) -> List<Size?> {
  pattern = checked(mesh, sheet, cuts, most)
  var taken = pattern.pieces.map(piece => piece.faces.map(face => face.corners))
  var chosen = List<Size?>()
  for halves in seams_longest_first(pattern) {
    chosen.push(expect_best_tab(pattern, sheet, most, halves, taken))
    for half in halves {
      if half.seam.tab is some(tab) { taken[half.piece].push(tab) }
    }
  }

  chosen
}

type SheetSide = Int where 25 <= it <= 90
type TabHeight = Int where 1 <= it <= 8
type FaceIndex = Int where 0 <= it < 32

test "each seam, longest first, gets the best tab that there's room for" (
  seed: u32,
  width: SheetSide,
  height: SheetSide,
  tab_height: TabHeight,
  reversed: List<FaceIndex>,
) {
  (mesh, cuts) = shapes.with_faces_reversed(shapes.rough_terrain(5, seed), reversed)
  _ = expect_best_tabs(
    mesh,
    Sheet { width: F64(width), height: F64(height) },
    cuts,
    F64(tab_height),
  )
}

test "a large and crowded pattern gets the best tabs too" {
  _ = expect_best_tabs(shapes.rough_terrain(12, each(1, 2)), vast, [], 3.0)
}

test "each choice of tab is the best one somewhere, and some seam has room for none" {
  var chosen = List<Size?>()
  for seed in 0..60 {
    sheet = Sheet { width: 22.0 + F64(seed) / 2.0, height: 22.0 }
    chosen.append(
      expect_best_tabs(shapes.rough_terrain(6, u32(seed)), sheet, [], F64(1 + seed % 4))
    )
  }

  // Two squares that each nearly fill the sheet need the low tabs, which a terrain seldom does.
  squares = Mesh { ..cube(), faces: [[0, 2, 3, 1], [0, 1, 5, 4]] }
  for spare in [1.1, 0.7, 0.55, 0.3] {
    chosen.append(expect_best_tabs(squares, Sheet { width: 10.0, height: 10.0 + spare }, [], 2.0))
  }

  expect chosen.has(none)
  for choice in 0..choices.size { expect chosen.has(choice) }
}

test "tabs are the same in any unit of length" {
  (mesh, scale) = (shapes.rough_terrain(6, 3), each(1e-3, 1e3))
  scaled = Mesh { ..mesh, vertices: mesh.vertices.map(vertex => vertex * scale) }
  [plain, other] = [
    unfold.flatten(mesh, vast, [], 9.0),
    unfold.flatten(scaled, vast, [], 9.0 * scale),
  ].map(pattern => {
    pattern.pieces.flat_map(piece => piece.seams.filter_map(seam => seam.tab)).join([])
  }) else panic("there are two patterns")

  expect plain.size == other.size and not plain.is_empty()
  for i, corner in plain { expect (other[i] / scale - corner).length() < 1e-9 }
}

test "a tab stays under a face whose far side is near" {
  // The corners beside the seam are blunt, so only the slanted far side limits the tab.
  (left, right) = each((1.0, 2.0), (2.0, 1.0))
  mesh = Mesh {
    vertices: [
      vec3(0.0, 0.0, 0.0),
      vec3(20.0, 0.0, 0.0),
      vec3(10.0, 1.0, 0.0),
      vec3(-1.0, 0.0, left),
      vec3(21.0, 0.0, right),
    ],
    faces: [[0, 1, 2], [1, 0, 3, 4]],
  }

  _ = expect_best_tabs(mesh, vast, [(0, 1)], 5.0)
}

// A tab's measurements, and the face that it's on.
data Measured { face: Int, base: F64, height: F64, area: F64 }

// Unfolds a mesh, checks every rule on the result, and measures its tabs.
fn tabs_of(mesh: Mesh, cuts: [(Int, Int)] = []) -> List<Measured> {
  pattern = checked(mesh, page, cuts)
  pattern.pieces.flat_map(piece => piece.seams).filter_map(seam => {
    (tab, base) = (try seam.tab, length_of(seam.line))
    height = (tab[1] - tab[0]).cross(tab[3] - tab[0]) / base
    Measured { face: seam.line.face, base, height, area: measure.area(tab) }
  })
}

test "a shallow box has full tabs on its walls, whichever faces come first" {
  base = [vec3(0.0, 0.0, 0.0), vec3(100.0, 0.0, 0.0), vec3(100.0, 60.0, 0.0), vec3(0.0, 60.0, 0.0)]
  ends: List<List<Int>> = [[3, 2, 1, 0], [4, 5, 6, 7]]
  walls: List<List<Int>> = [[0, 1, 5, 4], [1, 2, 6, 5], [2, 3, 7, 6], [3, 0, 4, 7]]
  mesh = Mesh {
    vertices: base[..] + base.map(vertex => vertex + vec3(0.0, 0.0, 1.0)),
    faces: each(ends + walls, walls + ends),
  }

  long = tabs_of(mesh).filter(tab => tab.base > 2.0)
  expect long.size == 3
  for tab in long {
    expect walls.has(mesh.faces[tab.face]) and tab.height.is_near(default_height, 1e-9)
  }
}

// Two faces at right angles, which meet along an edge of 100 from vertex 0 to vertex 1. Each is
// given by its other corners, as how far along that edge and how far from it they are, in order
// from vertex 0.
fn two_faces(first: [(F64, F64)], second: [(F64, F64)]) -> Mesh {
  var mesh = Mesh {
    vertices: [vec3(0.0, 0.0, 0.0), vec3(100.0, 0.0, 0.0)],
    faces: [[0, 1], [1, 0]],
  }

  for (along, away) in reverse first {
    mesh.faces[0].push(mesh.vertices.size)
    mesh.vertices.push(vec3(along, away, 0.0))
  }

  for (along, away) in second {
    mesh.faces[1].push(mesh.vertices.size)
    mesh.vertices.push(vec3(along, 0.0, -away))
  }

  mesh
}

// Cuts two faces apart, and returns their seam's tab.
fn only_tab(mesh: Mesh) -> Measured {
  [tab] = tabs_of(mesh, [(0, 1)]) else panic("expected one tab")
  tab
}

test "a thin face carries the tab, whichever face comes first" {
  var mesh = two_faces([(0.0, 60.0), (100.0, 60.0)], [(0.0, 0.5), (100.0, 0.5)])
  thin = each(1, 0)
  mesh.faces.swap(thin, 1)
  tab = only_tab(mesh)
  expect tab.face == thin and tab.height.is_near(default_height, 1e-9)
}

test "the first face gets the tab if the two agree to a millionth" {
  (excess, face) = each((-1e-3, 0), (0.0, 0), (0.9e-6, 0), (1.1e-6, 1))
  width = 1.0 + excess
  mesh = two_faces([(0.0, width), (100.0, width)], [(0.0, 1.0), (100.0, 1.0)])
  expect only_tab(each(mesh, shapes.tilted(mesh))).face == face
}

test "a wedge's tab is about as large with a blunt tip as with a sharp one" {
  (width, sharp, least) = each((40.0, 558.0, 502.0), (10.0, 393.0, 353.0))
  expect only_tab(two_faces([(100.0, width)], [(100.0, width)])).area.round() == sharp

  side = [(0.0, each(0.5, 0.01)), (100.0, width)]
  tab = only_tab(two_faces(side, side))
  expect tab.face == 0 and tab.area >= least
}

test "a funnel's tab is about as large with a small opening as with a pointed top" {
  var mesh = Mesh { vertices: [], faces: [] }
  for (reach, z) in [(30.0, 0.0), (0.05, 80.0)] {
    for (x, y) in [(-1.0, -1.0), (1.0, -1.0), (1.0, 1.0), (-1.0, 1.0)] {
      mesh.vertices.push(vec3(x * reach, y * reach, z))
    }
  }

  for i in 0..4 { mesh.faces.push([i, (i + 1) % 4, 4 + (i + 1) % 4, 4 + i]) }
  pattern = unfold.flatten(mesh, page)
  expect pattern.pieces.size == 1 and pattern.seam_count == 1
  expect tabs_of(mesh)[0].area >= 473.0
}

// Returns the corners for `two_faces` of the smallest convex face that holds these points.
fn arch_over(points: [(F64, F64)]) -> List<(F64, F64)> {
  var arch: List<(F64, F64)> = [(0.0, 0.0)]
  for (x, y) in points.sorted_by(point => point) + [(100.0, 0.0)] {
    while arch is [.., a, b] and (b.0 - a.0) * (y - b.1) >= (b.1 - a.1) * (x - b.0) {
      _ = arch.pop()
    }

    arch.push((x, y))
  }

  arch[1..arch.size - 1]
}

test "adding to a face never costs its seam more than a tenth of its tab" (seed: u32) {
  var rng = random.new(seed), points = List<(F64, F64)>(), largest = 0.0
  for _ in 0..6 {
    // Many are at an end of the seam, where they blunt a tip.
    along = [0.0, 100.0, 100.0 * rng.float()][rng.below(3)]
    points.push((along, 10.0.pow(4.0 * rng.float() - 2.0)))
    mesh = two_faces(arch_over(points), arch_over(points))
    area = only_tab(mesh).area
    expect area >= 0.9 * largest
    largest = max(largest, area)

    // It's also the largest that the model finds.
    piece = unfold.flatten(shapes.tilted(mesh), page, [(0, 1)]).pieces[1]
    (line, face) = (piece.seams[0].line, piece.faces[0].corners[..])
    expect measure.area(plain_tab(line, line, face, 0, default_height)).is_near(area, 2e-6 * area)
  }
}

test "straight or slightly dented corners leave a tab about as large" {
  // One is in line with the seam, and the other is halfway along the far side.
  dent = each(0.0, 1e-12, -1e-12, 0.005)
  side = [(-50.0, -dent), (-50.0, 2.0), (25.0, 2.0 - dent), (100.0, 2.0)]
  mesh = two_faces(side, side)
  pattern = unfold.flatten(each(mesh, shapes.tilted(mesh)), page, [(0, 1)], tolerance: 0.01)
  tab = pattern.pieces[0].seams[0].tab else panic("there's room for a tab")
  expect 195.0 < measure.area(tab) < 196.0 + 1e-6
}
