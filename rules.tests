// Checks a pattern against the rules in NOTES.md, slowly and with none of the package's code.

import vectors { Vec3 }
import ./measure
import ./paper { Crease }
import ./patterns { attached_lines, corners_of, polygons_of }
import ./unfold { Bend, Line, Mesh, Pattern, Piece, Seam, Sheet }

// Unfolds a mesh as `flatten` does, and checks every rule on the result.
pub fn checked(
  mesh: Mesh,
  sheet: Sheet,
  cuts: [(Int, Int)] = [],
  tab_height: F64? = none,
  tolerance: F64 = 0.0,
) -> Pattern {
  pattern = unfold.flatten(mesh, sheet, cuts, tab_height, tolerance)
  expect_all(mesh, sheet, cuts, pattern, tolerance)
  pattern
}

pub fn expect_all(
  mesh: Mesh,
  sheet: Sheet,
  cuts: [(Int, Int)],
  pattern: Pattern,
  tolerance: F64 = 0.0,
) {
  placed = pattern.pieces.flat_map(piece => piece.faces.map(face => face.index))
  expect placed.sorted() == List.filled_by(mesh.faces.size, i => i)
  for piece in pattern.pieces {
    expect_true_shapes(mesh, piece)
    expect_no_overlap(piece, tolerance: tolerance)
    expect_on_sheet(piece, sheet)
    expect_marked_sides(mesh, piece, tolerance)
    expect_whole(mesh, piece)
    expect folds_up(mesh, piece, tolerance)
    for line in attached_lines(piece) { expect not cuts.any(cut => is_same_edge(cut, line.ends)) }
    for line in piece.borders { expect face_beyond(mesh, line) is none }
    expect_bends(mesh, piece, tolerance)
  }

  expect_matching_seams(pattern)
}

fn expect_true_shapes(mesh: Mesh, piece: Piece) {
  for face in piece.faces {
    vertices = mesh.faces[face.index].map(vertex => mesh.vertices[vertex])
    expect face.corners.size == vertices.size and measure.area(face.corners) > 0.0
    for i, corner in face.corners {
      for j in 0..i {
        length = (vertices[i] - vertices[j]).length()
        expect (corner - face.corners[j]).length().is_near(length, 1e-9 * length)
      }
    }
  }
}

// Two shapes may have this `share` of the smaller one's area in common, or cross by `tolerance`.
pub fn expect_no_overlap(piece: Piece, share: F64 = 1e-6, tolerance: F64 = 0.0) {
  all = polygons_of(piece.faces, piece.seams)
  for i, a in all {
    for b in all[..i] {
      expect measure.shared_area(a, b) <= share * min(measure.area(a), measure.area(b))
        or measure.crossing(a, b) < tolerance * (1.0 + 1e-9)
    }
  }
}

fn expect_on_sheet(piece: Piece, sheet: Sheet) {
  expect not piece.faces.is_empty() and piece.width <= sheet.width and piece.height <= sheet.height
  for polygon in polygons_of(piece.faces, piece.seams) {
    expect polygon.all(point => 0.0 <= point.x <= piece.width and 0.0 <= point.y <= piece.height)
  }
}

pub fn is_same_edge(a: (Int, Int), b: (Int, Int)) -> Bool { a == b or a == (b.1, b.0) }

pub fn sides(mesh: Mesh, face: Int) -> List<(Int, Int)> {
  vertices = mesh.faces[face]
  List.filled_by(vertices.size, i => (vertices[i], vertices[(i + 1) % vertices.size]))
}

fn face_beyond(mesh: Mesh, line: Line) -> Int? {
  for face, vertices in mesh.faces {
    if face == line.face or not vertices.has(line.ends.0) { continue }
    if sides(mesh, face).any(side => is_same_edge(side, line.ends)) { return face }
  }

  none
}

// Each side of each face lies under exactly one line, and a fold's line counts for both its faces.
// Only the face beyond a fold or a flat join may be `tolerance` away from it.
fn expect_marked_sides(mesh: Mesh, piece: Piece, tolerance: F64) {
  var lines = piece.seams.map(seam => seam.line) + piece.borders + attached_lines(piece)
  listed = lines.size
  for line in attached_lines(piece) {
    face = face_beyond(mesh, line) else panic("a fold needs two faces")
    lines.push(Line { face, ends: (line.ends.1, line.ends.0), start: line.end, end: line.start })
  }

  expect lines.size == piece.faces.sum(face => face.corners.size)
  for face in piece.faces {
    for i, ends in sides(mesh, face.index) {
      at = lines.find_where(each => each.face == face.index and each.ends == ends)
        else panic("a side has no line")

      (start, end) = (face.corners[i], face.corners[(i + 1) % face.corners.size])
      gaps = [(lines[at].start - start).length(), (lines[at].end - end).length()]
      forgiven = if at < listed { 0.0 } else { tolerance }
      expect max(gaps[0] - forgiven, 0.0) + max(gaps[1] - forgiven, 0.0)
        <= 2e-6 * (end - start).length()
    }
  }
}

// A piece mustn't fall apart when it's cut out.
fn expect_whole(mesh: Mesh, piece: Piece) {
  links = attached_lines(piece).map(line => (line.face, face_beyond(mesh, line) else -1))
  var reached = Set.of([piece.faces[0].index])
  for _ in piece.faces {
    for (a, b) in links {
      if reached.has(a) or reached.has(b) { reached.extend([a, b]) }
    }
  }

  expect reached.size == piece.faces.size
}

// Returns the unit vector that points from a line straight into a face that has it as a side.
fn inward(mesh: Mesh, line: Line, face: Int) -> Vec3<F64> {
  start = mesh.vertices[line.ends.0]
  along = (mesh.vertices[line.ends.1] - start).normalize_or_zero()
  var sum = Vec3<F64>.zero()
  for vertex in mesh.faces[face] { sum += mesh.vertices[vertex] - start }
  (sum - along * along.dot(sum)).normalize_or_zero()
}

// Returns how far a face's furthest corner is from the plane through another face's middle.
fn distance_from_plane(mesh: Mesh, face: Int, other: Int) -> F64 {
  corners = mesh.faces[other].map(vertex => mesh.vertices[vertex])
  var middle = Vec3<F64>.zero(), area = Vec3<F64>.zero(), furthest = 0.0
  for corner in corners { middle += corner / F64(corners.size) }
  for i, corner in corners {
    area += (corner - middle).cross(corners[(i + 1) % corners.size] - middle)
  }

  for vertex in mesh.faces[face] {
    furthest = max(furthest, (mesh.vertices[vertex] - middle).dot(area).abs() / area.length())
  }

  furthest
}

// Whether the tolerance forgives the bend at a line, when that's judged alone.
fn is_forgiven(mesh: Mesh, line: Line, tolerance: F64) -> Bool {
  beyond = face_beyond(mesh, line) else panic("a bend needs two faces")
  tolerance > 0.0
    and inward(mesh, line, line.face).dot(inward(mesh, line, beyond)) <= 1e-5
    and distance_from_plane(mesh, line.face, beyond) <= tolerance
    and distance_from_plane(mesh, beyond, line.face) <= tolerance
}

fn expect_bends(mesh: Mesh, piece: Piece, tolerance: F64) {
  // A piece that strays gets forgiven bends back, so whether one may be a fold depends on the whole
  // piece. Either way, a fold has its true bend.
  for fold in piece.folds { expect_true_bend(mesh, fold.line, fold.bend) }
  expect_no_needless_folds(mesh, piece, tolerance)

  for line in piece.flat_joins {
    if not is_forgiven(mesh, line, tolerance) { expect_true_bend(mesh, line, none) }
  }

  // A seam never gets its bend back.
  for seam in piece.seams {
    if is_forgiven(mesh, seam.line, tolerance) {
      expect seam.bend is none
    } else {
      expect_true_bend(mesh, seam.line, seam.bend)
    }
  }
}

// Folds the face beyond a line as it's marked, and expects it to land where the mesh has it.
fn expect_true_bend(mesh: Mesh, line: Line, bend: Bend?) {
  beyond = face_beyond(mesh, line) else panic("a bend needs two faces")
  near = inward(mesh, line, line.face)
  far = inward(mesh, line, beyond)
  front = (mesh.vertices[line.ends.1] - mesh.vertices[line.ends.0]).cross(near).normalize_or_zero()
  var folded = -near
  if bend is some(Bend { direction, angle }) {
    expect angle > 0.0
    folded = -near * angle.cos() + (if direction is :valley { front } else { -front }) * angle.sin()
  }

  expect (folded - far).length() <= 1e-5
}

// Returns the mesh's own bend at a line that's between two faces. It's positive for a ridge.
fn true_angle(mesh: Mesh, line: Line) -> F64 {
  beyond = face_beyond(mesh, line) else panic("a bend needs two faces")
  (near, far) = (inward(mesh, line, line.face), inward(mesh, line, beyond))
  back = near.cross(mesh.vertices[line.ends.1] - mesh.vertices[line.ends.0]).normalize_or_zero()
  far.dot(back).atan2(-far.dot(near))
}

fn creases_of(piece: Piece) -> List<Crease> {
  folds = piece.folds.map(fold => {
    sign = if fold.bend.direction is :ridge { 1.0 } else { -1.0 }
    Crease { line: fold.line, angle: sign * fold.bend.angle }
  })

  folds + piece.flat_joins.map(line => Crease { line, angle: 0.0 })
}

// Folded as marked, the whole piece has to come within ten tolerances of the mesh. What bends of
// under 0.00001 radians cost doesn't count, and nor does a millionth of its size.
pub fn folds_up(mesh: Mesh, piece: Piece, tolerance: F64) -> Bool {
  limit = 10.0 * tolerance + 1e-6 * max(piece.width, piece.height)
  var creases = creases_of(piece)
  if paper.folds_to_within(mesh, piece, creases, limit) { return true }

  for edit crease in creases {
    angle = true_angle(mesh, crease.line)
    if angle.abs() < 1e-5 { crease.angle = angle }
  }

  paper.folds_to_within(mesh, piece, creases, limit)
}

// A forgiven bend may be a fold only if, with them all flat, some order of folding would leave the
// piece more than the tolerance from the mesh.
fn expect_no_needless_folds(mesh: Mesh, piece: Piece, tolerance: F64) {
  kept = piece.folds.filter(fold => is_forgiven(mesh, fold.line, tolerance))
  if kept.is_empty() { return }

  expect kept.all(fold => fold.bend.angle >= 1e-5)
  var creases = creases_of(piece)
  for edit crease in creases {
    if is_forgiven(mesh, crease.line, tolerance) { crease.angle = 0.0 }
  }

  seeds = List.filled_by(100, seed => u32(seed))
  expect seeds.any(seed => not paper.folds_to_within(mesh, piece, creases, tolerance, seed))
}

fn expect_matching_seams(pattern: Pattern) {
  seams = pattern.pieces.flat_map(piece => piece.seams)
  expect seams.size == 2 * pattern.seam_count
  for number in 1..=pattern.seam_count {
    [a, b] = seams.filter(seam => seam.number == number) else panic("a seam needs two edges")
    expect is_same_edge(a.line.ends, b.line.ends) and a.line.face != b.line.face
    expect a.tab is none or b.tab is none
    expect (a.bend is none) == (b.bend is none)
    expect_hidden_tab(pattern, a, b.line)
    expect_hidden_tab(pattern, b, a.line)
  }
}

// A tab stands on its seam, and doesn't stick out from under the face that it's glued to.
fn expect_hidden_tab(pattern: Pattern, seam: Seam, mate: Line) {
  tab = seam.tab else return
  expect tab.size == 4 and tab[0] == seam.line.start and tab[3] == seam.line.end
  expect measure.area(tab) > 0.0

  base = seam.line.end - seam.line.start
  (start, end) = if mate.ends == seam.line.ends {
    (mate.start, mate.end)
  } else {
    (mate.end, mate.start)
  }

  glued = tab.map(corner => {
    share = (corner - tab[0]).dot(base) / base.length_squared()
    height = (corner - tab[0]).cross(base) / base.length_squared()
    start.mix(end, share) + (mate.end - mate.start).perpendicular() * height
  })

  area = measure.area(glued)
  expect measure.shared_area(glued, corners_of(pattern, mate.face)).is_near(area, 1e-6 * area.abs())
}
