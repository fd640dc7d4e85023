// Packs a pattern's pieces onto sheets, largest first, each at the first spot that has room.

import ./errors { SizeError }
import ./fit { Sheet }
import ./grid { Grid }
import ./packing_promises { has_each_piece_once, is_well_placed, keep_their_distance, rounding }
import ./pattern { Piece }
import ./placed { PlacedPiece, Pose, Turns }
import ./plane { Point }
import ./ruling { Ruling }
import ./search { Choice, OpenSheet }

// The pieces are in the order that they were placed.
pub data PackedSheet { pieces: List<PlacedPiece> }

const all_turns: [Turns; 4] = [0, 1, 2, 3]

pub fn pack(pieces: [Piece], sheet: Sheet, gap: F64) -> List<PackedSheet> fails SizeError {
  claim if succeeds { has_each_piece_once(result, pieces.size) }
  claim if succeeds {
    every each in result { not each.pieces.is_empty() }
  }

  claim if succeeds {
    every each in result {
      every piece in each.pieces { is_well_placed(piece, pieces, sheet) }
    }
  }

  claim if succeeds {
    every each in result { keep_their_distance(each.pieces, gap - rounding(sheet)) }
  }

  if not sheet.has_size() { fail :bad_sheet }
  if not (gap.is_finite() and gap >= 0.0) { fail :bad_gap }

  grid = Grid.of(sheet)
  if pieces.find_where(piece => not fits_alone(piece, grid)) is some(index) {
    fail :piece_too_large(index)
  }

  ruling = Ruling.for_pieces(pieces, grid)
  var sheets = List<OpenSheet>()
  order = largest_first(pieces)
  for done, index in order {
    invariant every other: Int {
      times_placed(sheets, other) == order[..done].count(each => each == other)
    }

    place(edit sheets, pieces, index, gap, ruling)
  }

  sheets.map(each => PackedSheet { pieces: each.board.pieces })
}

fn fits_alone(piece: Piece, grid: Grid) -> Bool {
  all_turns.any(turns => grid.holds(Pose.of(piece, turns, Point.zero()).extent(), Point.zero()))
}

// Returns the pieces' positions. The largest shares its area with all that are within a billionth
// of it, then the largest of the rest does, and so on. Rounding each area instead could part two
// that differ only by noise.
fn largest_first(pieces: [Piece]) -> List<Int> {
  claim every index: Int {
    result.count(each => each == index) == if 0 <= index < pieces.size { 1 } else { 0 }
  }

  var areas = pieces.map(piece => piece.faces.sum(face => plane.area(face.corners)))
  indexes = List.filled_by(pieces.size, index => index)
  var largest = F64.infinity()
  for index in indexes.sorted_by(each => -areas[each]) {
    if areas[index] < largest * (1.0 - 1e-9) { largest = areas[index] }
    areas[index] = largest
  }

  indexes.sorted_by(index => -areas[index])
}

// Adds a piece to the first sheet that has room for it, or else to a new one.
fn place(edit sheets: List<OpenSheet>, pieces: [Piece], index: Int, gap: F64, ruling: Ruling) {
  proved require every each in sheets { is_sound(each, pieces, gap, ruling.grid) }
  claim every each in sheets { is_sound(each, pieces, gap, ruling.grid) }
  claim every other: Int {
    times_placed(sheets, other) == times_placed(old sheets, other) + Int(other == index)
  }

  choices = all_turns.map(turns => Choice.of(pieces[index], turns, ruling))
  for edit sheet in sheets {
    if sheet.try_add(index, choices) { return }
  }

  var fresh = OpenSheet(ruling, gap)
  if not fresh.try_add(index, choices) { panic("each piece fits an empty sheet") }
  sheets.push(fresh)
}

// The claims are written in these terms.

spec fn times_placed(sheets: [OpenSheet], index: Int) -> Int {
  sheets.sum(sheet => sheet.board.pieces.count(piece => piece.index == index))
}

spec fn is_sound(sheet: OpenSheet, pieces: [Piece], gap: F64, grid: Grid) -> Bool {
  identical(sheet.grid, grid)
    and identical(sheet.board.least, gap - grid.slack)
    and not sheet.board.pieces.is_empty()
    and every piece in sheet.board.pieces { is_well_placed(piece, pieces, grid.sheet) }
}
