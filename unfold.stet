// Unfolds a mesh of flat, convex faces into flat pieces, to be cut from card or sheet metal, and
// packs them onto sheets.

pub module

import ./errors
import ./fit
import ./layout { Layout }
import ./marks { mark_all }
import ./mesh
import ./packing
import ./packing_promises { has_each_piece_once, is_well_placed, keep_their_distance, rounding }
import ./pattern
import ./placed
import ./plane
import ./promises
import ./surface { Surface }
import ./tabs

pub type Mesh = mesh.Mesh
pub type Sheet = fit.Sheet

pub type Pattern = pattern.Pattern
pub type Piece = pattern.Piece
pub type Face = pattern.Face
pub type Fold = pattern.Fold
pub type Seam = pattern.Seam
pub type Line = pattern.Line
pub type Bend = pattern.Bend
pub type Direction = pattern.Direction
pub type Point = plane.Point

pub type PackedSheet = packing.PackedSheet
pub type PlacedPiece = placed.PlacedPiece
pub type Turns = placed.Turns

pub type MeshError = errors.MeshError
pub type SizeError = errors.SizeError

// Returns the pieces that fold up into the mesh. Each fits on the sheet, and no faces or tabs in it
// cross by more than the tolerance, or by rounding.
//
// Each of `cuts` names an edge that must be cut, by its two vertices in either order. `tab_height`
// is the most that a tab sticks out, and 0 leaves tabs off. It defaults to a thirtieth of the
// sheet's shorter side, which is 7 mm on A4.
//
// `tolerance` is a length within which a file's rounding is forgiven, such as 0.01 mm. Faces and
// tabs may cross by that much, neighbors that meet again that closely stay attached, and edges
// that are that near in length count as equally long. Neighbors that are that near each other's
// planes have no bend, unless they double back, or their piece needs it to fold to within ten
// tolerances of the mesh. Choose one well above the rounding, and well below what the tool can cut,
// since a face or tab that's thinner may lie wholly on another.
pub fn flatten(
  mesh: Mesh,
  sheet: Sheet,
  cuts: [(Int, Int)] = [],
  tab_height: F64? = none,
  tolerance: F64 = 0.0,
) -> Pattern fails MeshError | SizeError {
  claim if succeeds { tolerance.is_finite() and tolerance >= 0.0 }
  claim if succeeds { promises.has_each_face_once(result.pieces, mesh.faces.size) }
  claim if succeeds {
    every piece in result.pieces { promises.has_true_faces(piece, mesh) }
  }

  claim if succeeds { promises.has_each_edge_once(result.pieces, mesh) }
  claim if succeeds {
    every piece in result.pieces { promises.has_true_lines(piece, mesh, tolerance) }
  }

  claim if succeeds { promises.has_paired_seams(result) }
  claim if succeeds { promises.has_matching_seams(result.pieces) }
  claim if succeeds { promises.has_seams_at_cuts(result.pieces, mesh, cuts) }
  claim if succeeds {
    every piece in result.pieces { promises.keeps_cuts(piece, cuts) }
  }

  claim if succeeds {
    every piece in result.pieces { promises.is_on_sheet(piece, sheet) }
  }

  claim if succeeds {
    every piece in result.pieces { promises.has_no_overlap(piece, tolerance) }
  }

  if tab_height is some(given) and not (given.is_finite() and given >= 0.0) {
    fail SizeError.bad_tab_height
  }

  if not (tolerance.is_finite() and tolerance >= 0.0) { fail SizeError.bad_tolerance }

  surface = Surface.of(mesh, cuts)
  var layout = Layout.of(surface, sheet, tolerance)
  marks = mark_all(surface, layout)
  height = tab_height else (min(sheet.width, sheet.height) / 30.0)
  edge_tabs = tabs.add_all(edit layout, surface, marks, height)
  pattern.assemble(surface, layout, marks, edge_tabs)
}

// Packs the pieces that `flatten` returned onto sheets of this size, which needn't be the one that
// they were unfolded for. Their faces and tabs stay `gap` away from those of other pieces.
//
// The largest piece goes first. Each takes the first sheet that has room, and there the lowest
// position, then the leftmost, and then the fewest quarter turns. Positions are a hundredth of the
// sheet's shorter side apart, and a billionth of that side is allowed for rounding. This needn't be
// the fewest sheets possible.
pub fn pack(pattern: Pattern, sheet: Sheet, gap: F64 = 0.0) -> List<PackedSheet> fails SizeError {
  claim if succeeds { has_each_piece_once(result, pattern.pieces.size) }
  claim if succeeds {
    every each in result { not each.pieces.is_empty() }
  }

  claim if succeeds {
    every each in result {
      every piece in each.pieces { is_well_placed(piece, pattern.pieces, sheet) }
    }
  }

  claim if succeeds {
    every each in result { keep_their_distance(each.pieces, gap - rounding(sheet)) }
  }

  packing.pack(pattern.pieces, sheet, gap)
}
