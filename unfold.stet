// Unfolds a mesh of flat, convex faces into flat pieces, to be cut from card or sheet metal.

pub module

import ./fit
import ./layout { Layout }
import ./pattern
import ./plane
import ./surface { Surface }

pub type Mesh = surface.Mesh
pub type Sheet = fit.Sheet

pub type Pattern = pattern.Pattern
pub type Piece = pattern.Piece
pub type Face = pattern.Face
pub type Fold = pattern.Fold
pub type Seam = pattern.Seam
pub type Line = pattern.Line
pub type Bend = pattern.Bend
pub type Direction = pattern.Direction
pub type Point = plane.Point

pub type MeshError = surface.MeshError
pub type SizeError = layout.SizeError

// Returns the pieces that fold up into the mesh. Each fits on the sheet, and no faces in it
// overlap. Each of `cuts` names an edge that must be cut, by its two vertices in either order.
pub fn flatten(mesh: Mesh, sheet: Sheet, cuts: [(Int, Int)] = []) -> Pattern
    fails MeshError | SizeError {
  checked = Surface.of(mesh, cuts)
  pattern.assemble(checked, Layout.of(checked, sheet))
}
