// Why `flatten` and `pack` refuse what they're given.

// Only `flatten` fails with this. Each case has the vertex, face or edge at fault.
pub type MeshError =
  | bad_vertex(Int)
  | unknown_vertex(Int)
  | degenerate_face(Int)
  | not_flat(Int)
  | not_convex(Int)
  | crowded_edge(Int, Int)
  | opposite_windings(Int, Int)
  | unknown_cut(Int, Int)

MeshError is Shown {
  fn text(self) -> Text {
    match self {
      :bad_vertex(vertex) => "vertex {vertex} has a coordinate that isn't between -1e50 and 1e50"
      :unknown_vertex(face) => "face {face} uses a vertex that the mesh doesn't have"
      :degenerate_face(face) => "face {face} has no area, or has two corners in one place"
      :not_flat(face) => "face {face} isn't flat, so split it into triangles"
      :not_convex(face) => "face {face} isn't convex, so split it into triangles"
      :crowded_edge(a, b) => "more than two faces meet at the edge from vertex {a} to vertex {b}"
      :opposite_windings(first, second) =>
        "faces {first} and {second} face opposite ways, so reverse one or cut the edge between them"
      :unknown_cut(a, b) => "can't cut from vertex {a} to vertex {b}, since no face has that edge"
    }
  }
}

// Both refuse a bad sheet. The next three cases are from `flatten`, and the last two from `pack`.
pub type SizeError =
  | bad_sheet
  | bad_tab_height
  | face_too_large(Int)
  | bad_tolerance
  | bad_gap
  | piece_too_large(Int)

SizeError is Shown {
  fn text(self) -> Text {
    match self {
      :bad_sheet => "the sheet's width and height have to be finite and over 0"
      :bad_tab_height => "a tab's height has to be finite, and can't be negative"
      :face_too_large(face) => "face {face} doesn't fit on the sheet at any angle"
      :bad_tolerance => "the tolerance has to be finite, and can't be negative"
      :bad_gap => "the gap has to be finite, and can't be negative"
      :piece_too_large(piece) => "piece {piece} doesn't fit on the sheet at any quarter turn"
    }
  }
}
