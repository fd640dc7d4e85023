import ./test/shapes
import ./test/sheets { vast }
import ./unfold

test "each refusal names the vertex, face or edge at fault" {
  (message, start) = each(
    ("{MeshError.bad_vertex(7)}", "vertex 7 has a coordinate"),
    ("{MeshError.unknown_vertex(7)}", "face 7 uses a vertex"),
    ("{MeshError.degenerate_face(7)}", "face 7 has no area"),
    ("{MeshError.not_flat(7)}", "face 7 isn't flat"),
    ("{MeshError.not_convex(7)}", "face 7 isn't convex"),
    (
      "{MeshError.crowded_edge(7, 9)}",
      "more than two faces meet at the edge from vertex 7 to vertex 9",
    ),
    ("{MeshError.opposite_windings(7, 9)}", "faces 7 and 9 face opposite ways"),
    ("{SizeError.face_too_large(7)}", "face 7 doesn't fit"),
    ("{SizeError.bad_sheet}", "the sheet's width and height"),
    ("{SizeError.bad_tab_height}", "a tab's height"),
    ("{SizeError.bad_tolerance}", "the tolerance"),
    ("{SizeError.bad_gap}", "the gap"),
    ("{SizeError.piece_too_large(7)}", "piece 7 doesn't fit"),
  )

  expect message.starts_with(start)
}

test "a refusal says what's wrong, and where" {
  message = {
    _ = unfold.flatten(shapes.cube(), vast, [(0, 7)])
    ""
  } catch e {
    "{e}"
  }

  expect message == "can't cut from vertex 0 to vertex 7, since no face has that edge"
}
