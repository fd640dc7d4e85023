// Terms and lemmas for the proof that `assemble` keeps its claims.

part of pattern

// What holds of the pattern all the while that its edges are being added.
spec fn Plan.is_sound(self, pattern: Pattern) -> Bool {
  @has_drawn(pattern.pieces)
    and has_paired_seams(pattern)
    and has_matching_seams(pattern.pieces)
    and every piece in pattern.pieces {
      every seam in piece.seams { seam.number <= pattern.seam_count }
    }
}

// The part of that which is about each piece alone.
spec fn Plan.has_drawn(self, pieces: [Piece]) -> Bool {
  opaque
  @has_faces(pieces, @surface.faces.size)
    and @frames.size == @layout.rooms.size
    and every i, piece in pieces {
      is_drawn_from(piece, @layout.rooms[i], @frames[i])
        and is_within(piece, @frames[i].size)
        and has_true_lines(piece, @surface.mesh, @layout.tolerance)
        and keeps_cuts(piece, @surface.cuts)
    }
}

spec fn has_same_faces(pieces: [Piece], before: [Piece]) -> Bool {
  pieces.size == before.size
    and every i, piece in pieces { identical(piece.faces, before[i].faces) }
}

// Whether an edge may go without a seam.
spec fn Plan.may_stay(self, edge: Edge) -> Bool {
  (any each in @surface.edges { identical(each, edge) })
    and if edge.second is some(second) {
      not edge.must_cut and @piece_of(second) == @piece_of(edge.first)
    }
}

spec fn gained_edge(pattern: Pattern, before: Pattern, side: Side) -> Bool {
  every ends: (Int, Int) {
    halves_on(pattern.pieces, ends)
      == halves_on(before.pieces, ends) + 2 * Int(ends == unordered(side.ends))
  }
}

// Each of the first `count` faces is in the piece that the layout gave it.
spec fn Plan.has_faces(self, pieces: [Piece], count: Int) -> Bool {
  pieces.size == @frames.size and every index in 0..count {
    index < @layout.placements.size
      and @layout.placements[index].piece < pieces.size
      and any face in pieces[@layout.placements[index].piece].faces {
        face.index == index and @is_drawn(face)
      }
  }
}

spec fn Plan.has_true_faces(self, pieces: [Piece]) -> Bool {
  pieces.size == @frames.size and every i, piece in pieces {
    every face in piece.faces { is_true_face(face, @frames[i], @surface.mesh) }
  }
}

spec fn Plan.is_drawn(self, face: Face) -> Bool {
  0 <= face.index < @surface.faces.size and face.index < @layout.placements.size and {
    placement = @layout.placements[face.index]
    outline = @surface.faces[face.index].outline
    placement.piece < @frames.size
      and face.corners.size == outline.size
      and every i, corner in face.corners {
        @frames[placement.piece].draws(placement.motion.image(outline[i]), corner)
      }
  }
}

spec fn edges_on(edges: [Edge], ends: (Int, Int)) -> Int {
  edges.count(edge => unordered(edge.first.ends) == ends)
}

proof fn is_in_one_edge(checked: Surface, side: Side) {
  require has_side(checked.mesh, side)
  claim edges_on(checked.edges, unordered(side.ends)) == 1
}

proof fn cuts_are_seams(pieces: [Piece], mesh: Mesh, cuts: [(Int, Int)], tolerance: F64) {
  require has_each_edge_once(pieces, mesh)
  require every piece in pieces {
    has_true_lines(piece, mesh, tolerance) and keeps_cuts(piece, cuts)
  }

  claim has_seams_at_cuts(pieces, mesh, cuts)

  prove every a: Side {
    every b: Side {
      if are_mates(mesh, a, b) and is_among(a.ends, cuts) {
        seams_on(pieces, unordered(a.ends)) == 2
      }
    }
  }
}

spec fn Plan.has_room_for(self, tab: Tab) -> Bool {
  tab.side.face < @layout.placements.size
    and @piece_of(tab.side) < @layout.rooms.size
    and @layout.rooms[@piece_of(tab.side)].has(:tab(unordered(tab.side.ends)), tab.corners)
}

spec fn has_distinct_faces(piece: Piece) -> Bool { piece.faces.all_distinct(face => face.index) }

proof fn has_no_seam_on(pieces: [Piece], edge: (Int, Int)) {
  require halves_on(pieces, edge) == 0
  claim every piece in pieces {
    every seam in piece.seams { unordered(seam.line.ends) != edge }
  }
}

// Two owners have two different shapes in the room, and its claim says that those are apart.
proof fn owners_are_apart(
  a: [Point],
  a_owner: Owner,
  b: [Point],
  b_owner: Owner,
  room: Room,
  frame: Frame,
) {
  about is_shape_of(a, a_owner, room, frame), is_shape_of(b, b_owner, room, frame)
  claim if a_owner != b_owner
      and is_shape_of(a, a_owner, room, frame)
      and is_shape_of(b, b_owner, room, frame) {
    are_drawn_apart(a, b, frame, room.tolerance)
  }
}

proof fn drawing_has_no_overlap(piece: Piece, room: Room, frame: Frame) {
  require is_drawn_from(piece, room, frame), has_distinct_faces(piece)
  require every i, a in piece.seams {
    every j, b in piece.seams {
      i == j or a.tab is none or b.tab is none or unordered(a.line.ends) != unordered(b.line.ends)
    }
  }

  claim has_no_overlap(piece, room.tolerance)
}
