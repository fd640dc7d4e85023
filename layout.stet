// Grows the pieces, by hinging faces outward across the longest edges first.

import ./edges { Edge, Side }
import ./errors { SizeError }
import ./fit { Sheet }
import ./plane { Motion, Point }
import ./room { Room }
import ./surface { Surface }

// `motion` takes a face's outline to where it lies in its piece.
pub data Placement { piece: Size, motion: Motion }

// There's a room for each piece, a placement for each face, and an `is_hinge` for each edge.
pub data Layout {
  rooms: List<Room>,
  placements: List<Placement>,
  is_hinge: List<Bool>,
  tolerance: F64,
}

pub fn Layout.of(surface: Surface, sheet: Sheet, tolerance: F64) -> Layout fails SizeError {
  claim if succeeds {
    result.has_faces(surface) and identical(result.tolerance, tolerance)
  }

  claim if succeeds {
    every room in result.rooms {
      identical(room.fit.sheet, sheet) and identical(room.tolerance, tolerance)
    }
  }

  if not sheet.has_size() { fail :bad_sheet }

  var growth = Growth {
    ranks: rank_all(surface.edges, tolerance),
    placements: List.filled_by(surface.faces.size, _ => none),
    is_hinge: List.filled(surface.edges.size, false),
  }

  var rooms = List<Room>()
  for face in 0..surface.faces.size {
    invariant every i, each in growth.placements {
      if each is some(placement) {
        placement.piece < rooms.size
          and has_face(rooms[placement.piece], surface, i, placement.motion)
      }
    }

    if growth.placements[face] is not none { continue }

    var room = Room(sheet, tolerance)
    start = Placement { piece: rooms.size, motion: Motion.still() }
    if not growth.try_place(surface, face, start, edit room) { fail :face_too_large(face) }
    growth.spread(surface, start.piece, edit room)
    rooms.push(room)
  }

  placements = growth.placements.map(placement => placement else panic("every face gets a piece"))
  Layout { rooms, placements, is_hinge: growth.is_hinge, tolerance }
}

// Returns the two ends of a side, where they lie in its piece.
pub fn Layout.side_ends(self, surface: Surface, side: Side) -> (Point, Point) {
  motion = @placements[side.face].motion
  (start, end) = surface.flat_ends(side)
  (motion.move(start), motion.move(end))
}

// A way to extend the piece, by hinging the face of `to` onto `from`, whose face was moved by
// `base`.
data Hinge { rank: u64, order: Size, from: Side, to: Side, base: Motion }

// There's a rank for each edge. `offered` counts the hinges that have been put in `frontier`.
type Growth {
  ranks: List<u64>,
  placements: List<Placement?>,
  is_hinge: List<Bool>,
  frontier: Heap<Hinge> = Heap(),
  offered: Size = 0,
}

// Of edges that are equally long, the one that was reached first goes first, which keeps a piece
// compact.
fn goes_before(a: Hinge, b: Hinge) -> Bool {
  a.rank > b.rank or (a.rank == b.rank and a.order < b.order)
}

// Rounds a length to about nine digits, so that noise doesn't break a tie between equal edges.
fn rank_of(length: F64) -> u64 { (length.bits() + (1 << 21)) >> 22 }

// Returns each edge's rank. The longest edge shares its own with all that are within the tolerance
// of its length, then the longest of the rest does, and so on.
fn rank_all(edges: [Edge], tolerance: F64) -> List<u64> {
  var ranks = edges.map(edge => rank_of(edge.length))
  if tolerance == 0.0 { return ranks }

  var by_length = List.filled_by(edges.size, position => (edges[position].length, position))
  by_length.sort_by(((length, _)) => -length)
  var (longest, _) = by_length.first() else return ranks
  for (length, position) in by_length {
    if longest - length > tolerance and ranks[position] != rank_of(longest) { longest = length }
    ranks[position] = rank_of(longest)
  }

  ranks
}

// Adds faces to the piece until no more fit. A piece only grows, so a hinge that's refused once
// would be refused again.
fn Growth.spread(edit self, surface: Surface, piece: Size, edit room: Room) {
  claim room.keeps(old room)
  claim adds_only_to(room, piece, surface, @placements, old @placements)

  while @frontier.pop(goes_before) is some(hinge) {
    invariant adds_only_to(room, piece, surface, @placements, old @placements)

    if @placements[hinge.to.face] is not none { continue }

    (start, end) = surface.flat_ends(hinge.from)
    motion = Motion.between(surface.flat_ends(hinge.to), (end, start)).then(hinge.base)
    if @try_place(surface, hinge.to.face, Placement { piece, motion }, edit room) {
      @is_hinge[surface.edge_at[hinge.from.face][hinge.from.corner]] = true
    }
  }
}

// Places a face if there's room for it, and offers its neighbors as the next to be hinged.
fn Growth.try_place(
  edit self,
  surface: Surface,
  face: Size,
  placement: Placement,
  edit room: Room,
) -> Bool {
  claim room.keeps(old room)
  claim adds_only_to(room, placement.piece, surface, @placements, old @placements)

  corners = placement.motion.move_all(surface.faces[face].outline)
  if not room.try_add(corners, proof_only(:face(face))) { return false }

  @placements[face] = placement
  for position in surface.edge_at[face] {
    edge = surface.edges[position]
    (from, to) = edge.sides_from(face) else continue
    if edge.must_cut or @placements[to.face] is not none { continue }

    hinge = Hinge { rank: @ranks[position], order: @offered, from, to, base: placement.motion }
    @frontier.push(hinge, goes_before)
    @offered += 1
  }

  true
}

// The claims are written in these terms.

// Each face has its space in its piece's room, just where its placement puts it.
pub spec fn Layout.has_faces(self, surface: Surface) -> Bool {
  @placements.size == surface.faces.size and every face, placement in @placements {
    placement.piece < @rooms.size
      and has_face(@rooms[placement.piece], surface, face, placement.motion)
  }
}

// Whether the layout is as it was before, except that its rooms may have more shapes.
pub spec fn Layout.keeps(self, before: Layout) -> Bool {
  identical(@placements, before.placements)
    and identical(@tolerance, before.tolerance)
    and @rooms.size == before.rooms.size
    and every piece, room in @rooms { room.keeps(before.rooms[piece]) }
}

spec fn has_face(room: Room, surface: Surface, face: Size, motion: Motion) -> Bool {
  face < surface.faces.size and room.has(:face(face), motion.moved(surface.faces[face].outline))
}

// Each placement is as it was before, or else its face has its space in this room.
spec fn adds_only_to(
  room: Room,
  piece: Size,
  surface: Surface,
  placements: [Placement?],
  before: [Placement?],
) -> Bool {
  placements.size == before.size and every face, each in placements {
    identical(each, before[face])
      or (each is some(placement)
        and placement.piece == piece
        and has_face(room, surface, face, placement.motion))
  }
}
