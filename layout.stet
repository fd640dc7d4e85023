// Grows the pieces, by hinging faces outward across the longest edges first.

import ./fit { Sheet }
import ./plane { Motion, Point }
import ./room { Room }
import ./surface { Side, Surface }

pub type SizeError = bad_sheet | bad_tab_height | face_too_large(Int)

SizeError is Shown {
  fn text(self) -> Text {
    match self {
      :bad_sheet => "the sheet's width and height have to be finite and over 0"
      :bad_tab_height => "a tab's height has to be finite, and can't be negative"
      :face_too_large(face) => "face {face} doesn't fit on the sheet at any angle"
    }
  }
}

// `motion` takes a face's outline to where it lies in its piece.
pub data Placement { piece: Size, motion: Motion }

// There's a room for each piece, a placement for each face, and an `is_hinge` for each edge.
pub data Layout { rooms: List<Room>, placements: List<Placement>, is_hinge: List<Bool> }

pub fn Layout.of(surface: Surface, sheet: Sheet) -> Layout fails SizeError {
  if not [sheet.width, sheet.height].all(size => size.is_finite() and size > 0.0) {
    fail :bad_sheet
  }

  var growth = Growth {
    placements: List.filled_by(surface.faces.size, _ => none),
    is_hinge: List.filled(surface.edges.size, false),
  }

  var rooms = List<Room>()
  for face in 0..surface.faces.size {
    if growth.placements[face] is not none { continue }

    var room = Room(sheet)
    start = Placement { piece: rooms.size, motion: Motion.still() }
    if not growth.try_place(surface, face, start, edit room) { fail :face_too_large(face) }
    growth.spread(surface, edit room)
    rooms.push(room)
  }

  placements = growth.placements.map(placement => placement else panic("every face gets a piece"))
  Layout { rooms, placements, is_hinge: growth.is_hinge }
}

// Returns the two ends of a side, where they lie in its piece.
pub fn Layout.side_ends(self, surface: Surface, side: Side) -> (Point, Point) {
  motion = @placements[side.face].motion
  (start, end) = surface.flat_ends(side)
  (motion.move(start), motion.move(end))
}

// Whether an edge's two faces stay attached along it. Besides the hinges, that's so where faces
// meet again after going around a flat vertex, since a slit there would have no room for a tab.
pub fn Layout.is_attached(self, surface: Surface, position: Size) -> Bool {
  edge = surface.edges[position]
  second = edge.second else return false
  if edge.must_cut { return false }
  if @placements[edge.first.face].piece != @placements[second.face].piece { return false }
  if @is_hinge[position] { return true }

  (start, end) = @side_ends(surface, edge.first)
  (mate_start, mate_end) = @side_ends(surface, second)
  gap = max((start - mate_end).length(), (end - mate_start).length())
  gap <= plane.touch_tolerance * edge.length
}

// A way to extend the piece, by hinging the face of `to` onto `from`, which lies at `base`.
data Hinge { rank: u64, order: Size, from: Side, to: Side, base: Placement }

// `offered` counts the hinges that have been put in `frontier`.
type Growth {
  placements: List<Placement?>,
  is_hinge: List<Bool>,
  frontier: Heap<Hinge> = Heap(),
  offered: Size = 0,
}

// Of edges that are equally long, the one that was reached first goes first, which keeps a piece
// compact.
fn goes_before(a: Hinge, b: Hinge) -> Bool {
  a.rank > b.rank or (a.rank == b.rank and a.order < b.order)
}

// Rounds a length to about nine digits, so that noise doesn't break a tie between equal edges.
fn rank_of(length: F64) -> u64 { (length.bits() + (1 << 21)) >> 22 }

// Adds faces to the piece until no more fit. A piece only grows, so a hinge that's refused once
// would be refused again.
fn Growth.spread(edit self, surface: Surface, edit room: Room) {
  while @frontier.pop(goes_before) is some(hinge) {
    if @placements[hinge.to.face] is not none { continue }

    (start, end) = surface.flat_ends(hinge.from)
    motion = Motion.between(surface.flat_ends(hinge.to), (end, start)).then(hinge.base.motion)
    if @try_place(surface, hinge.to.face, Placement { ..hinge.base, motion }, edit room) {
      @is_hinge[surface.edge_at[hinge.from.face][hinge.from.corner]] = true
    }
  }
}

// Places a face if there's room for it, and offers its neighbors as the next to be hinged.
fn Growth.try_place(
  edit self,
  surface: Surface,
  face: Size,
  placement: Placement,
  edit room: Room,
) -> Bool {
  if not room.try_add(placement.motion.move_all(surface.faces[face].outline)) { return false }

  @placements[face] = placement
  for position in surface.edge_at[face] {
    edge = surface.edges[position]
    second = edge.second else continue
    (from, to) = if second.face == face { (second, edge.first) } else { (edge.first, second) }
    if edge.must_cut or @placements[to.face] is not none { continue }

    hinge = Hinge { rank: rank_of(edge.length), order: @offered, from, to, base: placement }
    @frontier.push(hinge, goes_before)
    @offered += 1
  }

  true
}
