// Decides what each edge becomes, once the faces are placed. The tabs and the pattern follow this.

import ./bends { Gauge, bend_angle }
import ./edges { Edge, Side }
import ./folding { Joint }
import ./layout { Layout }
import ./plane
import ./surface { Surface }

pub type Mark = border | fold | flat_join | bent_seam | flat_seam

pub fn Mark.is_seam(self) -> Bool { self is :bent_seam | :flat_seam }

// Returns each edge's mark. Each is judged alone, and then a piece that wouldn't fold to its shape
// has some of its flat joins turned into folds. Seams don't shape a piece, so they don't change.
pub fn mark_all(surface: Surface, layout: Layout) -> List<Mark> {
  claim all_suit(result, surface, layout)

  gauge = Gauge.of(surface, layout.tolerance)
  var marks =
    List.filled_by(surface.edges.size, position => mark_alone(surface, layout, gauge, position))
  joints =
    List.filled_by(marks.size, position => joint_at(surface, layout, position, marks[position]))
  for position in folding.bends_to_restore(surface, layout, joints) {
    if marks[position] is not :flat_join { panic("only a flat join gets its bend back") }
    marks[position] = :fold
  }

  marks
}

fn mark_alone(surface: Surface, layout: Layout, gauge: Gauge, position: Size) -> Mark {
  claim position < surface.edges.size and result.suits(surface.edges[position], layout)

  edge = surface.edges[position]
  second = edge.second else return :border
  is_flat = gauge.is_flat(edge.first, second)
  if stays_attached(surface, layout, position, second) {
    if is_flat { :flat_join } else { :fold }
  } else {
    if is_flat { :flat_seam } else { :bent_seam }
  }
}

// Whether an edge's two faces stay attached along it. Besides the hinges, that's so where faces
// meet again after going around a flat vertex, since a slit there would have no room for a tab.
fn stays_attached(surface: Surface, layout: Layout, position: Size, second: Side) -> Bool {
  edge = surface.edges[position]
  if edge.must_cut { return false }
  if layout.placements[edge.first.face].piece != layout.placements[second.face].piece {
    return false
  }

  if layout.is_hinge[position] { return true }

  (start, end) = layout.side_ends(surface, edge.first)
  (mate_start, mate_end) = layout.side_ends(surface, second)
  gap = max((start - mate_end).length(), (end - mate_start).length())
  gap <= max(layout.tolerance, plane.touch_share * edge.length)
}

// Returns what the trial fold needs to know of an edge, or none if the edge is cut.
fn joint_at(surface: Surface, layout: Layout, position: Size, mark: Mark) -> Joint? {
  if mark is not :fold | :flat_join { return none }

  edge = surface.edges[position]
  angle = bend_angle(surface, edge.first, edge.second else panic("a joint has two sides"))
  Joint { angle, is_fold: mark is :fold, is_hinge: layout.is_hinge[position] }
}

// The claims are written in these terms.

pub spec fn all_suit(marks: [Mark], surface: Surface, layout: Layout) -> Bool {
  marks.size == surface.edges.size
    and every position, mark in marks { mark.suits(surface.edges[position], layout) }
}

// An edge is a border just when it has one face. It's a seam if it must be cut, or if its faces are
// in different pieces.
pub spec fn Mark.suits(self, edge: Edge, layout: Layout) -> Bool {
  second = edge.second else return self is :border
  self is not :border
    and (@is_seam()
      or (not edge.must_cut
        and layout.placements.get(edge.first.face)?.piece
          == layout.placements.get(second.face)?.piece))
}
