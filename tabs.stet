// Finds room for glue tabs. This comes after all faces are placed, so a tab never costs a piece.

import ./layout { Layout }
import ./plane { Point }
import ./surface { Side, Surface, unordered }

// A trapezoid on one side of a seam. Its corners run counterclockwise, from that side's start,
// around the outside, to its end.
pub data Tab { side: Side, corners: List<Point> }

// `share` is how much of its full height a tab gets. Each end leans in by its `run` for each unit
// of height, so 1 is 45 degrees, and a longer run slips into a narrow wedge between two faces.
data Style { share: F64, start_run: F64, end_run: F64 }

// Of two tabs on one edge that are equally large, the earlier style is tried first.
const styles = [
  Style { share: 1.0, start_run: 1.0, end_run: 1.0 },
  Style { share: 1.0, start_run: 3.0, end_run: 1.0 },
  Style { share: 1.0, start_run: 1.0, end_run: 3.0 },
  Style { share: 0.5, start_run: 1.0, end_run: 1.0 },
  Style { share: 0.5, start_run: 3.0, end_run: 3.0 },
  Style { share: 1.0, start_run: 8.0, end_run: 1.0 },
  Style { share: 1.0, start_run: 1.0, end_run: 8.0 },
  Style { share: 0.25, start_run: 1.0, end_run: 1.0 },
  Style { share: 0.25, start_run: 4.0, end_run: 4.0 },
]

// A tab's top is at least this share of its base, so that it never comes to a point.
const least_top = 0.2

// A tab that's lower than this share of its base has nothing to put glue on.
const least_height = 1e-5

// An end leans this much further than a sharp corner of the face that it's glued to, to clear it.
const clearance = 1.1

// Two tabs count as equally large if their areas agree to this share.
const area_noise = 1e-6

// Returns the tab of each edge, if it has one, and takes its space in the layout. Long seams need
// glue the most, so they choose first.
pub fn add_all(edit layout: Layout, surface: Surface, height: F64) -> List<Tab?> {
  claim layout.keeps(old layout)
  claim have_room(result, layout, surface)

  var tabs: List<Tab?> = List.filled_by(surface.edges.size, _ => none)
  if height == 0.0 { return tabs }

  var seams = List<Size>()
  for position, edge in surface.edges {
    if edge.second is not none and not layout.is_attached(surface, position) {
      seams.push(position)
    }
  }

  seams.sort_by(position => -surface.edges[position].length)
  for position in seams {
    tabs[position] = add_one(edit layout, surface, position, height)
  }

  tabs
}

fn add_one(edit layout: Layout, surface: Surface, position: Size, height: F64) -> Tab? {
  claim layout.keeps(old layout)
  claim if result is some(tab) { has_room(tab, position, layout, surface) }

  first = surface.edges[position].first
  second = surface.edges[position].second else panic("a seam has two sides")
  var offers = offers_on(surface, first, second, height) + offers_on(surface, second, first, height)
  while not offers.is_empty() {
    offer = offers.remove(first_largest(offers))
    (start, end) = layout.side_ends(surface, offer.side)
    corners = offer.shape.corners_along(start, end, first.is_twisted(second))
    if layout.rooms[layout.placements[offer.side.face].piece].try_add(
      corners,
      proof_only(:tab(unordered(offer.side.ends))),
    ) {
      return Tab { side: offer.side, corners }
    }
  }

  none
}

// A tab that a side can have, if there's room for it.
data Offer { side: Side, shape: Shape, area: F64 }

fn offers_on(surface: Surface, side: Side, mate: Side, height: F64) -> List<Offer> {
  claim every offer in result { offer.side == side }

  (start, end) = surface.flat_ends(side)
  base = (end - start).length()
  styles.filter_map(style => {
    shape = try shape_under(surface.faces[mate.face].outline, mate.corner, style, height)
    Offer { side, shape, area: shape.area() * base * base }
  })
}

fn first_largest(offers: [Offer]) -> Size {
  var best = 0
  for i, offer in offers {
    if offer.area > offers[best].area * (1.0 + area_noise) { best = i }
  }

  best
}

// A tab's measurements, as shares of its base. The insets are from the ends of the side that it's
// glued to.
data Shape { height: F64, start_inset: F64, end_inset: F64 }

fn Shape.area(self) -> F64 { @height * (1.0 - (@start_inset + @end_inset) / 2.0) }

// Returns a tab of this style that's hidden under the face, once it's glued along that side.
fn shape_under(outline: [Point], corner: Size, style: Style, most_height: F64) -> Shape? {
  (start, end) = plane.side_ends(outline, corner)
  base = end - start
  up = base.perpendicular()
  before = outline[(corner + outline.size - 1) % outline.size] - start
  after = outline[(corner + 2) % outline.size] - end
  start_run = run_clearing(style.start_run, before.dot(base), before.dot(up))
  end_run = run_clearing(style.end_run, -after.dot(base), after.dot(up))

  allowed = min(most_height / base.length(), (1.0 - least_top) / (start_run + end_run))
  covered =
    min(reach(outline, start, up + base * start_run), reach(outline, end, up - base * end_run))
  height = style.share * min(allowed, covered)

  if not (height >= least_height) { return none }
  Shape { height, start_inset: height * start_run, end_inset: height * end_run }
}

// Lengthens a run, if the face's next side leans over the base further than it does.
fn run_clearing(run: F64, along: F64, up: F64) -> F64 {
  if along <= 0.0 { run } else { max(run, clearance * along / up.abs()) }
}

// Returns how many steps can be taken from a point in a convex polygon before leaving it.
fn reach(polygon: [Point], from: Point, step: Point) -> F64 {
  var steps = F64.infinity()
  for corner in 0..polygon.size {
    (start, end) = plane.side_ends(polygon, corner)
    approach = step.cross(end - start)
    if approach > 0.0 {
      steps = min(steps, (end - start).cross(from - start) / approach)
    }
  }

  steps
}

// The side that's glued to runs the other way from this one, unless the seam is twisted.
fn Shape.corners_along(self, start: Point, end: Point, is_twisted: Bool) -> List<Point> {
  (near, far) = if is_twisted { (@start_inset, @end_inset) } else { (@end_inset, @start_inset) }
  base = end - start
  out = base.perpendicular() * -@height
  [start, start + base * near + out, end - base * far + out, end]
}

// The claims are written in these terms.

pub spec fn have_room(tabs: [Tab?], layout: Layout, surface: Surface) -> Bool {
  tabs.size == surface.edges.size and every position, each in tabs {
    if each is some(tab) { has_room(tab, position, layout, surface) }
  }
}

// The tab is on a side of the edge at this position, and has its space in that side's piece.
pub spec fn has_room(tab: Tab, position: Size, layout: Layout, surface: Surface) -> Bool {
  position < surface.edges.size
    and surface.edges[position].has(tab.side)
    and tab.side.face < layout.placements.size
    and layout.placements[tab.side.face].piece < layout.rooms.size
    and layout.rooms[layout.placements[tab.side.face].piece].has(
      :tab(unordered(tab.side.ends)),
      tab.corners,
    )
}
