// Finds room for glue tabs. This comes after all faces are placed, so a tab never costs a piece.

import ./edges { Side, unordered }
import ./layout { Layout }
import ./marks { Mark }
import ./plane { Point }
import ./surface { Surface }

// A trapezoid on one side of a seam. Its corners run counterclockwise, from that side's start,
// around the outside, to its end.
pub data Tab { side: Side, corners: List<Point> }

// `share` is how much of its full height a tab gets. Each end leans in by its `run` for each unit
// of height, so 1 is 45 degrees, and a longer run slips into a narrow wedge between two faces.
data Style { share: F64, start_run: F64, end_run: F64 }

// Of two tabs on one edge that are equally large, the earlier style is tried first.
const styles = [
  Style { share: 1.0, start_run: 1.0, end_run: 1.0 },
  Style { share: 1.0, start_run: 3.0, end_run: 1.0 },
  Style { share: 1.0, start_run: 1.0, end_run: 3.0 },
  Style { share: 0.5, start_run: 1.0, end_run: 1.0 },
  Style { share: 0.5, start_run: 3.0, end_run: 3.0 },
  Style { share: 1.0, start_run: 8.0, end_run: 1.0 },
  Style { share: 1.0, start_run: 1.0, end_run: 8.0 },
  Style { share: 0.25, start_run: 1.0, end_run: 1.0 },
  Style { share: 0.25, start_run: 4.0, end_run: 4.0 },
]

// A tab's top is at least this share of its base, so that it never comes to a point.
const least_top = 0.2

// Its ends lean in by at least 45 degrees, so it's never higher than this share of its base.
const most_height = (1.0 - least_top) / 2.0

// A tab that's lower than this share of its base has nothing to put glue on.
const least_height = 1e-5

// An end leans in this much further than the face that it's glued to does, to clear it.
const clearance = 1.1

// Two tabs count as equally large if their areas agree to this share.
const area_noise = 1e-6

// Returns the tab of each edge, if it has one, and takes its space in the layout. Long seams need
// glue the most, so they choose first.
pub fn add_all(edit layout: Layout, surface: Surface, marks: [Mark], height: F64) -> List<Tab?> {
  claim layout.keeps(old layout)
  claim have_room(result, layout, surface)

  var tabs: List<Tab?> = List.filled_by(surface.edges.size, _ => none)
  if height == 0.0 { return tabs }

  var seams = List<Size>()
  for position, mark in marks {
    if mark.is_seam() { seams.push(position) }
  }

  seams.sort_by(position => -surface.edges[position].length)
  for position in seams {
    tabs[position] = add_one(edit layout, surface, position, height)
  }

  tabs
}

fn add_one(edit layout: Layout, surface: Surface, position: Size, height: F64) -> Tab? {
  claim layout.keeps(old layout)
  claim if result is some(tab) { has_room(tab, position, layout, surface) }

  first = surface.edges[position].first
  second = surface.edges[position].second else panic("a seam has two sides")
  var offers = offers_on(surface, first, second, height) + offers_on(surface, second, first, height)
  while not offers.is_empty() {
    offer = offers.remove(first_largest(offers))
    (start, end) = layout.side_ends(surface, offer.side)
    corners = offer.trapezoid.corners_along(start, end, first.is_twisted(second))
    if layout.rooms[layout.placements[offer.side.face].piece].try_add(
      corners,
      proof_only(:tab(unordered(offer.side.ends))),
    ) {
      return Tab { side: offer.side, corners }
    }
  }

  none
}

// A tab that a side can have, if there's room for it.
data Offer { side: Side, trapezoid: Trapezoid, area: F64 }

fn offers_on(surface: Surface, side: Side, mate: Side, height: F64) -> List<Offer> {
  claim every offer in result { offer.side == side }

  (start, end) = surface.flat_ends(side)
  base = (end - start).length()
  shelter = Shelter.of(surface.faces[mate.face].outline, mate.corner)
  styles.filter_map(style => {
    trapezoid = try shelter.trapezoid(style, height / base)
    Offer { side, trapezoid, area: trapezoid.area() * base * base }
  })
}

fn first_largest(offers: [Offer]) -> Size {
  var best = 0
  for i, offer in offers {
    if offer.area > offers[best].area * (1.0 + area_noise) { best = i }
  }

  best
}

// A tab's measurements, as shares of its base. The insets are from the ends of the side that it's
// glued to.
data Trapezoid { height: F64, start_inset: F64, end_inset: F64 }

fn Trapezoid.area(self) -> F64 { @height * (1.0 - (@start_inset + @end_inset) / 2.0) }

// A limit on one end of a tab, which has to be inset by `offset`, and by `run` more for each unit
// of its height.
data Lean { offset: F64, run: F64 }

fn Lean.inset(self, height: F64) -> F64 { @offset + @run * height }

// The space that a face hides, in shares of the side that a tab is glued along. Each of the face's
// sides that slopes in over that one limits the tab's start or its end.
type Shelter { height: F64, at_start: List<Lean>, at_end: List<Lean> }

fn Shelter.of(outline: [Point], corner: Size) -> Shelter {
  (start, end) = plane.side_ends(outline, corner)
  along = (end - start) / (end - start).length_squared()
  var shelter = Shelter { height: 0.0, at_start: [], at_end: [] }
  for i in 0..outline.size {
    (from, to) = plane.side_ends(outline, i)
    shelter.height = max(shelter.height, along.cross(from - start))
    (back, rise) = (along.dot(from - to), along.cross(to - from))
    foot = along.cross((if rise < 0.0 { to } else { from }) - start)
    if back <= 0.0 or rise == 0.0 or foot >= most_height { continue }

    inset = if rise < 0.0 { along.dot(to - start) } else { along.dot(end - from) }
    run = clearance * back / rise.abs()
    edit leans = if rise < 0.0 { shelter.at_start } else { shelter.at_end }
    leans.push(Lean { offset: clearance * inset - run * foot, run })
  }

  shelter
}

// Returns a tab of this style that's hidden under the face. The face is convex, so it only has to
// hide the tab's top.
fn Shelter.trapezoid(self, style: Style, allowed: F64) -> Trapezoid? {
  full = @best_height(style, min(allowed, @height))
  height = style.share * full
  if not (height >= least_height) { return none }

  (start, end) = @leans(style, full)
  Trapezoid {
    height,
    start_inset: style.share * start.inset(full),
    end_inset: style.share * end.inset(full),
  }
}

// Returns the height that gives the most area. That needn't be the highest, since a tab narrows
// quickly once it reaches a side that slopes gently.
fn Shelter.best_height(self, style: Style, allowed: F64) -> F64 {
  // Usually the same two leans hold all the way up.
  guess = min(allowed, @peak(style, allowed))
  if guess == min(allowed, @peak(style, guess)) { return guess }

  var low = 0.0, high = min(allowed, most_height)
  for _ in 0..50 {
    middle = (low + high) / 2.0
    if middle <= @peak(style, middle) { low = middle } else { high = middle }
  }

  low
}

// Returns where a tab's top would get too short, or its area would stop growing, if it kept the
// leans that it has at this height.
fn Shelter.peak(self, style: Style, height: F64) -> F64 {
  (start, end) = @leans(style, height)
  (offset, run) = (start.offset + end.offset, start.run + end.run)
  min(1.0 - least_top - offset, 1.0 - offset / 2.0) / run
}

// Returns the leans that hold a tab's start and its end furthest in, at this height.
fn Shelter.leans(self, style: Style, height: F64) -> (Lean, Lean) {
  (tightest(@at_start, style.start_run, height), tightest(@at_end, style.end_run, height))
}

fn tightest(leans: [Lean], least_run: F64, height: F64) -> Lean {
  var found = Lean { offset: 0.0, run: least_run }
  for lean in leans {
    if lean.inset(height) > found.inset(height) { found = lean }
  }

  found
}

// The side that's glued to runs the other way from this one, unless the seam is twisted.
fn Trapezoid.corners_along(self, start: Point, end: Point, is_twisted: Bool) -> List<Point> {
  (near, far) = if is_twisted { (@start_inset, @end_inset) } else { (@end_inset, @start_inset) }
  base = end - start
  out = base.perpendicular() * -@height
  [start, start + base * near + out, end - base * far + out, end]
}

// The claims are written in these terms.

pub spec fn have_room(tabs: [Tab?], layout: Layout, surface: Surface) -> Bool {
  tabs.size == surface.edges.size and every position, each in tabs {
    if each is some(tab) { has_room(tab, position, layout, surface) }
  }
}

// The tab is on a side of the edge at this position, and has its space in that side's piece.
pub spec fn has_room(tab: Tab, position: Size, layout: Layout, surface: Surface) -> Bool {
  position < surface.edges.size
    and surface.edges[position].has(tab.side)
    and tab.side.face < layout.placements.size
    and layout.placements[tab.side.face].piece < layout.rooms.size
    and layout.rooms[layout.placements[tab.side.face].piece].has(
      :tab(unordered(tab.side.ends)),
      tab.corners,
    )
}
