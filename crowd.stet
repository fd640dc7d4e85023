// Finds whether a shape overlaps any of many, by keeping them in a tree of nested rectangles.

import ./plane { Bounds, Footprint }

const leaf_size = 8

// A piece grows at its rim, which would make the tree lopsided. So a branch is rebuilt whenever it
// has doubled from `built_size`, which keeps the tree's depth logarithmic.
type Node { bounds: Bounds, size: Size, built_size: Size, content: Content }

// A branch has two children.
type Content = leaf(List<Entry>) | branch(List<Node>)

// `position` is in the crowd's `footprints`.
data Entry { bounds: Bounds, position: Size }

pub type Crowd { pub readonly footprints: List<Footprint>, root: Node? }
  claim every position, footprint in @footprints {
    @root is some(root) and root.leads_to(Entry { bounds: footprint.bounds, position })
  }

pub fn Crowd.new() -> Crowd { Crowd { footprints: [], root: none } }

pub fn Crowd.add(edit self, take footprint: Footprint) {
  claim identical(@footprints, old @footprints + [old footprint])

  entry = Entry { bounds: footprint.bounds, position: @footprints.size }
  @footprints.push(footprint)
  if edit @root is some(root) { root.add(entry) } else { @root = build([entry]) }
}

pub fn Crowd.overlaps(self, footprint: Footprint, tolerance: F64) -> Bool {
  claim result == any other in @footprints { not footprint.is_clear_of(other, tolerance) }

  @root is some(root) and root.overlaps(footprint, @footprints, tolerance)
}

fn Node.overlaps(self, footprint: Footprint, footprints: [Footprint], tolerance: F64) -> Bool {
  claim if result {
    any other in footprints { not footprint.is_clear_of(other, tolerance) }
  }

  claim result or every position, other in footprints {
    if @leads_to(Entry { bounds: other.bounds, position }) {
      footprint.is_clear_of(other, tolerance)
    }
  }

  if not @bounds.meets(footprint.bounds) { return false }

  match @content {
    :leaf(entries) => entries.any(entry => {
      entry.bounds.meets(footprint.bounds)
        and footprint.overlaps(footprints[entry.position], tolerance)
    })
    :branch(children) => children.any(child => child.overlaps(footprint, footprints, tolerance))
  }
}

// Returns the positions of the footprints whose rectangles meet this one.
pub fn Crowd.near(self, bounds: Bounds) -> List<Size> {
  claim every position, footprint in @footprints {
    if footprint.bounds.meets(bounds) { result.has(position) }
  }

  var found = List<Size>()
  if @root is some(root) { root.add_near(bounds, edit found) }
  found
}

fn Node.add_near(self, bounds: Bounds, edit found: List<Size>) {
  claim every position: Size {
    if (old found).has(position) { found.has(position) }
  }

  claim every entry: Entry {
    if @leads_to(entry) and entry.bounds.meets(bounds) { found.has(entry.position) }
  }

  if not @bounds.meets(bounds) { return }

  match @content {
    :leaf(entries) => for entry in entries {
      if entry.bounds.meets(bounds) { found.push(entry.position) }
    }
    :branch(children) => for child in children { child.add_near(bounds, edit found) }
  }
}

fn Node.add(edit self, entry: Entry) {
  claim @leads_to(entry)
  claim every other: Entry {
    if (old self).leads_to(other) { @leads_to(other) }
  }

  if @size >= 2 * max(@built_size, leaf_size) {
    var entries: List<Entry> = [entry]
    @collect(edit entries)
    self = build(entries)
    return
  }

  @bounds = @bounds.join(entry.bounds)
  @size += 1
  match edit @content {
    :leaf(entries) => entries.push(entry)
    :branch(children) => {
      nearer = if growth(children[0], entry) <= growth(children[1], entry) { 0 } else { 1 }
      children[nearer].add(entry)
    }
  }
}

// How much further the node would reach if it held the entry.
fn growth(node: Node, entry: Entry) -> F64 {
  more = node.bounds.join(entry.bounds).extent() - node.bounds.extent()
  more.x + more.y
}

fn Node.collect(self, edit all: List<Entry>) {
  claim every entry: Entry {
    if @leads_to(entry) or lists(old all, entry) { lists(all, entry) }
  }

  match @content {
    :leaf(entries) => all.extend(entries)
    :branch(children) => for child in children { child.collect(edit all) }
  }
}

// Splits the entries into halves, across the longer side of their bounds.
fn build(take entries: List<Entry>) -> Node {
  claim terminates
  claim every entry in old entries { result.leads_to(entry) }

  var bounds = entries[0].bounds
  for entry in entries { bounds = bounds.join(entry.bounds) }

  size = entries.size
  if size <= leaf_size {
    return Node { bounds, size, built_size: size, content: :leaf(entries) }
  }

  axis = bounds.extent().dominant_axis()
  entries.sort_by(entry => (entry.bounds.low + entry.bounds.high).component(axis))
  upper = entries.split_off(size / 2)

  // allow(deep-input): each call gets half of the entries, so it's under 60 calls deep.
  Node { bounds, size, built_size: size, content: :branch([build(entries), build(upper)]) }
}

// Whether a search for the entry gets to it, because every rectangle on the way covers it.
spec fn Node.leads_to(self, entry: Entry) -> Bool {
  @bounds.covers(entry.bounds) and match @content {
    :leaf(entries) => lists(entries, entry)
    :branch(children) => any child in children { child.leads_to(entry) }
  }
}

spec fn lists(entries: [Entry], entry: Entry) -> Bool {
  any each in entries { identical(each, entry) }
}
