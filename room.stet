// Keeps track of the space in one piece. Every face and tab has to get its place here.

import ./fit { Fit, Frame, Sheet }
import ./plane { Footprint, Point }

pub type Room { fit: Fit, taken: List<Footprint> }

pub fn Room.new(sheet: Sheet) -> Room { Room { fit: Fit(sheet), taken: [] } }

// Takes the space for a shape. Returns false, and changes nothing, if the shape would overlap
// another or the piece would overflow the sheet.
pub fn Room.try_add(edit self, corners: [Point]) -> Bool {
  footprint = Footprint.of(corners)
  if @taken.any(other => other.overlaps(footprint)) or not @fit.try_add(corners) { return false }

  @taken.push(footprint)
  true
}

pub fn Room.frame(self) -> Frame { @fit.frame() }
