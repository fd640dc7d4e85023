// Keeps track of the space in one piece. Every face and tab has to get its place here.

import ./crowd { Crowd }
import ./fit { Fit, Frame, Sheet }
import ./plane { Footprint, Point }

pub type Room { fit: Fit, taken: Crowd }

pub fn Room.new(sheet: Sheet) -> Room { Room { fit: Fit(sheet), taken: Crowd() } }

// Takes the space for a shape. Returns false, and changes nothing, if the shape would overlap
// another or the piece would overflow the sheet.
pub fn Room.try_add(edit self, corners: [Point]) -> Bool {
  footprint = Footprint.of(corners)
  if @taken.overlaps(footprint) or not @fit.try_add(corners) { return false }

  @taken.add(footprint)
  true
}

pub fn Room.frame(self) -> Frame { @fit.frame() }
