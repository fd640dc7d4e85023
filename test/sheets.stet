// Sheets for the tests and the scripts.

import unfold { Sheet }

pub const a4 = Sheet { width: 210.0, height: 297.0 }

// This is A4, less a margin of 10.
pub const page = Sheet { width: 190.0, height: 277.0 }

pub const square = Sheet { width: 100.0, height: 100.0 }

pub const card = Sheet { width: 21.0, height: 30.0 }

// No piece overflows this one.
pub const vast = Sheet { width: 1e9, height: 1e9 }
