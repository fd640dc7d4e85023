// Prints the pattern for a paper model as SVG. Cut the black lines, fold the red ones away from you
// and the blue ones toward you, and glue each gray tab under the edge that has its number. The
// green lines are the edges of the sheets.

import unfold { Sheet }
import ./drawing
import ./models { Model }

// This is A4, less a margin of 10 mm.
const sheet = Sheet { width: 190.0, height: 277.0 }

const gap = 2.0

fn chosen_model() -> Model? {
  [name] = Env.args() else return none
  Model.from_name(try name.utf8())
}

fn main() -> u8 {
  model = chosen_model() else {
    Log.line("usage: demo house|star|ring > pattern.svg")
    return 2
  }

  pattern = unfold.flatten(model.mesh(), sheet)
  Console.print(drawing.svg(unfold.pack(pattern, sheet, gap), sheet))
  0
}
