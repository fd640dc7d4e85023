// Draws packed sheets side by side as SVG, in millimeters.

import markup
import unfold { Bend, Line, PackedSheet, PlacedPiece, Point, Seam, Sheet }

const margin = 10.0

pub fn svg(packed: [PackedSheet], sheet: Sheet) -> Text {
  step = sheet.width + 2.0 * margin
  width = number(step * F64(packed.size))
  height = number(sheet.height + 2.0 * margin)
  var sheets = List<Html>()
  for i, each in packed {
    left = number(step * F64(i) + margin)
    bottom = number(margin + sheet.height)
    pieces = each.pieces.flat_map(draw_piece)
    sheets.push("<g transform='translate({left} {bottom})'>{draw_edge(sheet)}{pieces}</g>")
  }

  picture: Html = """
    <svg xmlns="http://www.w3.org/2000/svg" width="{width}mm" height="{height}mm"
      viewBox="0 0 {width} {height}" stroke-width="0.3" font-family="sans-serif" font-size="3.5"
      text-anchor="middle">{sheets}</svg>
    """

  picture.xml()
}

fn draw_edge(sheet: Sheet) -> Html {
  (top, width, height) = (number(-sheet.height), number(sheet.width), number(sheet.height))
  "<rect y='{top}' width='{width}' height='{height}' fill='none' stroke='#2e9e5b'/>"
}

fn draw_piece(piece: PlacedPiece) -> List<Html> {
  var parts = List<Html>()
  for face in piece.faces {
    parts.push("<polygon points='{path(face.corners)}' fill='#fdf3d8'/>")
  }

  for fold in piece.folds { parts.push(crease(fold.line, fold.bend)) }
  for line in piece.borders { parts.push(cut([line.start, line.end], "none")) }
  for seam in piece.seams {
    if seam.tab is some(tab) {
      parts.push(cut(tab, "#dddddd"))
      if seam.bend is some(bend) { parts.push(crease(seam.line, bend)) }
    } else {
      parts.push(cut([seam.line.start, seam.line.end], "none"))
    }

    parts.push(label(seam))
  }

  parts
}

fn cut(points: [Point], fill: Str) -> Html {
  "<polyline points='{path(points)}' fill='{fill}' stroke='black'/>"
}

fn crease(line: Line, bend: Bend) -> Html {
  points = path([line.start, line.end])
  match bend.direction {
    :ridge => "<polyline points='{points}' stroke='#c0392b' stroke-dasharray='3 1 0.6 1'/>"
    :valley => "<polyline points='{points}' stroke='#2060c0' stroke-dasharray='1.5 1.5'/>"
  }
}

// The number goes just inside the face, which is on the line's left.
fn label(seam: Seam) -> Html {
  inward = (seam.line.end - seam.line.start).perpendicular().normalize_or_zero()
  at = seam.line.start.mix(seam.line.end, 0.5) + inward * 3.2
  "<text x='{number(at.x)}' y='{number(1.2 - at.y)}'>{seam.number}</text>"
}

// SVG's y runs downward, so leaving it alone would draw a mirror image.
fn path(points: [Point]) -> Text {
  points.map(point => "{number(point.x)},{number(-point.y)}").join(" ")
}

fn number(value: F64) -> Text { value.to_fixed(3) }
