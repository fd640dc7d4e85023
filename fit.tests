fn rectangle(width: F64, height: F64, angle: F64 = 0.0) -> List<Point> {
  corners = [vec2(0.0, 0.0), vec2(width, 0.0), vec2(width, height), vec2(0.0, height)]
  corners.map(corner => corner.rotate(vec2(angle.cos(), angle.sin())))
}

fn fits(corners: [Point], width: F64, height: F64, may_shrink: Bool = false) -> Bool {
  var fit = Fit(Sheet { width, height })
  if not fit.try_add(corners) { return false }

  frame = fit.frame()
  expect frame.size.x <= width and frame.size.y <= height
  expect may_shrink or frame.scale == 1.0
  for a in corners {
    for b in corners {
      expect (frame.place(a) - frame.place(b)).length()
        .is_near((a - b).length() * frame.scale, 1e-9)
    }
  }

  true
}

test "a shape the size of the sheet fits from any angle, and a larger one doesn't" {
  angle = F64(each(0..24)) * pi / 12.0
  expect fits(rectangle(210.0, 297.0, angle), 210.0, 297.0)
  expect fits(rectangle(210.0, 297.0, angle), 297.0, 210.0)
  expect not fits(rectangle(210.0, 297.001, angle), 210.0, 297.0)
}

test "a shape that's a billionth too large doesn't fit" {
  expect not fits(rectangle(210.0 * (1.0 + 1e-9), 297.0, each(0.0, 0.7)), 210.0, 297.0)
}

test "a shape that fits at just one angle may be shrunk evenly, by rounding's share" {
  corners = [vec2(2.0, 19.0), vec2(18.0, 10.0), vec2(17.0, 2.0), vec2(1.0, 3.0)]
  expect fits(corners, 17.0, 16.0, may_shrink: true)
}

test "a thin strip that's longer than the sheet fits along its diagonal" {
  expect fits(rectangle(13.0, 1.0), 10.0, 10.0)
  expect not fits(rectangle(13.2, 1.0), 10.0, 10.0)
}

test "every corner of a round shape counts" {
  var disk = List.filled_by(64, i => vec2((F64(i) * pi / 32.0).cos(), (F64(i) * pi / 32.0).sin()))
  expect fits(disk, 2.0, 2.0) and not fits(disk, 2.0, 1.9)
  disk[1] = disk[1] * 2.0
  expect not fits(disk, 2.0, 2.0)
}

test "a roll's length doesn't loosen its width" {
  expect fits(rectangle(1e6, 1.0, 0.3), 1.0, 1e300)
  expect not fits(rectangle(1e6, 1.001, 0.3), 1.0, 1e300)
}

test "a shape that doesn't fit leaves the piece as it was" {
  var fit = Fit(Sheet { width: 4.0, height: 3.0 })
  expect fit.try_add(rectangle(2.0, 1.0, 1.0))
  before = fit
  expect not fit.try_add(rectangle(4.0, 4.0))
  expect (fit.sheet, fit.points, fit.hull_size, fit.angles)
    == (before.sheet, before.points, before.hull_size, before.angles)
}

test "a piece stays square with the sheet if it can, by a quarter turn if need be" {
  (height, size) = each((3.5, vec2(4.0, 3.0)), (100.0, vec2(3.0, 4.0)))
  var fit = Fit(Sheet { width: size.x + 0.5, height })
  expect fit.try_add(rectangle(4.0, 3.0))
  expect fit.frame().size == size
}

type Coordinate = Int where 0 <= it <= 20
type SheetSide = Int where 4 <= it <= 20

// Returns the least that the sheet would have to be scaled by, trying every quarter of a degree.
fn scale_needed(points: [Point], sheet: Sheet) -> F64 {
  var least = F64.infinity()
  for step in 0..720 {
    angle = (F64(step) / 4.0).to_radians()
    var scale = 0.0
    for a in points {
      for b in points {
        span = (a - b).rotate(vec2(angle.cos(), angle.sin()))
        scale = max(scale, max(span.x / sheet.width, span.y / sheet.height))
      }
    }

    least = min(least, scale)
  }

  least
}

test "a piece fits whenever some angle suits it" (
  spots: [(Coordinate, Coordinate); 6],
  width: SheetSide,
  height: SheetSide,
) {
  sheet = Sheet { width: F64(width), height: F64(height) }
  var fit = Fit(sheet), kept = List<Point>()
  for (x, y) in spots {
    point = vec2(F64(x), F64(y))
    if fit.try_add([point]) {
      kept.push(point)
    } else {
      expect scale_needed(kept + [point], sheet) > 1.0
    }
  }

  expect fits(kept, sheet.width, sheet.height, may_shrink: true)
}

test "a shape with many corners fits just when they all do, one at a time" (
  spot: (Coordinate, Coordinate),
  oval: (SheetSide, SheetSide),
  width: SheetSide,
  height: SheetSide,
) {
  corners = List.filled_by(41, i => {
    angle = F64(i) * 2.0 * pi / 41.0
    vec2(F64(oval.0) * angle.cos(), F64(oval.1) * angle.sin()) * 0.4
  })

  var whole = Fit(Sheet { width: F64(width), height: F64(height) })
  expect whole.try_add([vec2(F64(spot.0), F64(spot.1)) * 0.5])
  var singly = copy whole, do_all_fit = true
  for corner in corners {
    if not singly.try_add([corner]) { do_all_fit = false }
  }

  expect whole.can_add(corners) == do_all_fit and whole.try_add(corners) == do_all_fit
}
