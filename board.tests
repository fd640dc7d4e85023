import vectors { vec2 }
import ./test/shapes
import ./test/sheets { square }
import ./unfold

test "a piece has room in another's hole, so long as it keeps its distance" {
  pieces =
    unfold.flatten(shapes.with_frame(shapes.rectangles([(50.0, 40.0)]), 100.0, 20.0), square).pieces
  var board = Board(4.999)
  board.add(1, Turned.of(pieces[1], each(0..4)), vec2(0.0, 0.0))
  expect board.clash(Turned.of(pieces[0], 0), vec2(25.0, each(25.0, 35.0))) is none
  expect board.clash(Turned.of(pieces[0], 0), vec2(25.0, each(24.0, 36.0))) is not none
  expect board.clash(Turned.of(pieces[0], 0), vec2(each(24.0, 26.0), 30.0)) is not none
  expect board.clash(Turned.of(pieces[0], 1), vec2(35.0, 25.0)) is none
}

test "a tab takes up room, on the board and on the newcomer" {
  // The first square has a tab on its right, which is 0.25 high.
  [tabbed, plain] = unfold.flatten(shapes.two_panels(1.0, 1.0), square, [(1, 2)], 0.25).pieces
    else panic("expected two pieces")
  (first, second, way) = each((tabbed, plain, 1.0), (plain, tabbed, -1.0))
  var board = Board(0.0)
  board.add(0, Turned.of(first, 0), vec2(5.0, 0.0))
  expect board.clash(Turned.of(second, 0), vec2(5.0 + way * 1.24, 0.0)) is not none
  expect board.clash(Turned.of(second, 0), vec2(5.0 + way * 1.26, 0.0)) is none
}
