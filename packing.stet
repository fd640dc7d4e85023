// Packs a pattern's pieces onto sheets, largest first, each at the first spot that has room.

import ./board { Board, Turned }
import ./fit { Sheet }
import ./grid { Grid, Lane, last_lane }
import ./layout { SizeError }
import ./pattern { Piece }
import ./placed { PlacedPiece, Pose, Turns }
import ./plane { Point }

// The pieces are in the order that they were placed.
pub data PackedSheet { pieces: List<PlacedPiece> }

const all_turns: [Turns; 4] = [0, 1, 2, 3]

pub fn pack(pieces: [Piece], sheet: Sheet, gap: F64) -> List<PackedSheet> fails SizeError {
  if not sheet.has_size() { fail :bad_sheet }
  if not (gap.is_finite() and gap >= 0.0) { fail :bad_gap }

  grid = Grid.of(sheet)
  if pieces.find_where(piece => not fits_alone(piece, grid)) is some(index) {
    fail :piece_too_large(index)
  }

  var boards = List<Board>()
  for index in largest_first(pieces) {
    choices = all_turns.map(turns => Turned.of(pieces[index], turns))
    if add_to_first(edit boards, index, choices, grid) { continue }

    var board = Board(gap - grid.slack)
    if not try_add(edit board, index, choices, grid) { panic("each piece fits an empty sheet") }
    boards.push(board)
  }

  boards.map(board => PackedSheet { pieces: board.pieces })
}

fn fits_alone(piece: Piece, grid: Grid) -> Bool {
  all_turns.any(turns => grid.holds(Pose.of(piece, turns, Point.zero()).extent(), Point.zero()))
}

// Returns the pieces' positions. The largest shares its area with all that are within a billionth
// of it, then the largest of the rest does, and so on. Rounding each area instead could part two
// that differ only by noise.
fn largest_first(pieces: [Piece]) -> List<Int> {
  var areas = pieces.map(piece => piece.faces.sum(face => plane.area(face.corners)))
  indexes = List.filled_by(pieces.size, index => index)
  var largest = F64.infinity()
  for index in indexes.sorted_by(each => -areas[each]) {
    if areas[index] < largest * (1.0 - 1e-9) { largest = areas[index] }
    areas[index] = largest
  }

  indexes.sorted_by(index => -areas[index])
}

fn add_to_first(edit boards: List<Board>, index: Int, choices: [Turned], grid: Grid) -> Bool {
  for edit board in boards {
    if try_add(edit board, index, choices, grid) { return true }
  }

  false
}

// How far the search has got in one lane, at one turn. There's no room earlier in that lane.
data Spot { turns: Turns, lane: Lane, steps: F64, position: Point }

fn goes_before(a: Spot, b: Spot) -> Bool {
  (a.position.y, a.position.x, a.turns) < (b.position.y, b.position.x, b.turns)
}

// Adds a piece at its best spot, or returns false if it has none. There's a choice for each turn.
fn try_add(edit board: Board, index: Int, choices: [Turned], grid: Grid) -> Bool {
  var spots = Heap<Spot>()
  for turned in choices {
    for lane in 0..=last_lane {
      if spot_at(turned, lane, 0.0, grid) is some(spot) { spots.push(spot, goes_before) }
    }
  }

  while spots.pop(goes_before) is some(spot) {
    turned = choices[spot.turns]
    clash = board.clash(turned, spot.position) else {
      board.add(index, turned, spot.position)
      return true
    }

    past = end_of_run(spot.steps, steps => {
      spot_at(turned, spot.lane, steps, grid) is some(there)
        and board.has_clash(clash, turned, there.position)
    })

    if spot_at(turned, spot.lane, past, grid) is some(next) { spots.push(next, goes_before) }
  }

  false
}

// Returns none if the piece wouldn't be on the sheet.
fn spot_at(turned: Turned, lane: Lane, steps: F64, grid: Grid) -> Spot? {
  position = grid.position(lane, steps)
  if not grid.holds(turned.extent, position) { return none }
  Spot { turns: turned.turns, lane, steps, position }
}

// Returns the first whole number after `start` that isn't blocked. Two convex shapes clash along
// just one stretch of a lane, so its end can be found by doubling a stride, and then halving it.
fn end_of_run(start: F64, is_blocked: fn(F64) -> Bool) -> F64 {
  var blocked = start, stride = 1.0
  while is_blocked(start + stride) {
    blocked = start + stride
    stride *= 2.0
  }

  var free = start + stride
  loop {
    middle = (blocked + (free - blocked) / 2.0).floor()
    if not (blocked < middle < free) { return free }
    if is_blocked(middle) { blocked = middle } else { free = middle }
  }
}
