// Finds a piece's spot on a sheet: the lowest with room, then the leftmost, then the least turned.

import ./board { Board, Turned }
import ./cover { Cover, profile_of }
import ./grid { Grid, Lane, last_lane }
import ./packing_promises { image, is_moved_from, is_on_sheet, stays_on_sheet }
import ./pattern { Piece }
import ./placed { PlacedPiece, Pose, Turns }
import ./plane { Point }
import ./ruling { Crossing, Ruling }

// A piece at one of its turns.
pub type Choice { pub readonly turned: Turned, profile: List<Crossing> }

pub fn Choice.of(piece: Piece, turns: Turns, ruling: Ruling) -> Choice {
  claim identical(result.turned.piece, piece) and result.turned.turns == turns

  turned = Turned.of(piece, turns)
  width = ruling.grid.across.dot(turned.extent)
  Choice { profile: profile_of(turned.outlines, width, ruling), turned }
}

// A sheet that's being filled.
pub type OpenSheet { pub readonly grid: Grid, pub readonly board: Board, cover: Cover }

pub fn OpenSheet.new(ruling: Ruling, gap: F64) -> OpenSheet {
  grid = ruling.grid
  OpenSheet { grid, board: Board(gap - grid.slack), cover: Cover(ruling, gap) }
}

// Adds a piece at its best spot, or returns false if it has none. There's a choice for each turn.
pub fn OpenSheet.try_add(edit self, index: Int, choices: [Choice]) -> Bool {
  proved require are_turns_of_one(choices)
  claim identical(@grid, old @grid) and identical(@board.least, old @board.least)
  claim if result {
    @board.pieces.last() is some(added)
      and identical(@board.pieces, old @board.pieces + [added])
      and added.index == index
      and is_moved_from(added, choices[0].turned.piece)
      and stays_on_sheet(added, choices[0].turned.piece, @grid.sheet)
  } else {
    identical(self, old self)
  }

  spot = @best_spot(choices) else return false
  known = @board.outlines.size
  @board.add(index, choices[spot.turns].turned, spot.position)
  proof rectangle_holds_corners(
    @board.pieces[@board.pieces.size - 1],
    choices[0].turned.piece,
    @grid,
  )
  @cover.keep_clear(@board.outlines[known..])
  true
}

// How far the search has got in one lane, at one turn. There's no room earlier in that lane.
data Spot { turns: Turns, lane: Lane, steps: F64, position: Point }

fn goes_before(a: Spot, b: Spot) -> Bool {
  (a.position.y, a.position.x, a.turns) < (b.position.y, b.position.x, b.turns)
}

fn OpenSheet.best_spot(self, choices: [Choice]) -> Spot? {
  proved require are_turns_of_one(choices)
  claim if result is some(spot) {
    @is_on_sheet(spot, choices) and @board.has_room(choices[spot.turns].turned, spot.position)
  }

  var spots = Heap<Spot>()
  for choice in choices {
    for lane in 0..=last_lane {
      if @next_spot(choice, lane, 0.0) is some(spot) { spots.push(spot, goes_before) }
    }
  }

  while spots.pop(goes_before) is some(spot) {
    invariant every each in spots.items() { @is_on_sheet(each, choices) }

    choice = choices[spot.turns]
    clash = @board.clash(choice.turned, spot.position) else return spot
    past = end_of_run(spot.steps, steps => {
      @spot_at(choice, spot.lane, steps) is some(there)
        and @board.has_clash(clash, choice.turned, there.position)
    })

    if @next_spot(choice, spot.lane, past) is some(next) { spots.push(next, goes_before) }
  }

  none
}

// Returns the first spot from `start` on that the cover doesn't rule out.
fn OpenSheet.next_spot(self, choice: Choice, lane: Lane, start: F64) -> Spot? {
  claim if result is some(spot) {
    spot.turns == choice.turned.turns and @grid.holds(choice.turned.extent, spot.position)
  }

  var steps = start
  loop {
    spot = try @spot_at(choice, lane, steps)
    steps = @cover.blocked_until(choice.profile, lane, steps) else return spot
  }
}

// Returns none if the piece wouldn't be on the sheet.
fn OpenSheet.spot_at(self, choice: Choice, lane: Lane, steps: F64) -> Spot? {
  position = @grid.position(lane, steps)
  if not @grid.holds(choice.turned.extent, position) { return none }
  Spot { turns: choice.turned.turns, lane, steps, position }
}

// Returns the first whole number after `start` that isn't blocked. Two convex shapes clash along
// just one stretch of a lane, so its end can be found by doubling a stride, and then halving it.
fn end_of_run(start: F64, is_blocked: fn(F64) -> Bool) -> F64 {
  var blocked = start, stride = 1.0
  while is_blocked(start + stride) {
    blocked = start + stride
    stride *= 2.0
  }

  var free = start + stride
  loop {
    middle = (blocked + (free - blocked) / 2.0).floor()
    if not (blocked < middle < free) { return free }
    if is_blocked(middle) { blocked = middle } else { free = middle }
  }
}

// The claims are written in these terms.

pub spec fn are_turns_of_one(choices: [Choice]) -> Bool {
  choices.size == 4 and every turns, choice in choices {
    choice.turned.turns == turns and identical(choice.turned.piece, choices[0].turned.piece)
  }
}

spec fn OpenSheet.is_on_sheet(self, spot: Spot, choices: [Choice]) -> Bool {
  spot.turns < choices.size and @grid.holds(choices[spot.turns].turned.extent, spot.position)
}

proof fn rectangle_holds_corners(moved: PlacedPiece, piece: Piece, grid: Grid) {
  require is_moved_from(moved, piece)
  require grid.holds(Pose.of(piece, moved.turns, Point.zero()).extent(), moved.position)
  claim stays_on_sheet(moved, piece, grid.sheet)

  prove every point: Point {
    if 0.0 <= point.x <= piece.width and 0.0 <= point.y <= piece.height {
      is_on_sheet(image(point, moved, piece), grid.sheet)
    }
  } by {
    cases moved.turns
  }
}
