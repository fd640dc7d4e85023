// Times a packing for the scripts, and checks how it comes out.

import tasks
import unfold { Mesh, Point, Sheet }

// How many pieces and sheets a packing has, and where the last piece on its last sheet goes.
pub data Outcome { pieces: Int, sheets: Int, on_first_sheet: Int, last: Point }

// `limit` is on the CPU time that packing takes.
pub fn run_packing(
  name: Str,
  mesh: Mesh,
  sheet: Sheet,
  gap: F64,
  limit: Duration,
  outcome: Outcome? = none,
) {
  pattern = unfold.flatten(mesh, sheet)
  began = Clock.monotonic()
  limits = tasks.Limits { cpu: :total(limit) }
  sheets = tasks.isolated(limits: limits, () => unfold.pack(pattern, sheet, gap))
  took = Clock.monotonic() - began
  counts = "{mesh.faces.size} faces, {pattern.pieces.size} pieces, {sheets.size} sheets"
  Console.print("packing {name}: {counts}, {took.ms()} ms")
  if sheets.sum(each => each.pieces.size) != pattern.pieces.size { panic("a piece is missing") }

  wanted = outcome else return
  if pattern.pieces.size != wanted.pieces { panic("the number of pieces is wrong") }
  if sheets[0].pieces.size != wanted.on_first_sheet { panic("the first sheet's count is wrong") }

  last = sheets[sheets.size - 1].pieces.last() else panic("no sheet is empty")
  if sheets.size != wanted.sheets or (last.position - wanted.last).length() > 1e-9 {
    panic("the last piece is in the wrong place")
  }
}
