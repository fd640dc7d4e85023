// Unfolds large meshes, to show that time and memory stay reasonable.

import tasks
import unfold { Mesh, Sheet }
import ./meshes { cone, terrain, zipper }
import ./shapes
import ./sheets { a4, card, vast }

// Each mesh gets this much CPU time for every 100,000 faces, about ten times what it needs.
const time_limit = 30s

// Returns the number of pieces.
fn run(name: Str, mesh: Mesh, sheet: Sheet, tolerance: F64 = 0.0) -> Int {
  began = Clock.monotonic()
  limits = tasks.Limits { cpu: :total(time_limit * mesh.faces.size.ceil_div(100_000)) }
  pieces =
    tasks.isolated(limits: limits, () => unfold.flatten(mesh, sheet, tolerance: tolerance).pieces)
  took = Clock.monotonic() - began
  Console.print("{name}: {mesh.faces.size} faces, {pieces.size} pieces, {took.ms()} ms")
  if pieces.sum(piece => piece.faces.size) != mesh.faces.size { panic("a face is missing") }
  pieces.size
}

// Its two ends are single faces, with thousands of corners.
fn can(sides: Size) -> Mesh { shapes.prism(sides, 30.0, 100.0) }

fn from_file(mesh: Mesh) -> Mesh { shapes.saved(shapes.turned(mesh), :decimals(4)) }

fn main() {
  scale = meshes.scale()
  _ = run("rough terrain", terrain(250 * scale, 200, 1.0), card)
  _ = run("gentle terrain", terrain(250 * scale, 200, 0.02), a4)
  _ = run("can on a tight sheet", can(5_000), Sheet { width: 190.0, height: 130.0 })
  _ = run("can that nearly fits", can(5_000), Sheet { width: 60.0, height: 219.99 })
  _ = run("gentle terrain with a tolerance", terrain(250 * scale, 200, 0.02), a4, 0.01)
  _ = run("tight can with a tolerance", can(5_000), Sheet { width: 190.0, height: 130.0 }, 0.01)
  whole = [
    run("plain", terrain(250 * scale, 200, 0.0), vast),
    run("strip", terrain(50_000 * scale, 1, 0.0), vast),
    run("can", can(2_000), vast),
    run("cone", cone(2_000 * scale), a4),
    run("plain from a file", from_file(terrain(250 * scale, 200, 0.0)), vast, 0.01),
    run("cone from a file", from_file(cone(2_000 * scale)), a4, 0.01),
    run("zipper", zipper(150_000), a4, 0.01),
  ]

  if whole.any(count => count != 1) { panic("a shape that needs one piece got more") }
}
