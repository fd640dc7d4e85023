// Unfolds large, curved meshes, to show that a sheet's size makes little difference to the time.

import tasks
import unfold { Mesh, Pattern, Sheet }
import ./meshes { lampshade, oval_rim }
import ./sheets { page }

const roomy = Sheet { width: 300.0, height: 300.0 }

// It should take at most about twice the usual time. The rest allows for a busy machine.
fn time_limit(usual: Duration) -> Duration { usual * 3 + 500ms }

fn run(name: Str, mesh: Mesh, sheet: Sheet) -> Pattern {
  began = Clock.monotonic()
  _ = unfold.flatten(mesh, roomy)
  usual = Clock.monotonic() - began
  limits = tasks.Limits { cpu: :total(time_limit(usual)) }
  pattern = tasks.isolated(limits: limits, () => unfold.flatten(mesh, sheet))
  took = Clock.monotonic() - began - usual
  Console.print("{name}: {mesh.faces.size} faces, {took.ms()} ms against {usual.ms()}")
  pattern
}

// These grow along their rims, across them and outward, on sheets that they fit or overflow.
fn run_every_way() {
  for sheet in [
    page,
    Sheet { width: 277.0, height: 150.0 },
    Sheet { width: 220.0, height: 220.0 },
  ] {
    _ = run("narrow lampshade", lampshade(3, 8_000, 0.05), sheet)
    _ = run("lampshade of close rings", lampshade(13, 2_000, 0.05), sheet)
    _ = run("oval rim", oval_rim(13, 2_000), sheet)
  }
}

fn main() {
  run_every_way()
  for (rings, around, step) in [(26, 2_000, 0.2), (126, 4_000, 0.1)] {
    pattern = run("lampshade", lampshade(rings, around, step), page)
    if pattern.pieces.size != 1 or pattern.seam_count != rings - 1 {
      panic("a lampshade is one piece, with one row of seams")
    }
  }
}
