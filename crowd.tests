import random
import vectors { vec2 }

fn triangle(x: F64, y: F64, size: F64) -> Footprint {
  Footprint.of([vec2(x, y), vec2(x + size, y), vec2(x, y + size)])
}

fn Node.depth(self) -> Int {
  :branch(children) = @content else return 1
  1 + max(children[0].depth(), children[1].depth())
}

test "a crowd agrees with a search of every shape" (seed: u32) {
  var rng = random.new(seed), crowd = Crowd(), all = List<Footprint>()
  tolerance = each(0.0, 0.5)
  for _ in 0..300 {
    shape = triangle(rng.float() * 100.0, rng.float() * 100.0, 0.1 + rng.float().powi(4) * 30.0)
    expect crowd.overlaps(shape, tolerance) == all.any(other => other.overlaps(shape, tolerance))
    expect crowd.near(shape.bounds).sorted()
      == List.filled_by(all.size, i => i).filter(i => all[i].bounds.meets(shape.bounds))
    crowd.add(shape)
    all.push(shape)
  }
}

test "the tree stays shallow as a strip grows" {
  var crowd = Crowd()
  for i in 0..5_000 { crowd.add(triangle(F64(i), 0.0, 1.0)) }
  expect crowd.root is some(root) and root.size == 5_000 and root.depth() <= 25
}
