// Compares a busy world of a million cells with the plain version, after every step. Ordinary tests
// run on one thread and without vector instructions, so test/full_size.sh builds and runs this.

import random
import ../classic
import ../sandfall { Material, World, air }
import ./plain { PlainWorld }

const width = 1025
const height = 1023

fn main() -> u8 {
  materials = classic.materials()
  var rng = random.new(1)
  var world = World.new(materials, width, height, 2)
  for _ in 0..4000 {
    material: Material = u8(rng.below(materials.definitions.size))
    _ = world.paint(:circle(rng.below(width), rng.below(height), rng.below(30)), material)
  }

  var plain = PlainWorld { materials, width, height, seed: 2, cells: world.cells() }
  for step in 0..40 {
    hole = sandfall.Shape.circle(rng.below(width), rng.below(height), 20)
    _ = world.paint(hole, air)
    _ = plain.paint(hole, air, none)
    world.step()
    plain.step()
    if world.cells() != plain.cells {
      Log.line("the worlds differ after step {step}")
      return 1
    }
  }

  0
}
