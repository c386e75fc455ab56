// Ways for a test to step a world.

import ../sandfall { World }
import ./plain { PlainWorld }

pub fn run(edit world: World, steps: Int) {
  for _ in 0..steps { world.step() }
}

pub fn settle(edit world: World) {
  for _ in 0..3000 {
    if world.is_settled() { return }
    world.step()
  }

  panic("the world never settled")
}

// Steps a world and the plain version together, and expects the same cells after each step.
pub fn run_both(edit world: World, edit plain: PlainWorld, steps: Int) {
  for _ in 0..steps {
    world.step()
    plain.step()
    expect world.cells() == plain.cells
  }
}

// The same, with a plain version that starts from the world as it is now.
pub fn run_beside_plain(edit world: World, steps: Int) {
  var plain = PlainWorld.of(world)
  run_both(edit world, edit plain, steps)
}
