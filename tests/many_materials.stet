// Compares the built engine with the plain version on made-up materials, in worlds that are large
// enough to be shared among threads. test/many_materials.sh builds and runs this.

import random
import ../sandfall { Material, Replay, Session, World }
import ./made_up
import ./plain { PlainWorld }

type Mismatch = paint(u64) | shove(u64) | reaction(u64) | step(u64) | totals(u64) | replay(u64)

// Each has at least 64 regions. The second has two groups of them in a band.
const sizes: [(Int, Int); 3] = [(513, 255), (4160, 33), (3, 2100)]

// Makes the same edits and steps in both versions. A mismatch is reported with the seed.
fn check(seed: u64) {
  var rng = random.new(seed)
  materials = made_up.materials(n => rng.below(n))
  (width, height) = made_up.one_of(sizes, n => rng.below(n))

  // Noise keeps every thread busy, and a world that starts empty falls asleep around the edits.
  var session = Session.new(
    if seed % 2 == 0 {
      made_up.noisy_world(materials, width, height, seed)
    } else {
      World.new(materials, width, height, seed)
    }
  )

  var plain = PlainWorld.of(session.world)
  var frames = List<List<Material>>()
  for step in 0..12 {
    (shape, material, replacing) = made_up.stroke(session.world, n => rng.below(n))
    if session.paint(shape, material, replacing) != plain.paint(shape, material, replacing) {
      fail Mismatch.paint(seed)
    }

    for _ in 0..3 {
      (shoved, direction, distance, strength) = made_up.shove(session.world, n => rng.below(n))
      moves = session.shove(shoved, direction, distance, strength)
      if moves != plain.shove(shoved, direction, distance, strength) { fail Mismatch.shove(seed) }
    }

    // This is seldom enough for the world to fall asleep in between.
    if step % 5 == 4 {
      reaction = made_up.reaction(plain.materials, n => rng.below(n))
      session.add_reaction(reaction) catch _ {}
      plain.add_reaction(reaction) catch _ {}
      if session.world.materials.reactions != plain.materials.reactions {
        fail Mismatch.reaction(seed)
      }
    }

    frames.push(plain.cells)
    session.step()
    plain.step()
    if session.world.cells() != plain.cells { fail Mismatch.step(seed) }
  }

  for material, total in session.world.totals() {
    if total != plain.cells.count(cell => cell == material) { fail Mismatch.totals(seed) }
  }

  var replay = Replay.load(session.save())
  for frame in frames {
    if replay.world().cells() != frame or not replay.step() { fail Mismatch.replay(seed) }
  }

  if replay.world().cells() != plain.cells { fail Mismatch.replay(seed) }
}

// The argument is the first of the seeds to try.
fn main() {
  first = Env.args()[0].to_u64() else panic("the argument has to be a number")
  for n in 0..100 { check(first + u64(n)) }
}
