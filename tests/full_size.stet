// Compares worlds of a million cells with the plain version, after every step. Ordinary tests run
// on one thread and without vector instructions, so test/full_size.sh builds and runs this.

import random
import ../classic
import ../demo/scene
import ../sandfall {
  Definition, Direction, Material, Materials, Reaction, Replay, Session, Shape, World, wall,
}
import ./made_up
import ./plain { PlainWorld }

data Mismatch { step: Int }

// Takes a step, and checks it against the plain version's step from the same cells.
fn step_both(edit session: Session) {
  var plain = PlainWorld.of(session.world)
  session.step()
  plain.step()
  if session.world.cells() != plain.cells { fail Mismatch { step: plain.steps } }
}

fn check_busy_world() {
  (width, height) = (1025, 1023)
  materials = classic.materials()
  var rng = random.new(1)
  var session = Session.new(World.new(materials, width, height, 2))
  for step in 0..40 {
    for _ in 0..if step == 0 { 4000 } else { 1 } {
      material: Material = u8(rng.below(materials.definitions.size))
      _ = session.paint(:circle(rng.below(width), rng.below(height), rng.below(30)), material)
    }

    step_both(edit session)
  }
}

// Sand and water fall at each end of the longest worlds that there can be.
fn check_thin_worlds() {
  for (width, height) in [(1 << 20, 3), (3, 1 << 20)] {
    var session = Session.new(World.new(classic.materials(), width, height, 3))
    for _ in 0..4 {
      _ = session.paint(:circle(0, 0, 1), classic.sand)
      _ = session.paint(:circle(width - 2, height - 3, 1), classic.water)
      step_both(edit session)
    }
  }
}

// Nearly all of each of those worlds is shoved to and fro, both along it and across it.
fn check_long_shoves() {
  for (width, height) in [(1 << 20, 3), (3, 1 << 20)] {
    var session = Session.new(World.new(classic.materials(), width, height, 3))
    _ = session.paint(:circle(0, 0, 1), classic.sand)
    _ = session.paint(:circle(width - 2, height - 3, 1), classic.water)
    var plain = PlainWorld.of(session.world)
    for (left, top, direction) in [
      (0, 0, Direction.right),
      (1, 0, :down),
      (1, 1, :left),
      (0, 1, :up),
    ] {
      shape: Shape = :rectangle(left, top, width - 1, height - 1)
      if session.shove(shape, direction, 1) != 1 or plain.shove(shape, direction, 1, 0) != 1 {
        panic("a long shove was blocked")
      }

      if session.world.cells() != plain.cells { panic("a long shove went wrong") }
    }

    if Replay.load(session.save()).world().cells() != plain.cells { panic("its replay differs") }
    step_both(edit session)
  }
}

// Each of those worlds falls asleep, and then takes a reaction for every pair that can have one.
fn check_most_reactions() {
  var materials = Materials.new()
  for n in 2..16 {
    _ = materials.add(Definition { name: "rock {n}", state: :solid })
  }

  for (width, height) in [(1 << 20, 3), (3, 1 << 20)] {
    var session = Session.new(made_up.noisy_world(materials, width, height, 4))
    for _ in 0..2 { session.step() }
    if not session.world.is_settled() { panic("the rocks didn't fall asleep") }
    for first in 0..16 {
      for second in first..16 {
        if first == wall or second == wall { continue }
        of: (Material, Material) = (u8(first), u8(second))
        session.add_reaction(Reaction { of, into: (of.1, wall), chance: 100 })
      }
    }

    if session.world.materials.reactions.size != 120 { panic("a reaction was dropped") }
    step_both(edit session)
    var replay = Replay.load(session.save())
    while replay.step() {}
    if replay.world().save() != session.world.save() { panic("its replay differs") }
  }
}

// Ash spreads through a sleeping world, from each cell around the corners where two bands meet two
// batches or groups of regions.
fn check_lone_changes() {
  var materials = Materials.new()
  fuse = materials.add(Definition { name: "fuse", state: :solid })
  ash = materials.add(Definition { name: "ash", state: :solid })
  materials.add_reaction(Reaction { of: (ash, fuse), into: (ash, ash), chance: 256 })
  var world = World.new(materials, 8198, 38, 1)
  _ = world.paint(:rectangle(0, 0, 8198, 38), fuse)
  world.step()
  for _ in 0..2 {
    world.step()
    if not world.is_settled() { panic("the fuse didn't fall asleep") }
    for corner in 0..16 {
      var session = Session.new(world)
      for x in [1024, 4096, 8192] {
        _ = session.paint(:circle(x - 2 + corner % 4, 30 + corner / 4, 0), ash)
      }

      for _ in 0..5 { step_both(edit session) }
    }
  }
}

fn check_demo() {
  var session = Session.new(scene.landscape(1))
  for _ in 0..1000 {
    scene.play(edit session)
    step_both(edit session)
  }
}

type Check = busy_world | demo | thin_worlds | long_shoves | most_reactions | lone_changes

// The argument is the name of the check to run.
fn main() {
  [name] = Env.args() else panic("give the name of one check")
  check = Check.from_name("{name}") else panic("there's no check of that name")
  match check {
    :busy_world => check_busy_world()
    :demo => check_demo()
    :thin_worlds => check_thin_worlds()
    :long_shoves => check_long_shoves()
    :most_reactions => check_most_reactions()
    :lone_changes => check_lone_changes()
  }
}
