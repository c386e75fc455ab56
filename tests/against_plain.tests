import sim
import ../classic
import ../sandfall { Materials, World }
import ./generated {
  any_edit, any_height, any_materials, any_noisy_world, any_reaction, any_shove, any_width,
  inert_materials,
}
import ./made_up
import ./plain { PlainWorld }
import ./running { run_beside_plain, run_both }

// Makes the same edits and steps in both versions, and compares them after each.
fn play_both(edit world: World, rounds: Int) {
  var plain = PlainWorld.of(world)
  for _ in 0..rounds {
    for _ in 0..Sim.below(3) {
      (shape, material, replacing) = any_edit(world)
      expect world.paint(shape, material, replacing) == plain.paint(shape, material, replacing)
    }

    run_both(edit world, edit plain, sim.one_of([1, 2, 3, 12]))
  }
}

test "a world of noise matches the plain version" (seed: u64) {
  var world = any_noisy_world(any_materials(), seed)
  play_both(edit world, 2)
}

test "a world that starts empty matches the plain version" (seed: u64) {
  var world = World.new(any_materials(), any_width(), any_height(), seed)
  play_both(edit world, 8)
}

test "without reactions, no step changes the totals" (seed: u64) {
  var world = any_noisy_world(inert_materials(), seed)
  totals = world.totals()
  for _ in 0..20 {
    world.step()
    expect world.totals() == totals
  }
}

// The first is wider than the 64 regions that are woken at once, and the second overfills a queue.
test "a wide world of noise matches the plain version" {
  (width, height) = each((4223, 3), (1030, 33))
  var world = made_up.noisy_world(classic.materials(), width, height, 1)
  run_beside_plain(edit world, 6)
}

// Makes the same shoves in both versions, with a few steps in which what they disturbed has to
// move.
fn shove_both(edit world: World) {
  var plain = PlainWorld.of(world)
  for _ in 0..3 {
    for _ in 0..4 {
      (shape, direction, distance, strength) = any_shove(world)
      totals = world.totals()
      expect world.shove(shape, direction, distance, strength)
        == plain.shove(shape, direction, distance, strength)
      expect world.cells() == plain.cells and world.totals() == totals
    }

    run_both(edit world, edit plain, Sim.below(4))
  }
}

test "shoves in a world of noise match the plain version" (seed: u64) {
  var world = any_noisy_world(any_materials(), seed)
  shove_both(edit world)
}

// Air over oil, water and sand, which is all asleep.
fn settled_layers(seed: u64) -> World {
  (width, height) = (sim.one_of([9, 66, 130]), sim.one_of([9, 34]))
  var world = World.new(classic.materials(), width, height, seed)
  for depth, material in [classic.oil, classic.water, classic.sand] {
    _ = world.paint(:rectangle(0, height - 6 + 2 * depth, width, 2), material)
  }

  for _ in 0..sim.one_of([2, 3]) { world.step() }
  expect world.is_settled()
  world
}

// Noise never sleeps, so it would hide a cell that a shove didn't wake.
test "shoves in a world that's asleep match the plain version" (seed: u64) {
  var world = settled_layers(seed)
  shove_both(edit world)
}

// Offers both versions the same reactions, with a few steps in which those that they take have to
// apply.
fn add_reactions_to_both(edit world: World) {
  var plain = PlainWorld.of(world)
  for _ in 0..3 {
    for _ in 0..sim.one_of([1, 2, 8]) {
      reaction = any_reaction(world)
      plain.add_reaction(reaction) catch error {
        expect world.add_reaction(reaction) fails error
        continue
      }

      world.add_reaction(reaction)
    }

    expect world.cells() == plain.cells and world.materials.reactions == plain.materials.reactions
    run_both(edit world, edit plain, Sim.below(4))
  }
}

test "reactions that are added to a world of noise match the plain version" (seed: u64) {
  var world = any_noisy_world(any_materials(), seed)
  add_reactions_to_both(edit world)
}

// Noise never sleeps, so it would hide a cell that a new reaction didn't wake.
test "reactions that are added to a world that's asleep match the plain version" (seed: u64) {
  var world = settled_layers(seed)
  add_reactions_to_both(edit world)
}
