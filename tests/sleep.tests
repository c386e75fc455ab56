import sim
import ../classic { sand, stone, water }
import ../sandfall { Decay, Definition, Material, Materials, Reaction, Side, World, air, wall }
import ./generated { any_edit, any_materials, any_noisy_world }
import ./running { run_beside_plain, settle }

test "a new world is awake, and the places outside it are asleep" {
  world = World.new(classic.materials(), 3, 2, 1)
  expect not world.is_asleep(0, 0) and not world.is_asleep(2, 1) and not world.is_settled()
  expect world.is_asleep(-1, 0) and world.is_asleep(3, 0) and world.is_asleep(0, 2)
}

test "a dune settles, and digging under it wakes only that part" {
  var world = World.new(classic.materials(), 600, 100, 1)
  _ = world.paint(:rectangle(0, 70, 600, 30), stone)
  _ = world.paint(:circle(30, 50, 10), sand)
  _ = world.paint(:circle(560, 50, 10), sand)
  settle(edit world)
  expect world.is_asleep(30, 69) and world.get(30, 80) == stone

  _ = world.paint(:rectangle(29, 70, 3, 11), air)
  expect not world.is_settled() and not world.is_asleep(30, 70)
  for _ in 0..60 {
    world.step()
    expect world.is_asleep(560, 69) and world.is_asleep(30, 95)
  }

  settle(edit world)
  expect world.get(30, 80) == sand
}

// The claims only say that what's asleep is at rest, and would allow a world that never slept.
test "whatever was going on, a world that's walled over is all asleep two steps later" (seed: u64) {
  var world = any_noisy_world(any_materials(), seed)
  for _ in 0..Sim.below(4) {
    (shape, material, replacing) = any_edit(world)
    _ = world.paint(shape, material, replacing)
    world.step()
  }

  _ = world.paint(:rectangle(0, 0, world.width(), world.height()), wall)
  for _ in 0..2 { world.step() }
  expect world.is_settled()
  for y in 0..world.height() {
    for x in 0..world.width() { expect world.is_asleep(x, y) }
  }
}

test "the depths of a pool sleep while its surface ripples" {
  var world = World.new(classic.materials(), 100, 40, 1)
  _ = world.paint(:rectangle(0, 10, 100, 30), water)
  _ = world.paint(:rectangle(0, 9, 50, 1), water)
  for _ in 0..20 { world.step() }
  expect not world.is_asleep(50, 9) and world.is_asleep(50, 14) and world.is_asleep(50, 4)
}

test "one stray drop keeps a world from settling" {
  var world = World.new(classic.materials(), 10, 4, 1)
  _ = world.paint(:circle(5, 3, 0), water)
  for _ in 0..1000 {
    world.step()
    expect not world.is_settled()
  }
}

test "a ripple doesn't wake the regions to its left and right" {
  var world = World.new(classic.materials(), 384, 4, 1)
  _ = world.paint(:circle(190, 3, 0), water)
  for _ in 0..20 { world.step() }
  expect not world.is_asleep(190, 3) and world.is_asleep(120, 3) and world.is_asleep(260, 3)
}

test "an edit that changes nothing wakes nothing" {
  var world = World.new(classic.materials(), 10, 10, 1)
  settle(edit world)
  _ = world.paint(:circle(5, 5, 3), air)
  expect world.is_settled()
}

test "a cell that's only waiting for a lucky roll doesn't fall asleep" {
  var materials = Materials.new()
  tar = materials.add(Definition { name: "tar", state: :fluid, density: 1, drag: 255 })
  lead = materials.add(Definition { name: "lead", state: :powder, density: 2 })
  iron = materials.add(Definition { name: "iron", state: :solid })
  fruit = materials.add(Definition { name: "fruit", state: :solid })
  materials.add_reaction(Reaction { of: (iron, tar), into: (wall, tar), chance: 1 })
  materials.add_decay(Decay { of: fruit, into: wall, chance: 1 })
  (before, after) =
    each(([lead, tar], [tar, lead]), ([iron, tar], [wall, tar]), ([fruit, tar], [wall, tar]))
  var world = World.from_cells(materials, 1, 2, 1, before)
  settle(edit world)
  expect world.cells() == after
}

// Busy worlds would hide a strip that wasn't woken, so here one thing spreads in a sleeping world.
// It starts in an even step and in an odd one.
fn spread_from(x: Int, y: Int, width: Side, height: Side) {
  var materials = Materials.new()
  fuse = materials.add(Definition { name: "fuse", state: :solid })
  ash = materials.add(Definition { name: "ash", state: :solid })
  materials.add_reaction(Reaction { of: (ash, fuse), into: (ash, ash), chance: 256 })
  var world = World.new(materials, width, height, 1)
  _ = world.paint(:rectangle(0, 0, width, height), fuse)
  for _ in 0..each(2, 3) { world.step() }
  expect world.is_settled()

  _ = world.paint(:circle(x, y, 0), ash)
  run_beside_plain(edit world, 5)
}

// It starts at each cell around a corner of four regions.
test "a lone change spreads across the edges of sleeping regions" {
  spread_from(each(64, 128) + each(-2..2), each(30..34), 134, 38)
}

// Regions are woken 16 at a time, and stepped in groups of 64. test/full_size.sh tries the same
// places where two bands meet.
test "a lone change spreads from one group of regions to the next" {
  spread_from(each(1024, 4096) + each(-2..2), 1, 4102, 3)
}

// A game can see what's asleep, so that shouldn't change when the engine does.
test "a strip of 64 blocks sleeps and wakes as one" {
  var world = World.new(classic.materials(), 270, 40, 5)
  var sum: u32 = 0
  for step in 0..90 {
    if step % 9 == 3 { _ = world.paint(:circle(3 * step, step % 40, 1), water) }
    if step % 14 == 5 { _ = world.paint(:circle(step + 110, 37, 0), classic.fire) }
    world.step()
    for x in [0, 63, 64, 126, 127, 128, 200, 255, 256, 269] {
      for y in 0..40 { sum = sum *% 31 +% u32(Int(world.is_asleep(x, y))) }
    }
  }

  expect sum == 868_245_506
}
