// How materials come to rest when they're defined plainly, and how a friction of 0 differs.

import codec
import random
import sim
import ../sandfall { Definition, Material, Materials, Replay, World, air }
import ./running { run }

const lava = Definition { name: "lava", state: :fluid, density: 3000 }

// Whether each cell is what the function gives for its x and y.
fn looks_like(world: World, expected: fn(Int, Int) -> Material) -> Bool {
  width = world.width()
  world.cells() == List.filled_by(width * world.height(), at => expected(at % width, at / width))
}

// A world of 40 by 20, with a fluid in its left half.
fn half_full_of(definition: Definition) -> (World, Material) {
  var materials = Materials.new()
  fluid = materials.add(definition)
  var world = World.new(materials, 40, 20, 1)
  _ = world.paint(:rectangle(0, 0, 20, 20), fluid)
  (world, fluid)
}

test "a block of lava slumps into a pool, and sleeps" {
  var (world, fluid) = half_full_of(lava)
  run(edit world, 1000)
  expect looks_like(world, (_, y) => if y >= 10 { fluid } else { air })
  expect world.is_settled() and world.materials.definitions[fluid].friction == 16
}

test "a block of gas spreads out under the ceiling, and sleeps" {
  var (world, gas) = half_full_of(Definition { name: "gas", state: :fluid, density: -5 })
  run(edit world, 1000)
  expect looks_like(world, (_, y) => if y < 10 { gas } else { air })
  expect world.is_settled()
}

test "two fluids settle in layers" {
  var materials = Materials.new()
  heavy = materials.add(lava)
  brine = materials.add(Definition { name: "brine", state: :fluid, density: 1100 })
  var world = World.new(materials, 40, 20, 1)
  _ = world.paint(:rectangle(0, 0, 10, 20), heavy)
  _ = world.paint(:rectangle(30, 0, 10, 20), brine)
  run(edit world, 2000)
  expect looks_like(world, (_, y) => if y >= 15 { heavy } else if y >= 10 { brine } else { air })
  expect world.is_settled()
}

test "a grain of powder falls straight to the floor, and sleeps" {
  var materials = Materials.new()
  grit = materials.add(Definition { name: "grit", state: :powder, density: 1500 })
  var world = World.new(materials, 9, 6, 1)
  _ = world.paint(:rectangle(4, 0, 1, 1), grit)
  run(edit world, 100)
  expect looks_like(world, (x, y) => if (x, y) == (4, 5) { grit } else { air })
  expect world.is_settled() and world.materials.definitions[grit].friction == 16
}

// Whether the fluid fills each row from the floor up, or from the ceiling down if it's a gas,
// before it starts on the next.
fn is_level(world: World, fluid: Material) -> Bool {
  cells = world.cells()
  var amounts = cells.chunks(world.width()).map(row => row.count(cell => cell == fluid))
  if world.materials.definitions[fluid].density > 0 { amounts.reverse() }
  every at in 1..amounts.size { amounts[at] == 0 or amounts[at - 1] == world.width() }
}

// A fluid of air's density has no level to find.
type FluidDensity = Int where it != 0
type Start = wall | top | bottom | scattered

test "any plain fluid finds its level, and sleeps if it fills whole rows" (
  density: FluidDensity,
  seed: u64,
) {
  var materials = Materials.new()
  fluid = materials.add(Definition { name: "fluid", state: :fluid, density })
  (width, height) = (1 + Sim.below(24), 1 + Sim.below(12))
  amount = width * Sim.below(height) + sim.one_of([width, Sim.below(width)])

  var cells = List<Material>.filled(width * height, air)
  start = sim.one_of(Start.all)
  for n in 0..amount {
    cells[if start is :wall { n % height * width + n / height } else { n }] = fluid
  }

  if start is :bottom { cells.reverse() }
  if start is :scattered {
    var rng = random.new(seed)
    rng.shuffle(edit cells)
  }

  var world = World.from_cells(materials, width, height, seed, cells)
  while not is_level(world, fluid) and world.steps < 20_000 { run(edit world, 20) }
  expect is_level(world, fluid) and world.totals()[fluid] == amount

  run(edit world, 2)
  if amount % width == 0 { expect world.is_settled() }
}

// This is where lava with a friction of 0 has swung to after 1,000 steps.
fn stands_on_the_right(world: World, fluid: Material) -> Bool {
  looks_like(world, (x, _) => if x >= 20 { fluid } else { air }) and not world.is_settled()
}

test "a fluid that's given a friction of 0 keeps it, and swings from side to side" {
  var (world, fluid) = half_full_of(Definition { ..lava, friction: 0 })
  run(edit world, 1000)
  expect stands_on_the_right(world, fluid) and world.materials.definitions[fluid].friction == 0
}

// The package wrote these bytes for half_full_of(lava) when the default friction was 0. The second
// file is a session of that world's first 1,000 steps.
fn old_files() -> (List<u8>, List<u8>) {
  snapshot = "88f812ff6e019d279f1dbe79d8e9ec98fb599001"
    + ("22".repeat(10) + "00".repeat(10)).repeat(20)
    + "1400a105df30a047c74a2277cfb5446c61766100c0ce6919b80b006060011828"
  (
    codec.from_hex("5346574401{snapshot}508074ad") else panic("it's hex"),
    codec.from_hex("5346534e0183f428333df46119e80360{snapshot}fbb76901") else panic("it's hex"),
  )
}

test "a world and a session that were saved with no friction play as they did" {
  (world_file, session_file) = old_files()
  var world = World.load(world_file), replay = Replay.load(session_file)
  var (original, fluid) = half_full_of(Definition { ..lava, friction: 0 })
  expect world.materials.definitions[fluid].friction == 0
  expect replay.world().materials.definitions[fluid].friction == 0
  expect world.save() == world_file

  while replay.step() {
    world.step()
    original.step()
    expect world.cells() == original.cells() and replay.world().cells() == original.cells()
  }

  expect world.steps == 1000
  expect stands_on_the_right(world, fluid) and stands_on_the_right(replay.world(), fluid)
  expect replay.into_session().save() == session_file
}
