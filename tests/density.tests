// How materials move when they're given no density, and how a density of 0 differs.

import codec
import sim
import ../classic
import ../sandfall { Definition, Material, Materials, Replay, Session, State, World, air }
import ./generated { any_height, any_width }
import ./pictures { picture_of, world_with }
import ./running { run }

const snow = Definition { name: "snow", state: :powder }
const goo = Definition { name: "goo", state: :fluid }

const snow_in_air = ".nnn./.nnn./...../...../....."
const goo_in_air = "gg../gg../..../...."

fn classic_with(added: [Definition]) -> Materials {
  var materials = classic.materials()
  for definition in added { _ = materials.add(definition) }
  materials
}

fn after_100_steps(take world: World) -> World {
  run(edit world, 100)
  world
}

// The densities of snow and goo, as a world lists them.
fn densities(world: World) -> List<Int> {
  world.materials.definitions.last_items(2).map(definition => definition.density)
}

test "snow piles up and goo spreads out, with a density of 1500" {
  (start, end) =
    each((snow_in_air, "...../...../...../..n../nnnnn"), (goo_in_air, "..../..../..../gggg"))
  world = after_100_steps(world_with(classic_with([snow, goo]), start))
  expect picture_of(world) == end
  expect world.is_settled() and densities(world) == [1500, 1500]
}

test "snow and goo sink through water and oil, and sand sinks through goo" {
  (start, end) = each(("n/w/o", "o/w/n"), ("s/w/g/.", "./w/g/s"))
  expect picture_of(after_100_steps(world_with(classic_with([snow, goo]), start))) == end
}

test "snow and goo are equally dense, so neither sinks through the other" {
  picture = each("n/g", "g/n")
  world = after_100_steps(world_with(classic_with([snow, goo]), picture))
  expect picture_of(world) == picture and world.is_settled()
}

// Whether any cell of a material has air just below it.
fn hangs(world: World, material: Material) -> Bool {
  any y in 0..world.height() {
    any x in 0..world.width() { world.get(x, y) == material and world.get(x, y + 1) == air }
  }
}

test "any powder or fluid with only a name and a state falls through air" (name: Text, seed: u64) {
  var materials = sim.one_of([Materials.new(), classic.materials()])
  state = sim.one_of([State.powder, State.fluid])
  plain = materials.add(Definition { name, state }) catch :name_taken(_) { return }
  var world = World.new(materials, any_width(), any_height(), seed)
  (x, y) = (Sim.below(world.width()), Sim.below(world.height()))
  amount = world.paint(:circle(x, y, Sim.below(4)), plain)

  while hangs(world, plain) and world.steps < 1000 { run(edit world, 20) }
  expect not hangs(world, plain) and world.totals()[plain] == amount
}

fn classic_with_no_weight() -> Materials {
  classic_with([Definition { ..snow, density: 0 }, Definition { ..goo, density: 0 }])
}

test "snow and goo that are given a density of 0 hang in the air, also once they're saved" {
  picture = each(snow_in_air, goo_in_air)
  world = world_with(classic_with_no_weight(), picture)
  replay = Replay.load(Session.new(world).save())
  for start in [world, World.load(world.save()), replay.world()] {
    expect picture_of(after_100_steps(start)) == picture and densities(start) == [0, 0]
  }
}

// The package wrote these bytes for snow_in_air when the default density was 0. The second file is
// a session of that world's first 100 steps.
fn old_files() -> (List<u8>, List<u8>) {
  snapshot = "88f812ff6e019d279f1dbe79d8e9ec98fb4da0aa00aa0a00000000000000000500aa05df30a047c74a22"
    + "77cfb54573746f6e6500c0b4cb00004473616e641830c04613194006004577617465720ac0ce6919e803"
    + "1860436f696c1818c0ce691920031880446669726518c8c0ce6922184045736d6f6b651896c0ce692018"
    + "4045737465616d1882c0ce692118304b6275726e696e67206f696c1818c0ce6919bc02188044736e6f77"
    + "10c04613000043676f6f10c0ce690000a40353345c55b2880309060a0607020700010804a40353345c55"
    + "b28818c062060562060910620905620909184062090062090618806206046200080105"
  (
    codec.from_hex("5346574401{snapshot}d3f32c17") else panic("it's hex"),
    codec.from_hex("5346534e0183f428333df461186460{snapshot}8acd03ff") else panic("it's hex"),
  )
}

test "a world and a session that were saved with no density play as they did" {
  (world_file, session_file) = old_files()
  world = World.load(world_file)
  expect densities(world) == [0, 0] and picture_of(after_100_steps(world)) == snow_in_air
  expect world.save() == world_file

  var replay = Replay.load(session_file)
  while replay.step() { expect picture_of(replay.world()) == snow_in_air }
  expect replay.world().steps == 100 and densities(replay.world()) == [0, 0]
  expect replay.into_session().save() == session_file
}

test "a game that gives every density saves the bytes that it always did" {
  expect world_with(classic_with_no_weight(), snow_in_air).save() == old_files().0
}
