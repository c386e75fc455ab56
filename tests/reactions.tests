import ../classic { burning_oil, fire, oil, sand, smoke, steam, stone, water }
import ../sandfall { Decay, Definition, Material, Materials, Reaction, World, air, wall }
import ./pictures { picture_of, world_with }
import ./running { run }

fn add_solid(edit materials: Materials, name: Str) -> Material {
  materials.add(Definition { name, state: :solid })
}

test "a spark burns a whole pool of oil, and the smoke clears" {
  var world = World.new(classic.materials(), 30, 20, 1)
  _ = world.paint(:rectangle(0, 15, 30, 5), oil)
  _ = world.paint(:circle(15, 16, 1), fire)
  run(edit world, 300)
  expect world.totals()[oil] == 0 and world.totals()[smoke] > 0
  run(edit world, 1500)
  expect world.totals()[air] == 30 * 20
}

test "water puts a fire out, and boils without being lost" {
  var world = World.new(classic.materials(), 20, 20, 1)
  _ = world.paint(:rectangle(0, 0, 20, 10), water)
  _ = world.paint(:rectangle(0, 17, 20, 3), fire)
  run(edit world, 60)
  totals = world.totals()
  expect totals[fire] == 0 and totals[steam] > 0 and totals[water] + totals[steam] == 200
}

test "classic oil burns with no air" {
  var world = World.new(classic.materials(), 10, 10, 1)
  _ = world.paint(:rectangle(0, 0, 10, 10), oil)
  _ = world.paint(:circle(5, 5, 1), fire)
  run(edit world, 1000)
  expect world.totals()[oil] == 0
}

// Lights a pool of oil, pours water on it, and returns the totals when it's all over.
fn douse_an_oil_fire(materials: Materials) -> [Int; 16] {
  var world = World.new(materials, 240, 120, 7)
  _ = world.paint(:rectangle(0, 100, 240, 20), oil)
  _ = world.paint(:circle(120, 100, 2), fire)
  run(edit world, 200)
  _ = world.paint(:rectangle(0, 20, 240, 60), water, replacing: air)
  run(edit world, 3000)
  world.totals()
}

test "water doesn't put classic oil out" { expect douse_an_oil_fire(classic.materials())[oil] == 0 }

test "with the reaction that README.md shows, water puts oil out" {
  var materials = classic.materials()
  materials.add_reaction(Reaction { of: (burning_oil, water), into: (oil, steam), chance: 256 })
  totals = douse_an_oil_fire(materials)
  expect (totals[oil], totals[water], totals[air]) == (4173, 13_710, 240 * 120 - 4173 - 13_710)
}

test "both sides of a reaction change together" {
  var materials = classic.materials()
  acid = materials.add(Definition { name: "acid", state: :fluid, density: 1200 })
  chalk = add_solid(edit materials, "chalk")
  materials.add_reaction(Reaction { of: (chalk, acid), into: (air, water), chance: 40 })
  var world = World.new(materials, 20, 20, 1)
  _ = world.paint(:rectangle(0, 10, 20, 10), chalk)
  drops = world.paint(:circle(10, 4, 4), acid)
  run(edit world, 400)
  totals = world.totals()
  expect totals[acid] == 0 and totals[water] == drops and totals[chalk] == 200 - drops
}

test "a chance is that many times in 256" {
  (chance, fewest, most) = each((1, 190, 320), (64, 16_000, 16_800), (256, 65_536, 65_536))
  var materials = Materials.new()
  ice = add_solid(edit materials, "ice")
  slush = add_solid(edit materials, "slush")
  materials.add_decay(Decay { of: ice, into: slush, chance })
  var world = World.new(materials, 256, 256, 1)
  _ = world.paint(:rectangle(0, 0, 256, 256), ice)
  world.step()
  expect fewest <= world.totals()[slush] <= most
}

test "what a reaction makes doesn't decay in the same step" {
  var materials = Materials.new()
  flint = add_solid(edit materials, "flint")
  spark = add_solid(edit materials, "spark")
  materials.add_reaction(Reaction { of: (flint, flint), into: (spark, spark), chance: 256 })
  materials.add_decay(Decay { of: spark, into: air, chance: 256 })
  var world = World.from_cells(materials, 2, 2, 1, [flint; 4])
  world.step()
  expect world.totals()[spark] == 4
  world.step()
  expect world.totals()[air] == 4
}

test "when a material reacts with itself, the first product goes where x + y is even" {
  var materials = classic.materials()
  materials.add_reaction(Reaction { of: (stone, stone), into: (wall, sand), chance: 256 })
  var world = world_with(materials, "####/####")
  world.step()
  expect picture_of(world) == "XsXs/sXsX"
}

test "air can decay, and the world then settles" {
  var materials = classic.materials()
  materials.add_decay(Decay { of: air, into: stone, chance: 256 })
  var world = world_with(materials, ".X./s..")
  world.step()
  expect picture_of(world) == "#X#/s##"
  run(edit world, 2)
  expect world.is_settled()
}
