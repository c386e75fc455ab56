// How materials move when they're given no density.

import sim
import ../classic
import ../sandfall { Definition, Material, Materials, State, World, air }
import ./generated { any_height, any_width }
import ./pictures { picture_of, world_with }

const snow = Definition { name: "snow", state: :powder }
const goo = Definition { name: "goo", state: :fluid }

const snow_in_air = ".nnn./.nnn./...../...../....."
const goo_in_air = "gg../gg../..../...."

fn classic_with(added: [Definition]) -> Materials {
  var materials = classic.materials()
  for definition in added { _ = materials.add(definition) }
  materials
}

fn after_100_steps(take world: World) -> World {
  for _ in 0..100 { world.step() }
  world
}

// The densities of snow and goo, as a world lists them.
fn densities(world: World) -> List<Int> {
  world.materials.definitions.last_items(2).map(definition => definition.density)
}

test "snow piles up and goo spreads out, with a density of 1500" {
  (start, end) =
    each((snow_in_air, "...../...../...../..n../nnnnn"), (goo_in_air, "..../..../..../gggg"))
  world = after_100_steps(world_with(classic_with([snow, goo]), start))
  expect picture_of(world) == end
  expect world.is_settled() and densities(world) == [1500, 1500]
}

test "snow and goo sink through water and oil, and sand sinks through goo" {
  (start, end) = each(("n/w/o", "o/w/n"), ("s/w/g/.", "./w/g/s"))
  expect picture_of(after_100_steps(world_with(classic_with([snow, goo]), start))) == end
}

// Whether any cell of a material has air just below it.
fn hangs(world: World, material: Material) -> Bool {
  any y in 0..world.height() {
    any x in 0..world.width() { world.get(x, y) == material and world.get(x, y + 1) == air }
  }
}

test "any powder or fluid with only a name and a state falls through air" (name: Text, seed: u64) {
  var materials = sim.one_of([Materials.new(), classic.materials()])
  state = sim.one_of([State.powder, State.fluid])
  plain = materials.add(Definition { name, state }) catch :name_taken(_) { return }
  var world = World.new(materials, any_width(), any_height(), seed)
  (x, y) = (Sim.below(world.width()), Sim.below(world.height()))
  amount = world.paint(:circle(x, y, Sim.below(4)), plain)

  while hangs(world, plain) and world.steps < 1000 {
    for _ in 0..20 { world.step() }
  }

  expect not hangs(world, plain) and world.totals()[plain] == amount
}
