// Makes up materials and edits for the other tests.

import random
import sim
import ../classic
import ../engine/files
import ../sandfall { Decay, Definition, Material, Materials, Reaction, Shape, Side, State, World }

// These lie on both sides of the boundaries between blocks, spans, strips and regions.
pub fn any_width() -> Side {
  sim.one_of([1, 2, 3, 9, 62, 63, 64, 65, 126, 127, 128, 129, 130, 256, 259])
}

pub fn any_height() -> Side { sim.one_of([1, 2, 3, 9, 30, 31, 32, 33, 34, 65]) }

pub fn any_material(materials: Materials) -> Material { u8(Sim.below(materials.definitions.size)) }

// Up to sixteen materials that never react, often with equal densities.
pub fn inert_materials() -> Materials {
  var materials = Materials.new()
  for n in 0..sim.one_of([1, 3, 6, 14]) {
    _ = materials.add(Definition {
      name: "material {n}",
      state: sim.one_of([State.solid, State.powder, State.powder, State.fluid, State.fluid]),
      density: sim.one_of([Int.min_value(), -1, 0, 1, 2, Sim.below(1000), Int.max_value()]),
      drag: u8(sim.one_of([0, 0, 128, 255, Sim.below(256)])),
      friction: u8(sim.one_of([0, 0, 128, 255, Sim.below(256)])),
    })
  }

  materials
}

// The classic materials, or made-up ones with whichever made-up reactions and decays are accepted.
pub fn any_materials() -> Materials {
  if Sim.below(4) == 0 { return classic.materials() }
  var all = inert_materials()
  for _ in 0..sim.one_of([0, 1, 4, 60]) {
    of = (any_material(all), any_material(all))
    into = (sim.one_of([of.0, any_material(all)]), any_material(all))
    all.add_reaction(Reaction { of, into, chance: any_chance() }) catch _ { continue }
  }

  for _ in 0..sim.one_of([0, 1, 5]) {
    decay = Decay { of: any_material(all), into: any_material(all), chance: any_chance() }
    all.add_decay(decay) catch _ { continue }
  }

  all
}

fn any_chance() -> Int { sim.one_of([1, 256, 1 + Sim.below(256)]) }

// The arguments of a call to paint.
pub fn any_edit(world: World) -> (Shape, Material, Material?) {
  x = sim.one_of([Sim.below(world.width() + 8) - 4, 62 + Sim.below(4), 126 + Sim.below(4)])
  y = sim.one_of([Sim.below(world.height() + 8) - 4, 30 + Sim.below(4)])
  size = sim.one_of([2, 6, 40])
  shape = sim.one_of([
    Shape.circle(x, y, Sim.below(size)),
    Shape.rectangle(x, y, Sim.below(2 * size), Sim.below(size)),
  ])

  replacing = if Sim.below(4) == 0 { some(any_material(world.materials)) } else { none }
  (shape, any_material(world.materials), replacing)
}

// A world in which every cell is chosen at random.
pub fn noisy_world(materials: Materials, seed: u64) -> World {
  noisy_world_of(materials, any_width(), any_height(), seed)
}

pub fn noisy_world_of(materials: Materials, width: Side, height: Side, seed: u64) -> World {
  var rng = random.new(seed)
  var cells = List<Material>()
  for _ in 0..width * height { cells.push(u8(rng.below(materials.definitions.size))) }
  World.from_cells(materials, width, height, seed, cells)
}

// A file with a good checksum, whatever its contents.
pub fn wrap(kind: files.Kind, contents: [u8]) -> List<u8> {
  files.write(kind, contents.size, (edit file) => file.extend(contents))
}
