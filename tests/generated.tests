// Has the simulator make up materials and edits for the other tests.

import sim
import ../engine/files
import ../sandfall { Direction, Material, Materials, Reaction, Shape, Side, World }
import ./made_up

// These lie on both sides of the boundaries between blocks, spans, strips and regions.
pub fn any_width() -> Side {
  sim.one_of([1, 2, 3, 9, 62, 63, 64, 65, 126, 127, 128, 129, 130, 256, 259])
}

pub fn any_height() -> Side { sim.one_of([1, 2, 3, 9, 30, 31, 32, 33, 34, 65]) }

pub fn inert_materials() -> Materials { made_up.inert_materials(n => Sim.below(n)) }

pub fn any_materials() -> Materials { made_up.materials(n => Sim.below(n)) }

pub fn any_edit(world: World) -> (Shape, Material, Material?) {
  made_up.stroke(world, n => Sim.below(n))
}

pub fn any_shove(world: World) -> (Shape, Direction, Int, Int) {
  made_up.shove(world, n => Sim.below(n))
}

pub fn any_reaction(world: World) -> Reaction {
  made_up.reaction(world.materials, n => Sim.below(n))
}

pub fn any_noisy_world(materials: Materials, seed: u64) -> World {
  made_up.noisy_world(materials, any_width(), any_height(), seed)
}

// A file with a good checksum, whatever its contents.
pub fn wrap(kind: files.Kind, contents: [u8], version: u8 = files.base_version) -> List<u8> {
  files.write(kind, version, contents.size, (edit file) => file.extend(contents))
}
