// Makes up materials, worlds and edits. Each choice is made by `below`, which returns a number
// from 0 up to its argument. That's the simulator in a test, and a seeded generator in a program.

import random
import ../classic
import ../sandfall {
  Decay, Definition, Direction, Material, Materials, Reaction, Shape, Side, State, World,
}

pub fn one_of<T: Copy>(choices: [T], below: fn(Int) -> Int) -> T { choices[below(choices.size)] }

fn material(materials: Materials, below: fn(Int) -> Int) -> Material {
  u8(below(materials.definitions.size))
}

// Up to sixteen materials that never react, often with equal densities.
pub fn inert_materials(below: fn(Int) -> Int) -> Materials {
  var all = Materials.new()
  for n in 0..one_of([1, 3, 6, 14], below) {
    _ = all.add(Definition {
      name: "material {n}",
      state: one_of([State.solid, State.powder, State.powder, State.fluid, State.fluid], below),
      density: one_of([Int.min_value(), -1, 0, 1, 2, below(1000), Int.max_value()], below),
      drag: u8(one_of([0, 0, 128, 255, below(256)], below)),
      friction: u8(one_of([0, 0, 128, 255, below(256)], below)),
    })
  }

  all
}

// The classic materials, or made-up ones with whichever made-up reactions and decays are accepted.
pub fn materials(below: fn(Int) -> Int) -> Materials {
  if below(4) == 0 { return classic.materials() }
  var all = inert_materials(below)
  for _ in 0..one_of([0, 1, 4, 60], below) {
    all.add_reaction(reaction(all, below)) catch _ { continue }
  }

  for _ in 0..one_of([0, 1, 5], below) {
    decay = Decay { of: material(all, below), into: material(all, below), chance: chance(below) }
    all.add_decay(decay) catch _ { continue }
  }

  all
}

// A reaction among a set's materials, which the set may well refuse.
pub fn reaction(all: Materials, below: fn(Int) -> Int) -> Reaction {
  of = (material(all, below), material(all, below))
  into = (one_of([of.0, material(all, below)], below), material(all, below))
  Reaction { of, into, chance: chance(below) }
}

fn chance(below: fn(Int) -> Int) -> Int { one_of([1, 256, 1 + below(256)], below) }

// The arguments of a call to paint.
pub fn stroke(world: World, below: fn(Int) -> Int) -> (Shape, Material, Material?) {
  x = one_of([below(world.width() + 8) - 4, 62 + below(4), 126 + below(4)], below)
  y = one_of([below(world.height() + 8) - 4, 30 + below(4)], below)
  size = one_of([2, 6, 40], below)
  shape = one_of(
    [Shape.circle(x, y, below(size)), Shape.rectangle(x, y, below(2 * size), below(size))],
    below,
  )

  replacing = if below(4) == 0 { some(material(world.materials, below)) } else { none }
  (shape, material(world.materials, below), replacing)
}

// The arguments of a call to shove. Most shapes are small, since in noise a large one seldom moves.
pub fn shove(world: World, below: fn(Int) -> Int) -> (Shape, Direction, Int, Int) {
  x = one_of([below(world.width()), (62 + 64 * below(2) + below(4)) % world.width()], below)
  y = one_of([below(world.height()), (30 + below(4)) % world.height()], below)
  size = one_of([1, 2, 3, 12], below)
  shape = one_of(
    [Shape.circle(x, y, below(size)), Shape.rectangle(x, y, 1 + below(size), 1 + below(size))],
    below,
  )

  (distance, strength) = (one_of([1, below(5), 255], below), one_of([0, below(5), 255], below))
  (shape, one_of(Direction.all, below), distance, strength)
}

// A world in which every cell is chosen at random.
pub fn noisy_world(all: Materials, width: Side, height: Side, seed: u64) -> World {
  var rng = random.new(seed)
  var cells = List<Material>()
  for _ in 0..width * height { cells.push(u8(rng.below(all.definitions.size))) }
  World.from_cells(all, width, height, seed, cells)
}
