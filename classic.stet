// A ready-made set of materials. It leaves six numbers free for a game's own.

pub module

import ./sandfall { Decay, Definition, Material, Materials, Reaction, air }

pub const stone: Material = 2
pub const sand: Material = 3
pub const water: Material = 4
pub const oil: Material = 5
pub const fire: Material = 6
pub const smoke: Material = 7
pub const steam: Material = 8

// Flames rise away before much of a pool has caught, so it's this that carries the fire along.
pub const burning_oil: Material = 9

// These are in the order of the numbers above.
const definitions: List<Definition> = [
  Definition { name: "stone", state: :solid, density: 0, friction: 0 },
  Definition { name: "sand", state: :powder, density: 1600, friction: 48 },
  Definition { name: "water", state: :fluid, density: 1000, drag: 96, friction: 10 },
  Definition { name: "oil", state: :fluid, density: 800, drag: 128, friction: 24 },
  Definition { name: "fire", state: :fluid, density: -3, drag: 64, friction: 200 },
  Definition { name: "smoke", state: :fluid, density: -1, drag: 64, friction: 150 },
  Definition { name: "steam", state: :fluid, density: -2, drag: 48, friction: 130 },
  Definition { name: "burning oil", state: :fluid, density: 700, drag: 128, friction: 24 },
]

const reactions: List<Reaction> = [
  Reaction { of: (fire, oil), into: (fire, burning_oil), chance: 192 },
  Reaction { of: (burning_oil, oil), into: (burning_oil, burning_oil), chance: 16 },
  Reaction { of: (burning_oil, air), into: (burning_oil, fire), chance: 64 },
  Reaction { of: (fire, water), into: (air, steam), chance: 128 },
]

const decays: List<Decay> = [
  Decay { of: burning_oil, into: fire, chance: 3 },
  Decay { of: fire, into: smoke, chance: 10 },
  Decay { of: smoke, into: air, chance: 2 },
  Decay { of: steam, into: water, chance: 1 },
]

pub fn materials() -> Materials {
  var all = Materials.new()
  {
    for definition in definitions { _ = all.add(definition) }
    for reaction in reactions { all.add_reaction(reaction) }
    for decay in decays { all.add_decay(decay) }
  } catch _ {
    panic("the classic materials are valid")
  }

  all
}
