// What the demo and the benchmark both make their worlds from.

import ../classic { burning_oil, fire, oil, steam, stone, water }
import ../sandfall { Decay, Definition, Material, Materials, Reaction, air }

// The classic materials, and three more.
pub data Kit { materials: Materials, wood: Material, lava: Material }

pub fn Kit.new() -> Kit {
  var all = classic.materials()

  // A solid's density and friction do nothing, but they're saved, and count in the files'
  // checksums.
  wood = all.add(Definition { name: "wood", state: :solid, density: 0, friction: 0 })
  ember = all.add(Definition { name: "ember", state: :solid, density: 0, friction: 0 })
  lava = all.add(Definition { name: "lava", state: :fluid, density: 3000, drag: 200, friction: 60 })
  for hot in [fire, burning_oil, ember, lava] {
    all.add_reaction(Reaction { of: (hot, wood), into: (hot, ember), chance: 100 })
  }

  all.add_reaction(Reaction { of: (ember, air), into: (ember, fire), chance: 60 })
  all.add_reaction(Reaction { of: (ember, water), into: (wood, steam), chance: 128 })
  all.add_reaction(Reaction { of: (lava, water), into: (stone, steam), chance: 24 })
  all.add_reaction(Reaction { of: (lava, oil), into: (lava, burning_oil), chance: 256 })
  all.add_decay(Decay { of: ember, into: fire, chance: 2 })
  Kit { materials: all, wood, lava }
}

// A sine wave that repeats every `length`, and reaches `size` on each side of 0.
pub fn wave(x: Int, length: Int, size: Int) -> Int {
  (F64(size) * (6.283 * F64(x) / F64(length)).sin()).to_int_clamped(-size, size)
}
