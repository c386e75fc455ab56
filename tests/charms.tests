// Reactions for tests to add to a world of the classic set, in the middle of play.

import ../classic { burning_oil, fire, oil, sand, steam, stone, water }
import ../sandfall { MaterialError, Reaction, air, wall }

pub const curse = Reaction { of: (water, stone), into: (water, sand), chance: 256 }
pub const charm = Reaction { of: (burning_oil, water), into: (oil, steam), chance: 256 }

// What a world of the classic set refuses once it's cursed. Only the last is accepted before that.
pub const refusals: List<(Reaction, MaterialError)> = [
  (Reaction { of: (oil, fire), into: (air, air), chance: 256 }, :already_reacts),
  (Reaction { of: (wall, water), into: (water, water), chance: 256 }, :wall_reacts),
  (Reaction { of: (water, stone), into: (water, 12), chance: 256 }, :undefined(12)),
  (Reaction { of: (water, stone), into: (water, stone), chance: 256 }, :changes_nothing),
  (Reaction { of: (stone, water), into: (air, air), chance: 256 }, :already_reacts),
]
