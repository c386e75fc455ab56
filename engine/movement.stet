// How the cells of a block trade places.
//
// This is written for one block, and the compiler runs it on a vector of them. That's why it uses
// `&` and `|` on Bools, and never skips any work.

import ./block { Block, Table, swap_if }
import ./materials { Material, Materials, max_materials }

// Densities are replaced by their ranks, which fit in a byte. A solid has too little weight to
// sink, and too much support for anything to sink through it.
const solid_weight: i8 = -1
const solid_support: i8 = max_materials

pub type Movement {
  weight: Table<i8> = [solid_weight; max_materials],
  support: Table<i8> = [solid_support; max_materials],
  fluid: Table<u8> = [0; max_materials],
  drag: Table<u8> = [0; max_materials],
  friction: Table<u8> = [0; max_materials],
}

pub fn Movement.new(materials: Materials) -> Movement {
  var tables = Movement {}
  for material, definition in materials.definitions {
    if definition.state is :solid { continue }
    rank = i8(materials.definitions.count(other => other.density < definition.density))
    tables.weight[material] = rank
    tables.support[material] = rank
    tables.fluid[material] = if definition.state is :fluid { 0xff } else { 0 }
    tables.drag[material] = definition.drag
    tables.friction[material] = definition.friction
  }

  tables
}

// The swaps that are open to a block. A slide is named for the cell that goes down.
data Swaps {
  left_falls: Bool,
  right_falls: Bool,
  left_slides: Bool,
  right_slides: Bool,
  top_flows: Bool,
  bottom_flows: Bool,
}

inline fn Movement.swaps(self, block: Block) -> Swaps {
  Block { top_left, top_right, bottom_left, bottom_right } = block
  left_falls = @sinks(top_left, bottom_left)
  right_falls = @sinks(top_right, bottom_right)
  Swaps {
    left_falls,
    right_falls,
    left_slides: (not left_falls)
      & @sinks(top_left, bottom_right)
      & @has_gap(top_right, bottom_left),
    right_slides: (not right_falls)
      & @sinks(top_right, bottom_left)
      & @has_gap(top_left, bottom_right),
    top_flows: @both_are_fluid(top_left, top_right) & (@weight[top_left] != @weight[top_right]),
    bottom_flows: @both_are_fluid(bottom_left, bottom_right)
      & (@support[bottom_left] != @support[bottom_right]),
  }
}

inline fn Movement.sinks(self, upper: Material, lower: Material) -> Bool {
  (@weight[upper] > @support[lower]) & ((@fluid[upper] | @fluid[lower]) != 0)
}

// Nothing slides between two solids, or it would leak through a diagonal wall.
inline fn Movement.has_gap(self, upper: Material, lower: Material) -> Bool {
  (@weight[upper] > solid_weight) | (@support[lower] < solid_support)
}

inline fn Movement.both_are_fluid(self, first: Material, second: Material) -> Bool {
  (@fluid[first] & @fluid[second]) != 0
}

// Whether some roll of the dice would move a cell.
pub inline fn Movement.can_move(self, block: Block) -> Bool {
  swaps = @swaps(block)
  swaps.left_falls | swaps.right_falls | swaps.left_slides | swaps.right_slides | swaps.top_flows
    | swaps.bottom_flows
}

// A block's dice. The first is for the top left cell, and the second for the top right cell or the
// bottom row.
pub data Rolls { first: u8, second: u8, surge: u8 }

pub inline fn Movement.moved(self, block: Block, rolls: Rolls) -> Block {
  // Moving never creates or destroys material.
  claim every material: Material { result.count(material) == block.count(material) }

  // It's safe to leave a block asleep, whatever the dice would have been.
  claim @can_move(block) or result == block

  Block { top_left, top_right, bottom_left, bottom_right } = block
  swaps = @swaps(block)
  falls = swaps.left_falls | swaps.right_falls
  slides = swaps.left_slides | swaps.right_slides
  top_friction = max(@friction[top_left], @friction[top_right])
  bottom_friction = max(@friction[bottom_left], @friction[bottom_right])

  // A stack of fluid usually moves sideways as one, instead of toppling. Without this, only the
  // topmost layer would flow, and water would heap up like sand.
  surges = slides
    & (not falls)
    & swaps.top_flows
    & swaps.bottom_flows
    & (rolls.surge >= max(top_friction, bottom_friction))

  // A slide may take the place that another cell was about to fall into. So gaps rise diagonally
  // into a mass, and a cliff collapses from within instead of peeling a grain at a time.
  down_right =
    swaps.left_slides & (not surges) & (rolls.first >= @slide_hold(top_left, bottom_right))
  down_left =
    swaps.right_slides & (not surges) & (rolls.second >= @slide_hold(top_right, bottom_left))
  left = swaps.left_falls & (not down_left) & (rolls.first >= @drag[bottom_left])
  right = swaps.right_falls & (not down_right) & (rolls.second >= @drag[bottom_right])

  is_supported = not (falls | slides)
  top = surges | (swaps.top_flows & is_supported & (rolls.first >= top_friction))
  bottom = surges | (swaps.bottom_flows & is_supported & (rolls.second >= bottom_friction))

  var next = block
  swap_if(left, edit next.top_left, edit next.bottom_left)
  swap_if(right, edit next.top_right, edit next.bottom_right)
  swap_if(down_right, edit next.top_left, edit next.bottom_right)
  swap_if(down_left, edit next.top_right, edit next.bottom_left)
  swap_if(top, edit next.top_left, edit next.top_right)
  swap_if(bottom, edit next.bottom_left, edit next.bottom_right)
  next
}

// The lowest roll with which one cell slides into another.
inline fn Movement.slide_hold(self, upper: Material, lower: Material) -> u8 {
  max(@friction[upper], max(@friction[lower], @drag[lower]))
}
