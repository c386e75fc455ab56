// How the cells of a block trade places.
//
// This is written for one block, and the compiler runs it on a vector of them. That's why it uses
// `&` and `|` on Bools, and never skips any work.

import ./block { Block, Table, swap_if }
import ./materials { Material, Materials, max_materials }

// Densities are replaced by their ranks, which fit in a byte. A solid has too little weight to
// sink, and too much support for anything to sink through it.
pub type Movement {
  weight: Table<i8> = [-1; max_materials],
  support: Table<i8> = [max_materials; max_materials],
  fluid: Table<u8> = [0; max_materials],
  drag: Table<u8> = [0; max_materials],
  friction: Table<u8> = [0; max_materials],
}

pub fn Movement.new(materials: Materials) -> Movement {
  var tables = Movement {}
  for material, definition in materials.definitions {
    if definition.state is :solid { continue }
    rank = i8(materials.definitions.count(other => other.density < definition.density))
    tables.weight[material] = rank
    tables.support[material] = rank
    tables.fluid[material] = if definition.state is :fluid { 0xff } else { 0 }
    tables.drag[material] = definition.drag
    tables.friction[material] = definition.friction
  }

  tables
}

// The swaps that a block will make if the dice allow. A slide is named for the cell that goes down.
data Swaps {
  left_falls: Bool,
  right_falls: Bool,
  left_slides: Bool,
  right_slides: Bool,
  top_flows: Bool,
  bottom_flows: Bool,
}

// Falling comes before sliding, and sliding before flowing, so no cell is in two swaps.
inline fn Movement.swaps(self, block: Block) -> Swaps {
  Block { top_left, top_right, bottom_left, bottom_right } = block
  left_falls = @sinks(top_left, bottom_left)
  right_falls = @sinks(top_right, bottom_right)
  falls = left_falls | right_falls

  // A slide needs a fluid beside it, or it would leak through a diagonal wall.
  left_slides = @sinks(top_left, bottom_right) & @either_is_fluid(top_right, bottom_left)
  right_slides = @sinks(top_right, bottom_left) & @either_is_fluid(top_left, bottom_right)
  sinks = falls | left_slides | right_slides

  top_flows = @both_are_fluid(top_left, top_right) & (@weight[top_left] != @weight[top_right])
  bottom_flows =
    @both_are_fluid(bottom_left, bottom_right) & (@support[bottom_left] != @support[bottom_right])

  Swaps {
    left_falls,
    right_falls,
    left_slides: left_slides & (not falls),
    right_slides: right_slides & (not falls),
    top_flows: top_flows & (not sinks),
    bottom_flows: bottom_flows & (not sinks),
  }
}

inline fn Movement.sinks(self, upper: Material, lower: Material) -> Bool {
  (@weight[upper] > @support[lower]) & @either_is_fluid(upper, lower)
}

inline fn Movement.either_is_fluid(self, first: Material, second: Material) -> Bool {
  (@fluid[first] | @fluid[second]) != 0
}

inline fn Movement.both_are_fluid(self, first: Material, second: Material) -> Bool {
  (@fluid[first] & @fluid[second]) != 0
}

// Whether some roll of the dice would move a cell.
pub inline fn Movement.can_move(self, block: Block) -> Bool {
  swaps = @swaps(block)
  swaps.left_falls | swaps.right_falls | swaps.left_slides | swaps.right_slides | swaps.top_flows
    | swaps.bottom_flows
}

pub inline fn Movement.moved(self, block: Block, first_roll: u8, second_roll: u8) -> Block {
  // Moving never creates or destroys material.
  claim every material: Material { result.count(material) == block.count(material) }

  // It's safe to leave a block asleep, whatever the dice would have been.
  claim @can_move(block) or result == block

  Block { top_left, top_right, bottom_left, bottom_right } = block
  swaps = @swaps(block)
  left = swaps.left_falls & (first_roll >= @drag[bottom_left])
  right = swaps.right_falls & (second_roll >= @drag[bottom_right])
  down_right = swaps.left_slides & (first_roll >= max(@friction[top_left], @drag[bottom_right]))
  down_left = swaps.right_slides & (second_roll >= max(@friction[top_right], @drag[bottom_left]))
  top = swaps.top_flows & (first_roll >= max(@friction[top_left], @friction[top_right]))
  bottom =
    swaps.bottom_flows & (second_roll >= max(@friction[bottom_left], @friction[bottom_right]))

  var next = block
  swap_if(left, edit next.top_left, edit next.bottom_left)
  swap_if(right, edit next.top_right, edit next.bottom_right)
  swap_if(down_right, edit next.top_left, edit next.bottom_right)
  swap_if(down_left, edit next.top_right, edit next.bottom_left)
  swap_if(top, edit next.top_left, edit next.top_right)
  swap_if(bottom, edit next.bottom_left, edit next.bottom_right)
  next
}
