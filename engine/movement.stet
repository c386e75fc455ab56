// How the cells of a block trade places.
//
// This is written for one block, and the compiler runs it on a vector of them. That's why it uses
// `&` and `|` on Bools, and never skips any work.

import ./block { Block }
import ./materials { Material, Materials, max_materials }
import ./pairs { joined, left_of, right_of }
import ./table { Entries, Table }

// One addition compares two densities, and checks the states too. A material has a byte for when
// it's the upper cell, and one for when it's the lower. Their low halves are a lightness and a
// support, which add up to 16 or more unless the upper cell is denser. Above those come the flags.
const rank_bits: u8 = 0x0f
const too_light: u8 = 0x10
const powder: u8 = 0x20

// The flags of two powders also add up to this.
const solid: u8 = 0x40

pub type Movement { upper: Table, lower: Table, drag: Table, friction: Table }

pub fn Movement.new(materials: Materials) -> Movement {
  var upper: Entries = [solid | rank_bits; max_materials], lower = copy upper
  var drag: Entries = [0; max_materials], friction = copy drag
  for material, definition in materials.definitions {
    if definition.state is :solid { continue }

    // Wall is left out, so the rank is at most 14.
    rank = u8(
      materials.definitions.count(
        other => other.state is not :solid and other.density < definition.density
      )
    )

    flags = if definition.state is :powder { powder } else { 0 }
    upper[material] = flags | (15 - rank)
    lower[material] = flags | (rank + 1)
    drag[material] = definition.drag
    friction[material] = definition.friction
  }

  Movement {
    upper: Table.of(upper),
    lower: Table.of(lower),
    drag: Table.of(drag),
    friction: Table.of(friction),
  }
}

// The swaps that are open to a block. A slide is named for the cell that goes down.
data Swaps {
  left_falls: Bool,
  right_falls: Bool,
  left_slides: Bool,
  right_slides: Bool,
  top_flows: Bool,
  bottom_flows: Bool,
  both_flow: Bool,
  either_flows: Bool,
}

inline fn Movement.swaps(self, block: Block) -> Swaps {
  (a, b, c, d) = block.corners()
  (top_left, top_right) = (@upper.at(a), @upper.at(b))
  (bottom_left, bottom_right) = (@lower.at(c), @lower.at(d))
  left_falls = sinks(top_left +% bottom_left)
  right_falls = sinks(top_right +% bottom_right)
  (top, bottom) = (stiffness(top_left, top_right), stiffness(bottom_left, bottom_right))

  // Nothing slides between two solids, or it would leak through a diagonal wall.
  Swaps {
    left_falls,
    right_falls,
    left_slides: (not left_falls) & sinks((top_left +% bottom_right) | (top_right & bottom_left)),
    right_slides: (not right_falls) & sinks((top_right +% bottom_left) | (top_left & bottom_right)),
    top_flows: top < rank_bits,
    bottom_flows: bottom < rank_bits,
    both_flow: max(top, bottom) < rank_bits,
    either_flows: min(top, bottom) < rank_bits,
  }
}

inline fn sinks(sum: u8) -> Bool { (sum & (too_light | solid)) == 0 }

// This is less than rank_bits if neither cell has a flag and their ranks differ, so they can flow.
inline fn stiffness(left: u8, right: u8) -> u8 {
  ((left | right) & ~rank_bits) | (~(left ^ right) & rank_bits)
}

// Whether some roll of the dice would move a cell.
pub inline fn Movement.can_move(self, block: Block) -> Bool {
  swaps = @swaps(block)
  (swaps.left_falls | swaps.right_falls)
    | (swaps.left_slides | swaps.right_slides)
    | swaps.either_flows
}

// A block's dice. The first is for the top left cell, and the second for the top right cell or the
// bottom row.
pub data Rolls { first: u8, second: u8, surge: u8 }

// The rules are the same for a block that's held mirrored, once its dice have changed sides.
pub inline fn Movement.moved(self, block: Block, rolls: Rolls, is_mirrored: Bool = false) -> Block {
  // Moving never creates or destroys material.
  claim every material: Material { result.count(material) == block.count(material) }

  // It's safe to leave a block asleep, whatever the dice would have been.
  claim @can_move(block) or result == block

  (top_left, top_right, bottom_left, bottom_right) = block.corners()
  swaps = @swaps(block)
  falls = swaps.left_falls | swaps.right_falls
  slides = swaps.left_slides | swaps.right_slides
  top_friction = max(@friction.at(top_left), @friction.at(top_right))
  bottom_friction = max(@friction.at(bottom_left), @friction.at(bottom_right))

  // A stack of fluid usually moves sideways as one, instead of toppling. Without this, only the
  // topmost layer would flow, and water would heap up like sand.
  surges =
    slides & (not falls) & swaps.both_flow & (rolls.surge >= max(top_friction, bottom_friction))

  // A slide may take the place that another cell was about to fall into. So gaps rise diagonally
  // into a mass, and a cliff collapses from within instead of peeling a grain at a time.
  (left_roll, right_roll) = if is_mirrored {
    (rolls.second, rolls.first)
  } else {
    (rolls.first, rolls.second)
  }

  down_right = swaps.left_slides & (left_roll >= @slide_hold(top_left, bottom_right))
  down_left = swaps.right_slides & (right_roll >= @slide_hold(top_right, bottom_left))
  left = swaps.left_falls & (not down_left) & (left_roll >= @drag.at(bottom_left))
  right = swaps.right_falls & (not down_right) & (right_roll >= @drag.at(bottom_right))

  is_supported = not (falls | slides)
  top = surges | (swaps.top_flows & is_supported & (rolls.first >= top_friction))
  bottom = surges | (swaps.bottom_flows & is_supported & (rolls.second >= bottom_friction))

  made(block, Moves { left, right, down_right, down_left, top, bottom })
}

// The swaps that the dice chose.
data Moves { left: Bool, right: Bool, down_right: Bool, down_left: Bool, top: Bool, bottom: Bool }

// Whether no cell is in two swaps. If both rows flow, they override the rest.
spec fn Moves.are_apart(self) -> Bool {
  falls = @left or @right
  slides = @down_right or @down_left
  (@top and @bottom) or not ((falls and slides) or ((falls or slides) and (@top or @bottom)))
}

inline fn made(block: Block, moves: Moves) -> Block {
  claim if moves.are_apart() {
    every material: Material { result.count(material) == block.count(material) }
  }

  claim moves.left
    or moves.right
    or moves.down_right
    or moves.down_left
    or moves.top
    or moves.bottom
    or result == block

  (top_left, top_right, bottom_left, bottom_right) = block.corners()
  Moves { left, right, down_right, down_left, top, bottom } = moves

  // A pair's left cell comes from a corner's byte, and its right cell from the byte of the corner
  // beside that.
  next_top = joined(
    pick(down_right, bottom_right, pick(left, bottom_left, top_left)),
    pick(down_left, bottom_right, pick(right, bottom_left, top_left)),
  )

  next_bottom = joined(
    pick(down_left, top_right, pick(left, top_left, bottom_left)),
    pick(down_right, top_right, pick(right, top_left, bottom_left)),
  )

  next = Block {
    top: pick(top, top_right, next_top),
    bottom: pick(bottom, bottom_right, next_bottom),
  }

  // This is where each cell came from.
  spec a = left_of(block.top)
  spec b = right_of(block.top)
  spec c = left_of(block.bottom)
  spec d = right_of(block.bottom)
  prove left_of(next.top) == pick(top, b, pick(down_right, d, pick(left, c, a))) by bits
  prove right_of(next.top) == pick(top, a, pick(down_left, c, pick(right, d, b))) by bits
  prove left_of(next.bottom) == pick(bottom, d, pick(down_left, b, pick(left, a, c))) by bits
  prove right_of(next.bottom) == pick(bottom, c, pick(down_right, a, pick(right, b, d))) by bits
  next
}

inline fn pick(condition: Bool, then: u8, otherwise: u8) -> u8 {
  if condition { then } else { otherwise }
}

// The lowest roll with which one cell slides into another.
inline fn Movement.slide_hold(self, upper: u8, lower: u8) -> u8 {
  max(@friction.at(upper), max(@friction.at(lower), @drag.at(lower)))
}
