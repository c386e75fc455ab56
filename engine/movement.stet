// How the cells of a block trade places.
//
// This is written for one block, and the compiler runs it on a vector of them. That's why it uses
// `&` and `|` on Bools, and never skips any work.

part proofs/movement

import ./block { Block, corners_are_cells }
import ./materials { Definition, Material, Materials, max_materials }
import ./pairs { joined, left_of, right_of }
import ./rules { Quad, Rolls }
import ./table { Entries, Table }

// One addition compares two densities, and checks the states too. A material has a byte for when
// it's the upper cell, and one for when it's the lower. Their low halves are a lightness and a
// support, which add up to 16 or more unless the upper cell is denser. Above those come the flags.
const rank_bits: u8 = 0x0f
const too_light: u8 = 0x10
const powder: u8 = 0x20

// The flags of two powders also add up to this.
const solid: u8 = 0x40

// A solid has this byte in both tables, as does a number that hasn't been given out.
const solid_byte: u8 = solid | rank_bits

pub type Movement {
  pub readonly materials: ProofOnly<Materials>,
  upper: Table,
  lower: Table,
  drag: Table,
  friction: Table,
}
  claim every cell: Material {
    @upper.entries[cell] == upper_byte(@materials, cell)
      and @lower.entries[cell] == lower_byte(@materials, cell)
      and @drag.entries[cell] == rules.drag(@materials, cell)
      and @friction.entries[cell] == rules.friction(@materials, cell)
  }

// How many of the materials that move are lighter than this.
spec fn lighter_than(definitions: [Definition], density: Int) -> Int {
  definitions.count(other => other.state is not :solid and other.density < density)
}

spec fn rank_of(all: Materials, cell: Material) -> Int {
  lighter_than(all.definitions, rules.density(all, cell))
}

spec fn upper_byte(all: Materials, cell: Material) -> Int {
  match rules.state(all, cell) {
    :solid => solid_byte
    :powder => powder + 15 - rank_of(all, cell)
    :fluid => 15 - rank_of(all, cell)
  }
}

spec fn lower_byte(all: Materials, cell: Material) -> Int {
  match rules.state(all, cell) {
    :solid => solid_byte
    :powder => powder + rank_of(all, cell) + 1
    :fluid => rank_of(all, cell) + 1
  }
}

pub fn Movement.new(materials: Materials) -> Movement {
  claim identical(result.materials, materials)

  var upper: Entries = [solid_byte; max_materials], lower = copy upper
  var drag: Entries = [0; max_materials], friction = copy drag
  for material, definition in materials.definitions {
    invariant every cell: Material {
      if cell < material {
        upper[cell] == upper_byte(materials, cell)
          and lower[cell] == lower_byte(materials, cell)
          and drag[cell] == rules.drag(materials, cell)
          and friction[cell] == rules.friction(materials, cell)
      } else {
        upper[cell] == solid_byte
          and lower[cell] == solid_byte
          and drag[cell] == 0
          and friction[cell] == 0
      }
    }

    if definition.state is :solid { continue }

    // Wall is left out, so the rank is at most 14.
    rank = u8(
      materials.definitions.count(
        other => other.state is not :solid and other.density < definition.density
      )
    )

    flags = if definition.state is :powder { powder } else { 0 }
    upper[material] = flags | (15 - rank)
    lower[material] = flags | (rank + 1)
    drag[material] = definition.drag
    friction[material] = definition.friction
  }

  Movement {
    materials: proof_only(materials),
    upper: Table.of(upper),
    lower: Table.of(lower),
    drag: Table.of(drag),
    friction: Table.of(friction),
  }
}

// The swaps that are open to a block. A slide is named for the cell that goes down.
data Swaps {
  left_falls: Bool,
  right_falls: Bool,
  left_slides: Bool,
  right_slides: Bool,
  top_flows: Bool,
  bottom_flows: Bool,
  both_flow: Bool,
  either_flows: Bool,
}

inline fn Movement.swaps(self, block: Block) -> Swaps {
  spec quad = block.quad(false)

  claim result.left_falls == rules.sinks(@materials, quad.top_left, quad.bottom_left)
  claim result.right_falls == rules.sinks(@materials, quad.top_right, quad.bottom_right)
  claim result.left_slides == rules.slides(@materials, quad)
  claim result.right_slides == rules.slides(@materials, quad.mirrored())
  claim result.top_flows == rules.flows(@materials, quad.top_left, quad.top_right)
  claim result.bottom_flows == rules.flows(@materials, quad.bottom_left, quad.bottom_right)
  claim result.both_flow == (result.top_flows and result.bottom_flows)
  claim result.either_flows == (result.top_flows or result.bottom_flows)

  proof corners_are_cells(block)
  proof @bytes_compare(quad.top_left, quad.bottom_left)
  proof @bytes_compare(quad.top_right, quad.bottom_right)
  proof @bytes_compare(quad.top_left, quad.bottom_right)
  proof @bytes_compare(quad.top_right, quad.bottom_left)
  proof @bytes_compare(quad.top_left, quad.top_right)
  proof @bytes_compare(quad.bottom_left, quad.bottom_right)

  (a, b, c, d) = block.corners()
  (top_left, top_right) = (@upper.at(a), @upper.at(b))
  (bottom_left, bottom_right) = (@lower.at(c), @lower.at(d))
  left_falls = sinks(top_left +% bottom_left)
  right_falls = sinks(top_right +% bottom_right)
  (top, bottom) = (stiffness(top_left, top_right), stiffness(bottom_left, bottom_right))
  proof either_stops(top_left +% bottom_right, top_right & bottom_left)
  proof either_stops(top_right +% bottom_left, top_left & bottom_right)

  // Nothing slides between two solids, or it would leak through a diagonal wall.
  Swaps {
    left_falls,
    right_falls,
    left_slides: (not left_falls) & sinks((top_left +% bottom_right) | (top_right & bottom_left)),
    right_slides: (not right_falls) & sinks((top_right +% bottom_left) | (top_left & bottom_right)),
    top_flows: top < rank_bits,
    bottom_flows: bottom < rank_bits,
    both_flow: max(top, bottom) < rank_bits,
    either_flows: min(top, bottom) < rank_bits,
  }
}

inline fn sinks(sum: u8) -> Bool { (sum & (too_light | solid)) == 0 }

// This is less than rank_bits if neither cell has a flag and their ranks differ, so they can flow.
inline fn stiffness(left: u8, right: u8) -> u8 {
  ((left | right) & ~rank_bits) | (~(left ^ right) & rank_bits)
}

// Whether some roll of the dice would move a cell.
pub inline fn Movement.can_move(self, block: Block) -> Bool {
  claim result == rules.can_move(@materials, block.quad(false))
  claim result == rules.can_move(@materials, block.quad(true))

  swaps = @swaps(block)
  (swaps.left_falls | swaps.right_falls)
    | (swaps.left_slides | swaps.right_slides)
    | swaps.either_flows
}

// The rules are the same for a block that's held mirrored, once its dice have changed sides.
pub inline fn Movement.moved(self, block: Block, rolls: Rolls, is_mirrored: Bool = false) -> Block {
  // It's safe to leave a block asleep, whatever the dice would have been.
  claim @can_move(block) or result == block

  // The tables give just what the game's definitions call for. rules.moved claims that this never
  // creates or destroys material.
  claim result.quad(is_mirrored) == rules.moved(@materials, block.quad(is_mirrored), rolls)

  proof corners_are_cells(block)
  (top_left, top_right, bottom_left, bottom_right) = block.corners()
  swaps = @swaps(block)
  falls = swaps.left_falls | swaps.right_falls
  slides = swaps.left_slides | swaps.right_slides
  top_friction = max(@friction.at(top_left), @friction.at(top_right))
  bottom_friction = max(@friction.at(bottom_left), @friction.at(bottom_right))

  // A stack of fluid usually moves sideways as one, instead of toppling. Without this, only the
  // topmost layer would flow, and water would heap up like sand.
  surges =
    slides & (not falls) & swaps.both_flow & (rolls.surge >= max(top_friction, bottom_friction))

  // A slide may take the place that another cell was about to fall into. So gaps rise diagonally
  // into a mass, and a cliff collapses from within instead of peeling a grain at a time.
  (left_roll, right_roll) = if is_mirrored {
    (rolls.second, rolls.first)
  } else {
    (rolls.first, rolls.second)
  }

  down_right = swaps.left_slides & (left_roll >= @slide_hold(top_left, bottom_right))
  down_left = swaps.right_slides & (right_roll >= @slide_hold(top_right, bottom_left))
  left = swaps.left_falls & (not down_left) & (left_roll >= @drag.at(bottom_left))
  right = swaps.right_falls & (not down_right) & (right_roll >= @drag.at(bottom_right))

  is_supported = not (falls | slides)
  top = surges | (swaps.top_flows & is_supported & (rolls.first >= top_friction))
  bottom = surges | (swaps.bottom_flows & is_supported & (rolls.second >= bottom_friction))

  made(block, Moves { left, right, down_right, down_left, top, bottom })
}

// The swaps that the dice chose.
data Moves { left: Bool, right: Bool, down_right: Bool, down_left: Bool, top: Bool, bottom: Bool }

// Where each cell comes from.
spec fn Moves.applied(self, quad: Quad) -> Quad {
  Quad { top_left: a, top_right: b, bottom_left: c, bottom_right: d } = quad
  Quad.of(
    pick(@top, b, pick(@down_right, d, pick(@left, c, a))),
    pick(@top, a, pick(@down_left, c, pick(@right, d, b))),
    pick(@bottom, d, pick(@down_left, b, pick(@left, a, c))),
    pick(@bottom, c, pick(@down_right, a, pick(@right, b, d))),
  )
}

inline fn made(block: Block, moves: Moves) -> Block {
  claim result.quad(false) == moves.applied(block.quad(false))
  claim moves.left
    or moves.right
    or moves.down_right
    or moves.down_left
    or moves.top
    or moves.bottom
    or result == block

  (top_left, top_right, bottom_left, bottom_right) = block.corners()
  Moves { left, right, down_right, down_left, top, bottom } = moves

  // A pair's left cell comes from a corner's byte, and its right cell from the byte of the corner
  // beside that.
  next_top = joined(
    pick(down_right, bottom_right, pick(left, bottom_left, top_left)),
    pick(down_left, bottom_right, pick(right, bottom_left, top_left)),
  )

  next_bottom = joined(
    pick(down_left, top_right, pick(left, top_left, bottom_left)),
    pick(down_right, top_right, pick(right, top_left, bottom_left)),
  )

  next = Block {
    top: pick(top, top_right, next_top),
    bottom: pick(bottom, bottom_right, next_bottom),
  }

  // This is where each cell came from.
  spec a = left_of(block.top)
  spec b = right_of(block.top)
  spec c = left_of(block.bottom)
  spec d = right_of(block.bottom)

  // These are the top row's two cells.
  prove left_of(next.top) == pick(top, b, pick(down_right, d, pick(left, c, a))) by bits
  prove right_of(next.top) == pick(top, a, pick(down_left, c, pick(right, d, b))) by bits

  // These are the bottom row's.
  prove left_of(next.bottom) == pick(bottom, d, pick(down_left, b, pick(left, a, c))) by bits
  prove right_of(next.bottom) == pick(bottom, c, pick(down_right, a, pick(right, b, d))) by bits
  next
}

inline fn pick(condition: Bool, then: u8, otherwise: u8) -> u8 {
  if condition { then } else { otherwise }
}

// The lowest roll with which one cell slides into another.
inline fn Movement.slide_hold(self, upper: u8, lower: u8) -> u8 {
  max(@friction.at(upper), max(@friction.at(lower), @drag.at(lower)))
}
