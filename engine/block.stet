// The two-by-two block, which is all that a rule ever sees of the world.

import ./pairs { Pair, left_of, mirrored, right_of }
import ./rules { Quad }

pub data Block { top: Pair, bottom: Pair }

// Each corner in the low half of a byte, which is all that a table looks at. They're the top left,
// the top right, the bottom left and the bottom right.
pub inline fn Block.corners(self) -> (u8, u8, u8, u8) {
  (@top, mirrored(@top), @bottom, mirrored(@bottom))
}

// Its cells, the right way round.
pub spec fn Block.quad(self, is_mirrored: Bool) -> Quad {
  held = Quad.of(left_of(@top), right_of(@top), left_of(@bottom), right_of(@bottom))
  if is_mirrored { held.mirrored() } else { held }
}

// A table finds each corner's own entry.
pub proof fn corners_are_cells(block: Block) {
  claim block.corners().0 % 16 == block.quad(false).top_left
  claim block.corners().1 % 16 == block.quad(false).top_right
  claim block.corners().2 % 16 == block.quad(false).bottom_left
  claim block.corners().3 % 16 == block.quad(false).bottom_right
}
