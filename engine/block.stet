// The two-by-two block, which is all that a rule ever sees of the world.

import ./materials { Material }
import ./pairs { Pair, left_of, mirrored, right_of }

pub data Block { top: Pair, bottom: Pair }

// Each corner in the low half of a byte, which is all that a table looks at. They're the top left,
// the top right, the bottom left and the bottom right.
pub inline fn Block.corners(self) -> (u8, u8, u8, u8) {
  (@top, mirrored(@top), @bottom, mirrored(@bottom))
}

pub spec fn Block.count(self, material: Material) -> Int {
  Int(left_of(@top) == material)
    + Int(right_of(@top) == material)
    + Int(left_of(@bottom) == material)
    + Int(right_of(@bottom) == material)
}
