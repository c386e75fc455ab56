// The two-by-two block, which is all that a rule ever sees of the world.

import ./materials { Material, max_materials }

pub data Block {
  top_left: Material,
  top_right: Material,
  bottom_left: Material,
  bottom_right: Material,
}

// An entry for each material. In vector code, one shuffle looks up a whole row of cells.
pub type Table<T> = [T; max_materials]

pub spec fn Block.count(self, material: Material) -> Int {
  Int(@top_left == material)
    + Int(@top_right == material)
    + Int(@bottom_left == material)
    + Int(@bottom_right == material)
}

// A swap with no branch, which vector code can make in just some of its lanes.
pub inline fn swap_if(condition: Bool, edit first: Material, edit second: Material) {
  (first, second) = (if condition { second } else { first }, if condition { first } else { second })
}
