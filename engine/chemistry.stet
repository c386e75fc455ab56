// How the cells of a strip react and decay.
//
// Each table holds a change, which is the bits to flip in a cell. So a 0 means that nothing
// happens. The change is made if the roll is at most the entry in the matching table of limits.

import ./block { Block, Table, swap_if }
import ./dice { StripDice, strip_blocks }
import ./materials { Material, Materials, max_materials }
import ./strip { Row, Strip }

// One material's reactions, looked up by its partner. The low half of a change is for the material
// itself, and the high half is for the partner.
type Reactant { material: Material, change: Table<u8>, limit: Table<u8> }

pub type Chemistry {
  reactants: List<Reactant> = [],
  // The set of materials that each one reacts with. Its 16 bits are split over two tables.
  low_partners: Table<u8> = [0; max_materials],
  high_partners: Table<u8> = [0; max_materials],
  decay_change: Table<Material> = [0; max_materials],
  decay_limit: Table<u8> = [0; max_materials],
}

// Each material's bit in a set of partners.
const low_bit: Table<u8> = [1, 2, 4, 8, 16, 32, 64, 128, 0, 0, 0, 0, 0, 0, 0, 0]
const high_bit: Table<u8> = [0, 0, 0, 0, 0, 0, 0, 0, 1, 2, 4, 8, 16, 32, 64, 128]

pub fn Chemistry.new(materials: Materials) -> Chemistry {
  var tables = Chemistry {}
  for reaction in materials.reactions {
    (first, second) = reaction.of
    limit = u8(reaction.chance - 1)

    // If a material reacts with itself, both calls set one entry, and the order as given wins.
    tables.add((second, first), (reaction.into.1, reaction.into.0), limit)
    tables.add((first, second), reaction.into, limit)
  }

  for decay in materials.decays {
    tables.decay_change[decay.of] = decay.of ^ decay.into
    tables.decay_limit[decay.of] = u8(decay.chance - 1)
  }

  tables
}

fn Chemistry.add(edit self, of: (Material, Material), into: (Material, Material), limit: u8) {
  (material, partner) = of
  @low_partners[material] |= low_bit[partner]
  @high_partners[material] |= high_bit[partner]
  at = @reactants.find_where(reactant => reactant.material == material) else {
    @reactants.push(Reactant { material, change: [0; max_materials], limit: [0; max_materials] })
    @reactants.size - 1
  }

  @reactants[at].change[partner] = (material ^ into.0) | ((partner ^ into.1) << 4)
  @reactants[at].limit[partner] = limit
}

// A bit for each block in which some roll of the dice would change a cell. Most strips have none,
// and skip the rest of this file.
pub inline fn Chemistry.reactive_lanes(self, strip: Strip) -> u64 {
  var lanes: u64 = 0
  for lane in 0..strip_blocks {
    lanes |= if @can_change(strip.block(lane)) { u64(1) << lane } else { 0 }
  }

  lanes
}

inline fn Chemistry.can_change(self, block: Block) -> Bool {
  Block { top_left, top_right, bottom_left, bottom_right } = block

  // Each cell of one diagonal touches both cells of the other.
  low = (@low_partners[top_left] | @low_partners[bottom_right])
    & (low_bit[top_right] | low_bit[bottom_left])
  high = (@high_partners[top_left] | @high_partners[bottom_right])
    & (high_bit[top_right] | high_bit[bottom_left])
  decays = @decay_change[top_left]
    | @decay_change[top_right]
    | @decay_change[bottom_left]
    | @decay_change[bottom_right]

  (low | high | decays) != 0
}

// Each block pairs its cells along its rows or its columns, and each pair may react. Then any cell
// that's still the same may decay.
pub inline fn Chemistry.react(self, edit strip: Strip, rolls: StripDice) {
  // These are the partners of the top left and the bottom right cells.
  var first = copy strip.top_right, second = copy strip.bottom_left
  for lane in 0..strip_blocks {
    swap_if(rolls.roll(:pairing, lane) >= 128, edit first[lane], edit second[lane])
  }

  var first_change = [u8(0); strip_blocks], first_limit = [u8(0); strip_blocks]
  var second_change = [u8(0); strip_blocks], second_limit = [u8(0); strip_blocks]
  for reactant in @reactants {
    reactant.look_up(strip.top_left, first, edit first_change, edit first_limit)
    reactant.look_up(strip.bottom_right, second, edit second_change, edit second_limit)
  }

  for lane in 0..strip_blocks {
    one = if rolls.roll(:first_reaction, lane) <= first_limit[lane] {
      first_change[lane]
    } else {
      0
    }

    other = if rolls.roll(:second_reaction, lane) <= second_limit[lane] {
      second_change[lane]
    } else {
      0
    }

    var top_right: Material = one >> 4, bottom_left: Material = other >> 4
    swap_if(rolls.roll(:pairing, lane) >= 128, edit top_right, edit bottom_left)

    was = strip.block(lane)
    strip.set_block(lane, Block {
      top_left: @changed(was.top_left, one & 15, rolls.roll(:top_left_decay, lane)),
      top_right: @changed(was.top_right, top_right, rolls.roll(:top_right_decay, lane)),
      bottom_left: @changed(was.bottom_left, bottom_left, rolls.roll(:bottom_left_decay, lane)),
      bottom_right: @changed(was.bottom_right, other & 15, rolls.roll(:bottom_right_decay, lane)),
    })
  }
}

// Fills in the lanes whose cell is this reactant.
inline fn Reactant.look_up(
  self,
  cells: Row,
  partners: Row,
  edit changes: [u8; strip_blocks],
  edit limits: [u8; strip_blocks],
) {
  for lane in 0..strip_blocks {
    mask: u8 = if cells[lane] == @material { 0xff } else { 0 }
    changes[lane] |= @change[partners[lane]] & mask
    limits[lane] |= @limit[partners[lane]] & mask
  }
}

inline fn Chemistry.changed(self, cell: Material, reaction: Material, decay_roll: u8) -> Material {
  decays = (reaction == 0) & (decay_roll <= @decay_limit[cell])
  cell ^ (reaction | if decays { @decay_change[cell] } else { 0 })
}
