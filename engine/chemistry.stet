// How the cells of two spans react and decay.
//
// Each table holds a change, which is the bits to flip in a cell. So a 0 means that nothing
// happens. The change is made if the roll is at most the entry in the matching table of limits.

import masks { bitmask_x64 }
import ./block { Block }
import ./dice { Die, strip_blocks }
import ./materials { Material, Materials, Reaction, max_materials }
import ./pairs { Pair, joined, left_of, mirrored, right_of }
import ./spans { Row, Spans }
import ./table { Entries, Table, high_bit, low_bit }

// One material's reactions, looked up by its partner. The low half of a change is for the material
// itself, and the high half is for the partner.
type Reactant { material: Material, change: Table, limit: Table }

// These are a material's flags. Most spans have neither, and skip the rest of this file.
const decays: u8 = 1

// One of the two materials in each reaction has this flag.
const may_react: u8 = 2

pub type Chemistry {
  flags: Table,
  reactants: List<Reactant>,
  // The set of materials that each one reacts with. Its 16 bits are split over two tables.
  low_partners: Table,
  high_partners: Table,
  // The change for a pair's left cell, and for its right one.
  left_decay: Table,
  right_decay: Table,
  decay_limit: Table,
}

const zeros: Entries = [0; max_materials]

pub fn Chemistry.new(materials: Materials) -> Chemistry {
  var flags = zeros, left_decay = zeros, right_decay = zeros, decay_limit = zeros
  for decay in materials.decays {
    flags[decay.of] = decays
    left_decay[decay.of] = decay.of ^ decay.into
    right_decay[decay.of] = mirrored(decay.of ^ decay.into)
    decay_limit[decay.of] = u8(decay.chance - 1)
  }

  var changes = [zeros; max_materials], limits = [zeros; max_materials]
  var low_partners = zeros, high_partners = zeros
  for Reaction { of, into, chance } in materials.reactions {
    flags[rarer(of.0, of.1, flags)] |= may_react

    // If a material reacts with itself, both ways set one entry, and the order as given wins.
    for ((material, partner), made) in [((of.1, of.0), (into.1, into.0)), (of, into)] {
      changes[material][partner] = pairs.of(material ^ made.0, partner ^ made.1)
      limits[material][partner] = u8(chance - 1)
      low_partners[material] |= low_bit.entries[partner]
      high_partners[material] |= high_bit.entries[partner]
    }
  }

  var reactants = List<Reactant>()
  for material, change in changes {
    if change == zeros { continue }
    limit = Table.of(limits[material])
    reactants.push(Reactant { material: u8(material), change: Table.of(change), limit })
  }

  Chemistry {
    flags: Table.of(flags),
    reactants,
    low_partners: Table.of(low_partners),
    high_partners: Table.of(high_partners),
    left_decay: Table.of(left_decay),
    right_decay: Table.of(right_decay),
    decay_limit: Table.of(decay_limit),
  }
}

// A guess at which of two materials fewer spans will have, which only affects speed. What decays
// doesn't last, and games define their ground and their water first.
fn rarer(first: Material, second: Material, flags: Entries) -> Material {
  if (flags[first] & decays, first) > (flags[second] & decays, second) { first } else { second }
}

// For each block, the flags of its cells. If all are 0, there's no need to call react.
pub inline fn Chemistry.flags_in(self, spans: Spans) -> Row {
  var flags: Row = [0; strip_blocks]
  for lane in 0..strip_blocks {
    (a, b, c, d) = spans.block(lane).corners()
    flags[lane] = @flags.at(a) | @flags.at(b) | @flags.at(c) | @flags.at(d)
  }

  flags
}

// Each block pairs its cells along its rows or its columns, and each pair may react. Then any cell
// that's still the same may decay. Returns a bit for each block that some roll would have changed.
pub inline fn Chemistry.react(self, edit spans: Spans, flags: Row, rolls: fn(Die) -> Row) -> u64 {
  var restless = bitmask_x64(lane => (flags[lane] & decays) != 0)
  var change = @decay(spans, rolls)
  if bitmask_x64(lane => (flags[lane] & may_react) != 0) != 0 {
    reactive = bitmask_x64(lane => @has_reaction(spans.block(lane)))
    if reactive != 0 { @put_reactions(spans, rolls, edit change) }
    restless |= reactive
  }

  for lane in 0..strip_blocks {
    spans.top[lane] ^= change.top[lane]
    spans.bottom[lane] ^= change.bottom[lane]
  }

  restless
}

// The changes that decay makes.
inline fn Chemistry.decay(self, spans: Spans, rolls: fn(Die) -> Row) -> Spans {
  var change = Spans {}
  (top_left_decay, top_right_decay) = (rolls(:top_left_decay), rolls(:top_right_decay))
  (bottom_left_decay, bottom_right_decay) = (rolls(:bottom_left_decay), rolls(:bottom_right_decay))
  for lane in 0..strip_blocks {
    change.set_block(lane, Block {
      top: @pair_decay(spans.top[lane], top_left_decay[lane], top_right_decay[lane]),
      bottom: @pair_decay(spans.bottom[lane], bottom_left_decay[lane], bottom_right_decay[lane]),
    })
  }

  change
}

inline fn Chemistry.pair_decay(self, pair: Pair, left_roll: u8, right_roll: u8) -> Pair {
  (left, right) = (pair, mirrored(pair))
  when(left_roll <= @decay_limit.at(left), @left_decay.at(left))
    | when(right_roll <= @decay_limit.at(right), @right_decay.at(right))
}

inline fn when(happens: Bool, change: u8) -> u8 {
  if happens { change } else { 0 }
}

// Each cell of one diagonal touches both cells of the other.
inline fn Chemistry.has_reaction(self, block: Block) -> Bool {
  (a, b, c, d) = block.corners()
  low = (@low_partners.at(a) | @low_partners.at(d)) & (low_bit.at(b) | low_bit.at(c))
  high = (@high_partners.at(a) | @high_partners.at(d)) & (high_bit.at(b) | high_bit.at(c))
  (low | high) != 0
}

// Puts the changes that reactions make in place of those that decay would have made.
inline fn Chemistry.put_reactions(self, spans: Spans, rolls: fn(Die) -> Row, edit change: Spans) {
  // The top left cell is the first, and the bottom right one is the second.
  var first = Trial {}, second = Trial {}
  pairing = rolls(:pairing)
  for lane in 0..strip_blocks {
    (a, b, c, d) = spans.block(lane).corners()
    by_rows = pairing[lane] < 128
    (first.cell[lane], first.partner[lane]) = (left_of(a), if by_rows { b } else { c })
    (second.cell[lane], second.partner[lane]) = (left_of(d), if by_rows { c } else { b })
  }

  for reactant in @reactants {
    reactant.look_up(edit first)
    reactant.look_up(edit second)
  }

  (first_reaction, second_reaction) = (rolls(:first_reaction), rolls(:second_reaction))
  for lane in 0..strip_blocks {
    one = when(first_reaction[lane] <= first.limit[lane], first.change[lane])
    other = when(second_reaction[lane] <= second.limit[lane], second.change[lane])
    by_rows = pairing[lane] < 128
    top = if by_rows { one } else { joined(one, other) }
    bottom = mirrored(if by_rows { other } else { joined(other, one) })
    change.set_block(lane, Block {
      top: overriding(top, change.top[lane]),
      bottom: overriding(bottom, change.bottom[lane]),
    })
  }
}

// A row of cells with their partners, and what's been found for them.
data Trial {
  cell: Row = [0; strip_blocks],
  partner: Row = [0; strip_blocks],
  change: Row = [0; strip_blocks],
  limit: Row = [0; strip_blocks],
}

// Fills in the lanes whose cell is this reactant.
inline fn Reactant.look_up(self, edit trial: Trial) {
  for lane in 0..strip_blocks {
    (change, limit) = (@change.at(trial.partner[lane]), @limit.at(trial.partner[lane]))
    is_mine = trial.cell[lane] == @material
    trial.change[lane] = if is_mine { change } else { trial.change[lane] }
    trial.limit[lane] = if is_mine { limit } else { trial.limit[lane] }
  }
}

inline fn overriding(reaction: Pair, decay: Pair) -> Pair {
  joined(
    if left_of(reaction) == 0 { decay } else { reaction },
    if right_of(reaction) == 0 { decay } else { reaction },
  )
}
