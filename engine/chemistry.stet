// How the cells of two spans react and decay.
//
// Each table holds a change, which is the bits to flip in a cell. So a 0 means that nothing
// happens. The change is made if the roll is at most the entry in the matching table of limits.

part proofs/chemistry

import masks { bitmask_x64 }
import ./block { Block, corners_are_cells }
import ./dice { Die, Lane, strip_blocks }
import ./materials { Decay, Material, Materials, Reaction, max_materials }
import ./pairs { Pair, joined, left_of, mirrored, right_of }
import ./rules { ChemistryRolls, Quad, decay_of, reaction_of }
import ./spans { Row, Spans }
import ./table { Entries, Table, high_bit, low_bit }

// One material's reactions, looked up by its partner. The low half of a change is for the material
// itself, and the high half is for the partner.
type Reactant { material: Material, change: Table, limit: Table }

// These are a material's flags. Most spans have neither, and skip the rest of this file.
const decays: u8 = 1

// One of the two materials in each reaction has this flag.
const may_react: u8 = 2

pub type Chemistry {
  pub readonly materials: ProofOnly<Materials>,
  flags: Table,
  reactants: List<Reactant>,
  // The set of materials that each one reacts with. Its 16 bits are split over two tables.
  low_partners: Table,
  high_partners: Table,
  // The change for a pair's left cell, and for its right one.
  left_decay: Table,
  right_decay: Table,
  decay_limit: Table,
}
  claim lists_decays(
    @materials.decays, @left_decay.entries, @right_decay.entries, @decay_limit.entries,
  )
  claim flags_decays(@materials.decays, @flags.entries)
  claim flags_reactions(@materials.reactions, @flags.entries)
  claim lists_partners(@materials.reactions, @low_partners.entries, @high_partners.entries)
  claim lists_reactants(@materials.reactions, @reactants, max_materials)

const zeros: Entries = [0; max_materials]

pub fn Chemistry.new(materials: Materials) -> Chemistry {
  claim identical(result.materials, materials)

  var flags = zeros, left_decay = zeros, right_decay = zeros, decay_limit = zeros
  for at, decay in materials.decays {
    invariant lists_decays(materials.decays[..at], left_decay, right_decay, decay_limit)
    invariant flags_decays(materials.decays[..at], flags)

    flags[decay.of] = decays
    left_decay[decay.of] = decay.of ^ decay.into
    right_decay[decay.of] = mirrored(decay.of ^ decay.into)
    decay_limit[decay.of] = u8(decay.chance - 1)
  }

  var changes = [zeros; max_materials], limits = [zeros; max_materials]
  var low_partners = zeros, high_partners = zeros
  proof none_is_in_empty_set()
  for at, Reaction { of, into, chance } in materials.reactions {
    invariant flags_decays(materials.decays, flags)
    invariant flags_reactions(materials.reactions[..at], flags)
    invariant lists_partners(materials.reactions[..at], low_partners, high_partners)
    invariant lists_changes(materials.reactions[..at], changes, limits)

    proof flagging(flags[rarer(of.0, of.1, flags)])
    flags[rarer(of.0, of.1, flags)] |= may_react

    spec (changes_were, limits_were, low_was, high_was) =
      (changes, limits, low_partners, high_partners)

    // If a material reacts with itself, both ways set one entry, and the order as given wins.
    for ((material, partner), made) in [((of.1, of.0), (into.1, into.0)), (of, into)] {
      changes[material][partner] = pairs.of(material ^ made.0, partner ^ made.1)
      limits[material][partner] = u8(chance - 1)
      proof adding_member(low_partners[material], high_partners[material], partner)
      low_partners[material] |= low_bit.entries[partner]
      high_partners[material] |= high_bit.entries[partner]
    }

    proof one_more_reaction(materials.reactions, at)
    prove every cell: Material {
      every partner: Material {
        is_in(low_partners[cell], high_partners[cell], partner)
          == (is_in(low_was[cell], high_was[cell], partner)
            or of == (cell, partner)
            or of == (partner, cell))
      }
    }

    prove every cell: Material {
      every partner: Material {
        is_listed(
          materials.reactions[..at + 1],
          cell,
          partner,
          changes[cell][partner],
          limits[cell][partner],
        )
      }
    } by {
      prove is_listed(
        materials.reactions[..at],
        cell,
        partner,
        changes_were[cell][partner],
        limits_were[cell][partner],
      )
    }
  }

  var reactants = List<Reactant>()
  for material, change in changes {
    invariant lists_reactants(materials.reactions, reactants, material)

    if change == zeros { continue }
    limit = Table.of(limits[material])
    reactants.push(Reactant { material: u8(material), change: Table.of(change), limit })
  }

  Chemistry {
    materials: proof_only(materials),
    flags: Table.of(flags),
    reactants,
    low_partners: Table.of(low_partners),
    high_partners: Table.of(high_partners),
    left_decay: Table.of(left_decay),
    right_decay: Table.of(right_decay),
    decay_limit: Table.of(decay_limit),
  }
}

// A guess at which of two materials fewer spans will have, which only affects speed. What decays
// doesn't last, and games define their ground and their water first.
fn rarer(first: Material, second: Material, flags: Entries) -> Material {
  if (flags[first] & decays, first) > (flags[second] & decays, second) { first } else { second }
}

// The first flag is exact, and the second is set at least where it's needed.
pub spec fn are_flags(all: Materials, flags: u8, quad: Quad) -> Bool {
  opaque

  claim if result and flags == 0 { not rules.can_react(all, quad) }

  ((flags & decays) != 0) == rules.has_decay(all, quad)
    and ((flags & may_react) != 0 or not rules.has_reaction(all, quad))
}

pub spec fn rolls_at(rolls: fn(Die) -> Row, lane: Lane) -> ChemistryRolls {
  rules.chemistry_rolls(die => rolls(die)[lane])
}

// For each block, the flags of its cells. If all are 0, there's no need to call react.
pub inline fn Chemistry.flags_in(self, spans: Spans) -> Row {
  claim every lane: Lane { are_flags(@materials, result[lane], spans.quad(lane, false)) }
  claim every lane: Lane { are_flags(@materials, result[lane], spans.quad(lane, true)) }

  var flags: Row = [0; strip_blocks]
  for lane in 0..strip_blocks {
    proof @flags_cover(spans.block(lane))
    (a, b, c, d) = spans.block(lane).corners()
    flags[lane] = @flags.at(a) | @flags.at(b) | @flags.at(c) | @flags.at(d)
  }

  flags
}

// Each block pairs its cells along its rows or its columns, and each pair may react. Then any cell
// that's still the same may decay. Returns a bit for each block that some roll would have changed.
pub inline fn Chemistry.react(self, edit spans: Spans, flags: Row, rolls: fn(Die) -> Row) -> u64 {
  proved require every lane: Lane { are_flags(@materials, flags[lane], spans.quad(lane, false)) }
  claim every lane: Lane {
    spans.quad(lane, false)
      == rules.reacted(@materials, (old spans).quad(lane, false), rolls_at(rolls, lane))
  }

  claim every lane: Lane {
    has_bit(result, lane) == rules.can_react(@materials, (old spans).quad(lane, false))
  }

  var restless = bitmask_x64(lane => (flags[lane] & decays) != 0)
  var change = @decay(spans, rolls)
  if bitmask_x64(lane => (flags[lane] & may_react) != 0) != 0 {
    reactive = bitmask_x64(lane => @has_reaction(spans.block(lane)))
    if reactive != 0 { @put_reactions(spans, rolls, edit change) }
    restless |= reactive
  }

  prove every lane: Lane {
    is_change(
      change.quad(lane, false),
      spans.quad(lane, false),
      rules.reacted(@materials, spans.quad(lane, false), rolls_at(rolls, lane)),
    )
  }

  for lane in 0..strip_blocks {
    invariant every k in 0..lane {
      spans.quad(k, false)
        == rules.reacted(@materials, (old spans).quad(k, false), rolls_at(rolls, k))
    }

    proof flipping(spans.top[lane], change.top[lane])
    proof flipping(spans.bottom[lane], change.bottom[lane])
    proof flipping_twice()
    spans.top[lane] ^= change.top[lane]
    spans.bottom[lane] ^= change.bottom[lane]
  }

  restless
}

// The changes that decay makes.
inline fn Chemistry.decay(self, spans: Spans, rolls: fn(Die) -> Row) -> Spans {
  claim every lane: Lane {
    is_decay(@materials, result.quad(lane, false), spans.quad(lane, false), rolls_at(rolls, lane))
  }

  var change = Spans {}
  (top_left_decay, top_right_decay) = (rolls(:top_left_decay), rolls(:top_right_decay))
  (bottom_left_decay, bottom_right_decay) = (rolls(:bottom_left_decay), rolls(:bottom_right_decay))
  for lane in 0..strip_blocks {
    invariant every k in 0..lane {
      is_decay(@materials, change.quad(k, false), spans.quad(k, false), rolls_at(rolls, k))
    }

    change.set_block(lane, Block {
      top: @pair_decay(spans.top[lane], top_left_decay[lane], top_right_decay[lane]),
      bottom: @pair_decay(spans.bottom[lane], bottom_left_decay[lane], bottom_right_decay[lane]),
    })
  }

  change
}

inline fn Chemistry.pair_decay(self, pair: Pair, left_roll: u8, right_roll: u8) -> Pair {
  claim left_of(result) == left_of(pair) ^ rules.after_decay(@materials, left_of(pair), left_roll)
  claim right_of(result)
    == right_of(pair) ^ rules.after_decay(@materials, right_of(pair), right_roll)

  proof corners_are_cells(Block { top: pair, bottom: pair })
  proof halves_join(
    left_of(pair) ^ rules.after_decay(@materials, left_of(pair), left_roll),
    right_of(pair) ^ rules.after_decay(@materials, right_of(pair), right_roll),
  )
  (left, right) = (pair, mirrored(pair))
  when(left_roll <= @decay_limit.at(left), @left_decay.at(left))
    | when(right_roll <= @decay_limit.at(right), @right_decay.at(right))
}

inline fn when(happens: Bool, change: u8) -> u8 {
  if happens { change } else { 0 }
}

// Each cell of one diagonal touches both cells of the other.
inline fn Chemistry.has_reaction(self, block: Block) -> Bool {
  claim result == rules.has_reaction(@materials, block.quad(false))

  proof @partners_meet(block.quad(false))
  (a, b, c, d) = block.corners()
  low = (@low_partners.at(a) | @low_partners.at(d)) & (low_bit.at(b) | low_bit.at(c))
  high = (@high_partners.at(a) | @high_partners.at(d)) & (high_bit.at(b) | high_bit.at(c))
  (low | high) != 0
}

// Puts the changes that reactions make in place of those that decay would have made.
inline fn Chemistry.put_reactions(self, spans: Spans, rolls: fn(Die) -> Row, edit change: Spans) {
  proved require every lane: Lane {
    is_decay(@materials, change.quad(lane, false), spans.quad(lane, false), rolls_at(rolls, lane))
  }

  claim every lane: Lane {
    is_change(
      change.quad(lane, false),
      spans.quad(lane, false),
      rules.reacted(@materials, spans.quad(lane, false), rolls_at(rolls, lane)),
    )
  }

  // The top left cell is the first, and the bottom right one is the second.
  var first = Trial {}, second = Trial {}
  pairing = rolls(:pairing)
  for lane in 0..strip_blocks {
    invariant every k in 0..lane {
      are_paired(first, second, k, spans.quad(k, false), pairing[k] < 128)
    }

    proof corners_are_cells(spans.block(lane))
    (a, b, c, d) = spans.block(lane).corners()
    by_rows = pairing[lane] < 128
    (first.cell[lane], first.partner[lane]) = (left_of(a), if by_rows { b } else { c })
    (second.cell[lane], second.partner[lane]) = (left_of(d), if by_rows { c } else { b })
  }

  for at, reactant in @reactants {
    invariant every k: Lane {
      are_paired(first, second, k, spans.quad(k, false), pairing[k] < 128)
    }

    invariant first.has_found(@materials.reactions, @reactants[..at])

    reactant.look_up(edit first)
    reactant.look_up(edit second)
  }

  proof first.all_are_found(@materials.reactions, @reactants)
  proof second.all_are_found(@materials.reactions, @reactants)
  (first_reaction, second_reaction) = (rolls(:first_reaction), rolls(:second_reaction))
  for lane in 0..strip_blocks {
    invariant every k in lane..strip_blocks { change.block(k) == (old change).block(k) }
    invariant every k in 0..lane {
      is_change(
        change.quad(k, false),
        spans.quad(k, false),
        rules.reacted(@materials, spans.quad(k, false), rolls_at(rolls, k)),
      )
    }

    one = when(first_reaction[lane] <= first.limit[lane], first.change[lane])
    other = when(second_reaction[lane] <= second.limit[lane], second.change[lane])
    proof rolled_change(
      @materials,
      first.cell[lane] % 16,
      first.partner[lane] % 16,
      first.change[lane],
      first.limit[lane],
      first_reaction[lane],
    )
    proof rolled_change(
      @materials,
      second.cell[lane] % 16,
      second.partner[lane] % 16,
      second.change[lane],
      second.limit[lane],
      second_reaction[lane],
    )
    proof changes_combine(
      @materials,
      spans.quad(lane, false),
      rolls_at(rolls, lane),
      one,
      other,
      change.block(lane),
    )
    change.set_block(lane, combined(one, other, pairing[lane] < 128, change.block(lane)))
  }
}

// A block's change, from those of its two pairs and what decay would have made.
inline fn combined(one: Pair, other: Pair, by_rows: Bool, decay: Block) -> Block {
  top = if by_rows { one } else { joined(one, other) }
  bottom = mirrored(if by_rows { other } else { joined(other, one) })
  Block { top: overriding(top, decay.top), bottom: overriding(bottom, decay.bottom) }
}

// A row of cells with their partners, and what's been found for them.
data Trial {
  cell: Row = [0; strip_blocks],
  partner: Row = [0; strip_blocks],
  change: Row = [0; strip_blocks],
  limit: Row = [0; strip_blocks],
}

// Fills in the lanes whose cell is this reactant.
inline fn Reactant.look_up(self, edit trial: Trial) {
  claim trial.cell == old trial.cell and trial.partner == old trial.partner
  claim every k: Lane { @has_filled(trial, old trial, k) }

  for lane in 0..strip_blocks {
    (change, limit) = (@change.at(trial.partner[lane]), @limit.at(trial.partner[lane]))
    is_mine = trial.cell[lane] == @material
    trial.change[lane] = if is_mine { change } else { trial.change[lane] }
    trial.limit[lane] = if is_mine { limit } else { trial.limit[lane] }
  }
}

inline fn overriding(reaction: Pair, decay: Pair) -> Pair {
  joined(
    if left_of(reaction) == 0 { decay } else { reaction },
    if right_of(reaction) == 0 { decay } else { reaction },
  )
}
