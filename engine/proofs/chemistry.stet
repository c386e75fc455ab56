// What each table of a Chemistry holds, in terms of the game's reactions and decays.

part of chemistry

spec fn lists_decays(all: [Decay], left: Entries, right: Entries, limits: Entries) -> Bool {
  every cell: Material {
    if decay_of(all, cell) is some(decay) {
      left[cell] == cell ^ decay.into
        and right[cell] == mirrored(cell ^ decay.into)
        and limits[cell] == decay.chance - 1
    } else {
      left[cell] == 0 and right[cell] == 0
    }
  }
}

spec fn flags_decays(all: [Decay], flags: Entries) -> Bool {
  every cell: Material {
    ((flags[cell] & decays) != 0) == (decay_of(all, cell) is not none)
  }
}

spec fn flags_reactions(all: [Reaction], flags: Entries) -> Bool {
  every reaction in all {
    (flags[reaction.of.0] & may_react) != 0 or (flags[reaction.of.1] & may_react) != 0
  }
}

// Whether a material is in a set of two bytes.
spec fn is_in(low: u8, high: u8, cell: Material) -> Bool {
  opaque

  ((low & low_bit.entries[cell]) | (high & high_bit.entries[cell])) != 0
}

spec fn lists_partners(all: [Reaction], low: Entries, high: Entries) -> Bool {
  every cell: Material {
    every partner: Material {
      is_in(low[cell], high[cell], partner) == (reaction_of(all, cell, partner) is not none)
    }
  }
}

// Whether these are the change and the limit for two cells.
spec fn is_listed(
  all: [Reaction],
  cell: Material,
  partner: Material,
  change: u8,
  limit: u8,
) -> Bool {
  reaction = reaction_of(all, cell, partner) else return change == 0
  change == pairs.of(cell ^ reaction.into.0, partner ^ reaction.into.1)
    and (change == 0 or limit == reaction.chance - 1)
}

spec fn lists_changes(
  all: [Reaction],
  changes: [Entries; max_materials],
  limits: [Entries; max_materials],
) -> Bool {
  every cell: Material {
    every partner: Material {
      is_listed(all, cell, partner, changes[cell][partner], limits[cell][partner])
    }
  }
}

// Each reactant's tables are right, and among the first materials, only those that no reaction
// changes are left out.
spec fn lists_reactants(all: [Reaction], reactants: [Reactant], count: Int) -> Bool {
  (every one in reactants {
    every partner: Material {
      is_listed(all, one.material, partner, one.change.entries[partner], one.limit.entries[partner])
    }
  })
    and every cell: Material {
      cell >= count
        or (any one in reactants { one.material == cell })
        or every partner: Material { is_listed(all, cell, partner, 0, 0) }
    }
}

proof fn flagging(flags: u8) {
  claim (flags | may_react) & may_react != 0
    and (flags | may_react) & decays == flags & decays by bits
}

proof fn one_more_reaction(all: [Reaction], at: Int) {
  require 0 <= at < all.size
  claim every cell: Material {
    every partner: Material {
      reaction_of(all[..at + 1], cell, partner)
        == if all[at].of == (cell, partner) {
          some(all[at])
        } else if all[at].of == (partner, cell) {
          some(Reaction {
            of: (cell, partner),
            into: (all[at].into.1, all[at].into.0),
            chance: all[at].chance,
          })
        } else {
          reaction_of(all[..at], cell, partner)
        }
    }
  }
}

proof fn none_is_in_empty_set() {
  claim every cell: Material { not is_in(0, 0, cell) }
}

proof fn adding_member(low: u8, high: u8, added: Material) {
  claim every cell: Material {
    is_in(low | low_bit.entries[added], high | high_bit.entries[added], cell)
      == (is_in(low, high, cell) or cell == added)
  }
}

proof fn sets_meet(low: (u8, u8), high: (u8, u8), one: Material, other: Material) {
  claim ((((low.0 | low.1) & (low_bit.entries[one] | low_bit.entries[other]))
        | ((high.0 | high.1) & (high_bit.entries[one] | high_bit.entries[other])))
      != 0)
    == (is_in(low.0, high.0, one)
      or is_in(low.0, high.0, other)
      or is_in(low.1, high.1, one)
      or is_in(low.1, high.1, other))
}

proof fn Chemistry.partners_meet(self, quad: Quad) {
  spec (a, b, c, d) = (quad.top_left, quad.top_right, quad.bottom_left, quad.bottom_right)
  spec (low, high) = (@low_partners.entries, @high_partners.entries)

  claim ((((low[a] | low[d]) & (low_bit.entries[b] | low_bit.entries[c]))
        | ((high[a] | high[d]) & (high_bit.entries[b] | high_bit.entries[c])))
      != 0)
    == rules.has_reaction(@materials, quad)

  sets_meet((low[a], low[d]), (high[a], high[d]), b, c)
}

proof fn flags_join(a: u8, b: u8, c: u8, d: u8, flag: u8) {
  claim (((a | b | c | d) & flag) != 0)
    == ((a & flag) != 0 or (b & flag) != 0 or (c & flag) != 0 or (d & flag) != 0) by bits
}

proof fn Chemistry.flags_cover(self, block: Block) {
  spec (a, b, c, d) = (block.top, mirrored(block.top), block.bottom, mirrored(block.bottom))
  spec flags = @flags.at(a) | @flags.at(b) | @flags.at(c) | @flags.at(d)

  claim are_flags(@materials, flags, block.quad(false))
  claim are_flags(@materials, flags, block.quad(true))

  corners_are_cells(block)
  flags_join(@flags.at(a), @flags.at(b), @flags.at(c), @flags.at(d), decays)
  flags_join(@flags.at(a), @flags.at(b), @flags.at(c), @flags.at(d), may_react)
}

// Whether these are the bits to flip, to turn one block into another.
spec fn is_change(change: Quad, before: Quad, after: Quad) -> Bool {
  change.top_left == before.top_left ^ after.top_left
    and change.top_right == before.top_right ^ after.top_right
    and change.bottom_left == before.bottom_left ^ after.bottom_left
    and change.bottom_right == before.bottom_right ^ after.bottom_right
}

spec fn is_decay(all: Materials, change: Quad, quad: Quad, rolls: ChemistryRolls) -> Bool {
  opaque

  claim if result and not rules.has_reaction(all, quad) {
    is_change(change, quad, rules.reacted(all, quad, rolls))
  }

  is_change(
    change,
    quad,
    Quad.of(
      rules.after_decay(all, quad.top_left, rolls.decay.0),
      rules.after_decay(all, quad.top_right, rolls.decay.1),
      rules.after_decay(all, quad.bottom_left, rolls.decay.2),
      rules.after_decay(all, quad.bottom_right, rolls.decay.3),
    ),
  )
}

proof fn flipping(pair: Pair, change: Pair) {
  claim left_of(pair ^ change) == left_of(pair) ^ left_of(change) by bits
  claim right_of(pair ^ change) == right_of(pair) ^ right_of(change) by bits
}

proof fn flipping_twice() {
  claim every cell: Material {
    every after: Material { cell ^ (cell ^ after) == after }
  }
}

proof fn halves_join(left: Material, right: Material) {
  claim left_of(left | mirrored(right)) == left
    and right_of(left | mirrored(right)) == right by bits
}

spec fn are_paired(first: Trial, second: Trial, lane: Lane, quad: Quad, by_rows: Bool) -> Bool {
  first.cell[lane] == quad.top_left
    and second.cell[lane] == quad.bottom_right
    and first.partner[lane] % 16 == (if by_rows { quad.top_right } else { quad.bottom_left })
    and second.partner[lane] % 16 == (if by_rows { quad.bottom_left } else { quad.top_right })
}

spec fn Reactant.has_filled(self, trial: Trial, before: Trial, lane: Lane) -> Bool {
  if before.cell[lane] == @material {
    trial.change[lane] == @change.entries[before.partner[lane] % 16]
      and trial.limit[lane] == @limit.entries[before.partner[lane] % 16]
  } else {
    trial.change[lane] == before.change[lane] and trial.limit[lane] == before.limit[lane]
  }
}

spec fn Trial.is_found(self, all: [Reaction], lane: Lane) -> Bool {
  is_listed(all, @cell[lane] % 16, @partner[lane] % 16, @change[lane], @limit[lane])
}

// Each lane has its reaction, unless it's still waiting for its cell's reactant.
spec fn Trial.has_found(self, all: [Reaction], seen: [Reactant]) -> Bool {
  every lane: Lane {
    @is_found(all, lane)
      or (@change[lane] == 0 and every one in seen { one.material != @cell[lane] })
  }
}

proof fn Trial.all_are_found(self, all: [Reaction], reactants: [Reactant]) {
  require @has_found(all, reactants), lists_reactants(all, reactants, max_materials)
  require every lane: Lane { @cell[lane] < max_materials }
  claim every lane: Lane { @is_found(all, lane) }
}

// Whether this is the change that a roll makes in a cell and its partner.
spec fn is_rolled(
  all: Materials,
  cell: Material,
  partner: Material,
  roll: u8,
  change: Pair,
) -> Bool {
  after = rules.after_reaction(all, cell, partner, roll)
  left_of(change) == cell ^ after.0 and right_of(change) == partner ^ after.1
}

proof fn rolled_change(
  all: Materials,
  cell: Material,
  partner: Material,
  change: u8,
  limit: u8,
  roll: u8,
) {
  require is_listed(all.reactions, cell, partner, change, limit)
  claim is_rolled(all, cell, partner, roll, when(roll <= limit, change))
}

spec fn overridden(reaction: Material, decay: Material) -> Material {
  if reaction == 0 { decay } else { reaction }
}

proof fn combining(one: Pair, other: Pair, by_rows: Bool, decay: Block) {
  spec change = combined(one, other, by_rows, decay)

  claim left_of(change.top) == overridden(left_of(one), left_of(decay.top)) by bits
  claim right_of(change.top)
    == overridden(right_of(if by_rows { one } else { other }), right_of(decay.top)) by bits
  claim left_of(change.bottom)
    == overridden(right_of(if by_rows { other } else { one }), left_of(decay.bottom)) by bits
  claim right_of(change.bottom) == overridden(left_of(other), right_of(decay.bottom)) by bits
}

proof fn same_when_no_change() {
  claim every one: Material {
    every other: Material { (one ^ other == 0) == (one == other) }
  }
}

proof fn changes_combine(
  all: Materials,
  quad: Quad,
  rolls: ChemistryRolls,
  one: Pair,
  other: Pair,
  decay: Block,
) {
  spec by_rows = rolls.pairing < 128

  require is_rolled(
    all,
    quad.top_left,
    if by_rows { quad.top_right } else { quad.bottom_left },
    rolls.first,
    one,
  )
  require is_rolled(
    all,
    quad.bottom_right,
    if by_rows { quad.bottom_left } else { quad.top_right },
    rolls.second,
    other,
  )
  require is_decay(all, decay.quad(false), quad, rolls)

  claim is_change(
    combined(one, other, by_rows, decay).quad(false),
    quad,
    rules.reacted(all, quad, rolls),
  )

  combining(one, other, by_rows, decay)
  same_when_no_change()
}
