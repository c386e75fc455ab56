// Why the bytes in the tables compare as the materials' densities and states do.

part of movement

// A material that moves counts toward the rank of whatever is denser, and not toward its own.
proof fn ranks_rise(definitions: [Definition], at: Int, density: Int) {
  require 0 <= at < definitions.size
  require definitions[at].state is not :solid, definitions[at].density < density
  claim lighter_than(definitions, definitions[at].density) < lighter_than(definitions, density)
}

proof fn rank_is_small(all: Materials, cell: Material) {
  claim if not rules.is_solid(all, cell) { 0 <= rank_of(all, cell) <= 14 }
}

proof fn ranks_follow_densities(all: Materials, one: Material, other: Material) {
  claim if not rules.is_solid(all, one) and not rules.is_solid(all, other) {
    if rules.density(all, one) < rules.density(all, other) {
      rank_of(all, one) < rank_of(all, other)
    }
  }

  // The lighter one counts toward the denser one's rank.
  if not rules.is_solid(all, one) and rules.density(all, one) < rules.density(all, other) {
    ranks_rise(all.definitions, one, rules.density(all, other))
  }
}

proof fn Movement.bytes_compare(self, one: Material, other: Material) {
  spec (upper, lower) = (@upper.entries, @lower.entries)

  claim sinks(upper[one] +% lower[other]) == rules.sinks(@materials, one, other)
  claim sinks(upper[one] & lower[other])
    != (rules.is_solid(@materials, one) and rules.is_solid(@materials, other))
  claim (stiffness(upper[one], upper[other]) < rank_bits) == rules.flows(@materials, one, other)
  claim (stiffness(lower[one], lower[other]) < rank_bits) == rules.flows(@materials, one, other)

  // Each rank fits in the low half of its byte.
  rank_is_small(@materials, one)
  rank_is_small(@materials, other)

  // The tables only hold ranks, which are in the same order as the densities.
  ranks_follow_densities(@materials, one, other)
  ranks_follow_densities(@materials, other, one)
  bytes_add_up(upper[one], lower[one], upper[other], lower[other])
}

spec fn are_one_materials(upper: u8, lower: u8) -> Bool {
  (upper == solid_byte and lower == solid_byte)
    or (1 <= upper <= 15 and upper +% lower == 16)
    or (33 <= upper <= 47 and upper +% lower == 80)
}

proof fn bytes_add_up(upper: u8, lower: u8, other_upper: u8, other_lower: u8) {
  require are_one_materials(upper, lower), are_one_materials(other_upper, other_lower)
  claim sinks(upper +% other_lower)
    == (upper != solid_byte
      and other_upper != solid_byte
      and (upper < 16 or other_upper < 16)
      and upper % 16 < other_upper % 16) by bits
  claim sinks(upper & other_lower) != (upper == solid_byte and other_upper == solid_byte) by bits
  claim (stiffness(upper, other_upper) < rank_bits)
    == (upper < 16 and other_upper < 16 and upper != other_upper) by bits
  claim (stiffness(lower, other_lower) < rank_bits)
    == (upper < 16 and other_upper < 16 and upper != other_upper) by bits
}

proof fn either_stops(one: u8, other: u8) {
  claim sinks(one | other) == (sinks(one) and sinks(other)) by bits
}
