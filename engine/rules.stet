// What a step does to one block, in terms of the game's own definitions. The engine's claims say
// that it does just this. Nothing here is ever run, and it uses none of the engine's tables.

import ./dice { Die, StepDice }
import ./materials { Decay, Material, Materials, Reaction, State, wall }

// The cells of a block.
pub data Quad {
  top_left: Material,
  top_right: Material,
  bottom_left: Material,
  bottom_right: Material,
}

pub spec fn Quad.of(a: Material, b: Material, c: Material, d: Material) -> Quad {
  Quad { top_left: a, top_right: b, bottom_left: c, bottom_right: d }
}

pub spec fn Quad.mirrored(self) -> Quad {
  Quad.of(@top_right, @top_left, @bottom_right, @bottom_left)
}

pub spec fn Quad.count(self, material: Material) -> Int {
  Int(@top_left == material)
    + Int(@top_right == material)
    + Int(@bottom_left == material)
    + Int(@bottom_right == material)
}

// A number that hasn't been given out counts as a solid.
pub spec fn state(all: Materials, cell: Material) -> State {
  if cell < all.definitions.size { all.definitions[cell].state } else { :solid }
}

pub spec fn is_solid(all: Materials, cell: Material) -> Bool { state(all, cell) is :solid }

pub spec fn density(all: Materials, cell: Material) -> Int {
  if is_solid(all, cell) { 0 } else { all.definitions[cell].density }
}

pub spec fn drag(all: Materials, cell: Material) -> u8 {
  if is_solid(all, cell) { 0 } else { all.definitions[cell].drag }
}

pub spec fn friction(all: Materials, cell: Material) -> u8 {
  if is_solid(all, cell) { 0 } else { all.definitions[cell].friction }
}

// The denser cell sinks, unless either is a solid or both are powders.
pub spec fn sinks(all: Materials, upper: Material, lower: Material) -> Bool {
  not is_solid(all, upper)
    and not is_solid(all, lower)
    and (state(all, upper) is :fluid or state(all, lower) is :fluid)
    and density(all, upper) > density(all, lower)
}

pub spec fn flows(all: Materials, left: Material, right: Material) -> Bool {
  state(all, left) is :fluid
    and state(all, right) is :fluid
    and density(all, left) != density(all, right)
}

// Whether the top left cell can slide to the bottom right. It doesn't if it can fall, or if it
// would pass between two solids.
pub spec fn slides(all: Materials, quad: Quad) -> Bool {
  sinks(all, quad.top_left, quad.bottom_right)
    and not sinks(all, quad.top_left, quad.bottom_left)
    and not (is_solid(all, quad.top_right) and is_solid(all, quad.bottom_left))
}

pub spec fn can_fall(all: Materials, quad: Quad) -> Bool {
  sinks(all, quad.top_left, quad.bottom_left) or sinks(all, quad.top_right, quad.bottom_right)
}

pub spec fn can_slide(all: Materials, quad: Quad) -> Bool {
  slides(all, quad) or slides(all, quad.mirrored())
}

pub spec fn can_move(all: Materials, quad: Quad) -> Bool {
  can_fall(all, quad)
    or can_slide(all, quad)
    or flows(all, quad.top_left, quad.top_right)
    or flows(all, quad.bottom_left, quad.bottom_right)
}

// The dice that move a block. The first is for the top left cell, and the second for the top right
// cell or the bottom row.
pub data Rolls { first: u8, second: u8, surge: u8 }

// Whether a roll overcomes the friction of both cells.
spec fn slips(all: Materials, roll: u8, one: Material, other: Material) -> Bool {
  roll >= friction(all, one) and roll >= friction(all, other)
}

pub spec fn moved(all: Materials, quad: Quad, rolls: Rolls) -> Quad {
  opaque

  // Moving never creates or destroys material, and a solid stays put.
  claim every material: Material { result.count(material) == quad.count(material) }
  claim if is_solid(all, quad.top_left) { result.top_left == quad.top_left }
  claim if is_solid(all, quad.top_right) { result.top_right == quad.top_right }
  claim if is_solid(all, quad.bottom_left) { result.bottom_left == quad.bottom_left }
  claim if is_solid(all, quad.bottom_right) { result.bottom_right == quad.bottom_right }

  // Nothing leaks through a diagonal wall.
  claim if is_solid(all, quad.top_right) and is_solid(all, quad.bottom_left) { result == quad }
  claim if is_solid(all, quad.top_left) and is_solid(all, quad.bottom_right) { result == quad }

  // Nothing falls upward, so the top row never gets heavier.
  claim density(all, result.top_left) + density(all, result.top_right)
    <= density(all, quad.top_left) + density(all, quad.top_right)

  // It's safe to leave a block asleep, whatever the dice would have been.
  claim can_move(all, quad) or result == quad

  Quad { top_left: a, top_right: b, bottom_left: c, bottom_right: d } = quad
  if not can_fall(all, quad) and not can_slide(all, quad) {
    top = if flows(all, a, b) and slips(all, rolls.first, a, b) { (b, a) } else { (a, b) }
    bottom = if flows(all, c, d) and slips(all, rolls.second, c, d) { (d, c) } else { (c, d) }
    return Quad.of(top.0, top.1, bottom.0, bottom.1)
  }

  if not can_fall(all, quad) and flows(all, a, b) and flows(all, c, d) {
    if slips(all, rolls.surge, a, b) and slips(all, rolls.surge, c, d) { return quad.mirrored() }
  }

  // Slides go first, and may take the place that another cell would have fallen into.
  down_right = slides(all, quad) and slips(all, rolls.first, a, d) and rolls.first >= drag(all, d)
  down_left =
    slides(all, quad.mirrored()) and slips(all, rolls.second, b, c) and rolls.second >= drag(all, c)
  if down_right and down_left { return Quad.of(d, c, b, a) }
  if down_right { return Quad.of(d, b, c, a) }
  if down_left { return Quad.of(a, c, b, d) }

  left = if sinks(all, a, c) and rolls.first >= drag(all, c) { (c, a) } else { (a, c) }
  right = if sinks(all, b, d) and rolls.second >= drag(all, d) { (d, b) } else { (b, d) }
  Quad.of(left.0, right.0, left.1, right.1)
}

spec fn names(reaction: Reaction, material: Material) -> Bool {
  material == reaction.of.0
    or material == reaction.of.1
    or material == reaction.into.0
    or material == reaction.into.1
}

// Whether no reaction or decay uses a material or makes it, as with the classic sand and stone.
pub spec fn is_inert(all: Materials, material: Material) -> Bool {
  (every reaction in all.reactions { not names(reaction, material) })
    and every decay in all.decays { decay.of != material and decay.into != material }
}

// The reaction of two cells that touch, turned so that it names them in this order.
pub spec fn reaction_of(reactions: [Reaction], cell: Material, partner: Material) -> Reaction? {
  claim (result is not none) == any reaction in reactions {
    reaction.of == (cell, partner) or reaction.of == (partner, cell)
  }

  claim if result is some(found) {
    any reaction in reactions {
      reaction.into == found.into or reaction.into == (found.into.1, found.into.0)
    }
  }

  last = reactions.last() else return none
  if last.of == (cell, partner) { return last }
  if last.of != (partner, cell) {
    return reaction_of(reactions[..reactions.size - 1], cell, partner)
  }

  Reaction { of: (cell, partner), into: (last.into.1, last.into.0), chance: last.chance }
}

pub spec fn decay_of(decays: [Decay], cell: Material) -> Decay? {
  claim (result is not none) == any decay in decays { decay.of == cell }
  claim if result is some(found) {
    any decay in decays { decay.into == found.into }
  }

  last = decays.last() else return none
  if last.of == cell { last } else { decay_of(decays[..decays.size - 1], cell) }
}

pub spec fn react_together(all: Materials, cell: Material, partner: Material) -> Bool {
  reaction_of(all.reactions, cell, partner) is not none
}

pub spec fn decays(all: Materials, cell: Material) -> Bool {
  decay_of(all.decays, cell) is not none
}

// Cells touch along a side, and not at a corner.
pub spec fn has_reaction(all: Materials, quad: Quad) -> Bool {
  react_together(all, quad.top_left, quad.top_right)
    or react_together(all, quad.top_left, quad.bottom_left)
    or react_together(all, quad.bottom_right, quad.top_right)
    or react_together(all, quad.bottom_right, quad.bottom_left)
}

pub spec fn has_decay(all: Materials, quad: Quad) -> Bool {
  decays(all, quad.top_left)
    or decays(all, quad.top_right)
    or decays(all, quad.bottom_left)
    or decays(all, quad.bottom_right)
}

pub spec fn can_react(all: Materials, quad: Quad) -> Bool {
  has_reaction(all, quad) or has_decay(all, quad)
}

// The dice that change a block. The first is for the top left cell and its partner, and the second
// for the bottom right one. Each corner has its own die for decay.
pub data ChemistryRolls { pairing: u8, first: u8, second: u8, decay: (u8, u8, u8, u8) }

pub spec fn chemistry_rolls(rolled: fn(Die) -> u8) -> ChemistryRolls {
  ChemistryRolls {
    pairing: rolled(:pairing),
    first: rolled(:first_reaction),
    second: rolled(:second_reaction),
    decay: (
      rolled(:top_left_decay),
      rolled(:top_right_decay),
      rolled(:bottom_left_decay),
      rolled(:bottom_right_decay),
    ),
  }
}

pub spec fn after_reaction(
  all: Materials,
  cell: Material,
  partner: Material,
  roll: u8,
) -> (Material, Material) {
  reaction = reaction_of(all.reactions, cell, partner) else return (cell, partner)
  if roll < reaction.chance { reaction.into } else { (cell, partner) }
}

pub spec fn after_decay(all: Materials, cell: Material, roll: u8) -> Material {
  decay = decay_of(all.decays, cell) else return cell
  if roll < decay.chance { decay.into } else { cell }
}

// The cells are paired along the rows or along the columns.
pub spec fn after_reactions(all: Materials, quad: Quad, rolls: ChemistryRolls) -> Quad {
  Quad { top_left: a, top_right: b, bottom_left: c, bottom_right: d } = quad
  by_rows = rolls.pairing < 128
  first = after_reaction(all, a, if by_rows { b } else { c }, rolls.first)
  second = after_reaction(all, d, if by_rows { c } else { b }, rolls.second)
  if by_rows {
    Quad.of(first.0, first.1, second.1, second.0)
  } else {
    Quad.of(first.0, second.1, first.1, second.0)
  }
}

// A cell that no reaction has changed may decay.
pub spec fn reacted(all: Materials, quad: Quad, rolls: ChemistryRolls) -> Quad {
  opaque

  // Wall never changes.
  claim if quad.top_left == wall { result.top_left == wall }
  claim if quad.top_right == wall { result.top_right == wall }
  claim if quad.bottom_left == wall { result.bottom_left == wall }
  claim if quad.bottom_right == wall { result.bottom_right == wall }

  claim every material: Material {
    if is_inert(all, material) { result.count(material) == quad.count(material) }
  }

  // It's safe to skip a block that can't react, whatever the dice would have been.
  claim can_react(all, quad) or result == quad

  next = after_reactions(all, quad, rolls)
  Quad.of(
    unless_changed(all, quad.top_left, next.top_left, rolls.decay.0),
    unless_changed(all, quad.top_right, next.top_right, rolls.decay.1),
    unless_changed(all, quad.bottom_left, next.bottom_left, rolls.decay.2),
    unless_changed(all, quad.bottom_right, next.bottom_right, rolls.decay.3),
  )
}

pub spec fn unless_changed(all: Materials, was: Material, is_now: Material, roll: u8) -> Material {
  if is_now == was { after_decay(all, was, roll) } else { is_now }
}

// Whether a block has to be visited.
pub spec fn can_change(all: Materials, quad: Quad) -> Bool {
  opaque

  can_react(all, quad) or can_move(all, quad)
}

// A roll for block (i, j).
pub spec fn roll_for(dice: StepDice, i: Int, j: Int, die: Die) -> u8 {
  opaque

  if 0 <= i < 1 << 32 and 0 <= j < 1 << 32 {
    dice.for_strip(i / 64, j).roll(die, i % 64)
  } else {
    0
  }
}

pub spec fn move_rolls(rolled: fn(Die) -> u8) -> Rolls {
  Rolls { first: rolled(:first_move), second: rolled(:second_move), surge: rolled(:surge) }
}

// What a step makes of block (i, j). Its cells react, then decay, and then trade places.
pub spec fn stepped(all: Materials, quad: Quad, dice: StepDice, i: Int, j: Int) -> Quad {
  opaque

  claim can_change(all, quad) or result == quad
  claim can_react(all, quad)
    or every material: Material { result.count(material) == quad.count(material) }
  claim every material: Material {
    if is_inert(all, material) { result.count(material) == quad.count(material) }
  }

  claim if quad.top_left == wall { result.top_left == wall }
  claim if quad.top_right == wall { result.top_right == wall }
  claim if quad.bottom_left == wall { result.bottom_left == wall }
  claim if quad.bottom_right == wall { result.bottom_right == wall }

  changed = reacted(all, quad, chemistry_rolls(die => roll_for(dice, i, j, die)))
  moved(all, changed, move_rolls(die => roll_for(dice, i, j, die)))
}
