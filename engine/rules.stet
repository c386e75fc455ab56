// What a step does to one block, in terms of the game's own definitions. The engine's claims say
// that it does just this. Nothing here is ever run, and it uses none of the engine's tables.

import ./materials { Material, Materials, State }

// The cells of a block.
pub data Quad {
  top_left: Material,
  top_right: Material,
  bottom_left: Material,
  bottom_right: Material,
}

pub spec fn Quad.of(a: Material, b: Material, c: Material, d: Material) -> Quad {
  Quad { top_left: a, top_right: b, bottom_left: c, bottom_right: d }
}

pub spec fn Quad.mirrored(self) -> Quad {
  Quad.of(@top_right, @top_left, @bottom_right, @bottom_left)
}

pub spec fn Quad.count(self, material: Material) -> Int {
  Int(@top_left == material)
    + Int(@top_right == material)
    + Int(@bottom_left == material)
    + Int(@bottom_right == material)
}

// A number that hasn't been given out counts as a solid.
pub spec fn state(all: Materials, cell: Material) -> State {
  if cell < all.definitions.size { all.definitions[cell].state } else { :solid }
}

pub spec fn is_solid(all: Materials, cell: Material) -> Bool { state(all, cell) is :solid }

pub spec fn density(all: Materials, cell: Material) -> Int {
  if is_solid(all, cell) { 0 } else { all.definitions[cell].density }
}

pub spec fn drag(all: Materials, cell: Material) -> u8 {
  if is_solid(all, cell) { 0 } else { all.definitions[cell].drag }
}

pub spec fn friction(all: Materials, cell: Material) -> u8 {
  if is_solid(all, cell) { 0 } else { all.definitions[cell].friction }
}

// The denser cell sinks, unless either is a solid or both are powders.
pub spec fn sinks(all: Materials, upper: Material, lower: Material) -> Bool {
  not is_solid(all, upper)
    and not is_solid(all, lower)
    and (state(all, upper) is :fluid or state(all, lower) is :fluid)
    and density(all, upper) > density(all, lower)
}

pub spec fn flows(all: Materials, left: Material, right: Material) -> Bool {
  state(all, left) is :fluid
    and state(all, right) is :fluid
    and density(all, left) != density(all, right)
}

// Whether the top left cell can slide to the bottom right. It doesn't if it can fall, or if it
// would pass between two solids.
pub spec fn slides(all: Materials, quad: Quad) -> Bool {
  sinks(all, quad.top_left, quad.bottom_right)
    and not sinks(all, quad.top_left, quad.bottom_left)
    and not (is_solid(all, quad.top_right) and is_solid(all, quad.bottom_left))
}

pub spec fn can_fall(all: Materials, quad: Quad) -> Bool {
  sinks(all, quad.top_left, quad.bottom_left) or sinks(all, quad.top_right, quad.bottom_right)
}

pub spec fn can_slide(all: Materials, quad: Quad) -> Bool {
  slides(all, quad) or slides(all, quad.mirrored())
}

pub spec fn can_move(all: Materials, quad: Quad) -> Bool {
  can_fall(all, quad)
    or can_slide(all, quad)
    or flows(all, quad.top_left, quad.top_right)
    or flows(all, quad.bottom_left, quad.bottom_right)
}

// The dice that move a block. The first is for the top left cell, and the second for the top right
// cell or the bottom row.
pub data Rolls { first: u8, second: u8, surge: u8 }

// Whether a roll overcomes the friction of both cells.
spec fn slips(all: Materials, roll: u8, one: Material, other: Material) -> Bool {
  roll >= friction(all, one) and roll >= friction(all, other)
}

pub spec fn moved(all: Materials, quad: Quad, rolls: Rolls) -> Quad {
  opaque

  // Moving never creates or destroys material, and a solid stays put.
  claim every material: Material { result.count(material) == quad.count(material) }
  claim if is_solid(all, quad.top_left) { result.top_left == quad.top_left }
  claim if is_solid(all, quad.top_right) { result.top_right == quad.top_right }
  claim if is_solid(all, quad.bottom_left) { result.bottom_left == quad.bottom_left }
  claim if is_solid(all, quad.bottom_right) { result.bottom_right == quad.bottom_right }

  // It's safe to leave a block asleep, whatever the dice would have been.
  claim can_move(all, quad) or result == quad

  Quad { top_left: a, top_right: b, bottom_left: c, bottom_right: d } = quad
  if not can_fall(all, quad) and not can_slide(all, quad) {
    top = if flows(all, a, b) and slips(all, rolls.first, a, b) { (b, a) } else { (a, b) }
    bottom = if flows(all, c, d) and slips(all, rolls.second, c, d) { (d, c) } else { (c, d) }
    return Quad.of(top.0, top.1, bottom.0, bottom.1)
  }

  if not can_fall(all, quad) and flows(all, a, b) and flows(all, c, d) {
    if slips(all, rolls.surge, a, b) and slips(all, rolls.surge, c, d) { return quad.mirrored() }
  }

  // Slides go first, and may take the place that another cell would have fallen into.
  down_right = slides(all, quad) and slips(all, rolls.first, a, d) and rolls.first >= drag(all, d)
  down_left =
    slides(all, quad.mirrored()) and slips(all, rolls.second, b, c) and rolls.second >= drag(all, c)
  if down_right and down_left { return Quad.of(d, c, b, a) }
  if down_right { return Quad.of(d, b, c, a) }
  if down_left { return Quad.of(a, c, b, d) }

  left = if sinks(all, a, c) and rolls.first >= drag(all, c) { (c, a) } else { (a, c) }
  right = if sinks(all, b, d) and rolls.second >= drag(all, d) { (d, b) } else { (b, d) }
  Quad.of(left.0, right.0, left.1, right.1)
}
