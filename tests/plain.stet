// The plain version that the engine has to match. It keeps its cells in their natural order, visits
// every block in every step, and reads the game's definitions as they were given. All that it
// shares with the engine is the dice.

import ../engine/dice { Die }
import ../sandfall {
  Definition, Direction, Material, Materials, Reaction, Shape, State, World, air, wall,
}

pub data PlainWorld {
  materials: Materials,
  width: Int,
  height: Int,
  seed: u64,
  cells: List<Material>,
  steps: Size,
}

pub fn PlainWorld.of(world: World) -> PlainWorld {
  PlainWorld {
    materials: world.materials,
    width: world.width(),
    height: world.height(),
    seed: world.seed,
    cells: world.cells(),
    steps: world.steps,
  }
}

fn PlainWorld.is_inside(self, x: Int, y: Int) -> Bool { 0 <= x < @width and 0 <= y < @height }

fn PlainWorld.get(self, x: Int, y: Int) -> Material {
  if @is_inside(x, y) { @cells[y * @width + x] } else { wall }
}

fn PlainWorld.set(edit self, x: Int, y: Int, material: Material) {
  if @is_inside(x, y) {
    @cells[y * @width + x] = material
  } else if material != wall {
    panic("material left the world")
  }
}

pub fn PlainWorld.paint(edit self, shape: Shape, material: Material, replacing: Material?) -> Int {
  var changed = 0
  for y in 0..@height {
    for x in 0..@width {
      was = @get(x, y)
      if covers(shape, x, y) and was != material and (replacing is none or replacing == was) {
        @set(x, y, material)
        changed += 1
      }
    }
  }

  changed
}

pub fn PlainWorld.add_reaction(edit self, reaction: Reaction) { @materials.add_reaction(reaction) }

pub fn PlainWorld.totals_in(self, shape: Shape) -> [Int; 16] {
  var totals = [0; 16]
  for y in 0..@height {
    for x in 0..@width { totals[@get(x, y)] += Int(covers(shape, x, y)) }
  }

  totals
}

pub fn PlainWorld.shove(
  edit self,
  shape: Shape,
  direction: Direction,
  distance: Int,
  strength: Int,
) -> Int {
  // A shape that crosses the world's edge has a cell in the ring of wall around it.
  var held = List<Point>()
  for y in -1..=@height {
    for x in -1..=@width {
      if covers(shape, x, y) { held.push((x, y)) }
    }
  }

  if held.is_empty() or held.any(((x, y)) => @get(x, y) == wall) { return 0 }
  (dx, dy) = match direction {
    :left => (-1, 0)
    :right => (1, 0)
    :up => (0, -1)
    :down => (0, 1)
  }

  for moves in 0..distance {
    writes = @writes_of_move(Set.of(held), dx, dy, strength) else return moves
    for ((x, y), material) in writes { @set(x, y, material) }
    held = held.map(((x, y)) => (x + dx, y + dy))
  }

  distance
}

type Point = (Int, Int)

// Where one move puts each cell, or none if it's blocked.
fn PlainWorld.writes_of_move(
  self,
  held: Set<Point>,
  dx: Int,
  dy: Int,
  strength: Int,
) -> List<(Point, Material)>? {
  var writes = List<(Point, Material)>()
  for (back_x, back_y) in held {
    if held.has((back_x - dx, back_y - dy)) { continue }

    // These are the shape's cells in one line, from the back, and then those that it looks at.
    var line = List<Material>(), x = back_x, y = back_y, size = 0
    while held.has((x, y)) or (line.size <= size + strength and @state_at(x, y) is not :solid) {
      line.push(@get(x, y))
      size += Int(held.has((x, y)))
      (x, y) = (x + dx, y + dy)
    }

    ahead = line[size..]
    nearest_fluid = ahead.find_where(cell => @materials.definitions[cell].state is :fluid)
    gap = size + try (ahead.find(air) else nearest_fluid)
    for n, material in [line[gap]] + line[..gap] {
      writes.push(((back_x + n * dx, back_y + n * dy), material))
    }
  }

  writes
}

fn PlainWorld.state_at(self, x: Int, y: Int) -> State { @materials.definitions[@get(x, y)].state }

fn covers(shape: Shape, x: Int, y: Int) -> Bool {
  match shape {
    :rectangle(left, top, width, height) => left <= x < left + width and top <= y < top + height
    :circle(center_x, center_y, radius) =>
      (x - center_x).pow(2) + (y - center_y).pow(2) <= radius.pow(2)
  }
}

// A block's cells are numbered 0 and 1 along its top, and 2 and 3 along its bottom.
type Cells = [Material; 4]

pub fn PlainWorld.step(edit self) {
  shift = @steps % 2
  step_dice = dice.for_step(@seed, @steps)
  for j in 0..=@height / 2 {
    for i in 0..=@width / 2 {
      (x, y) = (2 * i - shift, 2 * j - shift)
      var cells: Cells = [@get(x, y), @get(x + 1, y), @get(x, y + 1), @get(x + 1, y + 1)]
      rolls = step_dice.for_strip(i / 64, j)
      react(@materials, edit cells, die => rolls.roll(die, i % 64))
      move(@materials.definitions, edit cells, die => rolls.roll(die, i % 64))
      for corner, material in cells { @set(x + corner % 2, y + corner / 2, material) }
    }
  }

  @steps += 1
}

const decay_dice: [Die; 4] = [
  :top_left_decay,
  :top_right_decay,
  :bottom_left_decay,
  :bottom_right_decay,
]

fn react(materials: Materials, edit cells: Cells, roll: fn(Die) -> u8) {
  before = copy cells
  (first_partner, second_partner) = if roll(:pairing) < 128 { (1, 2) } else { (2, 1) }
  for (at, partner, die) in [
    (0, first_partner, Die.first_reaction),
    (3, second_partner, Die.second_reaction),
  ] {
    for reaction in materials.reactions {
      if reaction.of == (before[at], before[partner]) {
        if roll(die) < reaction.chance { (cells[at], cells[partner]) = reaction.into }
      } else if reaction.of == (before[partner], before[at]) {
        if roll(die) < reaction.chance { (cells[partner], cells[at]) = reaction.into }
      }
    }
  }

  for corner, material in before {
    for decay in materials.decays {
      if decay.of == material
          and cells[corner] == material
          and roll(decay_dice[corner]) < decay.chance {
        cells[corner] = decay.into
      }
    }
  }
}

fn sinks(upper: Definition, lower: Definition) -> Bool {
  match (upper.state, lower.state) {
    (:solid, _) | (_, :solid) | (:powder, :powder) => false
    else => upper.density > lower.density
  }
}

fn flows(left: Definition, right: Definition) -> Bool {
  left.state is :fluid and right.state is :fluid and left.density != right.density
}

const move_dice: [Die; 2] = [:first_move, :second_move]

fn move(definitions: [Definition], edit cells: Cells, roll: fn(Die) -> u8) {
  corners: [read Definition; 4] = [
    definitions[cells[0]],
    definitions[cells[1]],
    definitions[cells[2]],
    definitions[cells[3]],
  ]

  // Where each of the top two cells could sink to: straight down, or else diagonally.
  var targets: [Int?; 2] = [none, none]
  for from in 0..2 {
    is_walled_in = corners[1 - from].state is :solid and corners[from + 2].state is :solid
    if sinks(corners[from], corners[from + 2]) {
      targets[from] = from + 2
    } else if sinks(corners[from], corners[3 - from]) and not is_walled_in {
      targets[from] = 3 - from
    }
  }

  if targets[0] is none and targets[1] is none {
    for row in 0..2 {
      (left, right) = (2 * row, 2 * row + 1)
      friction = max(corners[left].friction, corners[right].friction)
      if flows(corners[left], corners[right]) and roll(move_dice[row]) >= friction {
        cells.swap(left, right)
      }
    }

    return
  }

  if targets[0] != 2
      and targets[1] != 3
      and flows(corners[0], corners[1])
      and flows(corners[2], corners[3]) {
    if corners.all(corner => roll(:surge) >= corner.friction) {
      cells = [cells[1], cells[0], cells[3], cells[2]]
      return
    }
  }

  // Slides go first, and each place can be taken once.
  var is_taken = [false; 4]
  for is_slide in [true, false] {
    for from in 0..2 {
      to = targets[from] else continue
      if is_slide != (to == 3 - from) or is_taken[to] { continue }
      friction = if is_slide { max(corners[from].friction, corners[to].friction) } else { 0 }
      if roll(move_dice[from]) >= max(friction, corners[to].drag) {
        cells.swap(from, to)
        is_taken[to] = true
      }
    }
  }
}
