// Moves a shape through the world, a cell at a time. lines.stet explains lines and positions.

part of world

// The most moves that a shove makes.
pub type Distance = Int where 0 <= it <= 255

// How many cells a shove can push ahead of it, in each line.
pub type Strength = Int where 0 <= it <= 255

// Moves everything in a shape by up to `distance` cells, and returns how far it went before it was
// blocked. A shape that's empty, holds any wall or isn't wholly inside the world doesn't move.
pub fn World.shove(
  edit self,
  shape: Shape,
  direction: Direction,
  distance: Distance,
  strength: Strength = 0,
) -> Distance {
  if not shape.fits_in(@width(), @height()) or @totals_in(shape)[wall] > 0 { return 0 }
  for moved in 0..distance {
    if not @try_move(shape, direction, moved, strength) { return moved }
  }

  distance
}

// Makes the next move of a shape that has made `moved` of them, unless any of its lines is blocked.
fn World.try_move(
  edit self,
  shape: Shape,
  direction: Direction,
  moved: Distance,
  strength: Strength,
) -> Bool {
  (first, end) = direction.lines(shape)
  var gaps = List<Int>()
  for line in first..end {
    (_, ahead) = direction.extent(shape, line)
    gaps.push(@find_gap(direction, line, ahead + moved, strength) else return false)
  }

  for line in first..end {
    (back, _) = direction.extent(shape, line)
    @advance(direction, line, back + moved, gaps[line - first])
  }

  true
}

// The nearest air that's in reach, or else the nearest other fluid.
fn World.find_gap(self, direction: Direction, line: Int, ahead: Int, strength: Strength) -> Int? {
  var fluid: Int? = none
  for at in ahead..ahead + strength + 1 {
    (x, y) = direction.cell(line, at)
    material = @get(x, y)
    if material == air { return at }
    match @materials.definitions[material].state {
      :solid => break
      :powder => {}
      :fluid => fluid = fluid else at
    }
  }

  fluid
}

// Moves the cells from `back` up to the gap along by one, and puts what was in the gap behind them.
fn World.advance(edit self, direction: Direction, line: Int, back: Int, gap: Int) {
  (gap_x, gap_y) = direction.cell(line, gap)
  var carried = @get(gap_x, gap_y)
  for at in back..gap + 1 {
    (x, y) = direction.cell(line, at)
    carried = @exchange(x, y, carried)
  }
}

// Puts a material in a cell, wakes it if that's a change, and returns what was there.
fn World.exchange(edit self, x: Size, y: Size, material: Material) -> Material {
  was = @get(x, y)
  if was != material {
    _ = @grid.fill(x, x + 1, y, material, none)
    @sleep.wake(x, x + 1, y)
  }

  was
}
