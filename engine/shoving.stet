// Moves a shape through the world, a cell at a time. lines.stet explains lines and positions.

part of world

// The most moves that a shove makes.
pub type Distance = Int where 0 <= it <= 255

// How many cells a shove can push ahead of it, in each line.
pub type Strength = Int where 0 <= it <= 255

// Moves everything in a shape by up to `distance` cells, and returns how far it went before it was
// blocked. A shape that's empty, holds any wall or isn't wholly inside the world doesn't move.
pub fn World.shove(
  edit self,
  shape: Shape,
  direction: Direction,
  distance: Distance,
  strength: Strength = 0,
) -> Distance {
  claim is_shove(old self, self, shape, direction, distance, strength, result)
  claim @steps == old @steps
  claim terminates
  claim never panics

  // It wakes nothing either.
  claim if result == 0 { identical(self, old self) }

  proof @shape_has_some(shape, @height(), wall)
  if not shape.fits_in(@width(), @height()) or @totals_in(shape)[wall] > 0 { return 0 }
  for moved in 0..distance {
    invariant has_moved(old self, self, shape, direction, moved)
    invariant moved > 0 or identical(self, old self)

    if not @try_move(shape, direction, moved, strength) { return moved }
  }

  distance
}

// Makes the next move of a shape that has made `moved` of them, unless any of its lines is blocked.
fn World.try_move(
  edit self,
  shape: Shape,
  direction: Direction,
  moved: Distance,
  strength: Strength,
) -> Bool {
  proved require shape.fits_in(@width(), @height())
  proved require every line: Int {
    every at: Int {
      not holds(shape, direction, line, at - moved) or @in_line(direction, line, at) != wall
    }
  }

  claim result == not (old self).is_blocked(shape, direction, moved, strength)
  claim if result {
    is_move(old self, self, shape, direction, moved, strength)
  } else {
    identical(self, old self)
  }

  claim is_rearranged(old self, self)
  claim if result {
    every line: Int {
      every at: Int {
        if holds(shape, direction, line, at - moved) {
          @in_line(direction, line, at + 1) == (old self).in_line(direction, line, at)
        } else if (old self).is_solid_at(direction, line, at) {
          @in_line(direction, line, at) == (old self).in_line(direction, line, at)
            and not holds(shape, direction, line, at - moved - 1)
        } else {
          true
        }
      }
    }
  }

  (first, end) = direction.lines(shape)
  var gaps = List<Position>()
  for line in first..end {
    invariant gaps.size == line - first
    invariant every done in first..line {
      @is_gap(
        direction,
        done,
        direction.extent(shape, done).1 + moved,
        strength,
        gaps[done - first],
      )
    }

    (_, ahead) = direction.extent(shape, line)
    prove holds(shape, direction, line, ahead - 1) and not holds(shape, direction, line, ahead)
    prove @has_gap(direction, line, ahead + moved, strength)
      or @is_blocked(shape, direction, moved, strength)
    gaps.push(@find_gap(direction, line, ahead + moved, strength) else return false)
  }

  for line in first..end {
    invariant is_rearranged(old self, self)
    invariant every other: Int {
      every at: Int {
        @in_line(direction, other, at)
          == if first <= other < line {
            back = direction.extent(shape, other).0 + moved
            (old self).advanced(direction, other, back, gaps[other - first], at)
          } else {
            (old self).in_line(direction, other, at)
          }
      }
    }

    (back, _) = direction.extent(shape, line)
    @advance(direction, line, back + moved, gaps[line - first])
  }

  true
}

// The nearest air that's in reach, or else the nearest other fluid.
fn World.find_gap(
  self,
  direction: Direction,
  line: Position,
  ahead: Position,
  strength: Strength,
) -> Position? {
  require ahead + strength <= 1 << 32
  claim (result is not none) == @has_gap(direction, line, ahead, strength)
  claim if result is some(gap) { @is_gap(direction, line, ahead, strength, gap) }

  var fluid: Position? = none
  for at in ahead..ahead + strength + 1 {
    invariant every seen in ahead..at {
      not @is_solid_at(direction, line, seen) and @in_line(direction, line, seen) != air
    }

    invariant every seen in ahead..(fluid else at) { not @is_fluid_at(direction, line, seen) }
    invariant if fluid is some(gap) { ahead <= gap < at and @is_fluid_at(direction, line, gap) }

    material = @get_in_line(direction, line, at)
    if material == air { return at }
    match @materials.state_of(material) {
      :solid => break
      :powder => {}
      :fluid => fluid = fluid else at
    }
  }

  fluid
}

// Moves the cells from `back` up to the gap along by one, and puts what was in the gap behind them.
fn World.advance(edit self, direction: Direction, line: Position, back: Position, gap: Position) {
  proved require back <= gap, every at in back..gap + 1 { @in_line(direction, line, at) != wall }
  claim is_rearranged(old self, self)
  claim every other: Int {
    every at: Int {
      @in_line(direction, other, at)
        == if other == line {
          (old self).advanced(direction, line, back, gap, at)
        } else {
          (old self).in_line(direction, other, at)
        }
    }
  }

  spec in_gap = @in_line(direction, line, gap)
  var carried = @get_in_line(direction, line, gap)
  for at in back..gap + 1 {
    invariant differ_only_in_cells(old self, self)
    invariant carried == (old self).in_line(direction, line, if at == back { gap } else { at - 1 })
    invariant every material: Material {
      @amount(material) + Int(carried == material)
        == (old self).amount(material) + Int(in_gap == material)
    }

    invariant every other: Int {
      every place: Int {
        @in_line(direction, other, place)
          == if other == line and place < at {
            (old self).advanced(direction, line, back, gap, place)
          } else {
            (old self).in_line(direction, other, place)
          }
      }
    }

    carried = @exchange(direction, line, at, carried)
  }
}

fn World.get_in_line(self, direction: Direction, line: Position, at: Position) -> Material {
  claim result == @in_line(direction, line, at)

  (x, y) = direction.cell(line, at)
  @get(x, y)
}

// Puts a material in a cell, wakes it if that's a change, and returns what was there.
fn World.exchange(
  edit self,
  direction: Direction,
  line: Position,
  at: Position,
  material: Material,
) -> Material {
  proved require @in_line(direction, line, at) != wall
  claim result == (old self).in_line(direction, line, at) and differ_only_in_cells(old self, self)
  claim every other: Int {
    every place: Int {
      @in_line(direction, other, place)
        == if other == line and place == at {
          material
        } else {
          (old self).in_line(direction, other, place)
        }
    }
  }

  claim every kind: Material {
    @amount(kind) + Int(result == kind) == (old self).amount(kind) + Int(material == kind)
  }

  (x, y) = direction.cell(line, at)
  was = @get(x, y)
  if was != material {
    _ = @grid.fill(x, x + 1, y, material, none)
    @sleep.wake(x, x + 1, y)
    proof stepping.edit_keeps_sleep_safe(
      @materials,
      old @grid,
      @grid,
      old @sleep,
      @sleep,
      @steps % 2,
    )
    proof one_cell_changes_amounts(old self, self, x, y)
  }

  was
}

// What a shove that made this many moves has to have done.
internal spec fn is_shove(
  before: World,
  after: World,
  shape: Shape,
  direction: Direction,
  distance: Distance,
  strength: Strength,
  moves: Distance,
) -> Bool {
  if not before.can_shove(shape) { return moves == 0 }
  has_moved(before, after, shape, direction, moves)
    and (moves == distance
      or (moves < distance and after.is_blocked(shape, direction, moves, strength)))
}

spec fn World.can_shove(self, shape: Shape) -> Bool {
  shapes.is_within(shape, @width(), @height()) and every y in 0..@height() {
    every x in 0..@width() { not shapes.covers(shape, x, y) or @get(x, y) != wall }
  }
}

// All that was in the shape has traveled together. No solid outside it has moved or been run over,
// and no material has been made or lost.
spec fn has_moved(
  before: World,
  after: World,
  shape: Shape,
  direction: Direction,
  moves: Int,
) -> Bool {
  is_rearranged(before, after) and every line: Int {
    every at: Int {
      if holds(shape, direction, line, at) {
        after.in_line(direction, line, at + moves) == before.in_line(direction, line, at)
      } else if before.is_solid_at(direction, line, at) {
        after.in_line(direction, line, at) == before.in_line(direction, line, at)
          and not holds(shape, direction, line, at - moves)
      } else {
        true
      }
    }
  }
}

// The materials, size, seed and count of steps are as they were. Any cell may have changed.
spec fn differ_only_in_cells(before: World, after: World) -> Bool {
  after.is_made_with(before.materials, before.width(), before.height(), before.seed)
    and after.steps == before.steps
}

// Cells may have changed places, but each material also has the total that it had.
spec fn is_rearranged(before: World, after: World) -> Bool {
  differ_only_in_cells(before, after)
    and every material: Material { after.amount(material) == before.amount(material) }
}

// The cell at a position in a line.
spec fn World.in_line(self, direction: Direction, line: Int, at: Int) -> Material {
  opaque

  (x, y) = (x_of(direction, line, at), y_of(direction, line, at))
  if 0 <= x < @width() and 0 <= y < @height() { @get(x, y) } else { wall }
}

spec fn World.is_solid_at(self, direction: Direction, line: Int, at: Int) -> Bool {
  rules.is_solid(@materials, @in_line(direction, line, at))
}

spec fn World.is_fluid_at(self, direction: Direction, line: Int, at: Int) -> Bool {
  rules.state(@materials, @in_line(direction, line, at)) is :fluid
}

// Whether a position is one of the strength + 1 from `ahead` on, and short of the first solid.
spec fn World.is_in_reach(
  self,
  direction: Direction,
  line: Int,
  ahead: Int,
  strength: Int,
  at: Int,
) -> Bool {
  ahead <= at <= ahead + strength
    and every nearer in ahead..at + 1 { not @is_solid_at(direction, line, nearer) }
}

spec fn World.has_gap(self, direction: Direction, line: Int, ahead: Int, strength: Int) -> Bool {
  opaque

  any at in ahead..ahead + strength + 1 {
    @is_in_reach(direction, line, ahead, strength, at) and @is_fluid_at(direction, line, at)
  }
}

spec fn World.is_gap(
  self,
  direction: Direction,
  line: Int,
  ahead: Int,
  strength: Int,
  gap: Int,
) -> Bool {
  if not @is_in_reach(direction, line, ahead, strength, gap) { return false }
  if @in_line(direction, line, gap) == air {
    return every at in ahead..gap { @in_line(direction, line, at) != air }
  }

  @is_fluid_at(direction, line, gap)
    and (every at in ahead..gap { not @is_fluid_at(direction, line, at) })
    and every at in ahead..ahead + strength + 1 {
      @in_line(direction, line, at) != air or not @is_in_reach(direction, line, ahead, strength, at)
    }
}

// Whether some line has no gap ahead of a shape that has made this many moves.
spec fn World.is_blocked(
  self,
  shape: Shape,
  direction: Direction,
  moves: Int,
  strength: Int,
) -> Bool {
  opaque

  any line: Int {
    any front: Int {
      holds(shape, direction, line, front)
        and not holds(shape, direction, line, front + 1)
        and not @has_gap(direction, line, front + 1 + moves, strength)
    }
  }
}

// Each of the shape's lines has advanced into its gap, and no other cell has changed.
spec fn is_move(
  before: World,
  after: World,
  shape: Shape,
  direction: Direction,
  moves: Int,
  strength: Int,
) -> Bool {
  opaque

  (first, end) = direction.lines(shape)
  (every line: Int {
    every at: Int {
      first <= line < end
        or after.in_line(direction, line, at) == before.in_line(direction, line, at)
    }
  })
    and every line in first..end {
      (back, ahead) = direction.extent(shape, line)
      any gap in ahead + moves..ahead + moves + strength + 1 {
        before.is_gap(direction, line, ahead + moves, strength, gap) and every at: Int {
          after.in_line(direction, line, at)
            == before.advanced(direction, line, back + moves, gap, at)
        }
      }
    }
}

// What a move leaves at a position in a line.
spec fn World.advanced(
  self,
  direction: Direction,
  line: Int,
  back: Int,
  gap: Int,
  at: Int,
) -> Material {
  @in_line(direction, line, if at == back { gap } else if back < at <= gap { at - 1 } else { at })
}
