// A world of cells, which a game edits, steps and reads.

part shoving, proofs/counting, proofs/shoving, proofs/world

import bytes
import ./dice
import ./files { LoadError }
import ./grid { Grid, Layout, Side, max_side }
import ./lines { Direction, Position, holds, x_of, y_of }
import ./materials { Material, MaterialError, Materials, Reaction, air, max_materials, wall }
import ./pairs
import ./rules { Quad }
import ./shapes { Coordinate, Shape }
import ./sleep { Shift, Sleep }
import ./snapshot { Snapshot }
import ./stepping { Physics, is_sleep_safe }

// x runs to the right and y runs down, from (0, 0) at the top left.
pub type World {
  pub readonly materials: Materials,
  pub readonly seed: u64,
  // How many steps it has taken.
  pub readonly steps: Size = 0,
  physics: Physics,
  grid: Grid,
  sleep: Sleep,
} where sleep.layout == grid.layout
  claim identical(@physics.materials, @materials)
  // The padding is all wall, and whatever could change in the next step is awake for it.
  claim @grid.is_walled() and is_sleep_safe(@materials, @grid, @sleep, @steps % 2)
  // Only add_reaction changes what it was made with, and that only adds to its reactions. So a
  // session can save its size, seed, definitions and decays from the world as it is at the end.
  claim every pub method except [add_reaction] {
    @is_made_with(old @materials, (old self).width(), (old self).height(), old @seed)
  }

// Whether it has this set of materials, this size and this seed.
spec fn World.is_made_with(
  self,
  materials: Materials,
  width: Side,
  height: Side,
  seed: u64,
) -> Bool {
  identical(@materials, materials) and @width() == width and @height() == height and @seed == seed
}

// A world that's full of air. The seed decides every random choice that it will make.
pub fn World.new(take materials: Materials, width: Side, height: Side, seed: u64) -> World {
  claim result.is_made_with(old materials, width, height, seed) and result.steps == 0
  claim every y in 0..height {
    every x in 0..width { result.get(x, y) == air }
  }

  World.of(materials, seed, 0, Grid.new(Layout { width, height }))
}

fn World.of(take materials: Materials, seed: u64, steps: Size, take grid: Grid) -> World {
  proved require grid.is_walled()
  claim identical(result.grid, old grid) and identical(result.materials, old materials)
  claim result.seed == seed and result.steps == steps

  (physics, sleep) = (Physics.new(materials), Sleep.new(grid.layout))
  proof stepping.all_awake_is_safe(materials, grid, sleep, steps % 2)
  World { materials, seed, steps, physics, grid, sleep }
}

// A world with the given cells, row by row, as a level editor or a picture would have them.
pub fn World.from_cells(
  take materials: Materials,
  width: Side,
  height: Side,
  seed: u64,
  cells: [Material],
) -> World fails MaterialError {
  require cells.size == width * height
  claim succeeds == every cell in cells { (old materials).has(cell) }
  claim if succeeds {
    result.is_made_with(old materials, width, height, seed) and result.steps == 0
  }

  claim if succeeds {
    every y in 0..height {
      every x in 0..width { result.get(x, y) == cells[y * width + x] }
    }
  }

  materials.check_defined(cells)
  var grid = Grid.new(Layout { width, height })
  for y in 0..height {
    invariant every row in 0..y {
      every x in 0..width { grid.cell(x, row) == cells[row * width + x] }
    }

    grid.set_row(y, cells.chunk(y, width))
  }

  World.of(materials, seed, 0, grid)
}

pub fn World.width(self) -> Side { @grid.layout.width }

pub fn World.height(self) -> Side { @grid.layout.height }

// Anywhere outside the world is wall.
pub fn World.get(self, x: Int, y: Int) -> Material { @grid.get(x, y) }

// Fills out with the cells from (x, y) rightward. It's the quick way to draw what a camera sees.
pub fn World.read_row(self, x: Coordinate, y: Coordinate, edit out: [Material]) {
  claim every i in 0..out.size { out[i] == @get(x + i, y) }

  left = max(x, 0)
  right = min(x + out.size, @width())
  if left >= right or not 0 <= y < @height() {
    out.fill(wall)
    return
  }

  if left > x { out[..left - x].fill(wall) }
  @grid.read(left, y, edit out[left - x..right - x])
  if right - x < out.size { out[right - x..].fill(wall) }
}

// Every cell, row by row.
pub fn World.cells(self) -> List<Material> {
  claim result.size == @width() * @height()
  claim every y in 0..@height() {
    every x in 0..@width() { result[y * @width() + x] == @get(x, y) }
  }

  var cells = List<Material>.filled(@width() * @height(), wall)
  for y in 0..@height() { @grid.read(0, y, edit cells.chunk(y, @width())) }
  cells
}

// How many cells each material has.
pub fn World.totals(self) -> [Int; max_materials] { @grid.totals() }

// How many cells each material has in the part of a shape that's inside the world.
pub fn World.totals_in(self, shape: Shape) -> [Int; max_materials] {
  claim every material: Material {
    result[material] == @amount_in_shape_above(shape, @height(), material)
  }

  claim terminates
  claim never panics

  var totals = [0; max_materials]
  (top, bottom) = shape.rows()
  proof @rows_add_nothing(shape, 0, top)
  for y in max(top, 0)..min(bottom, @height()) {
    invariant every material: Material {
      totals[material] == @amount_in_shape_above(shape, y, material)
    }

    (start, end) = shape.columns(y)

    // The cells that the loop skips, on either side, aren't in the shape.
    proof @columns_add_nothing(shape, y, 0, start)
    for x in max(start, 0)..min(end, @width()) {
      invariant every material: Material {
        totals[material]
          == @amount_in_shape_above(shape, y, material)
            + @amount_in_shape_left_of(shape, x, y, material)
      }

      totals[@get(x, y)] += 1
    }

    proof @columns_add_nothing(shape, y, end, @width())
  }

  proof @rows_add_nothing(shape, bottom, @height())
  totals
}

// How many cells of a material are in both the shape and the world, above row y.
spec fn World.amount_in_shape_above(self, shape: Shape, y: Int, material: Material) -> Int {
  claim 0 <= result <= max(y, 0) * max_side

  if y <= 0 { return 0 }
  @amount_in_shape_above(shape, y - 1, material)
    + @amount_in_shape_left_of(shape, @width(), y - 1, material)
}

// The same for row y, to the left of x.
spec fn World.amount_in_shape_left_of(
  self,
  shape: Shape,
  x: Int,
  y: Int,
  material: Material,
) -> Int {
  claim 0 <= result <= max(x, 0)

  if x <= 0 { return 0 }
  here = if shapes.covers(shape, x - 1, y) { @amount_at(x - 1, y, material) } else { 0 }
  @amount_in_shape_left_of(shape, x - 1, y, material) + here
}

// The cells that were asked for change, and no others.
internal spec fn is_paint(
  before: World,
  after: World,
  shape: Shape,
  material: Material,
  replacing: Material?,
) -> Bool {
  every y in 0..after.height() {
    every x in 0..after.width() {
      after.get(x, y)
        == if shapes.covers(shape, x, y) {
          pairs.painted(before.get(x, y), material, replacing)
        } else {
          before.get(x, y)
        }
    }
  }
}

// Fills the part of a shape that's inside the world, and returns how many cells that changed. To
// dig, paint air. If `replacing` is given, only cells of that material change.
pub fn World.paint(edit self, shape: Shape, material: Material, replacing: Material? = none) -> Size
    fails MaterialError {
  claim terminates
  claim never panics
  claim if fails { identical(self, old self) }
  claim succeeds == (@materials.has(material) and @materials.has(replacing else material))
  claim @steps == old @steps

  // A session only records the edits that don't return 0.
  claim if succeeds and result == 0 {
    every y in 0..@height() {
      every x in 0..@width() { @get(x, y) == (old self).get(x, y) }
    }
  }

  claim if succeeds { is_paint(old self, self, shape, material, replacing) }

  @materials.check_defined([material, replacing else material])
  (top, bottom) = shape.rows()
  prove every y in 0..@height() {
    every x in 0..@width() { top <= y < bottom or not shapes.covers(shape, x, y) }
  }

  var changed = 0
  for y in max(top, 0)..min(bottom, @height()) {
    // A row has at most max_side bytes of two cells each, so the count can't overflow.
    invariant changed <= y * 2 * max_side
    invariant @grid.is_walled() and is_sleep_safe(@materials, @grid, @sleep, @steps % 2)
    invariant every row in 0..@height() {
      every x in 0..@width() {
        @grid.cell(x, row)
          == if row < y and shapes.covers(shape, x, row) {
            pairs.painted((old @grid).cell(x, row), material, replacing)
          } else {
            (old @grid).cell(x, row)
          }
      }
    }

    invariant changed > 0 or every row in 0..@height() {
      every x in 0..@width() { @grid.cell(x, row) == (old @grid).cell(x, row) }
    }

    (start, end) = shape.columns(y)
    (left, right) = (max(start, 0), min(end, @width()))
    if left >= right { continue }
    spec (grid_was, sleep_was) = (@grid, @sleep)
    changed_in_row = @grid.fill(left, right, y, material, replacing)
    if changed_in_row > 0 { @sleep.wake(left, right, y) }
    proof stepping.edit_keeps_sleep_safe(@materials, grid_was, @grid, sleep_was, @sleep, @steps % 2)
    changed += changed_in_row
  }

  changed
}

// The reaction is listed last, and nothing else that a game can read changes, apart from sleep.
internal spec fn is_addition(before: World, after: World, reaction: Reaction) -> Bool {
  after.materials.reactions == before.materials.reactions + [reaction]
    and after.materials.definitions == before.materials.definitions
    and after.materials.decays == before.materials.decays
    and after.width() == before.width()
    and after.height() == before.height()
    and after.seed == before.seed
    and after.steps == before.steps
    and every y in 0..after.height() {
      every x in 0..after.width() { after.get(x, y) == before.get(x, y) }
    }
}

// Adds a reaction to this world's own materials, to apply from the next step on. It's refused for
// the same reasons as in Materials.add_reaction.
pub fn World.add_reaction(edit self, reaction: Reaction) fails MaterialError {
  claim succeeds == (old @materials).accepts(reaction)
  claim if succeeds { is_addition(old self, self, reaction) } else { identical(self, old self) }
  claim terminates
  claim never panics

  @materials.add_reaction(reaction)
  @physics = Physics.new(@materials)

  // Cells that were at rest may now react, wherever they are.
  @sleep = Sleep.new(@grid.layout)
  proof stepping.all_awake_is_safe(@materials, @grid, @sleep, @steps % 2)
}

// The cells of block (i, j). In odd steps, the blocks are shifted up and to the left by one cell.
spec fn World.quad(self, shift: Shift, i: Size, j: Size) -> Quad {
  (x, y) = (2 * i - shift, 2 * j - shift)
  Quad.of(@get(x, y), @get(x + 1, y), @get(x, y + 1), @get(x + 1, y + 1))
}

// How many of the world's cells are of a material.
spec fn World.amount(self, material: Material) -> Int { @amount_above(@height(), material) }

// The same for the rows above y.
spec fn World.amount_above(self, y: Int, material: Material) -> Int {
  if y <= 0 { return 0 }
  @amount_above(y - 1, material) + @amount_left_of(@width(), y - 1, material)
}

// The same for row y, to the left of x.
spec fn World.amount_left_of(self, x: Int, y: Int, material: Material) -> Int {
  if x <= 0 { return 0 }
  @amount_left_of(x - 1, y, material) + @amount_at(x - 1, y, material)
}

spec fn World.amount_at(self, x: Int, y: Int, material: Material) -> Int {
  opaque

  Int(0 <= x < @width() and 0 <= y < @height() and @get(x, y) == material)
}

// The plain version of a step.
internal spec fn is_step(before: World, after: World) -> Bool {
  (shift, rolls) = (before.steps % 2, dice.for_step(before.seed, before.steps))
  after.width() == before.width()
    and after.height() == before.height()
    and every j in 0..before.height() / 2 + 1 {
      every i in 0..before.width() / 2 + 1 {
        after.quad(shift, i, j)
          == rules.stepped(before.materials, before.quad(shift, i, j), rolls, i, j)
      }
    }
}

// Advances the world by one step, in which a cell moves by at most one row and one column.
pub fn World.step(edit self) {
  // Every block follows the rules, as if nothing were asleep. That includes those on the edges,
  // whose cells outside the world are wall before and after.
  claim is_step(old self, self)
  claim @steps == old @steps + 1
  claim terminates
  claim never panics except [count_next_step]

  // Moving never creates or destroys material.
  claim every material: Material {
    if rules.is_inert(@materials, material) { @amount(material) == (old self).amount(material) }
  }

  @physics.step(edit @grid, edit @sleep, @seed, @steps)
  @steps = count_next_step(@steps)
  proof grid_step_is_step(old self, self)
  proof step_keeps_amounts(old self, self)
}

// This overflows after 2^56 steps.
fn count_next_step(steps: Size) -> Size { steps + 1 }

// Whether no roll could change either of the blocks that hold a cell.
spec fn World.is_at_rest(self, x: Size, y: Size) -> Bool {
  not rules.can_change(@materials, @quad(0, x / 2, y / 2))
    and not rules.can_change(@materials, @quad(1, (x + 1) / 2, (y + 1) / 2))
}

// Whether steps will skip this cell until something disturbs it.
pub fn World.is_asleep(self, x: Int, y: Int) -> Bool {
  claim if result and 0 <= x < @width() and 0 <= y < @height() { @is_at_rest(x, y) }
  claim never panics

  proof @skipped_cell_is_at_rest(x, y)
  not @grid.layout.has(x, y) or @sleep.is_asleep(x, y)
}

// Whether everything is asleep, so that no cell will change before the next edit.
pub fn World.is_settled(self) -> Bool {
  claim every y in 0..@height() {
    every x in 0..@width() { not result or @is_at_rest(x, y) }
  } by {
    @skipped_cell_is_at_rest(x, y)
  }

  @sleep.is_all_asleep()
}

// The world as it is now, with its materials. Once it's loaded, it carries on as this one will.
pub fn World.save(self) -> List<u8> {
  cells = @packed_cells()
  saved = @snapshot(cells)
  files.write(
    :world,
    files.base_version,
    saved.size(),
    (edit file) => bytes.encode_to(saved, edit file),
  )
}

pub fn World.load(file: [u8]) -> World fails LoadError {
  World.from_snapshot(bytes.try_decode<Snapshot>(files.unwrap(:world, file)) else fail :damaged)
}

internal fn World.packed_cells(self) -> List<u8> {
  claim @grid.is_packed_in(result)

  @grid.packed()
}

internal fn World.snapshot(self, cells: [u8]) -> Snapshot {
  Snapshot {
    definitions: snapshot.game_definitions(@materials),
    reactions: @materials.reactions,
    decays: @materials.decays,
    width: @width(),
    height: @height(),
    seed: @seed,
    steps: @steps,
    cells,
  }
}

internal fn World.from_snapshot(saved: Snapshot) -> World fails LoadError {
  claim if succeeds {
    result.width() == saved.width
      and result.height() == saved.height
      and result.seed == saved.seed
      and result.steps == saved.steps
      and result.grid.is_packed_in(saved.cells)
  }

  if saved.steps > snapshot.max_saved_steps { fail :damaged }
  count = saved.width * saved.height
  if saved.cells.size != count.ceil_div(2) { fail :damaged }
  materials = saved.materials() catch _ { fail :damaged }
  if not materials.has(pairs.highest(saved.cells, count)) { fail :damaged }
  var grid = Grid.new(Layout { width: saved.width, height: saved.height })
  grid.set_packed(saved.cells)
  World.of(materials, saved.seed, saved.steps, grid)
}
