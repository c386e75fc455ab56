// What a step of the padded grid means for the cells that a game can read.

part of world

proof fn World.quad_is_in_grid(self, shift: Shift, i: Size, j: Size) {
  require i <= @width() / 2, j <= @height() / 2
  claim @quad(shift, i, j) == @grid.quad(shift, i, j)
}

proof fn World.skipped_block_is_at_rest(self, shift: Shift, i: Size, j: Size) {
  require i <= @width() / 2, j <= @height() / 2
  claim if @sleep.skips(shift, i, j) { not rules.can_change(@materials, @quad(shift, i, j)) }

  prove stepping.is_block_safe(@materials, @grid, @sleep, @steps % 2, i, j)
}

proof fn World.skipped_cell_is_at_rest(self, x: Int, y: Int) {
  claim if @grid.layout.has(x, y)
      and @sleep.skips(0, x / 2, y / 2)
      and @sleep.skips(1, (x + 1) / 2, (y + 1) / 2) {
    @is_at_rest(x, y)
  }

  // A cell is in one block of each shift.
  if @grid.layout.has(x, y) {
    @skipped_block_is_at_rest(0, x / 2, y / 2)
    @skipped_block_is_at_rest(1, (x + 1) / 2, (y + 1) / 2)
  }
}

proof fn grid_step_is_step(before: World, after: World) {
  spec (shift, rolls) = (before.steps % 2, dice.for_step(before.seed, before.steps))

  require after.grid.layout == before.grid.layout
  require stepping.is_grid_stepped(before.materials, before.grid, after.grid, rolls, shift)

  claim is_step(before, after)

  prove every j in 0..before.height() / 2 + 1 {
    every i in 0..before.width() / 2 + 1 {
      after.quad(shift, i, j)
        == rules.stepped(before.materials, before.quad(shift, i, j), rolls, i, j)
    }
  } by {
    before.quad_is_in_grid(shift, i, j)
  }
}

// Whether this is a step in which a material can only move.
spec fn is_inert_step(before: World, after: World, material: Material) -> Bool {
  is_step(before, after) and rules.is_inert(before.materials, material)
}

spec fn World.amount_in_block(self, x: Int, y: Int, material: Material) -> Int {
  @amount_at(x, y, material)
    + @amount_at(x + 1, y, material)
    + @amount_at(x, y + 1, material)
    + @amount_at(x + 1, y + 1, material)
}

proof fn block_keeps_amount(before: World, after: World, i: Size, j: Size, material: Material) {
  spec shift = before.steps % 2
  spec (x, y) = (2 * i - shift, 2 * j - shift)

  require is_inert_step(before, after, material), i <= before.width() / 2, j <= before.height() / 2

  claim after.amount_in_block(x, y, material) == before.amount_in_block(x, y, material)

  prove after.quad(shift, i, j).count(material) == before.quad(shift, i, j).count(material)
  cell_is_counted(before, after, x, y, material)
  cell_is_counted(before, after, x + 1, y, material)
  cell_is_counted(before, after, x, y + 1, material)
  cell_is_counted(before, after, x + 1, y + 1, material)
}

proof fn cell_is_counted(before: World, after: World, x: Int, y: Int, material: Material) {
  require after.width() == before.width(), after.height() == before.height()
  require -1 <= x <= max_side + 1, -1 <= y <= max_side + 1
  claim after.amount_at(x, y, material) - before.amount_at(x, y, material)
    == Int(after.get(x, y) == material) - Int(before.get(x, y) == material)
}

// How many cells of a material rows y and y + 1 have, to the left of x.
spec fn World.amount_in_two_rows(self, x: Int, y: Int, material: Material) -> Int {
  @amount_left_of(x, y, material) + @amount_left_of(x, y + 1, material)
}

proof fn World.two_more_columns(self, x: Int, y: Int, material: Material) {
  require x >= -1
  claim @amount_in_two_rows(x + 2, y, material)
    == @amount_in_two_rows(x, y, material) + @amount_in_block(x, y, material)
}

proof fn blocks_keep_amount(before: World, after: World, count: Size, j: Size, material: Material) {
  spec shift = before.steps % 2
  spec (x, y) = (2 * count - shift, 2 * j - shift)

  require is_inert_step(before, after, material),
    count <= before.width() / 2 + 1,
    j <= before.height() / 2

  claim after.amount_in_two_rows(x, y, material) == before.amount_in_two_rows(x, y, material)

  if count > 0 {
    blocks_keep_amount(before, after, count - 1, j, material)
    block_keeps_amount(before, after, count - 1, j, material)
    before.two_more_columns(x - 2, y, material)
    after.two_more_columns(x - 2, y, material)
  }
}

proof fn World.nothing_is_outside(self, x: Int, y: Int, material: Material) {
  claim if x >= @width() {
    @amount_left_of(x, y, material) == @amount_left_of(@width(), y, material)
  }

  claim 0 <= y < @height() or @amount_left_of(x, y, material) == 0

  if x > 0 { @nothing_is_outside(x - 1, y, material) }
}

proof fn World.two_more_rows(self, x: Int, y: Int, material: Material) {
  require x >= @width(), y >= -1
  claim @amount_above(y + 2, material)
    == @amount_above(y, material) + @amount_in_two_rows(x, y, material)
}

proof fn rows_keep_amount(before: World, after: World, count: Size, material: Material) {
  spec shift = before.steps % 2
  spec y = 2 * count - shift

  require is_inert_step(before, after, material), count <= before.height() / 2 + 1

  claim after.amount_above(y, material) == before.amount_above(y, material)

  if count > 0 {
    blocks = before.width() / 2 + 1
    rows_keep_amount(before, after, count - 1, material)
    blocks_keep_amount(before, after, blocks, count - 1, material)
    before.two_more_rows(2 * blocks - shift, y - 2, material)
    after.two_more_rows(2 * blocks - shift, y - 2, material)
  }
}

proof fn World.nothing_is_below(self, y: Int, material: Material) {
  require y >= @height()
  claim @amount_above(y, material) == @amount(material)

  if y > @height() {
    @nothing_is_below(y - 1, material)
    @nothing_is_outside(@width(), y - 1, material)
  }
}

proof fn step_keeps_amounts(before: World, after: World) {
  claim every material: Material {
    if is_inert_step(before, after, material) { after.amount(material) == before.amount(material) }
  } by {
    count = before.height() / 2 + 1
    rows_keep_amount(before, after, count, material)
    before.nothing_is_below(2 * count - before.steps % 2, material)
  }
}
