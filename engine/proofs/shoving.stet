// Why counting within a shape misses nothing, and why a shove keeps every material's total.

part of world

proof fn World.columns_add_nothing(self, shape: Shape, y: Int, from: Int, to: Int) {
  require every x in from..to { not shapes.covers(shape, x, y) }
  claim every material: Material {
    every x in from..to + 1 {
      @amount_in_row(shape, x, y, material) == @amount_in_row(shape, from, y, material)
    }
  }

  decreases to - from

  if from < to { @columns_add_nothing(shape, y, from, to - 1) }
}

proof fn World.rows_add_nothing(self, shape: Shape, from: Int, to: Int) {
  require to <= shape.rows().0 or from >= shape.rows().1
  claim every material: Material {
    every y in from..to + 1 {
      @amount_in(shape, y, material) == @amount_in(shape, from, material)
    }
  }

  decreases to - from

  if from < to {
    @rows_add_nothing(shape, from, to - 1)
    prove every x in 0..@width() { not shapes.covers(shape, x, to - 1) } by {
      shapes.rows_cover(shape, x, to - 1)
    }

    @columns_add_nothing(shape, to - 1, 0, @width())
  }
}

proof fn World.row_has_some(self, shape: Shape, end: Int, y: Int, material: Material) {
  require end <= @width(), 0 <= y < @height()
  claim (@amount_in_row(shape, end, y, material) == 0)
    == every x in 0..end { not shapes.covers(shape, x, y) or @get(x, y) != material }

  if end > 0 { @row_has_some(shape, end - 1, y, material) }
}

proof fn World.shape_has_some(self, shape: Shape, end: Int, material: Material) {
  require end <= @height()
  claim (@amount_in(shape, end, material) == 0) == every y in 0..end {
    every x in 0..@width() { not shapes.covers(shape, x, y) or @get(x, y) != material }
  }

  if end > 0 {
    @shape_has_some(shape, end - 1, material)
    @row_has_some(shape, @width(), end - 1, material)
  }
}

// Whether two worlds differ in no cell but this one.
spec fn differ_at(before: World, after: World, x: Size, y: Size) -> Bool {
  after.width() == before.width()
    and after.height() == before.height()
    and before.grid.layout.has(x, y)
    and every row in 0..before.height() {
      every column in 0..before.width() {
        (column == x and row == y) or after.get(column, row) == before.get(column, row)
      }
    }
}

proof fn row_gains(
  before: World,
  after: World,
  x: Size,
  y: Size,
  end: Int,
  row: Int,
  material: Material,
) {
  require differ_at(before, after, x, y)
  claim after.amount_left_of(end, row, material) - before.amount_left_of(end, row, material)
    == if row == y and x < end {
      after.amount_at(x, y, material) - before.amount_at(x, y, material)
    } else {
      0
    }

  if end > 0 { row_gains(before, after, x, y, end - 1, row, material) }
}

proof fn rows_gain(before: World, after: World, x: Size, y: Size, end: Int, material: Material) {
  require differ_at(before, after, x, y)
  claim after.amount_above(end, material) - before.amount_above(end, material)
    == if y < end {
      after.amount_at(x, y, material) - before.amount_at(x, y, material)
    } else {
      0
    }

  if end > 0 {
    rows_gain(before, after, x, y, end - 1, material)
    row_gains(before, after, x, y, before.width(), end - 1, material)
  }
}

proof fn one_cell_changes_amounts(before: World, after: World, x: Size, y: Size) {
  require differ_at(before, after, x, y)
  claim every material: Material {
    after.amount(material) + Int(before.get(x, y) == material)
      == before.amount(material) + Int(after.get(x, y) == material)
  } by {
    rows_gain(before, after, x, y, before.height(), material)
  }
}
