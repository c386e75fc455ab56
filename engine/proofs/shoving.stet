// Why a shove keeps every material's total.

part of world

// Whether two worlds differ in no cell but this one.
spec fn differ_at(before: World, after: World, x: Size, y: Size) -> Bool {
  after.width() == before.width()
    and after.height() == before.height()
    and before.grid.layout.has(x, y)
    and every row in 0..before.height() {
      every column in 0..before.width() {
        (column == x and row == y) or after.get(column, row) == before.get(column, row)
      }
    }
}

proof fn row_gains(
  before: World,
  after: World,
  x: Size,
  y: Size,
  end: Int,
  row: Int,
  material: Material,
) {
  require differ_at(before, after, x, y)
  claim after.amount_left_of(end, row, material) - before.amount_left_of(end, row, material)
    == if row == y and x < end {
      after.amount_at(x, y, material) - before.amount_at(x, y, material)
    } else {
      0
    }

  if end > 0 { row_gains(before, after, x, y, end - 1, row, material) }
}

proof fn rows_gain(before: World, after: World, x: Size, y: Size, end: Int, material: Material) {
  require differ_at(before, after, x, y)
  claim after.amount_above(end, material) - before.amount_above(end, material)
    == if y < end {
      after.amount_at(x, y, material) - before.amount_at(x, y, material)
    } else {
      0
    }

  if end > 0 {
    rows_gain(before, after, x, y, end - 1, material)
    row_gains(before, after, x, y, before.width(), end - 1, material)
  }
}

proof fn one_cell_changes_amounts(before: World, after: World, x: Size, y: Size) {
  require differ_at(before, after, x, y)
  claim every material: Material {
    after.amount(material) + Int(before.get(x, y) == material)
      == before.amount(material) + Int(after.get(x, y) == material)
  } by {
    rows_gain(before, after, x, y, before.height(), material)
  }
}
