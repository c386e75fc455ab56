// Why a change to one row leaves the rest of a grid alone.

part of grid

pub proof fn rows_are_apart(size: Int, one: Int, other: Int) {
  require size > 0
  claim if one < other { one * size + size <= other * size }
  claim if other < one { other * size + size <= one * size }
}

proof fn Grid.row_holds_cell(self, x: Int, y: Int) {
  spec at = (y + 1) * @layout.row_size() + margin + x / 2

  require @layout.has(x, y)

  claim at < @pairs.size and x / 2 < @row(y).size and @row(y)[x / 2] == @pairs[at]
  claim @cell(x, y) == pairs.cell(@row(y), x)
  claim @cell(x, y)
    == if x % 2 == 0 { pairs.left_of(@pairs[at]) } else { pairs.right_of(@pairs[at]) }

  rows_are_apart(@layout.row_size(), y + 1, @layout.rows())
}

// Whether two grids differ only in one row's cells, and not in the wall after them.
spec fn differ_in_row(before: Grid, after: Grid, row: Size) -> Bool {
  start = (row + 1) * before.layout.row_size() + margin
  end = (row + 2) * before.layout.row_size()
  row < before.layout.height
    and after.layout == before.layout
    and (every at in 0..before.pairs.size {
      start <= at < end or after.pairs[at] == before.pairs[at]
    })
    and every x in before.layout.width..2 * before.row(row).size {
      pairs.cell(after.row(row), x) == pairs.cell(before.row(row), x)
    }
}

proof fn padding_cell_is_kept(before: Grid, after: Grid, row: Size, x: Int, y: Int) {
  require differ_in_row(before, after, row), not before.layout.has(x, y)
  require -1 <= y < before.layout.rows() - 1, -1 <= x < 2 * span_blocks * before.layout.columns()
  claim after.cell(x, y) == before.cell(x, y)

  size = before.layout.row_size()
  rows_are_apart(size, y + 1, row + 1)
  rows_are_apart(size, y + 1, before.layout.rows())
  rows_are_apart(size, row + 1, before.layout.rows())
  at = (2 * ((y + 1) * size + margin) + x) / 2
  if y == row and x >= 0 {
    prove pairs.cell(after.row(row), x) == pairs.cell(before.row(row), x)
    prove after.row(row)[x / 2] == after.pairs[at] and before.row(row)[x / 2] == before.pairs[at]
  } else {
    prove after.pairs[at] == before.pairs[at]
  }
}

proof fn padding_is_kept(before: Grid, after: Grid, row: Size) {
  require differ_in_row(before, after, row)
  claim if before.is_walled() { after.is_walled() }

  prove every y in -1..before.layout.rows() - 1 {
    every x in -1..2 * span_blocks * before.layout.columns() {
      if not before.layout.has(x, y) { after.cell(x, y) == before.cell(x, y) }
    }
  } by {
    padding_cell_is_kept(before, after, row, x, y)
  }
}

proof fn Grid.wall_is_walled(self) {
  require every at in 0..@pairs.size { @pairs[at] == pairs.of(wall, wall) }
  claim @is_walled()

  prove every at: Int { pairs.cell(@pairs, at) == wall }
}
