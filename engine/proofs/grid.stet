// Why a change to one row leaves the rest of a grid alone.

part of grid

pub proof fn rows_are_apart(size: Int, one: Int, other: Int) {
  require size > 0
  claim if one < other { one * size + size <= other * size }
  claim if other < one { other * size + size <= one * size }
}

// Whether two grids differ only in one row's cells, and not in the wall after them.
spec fn differ_in_row(before: Grid, after: Grid, row: Size) -> Bool {
  start = (row + 1) * before.layout.row_size() + margin
  end = (row + 2) * before.layout.row_size()
  row < before.layout.height
    and after.layout == before.layout
    and (every at in 0..before.pairs.size {
      start <= at < end or after.pairs[at] == before.pairs[at]
    })
    and every x in before.layout.width..2 * before.row(row).size {
      pairs.cell(after.row(row), x) == pairs.cell(before.row(row), x)
    }
}

proof fn padding_cell_is_kept(before: Grid, after: Grid, row: Size, x: Int, y: Int) {
  require differ_in_row(before, after, row), not before.layout.has(x, y)
  require -1 <= y < before.layout.rows() - 1, -1 <= x < 2 * span_blocks * before.layout.columns()
  claim after.cell(x, y) == before.cell(x, y)
}

proof fn padding_is_kept(before: Grid, after: Grid, row: Size) {
  require differ_in_row(before, after, row)
  claim if before.is_walled() { after.is_walled() }

  prove every y in -1..before.layout.rows() - 1 {
    every x in -1..2 * span_blocks * before.layout.columns() {
      if not before.layout.has(x, y) { after.cell(x, y) == before.cell(x, y) }
    }
  } by {
    padding_cell_is_kept(before, after, row, x, y)
  }
}
