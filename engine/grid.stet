// Where each cell is kept.
//
// A byte holds two cells that are side by side, as it does in a saved file. So a world of two
// million cells fits in one core's cache, and a row of blocks is just two runs of bytes.
//
// The world is padded with wall, above and to the left, and to a whole number of regions below and
// to the right. So no block is a special case.

part proofs/grid

import ./census { Totals }
import ./dice { span_blocks }
import ./materials { Material, air, wall }
import ./pairs { Pair }
import ./rules { Quad }

// A region is a stack of this many spans, and a band is a row of regions.
pub const region_spans = 16

// The bytes of wall at the start of each row. One would do, but this keeps the vectors aligned.
pub const margin = 32

pub const max_side = 1 << 20

pub type Side = Int where 1 <= it <= max_side

pub type RowSize = Int where 2 * margin <= it <= max_side

// A number of regions in a band, and of bands in a world.
pub type Columns = Int where 1 <= it <= max_side / (2 * span_blocks) + 1
pub type Bands = Int where 1 <= it <= max_side / (2 * region_spans) + 1

pub data Layout { width: Side, height: Side }

pub fn Layout.has(self, x: Int, y: Int) -> Bool { 0 <= x < @width and 0 <= y < @height }

// The number of regions in a band. Blocks that are shifted by a cell need one more to cover a row.
pub fn Layout.columns(self) -> Columns { @width / (2 * span_blocks) + 1 }

pub fn Layout.bands(self) -> Bands { @height / (2 * region_spans) + 1 }

pub fn Layout.row_size(self) -> RowSize { margin + @columns() * span_blocks }

pub fn Layout.band_size(self) -> Size { 2 * region_spans * @row_size() }

// Where a row's margin starts.
pub fn Layout.row_at(self, y: Int) -> Size {
  require -1 <= y <= max_side

  (y + 1) * @row_size()
}

// There's a row of wall above the bands, which the shifted ones start with.
pub fn Layout.rows(self) -> Size { 2 * region_spans * @bands() + 1 }

pub type Grid { pub readonly layout: Layout, pub pairs: List<Pair> }
  where pairs.size == layout.rows() * layout.row_size()

// A grid that's full of air.
pub fn Grid.new(layout: Layout) -> Grid {
  claim result.layout == layout
  claim result.is_walled()
  claim every y in 0..layout.height {
    every x in 0..layout.width { result.cell(x, y) == air }
  }

  var grid = Grid {
    layout,
    pairs: List.filled(layout.rows() * layout.row_size(), pairs.of(wall, wall)),
  }

  for y in 0..layout.height {
    invariant every row in 0..y {
      every x in 0..layout.width { grid.cell(x, row) == air }
    }

    spec before = grid
    grid.row(y)[..layout.width / 2].fill(pairs.of(air, air))
    pairs.set(edit grid.row(y), layout.width - 1, air)
    proof padding_is_kept(before, grid, y)
  }

  grid
}

// A row's cells from x = 0, and the wall after them.
pub inline fn Grid.row(self, y: Size) -> edit [Pair] {
  require y < @layout.height

  @pairs.chunk(y + 1, @layout.row_size())[margin..]
}

// Where the cell at (x, y) is kept, which for some of those outside the world is in the padding.
pub spec fn Grid.cell(self, x: Int, y: Int) -> Material {
  opaque

  pairs.cell(@pairs, 2 * ((y + 1) * @layout.row_size() + margin) + x)
}

// The cells of block (i, j), whose top left one is at (2i - shift, 2j - shift).
pub spec fn Grid.quad(self, shift: Int, i: Int, j: Int) -> Quad {
  opaque

  (x, y) = (2 * i - shift, 2 * j - shift)
  Quad.of(@cell(x, y), @cell(x + 1, y), @cell(x, y + 1), @cell(x + 1, y + 1))
}

// Whether the padding that any block reaches is all wall.
pub spec fn Grid.is_walled(self) -> Bool {
  every y in -1..@layout.rows() - 1 {
    every x in -1..2 * span_blocks * @layout.columns() { @layout.has(x, y) or @cell(x, y) == wall }
  }
}

pub fn Grid.get(self, x: Int, y: Int) -> Material {
  claim result == if @layout.has(x, y) { @cell(x, y) } else { wall }

  if @layout.has(x, y) { pairs.get(@row(y), x) } else { wall }
}

// Copies part of a row. Its caller is likely to go on to the rows below, which other threads may
// have just stepped, so those are fetched early.
pub inline fn Grid.read(self, left: Size, y: Size, edit out: [Material]) {
  require left + out.size <= @layout.width, y < @layout.height
  claim every i in 0..out.size { out[i] == @cell(left + i, y) }

  pairs.unpack(@row(y), left, edit out, ahead: 4 * @layout.row_size())
}

// Paints part of a row, and returns how many cells that changed.
pub inline fn Grid.fill(
  edit self,
  left: Size,
  right: Size,
  row: Size,
  material: Material,
  replacing: Material?,
) -> Size {
  require left < right <= @layout.width, row < @layout.height
  claim every y in 0..@layout.height {
    every x in 0..@layout.width {
      @cell(x, y)
        == if y == row and left <= x < right {
          pairs.painted((old self).cell(x, y), material, replacing)
        } else {
          (old self).cell(x, y)
        }
    }
  }

  claim result > 0 or every y in 0..@layout.height {
    every x in 0..@layout.width { @cell(x, y) == (old self).cell(x, y) }
  }

  // It changes no more cells than the row's bytes hold.
  claim result <= 2 * @layout.row_size()
  claim if (old self).is_walled() { @is_walled() }

  pairs.fill(edit @row(row), left, right, material, replacing)
}

pub fn Grid.set_row(edit self, y: Size, cells: [Material]) {
  require y < @layout.height, cells.size == @layout.width
  claim every row in 0..@layout.height {
    every x in 0..@layout.width {
      @cell(x, row) == if row == y { cells[x] } else { (old self).cell(x, row) }
    }
  }

  claim if (old self).is_walled() { @is_walled() }

  pairs.pack(cells, edit @row(y))
}

pub fn Grid.totals(self) -> Totals {
  padded = @pairs[@layout.row_at(0)..]
  var totals = census.count(padded)
  totals[wall] -= 2 * padded.size - @layout.width * @layout.height
  totals
}

// Whether a run has every cell, row by row, with no padding.
pub spec fn Grid.is_packed_in(self, packed: [Pair]) -> Bool {
  every y in 0..@layout.height {
    every x in 0..@layout.width { pairs.cell(packed, y * @layout.width + x) == @cell(x, y) }
  }
}

// If there's an odd number of cells, the last has air beside it.
pub fn Grid.packed(self) -> List<Pair> {
  claim @is_packed_in(result)

  Layout { width, height } = @layout

  // With as much room as a grid has, the same memory serves for the next world that's loaded.
  var packed = List<Pair>()
  packed.reserve_exact(@pairs.size)
  packed.grow_by((width * height).ceil_div(2), pairs.of(air, air))
  for y in 0..height {
    invariant every row in 0..y {
      every x in 0..width { pairs.cell(packed, row * width + x) == @cell(x, row) }
    }

    pairs.copy_cells(@row(y), 0, edit packed, y * width, width)
  }

  packed
}

pub fn Grid.set_packed(edit self, packed: [Pair]) {
  require packed.size == (@layout.width * @layout.height).ceil_div(2)
  claim @is_packed_in(packed)
  claim if (old self).is_walled() { @is_walled() }

  Layout { width, height } = @layout
  for y in 0..height {
    invariant every row in 0..y {
      every x in 0..width { pairs.cell(packed, row * width + x) == @cell(x, row) }
    }

    spec before = self
    pairs.copy_cells(packed, y * width, edit @row(y), 0, width)
    proof padding_is_kept(before, self, y)
  }
}
