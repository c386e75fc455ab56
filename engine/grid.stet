// Where each cell is kept.
//
// A row holds its even columns and then its odd ones. So the same corner of 64 neighboring blocks
// is 64 bytes in a run, at either alignment of the blocks, and a step needs no shuffles to load it.
//
// The world is padded with wall, by one cell above and to the left, and to a whole number of
// regions below and to the right. So no block is a special case.

import ./dice { strip_blocks }
import ./materials { Material, air, wall }

// A region is a stack of this many strips, and a band is a row of regions.
pub const region_strips = 16

pub const max_side = 1 << 20

pub type Side = Int where 1 <= it <= max_side

pub data Layout { width: Side, height: Side }

pub fn Layout.has(self, x: Int, y: Int) -> Bool { 0 <= x < @width and 0 <= y < @height }

// The number of regions in a band. Blocks that are shifted by a cell need one more to cover a row.
pub fn Layout.columns(self) -> Size { (@width / 2 + 1).ceil_div(strip_blocks) }

pub fn Layout.bands(self) -> Size { (@height / 2 + 1).ceil_div(region_strips) }

// Where a row's odd columns start, which is with the wall at x = -1.
fn Layout.odd_start(self) -> Size { @columns() * strip_blocks }

// The odd columns need one more cell, and get a whole vector so that all rows are aligned alike.
pub fn Layout.row_size(self) -> Size { 2 * @odd_start() + strip_blocks }

pub fn Layout.band_size(self) -> Size { 2 * region_strips * @row_size() }

// Where a column is within any row.
pub fn Layout.column_at(self, x: Int) -> Size {
  require -1 <= x <= max_side + 1

  if x % 2 == 0 { x / 2 } else { @odd_start() + (x + 1) / 2 }
}

pub fn Layout.row_at(self, y: Int) -> Size {
  require -1 <= y <= max_side

  (y + 1) * @row_size()
}

pub fn Layout.cell_at(self, x: Int, y: Int) -> Size { @row_at(y) + @column_at(x) }

pub type Grid { pub readonly layout: Layout, pub cells: List<Material> }

// A grid that's full of air.
pub fn Grid.new(layout: Layout) -> Grid {
  size = layout.bands() * layout.band_size() + layout.row_size()
  var grid = Grid { layout, cells: List.filled(size, wall) }
  for y in 0..layout.height { _ = grid.fill(0, layout.width, y, air, none) }
  grid
}

pub fn Grid.get(self, x: Int, y: Int) -> Material {
  if @layout.has(x, y) { @cells[@layout.cell_at(x, y)] } else { wall }
}

// Fills a row from left up to right, and returns how many cells that changed.
pub fn Grid.fill(
  edit self,
  left: Size,
  right: Size,
  y: Size,
  material: Material,
  replacing: Material?,
) -> Size {
  require left <= right <= @layout.width, y < @layout.height

  var changed = 0
  for x in left..left + 2 {
    start = @layout.cell_at(x, y)
    changed += fill_run(edit @cells[start..start + (right - x + 1) / 2], material, replacing)
  }

  changed
}

simd fn fill_run(edit cells: [Material], material: Material, replacing: Material?) -> Size {
  (lowest, highest) = if replacing is some(only) { (only, only) } else { (0, u8.max_value()) }
  var changed = 0
  for edit cell in cells {
    next = if (lowest <= cell) & (cell <= highest) { material } else { cell }
    changed += Int(next != cell)
    cell = next
  }

  changed
}

// Copies part of a row, in its natural order.
pub fn Grid.read(self, left: Size, y: Size, edit out: [Material]) {
  require left + out.size <= @layout.width, y < @layout.height

  pairs = out.size / 2
  first = @layout.cell_at(left, y)
  second = @layout.cell_at(left + 1, y)
  interleave(@cells[first..first + pairs], @cells[second..second + pairs], edit out[..2 * pairs])
  if out.size % 2 == 1 { out[out.size - 1] = @cells[first + pairs] }
}

simd fn interleave(first: [Material], second: [Material], edit out: [Material]) {
  require second.size == first.size, out.size == 2 * first.size

  for i in 0..first.size {
    out[2 * i] = first[i]
    out[2 * i + 1] = second[i]
  }
}

// Sets a whole row, from its cells in their natural order.
pub fn Grid.write(edit self, y: Size, row: [Material]) {
  require row.size == @layout.width, y < @layout.height

  for x, material in row { @cells[@layout.cell_at(x, y)] = material }
}
