// A strip is 64 blocks side by side, held as one vector for each corner.

import ./block { Block }
import ./dice { Lane, strip_blocks }
import ./materials { Material, air }

pub type Row = [Material; strip_blocks]

pub data Strip { top_left: Row, top_right: Row, bottom_left: Row, bottom_right: Row }

// Where a strip's top corners start in the cells. Its bottom corners are one row further on.
pub data Place { left: Size, right: Size, row_size: Size }

pub inline fn Strip.load(cells: [Material], place: Place) -> Strip {
  Strip {
    top_left: load_row(cells, place.left),
    top_right: load_row(cells, place.right),
    bottom_left: load_row(cells, place.left + place.row_size),
    bottom_right: load_row(cells, place.right + place.row_size),
  }
}

pub inline fn Strip.store(self, edit cells: [Material], place: Place) {
  store_row(edit cells, place.left, @top_left)
  store_row(edit cells, place.right, @top_right)
  store_row(edit cells, place.left + place.row_size, @bottom_left)
  store_row(edit cells, place.right + place.row_size, @bottom_right)
}

inline fn load_row(cells: [Material], at: Int) -> Row {
  require 0 <= at <= cells.size - strip_blocks

  var row: Row = [air; strip_blocks]
  for lane in 0..strip_blocks { row[lane] = cells[at + lane] }
  row
}

inline fn store_row(edit cells: [Material], at: Int, row: Row) {
  require 0 <= at <= cells.size - strip_blocks

  for lane in 0..strip_blocks { cells[at + lane] = row[lane] }
}

pub inline fn Strip.block(self, lane: Lane) -> Block {
  Block {
    top_left: @top_left[lane],
    top_right: @top_right[lane],
    bottom_left: @bottom_left[lane],
    bottom_right: @bottom_right[lane],
  }
}

pub inline fn Strip.set_block(edit self, lane: Lane, block: Block) {
  @top_left[lane] = block.top_left
  @top_right[lane] = block.top_right
  @bottom_left[lane] = block.bottom_left
  @bottom_right[lane] = block.bottom_right
}
