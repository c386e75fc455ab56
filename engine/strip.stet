// A strip is 64 blocks side by side, held as one vector for each of its two rows.

import ./block { Block }
import ./dice { Lane, strip_blocks }
import ./pairs { Pair, joined, mirrored }

pub type Row = [Pair; strip_blocks]

pub data Strip { top: Row, bottom: Row }

// A strip's top row starts at the pair `at`, or at the cell before it if the blocks are shifted.
pub data Place { at: Size, row_size: Size, is_shifted: Bool }

pub inline fn Strip.load(cells: [Pair], place: Place) -> Strip {
  Strip {
    top: load_row(cells, place.at, place.is_shifted),
    bottom: load_row(cells, place.at + place.row_size, place.is_shifted),
  }
}

pub inline fn Strip.store(self, edit cells: [Pair], place: Place) {
  store_row(edit cells, place.at, place.is_shifted, @top)
  store_row(edit cells, place.at + place.row_size, place.is_shifted, @bottom)
}

inline fn load_row(cells: [Pair], at: Int, is_shifted: Bool) -> Row {
  require 1 <= at <= cells.size - strip_blocks

  var row: Row = [0; strip_blocks]
  for lane in 0..strip_blocks { row[lane] = cells[at + lane] }
  if is_shifted {
    for lane in 0..strip_blocks {
      row[lane] = mirrored(joined(row[lane], cells[at + lane - 1]))
    }
  }

  row
}

inline fn store_row(edit cells: [Pair], at: Int, is_shifted: Bool, row: Row) {
  require 1 <= at <= cells.size - strip_blocks

  if is_shifted {
    var own: Row = [0; strip_blocks], next: Row = [0; strip_blocks]
    for lane in 0..strip_blocks { own[lane] = mirrored(row[lane]) }
    for lane in 0..strip_blocks {
      next[lane] = if lane == strip_blocks - 1 { cells[at + lane] } else { own[lane + 1] }
    }

    cells[at - 1] = joined(cells[at - 1], own[0])
    for lane in 0..strip_blocks { cells[at + lane] = joined(own[lane], next[lane]) }
  } else {
    for lane in 0..strip_blocks { cells[at + lane] = row[lane] }
  }
}

pub inline fn Strip.block(self, lane: Lane) -> Block {
  Block { top: @top[lane], bottom: @bottom[lane] }
}

pub inline fn Strip.set_block(edit self, lane: Lane, block: Block) {
  (@top[lane], @bottom[lane]) = (block.top, block.bottom)
}
