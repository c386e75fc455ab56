// A strip is 64 blocks side by side, held as one vector for each corner.

import ./block { Block }
import ./dice { Lane, strip_blocks }
import ./materials { Material, air }
import ./pairs { Pair, left_of, right_of }

pub type Row = [Material; strip_blocks]

pub data Strip { top_left: Row, top_right: Row, bottom_left: Row, bottom_right: Row }

// A strip's top row starts at the pair `at`, or at the cell before it if the blocks are shifted.
pub data Place { at: Size, row_size: Size, is_shifted: Bool }

pub inline fn Strip.load(cells: [Pair], place: Place) -> Strip {
  (top_left, top_right) = load_row(cells, place.at, place.is_shifted)
  (bottom_left, bottom_right) = load_row(cells, place.at + place.row_size, place.is_shifted)
  Strip { top_left, top_right, bottom_left, bottom_right }
}

pub inline fn Strip.store(self, edit cells: [Pair], place: Place) {
  store_row(edit cells, place.at, place.is_shifted, @top_left, @top_right)
  store_row(edit cells, place.at + place.row_size, place.is_shifted, @bottom_left, @bottom_right)
}

inline fn load_row(cells: [Pair], at: Int, is_shifted: Bool) -> (Row, Row) {
  require 1 <= at <= cells.size - strip_blocks

  var left: Row = [air; strip_blocks], right: Row = [air; strip_blocks]
  if is_shifted {
    for lane in 0..strip_blocks {
      (left[lane], right[lane]) = (right_of(cells[at + lane - 1]), left_of(cells[at + lane]))
    }
  } else {
    for lane in 0..strip_blocks {
      (left[lane], right[lane]) = (left_of(cells[at + lane]), right_of(cells[at + lane]))
    }
  }

  (left, right)
}

inline fn store_row(edit cells: [Pair], at: Int, is_shifted: Bool, left: Row, right: Row) {
  require 1 <= at <= cells.size - strip_blocks

  if is_shifted {
    var next: Row = [air; strip_blocks]
    for lane in 0..strip_blocks {
      next[lane] = if lane == strip_blocks - 1 {
        right_of(cells[at + lane])
      } else {
        left[lane + 1]
      }
    }

    cells[at - 1] = pairs.of(left_of(cells[at - 1]), left[0])
    for lane in 0..strip_blocks { cells[at + lane] = pairs.of(right[lane], next[lane]) }
  } else {
    for lane in 0..strip_blocks { cells[at + lane] = pairs.of(left[lane], right[lane]) }
  }
}

pub inline fn Strip.block(self, lane: Lane) -> Block {
  Block {
    top_left: @top_left[lane],
    top_right: @top_right[lane],
    bottom_left: @bottom_left[lane],
    bottom_right: @bottom_right[lane],
  }
}

pub inline fn Strip.set_block(edit self, lane: Lane, block: Block) {
  @top_left[lane] = block.top_left
  @top_right[lane] = block.top_right
  @bottom_left[lane] = block.bottom_left
  @bottom_right[lane] = block.bottom_right
}
