// A span is 32 blocks side by side, which is half of a strip. A vector holds any two spans, so
// little of it is spent on blocks that are asleep.
//
// A shifted block has its left cells in the high halves of some bytes, and its right cells in the
// low halves of the next. It's quickest to leave them in those halves, so it's held mirrored.

import ./block { Block }
import ./dice { Lane, span_blocks, strip_blocks }
import ./grid { RowSize }
import ./pairs { Pair, joined }
import ./rules { Quad }

// A byte for each block of two spans.
pub type Row = [u8; strip_blocks]

// Takes a span's worth of bytes from each of two places.
pub inline fn gather(bytes: [u8], first: Int, second: Int) -> Row {
  require 0 <= first <= bytes.size - span_blocks, 0 <= second <= bytes.size - span_blocks

  var row: Row = [0; strip_blocks]
  for k in 0..span_blocks { row[k] = bytes[first + k] }
  for k in 0..span_blocks { row[span_blocks + k] = bytes[second + k] }
  row
}

inline fn scatter(edit bytes: [u8], first: Int, second: Int, row: Row) {
  require 0 <= first <= bytes.size - span_blocks, 0 <= second <= bytes.size - span_blocks

  for k in 0..span_blocks { bytes[first + k] = row[k] }
  for k in 0..span_blocks { bytes[second + k] = row[span_blocks + k] }
}

pub data Spans { top: Row = [0; strip_blocks], bottom: Row = [0; strip_blocks] }

pub inline fn Spans.block(self, lane: Lane) -> Block {
  Block { top: @top[lane], bottom: @bottom[lane] }
}

pub spec fn Spans.quad(self, lane: Lane, is_mirrored: Bool) -> Quad {
  @block(lane).quad(is_mirrored)
}

pub inline fn Spans.set_block(edit self, lane: Lane, block: Block) {
  (@top[lane], @bottom[lane]) = (block.top, block.bottom)
}

pub inline fn Spans.mirror(edit self) {
  for lane in 0..strip_blocks {
    (@top[lane], @bottom[lane]) = (pairs.mirrored(@top[lane]), pairs.mirrored(@bottom[lane]))
  }
}

// Each span's top row starts at one of these pairs, or at the cell before it if it's shifted.
pub type Places = (Size, Size)

// How a step finds the rows of its spans.
pub data Rows { size: RowSize, is_shifted: Bool }

inline fn Rows.fit(self, cells: [Pair], places: Places) -> Bool {
  limit = cells.size - @size - span_blocks
  1 <= places.0 <= limit and 1 <= places.1 <= limit
}

pub inline fn Rows.prefetch(self, cells: [Pair], places: Places) {
  cells.prefetch(places.0)
  cells.prefetch(places.1)
  cells.prefetch(places.0 + @size)
  cells.prefetch(places.1 + @size)
}

pub inline fn Rows.load(self, cells: [Pair], places: Places) -> Spans {
  require @fit(cells, places)

  (first, second) = places
  Spans {
    top: @load_row(cells, first, second),
    bottom: @load_row(cells, first + @size, second + @size),
  }
}

inline fn Rows.load_row(self, cells: [Pair], first: Int, second: Int) -> Row {
  var row = gather(cells, first, second)
  if @is_shifted {
    before = gather(cells, first - 1, second - 1)
    for lane in 0..strip_blocks { row[lane] = joined(row[lane], before[lane]) }
  }

  row
}

// Shifted spans that are side by side share a byte, so they can't be stored together.
pub inline fn Rows.store(self, edit cells: [Pair], places: Places, spans: Spans) {
  require @fit(cells, places)

  (first, second) = places
  @store_row(edit cells, first, second, spans.top)
  @store_row(edit cells, first + @size, second + @size, spans.bottom)
}

// This is a table, since the compiler would otherwise set these two lanes one at a time.
const ends_span: Row = mark_ends()

fn mark_ends() -> Row {
  var row: Row = [0; strip_blocks]
  (row[span_blocks - 1], row[strip_blocks - 1]) = (1, 1)
  row
}

inline fn Rows.store_row(self, edit cells: [Pair], first: Int, second: Int, row: Row) {
  if not @is_shifted {
    scatter(edit cells, first, second, row)
    return
  }

  var before = gather(cells, first - 1, second - 1), after = gather(cells, first, second)
  var next: Row = [0; strip_blocks]
  for lane in 0..strip_blocks { next[lane] = row[(lane + 1) % strip_blocks] }
  for lane in 0..strip_blocks {
    before[lane] = joined(before[lane], row[lane])
    after[lane] = joined(row[lane], if ends_span[lane] != 0 { after[lane] } else { next[lane] })
  }

  // Only the first byte of each span is left from the first of these.
  scatter(edit cells, first - 1, second - 1, before)
  scatter(edit cells, first, second, after)
}
