// A span is 32 blocks side by side, which is half of a strip. A vector holds any two spans, so
// little of it is spent on blocks that are asleep.
//
// A shifted block has its left cells in the high halves of some bytes, and its right cells in the
// low halves of the next. It's quickest to leave them in those halves, so it's held mirrored.

part proofs/spans

import ./block { Block }
import ./dice { Lane, span_blocks, strip_blocks }
import ./grid { RowSize }
import ./materials { Material }
import ./pairs { Pair, cell, joined, left_of, right_of }
import ./rules { Quad }

// A byte for each block of two spans.
pub type Row = [u8; strip_blocks]

pub spec fn place_in(places: (Int, Int), lane: Int) -> Int {
  if lane < span_blocks { places.0 + lane } else { places.1 + lane - span_blocks }
}

// Takes a span's worth of bytes from each of two places.
pub inline fn gather(bytes: [u8], first: Int, second: Int) -> Row {
  require 0 <= first <= bytes.size - span_blocks, 0 <= second <= bytes.size - span_blocks
  claim every lane: Lane { result[lane] == bytes[place_in((first, second), lane)] }

  var row: Row = [0; strip_blocks]
  for k in 0..span_blocks { row[k] = bytes[first + k] }
  for k in 0..span_blocks { row[span_blocks + k] = bytes[second + k] }
  row
}

inline fn scatter(edit bytes: [u8], first: Int, second: Int, row: Row) {
  require 0 <= first <= bytes.size - span_blocks, 0 <= second <= bytes.size - span_blocks
  claim every at in 0..bytes.size {
    bytes[at]
      == if second <= at < second + span_blocks {
        row[span_blocks + at - second]
      } else if first <= at < first + span_blocks {
        row[at - first]
      } else {
        (old bytes)[at]
      }
  }

  for k in 0..span_blocks { bytes[first + k] = row[k] }
  for k in 0..span_blocks { bytes[second + k] = row[span_blocks + k] }
}

pub data Spans { top: Row = [0; strip_blocks], bottom: Row = [0; strip_blocks] }

pub inline fn Spans.block(self, lane: Lane) -> Block {
  Block { top: @top[lane], bottom: @bottom[lane] }
}

pub spec fn Spans.quad(self, lane: Lane, is_mirrored: Bool) -> Quad {
  @block(lane).quad(is_mirrored)
}

pub inline fn Spans.set_block(edit self, lane: Lane, block: Block) {
  (@top[lane], @bottom[lane]) = (block.top, block.bottom)
}

pub inline fn Spans.mirror(edit self) {
  claim every lane: Lane { @quad(lane, false) == (old self).quad(lane, true) }
  claim every lane: Lane { @quad(lane, true) == (old self).quad(lane, false) }

  for lane in 0..strip_blocks {
    (@top[lane], @bottom[lane]) = (pairs.mirrored(@top[lane]), pairs.mirrored(@bottom[lane]))
  }
}

// Each span's top row starts at one of these pairs, or at the cell before it if it's shifted.
pub type Places = (Size, Size)

// How a step finds the rows of its spans.
pub data Rows { size: RowSize, is_shifted: Bool }

// The cells of the block that's at a pair.
pub spec fn Rows.quad(self, cells: [Pair], at: Int) -> Quad {
  left = 2 * at - Int(@is_shifted)
  below = left + 2 * @size
  Quad.of(cell(cells, left), cell(cells, left + 1), cell(cells, below), cell(cells, below + 1))
}

// Whether a cell is in the row of 32 blocks that starts at a pair.
pub spec fn Rows.is_in_row(self, place: Int, at: Int) -> Bool {
  2 * place <= at + Int(@is_shifted) < 2 * (place + span_blocks)
}

pub spec fn Rows.is_in_span(self, place: Int, at: Int) -> Bool {
  @is_in_row(place, at) or @is_in_row(place + @size, at)
}

// Whether the rows that start at two pairs have no byte in common.
pub spec fn Rows.are_apart(self, one: Int, other: Int) -> Bool {
  one + span_blocks + Int(@is_shifted) <= other or other + span_blocks + Int(@is_shifted) <= one
}

pub spec fn Rows.spans_are_apart(self, one: Int, other: Int) -> Bool {
  @are_apart(one, other) and @are_apart(one + @size, other) and @are_apart(one, other + @size)
}

// A block's left and right cells in one row.
spec fn Rows.held(self, pair: Pair) -> (Material, Material) {
  if @is_shifted { (right_of(pair), left_of(pair)) } else { (left_of(pair), right_of(pair)) }
}

spec fn Rows.kept(self, cells: [Pair], at: Int) -> (Material, Material) {
  (cell(cells, 2 * at - Int(@is_shifted)), cell(cells, 2 * at - Int(@is_shifted) + 1))
}

inline fn Rows.fit(self, cells: [Pair], places: Places) -> Bool {
  limit = cells.size - @size - span_blocks
  1 <= places.0 <= limit and 1 <= places.1 <= limit
}

pub inline fn Rows.prefetch(self, cells: [Pair], places: Places) {
  cells.prefetch(places.0)
  cells.prefetch(places.1)
  cells.prefetch(places.0 + @size)
  cells.prefetch(places.1 + @size)
}

pub inline fn Rows.load(self, cells: [Pair], places: Places) -> Spans {
  require @fit(cells, places)
  claim every lane: Lane {
    result.quad(lane, @is_shifted) == @quad(cells, place_in(places, lane))
  }

  (first, second) = places
  Spans {
    top: @load_row(cells, first, second),
    bottom: @load_row(cells, first + @size, second + @size),
  }
}

inline fn Rows.load_row(self, cells: [Pair], first: Int, second: Int) -> Row {
  proved require 1 <= first, 1 <= second
  claim every lane: Lane {
    @held(result[lane]) == @kept(cells, place_in((first, second), lane))
  }

  proof halves_are_joined()
  var row = gather(cells, first, second)
  if @is_shifted {
    before = gather(cells, first - 1, second - 1)
    for lane in 0..strip_blocks { row[lane] = joined(row[lane], before[lane]) }
  }

  prove every lane: Lane {
    @held(row[lane]) == @kept(cells, place_in((first, second), lane))
  } by {
    @bytes_hold_block(cells, place_in((first, second), lane))
  }

  row
}

// A span that's left over is in both halves.
pub spec fn Rows.can_store(self, places: Places, spans: Spans) -> Bool {
  @spans_are_apart(places.0, places.1)
    or (places.0 == places.1 and every k in 0..span_blocks {
      spans.quad(k, @is_shifted) == spans.quad(k + span_blocks, @is_shifted)
    })
}

// Shifted spans that are side by side share a byte, so they can't be stored together.
pub inline fn Rows.store(self, edit cells: [Pair], places: Places, spans: Spans) {
  require @fit(cells, places)

  // Each block goes back where it came from, and a neighbor's half of a shared byte is left alone.
  claim if @can_store(places, spans) {
    every lane: Lane {
      @quad(cells, place_in(places, lane)) == spans.quad(lane, @is_shifted)
    }
  }

  claim if @can_store(places, spans) {
    every at in 0..2 * cells.size {
      @is_in_span(places.0, at)
        or @is_in_span(places.1, at)
        or cell(cells, at) == cell(old cells, at)
    }
  }

  (first, second) = places
  @store_row(edit cells, first, second, spans.top)
  @store_row(edit cells, first + @size, second + @size, spans.bottom)
}

// This is a table, since the compiler would otherwise set these two lanes one at a time.
const ends_span: Row = mark_ends()

fn mark_ends() -> Row {
  var row: Row = [0; strip_blocks]
  (row[span_blocks - 1], row[strip_blocks - 1]) = (1, 1)
  row
}

inline fn Rows.store_row(self, edit cells: [Pair], first: Int, second: Int, row: Row) {
  proved require 1 <= first, 1 <= second
  spec can_store = @are_apart(first, second)
    or (first == second
      and every k in 0..span_blocks { @held(row[k]) == @held(row[k + span_blocks]) })

  claim if can_store {
    every lane: Lane {
      @kept(cells, place_in((first, second), lane)) == @held(row[lane])
    }
  }

  claim if can_store {
    every at in 0..2 * cells.size {
      @is_in_row(first, at) or @is_in_row(second, at) or cell(cells, at) == cell(old cells, at)
    }
  }

  proof bytes_hold_cells(cells)
  if not @is_shifted {
    scatter(edit cells, first, second, row)
    return
  }

  var before = gather(cells, first - 1, second - 1), after = gather(cells, first, second)
  var next: Row = [0; strip_blocks]
  for lane in 0..strip_blocks { next[lane] = row[(lane + 1) % strip_blocks] }
  for lane in 0..strip_blocks {
    before[lane] = joined(before[lane], row[lane])
    after[lane] = joined(row[lane], if ends_span[lane] != 0 { after[lane] } else { next[lane] })
  }

  proof ends_are_marked()
  prove every k: Lane {
    left_of(before[k]) == left_of(cells[place_in((first, second), k) - 1])
      and right_of(before[k]) == right_of(row[k])
  }

  prove every k: Lane { left_of(after[k]) == left_of(row[k]) }
  prove every k: Lane {
    right_of(after[k])
      == right_of(if k == 31 or k == 63 { cells[place_in((first, second), k)] } else { row[k + 1] })
  }

  // Only the first byte of each span is left from the first of these.
  scatter(edit cells, first - 1, second - 1, before)
  scatter(edit cells, first, second, after)
  prove if can_store {
    every k in 0..span_blocks {
      left_of(cells[first + k]) == left_of(row[k])
        and right_of(cells[first + k - 1]) == right_of(row[k])
    }
  }

  prove if can_store {
    every k in span_blocks..strip_blocks {
      left_of(cells[second + k - 32]) == left_of(row[k])
        and right_of(cells[second + k - 33]) == right_of(row[k])
    }
  }

  proof bytes_hold_cells(cells)
}
