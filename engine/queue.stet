// The spans that are waiting for their turn in a step. Listing them first lets vectors work out
// their places and their dice, and lets the step load a span before it has finished the last.

part proofs/queue

import ./dice { Die, Lane, NoiseAt, SpanDice, StepDice, noise, span_blocks }
import ./grid { RowSize, margin, max_side, region_spans }
import ./rules
import ./sleep { Region, Shift, SpanSet, has_mark }
import ./spans { Places, Row, gather }

const capacity = 128

// The spans are prepared this many at a time.
const batch = 16

// A span's column times 16, plus its row in the band.
pub type SpanId = u32 where it < max_side

// The spans are stepped in twos, and this counts those.
pub type Turn = Int where 0 <= it < capacity / 2

pub type Queue {
  pub readonly size: Int where 0 <= it < capacity = 0,
  pub readonly ids: [SpanId; capacity] = [0; capacity],
  // Where each is in its band's cells.
  places: [u32; capacity] = [0; capacity],
  // Every span throws the three dice that move it, and few throw the rest.
  keys: [u64; capacity] = [0; capacity],
  first_move: [NoiseAt; capacity] = [0; capacity],
  second_move: [NoiseAt; capacity] = [0; capacity],
  surge: [NoiseAt; capacity] = [0; capacity],
  // For each turn, a bit for each block that could react, and for each that couldn't move.
  pub reactive: [u64; capacity / 2] = [0; capacity / 2],
  pub still: [u64; capacity / 2] = [0; capacity / 2],
}

pub spec fn Queue.has(self, id: Int) -> Bool {
  any i in 0..@size { @ids[i] == id }
}

// So no span is listed twice, and a region's spans are together.
pub spec fn Queue.is_sorted(self) -> Bool {
  every j in 0..@size {
    every i in 0..j { @ids[i] < @ids[j] }
  }
}

// Whether a block of the span at i was found able to react or to move.
pub spec fn Queue.is_restless(self, i: Int, k: Int) -> Bool {
  0 <= i < capacity
    and (has_bit(@reactive[i / 2], span_blocks * (i % 2) + k)
      or not has_bit(@still[i / 2], span_blocks * (i % 2) + k))
}

// Where a span starts in its band's cells.
pub spec fn span_place(id: Int, row_size: Int) -> Int {
  opaque

  id % region_spans * (2 * row_size) + id / region_spans * span_blocks + margin
}

pub inline fn Queue.new() -> Queue { Queue {} }

pub inline fn Queue.has_room(self) -> Bool { @size < capacity - region_spans }

pub inline fn Queue.turns(self) -> Int { (@size + 1) / 2 }

// The positions of each byte's set bits.
const set_bits: [[u8; 8]; 256] = list_set_bits()

fn list_set_bits() -> [[u8; 8]; 256] {
  var lists = [[u8(0); 8]; 256]
  for byte in 0..256 {
    var count = 0
    for bit in 0..8 {
      if (byte >> bit) & 1 == 1 {
        lists[byte][count] = u8(bit)
        count += 1
      }
    }
  }

  lists
}

// Adds some of a region's spans. To avoid a branch, it writes more entries than it keeps.
pub inline fn Queue.add(edit self, column: Int, spans: SpanSet) {
  require @has_room(), 0 <= column <= max_side / (2 * span_blocks)
  proved require @is_sorted(), every i in 0..@size { @ids[i] < column * region_spans }
  claim @is_sorted() and old @size <= @size <= old @size + region_spans
  claim every i in 0..@size {
    if i < old @size { @ids[i] == (old @ids)[i] } else { @ids[i] / region_spans == column }
  }

  claim every row in 0..region_spans {
    not has_bit(spans, row) or @has(column * region_spans + row)
  }

  @add_eight(u32(column * region_spans), u8.wrap(spans))
  @add_eight(u32(column * region_spans + 8), u8.wrap(spans >> 8))
}

inline fn Queue.add_eight(edit self, first: u32, byte: u8) {
  require @size < capacity - 8, first <= max_side - 8
  proved require @is_sorted(), every i in 0..@size { @ids[i] < first }
  claim @is_sorted() and old @size <= @size <= old @size + 8
  claim every i in 0..@size {
    if i < old @size { @ids[i] == (old @ids)[i] } else { first <= @ids[i] < first + 8 }
  }

  claim every bit in 0..8 { not has_bit(byte, bit) or @has(first + bit) }

  proof set_bits_are_listed(byte)
  for k in 0..8 { @ids[@size + k] = first + u32(set_bits[byte][k]) }
  prove every bit in 0..8 {
    not has_bit(byte, bit) or @ids[@size + bits_below(byte, bit)] == first + bit
  }

  @size += byte.count_ones()
}

pub inline fn Queue.prepare(edit self, dice: StepDice, band: Int, row_size: RowSize) {
  require @size > 0, 0 <= band < max_side
  claim @size == old @size and @ids[@size] == @ids[@size - 1]
  claim every i in 0..@size { @ids[i] == (old @ids)[i] }
  claim every i in 0..2 * @turns() { @is_prepared(i, dice, band, row_size) }

  // A span that's left over takes both halves of its turn.
  @ids[@size] = @ids[@size - 1]
  for start in 0..@size.ceil_div(batch) {
    for k in 0..batch {
      invariant every i in 0..start * batch + k { @is_prepared(i, dice, band, row_size) }

      i = start * batch + k
      (column, row) = (@ids[i] / region_spans, @ids[i] % region_spans)
      @places[i] = row * u32(2 * row_size) + column * span_blocks + margin
      rolls = dice.for_span(column, u32(band * region_spans) + row)
      @keys[i] = rolls.key
      @first_move[i] = rolls.start(:first_move)
      @second_move[i] = rolls.start(:second_move)
      @surge[i] = rolls.start(:surge)
      prove @is_prepared(i, dice, band, row_size)
    }
  }
}

pub inline fn Queue.places(self, turn: Turn) -> Places {
  (@places[2 * turn], @places[2 * turn + 1])
}

// A die's rolls for the blocks of one turn.
pub inline fn Queue.rolls(self, turn: Turn, die: Die) -> Row {
  gather(noise, @start(2 * turn, die), @start(2 * turn + 1, die))
}

inline fn Queue.start(self, i: Int, die: Die) -> NoiseAt {
  match die {
    :first_move => @first_move[i]
    :second_move => @second_move[i]
    :surge => @surge[i]
    else => SpanDice.of(@keys[i], @ids[i] / region_spans).start(die)
  }
}

// Empties the queue, and marks the spans that were restless in their band's regions.
pub inline fn Queue.finish(edit self, shift: Shift, edit regions: [Region]) {
  proved require @is_sorted(), every i in 0..@size { @ids[i] / region_spans < regions.size }
  claim @size == 0
  claim every i in 0..old @size {
    every k in 0..span_blocks {
      not (old self).is_restless(i, k)
        or has_mark(regions[(old @ids)[i] / region_spans], shift, (old @ids)[i] % region_spans, k)
    }
  }

  claim every column in 0..regions.size {
    regions[column] == (old regions)[column]
      or any i in 0..old @size { (old @ids)[i] / region_spans == column }
  }

  // What each span adds to its region.
  var marks: [Region; capacity] = [0; capacity]
  for start in 0..@size.ceil_div(batch) {
    invariant every i in 0..start * batch { marks[i] == (old self).marks_at(i, shift) }

    var turns = [u64(0); batch / 2], restless = [u32(0); batch]
    for k in 0..batch / 2 {
      turns[k] = @reactive[start * (batch / 2) + k] | ~@still[start * (batch / 2) + k]
    }

    for k in 0..batch {
      restless[k] = u32.wrap(turns[k / 2] >> (span_blocks * (k % 2)))
    }

    for k in 0..batch {
      i = start * batch + k
      marks[i] = sleep.marks(restless[k], shift) <<% Int(@ids[i] % region_spans)
    }
  }

  // A region's spans are together. Reading it back for each one would wait for the last write.
  var region: Region = 0, last: u32 = 0
  for i in 0..@size {
    invariant i == 0 or (last == @ids[i - 1] / region_spans and region == regions[last])
    invariant every done in 0..i { has_all(regions[@ids[done] / region_spans], marks[done]) }

    column = @ids[i] / region_spans
    proof marks_add_up(region, marks[i])
    region = (region & (0 -% u32(Int(column == last)))) | marks[i]
    (regions[column], last) = (region, column)
  }

  prove every i in 0..@size {
    every k in 0..span_blocks {
      not (old self).is_restless(i, k)
        or has_mark(regions[@ids[i] / region_spans], shift, @ids[i] % region_spans, k)
    }
  } by {
    (old self).marks_are_kept(i, k, shift, regions[@ids[i] / region_spans])
  }

  @size = 0
}
