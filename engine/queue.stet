// The spans that are waiting for their turn in a step. Listing them first lets vectors work out
// their places and their dice, and lets the step load a span before it has finished the last.

import ./dice { Die, NoiseAt, SpanDice, StepDice, noise, span_blocks }
import ./grid { RowSize, margin, max_side, region_spans }
import ./sleep { Region, Shift, SpanSet }
import ./spans { Places, Row, gather }

const capacity = 128

// The spans are prepared this many at a time.
const batch = 16

// A span's column times 16, plus its row in the band.
type SpanId = u32 where it < max_side

// The spans are stepped in twos, and this counts those.
pub type Turn = Int where 0 <= it < capacity / 2

pub type Queue {
  size: Int where 0 <= it < capacity = 0,
  ids: [SpanId; capacity] = [0; capacity],
  // Where each is in its band's cells. `finish` reuses these for the marks that they leave.
  places: [u32; capacity] = [0; capacity],
  // Every span throws the three dice that move it, and few throw the rest.
  keys: [u64; capacity] = [0; capacity],
  first_move: [NoiseAt; capacity] = [0; capacity],
  second_move: [NoiseAt; capacity] = [0; capacity],
  surge: [NoiseAt; capacity] = [0; capacity],
  // For each turn, a bit for each block that could react, and for each that couldn't move.
  pub reactive: [u64; capacity / 2] = [0; capacity / 2],
  pub still: [u64; capacity / 2] = [0; capacity / 2],
}

pub inline fn Queue.new() -> Queue { Queue {} }

pub inline fn Queue.has_room(self) -> Bool { @size < capacity - region_spans }

pub inline fn Queue.turns(self) -> Int { (@size + 1) / 2 }

// The positions of each byte's set bits.
const set_bits: [[u8; 8]; 256] = list_set_bits()

fn list_set_bits() -> [[u8; 8]; 256] {
  var lists = [[u8(0); 8]; 256]
  for byte in 0..256 {
    var count = 0
    for bit in 0..8 {
      if (byte >> bit) & 1 == 1 {
        lists[byte][count] = u8(bit)
        count += 1
      }
    }
  }

  lists
}

// Adds some of a region's spans. To avoid a branch, it writes more entries than it keeps.
pub inline fn Queue.add(edit self, column: Int, spans: SpanSet) {
  require @has_room(), 0 <= column <= max_side / (2 * span_blocks)

  var size = @size
  for half in 0..2 {
    byte = u8.wrap(spans >> (8 * half))
    first = u32(column * region_spans + 8 * half)
    for k in 0..8 { @ids[size + k] = first + u32(set_bits[byte][k]) }
    size += byte.count_ones()
  }

  @size = size
}

pub inline fn Queue.prepare(edit self, dice: StepDice, band: Int, row_size: RowSize) {
  require @size > 0, 0 <= band < max_side

  // A span that's left over takes both halves of its turn.
  @ids[@size] = @ids[@size - 1]
  for start in 0..@size.ceil_div(batch) {
    for k in 0..batch {
      i = start * batch + k
      (column, row) = (@ids[i] / region_spans, @ids[i] % region_spans)
      @places[i] = row * u32(2 * row_size) + column * span_blocks + margin
      rolls = dice.for_span(column, u32(band * region_spans) + row)
      @keys[i] = rolls.key
      @first_move[i] = rolls.start(:first_move)
      @second_move[i] = rolls.start(:second_move)
      @surge[i] = rolls.start(:surge)
    }
  }
}

pub inline fn Queue.places(self, turn: Turn) -> Places {
  (@places[2 * turn], @places[2 * turn + 1])
}

// A die's rolls for the blocks of one turn.
pub inline fn Queue.rolls(self, turn: Turn, die: Die) -> Row {
  gather(noise, @start(2 * turn, die), @start(2 * turn + 1, die))
}

inline fn Queue.start(self, i: Int, die: Die) -> NoiseAt {
  match die {
    :first_move => @first_move[i]
    :second_move => @second_move[i]
    :surge => @surge[i]
    else => SpanDice.of(@keys[i], @ids[i] / region_spans).start(die)
  }
}

// Empties the queue, and marks the spans that were restless in their band's regions.
pub inline fn Queue.finish(edit self, shift: Shift, edit regions: [Region]) {
  for start in 0..@size.ceil_div(batch) {
    var turns = [u64(0); batch / 2], restless = [u32(0); batch]
    for k in 0..batch / 2 {
      turns[k] = @reactive[start * (batch / 2) + k] | ~@still[start * (batch / 2) + k]
    }

    for k in 0..batch {
      restless[k] = u32.wrap(turns[k / 2] >> (span_blocks * (k % 2)))
    }

    for k in 0..batch {
      i = start * batch + k
      @places[i] = sleep.marks(restless[k], shift) <<% Int(@ids[i] % region_spans)
    }
  }

  // A region's spans are together. Reading it back for each one would wait for the last write.
  var region: Region = 0, last: u32 = 0
  for i in 0..@size {
    column = @ids[i] / region_spans
    region = (region & (0 -% u32(Int(column == last)))) | @places[i]
    (regions[column], last) = (region, column)
  }

  @size = 0
}
