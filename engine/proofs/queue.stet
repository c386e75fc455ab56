// What a queue holds for each span, and the marks that it leaves.

part of queue

spec fn bits_below(byte: u8, bit: Int) -> Int {
  opaque

  if 0 <= bit < 8 { (byte & ((u8(1) << bit) - 1)).count_ones() } else { 0 }
}

proof fn set_bits_are_listed(byte: u8) {
  claim byte.count_ones() <= 8 and every k in 0..8 { set_bits[byte][k] < 8 }
  claim every j in 0..8 {
    every i in 0..8 {
      not i < j < byte.count_ones() or set_bits[byte][i] < set_bits[byte][j]
    }
  }

  claim every bit in 0..8 {
    not has_bit(byte, bit)
      or (0 <= bits_below(byte, bit) < byte.count_ones()
        and set_bits[byte][bits_below(byte, bit)] == bit)
  }
}

spec fn dice_of(dice: StepDice, band: Int, id: SpanId) -> SpanDice {
  opaque

  dice.for_span(
    id / region_spans,
    if 0 <= band < max_side { u32(band * region_spans + id % region_spans) } else { 0 },
  )
}

pub spec fn Queue.is_prepared(self, i: Int, dice: StepDice, band: Int, row_size: Int) -> Bool {
  0 <= i < capacity
    and @places[i] == span_place(@ids[i], row_size)
    and @keys[i] == dice_of(dice, band, @ids[i]).key
    and @first_move[i] == dice_of(dice, band, @ids[i]).start(:first_move)
    and @second_move[i] == dice_of(dice, band, @ids[i]).start(:second_move)
    and @surge[i] == dice_of(dice, band, @ids[i]).start(:surge)
}

// A roll for block k of a span.
pub spec fn roll_in_span(dice: StepDice, band: Int, id: Int, k: Int, die: Die) -> u8 {
  rules.roll_for(
    dice,
    id / region_spans * span_blocks + k,
    band * region_spans + id % region_spans,
    die,
  )
}

pub proof fn Queue.rolls_are_the_dice(self, turn: Turn, dice: StepDice, band: Int, row_size: Int) {
  require 0 <= band < max_side
  require @is_prepared(2 * turn, dice, band, row_size),
    @is_prepared(2 * turn + 1, dice, band, row_size)
  claim @places(turn).0 == span_place(@ids[2 * turn], row_size)
  claim @places(turn).1 == span_place(@ids[2 * turn + 1], row_size)
  claim every lane: Lane {
    every die: Die {
      @rolls(turn, die)[lane]
        == roll_in_span(dice, band, @ids[2 * turn + lane / span_blocks], lane % span_blocks, die)
    }
  }
}

// A bit for each restless block of one of a turn's spans.
spec fn half_of(reactive: u64, still: u64, half: Int) -> u32 {
  u32.wrap((reactive | ~still) >> if half == 0 { 0 } else { span_blocks })
}

spec fn Queue.marks_at(self, i: Int, shift: Shift) -> Region {
  opaque

  if not 0 <= i < capacity { return 0 }
  sleep.marks(half_of(@reactive[i / 2], @still[i / 2], i % 2), shift)
    <<% Int(@ids[i] % region_spans)
}

spec fn has_all(region: Region, marks: Region) -> Bool {
  opaque

  region & marks == marks
}

proof fn marks_add_up(region: Region, marks: Region) {
  claim has_all((region & 0) | marks, marks) and has_all((region & 0xffff_ffff) | marks, marks)
  claim every earlier: Region {
    not has_all(region, earlier) or has_all((region & 0xffff_ffff) | marks, earlier)
  }
}

proof fn half_has_bits(reactive: u64, still: u64, half: Int, k: Int) {
  require 0 <= half <= 1, 0 <= k < span_blocks
  claim has_bit(half_of(reactive, still, half), k)
    == (has_bit(reactive, 32 * half + k) or not has_bit(still, 32 * half + k)) by bits
}

proof fn Queue.marks_are_kept(self, i: Int, k: Int, shift: Shift, region: Region) {
  require 0 <= i < capacity, 0 <= k < span_blocks, has_all(region, @marks_at(i, shift))
  claim if @is_restless(i, k) { has_mark(region, shift, @ids[i] % region_spans, k) }

  half_has_bits(@reactive[i / 2], @still[i / 2], i % 2, k)
}

pub spec fn Queue.with_notes_of(self, other: Queue) -> Queue {
  Queue { ..self, reactive: other.reactive, still: other.still }
}
