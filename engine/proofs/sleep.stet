// Why a restless block wakes every span that it overlaps.

part of sleep

spec fn restless_at(others: [Region], stride: Int, column: Int, band: Int, shift: Shift) -> u32 {
  restless_over(
    region_at(others, stride, column, band),
    region_at(others, stride, column + toward(shift), band),
  )
}

// A region's spans that are awake.
spec fn roused(
  own: Region,
  others: [Region],
  stride: Int,
  column: Int,
  band: Int,
  shift: Shift,
) -> u32 {
  opaque

  claim result <= 0xffff

  awake(
    own,
    shift,
    restless_at(others, stride, column, band, shift),
    restless_at(others, stride, column, band + toward(shift), shift),
  )
}

proof fn bits_are_placed(found: u64, bits: u16, start: Int) {
  require 0 <= start <= 48
  claim every k in 0..64 {
    has_bit(found | (u64(bits) <<% start), k)
      == (has_bit(found, k) or (start <= k < start + 16 and has_bit(bits, k - start)))
  } by bits
}

proof fn bits_over(region: Region, neighbor: Region, row: Int) {
  require 0 <= row < region_spans
  claim has_bit(restless_over(region, neighbor), row)
    == (has_bit(region, row) or has_bit(neighbor, 16 + row)) by bits
}

proof fn bits_awake(own: Region, shift: Shift, level: u32, beyond: u32, row: Int) {
  require 0 <= row < region_spans
  claim if has_bit(own, row) or has_bit(level, row) {
    has_bit(awake(own, shift, level, beyond), row)
  } by bits

  claim if shift == 0 and (if row < 15 { has_bit(level, row + 1) } else { has_bit(beyond, 0) }) {
    has_bit(awake(own, shift, level, beyond), row)
  } by bits

  claim if shift == 1 and (if row > 0 { has_bit(level, row - 1) } else { has_bit(beyond, 15) }) {
    has_bit(awake(own, shift, level, beyond), row)
  } by bits
}

proof fn rousing_spreads(
  own: Region,
  others: [Region],
  stride: Int,
  column: Int,
  band: Int,
  shift: Shift,
  row: Int,
) {
  spec level = restless_at(others, stride, column, band, shift)
  spec beyond = restless_at(others, stride, column, band + toward(shift), shift)

  require 0 <= row < region_spans

  claim if has_bit(own, row)
      or has_bit(level, row)
      or (if 0 <= row + toward(shift) < 16 {
        has_bit(level, row + toward(shift))
      } else {
        has_bit(beyond, 15 - row)
      }) {
    has_bit(roused(own, others, stride, column, band, shift), row)
  }

  bits_awake(own, shift, level, beyond, row)
}

proof fn marks_wake_neighbors(
  own: Region,
  others: [Region],
  stride: Int,
  shift: Shift,
  x: Size,
  y: Size,
) {
  spec (column, band, row) = ((x + shift) / 64, (y + shift) / 32, (y + shift) / 2 % region_spans)

  require is_marked(others, stride, 1 - shift, x, y)

  claim has_bit(roused(own, others, stride, column, band, shift), row)

  (other_band, other_row) = ((y + 1 - shift) / 2 / region_spans, (y + 1 - shift) / 2 % region_spans)
  bits_over(
    region_at(others, stride, column, other_band),
    region_at(others, stride, column + toward(shift), other_band),
    other_row,
  )
  prove has_bit(restless_at(others, stride, column, other_band, shift), other_row) by {
    cases shift
  }

  prove (other_band == band and (other_row == row or other_row == row + toward(shift)))
      or (other_band == band + toward(shift)
        and other_row == 15 - row
        and not 0 <= row + toward(shift) < 16) by {
    cases shift
  }

  rousing_spreads(own, others, stride, column, band, shift, row)
}

proof fn due_is_roused(own: Region, others: [Region], stride: Int, shift: Shift, i: Int, j: Int) {
  require 0 <= i < 1 << 32, 0 <= j < 1 << 32
  claim if is_due(own, others, stride, shift, i, j) {
    has_bit(roused(own, others, stride, i / span_blocks, j / region_spans, shift), j % region_spans)
  }

  rousing_spreads(own, others, stride, i / span_blocks, j / region_spans, shift, j % region_spans)
  (x, y) = (2 * i - shift, 2 * j - shift)
  if is_marked(others, stride, 1 - shift, x, y) {
    marks_wake_neighbors(own, others, stride, shift, x, y)
  }

  if is_marked(others, stride, 1 - shift, x + 1, y) {
    marks_wake_neighbors(own, others, stride, shift, x + 1, y)
  }

  if is_marked(others, stride, 1 - shift, x, y + 1) {
    marks_wake_neighbors(own, others, stride, shift, x, y + 1)
  }

  if is_marked(others, stride, 1 - shift, x + 1, y + 1) {
    marks_wake_neighbors(own, others, stride, shift, x + 1, y + 1)
  }
}

proof fn waking_adds_a_bit(region: Region, row: Int) {
  require 0 <= row < region_spans
  claim every k in 0..32 {
    has_bit(region | (u16(1) << row), k) == (has_bit(region, k) or k == row)
  } by bits
}
