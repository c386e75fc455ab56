// Which spans a step has to visit.
//
// A span is restless if some roll of the dice would change it, whatever was really rolled. One that
// isn't will stay as it is until one of its cells is changed, which takes an edit, or an
// overlapping span of the other shift. So it sleeps until one of those happens, and skipping it
// loses nothing.

part proofs/sleep

import masks
import ./dice { span_blocks }
import ./grid { Layout, max_side, region_spans }

// A region's spans, with the top one in the lowest bit.
pub type SpanSet = u16

// Block (i, j) has its top left cell at (2i - shift, 2j - shift).
pub type Shift = Int where 0 <= it <= 1

// The low half has the spans that were restless at their last visit, or have been edited since. The
// high half has those that were restless in the one block that overlaps the next column of regions.
pub type Region = u32

// Whether a region has the marks that one of its blocks leaves when it's restless.
pub spec fn has_mark(region: Region, shift: Shift, row: Int, lane: Int) -> Bool {
  has_bit(region, row)
    and (lane != (if shift == 0 { span_blocks - 1 } else { 0 }) or has_bit(region, 16 + row))
}

// A region in the list for one shift.
pub spec fn region_at(regions: [Region], stride: Int, column: Int, band: Int) -> Region {
  regions.get(batch + (band + 1) * stride + column) else 0
}

// Whether the block that holds a cell has been marked as restless.
pub spec fn is_marked(regions: [Region], stride: Int, shift: Shift, x: Int, y: Int) -> Bool {
  if x < 0 or y < 0 { return false }
  (i, j) = ((x + shift) / 2, (y + shift) / 2)
  has_mark(
    region_at(regions, stride, i / span_blocks, j / region_spans),
    shift,
    j % region_spans,
    i % span_blocks,
  )
}

// Whether block (i, j) has to be visited: its span is awake in its own region, or one of its cells
// is in a restless block of the other shift.
pub spec fn is_due(
  own: Region,
  others: [Region],
  stride: Int,
  shift: Shift,
  i: Int,
  j: Int,
) -> Bool {
  opaque

  (x, y) = (2 * i - shift, 2 * j - shift)
  has_bit(own, j % region_spans)
    or is_marked(others, stride, 1 - shift, x, y)
    or is_marked(others, stride, 1 - shift, x + 1, y)
    or is_marked(others, stride, 1 - shift, x, y + 1)
    or is_marked(others, stride, 1 - shift, x + 1, y + 1)
}

// What to add to a region for its top span, given a bit for each of the span's restless blocks.
pub inline fn marks(restless: u32, shift: Shift) -> Region {
  claim result <= 0x1_0001 and (result == 0) == (restless == 0)
  claim every row in 0..region_spans {
    every lane in 0..span_blocks {
      not has_bit(restless, lane) or has_mark(result <<% row, shift, row, lane)
    }
  } by bits

  at_edge = if shift == 0 { restless >> (span_blocks - 1) } else { restless & 1 }
  u32(Int(restless != 0)) | (at_edge << 16)
}

// Regions are examined this many at a time.
pub const batch = 16

// A list of regions has a batch of empty ones at each end, so a batch and its neighbors can be read
// from any place with no test for the ends.
pub const padding = 2 * batch

pub type Stride = Int where batch <= it <= max_side and it % batch == 0

// There's a list of regions for each shift, with `stride` of them for each band. The spare ones
// stay empty, as do a band's worth above and below, so every region has neighbors.
pub type Sleep {
  pub readonly layout: Layout,
  pub readonly stride: Stride,
  pub regions: [List<Region>; 2],
  // Whether a lot was restless at the last count.
  pub is_busy: Bool = true,
}
  where layout.columns() < stride and regions[0].size == (layout.bands() + 2) * stride + padding,
    regions[1].size == regions[0].size

// Everything starts awake, since even air may react.
pub fn Sleep.new(layout: Layout) -> Sleep {
  claim result.layout == layout
  claim every band in 0..layout.bands() {
    every column in 0..layout.columns() {
      region_at(result.regions[0], result.stride, column, band) == 0xffff
        and region_at(result.regions[1], result.stride, column, band) == 0xffff
    }
  }

  columns = layout.columns()
  stride = (columns + 1).round_up(batch)
  var all = List<Region>.filled((layout.bands() + 2) * stride + padding, 0)
  for band in 0..layout.bands() { all[place_of(0, band, stride)..][..columns].fill(0xffff) }

  Sleep { layout, stride, regions: [all, all] }
}

pub inline fn place_of(column: Size, band: Size, stride: Size) -> Size {
  batch + (band + 1) * stride + column
}

// Wakes the spans that hold the cells of one row, from left up to right.
pub fn Sleep.wake(edit self, left: Size, right: Size, y: Size) {
  require left < right <= @layout.width, y < @layout.height
  claim has_marks_of(@regions[0], (old @regions)[0])
    and has_marks_of(@regions[1], (old @regions)[1])
  claim is_row_awake(@regions[0], @stride, 0, left, right, y)
    and is_row_awake(@regions[1], @stride, 1, left, right, y)

  wake_row(edit @regions[0], @stride, 0, left, right, y)
  wake_row(edit @regions[1], @stride, 1, left, right, y)
}

inline fn wake_row(
  edit regions: [Region],
  stride: Stride,
  shift: Shift,
  left: Size,
  right: Size,
  y: Size,
) {
  claim has_marks_of(regions, old regions) and is_row_awake(regions, stride, shift, left, right, y)

  (first, band, bit) = span_of(left, y, shift)
  (last, _, _) = span_of(right - 1, y, shift)
  for column in first..last + 1 { regions[place_of(column, band, stride)] |= bit }
}

pub spec fn has_marks_of(regions: [Region], before: [Region]) -> Bool {
  regions.size == before.size and every at in 0..regions.size {
    every k in 0..32 { has_bit(regions[at], k) or not has_bit(before[at], k) }
  }
}

pub spec fn is_row_awake(
  regions: [Region],
  stride: Int,
  shift: Shift,
  left: Int,
  right: Int,
  y: Int,
) -> Bool {
  every column in (left + shift) / 2 / span_blocks..(right - 1 + shift) / 2 / span_blocks + 1 {
    has_bit(
      region_at(regions, stride, column, (y + shift) / 2 / region_spans),
      (y + shift) / 2 % region_spans,
    )
  }
}

// The column and band of a cell's region, and its span's bit there.
inline fn span_of(x: Size, y: Size, shift: Shift) -> (Size, Size, SpanSet) {
  row = (y + shift) / 2
  ((x + shift) / 2 / span_blocks, row / region_spans, u16(1) << (row % region_spans))
}

// An unshifted span overlaps the shifted ones that are level with it or one further on, both across
// and down. For a shifted span it's one further back.
fn toward(shift: Shift) -> Int {
  if shift == 0 { 1 } else { -1 }
}

// The spans that are restless in one region, or where its neighbor reaches into it.
inline fn restless_over(region: Region, neighbor: Region) -> u32 {
  (region & 0xffff) | (neighbor >> 16)
}

// The spans of a region that the next step with this shift has to visit, given what's restless over
// it in the other shift, in its own band and in the one beyond.
inline fn awake(own: Region, shift: Shift, level: u32, beyond: u32) -> u32 {
  off_by_one = if shift == 0 {
    (level >> 1) | (beyond <<% 15)
  } else {
    (level <<% 1) | (beyond >> 15)
  }

  (own | level | off_by_one) & 0xffff
}

// For up to 64 of a band's regions, marks each span that's awake as restless. Returns a bit for
// each region that has any.
pub inline fn rouse(
  edit regions: [Region],
  others: [Region],
  band: Size,
  first: Size,
  count: Size,
  shift: Shift,
) -> u64 {
  require count <= 64, first + count.round_up(batch) <= regions.size
  require (band + 3) * regions.size + padding <= others.size

  // What was awake stays so, and a restless block wakes each span that shares a cell with it.
  claim every id in first * region_spans..(first + count) * region_spans {
    every k in 0..span_blocks {
      if is_due(
        (old regions)[id / region_spans],
        others,
        regions.size,
        shift,
        id / region_spans * span_blocks + k,
        band * region_spans + id % region_spans,
      ) {
        has_bit(regions[id / region_spans], id % region_spans)
      }
    }
  }

  // The marks for the other shift are cleared.
  claim every column in first..first + count { regions[column] <= 0xffff }

  // No region that's awake is left out of the result, and other groups aren't touched.
  claim every k in 0..64 {
    has_bit(result, k) == (k < count and regions[first + k] != 0)
  }

  claim every column in 0..regions.size {
    first <= column < first + count.round_up(batch) or regions[column] == (old regions)[column]
  }

  stride = regions.size
  var found: u64 = 0
  for at_batch in 0..count.ceil_div(batch) {
    invariant every column in 0..stride {
      regions[column]
        == if not first <= column < first + batch * at_batch {
          (old regions)[column]
        } else if column < first + count {
          roused((old regions)[column], others, stride, column, band, shift)
        } else {
          0
        }
    }

    invariant every k in 0..64 {
      has_bit(found, k) == (k < min(batch * at_batch, count) and regions[first + k] != 0)
    }

    start = batch * at_batch
    at = place_of(first + start, band, stride) - shift
    level = others[at..][..batch + 1]
    beyond = others[if shift == 0 { at + stride } else { at - stride }..][..batch + 1]
    edit own = regions[first + start..][..batch]
    remaining = u32(count - start)
    var row = [u32(0); batch]
    for k in 0..batch {
      invariant every done in 0..k {
        row[done]
          == if start + done < count {
            roused(own[done], others, stride, first + start + done, band, shift)
          } else {
            0
          }
      }

      (over, beside) = (k + shift, k + 1 - shift)
      spans = awake(
        own[k],
        shift,
        restless_over(level[over], level[beside]),
        restless_over(beyond[over], beyond[beside]),
      )

      row[k] = if u32(k) < remaining { spans } else { 0 }
    }

    for k in 0..batch { own[k] = row[k] }
    bits = masks.bitmask_x16(k => row[k] != 0)
    found |= u64(bits) <<% start
  }

  prove every id in first * region_spans..(first + count) * region_spans {
    every k in 0..span_blocks {
      if is_due(
        (old regions)[id / region_spans],
        others,
        stride,
        shift,
        id / region_spans * span_blocks + k,
        band * region_spans + id % region_spans,
      ) {
        has_bit(regions[id / region_spans], id % region_spans)
      }
    }
  }

  found
}

// Whether nothing calls for a visit to block (i, j).
pub spec fn Sleep.skips(self, shift: Shift, i: Int, j: Int) -> Bool {
  own = region_at(@regions[shift], @stride, i / span_blocks, j / region_spans)
  not has_bit(own, j % region_spans) and not is_due(own, @regions[1 - shift], @stride, shift, i, j)
}

// A cell counts as asleep only if both halves of its strip are.
pub fn Sleep.is_asleep(self, x: Size, y: Size) -> Bool {
  require @layout.has(x, y)
  claim never panics
  claim if result {
    @skips(0, x / 2, y / 2) and @skips(1, (x + 1) / 2, (y + 1) / 2)
  }

  for shift in 0..2 {
    (column, band, bit) = span_of(x, y, shift)
    if (@awake_in(shift, column, band) & bit) != 0 { return false }
    if (column ^ 1) < @layout.columns() and (@awake_in(shift, column ^ 1, band) & bit) != 0 {
      return false
    }
  }

  true
}

inline fn Sleep.awake_in(self, shift: Shift, column: Size, band: Size) -> u32 {
  require column < @layout.columns(), band < @layout.bands()

  others = @regions[1 - shift]
  at = place_of(column, band, @stride)
  beyond = if shift == 0 { at + @stride } else { at - @stride }
  awake(
    @regions[shift][at],
    shift,
    restless_over(others[at], others[at + toward(shift)]),
    restless_over(others[beyond], others[beyond + toward(shift)]),
  )
}

pub fn Sleep.is_all_asleep(self) -> Bool {
  claim if result {
    every j in 0..@layout.bands() * region_spans {
      every i in 0..@layout.columns() * span_blocks { @skips(0, i, j) and @skips(1, i, j) }
    }
  }

  @regions.all(regions => regions.all(region => region == 0))
}

// How many unshifted regions have a restless span.
pub simd fn Sleep.restless_count(self) -> Int { @regions[0].count(region => region != 0) }
