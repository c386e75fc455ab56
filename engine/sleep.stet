// Which strips a step has to visit.
//
// A strip is restless if some roll of the dice would change it, whatever was really rolled. One
// that isn't will stay as it is until one of its cells is changed, which takes an edit, or an
// overlapping strip of the other shift. So it sleeps until one of those happens, and skipping it
// loses nothing.

import ./dice { Lane, strip_blocks }
import ./grid { Layout, region_strips }

// A region's strips, with the top one in the lowest bit.
pub type Strips = u16

// Block (i, j) has its top left cell at (2i - shift, 2j - shift).
pub type Shift = Int where 0 <= it <= 1

pub data Region {
  // The strips that were restless at their last visit, or have been edited since.
  restless: Strips = 0,
  // Those that were restless in the one block that overlaps the next column of regions.
  restless_at_edge: Strips = 0,
}

// The lane of that block.
pub fn edge_lane(shift: Shift) -> Lane {
  if shift == 0 { strip_blocks - 1 } else { 0 }
}

// There's a list of regions for each shift.
pub type Sleep { columns: Size, bands: Size, regions: [List<Region>; 2] }

// Everything starts awake, since even air may react.
pub fn Sleep.new(layout: Layout) -> Sleep {
  all = List.filled(layout.columns() * layout.bands(), Region { restless: 0xffff })
  Sleep { columns: layout.columns(), bands: layout.bands(), regions: [all, all] }
}

// Wakes the strips that hold the cells of one row, from left up to right.
pub fn Sleep.wake(edit self, left: Size, right: Size, y: Size) {
  require left < right

  for shift in 0..2 {
    (first, band, bit) = strip_of(left, y, shift)
    (last, _, _) = strip_of(right - 1, y, shift)
    for column in first..=last { @regions[shift][band * @columns + column].restless |= bit }
  }
}

// The column and band of a cell's region, and its strip's bit there.
fn strip_of(x: Size, y: Size, shift: Shift) -> (Size, Size, Strips) {
  row = (y + shift) / 2
  ((x + shift) / 2 / strip_blocks, row / region_strips, u16(1) << (row % region_strips))
}

// The strips of a region that the next step with this shift has to visit.
inline fn Sleep.awake(self, shift: Shift, column: Size, band: Size) -> Strips {
  // An unshifted strip overlaps the shifted ones that are level with it or one further on, both
  // across and down. For a shifted strip it's one further back.
  toward = if shift == 0 { 1 } else { -1 }
  level = @restless_over(1 - shift, column, column + toward, band)
  beyond = @restless_over(1 - shift, column, column + toward, band + toward)
  off_by_one = if shift == 0 {
    (level >> 1) | (beyond <<% 15)
  } else {
    (level <<% 1) | (beyond >> 15)
  }

  @regions[shift][band * @columns + column].restless | level | off_by_one
}

// The strips of a band that are restless in one column, or where its neighbor reaches into it.
inline fn Sleep.restless_over(
  self,
  shift: Shift,
  column: Size,
  neighbor: Int,
  band: Int,
) -> Strips {
  if not 0 <= band < @bands { return 0 }
  regions = @regions[shift].chunk(band, @columns)
  regions[column].restless | (regions.get(neighbor)?.restless_at_edge else 0)
}

// Marks every strip that's awake as restless, and passes the regions to visit, band by band. It has
// to replace each with what it found there.
pub inline fn Sleep.visit_awake(edit self, shift: Shift, visit: fn(edit [Region])) {
  for band in 0..@bands {
    for column in 0..@columns {
      @regions[shift][band * @columns + column].restless = @awake(shift, column, band)
    }
  }

  visit(edit @regions[shift])
}

pub fn Sleep.is_asleep(self, x: Size, y: Size) -> Bool {
  [0, 1].all(shift => {
    (column, band, bit) = strip_of(x, y, shift)
    (@awake(shift, column, band) & bit) == 0
  })
}

pub fn Sleep.is_all_asleep(self) -> Bool {
  @regions.all(regions => regions.all(region => region.restless == 0))
}
