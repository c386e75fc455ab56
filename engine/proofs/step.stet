// Why stepping each band steps the whole grid, and leaves it safe to skip what's asleep.

part of stepping

// Whether a block is awake in its own region.
pub spec fn is_awake(sleep: Sleep, shift: Shift, i: Int, j: Int) -> Bool {
  has_bit(own_region(sleep, shift, i, j), j % region_spans)
}

pub spec fn own_region(sleep: Sleep, shift: Shift, i: Int, j: Int) -> Region {
  region_at(sleep.regions[shift], sleep.stride, i / span_blocks, j / region_spans)
}

pub spec fn is_block_safe(
  all: Materials,
  grid: Grid,
  state: Sleep,
  shift: Shift,
  i: Int,
  j: Int,
) -> Bool {
  (not rules.can_change(all, grid.quad(1 - shift, i, j)) or is_awake(state, 1 - shift, i, j))
    and (not rules.can_change(all, grid.quad(shift, i, j))
      or sleep.is_due(
        own_region(state, shift, i, j),
        state.regions[1 - shift],
        state.stride,
        shift,
        i,
        j,
      ))
}

spec fn is_band_right(
  all: Materials,
  pass: Pass,
  band: Int,
  stride: Int,
  before: [Pair],
  after: [Pair],
  woken: [Region],
  left: [Region],
) -> Bool {
  size = 2 * region_spans * pass.row_size
  if band < 0 or stride < 0 or before.size != after.size or woken.size != left.size { return false }
  if (band + 1) * size > before.size or (band + 1) * stride > woken.size { return false }
  not band_is_due(all, pass, band, before.chunk(band, size), woken.chunk(band, stride))
    or band_is_stepped(
      all,
      pass,
      band,
      before.chunk(band, size),
      after.chunk(band, size),
      left.chunk(band, stride),
    )
}

// Whether the first bands have been stepped, and nothing after them has changed.
spec fn has_stepped_bands(
  all: Materials,
  pass: Pass,
  bands: Int,
  stride: Int,
  before: [Pair],
  after: [Pair],
  woken: [Region],
  left: [Region],
) -> Bool {
  0 <= bands
    and 0 <= stride
    and before.size == after.size
    and woken.size == left.size
    and (every band in 0..bands {
      is_band_right(all, pass, band, stride, before, after, woken, left)
    })
    and (every at in bands * (2 * region_spans * pass.row_size)..before.size {
      after[at] == before[at]
    })
    and every at in bands * stride..woken.size { left[at] == woken[at] }
}

spec fn pass_of(grid: Grid, state: Sleep, rolls: StepDice, shift: Shift) -> Pass {
  Pass {
    shift,
    columns: grid.layout.columns(),
    row_size: grid.layout.row_size(),
    dice: rolls,
    others: state.regions[1 - shift],
  }
}

spec fn rows_of(grid: Grid, shift: Shift) -> [Pair] { grid.pairs[grid.layout.row_at(-shift)..] }

spec fn regions_of(state: Sleep, shift: Shift) -> [Region] {
  state.regions[shift][place_of(0, 0, state.stride)..]
}

// What a step's code is known to have done.
spec fn has_stepped(
  all: Materials,
  before: Grid,
  after: Grid,
  woken: Sleep,
  left: Sleep,
  rolls: StepDice,
  shift: Shift,
) -> Bool {
  after.layout == before.layout
    and woken.layout == before.layout
    and left.layout == before.layout
    and left.stride == woken.stride
    and left.regions[1 - shift] == woken.regions[1 - shift]
    and (every at in 0..before.layout.row_at(-shift) { after.pairs[at] == before.pairs[at] })
    and has_stepped_bands(
      all,
      pass_of(before, woken, rolls, shift),
      before.layout.bands(),
      woken.stride,
      rows_of(before, shift),
      rows_of(after, shift),
      regions_of(woken, shift),
      regions_of(left, shift),
    )
}

spec fn band_cells(grid: Grid, shift: Shift, band: Int) -> [Pair] {
  size = 2 * region_spans * grid.layout.row_size()
  if band < 0 or (band + 1) * size > rows_of(grid, shift).size { return [] }
  rows_of(grid, shift).chunk(band, size)
}

spec fn band_regions(state: Sleep, shift: Shift, band: Int) -> [Region] {
  if band < 0 or (band + 1) * state.stride > regions_of(state, shift).size { return [] }
  regions_of(state, shift).chunk(band, state.stride)
}

proof fn band_holds_row(whole: Grid, shift: Shift, band: Int, row: Int, x: Int) {
  require 0 <= band < whole.layout.bands(), 0 <= row < 32, -1 <= x < 64 * whole.layout.columns()
  claim cell(band_cells(whole, shift, band), 2 * (row * whole.layout.row_size() + margin) + x)
    == whole.cell(x, 32 * band + row - shift)
}

proof fn band_holds_block(whole: Grid, pass: Pass, band: Int, id: Int, k: Int) {
  spec (i, row, shift) = (id / region_spans * span_blocks + k, id % region_spans, pass.shift)

  require pass.row_size == whole.layout.row_size(), pass.columns == whole.layout.columns()
  require 0 <= band < whole.layout.bands(), 0 <= id < pass.span_count(), 0 <= k < span_blocks

  claim pass.block(band_cells(whole, shift, band), id, k)
    == whole.quad(shift, i, band * region_spans + row)

  band_holds_row(whole, shift, band, 2 * row, 2 * i - shift)
  band_holds_row(whole, shift, band, 2 * row, 2 * i - shift + 1)
  band_holds_row(whole, shift, band, 2 * row + 1, 2 * i - shift)
  band_holds_row(whole, shift, band, 2 * row + 1, 2 * i - shift + 1)
}

proof fn band_holds_region(state: Sleep, shift: Shift, band: Int, column: Int) {
  require 0 <= band < state.layout.bands(), 0 <= column < state.stride
  claim band_regions(state, shift, band).size == state.stride
  claim band_regions(state, shift, band)[column]
    == region_at(state.regions[shift], state.stride, column, band)
}

proof fn each_band_is_stepped(
  all: Materials,
  before: Grid,
  after: Grid,
  woken: Sleep,
  left: Sleep,
  rolls: StepDice,
  shift: Shift,
  band: Int,
) {
  spec pass = pass_of(before, woken, rolls, shift)

  require has_stepped(all, before, after, woken, left, rolls, shift),
    is_sleep_safe(all, before, woken, shift)
  require 0 <= band < before.layout.bands()

  claim band_is_stepped(
    all,
    pass,
    band,
    band_cells(before, shift, band),
    band_cells(after, shift, band),
    band_regions(left, shift, band),
  )

  band_holds_region(woken, shift, band, 0)
  (cells, regions) = (band_cells(before, shift, band), band_regions(woken, shift, band))
  prove every id in 0..pass.span_count() {
    every k in 0..span_blocks {
      not rules.can_change(all, pass.block(cells, id, k))
        or sleep.is_due(
          regions[id / region_spans],
          pass.others,
          regions.size,
          shift,
          id / region_spans * span_blocks + k,
          band * region_spans + id % region_spans,
        )
    }
  } by {
    band_holds_block(before, pass, band, id, k)
    band_holds_region(woken, shift, band, id / region_spans)
    prove is_block_safe(
      all,
      before,
      woken,
      shift,
      id / region_spans * span_blocks + k,
      band * region_spans + id % region_spans,
    )
  }
}

// Whether a block has been stepped, and marked if it was restless.
spec fn is_block_done(
  all: Materials,
  before: Grid,
  after: Grid,
  left: Sleep,
  rolls: StepDice,
  shift: Shift,
  i: Int,
  j: Int,
) -> Bool {
  after.quad(shift, i, j) == rules.stepped(all, before.quad(shift, i, j), rolls, i, j)
    and (not rules.can_change(all, before.quad(shift, i, j))
      or sleep.has_mark(own_region(left, shift, i, j), shift, j % region_spans, i % span_blocks))
}

proof fn each_block_is_done(
  all: Materials,
  before: Grid,
  after: Grid,
  woken: Sleep,
  left: Sleep,
  rolls: StepDice,
  shift: Shift,
  i: Int,
  j: Int,
) {
  require has_stepped(all, before, after, woken, left, rolls, shift),
    is_sleep_safe(all, before, woken, shift)
  require 0 <= j < before.layout.bands() * region_spans,
    0 <= i < before.layout.columns() * span_blocks
  claim is_block_done(all, before, after, left, rolls, shift, i, j)

  pass = pass_of(before, woken, rolls, shift)
  (band, id, k) =
    (j / region_spans, i / span_blocks * region_spans + j % region_spans, i % span_blocks)
  each_band_is_stepped(all, before, after, woken, left, rolls, shift, band)
  band_holds_block(before, pass, band, id, k)
  band_holds_block(after, pass, band, id, k)
  (cells, next) = (band_cells(before, shift, band), band_cells(after, shift, band))
  prove is_done(all, pass, band, id, cells, next, own_region(left, shift, i, j))
  prove pass.block(next, id, k) == stepped_in_span(all, pass, band, id, k, pass.block(cells, id, k))
}

proof fn each_wall_stays(
  all: Materials,
  before: Grid,
  after: Grid,
  woken: Sleep,
  left: Sleep,
  rolls: StepDice,
  shift: Shift,
  x: Int,
  y: Int,
) {
  require has_stepped(all, before, after, woken, left, rolls, shift),
    is_sleep_safe(all, before, woken, shift)
  require -1 <= y < before.layout.rows() - 1, -1 <= x < 64 * before.layout.columns()
  claim if before.cell(x, y) == wall { after.cell(x, y) == wall }

  if 0 <= y + shift < 32 * before.layout.bands() {
    (band, row) = ((y + shift) / 32, (y + shift) % 32)
    each_band_is_stepped(all, before, after, woken, left, rolls, shift, band)
    band_holds_row(after, shift, band, row, x)
  }
}

// Whether each cell that has changed is in a block that's marked as restless.
spec fn is_change_marked(
  before: Grid,
  after: Grid,
  left: Sleep,
  shift: Shift,
  x: Int,
  y: Int,
) -> Bool {
  after.cell(x, y) == before.cell(x, y)
    or sleep.is_marked(left.regions[shift], left.stride, shift, x, y)
}

proof fn each_change_is_marked(
  all: Materials,
  before: Grid,
  after: Grid,
  woken: Sleep,
  left: Sleep,
  rolls: StepDice,
  shift: Shift,
  x: Int,
  y: Int,
) {
  require has_stepped(all, before, after, woken, left, rolls, shift),
    is_sleep_safe(all, before, woken, shift)
  require before.is_walled(),
    -1 <= y < before.layout.rows() - 1,
    -1 <= x < 64 * before.layout.columns()
  claim is_change_marked(before, after, left, shift, x, y)

  each_wall_stays(all, before, after, woken, left, rolls, shift, x, y)
  if before.layout.has(x, y) {
    (i, j) = ((x + shift) / 2, (y + shift) / 2)
    each_block_is_done(all, before, after, woken, left, rolls, shift, i, j)
  }
}

proof fn each_block_is_safe(
  all: Materials,
  before: Grid,
  after: Grid,
  woken: Sleep,
  left: Sleep,
  rolls: StepDice,
  shift: Shift,
  i: Int,
  j: Int,
) {
  require has_stepped(all, before, after, woken, left, rolls, shift),
    is_sleep_safe(all, before, woken, shift)
  require before.is_walled()
  require 0 <= j < before.layout.bands() * region_spans,
    0 <= i < before.layout.columns() * span_blocks
  claim is_block_safe(all, after, left, 1 - shift, i, j)

  each_block_is_done(all, before, after, woken, left, rolls, shift, i, j)
  prove is_block_safe(all, before, woken, shift, i, j)
  (x, y) = (2 * i - (1 - shift), 2 * j - (1 - shift))
  each_change_is_marked(all, before, after, woken, left, rolls, shift, x, y)
  each_change_is_marked(all, before, after, woken, left, rolls, shift, x + 1, y)
  each_change_is_marked(all, before, after, woken, left, rolls, shift, x, y + 1)
  each_change_is_marked(all, before, after, woken, left, rolls, shift, x + 1, y + 1)
  prove after.quad(1 - shift, i, j) == before.quad(1 - shift, i, j)
    or sleep.is_due(
      own_region(left, 1 - shift, i, j),
      left.regions[shift],
      left.stride,
      1 - shift,
      i,
      j,
    )
}

proof fn bands_make_a_step(
  all: Materials,
  before: Grid,
  after: Grid,
  woken: Sleep,
  left: Sleep,
  rolls: StepDice,
  shift: Shift,
) {
  require has_stepped(all, before, after, woken, left, rolls, shift)
  claim if before.is_walled() and is_sleep_safe(all, before, woken, shift) {
    is_grid_stepped(all, before, after, rolls, shift)
      and after.is_walled()
      and is_sleep_safe(all, after, left, 1 - shift)
  }

  if before.is_walled() and is_sleep_safe(all, before, woken, shift) {
    prove every j in 0..before.layout.bands() * region_spans {
      every i in 0..before.layout.columns() * span_blocks {
        after.quad(shift, i, j) == rules.stepped(all, before.quad(shift, i, j), rolls, i, j)
      }
    } by {
      each_block_is_done(all, before, after, woken, left, rolls, shift, i, j)
    }

    prove every y in -1..before.layout.rows() - 1 {
      every x in -1..64 * before.layout.columns() {
        before.cell(x, y) != wall or after.cell(x, y) == wall
      }
    } by {
      each_wall_stays(all, before, after, woken, left, rolls, shift, x, y)
    }

    prove every j in 0..before.layout.bands() * region_spans {
      every i in 0..before.layout.columns() * span_blocks {
        is_block_safe(all, after, left, 1 - shift, i, j)
      }
    } by {
      each_block_is_safe(all, before, after, woken, left, rolls, shift, i, j)
    }
  }
}

pub proof fn all_awake_is_safe(all: Materials, whole: Grid, state: Sleep, shift: Shift) {
  require every band in 0..whole.layout.bands() {
    every column in 0..whole.layout.columns() {
      region_at(state.regions[0], state.stride, column, band) == 0xffff
        and region_at(state.regions[1], state.stride, column, band) == 0xffff
    }
  }

  claim is_sleep_safe(all, whole, state, shift)

  prove every row in 0..region_spans { has_bit(0xffff, row) }
}

// Whether a cell is as it was, or else awake in both shifts.
spec fn is_edit_awake(before: Grid, after: Grid, state: Sleep, x: Int, y: Int) -> Bool {
  after.cell(x, y) == before.cell(x, y)
    or (x >= 0
      and y >= 0
      and is_awake(state, 0, x / 2, y / 2)
      and is_awake(state, 1, (x + 1) / 2, (y + 1) / 2))
}

// Whether an edit woke each cell that it changed, and put nothing to sleep.
pub spec fn wakes_its_changes(before: Grid, after: Grid, was: Sleep, state: Sleep) -> Bool {
  after.layout == before.layout
    and before.is_walled()
    and after.is_walled()
    and state.stride == was.stride
    and sleep.has_marks_of(state.regions[0], was.regions[0])
    and sleep.has_marks_of(state.regions[1], was.regions[1])
    and every y in 0..before.layout.height {
      every x in 0..before.layout.width { is_edit_awake(before, after, state, x, y) }
    }
}

proof fn edited_block_is_awake(
  before: Grid,
  after: Grid,
  was: Sleep,
  state: Sleep,
  shift: Shift,
  i: Int,
  j: Int,
) {
  require wakes_its_changes(before, after, was, state)
  require 0 <= j < before.layout.bands() * region_spans,
    0 <= i < before.layout.columns() * span_blocks
  claim after.quad(shift, i, j) == before.quad(shift, i, j) or is_awake(state, shift, i, j)

  (x, y) = (2 * i - shift, 2 * j - shift)
  prove is_edit_awake(before, after, state, x, y) and is_edit_awake(before, after, state, x + 1, y)
  prove is_edit_awake(before, after, state, x, y + 1)
    and is_edit_awake(before, after, state, x + 1, y + 1)
}

proof fn mark_stays(was: [Region], regions: [Region], stride: Int, shift: Shift, x: Int, y: Int) {
  require sleep.has_marks_of(regions, was)
  claim if sleep.is_marked(was, stride, shift, x, y) {
    sleep.is_marked(regions, stride, shift, x, y)
  }
}

proof fn edited_block_is_safe(
  all: Materials,
  before: Grid,
  after: Grid,
  was: Sleep,
  state: Sleep,
  shift: Shift,
  i: Int,
  j: Int,
) {
  require wakes_its_changes(before, after, was, state), is_block_safe(all, before, was, shift, i, j)
  require 0 <= j < before.layout.bands() * region_spans,
    0 <= i < before.layout.columns() * span_blocks
  claim is_block_safe(all, after, state, shift, i, j)

  edited_block_is_awake(before, after, was, state, shift, i, j)
  edited_block_is_awake(before, after, was, state, 1 - shift, i, j)
  prove is_awake(state, 0, i, j) or not is_awake(was, 0, i, j)
  prove is_awake(state, 1, i, j) or not is_awake(was, 1, i, j)
  (x, y) = (2 * i - shift, 2 * j - shift)
  mark_stays(was.regions[1 - shift], state.regions[1 - shift], was.stride, 1 - shift, x, y)
  mark_stays(was.regions[1 - shift], state.regions[1 - shift], was.stride, 1 - shift, x + 1, y)
  mark_stays(was.regions[1 - shift], state.regions[1 - shift], was.stride, 1 - shift, x, y + 1)
  mark_stays(was.regions[1 - shift], state.regions[1 - shift], was.stride, 1 - shift, x + 1, y + 1)
}

pub proof fn edit_keeps_sleep_safe(
  all: Materials,
  before: Grid,
  after: Grid,
  was: Sleep,
  state: Sleep,
  shift: Shift,
) {
  require wakes_its_changes(before, after, was, state), is_sleep_safe(all, before, was, shift)
  claim is_sleep_safe(all, after, state, shift)

  prove every j in 0..before.layout.bands() * region_spans {
    every i in 0..before.layout.columns() * span_blocks {
      is_block_safe(all, after, state, shift, i, j)
    }
  } by {
    edited_block_is_safe(all, before, after, was, state, shift, i, j)
  }
}
