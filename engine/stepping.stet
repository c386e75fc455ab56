// One step of the whole grid.

import masks { bitmask_x64 }
import parallel
import cpu/simd512
import ./chemistry { Chemistry }
import ./dice { Die, StepDice, strip_blocks }
import ./grid { Columns, Grid, RowSize, max_side }
import ./materials { Materials }
import ./movement { Movement }
import ./pairs { Pair }
import ./queue { Queue }
import ./rules { Rolls }
import ./sleep { Region, Shift, Sleep, place_of }
import ./spans { Row, Rows, Spans }

// With fewer regions restless than this, handing them to other threads costs more than it saves.
const regions_worth_sharing = 64

// Counting those takes them out of the other threads' caches, so it's seldom done.
const steps_between_counts = 8

// A game's materials, as the tables that a step reads.
pub type Physics { chemistry: Chemistry, movement: Movement }

pub fn Physics.new(materials: Materials) -> Physics {
  Physics { chemistry: Chemistry.new(materials), movement: Movement.new(materials) }
}

// What every band of a step has in common. The others are the regions of the other shift.
data Pass { shift: Shift, columns: Columns, row_size: RowSize, dice: StepDice, others: [Region] }

// In odd steps, the blocks are shifted up and to the left by one cell.
pub fn Physics.step(self, edit grid: Grid, edit sleep: Sleep, seed: u64, step: Size) {
  require sleep.layout == grid.layout

  layout = grid.layout
  shift = step % 2
  (bands, band_size, stride) = (layout.bands(), layout.band_size(), sleep.stride)
  if step % steps_between_counts == 0 {
    sleep.is_busy = sleep.restless_count() >= regions_worth_sharing
  }

  is_busy = sleep.is_busy
  edit rows = grid.pairs[layout.row_at(-shift)..]
  sleep.regions.edit_two(shift, 1 - shift, (edit own, edit others) => {
    pass = Pass {
      shift,
      columns: layout.columns(),
      row_size: layout.row_size(),
      dice: dice.for_step(seed, step),
      others,
    }

    edit regions = own[place_of(0, 0, stride)..]

    // Bands share no cells within a step, so the order in which they run can't matter.
    if is_busy {
      parallel.each_index(bands, band => {
        @step_band(pass, band, edit rows.chunk(band, band_size), edit regions.chunk(band, stride))
      })
    } else {
      for band in 0..bands {
        @step_band(pass, band, edit rows.chunk(band, band_size), edit regions.chunk(band, stride))
      }
    }
  })
}

// Steps the awake spans of each region, and leaves awake those that were restless.
simd fn Physics.step_band(
  self,
  pass: Pass,
  band: Size,
  edit cells: [Pair],
  edit regions: [Region],
) {
  require pass.columns.round_up(16) <= regions.size, band < max_side
  require (band + 3) * regions.size + 32 <= pass.others.size

  simd512.enable()

  // Each shift gets its own copy of the code.
  if pass.shift == 0 {
    @step_regions(pass, 0, band, edit cells, edit regions)
  } else {
    @step_regions(pass, 1, band, edit cells, edit regions)
  }
}

inline fn Physics.step_regions(
  self,
  pass: Pass,
  shift: Shift,
  band: Size,
  edit cells: [Pair],
  edit regions: [Region],
) {
  for first in 0..pass.columns by 64 {
    count = min(64, pass.columns - first)
    awake = sleep.rouse(edit regions, pass.others, band, first, count, shift)
    if awake == 0 { continue }

    // Shifted spans that are side by side share a byte, so they can't be in the queue together.
    var later = if shift == 1 { awake & every_other_bit } else { 0 }
    var waiting = awake ^ later
    var queue = Queue.new()

    // Each round takes at least one region.
    for _ in 0..count {
      if waiting == 0 { swap(edit waiting, edit later) }
      if waiting == 0 { break }
      while waiting != 0 and queue.has_room() {
        column = first + waiting.trailing_zeros()
        waiting &= waiting - 1
        queue.add(column, u16.wrap(replace(edit regions[column], 0)))
      }

      queue.prepare(pass.dice, band, pass.row_size)
      @step_queue(edit queue, edit cells, Rows { size: pass.row_size, is_shifted: shift == 1 })
      queue.finish(shift, edit regions)
    }
  }
}

const every_other_bit: u64 = 0xaaaa_aaaa_aaaa_aaaa

// A turn is one long chain of instructions, each waiting for the last. So the next turn's spans are
// loaded first, which gives the processor something else to do.
inline fn Physics.step_queue(self, edit queue: Queue, edit cells: [Pair], rows: Rows) {
  last = queue.turns() - 1
  var places = queue.places(0)
  var spans = rows.load(cells, places)
  var flags = @chemistry.flags_in(spans)
  for turn in 0..=last {
    rows.prefetch(cells, queue.places(min(turn + 3, last)))
    next_places = queue.places(min(turn + 1, last))
    next = rows.load(cells, next_places)
    next_flags = @chemistry.flags_in(next)

    var reactive: u64 = 0
    if bitmask_x64(lane => flags[lane] != 0) != 0 {
      if rows.is_shifted { spans.mirror() }
      reactive = @chemistry.react(edit spans, flags, die => queue.rolls(turn, die))
      if rows.is_shifted { spans.mirror() }
    }

    queue.reactive[turn] = reactive
    queue.still[turn] = @move(edit spans, rows.is_shifted, die => queue.rolls(turn, die))
    rows.store(edit cells, places, spans)
    (places, spans, flags) = (next_places, copy next, copy next_flags)
  }
}

// Returns a bit for each block that no roll would have moved.
inline fn Physics.move(self, edit spans: Spans, is_mirrored: Bool, rolls: fn(Die) -> Row) -> u64 {
  (first, second, surge) = (rolls(:first_move), rolls(:second_move), rolls(:surge))
  var still: u64 = 0
  for lane in 0..strip_blocks {
    block = spans.block(lane)
    still |= if @movement.can_move(block) { 0 } else { u64(1) << lane }
    rolled = Rolls { first: first[lane], second: second[lane], surge: surge[lane] }
    spans.set_block(lane, @movement.moved(block, rolled, is_mirrored))
  }

  still
}
