// One step of the whole grid.

part proofs/band, proofs/step

import masks { bitmask_x64, clear_first_set_bit, first_set_bit }
import parallel
import cpu/simd512
import ./chemistry { Chemistry, are_flags }
import ./dice { Die, Lane, StepDice, span_blocks, strip_blocks }
import ./grid { Bands, Columns, Grid, RowSize, margin, max_side, region_spans }
import ./materials { Materials, wall }
import ./movement { Movement }
import ./pairs { Pair, cell, left_of, right_of }
import ./queue { Queue, Turn, span_place }
import ./rules { Quad, Rolls }
import ./sleep { Region, Shift, Sleep, Stride, place_of, region_at }
import ./spans { Places, Row, Rows, Spans, place_in }

// With fewer regions restless than this, handing them to other threads costs more than it saves.
const regions_worth_sharing = 64

// Counting those takes them out of the other threads' caches, so it's seldom done.
const steps_between_counts = 8

// A game's materials, as the tables that a step reads.
pub type Physics {
  pub readonly materials: ProofOnly<Materials>,
  chemistry: Chemistry,
  movement: Movement,
}
  claim identical(@chemistry.materials, @materials) and identical(@movement.materials, @materials)

pub fn Physics.new(materials: Materials) -> Physics {
  claim identical(result.materials, materials)

  Physics {
    materials: proof_only(materials),
    chemistry: Chemistry.new(materials),
    movement: Movement.new(materials),
  }
}

// What every band of a step has in common. The others are the regions of the other shift.
data Pass { shift: Shift, columns: Columns, row_size: RowSize, dice: StepDice, others: [Region] }

// Whether it's safe to skip what's asleep, when the next step has this shift. Each of its blocks
// that could change is due for a visit, and each of the other shift's is awake in its own region.
pub spec fn is_sleep_safe(all: Materials, grid: Grid, sleep: Sleep, shift: Shift) -> Bool {
  opaque

  every j in 0..grid.layout.bands() * region_spans {
    every i in 0..grid.layout.columns() * span_blocks {
      is_block_safe(all, grid, sleep, shift, i, j)
    }
  }
}

// Whether every block has been stepped by the rules, whether or not it was asleep.
pub spec fn is_grid_stepped(
  all: Materials,
  before: Grid,
  after: Grid,
  dice: StepDice,
  shift: Shift,
) -> Bool {
  every j in 0..before.layout.bands() * region_spans {
    every i in 0..before.layout.columns() * span_blocks {
      after.quad(shift, i, j) == rules.stepped(all, before.quad(shift, i, j), dice, i, j)
    }
  }
}

// In odd steps, the blocks are shifted up and to the left by one cell.
pub fn Physics.step(self, edit grid: Grid, edit sleep: Sleep, seed: u64, step: Size) {
  require sleep.layout == grid.layout
  claim never panics
  claim if (old grid).is_walled() and is_sleep_safe(@materials, old grid, old sleep, step % 2) {
    is_grid_stepped(@materials, old grid, grid, dice.for_step(seed, step), step % 2)
      and grid.is_walled()
      and is_sleep_safe(@materials, grid, sleep, 1 - step % 2)
  }

  layout = grid.layout
  shift = step % 2
  (bands, stride) = (layout.bands(), sleep.stride)
  if step % steps_between_counts == 0 {
    sleep.is_busy = sleep.restless_count() >= regions_worth_sharing
  }

  is_busy = sleep.is_busy
  step_dice = dice.for_step(seed, step)
  edit rows = grid.pairs[layout.row_at(-shift)..]
  sleep.regions.edit_two(shift, 1 - shift, (edit own, edit others) => {
    pass = Pass {
      shift,
      columns: layout.columns(),
      row_size: layout.row_size(),
      dice: step_dice,
      others,
    }

    @step_bands(pass, bands, stride, is_busy, edit rows, edit own[place_of(0, 0, stride)..])
  })

  proof bands_make_a_step(@materials, old grid, grid, old sleep, sleep, step_dice, shift)
}

// Bands share no cells within a step, so the order in which they run can't matter.
inline fn Physics.step_bands(
  self,
  pass: Pass,
  bands: Bands,
  stride: Stride,
  is_busy: Bool,
  edit rows: [Pair],
  edit regions: [Region],
) {
  proved require pass.row_size == margin + pass.columns * span_blocks, pass.columns < stride
  proved require bands * (2 * region_spans * pass.row_size) <= rows.size,
    bands * stride <= regions.size
  proved require (bands + 2) * stride + sleep.padding <= pass.others.size
  claim has_stepped_bands(@materials, pass, bands, stride, old rows, rows, old regions, regions)

  band_size = 2 * region_spans * pass.row_size
  if is_busy {
    parallel.each_index(bands, band => {
      @step_band(pass, band, edit rows.chunk(band, band_size), edit regions.chunk(band, stride))
    })
  } else {
    for band in 0..bands {
      @step_band(pass, band, edit rows.chunk(band, band_size), edit regions.chunk(band, stride))
    }
  }
}

// Steps the awake spans of each region, and leaves awake those that were restless.
simd fn Physics.step_band(
  self,
  pass: Pass,
  band: Size,
  edit cells: [Pair],
  edit regions: [Region],
) {
  require pass.columns.round_up(sleep.batch) <= regions.size, band < max_side
  require (band + 3) * regions.size + sleep.padding <= pass.others.size
  proved require pass.fits(cells)
  claim if band_is_due(@materials, pass, band, old cells, old regions) {
    band_is_stepped(@materials, pass, band, old cells, cells, regions)
  }

  simd512.enable()

  // Each shift gets its own copy of the code.
  if pass.shift == 0 {
    @step_regions(pass, 0, band, edit cells, edit regions)
  } else {
    @step_regions(pass, 1, band, edit cells, edit regions)
  }
}

inline fn Physics.step_regions(
  self,
  pass: Pass,
  shift: Shift,
  band: Size,
  edit cells: [Pair],
  edit regions: [Region],
) {
  proved require shift == pass.shift,
    band < max_side,
    pass.columns.round_up(sleep.batch) <= regions.size
  proved require pass.fits(cells), (band + 3) * regions.size + sleep.padding <= pass.others.size
  claim if band_is_due(@materials, pass, band, old cells, old regions) {
    band_is_stepped(@materials, pass, band, old cells, cells, regions)
  }

  spec is_due = band_is_due(@materials, pass, band, cells, regions)
  for group in 0..pass.columns.ceil_div(64) {
    invariant every column in 64 * group..regions.size { regions[column] == (old regions)[column] }
    invariant every id in 0..pass.span_count() {
      if id < 64 * region_spans * group {
        not is_due
          or is_done(@materials, pass, band, id, old cells, cells, regions[id / region_spans])
      } else {
        is_untouched(pass, id, old cells, cells)
      }
    }

    first = 64 * group
    count = min(64, pass.columns - first)
    awake = sleep.rouse(edit regions, pass.others, band, first, count, shift)
    prove every id in first * region_spans..(first + count) * region_spans {
      not is_due
        or has_bit(regions[id / region_spans], id % region_spans)
        or is_at_rest(@materials, pass, id, cells)
    }

    spec cells_were = cells
    @step_group(pass, shift, band, first, awake, edit cells, edit regions)
    prove every id in 0..pass.span_count() {
      if id < 64 * region_spans * (group + 1) {
        not is_due
          or is_done(@materials, pass, band, id, old cells, cells, regions[id / region_spans])
      } else {
        is_untouched(pass, id, old cells, cells)
      }
    } by {
      parts_add_up(
        @materials,
        pass,
        band,
        id,
        old cells,
        cells_were,
        cells,
        regions[id / region_spans],
      )
      rest_is_done(@materials, pass, band, id, cells_were, cells, regions[id / region_spans])
    }
  }
}

// Steps the regions that have a bit in `awake`, counting from the first.
inline fn Physics.step_group(
  self,
  pass: Pass,
  shift: Shift,
  band: Size,
  first: Size,
  awake: u64,
  edit cells: [Pair],
  edit regions: [Region],
) {
  proved require shift == pass.shift,
    band < max_side,
    pass.columns <= regions.size,
    pass.fits(cells)
  proved require are_awake(awake, first, pass.columns, regions)
  claim keeps_walls(old cells, cells)
  claim every column in 0..regions.size {
    has_bit(awake, column - first) or regions[column] == (old regions)[column]
  }

  claim every id in 0..pass.span_count() {
    if has_bit(awake, id / region_spans - first) {
      not is_awake_or_at_rest(@materials, pass, id, old cells, (old regions)[id / region_spans])
        or is_done(@materials, pass, band, id, old cells, cells, regions[id / region_spans])
    } else {
      is_untouched(pass, id, old cells, cells)
    }
  }

  if awake == 0 { return }

  // Shifted spans that are side by side share a byte, so they can't be in the queue together.
  var later = if shift == 1 { awake & every_other_bit } else { 0 }
  var waiting = awake ^ later
  var queue = Queue.new()
  while waiting != 0 or later != 0 {
    decreases waiting + later
    invariant are_split(awake, shift, waiting, later)
    invariant every column in 0..regions.size {
      was_taken(awake, waiting, later, column - first) or regions[column] == (old regions)[column]
    }

    invariant every id in 0..pass.span_count() {
      if was_taken(awake, waiting, later, id / region_spans - first) {
        not is_awake_or_at_rest(@materials, pass, id, old cells, (old regions)[id / region_spans])
          or is_done(@materials, pass, band, id, old cells, cells, regions[id / region_spans])
      } else {
        is_untouched(pass, id, old cells, cells)
      }
    }

    if waiting == 0 { swap(edit waiting, edit later) }
    spec (cells_were, regions_were, waiting_was) = (cells, regions, waiting)
    waiting = enqueue(edit queue, first, waiting, edit regions)
    spec listed = queue
    @step_queue(pass, shift, band, edit queue, edit cells)
    queue.finish(shift, edit regions)

    prove every i in 0..listed.size {
      is_done(
        @materials,
        pass,
        band,
        listed.ids[i],
        cells_were,
        cells,
        regions[listed.ids[i] / region_spans],
      )
    }

    prove every id in 0..pass.span_count() {
      if was_taken(awake, waiting, later, id / region_spans - first) {
        not is_awake_or_at_rest(@materials, pass, id, old cells, (old regions)[id / region_spans])
          or is_done(@materials, pass, band, id, old cells, cells, regions[id / region_spans])
      } else {
        is_untouched(pass, id, old cells, cells)
      }
    } by {
      parts_add_up(
        @materials,
        pass,
        band,
        id,
        old cells,
        cells_were,
        cells,
        regions[id / region_spans],
      )
      rest_is_done(@materials, pass, band, id, old cells, cells, regions[id / region_spans])
      prove not listed.has(id)
        or is_done(@materials, pass, band, id, cells_were, cells, regions[id / region_spans])
    }
  }
}

const every_other_bit: u64 = 0xaaaa_aaaa_aaaa_aaaa

// Moves the awake spans of the first waiting regions into the queue, and returns those that are
// left.
inline fn enqueue(edit queue: Queue, first: Size, waiting: u64, edit regions: [Region]) -> u64 {
  proved require queue.size == 0,
    waiting != 0,
    are_awake(waiting, first, 1 + max_side / 64, regions)
  claim queue.size > 0
  claim result < waiting and every k in 0..64 { has_bit(waiting, k) or not has_bit(result, k) }
  claim has_taken(queue, first, waiting, result, old regions, regions)

  var left = waiting
  spec var from = 0
  while left != 0 and queue.has_room() {
    decreases left
    invariant 0 <= from <= 64
      and every k in 0..64 { has_bit(left, k) == (k >= from and has_bit(waiting, k)) }
    invariant has_taken(queue, first, waiting, left, old regions, regions)

    column = first + first_set_bit(left)
    spec from = first_set_bit(left) + 1
    left = clear_first_set_bit(left)
    prove has_bit(waiting, column - first) and regions[column] == (old regions)[column]
    queue.add(column, u16.wrap(replace(edit regions[column], 0)))
  }

  left
}

// A turn is one long chain of instructions, each waiting for the last. So the next turn's spans are
// loaded first, which gives the processor something else to do.
inline fn Physics.step_queue(
  self,
  pass: Pass,
  shift: Shift,
  band: Size,
  edit queue: Queue,
  edit cells: [Pair],
) {
  proved require shift == pass.shift, band < max_side, pass.fits(cells), can_be_stepped(pass, queue)
  proved require queue.size > 0
  claim queue.size == old queue.size
    and every i in 0..queue.size { queue.ids[i] == (old queue.ids)[i] }
  claim keeps_walls(old cells, cells)
  claim every i in 0..queue.size {
    is_stepped(@materials, pass, band, queue.ids[i], old cells, cells)
  }

  claim every i in 0..queue.size { is_noted(@materials, pass, queue, i, old cells) }
  claim every id in 0..pass.span_count() {
    (old queue).has(id) or is_untouched(pass, id, old cells, cells)
  }

  queue.prepare(pass.dice, band, pass.row_size)
  spec prepared = queue
  prove is_ready(pass, band, prepared)
  proof turns_fit(pass, band, prepared)
  proof nothing_is_touched(pass, cells)
  rows = Rows { size: pass.row_size, is_shifted: shift == 1 }
  last = queue.turns() - 1
  var places = queue.places(0)
  var spans = rows.load(cells, places)
  var flags = @chemistry.flags_in(spans)
  proof turn_is_loaded(pass, band, prepared, 0, cells, cells, spans)
  for turn in 0..last + 1 {
    invariant turn > last
      or (places == prepared.places(turn) and holds_turn(pass, prepared, turn, old cells, spans))

    rows.prefetch(cells, queue.places(min(turn + 3, last)))
    next_places = queue.places(min(turn + 1, last))
    next = rows.load(cells, next_places)
    next_flags = @chemistry.flags_in(next)
    prove if turn < last { holds_turn(pass, prepared, turn + 1, old cells, next) } by {
      later_turn_is_untouched(@materials, pass, band, prepared, turn, turn + 1, old cells, cells)
      turn_is_loaded(pass, band, prepared, turn + 1, old cells, cells, next)
    }

    spec (held, queue_was, cells_were) = (spans, queue, cells)
    (reactive, still) = @change(edit spans, flags, rows.is_shifted, die => queue.rolls(turn, die))
    prove every lane: Lane {
      spans.quad(lane, rows.is_shifted) == stepped_in_span(
        @materials,
        pass,
        band,
        queue.ids[2 * turn + lane / span_blocks],
        lane % span_blocks,
        held.quad(lane, rows.is_shifted),
      )
    } by {
      rolls_step_a_lane(@materials, pass, band, queue, turn, lane, held.quad(lane, rows.is_shifted))
    }

    (queue.reactive[turn], queue.still[turn]) = (reactive, still)
    proof turn_is_noted(@materials, pass, queue_was, queue, turn, old cells, held)
    proof turn_can_be_stored(@materials, pass, band, prepared, turn, old cells, held, spans)
    rows.store(edit cells, places, spans)
    proof turn_is_stored(
      @materials,
      pass,
      band,
      prepared,
      turn,
      old cells,
      cells_were,
      cells,
      held,
      spans,
    )
    (places, spans, flags) = (next_places, copy next, copy next_flags)
  }
}

// Steps the blocks of two spans. Returns a bit for each block that some roll would have made react,
// and one for each that no roll would have moved.
inline fn Physics.change(
  self,
  edit spans: Spans,
  flags: Row,
  is_mirrored: Bool,
  rolls: fn(Die) -> Row,
) -> (u64, u64) {
  proved require every lane: Lane {
    are_flags(@materials, flags[lane], spans.quad(lane, is_mirrored))
  }

  claim every lane: Lane {
    spans.quad(lane, is_mirrored) == rules.moved(
      @materials,
      rules.reacted(
        @materials,
        (old spans).quad(lane, is_mirrored),
        chemistry.rolls_at(rolls, lane),
      ),
      rules.move_rolls(die => rolls(die)[lane]),
    )
  }

  claim every lane: Lane {
    rules.can_change(@materials, (old spans).quad(lane, is_mirrored))
      == (has_bit(result.0, lane) or not has_bit(result.1, lane))
  }

  var reactive: u64 = 0
  proof zero_has_no_bits()
  if bitmask_x64(lane => flags[lane] != 0) != 0 {
    if is_mirrored { spans.mirror() }
    reactive = @chemistry.react(edit spans, flags, rolls)
    if is_mirrored { spans.mirror() }
  }

  prove every lane: Lane {
    has_bit(reactive, lane) == rules.can_react(@materials, (old spans).quad(lane, is_mirrored))
  }

  prove every lane: Lane {
    spans.quad(lane, is_mirrored) == rules.reacted(
      @materials,
      (old spans).quad(lane, is_mirrored),
      chemistry.rolls_at(rolls, lane),
    )
  }

  (reactive, @move(edit spans, is_mirrored, rolls))
}

// Returns a bit for each block that no roll would have moved.
inline fn Physics.move(self, edit spans: Spans, is_mirrored: Bool, rolls: fn(Die) -> Row) -> u64 {
  claim every lane: Lane {
    spans.quad(lane, is_mirrored) == rules.moved(
      @materials,
      (old spans).quad(lane, is_mirrored),
      rules.move_rolls(die => rolls(die)[lane]),
    )
  }

  claim every lane: Lane {
    has_bit(result, lane) != rules.can_move(@materials, (old spans).quad(lane, is_mirrored))
  }

  (first, second, surge) = (rolls(:first_move), rolls(:second_move), rolls(:surge))
  var still: u64 = 0
  for lane in 0..strip_blocks {
    invariant every k in lane..strip_blocks { spans.block(k) == (old spans).block(k) }
    invariant every k in 0..lane {
      spans.quad(k, is_mirrored)
        == rules.moved(@materials, (old spans).quad(k, is_mirrored), Rolls {
          first: first[k],
          second: second[k],
          surge: surge[k],
        })
    }

    invariant every k: Lane {
      has_bit(still, k)
        == (k < lane and not rules.can_move(@materials, (old spans).quad(k, is_mirrored)))
    }

    block = spans.block(lane)
    still |= if @movement.can_move(block) { 0 } else { u64(1) << lane }
    rolled = Rolls { first: first[lane], second: second[lane], surge: surge[lane] }
    spans.set_block(lane, @movement.moved(block, rolled, is_mirrored))
  }

  still
}
