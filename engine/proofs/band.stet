// Why a band's spans are each stepped once, whatever groups, rounds and turns they fall into.
//
// A span's id is its column times 16, plus its row in the band.

part of stepping

spec fn Pass.rows(self) -> Rows { Rows { size: @row_size, is_shifted: @shift == 1 } }

spec fn Pass.span_count(self) -> Int { @columns * region_spans }

spec fn Pass.fits(self, cells: [Pair]) -> Bool {
  @row_size == margin + @columns * span_blocks and cells.size == 2 * region_spans * @row_size
}

// The cells of a span's block k.
spec fn Pass.block(self, cells: [Pair], id: Int, k: Int) -> Quad {
  opaque

  @rows().quad(cells, span_place(id, @row_size) + k)
}

spec fn stepped_in_span(
  all: Materials,
  pass: Pass,
  band: Int,
  id: Int,
  k: Int,
  quad: Quad,
) -> Quad {
  rules.stepped(
    all,
    quad,
    pass.dice,
    id / region_spans * span_blocks + k,
    band * region_spans + id % region_spans,
  )
}

spec fn is_at_rest(all: Materials, pass: Pass, id: Int, cells: [Pair]) -> Bool {
  opaque

  every k in 0..span_blocks { not rules.can_change(all, pass.block(cells, id, k)) }
}

spec fn is_awake_or_at_rest(
  all: Materials,
  pass: Pass,
  id: Int,
  cells: [Pair],
  region: Region,
) -> Bool {
  has_bit(region, id % region_spans) or is_at_rest(all, pass, id, cells)
}

spec fn is_untouched(pass: Pass, id: Int, before: [Pair], after: [Pair]) -> Bool {
  opaque

  every k in 0..span_blocks { pass.block(after, id, k) == pass.block(before, id, k) }
}

spec fn is_stepped(
  all: Materials,
  pass: Pass,
  band: Int,
  id: Int,
  before: [Pair],
  after: [Pair],
) -> Bool {
  opaque

  every k in 0..span_blocks {
    pass.block(after, id, k) == stepped_in_span(all, pass, band, id, k, pass.block(before, id, k))
  }
}

// Whether a span has been stepped, and its region has the marks of each block that was restless.
spec fn is_done(
  all: Materials,
  pass: Pass,
  band: Int,
  id: Int,
  before: [Pair],
  after: [Pair],
  region: Region,
) -> Bool {
  opaque

  is_stepped(all, pass, band, id, before, after) and every k in 0..span_blocks {
    not rules.can_change(all, pass.block(before, id, k))
      or sleep.has_mark(region, pass.shift, id % region_spans, k)
  }
}

spec fn keeps_wall(before: Pair, after: Pair) -> Bool {
  (left_of(before) != wall or left_of(after) == wall)
    and (right_of(before) != wall or right_of(after) == wall)
}

spec fn keeps_walls(before: [Pair], after: [Pair]) -> Bool {
  before.size == after.size and every at in 0..before.size { keeps_wall(before[at], after[at]) }
}

// Whether every block that could change is awake, or about to be woken.
spec fn band_is_due(
  all: Materials,
  pass: Pass,
  band: Int,
  cells: [Pair],
  regions: [Region],
) -> Bool {
  pass.columns <= regions.size and every id in 0..pass.span_count() {
    every k in 0..span_blocks {
      not rules.can_change(all, pass.block(cells, id, k))
        or sleep.is_due(
          regions[id / region_spans],
          pass.others,
          regions.size,
          pass.shift,
          id / region_spans * span_blocks + k,
          band * region_spans + id % region_spans,
        )
    }
  }
}

spec fn band_is_stepped(
  all: Materials,
  pass: Pass,
  band: Int,
  before: [Pair],
  after: [Pair],
  regions: [Region],
) -> Bool {
  pass.columns <= regions.size and keeps_walls(before, after) and every id in 0..pass.span_count() {
    is_done(all, pass, band, id, before, after, regions[id / region_spans])
  }
}

proof fn nothing_is_touched(pass: Pass, cells: [Pair]) {
  claim every id in 0..pass.span_count() { is_untouched(pass, id, cells, cells) }
}

proof fn parts_add_up(
  all: Materials,
  pass: Pass,
  band: Int,
  id: Int,
  before: [Pair],
  middle: [Pair],
  after: [Pair],
  region: Region,
) {
  spec (waited, stayed) =
    (is_untouched(pass, id, before, middle), is_untouched(pass, id, middle, after))

  claim if waited and stayed { is_untouched(pass, id, before, after) }
  claim if waited and is_done(all, pass, band, id, middle, after, region) {
    is_done(all, pass, band, id, before, after, region)
  }

  claim if stayed and is_done(all, pass, band, id, before, middle, region) {
    is_done(all, pass, band, id, before, after, region)
  }

  claim if waited and is_stepped(all, pass, band, id, middle, after) {
    is_stepped(all, pass, band, id, before, after)
  }

  claim if stayed and is_stepped(all, pass, band, id, before, middle) {
    is_stepped(all, pass, band, id, before, after)
  }
}

// Skipping a span that's at rest is as good as stepping it.
proof fn rest_is_done(
  all: Materials,
  pass: Pass,
  band: Int,
  id: Int,
  before: [Pair],
  after: [Pair],
  region: Region,
) {
  claim if is_at_rest(all, pass, id, before) and is_untouched(pass, id, before, after) {
    is_done(all, pass, band, id, before, after, region)
  }
}

spec fn was_taken(awake: u64, waiting: u64, later: u64, k: Int) -> Bool {
  has_bit(awake, k) and not has_bit(waiting, k) and not has_bit(later, k)
}

spec fn are_alternate(bits: u64) -> Bool {
  (every k in 0..64 { k % 2 == 0 or not has_bit(bits, k) })
    or (every k in 0..64 { k % 2 == 1 or not has_bit(bits, k) })
}

spec fn are_split(awake: u64, shift: Shift, waiting: u64, later: u64) -> Bool {
  (shift == 0 or (are_alternate(waiting) and are_alternate(later))) and every k in 0..64 {
    not (has_bit(waiting, k) and has_bit(later, k))
      and (has_bit(awake, k) or not (has_bit(waiting, k) or has_bit(later, k)))
  }
}

// Whether each bit stands for a region that has some spans awake, and no other marks.
spec fn are_awake(bits: u64, first: Size, columns: Int, regions: [Region]) -> Bool {
  every k in 0..64 {
    not has_bit(bits, k)
      or (first + k < min(columns, regions.size) and 0 < regions[first + k] <= 0xffff)
  }
}

// Whether the queue has the awake spans of the regions that are no longer waiting.
spec fn has_taken(
  queue: Queue,
  first: Int,
  waiting: u64,
  left: u64,
  before: [Region],
  after: [Region],
) -> Bool {
  queue.is_sorted()
    and before.size == after.size
    and (every i in 0..queue.size {
      was_taken(waiting, left, 0, queue.ids[i] / region_spans - first)
    })
    and (every column in 0..before.size {
      was_taken(waiting, left, 0, column - first) or after[column] == before[column]
    })
    and every id in 0..before.size * region_spans {
      not was_taken(waiting, left, 0, id / region_spans - first)
        or not has_bit(before[id / region_spans], id % region_spans)
        or queue.has(id)
    }
}

spec fn can_be_stepped(pass: Pass, queue: Queue) -> Bool {
  queue.is_sorted() and every i in 0..queue.size {
    queue.ids[i] < pass.span_count()
      and (pass.shift == 0 or queue.ids[i] / region_spans % 2 == queue.ids[0] / region_spans % 2)
  }
}

spec fn is_ready(pass: Pass, band: Int, queue: Queue) -> Bool {
  opaque

  can_be_stepped(pass, queue)
    and 0 <= band < max_side
    and queue.size > 0
    and queue.ids[queue.size] == queue.ids[queue.size - 1]
    and every i in 0..2 * queue.turns() { queue.is_prepared(i, pass.dice, band, pass.row_size) }
}

// Both rows of each span are within its band, and so is the byte before them.
proof fn turns_fit(pass: Pass, band: Int, queue: Queue) {
  spec limit = (2 * region_spans - 1) * pass.row_size - span_blocks

  require pass.row_size == margin + pass.columns * span_blocks, is_ready(pass, band, queue)

  claim every turn in 0..queue.turns() {
    1 <= queue.places(turn).0 <= limit and 1 <= queue.places(turn).1 <= limit
  } by {
    grid.rows_are_apart(2 * pass.row_size, queue.ids[2 * turn] % region_spans, region_spans)
    grid.rows_are_apart(2 * pass.row_size, queue.ids[2 * turn + 1] % region_spans, region_spans)
  }
}

spec fn id_at(queue: Queue, turn: Int, lane: Lane) -> Int {
  queue.ids.get(2 * turn + lane / span_blocks) else 0
}

spec fn holds_turn(pass: Pass, queue: Queue, turn: Int, cells: [Pair], spans: Spans) -> Bool {
  opaque

  every lane: Lane {
    spans.quad(lane, pass.shift == 1)
      == pass.block(cells, id_at(queue, turn, lane), lane % span_blocks)
  }
}

spec fn is_turn_stepped(
  all: Materials,
  pass: Pass,
  band: Int,
  queue: Queue,
  turn: Int,
  before: Spans,
  after: Spans,
) -> Bool {
  every lane: Lane {
    after.quad(lane, pass.shift == 1) == stepped_in_span(
      all,
      pass,
      band,
      id_at(queue, turn, lane),
      lane % span_blocks,
      before.quad(lane, pass.shift == 1),
    )
  }
}

spec fn has_had_turns(
  all: Materials,
  pass: Pass,
  band: Int,
  queue: Queue,
  turns: Int,
  before: [Pair],
  after: [Pair],
) -> Bool {
  opaque

  (every i in 0..min(2 * turns, queue.size) {
    is_stepped(all, pass, band, queue.ids[i], before, after)
  })
    and every id in 0..pass.span_count() {
      is_untouched(pass, id, before, after)
        or any i in 0..min(2 * turns, queue.size) { queue.ids[i] == id }
    }
}

// Whether the queue knows of each block that could have changed, in the span at i.
spec fn is_noted(all: Materials, pass: Pass, queue: Queue, i: Int, cells: [Pair]) -> Bool {
  opaque

  0 <= i < queue.ids.size and every k in 0..span_blocks {
    not rules.can_change(all, pass.block(cells, queue.ids[i], k)) or queue.is_restless(i, k)
  }
}

proof fn later_turn_is_untouched(
  all: Materials,
  pass: Pass,
  band: Int,
  queue: Queue,
  turn: Int,
  later: Turn,
  before: [Pair],
  after: [Pair],
) {
  require is_ready(pass, band, queue), 0 <= turn <= later < queue.turns()
  require has_had_turns(all, pass, band, queue, turn, before, after)
  claim is_untouched(pass, queue.ids[2 * later], before, after)
  claim is_untouched(pass, queue.ids[2 * later + 1], before, after)
}

proof fn turn_is_loaded(
  pass: Pass,
  band: Int,
  queue: Queue,
  turn: Turn,
  before: [Pair],
  cells: [Pair],
  spans: Spans,
) {
  require is_ready(pass, band, queue), turn < queue.turns()
  require is_untouched(pass, queue.ids[2 * turn], before, cells)
  require is_untouched(pass, queue.ids[2 * turn + 1], before, cells)
  require every lane: Lane {
    spans.quad(lane, pass.shift == 1) == pass.rows().quad(cells, place_in(queue.places(turn), lane))
  }

  claim holds_turn(pass, queue, turn, before, spans)

  prove every lane: Lane {
    spans.quad(lane, pass.shift == 1)
      == pass.block(cells, id_at(queue, turn, lane), lane % span_blocks)
  }
}

proof fn rolls_step_a_lane(
  all: Materials,
  pass: Pass,
  band: Int,
  queue: Queue,
  turn: Turn,
  lane: Lane,
  quad: Quad,
) {
  require 0 <= band < max_side
  require queue.is_prepared(2 * turn, pass.dice, band, pass.row_size),
    queue.is_prepared(2 * turn + 1, pass.dice, band, pass.row_size)
  claim rules.moved(
    all,
    rules.reacted(all, quad, chemistry.rolls_at(die => queue.rolls(turn, die), lane)),
    rules.move_rolls(die => queue.rolls(turn, die)[lane]),
  ) == stepped_in_span(all, pass, band, id_at(queue, turn, lane), lane % span_blocks, quad)

  queue.rolls_are_the_dice(turn, pass.dice, band, pass.row_size)
}

proof fn turn_is_noted(
  all: Materials,
  pass: Pass,
  before: Queue,
  after: Queue,
  turn: Turn,
  cells: [Pair],
  spans: Spans,
) {
  require after.ids == before.ids, holds_turn(pass, before, turn, cells, spans)
  require every t in 0..turn {
    after.reactive[t] == before.reactive[t] and after.still[t] == before.still[t]
  }

  require every i in 0..2 * turn { is_noted(all, pass, before, i, cells) }
  require every lane: Lane {
    rules.can_change(all, spans.quad(lane, pass.shift == 1))
      == (has_bit(after.reactive[turn], lane) or not has_bit(after.still[turn], lane))
  }

  claim every i in 0..2 * turn + 2 { is_noted(all, pass, after, i, cells) }
}

// Two spans share no cell, and unless they're shifted and side by side, no byte.
proof fn spans_lie_apart(pass: Pass, one: Int, other: Int) {
  spec (p, q) = (span_place(one, pass.row_size), span_place(other, pass.row_size))

  require pass.row_size == margin + pass.columns * span_blocks
  require 0 <= one < pass.span_count(), 0 <= other < pass.span_count(), one != other

  claim Rows { size: pass.row_size, is_shifted: false }.spans_are_apart(p, q)
  claim if one / region_spans % 2 == other / region_spans % 2 { pass.rows().spans_are_apart(p, q) }

  grid.rows_are_apart(2 * pass.row_size, one % region_spans, other % region_spans)
}

proof fn turn_can_be_stored(
  all: Materials,
  pass: Pass,
  band: Int,
  queue: Queue,
  turn: Turn,
  cells: [Pair],
  held: Spans,
  spans: Spans,
) {
  require pass.fits(cells), is_ready(pass, band, queue), turn < queue.turns()
  require holds_turn(pass, queue, turn, cells, held),
    is_turn_stepped(all, pass, band, queue, turn, held, spans)
  claim pass.rows().can_store(queue.places(turn), spans)

  queue.rolls_are_the_dice(turn, pass.dice, band, pass.row_size)
}

spec fn is_all_else_kept(pass: Pass, one: Int, other: Int, before: [Pair], after: [Pair]) -> Bool {
  before.size == after.size and every at in 0..2 * before.size {
    pass.rows().is_in_span(span_place(one, pass.row_size), at)
      or pass.rows().is_in_span(span_place(other, pass.row_size), at)
      or cell(after, at) == cell(before, at)
  }
}

proof fn other_span_is_untouched(
  pass: Pass,
  one: Int,
  other: Int,
  id: Int,
  before: [Pair],
  after: [Pair],
) {
  require pass.fits(before), is_all_else_kept(pass, one, other, before, after)
  require 0 <= one < pass.span_count(), 0 <= other < pass.span_count(), 0 <= id < pass.span_count()
  require id != one, id != other
  claim is_untouched(pass, id, before, after)

  spans_lie_apart(pass, id, one)
  spans_lie_apart(pass, id, other)
}

proof fn turn_keeps_walls(
  all: Materials,
  pass: Pass,
  band: Int,
  one: Int,
  other: Int,
  before: [Pair],
  after: [Pair],
) {
  require is_stepped(all, pass, band, one, before, after),
    is_stepped(all, pass, band, other, before, after)
  require is_all_else_kept(pass, one, other, before, after)
  claim keeps_walls(before, after)

  prove every at in 0..2 * before.size { cell(before, at) != wall or cell(after, at) == wall }

  prove every at in 0..before.size { keeps_wall(before[at], after[at]) } by {
    prove cell(before, 2 * at) == left_of(before[at])
      and cell(before, 2 * at + 1) == right_of(before[at])
  }
}

proof fn turn_is_stored(
  all: Materials,
  pass: Pass,
  band: Int,
  queue: Queue,
  turn: Turn,
  start: [Pair],
  before: [Pair],
  after: [Pair],
  held: Spans,
  spans: Spans,
) {
  spec places = queue.places(turn)

  require pass.fits(before), pass.fits(after), is_ready(pass, band, queue), turn < queue.turns()
  require holds_turn(pass, queue, turn, start, held),
    is_turn_stepped(all, pass, band, queue, turn, held, spans)
  require has_had_turns(all, pass, band, queue, turn, start, before)
  require every lane: Lane {
    pass.rows().quad(after, place_in(places, lane)) == spans.quad(lane, pass.shift == 1)
  }

  require every at in 0..2 * before.size {
    pass.rows().is_in_span(places.0, at)
      or pass.rows().is_in_span(places.1, at)
      or cell(after, at) == cell(before, at)
  }

  claim has_had_turns(all, pass, band, queue, turn + 1, start, after)
  claim keeps_walls(before, after)

  (one, other) = (queue.ids[2 * turn], queue.ids[2 * turn + 1])
  later_turn_is_untouched(all, pass, band, queue, turn, turn, start, before)
  prove every k in 0..span_blocks {
    pass.block(after, one, k) == stepped_in_span(all, pass, band, one, k, pass.block(start, one, k))
  } by {
    prove pass.block(after, one, k) == spans.quad(k, pass.shift == 1)
  }

  prove every k in 0..span_blocks {
    pass.block(after, other, k)
      == stepped_in_span(all, pass, band, other, k, pass.block(start, other, k))
  } by {
    prove pass.block(after, other, k) == spans.quad(k + span_blocks, pass.shift == 1)
  }

  turn_keeps_walls(all, pass, band, one, other, before, after)
  prove every id in 0..pass.span_count() {
    if id != one and id != other { is_untouched(pass, id, before, after) }
  } by {
    other_span_is_untouched(pass, one, other, id, before, after)
  }

  prove every i in 0..min(2 * turn + 2, queue.size) {
    is_stepped(all, pass, band, queue.ids[i], start, after)
  } by {
    parts_add_up(all, pass, band, queue.ids[i], start, before, after, 0)
  }
}
