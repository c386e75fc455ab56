import random
import sim

fn any_cells(seed: u64, count: Size) -> List<Material> {
  var rng = random.new(seed)
  var cells = List<Material>()
  for _ in 0..count { cells.push(u8(rng.below(16))) }
  cells
}

fn packed(cells: [Material]) -> List<Pair> {
  var pairs = List.filled(cells.size.ceil_div(2), u8(0))
  pack(cells, edit pairs)
  pairs
}

fn any_span(size: Size) -> (Size, Size) {
  count = sim.one_of([Sim.below(4), 14 + Sim.below(4), 62 + Sim.below(6), Sim.below(size + 1)])
  start = sim.one_of([0, size - count, Sim.below(size - count + 1)])
  (start, count)
}

test "any part of a run unpacks as it was packed" (seed: u64) {
  cells = any_cells(seed, 200 + Sim.below(2))
  (start, count) = any_span(cells.size)
  var out = List<Material>.filled(count, 7)
  unpack(packed(cells), start, edit out)
  expect out == cells[start..start + count]
}

test "a copy changes just its own cells, at any alignment" (seed: u64) {
  from = any_cells(seed, 140 + Sim.below(2))
  var expected = any_cells(~seed, 143)
  var to = packed(expected)
  (start, count) = any_span(from.size)
  at = Sim.below(expected.size - count + 1)
  copy_cells(packed(from), start, edit to, at, count)
  expected[at..at + count].copy_from(from[start..start + count])
  expect to == packed(expected)
}

test "the highest material leaves out the half of a byte that's unused" {
  expect highest([0x21, 0xf3], 3) == 3 and highest([0x21, 0xf3], 4) == 15
  expect highest([0x91, 0x03], 3) == 9 and highest([0xf0], 1) == 0
}
