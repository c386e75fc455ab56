import random
import sim

test "the counts are those of one cell at a time" (seed: u64) {
  var rng = random.new(seed)
  kinds = sim.one_of([1, 2, 16])
  first = Sim.below(max_materials - kinds + 1)
  var all = List<Pair>(), expected = [0; max_materials]
  for _ in 0..batch_size * Sim.below(4) {
    (left, right) = (first + rng.below(kinds), first + rng.below(kinds))
    all.push(pairs.of(u8(left), u8(right)))
    expected[left] += 1
    expected[right] += 1
  }

  expect count(all) == expected
}

test "a run of several pieces is counted to its end" {
  var all = List.filled(2 * piece_size + batch_size, pairs.of(2, 15))
  all[all.size - 1] = pairs.of(7, 8)
  totals = count(all)
  expect totals[2] == all.size - 1 and totals[15] == all.size - 1
  expect totals[7] == 1 and totals[8] == 1
}
