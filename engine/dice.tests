test "every lane has the same odds of every number" {
  lane = each(0, 1, 63)
  var counts = [0; 256]
  for byte in noise[lane..lane + noise_size] { counts[byte] += 1 }
  expect counts.all(count => count == noise_size / 256)
}

// Two fair coins agree 2,000 times in 4,000, give or take 32.
fn seem_independent(rolls: fn(Size) -> (u8, u8)) -> Bool {
  var agreements = 0
  for n in 0..4000 {
    (first, second) = rolls(n)
    agreements += Int((first < 128) == (second < 128))
  }

  1870 < agreements < 2130
}

test "a block's dice don't follow each other" {
  for i, first in Die.all {
    for second in Die.all[..i] {
      expect seem_independent(step => {
        strip = for_step(7, step).for_strip(0, 0)
        (strip.roll(first, 0), strip.roll(second, 0))
      })
    }
  }
}

fn sample(seed: u64, step: Size, column: Size, row: Size, lane: Lane) -> u8 {
  for_step(seed, step).for_strip(column, row).roll(:first_move, lane)
}

test "a roll says nothing about the next seed, step, strip, row or block" {
  expect seem_independent(n => (sample(1, n, 0, 0, 0), sample(2, n, 0, 0, 0)))
  expect seem_independent(n => (sample(1, n, 0, 0, 0), sample(1, n + 1, 0, 0, 0)))
  expect seem_independent(n => (sample(1, n, 0, 0, 0), sample(1, n, 1, 0, 0)))
  expect seem_independent(n => (sample(1, n, 0, 0, 0), sample(1, n, 0, 1, 0)))
  expect seem_independent(n => (sample(1, n, 0, 0, 0), sample(1, n, 0, 0, 1)))
}

test "a span has its half of its strip's rolls" (seed: u64, column: u16, row: u16, lane: u8) {
  step = for_step(seed, 3)
  for die in Die.all {
    expect noise[step.for_span(column, row).start(die) + lane % 32]
      == step.for_strip(column / 2, row).roll(die, column % 2 * 32 + lane % 32)
  }
}
