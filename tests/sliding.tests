// README.md's rule for which way a grain slides, and its advice on drawing a chute.

import sim
import ../classic { sand, stone, water }
import ../sandfall { Material, World, air }
import ./pictures { picture_of, world_of }
import ./running { run }

fn all_stone(width: Int, height: Int, seed: u64) -> World {
  World.from_cells(classic.materials(), width, height, seed, List.filled(width * height, stone))
}

fn put(edit world: World, x: Int, y: Int, material: Material) {
  _ = world.paint(:rectangle(x, y, 1, 1), material)
}

test "a grain stays on one ledge, and slides off the same ledge a cell away" {
  (start, end) = each(
    ("#s.../##.../##...", "#s.../##.../##..."),
    ("##s../###../###..", "##.../###../###s."),
    ("..s##/..###/..###", "..s##/..###/..###"),
    ("...s#/...##/...##", "....#/...##/..s##"),
  )
  var world = world_of(start)
  run(edit world, 100)
  expect picture_of(world) == end and world.is_settled()
}

test "a grain slides only right if x + y is even, and only left if it's odd" (seed: u64) {
  (x, y) = (1 + Sim.below(4), Sim.below(4))
  var world = all_stone(6, 5, seed)
  run(edit world, Sim.below(2))
  put(edit world, x, y, sand)
  fluid = sim.one_of([air, water])
  for (column, row) in [(x - 1, y), (x + 1, y), (x - 1, y + 1), (x + 1, y + 1)] {
    put(edit world, column, row, sim.one_of([fluid, stone]))
  }

  side = if (x + y) % 2 == 0 { x + 1 } else { x - 1 }
  is_open = world.get(side, y) == fluid and world.get(side, y + 1) == fluid
  run(edit world, 100)
  expect (if is_open { world.get(side, y + 1) } else { world.get(x, y) }) == sand
}

// Fills a chute with sand, and counts the grains that never reach the shaft at its end. Its highest
// step is the stone at (x, y), and each of the others is `dx` across and one down.
fn grains_kept(x: Int, y: Int, dx: Int, length: Int, headroom: Int, seed: u64) -> Int {
  (shaft, foot) = (x + dx * length, y + length)
  var world = all_stone(max(x, shaft) + 1, foot + length * headroom, seed)
  _ = world.paint(:rectangle(shaft, 0, 1, world.height()), air)
  for n in 0..length {
    _ = world.paint(:rectangle(x + dx * n, y + n - headroom, 1, headroom), sand)
  }

  while not world.is_settled() { world.step() }
  world.totals_in(:rectangle(0, 0, world.width(), foot))[sand]
}

test "a chute keeps no grains if its steps are odd going right, or even going left" (seed: u64) {
  (dx, parity) = sim.one_of([(1, 1), (-1, 0)])
  (x, length, headroom) = (8 + Sim.below(4), 1 + Sim.below(8), 2 + Sim.below(3))
  y = 4 + (x + parity) % 2
  expect grains_kept(x, y, dx, length, headroom, seed) == 0
}

test "a chute of 40 steps keeps no grains, but one on each step if it's drawn a cell further right" {
  (x, dx) = each((1, 1), (40, -1))
  expect grains_kept(x, 4, dx, 40, 3, 1) == 0
  expect grains_kept(x + 1, 4, dx, 40, 3, 1) == 40
}
