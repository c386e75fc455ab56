// Makes up a landscape of about a million cells, and plays the part of a player who wrecks it.

import random
import ../classic { fire, oil, sand, stone, water }
import ../sandfall { Material, Session, World, air }
import ./kit { Kit, wave }

pub const width = 1280
pub const height = 800

// The row at which the rock begins. It dips for a lake in the middle, and a pool of oil on the
// right.
fn rock_top(x: Int) -> Int {
  lake = max(0, 120 - (x - 650).pow(2) / 200)
  pool = max(0, 60 - (x - 1010).pow(2) / 240)
  360 + wave(x, 410, 8) + wave(x, 67, 3) + lake + pool
}

pub fn landscape(seed: u64) -> World {
  Kit { materials, wood, lava } = Kit.new()
  var world = World.new(materials, width, height, seed)
  var rng = random.new(seed)
  for x in 0..width {
    _ = world.paint(:rectangle(x, rock_top(x), 1, height), stone)
    dune = min(240 + wave(x + 40, 230, 28) + wave(x, 97, 5) + max(0, x - 300) * 3 / 4, height)
    if x < 470 {
      _ = world.paint(:rectangle(x, dune, 1, height), sand, replacing: air)
    }
  }

  _ = world.paint(:rectangle(480, 378, 340, 120), water, replacing: air)
  _ = world.paint(:rectangle(880, 374, 260, 60), oil, replacing: air)
  carve_caves(edit world, edit rng)
  _ = world.paint(:circle(860, 545, 42), lava)
  for x in [852, 1135, 1180, 1230] { plant_tree(edit world, edit rng, wood, x) }

  // A jetty reaches over the oil, and will carry its fire to the trees.
  _ = world.paint(:rectangle(1060, 364, 200, 7), wood, replacing: air)
  for x in [1066, 1096] {
    _ = world.paint(:rectangle(x, 364, 5, 60), wood, replacing: oil)
  }

  world
}

// One tunnel winds from side to side, with chambers along it.
fn carve_caves(edit world: World, edit rng: random.Rng) {
  for x in 60..width - 60 by 4 {
    y = 660 + wave(x + 800, 1150, 50) + wave(x, 173, 12)
    _ = world.paint(:circle(x, y, 20 + rng.below(6)), air)
    if x % 160 < 48 {
      _ = world.paint(:circle(x, y - rng.below(30), 25 + rng.below(25)), air)
    }
  }
}

fn plant_tree(edit world: World, edit rng: random.Rng, wood: Material, x: Int) {
  top = rock_top(x) - 70 - rng.below(40)
  _ = world.paint(:rectangle(x - 4, top, 8, 130), wood, replacing: air)
  for _ in 0..70 {
    row = rng.below(60)
    _ = world.paint(
      :circle(x + rng.below(row + 1) - row / 2, top - 15 + row, 2 + rng.below(3)),
      wood,
    )
  }
}

// Makes the edits for the session's next step.
pub fn play(edit session: Session) {
  step = session.world.steps

  // Three shafts are dug down to the tunnel: through a dune, from the lake and from the lava.
  if step < 180 {
    _ = session.paint(:circle(200 + wave(step, 120, 12), 230 + 5 * step / 2, 13), air)
  }

  if step < 120 {
    _ = session.paint(:circle(650 + wave(step, 90, 10), 470 + 2 * step, 18), air, replacing: stone)
  }

  if 50 <= step < 110 {
    _ = session.paint(:circle(890 - step, 470 + 2 * step, 18), air, replacing: stone)
  }

  // Sand is poured on a dune, and a match is dropped in the oil.
  if step < 900 {
    _ = session.paint(:circle(330 + wave(step, 300, 40), 40, 4), sand)
  }

  if step == 250 { _ = session.paint(:circle(1040, 376, 6), fire) }
}
