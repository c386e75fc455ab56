// A world of caves in rock, under dunes, lakes and pools of oil, and a player who wrecks it.

import random
import ../classic { fire, oil, sand, smoke, stone, water }
import ../demo/kit { Kit, wave }
import ../sandfall { Definition, Material, Materials, Reaction, Session, World, air }

pub const width = 2048
pub const height = 1024

// The demo's materials, and acid.
pub data Game { materials: Materials, wood: Material, lava: Material, acid: Material }

pub fn Game.new() -> Game {
  Kit { materials, wood, lava } = Kit.new()
  var all = materials
  acid = all.add(Definition { name: "acid", state: :fluid, density: 1200, drag: 96, friction: 16 })
  all.add_reaction(Reaction { of: (acid, stone), into: (smoke, air), chance: 20 })
  all.add_reaction(Reaction { of: (acid, sand), into: (water, air), chance: 10 })
  Game { materials: all, wood, lava, acid }
}

// The land repeats at this distance: a dune, a lake and then a pool of oil.
const stretch = 683

fn rock_top(x: Int) -> Int {
  lake = max(0, 110 - (x % stretch - 390).pow(2) / 110)
  pool = max(0, 60 - (x % stretch - 590).pow(2) / 90)
  330 + wave(x, 410, 8) + wave(x, 67, 3) + lake + pool
}

pub fn Game.landscape(self, seed: u64) -> World {
  var world = World.new(@materials, width, height, seed)
  var rng = random.new(seed)
  for x in 0..width {
    _ = world.paint(:rectangle(x, rock_top(x), 1, height), stone)
    dune = 215 + wave(x, 97, 5) + (x % stretch - 135).abs()
    _ = world.paint(:rectangle(x, dune, 1, max(0, 345 - dune)), sand, replacing: air)
  }

  for left in 0..width by stretch {
    _ = world.paint(:rectangle(left + 280, 346, 220, 120), water, replacing: air)
    _ = world.paint(:rectangle(left + 515, 346, 150, 70), oil, replacing: air)
    _ = world.paint(:rectangle(left + 505, 250, 6, 100), @wood, replacing: air)
    _ = world.paint(:circle(left + 508, 245, 22), @wood)
  }

  // Five tunnels wind from side to side, with chambers along them. Some of those hold a fluid.
  for depth in [510, 620, 730, 840, 950] {
    for x in 40..width - 40 by 4 {
      y = depth + wave(x + 3 * depth, 900, 40) + wave(x, 173, 12)
      _ = world.paint(:circle(x, y, 14 + rng.below(6)), air)
      if (x + depth) % 200 < 40 {
        _ = world.paint(:circle(x, y - rng.below(25), 20 + rng.below(25)), air)
      }
    }

    for fluid in [water, oil, @lava, water, oil, water] {
      _ = world.paint(:rectangle(rng.below(width), depth - 60, 150, 120), fluid, replacing: air)
    }
  }

  world
}

// A frame's eight circles. Each follows its own path across the world, as a brush would.
pub fn Game.play(self, edit session: Session, edit rng: random.Rng, frame: Int) {
  for brush in 0..8 {
    x = width / 2 + wave(frame + 531 * brush, 1100 + 170 * brush, width / 2 - 30) + rng.below(9)
    sky = 130 + wave(frame, 210 + 40 * brush, 40)
    deep = 660 + wave(frame + 90 * brush, 500 + 70 * brush, 320)
    _ = match brush {
      0 | 1 => session.paint(:circle(x, deep, 3 + rng.below(4)), air)
      2 => session.paint(:circle(x, 340 + wave(frame, 130, 30), 4), air, replacing: sand)
      3 => session.paint(:circle(x, sky, 4), sand, replacing: air)
      4 => session.paint(:circle(x, deep, 6), water, replacing: air)
      5 => session.paint(:circle(x, deep, 5), if frame % 600 < 450 { oil } else { @acid }, air)
      6 => session.paint(:circle(x, 335, 6), fire, replacing: air)
      else => session.paint(:circle(x, deep, 6), fire, replacing: air)
    }
  }
}
