// How the classic water flows.

import ../classic { stone, water }
import ../sandfall { World, air }
import ./running { run, settle }

test "water finds its level, and a full pool sleeps" {
  var world = World.new(classic.materials(), 20, 12, 1)
  _ = world.paint(:rectangle(0, 2, 6, 10), water)
  settle(edit world)
  expect world.cells()[9 * 20..].all(material => material == water)
}

test "when a dam breaks, the water doesn't stand in a cliff or heap up like sand" {
  var world = World.new(classic.materials(), 120, 60, 1)
  _ = world.paint(:rectangle(0, 0, 30, 60), water)
  run(edit world, 500)
  expect world.get(2, 35) == air and world.get(117, 52) == water
}

test "a flood doesn't rise in a tunnel that bends upward" {
  var world = World.new(classic.materials(), 6, 12, 1)
  _ = world.paint(:rectangle(2, 0, 2, 10), stone)
  _ = world.paint(:rectangle(0, 0, 2, 12), water)
  settle(edit world)
  for y in 0..12 {
    expect world.get(0, y) == if y >= 4 { water } else { air }
    expect world.get(5, y) == if y >= 10 { water } else { air }
  }
}
