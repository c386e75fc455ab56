import ../classic { oil, sand, stone, water }
import ../sandfall { Reaction, World, wall }
import ./charms { charm, curse, refusals }
import ./pictures { picture_of, world_of }
import ./running { run }

test "a world that's cursed before any step is like one that was made with the curse" {
  var world = world_of("w#")
  world.add_reaction(curse)
  expect picture_of(world) == "w#" and world.steps == 0
  world.step()
  expect picture_of(world) == "ws"

  var materials = classic.materials()
  materials.add_reaction(curse)
  var born_cursed = World.from_cells(materials, 2, 1, 1, [water, stone])
  born_cursed.step()
  expect world.save() == born_cursed.save()
}

test "a charm applies from the next step on" {
  var world = world_of("bbbb/wwww")
  run(edit world, 4)
  expect picture_of(world) == "bbbb/wwww"
  var uncharmed = copy world

  world.add_reaction(charm)
  expect picture_of(world) == "bbbb/wwww" and world.steps == 4
  world.step()
  expect picture_of(world) == "bbto/wwot"
  world.step()
  expect picture_of(world) == "btbo/wowt"

  run(edit uncharmed, 2)
  expect picture_of(uncharmed) == "bbbb/wwww"
}

test "a curse on one world leaves its set of materials and other worlds alone" {
  materials = classic.materials()
  var first = World.from_cells(materials, 2, 1, 1, [stone, water])
  var second = World.from_cells(materials, 2, 1, 1, [stone, water])
  first.add_reaction(curse)
  run(edit first, 20)
  run(edit second, 20)
  expect picture_of(first) == "sw" and picture_of(second) == "#w"
  expect first.materials.reactions == materials.reactions + [curse]
  expect second.materials.reactions.size == 4 and materials.reactions.size == 4
}

test "two reactions can be added together" {
  var world = world_of("w#Xos")
  world.add_reaction(curse)
  world.add_reaction(Reaction { of: (oil, sand), into: (oil, stone), chance: 256 })
  run(edit world, 20)
  expect picture_of(world) == "wsXo#"
}

test "a reaction that a world refuses changes nothing, and wakes nothing" {
  at = each(0..refusals.size)
  (reaction, error) = refusals[at]
  var world = world_of("wX#")
  if at == refusals.size - 1 { world.add_reaction(curse) }
  run(edit world, 2)
  file = world.save()
  expect world.add_reaction(reaction) fails error
  expect world.save() == file and world.is_settled()
}

// The pools are in regions that are far apart.
test "a curse wakes every pool in a settled world, which then settles again" {
  var world = World.new(classic.materials(), 270, 70, 1)
  _ = world.paint(:rectangle(0, 0, 270, 70), wall)
  for (x, y) in [(0, 0), (127, 31), (269, 68)] {
    _ = world.paint(:circle(x, y, 0), water)
    _ = world.paint(:circle(x, y + 1, 0), stone)
  }

  run(edit world, each(2, 3))
  expect world.is_settled()
  world.add_reaction(curse)
  expect not world.is_settled() and not world.is_asleep(269, 69)
  run(edit world, 60)
  expect world.totals()[sand] == 3 and world.is_settled()
}
