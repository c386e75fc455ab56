import ../classic { oil, stone, water }
import ../sandfall { Material, Replay, Session, air, max_materials, wall }
import ./generated { any_edit, any_materials, any_noisy_world }
import ./pictures { world_of }
import ./plain { PlainWorld }

// Totals that have these counts, and nothing else.
fn only(counts: [(Material, Int)]) -> [Int; max_materials] {
  var totals = [0; max_materials]
  for (material, count) in counts { totals[material] = count }
  totals
}

test "a circle that hangs over the edge counts just the cells inside the world" {
  world = world_of(".#./###/o#o/www/www")
  expect world.totals_in(:circle(0, 2, 1)) == only([(stone, 2), (water, 1), (oil, 1)])
}

test "wall counts inside the world, and not beyond it" {
  expect world_of("X./..").totals_in(:rectangle(-3, -3, 9, 4)) == only([(wall, 1), (air, 1)])
}

test "empty, far and huge shapes can be counted" {
  world = world_of("#w/so")
  far = each(-(1 << 30), 1 << 30)
  expect world.totals_in(:rectangle(0, 0, 0, 2)) == only([])
  expect world.totals_in(:rectangle(0, 0, 2, 0)) == only([])
  expect world.totals_in(:rectangle(far, 0, 1 << 30, 1 << 30)) == only([])
  expect world.totals_in(:circle(far, far, 1 << 30)) == only([])
  expect world.totals_in(:circle(0, 0, 1 << 30)) == world.totals()
}

test "a replay's world can be counted" {
  var session = Session.new(world_of("#.."))
  _ = session.paint(:rectangle(1, 0, 2, 1), water)
  expect Replay.load(session.save()).world().totals_in(:rectangle(0, 0, 2, 1))
    == only([(stone, 1), (water, 1)])
}

test "a count matches the plain version, and says what a dig will yield" (seed: u64) {
  var world = any_noisy_world(any_materials(), seed)
  (shape, material, _) = any_edit(world)
  totals = world.totals_in(shape)
  expect totals == PlainWorld.of(world).totals_in(shape)
  if material != air {
    expect world.paint(shape, air, replacing: material) == totals[material]
  }
}
