import ../classic { sand, stone }
import ../sandfall { Direction, Distance, Shape, Strength, World }
import ./pictures { picture_of, world_of }
import ./running { run_beside_plain }

// What a shove returns, and the picture that it leaves.
fn shoved(
  picture: Str,
  shape: Shape,
  direction: Direction,
  distance: Distance,
  strength: Strength = 0,
) -> (Int, Text) {
  var world = world_of(picture)
  moves = world.shove(shape, direction, distance, strength)
  expect world.steps == 0
  (moves, picture_of(world))
}

const corner: Shape = :rectangle(0, 0, 1, 1)

test "a shape goes its distance, or stops at a solid or the edge" {
  expect shoved("##...#.", :rectangle(0, 0, 2, 1), :right, 2) == (2, "..##.#.")
  expect shoved("##...#.", :rectangle(0, 0, 2, 1), :right, 9, 255) == (3, "...###.")
  expect shoved("..##", :rectangle(2, 0, 2, 1), :left, 255, 255) == (2, "##..")
}

test "fluid is pushed if there's air in reach, and otherwise passes to the back" {
  expect shoved("#ow.", corner, :right, 1, each(0, 1)) == (1, "o#w.")
  expect shoved("#ow.", corner, :right, 1, 2) == (1, ".#ow")
  expect shoved("#f#.", corner, :right, 9, 9) == (1, "f##.")
}

test "powder is pushed only with enough strength" {
  expect shoved("#ss.w#", corner, :right, 9, 1) == (0, "#ss.w#")
  expect shoved("#ss.w#", corner, :right, 9, 2) == (2, ".w#ss#")
}

test "one blocked line blocks the whole move" {
  expect shoved("#w./#s.", :rectangle(0, 0, 1, 2), :right, 1) == (0, "#w./#s.")
  expect shoved("#w./#s.", :rectangle(0, 0, 1, 2), :right, 1, 1) == (1, ".#w/.#s")
}

test "a shape that holds wall, is partly outside, is empty or has no distance doesn't move" {
  expect shoved("#X..", :rectangle(0, 0, 2, 1), :right, 1) == (0, "#X..")
  expect shoved("#...", :rectangle(-1, 0, 2, 1), :right, 1) == (0, "#...")
  expect shoved("#...", :rectangle(0, 0, 0, 1), :right, 1) == (0, "#...")
  expect shoved("#...", :rectangle(0, 0, 1, 0), :right, 1) == (0, "#...")
  expect shoved("#...", corner, :right, 0) == (0, "#...")
  expect shoved(".../#../.../...", :circle(0, 1, 1), each(Direction.all), 1).0 == 0
}

test "the largest and furthest shapes don't move" {
  far = each(-(1 << 30), 0, 1 << 30)
  shape = each(Shape.circle(far, far, 1 << 30), Shape.rectangle(far, far, 1 << 30, 1 << 30))
  expect shoved("#./..", shape, each(Direction.all), 255, 255) == (0, "#./..")
}

test "a bucket keeps its load" {
  expect shoved(".../.s./#w#/###", :rectangle(0, 2, 3, 2), :up, 2, 1) == (1, ".s./#w#/###/...")
}

test "a ball sinks through oil and water" {
  expect shoved(".#./###/o#o/www/www", :circle(1, 1, 1), :down, 9) == (2, ".w./owo/w#w/###/w#w")
}

test "wall in a corner that a circle doesn't cover doesn't hold it" {
  expect shoved("X#../###./X#..", :circle(1, 1, 1), :right, 9) == (1, "X.#./.###/X.#.")
}

test "the strongest shove pushes 255 cells, and the longest goes 255" {
  pile = "s".repeat(255)
  space = ".".repeat(255)
  expect shoved("#{pile}{space}.", corner, :right, 255, 255) == (255, "{space}#{pile}.")
  expect shoved("#{pile}s.", corner, :right, 255, 255).0 == 0
}

// A shelf with a grain on it at each end of a world that's asleep.
fn sleeping_shelves() -> World {
  var world = World.new(classic.materials(), 600, 100, 1)
  for left in [0, 560] {
    _ = world.paint(:rectangle(left, 10, 10, 1), stone)
    _ = world.paint(:rectangle(left + 5, 9, 1, 1), sand)
  }

  for _ in 0..10 { world.step() }
  expect world.is_settled()
  world
}

test "a shove wakes what it disturbs, and distant regions stay asleep" {
  var world = sleeping_shelves()
  expect world.shove(:rectangle(0, 10, 10, 1), :right, 20) == 20
  expect not world.is_asleep(5, 9) and world.is_asleep(5, 90)
  for _ in 0..200 {
    expect world.is_asleep(565, 9)
    world.step()
  }

  expect world.get(5, 99) == sand and world.is_settled()
}

test "a shove that's blocked, or that only carries air through air, wakes nothing" {
  var world = sleeping_shelves()
  expect world.shove(:rectangle(0, 10, 10, 1), :up, 1) == 0
  expect world.shove(:circle(50, 50, 5), each(Direction.all), 9) == 9
  expect world.is_settled()
}

test "a pile that's pushed into a sleeping region falls from its ledge" {
  var world = World.new(classic.materials(), 300, 40, 1)
  _ = world.paint(:rectangle(0, 5, 256, 1), stone)
  _ = world.paint(:rectangle(1, 4, 253, 1), sand)
  for _ in 0..each(2, 3) { world.step() }
  expect world.is_settled() and world.shove(:rectangle(0, 4, 1, 1), :right, 5, 255) == 5

  run_beside_plain(edit world, 6)
  expect world.totals_in(:rectangle(256, 5, 44, 35))[sand] >= 3
}
