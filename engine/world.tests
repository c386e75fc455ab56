import ../classic { sand, stone, water }
import ../tests/pictures { picture_of }
import ./materials { air }

fn empty(width: Side, height: Side) -> World { World.new(classic.materials(), width, height, 1) }

test "a new world is air, with wall all around it" {
  world = empty(each(1, 2, 127, 128, 129), each(1, 31, 32))
  expect world.totals()[air] == world.width() * world.height()
  for (x, y) in [(-1, 0), (0, -1), (world.width(), 0), (0, world.height()), (1 << 62, 1 << 62)] {
    expect world.get(x, y) == wall
  }
}

test "shapes are cut off at the edges, and can replace just one material" {
  var world = empty(6, 4)
  expect world.paint(:rectangle(-5, 2, 8, 100), sand) == 6
  expect world.paint(:circle(3, 1, 2), water, replacing: air) == 11
  expect picture_of(world) == "..www./.wwwww/sssww./sssw.."
  expect world.paint(:rectangle(0, 3, 6, 1), sand) == 3
}

test "the largest and furthest shapes can be painted" {
  var world = empty(3, 3)
  far = each(-(1 << 30), 1 << 30)
  expect world.paint(:circle(far, far, 1 << 30), sand) == 0
  expect world.paint(:rectangle(far, far, 1 << 30, 1 << 30), sand) == 0
  expect world.paint(:circle(0, 0, 1 << 30), sand) == 9
}

test "a material that wasn't defined is refused" {
  var world = empty(2, 1)
  expect world.paint(:circle(0, 0, 1), 12) fails :undefined(12)
  expect world.paint(:circle(0, 0, 1), sand, replacing: 13) fails :undefined(13)
  expect World.from_cells(classic.materials(), 2, 1, 1, [sand, 15]) fails :undefined(15)
}

test "cells read back as they were given, from any part of any row" {
  width = each(1, 2, 5, 128, 131)
  size = each(0, 1, 4, 140)
  cells = List<Material>.filled_by(width * 3, i => u8(2 + i % 7))
  world = World.from_cells(classic.materials(), width, 3, 1, cells)
  expect world.cells() == cells
  for y in -1..=3 {
    for x in [-9, -1, 0, 1, width - 1, width] {
      var row = List.filled(size, stone)
      world.read_row(x, y, edit row)
      for i, material in row {
        expect material
          == if 0 <= y < 3 and 0 <= x + i < width { cells[y * width + x + i] } else { wall }
      }
    }
  }
}
