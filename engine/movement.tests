import ../classic { oil, sand, smoke, stone, water }
import ./materials { Definition, air, wall }

fn block(cells: [Material; 4]) -> Block {
  Block { top: pairs.of(cells[0], cells[1]), bottom: pairs.of(cells[2], cells[3]) }
}

fn all_of(roll: u8) -> Rolls { Rolls { first: roll, second: roll, surge: roll } }

// With the highest rolls, nothing is held up.
fn moves(before: [Material; 4], after: [Material; 4]) -> Bool {
  Movement.new(classic.materials()).moved(block(before), all_of(255)) == block(after)
}

fn rests(cells: [Material; 4]) -> Bool {
  not Movement.new(classic.materials()).can_move(block(cells))
}

test "the denser of two cells sinks" {
  expect moves([sand, water, air, oil], [air, oil, sand, water])
  expect moves([air, stone, smoke, stone], [smoke, stone, air, stone])
  expect rests([oil, oil, water, water]) and rests([smoke, smoke, air, air])
}

test "solids stay where they are, and hold up anything" {
  expect rests([stone, wall, air, air]) and rests([sand, sand, stone, wall])
}

test "sand slides off a pile, and smoke out from under a ledge" {
  expect moves([sand, air, sand, air], [air, air, sand, sand])
  expect moves([air, sand, air, stone], [air, air, sand, stone])
  expect moves([air, stone, air, smoke], [smoke, stone, air, air])
}

test "nothing leaks through a diagonal wall" {
  expect rests([water, stone, stone, air]) and rests([stone, sand, stone, stone])
  expect rests([stone, sand, air, stone])
}

test "water flows sideways, and sand doesn't" {
  expect moves([water, air, stone, stone], [air, water, stone, stone])
  expect moves([air, air, air, water], [air, air, water, air])
  expect rests([sand, air, stone, stone])
}

test "a gap in a mass rises diagonally, unless friction holds the slide up" {
  expect moves([sand, sand, sand, air], [air, sand, sand, sand])
  expect Movement.new(classic.materials()).moved(block([sand, sand, sand, air]), all_of(20))
    == block([sand, air, sand, sand])
}

test "a stack of water surges sideways, or now and then topples" {
  expect moves([water, air, water, air], [air, water, air, water])
  rolls = Rolls { ..all_of(255), surge: 0 }
  expect Movement.new(classic.materials()).moved(block([water, air, water, air]), rolls)
    == block([air, air, water, water])
}

test "drag and friction hold a cell up for that many rolls in 256" {
  movement = Movement.new(classic.materials())
  (cells, holds) = each(([sand, stone, water, stone], 96), ([oil, air, stone, stone], 24))
  start = block([u8(cells[0]), u8(cells[1]), u8(cells[2]), u8(cells[3])])
  for roll in 0..256 {
    expect (movement.moved(start, all_of(u8(roll))) == start) == (roll < holds)
  }
}

test "powders don't sink through each other, and equally dense fluids don't mix" {
  var all = classic.materials()
  sawdust = all.add(Definition { name: "sawdust", state: :powder, density: 400 })
  ink = all.add(Definition { name: "ink", state: :fluid, density: 1000 })
  movement = Movement.new(all)
  expect not movement.can_move(block([sand, sand, sawdust, sawdust]))
  expect not movement.can_move(block([ink, water, water, ink]))
  expect movement.moved(block([water, wall, sawdust, wall]), all_of(0))
    == block([sawdust, wall, water, wall])
}
