// Recordings that are put together by hand, so that they can hold what no session would record.

import ../classic { stone }
import ../sandfall { Replay, Shape, World, air }
import ../tests/pictures { world_of }
import ./recording { Addition, Edits, Paint, Shove }

pub fn file_of(start: World, edits: Edits, last_step: Size) -> List<u8> {
  cells = start.packed_cells()
  recording.write(start.snapshot(cells), edits, last_step)
}

// A world of `#...` runs from step 1 to step 5, and has its last cell painted at steps 2 and 4.
pub fn file_with(shoves: List<Shove> = [], additions: List<Addition> = []) -> List<u8> {
  var world = world_of("#...")
  world.step()
  block = Paint { step: 2, shape: :rectangle(3, 0, 1, 1), material: stone, replacing: none }
  paints: List<Paint> = [block, Paint { ..block, step: 4, material: air }]
  file_of(world, Edits { paints, shoves, additions }, 5)
}

// A shove of the cell at x, by one to the right.
pub fn nudge(step: Size, paints_before: Size, x: Int = 0) -> Shove {
  shape = Shape.rectangle(x, 0, 1, 1).compact()
  Shove { step, paints_before, shape, direction: :right, distance: 1, strength: 0 }
}

pub fn played_to_end(file: [u8]) -> Replay {
  var replay = Replay.load(file)
  while replay.step() {}
  replay
}
