// All that's needed to make a world again. Sleep is left out, since it never affects a cell.

import bytes { Bytes }
import ./files { LoadError }
import ./grid { Side }
import ./materials { Decay, Definition, Material, Materials, Reaction, wall }

// At a step every microsecond, a world would take 285 years to get here. Refusing a file that says
// more leaves its count room to go on.
pub const max_saved_steps = 1 << 53

pub data Snapshot {
  // These are the game's own, without air and wall.
  definitions: List<Definition>,
  reactions: List<Reaction>,
  decays: List<Decay>,
  width: Side,
  height: Side,
  seed: u64,
  steps: Size,
  // Two to a byte. They aren't compressed further, so a small file can't ask for a huge world.
  cells: List<u8>,
}

pub Snapshot is Bytes

pub fn game_definitions(materials: Materials) -> List<Definition> {
  copy materials.definitions[Int(wall) + 1..]
}

// The file's materials get the same checks as a game's.
pub fn Snapshot.materials(self) -> Materials {
  var all = Materials.new()
  for definition in @definitions { _ = all.add(definition) }
  for reaction in @reactions { all.add_reaction(reaction) }
  for decay in @decays { all.add_decay(decay) }
  all
}

// The first of each two cells goes in the low half of its byte.
pub fn pack(cells: [Material]) -> List<u8> {
  List.filled_by(cells.size.ceil_div(2), i => cells[2 * i] | ((cells.get(2 * i + 1) else 0) << 4))
}

pub fn unpack(packed: [u8], count: Size) -> List<Material> fails LoadError {
  if packed.size != count.ceil_div(2) { fail :damaged }
  List<Material>.filled_by(count, i => if i % 2 == 0 {
    packed[i / 2] & 15
  } else {
    packed[i / 2] >> 4
  })
}
