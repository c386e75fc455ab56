// All that's needed to make a world again. Sleep is left out, since it never affects a cell.

import bytes { Bytes }
import ./grid { Side }
import ./materials { Decay, Definition, Materials, Reaction, State, wall }

// At a step every microsecond, a world would take 285 years to get here. Refusing a file that says
// more leaves its count room to go on.
pub const max_saved_steps = 1 << 53

// A Definition as a file holds it. These defaults say what a file means if it leaves a field out,
// so they stay as they are, whatever a game gets by default.
pub data SavedDefinition {
  name: Text,
  state: State,
  density: Int = 0,
  drag: u8 = 0,
  friction: u8 = 0,
}

fn SavedDefinition.of(definition: Definition) -> SavedDefinition {
  Definition { name, state, density, drag, friction } = definition
  SavedDefinition { name, state, density, drag, friction }
}

fn SavedDefinition.definition(self) -> Definition {
  Definition { name: @name, state: @state, density: @density, drag: @drag, friction: @friction }
}

pub data Snapshot {
  // These are the game's own, without air and wall.
  definitions: List<SavedDefinition>,
  reactions: List<Reaction>,
  decays: List<Decay>,
  width: Side,
  height: Side,
  seed: u64,
  steps: Size,
  // Two to a byte, with the first in its low half. They aren't compressed further, so a small file
  // can't ask for a huge world.
  cells: [u8],
}

pub Snapshot is Bytes

// A guess at its size in a file.
pub fn Snapshot.size(self) -> Size {
  @cells.size + 128 + 32 * (@definitions.size + @reactions.size + @decays.size)
}

pub fn game_definitions(materials: Materials) -> List<SavedDefinition> {
  materials.definitions[Int(wall) + 1..].map(definition => SavedDefinition.of(definition))
}

// The file's materials get the same checks as a game's.
pub fn Snapshot.materials(self) -> Materials {
  var all = Materials.new()
  for saved in @definitions { _ = all.add(saved.definition()) }
  for reaction in @reactions { all.add_reaction(reaction) }
  for decay in @decays { all.add_decay(decay) }
  all
}
