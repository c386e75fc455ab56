// What a game says about its materials: how each one moves, and how they react.

// A vector instruction looks a byte up in a table of this size.
pub const max_materials = 16

// A material's number, which is its entry in every table. They're given out in order.
pub type Material = u8 where it < max_materials

// An empty cell. It's a fluid of density 0, so whatever is lighter rises through it.
pub const air: Material = 0

// A solid that never reacts. Everything beyond the world's edges counts as wall.
pub const wall: Material = 1

// A solid stays put, a powder falls and piles up, and a fluid also flows sideways.
pub type State = solid | powder | fluid

// How many times in 256 something happens.
pub type Chance = Int where 1 <= it <= 256

pub data Definition {
  name: Text,
  state: State,
  // Only the order matters. The denser of two materials sinks, unless both are powders. Air's is
  // 0, so a material with 0 hangs in it.
  density: Int = 1500,
  // How many steps in 256 this material holds up something that could sink through it.
  drag: u8 = 0,
  // How many steps in 256 it refuses to move diagonally or sideways. A fluid with 0 sloshes
  // forever, and may never fall.
  friction: u8 = 16,
}

// Two materials that change when they touch. The first becomes into.0, and the second into.1.
pub data Reaction { of: (Material, Material), into: (Material, Material), chance: Chance }

// A reaction that needs no partner, as when a flame goes out.
pub data Decay { of: Material, into: Material, chance: Chance }

pub type MaterialError =
  | too_many
  | name_taken(Text)
  | undefined(Material)
  | wall_reacts
  | changes_nothing
  | already_reacts

pub MaterialError is Shown {
  fn text(self) -> Text {
    match self {
      :too_many => "a world has at most {max_materials} materials, counting air and wall"
      :name_taken(name) => "there's already a material named {name}"
      :undefined(material) => "material {material} hasn't been defined"
      :wall_reacts => "wall can't react or decay"
      :changes_nothing => "a reaction or a decay has to change something"
      :already_reacts => "each pair has at most one reaction, and each material one decay"
    }
  }
}

pub type Materials {
  // A material's number is its position here.
  pub readonly definitions: List<Definition> where 2 <= it.size <= max_materials,
  pub readonly reactions: List<Reaction> = [],
  pub readonly decays: List<Decay> = [],
}
  claim @definitions[air].state is :fluid
  // Wall is a solid that nothing changes.
  claim @definitions[wall].state is :solid
  claim every reaction in @reactions { reaction.of.0 != wall and reaction.of.1 != wall }
  claim every decay in @decays { decay.of != wall }

// Starts with just air and wall.
pub fn Materials.new() -> Materials {
  Materials {
    definitions: [
      // Without a little drag, a falling mass would spread out into even stripes. Any friction
      // would hold up all that moves through air, and change how saved files play.
      Definition { name: "air", state: :fluid, density: 0, drag: 12, friction: 0 },
      Definition { name: "wall", state: :solid, density: 0, friction: 0 },
    ],
  }
}

pub fn Materials.has(self, material: Material) -> Bool { material < @definitions.size }

// A number that hasn't been given out counts as a solid, as it does in a step.
internal fn Materials.state_of(self, material: Material) -> State {
  if @has(material) { @definitions[material].state } else { :solid }
}

pub fn Materials.named(self, name: Str) -> Material? {
  u8(try @definitions.find_where(definition => definition.name == name))
}

pub fn Materials.add(edit self, take definition: Definition) -> Material fails MaterialError {
  spec before = old @definitions

  claim if fails { identical(self, old self) }
  claim succeeds
    == (before.size < 16 and every other in before { other.name != (old definition).name })
  claim if succeeds {
    result == before.size and @definitions == before + [old definition]
  }

  claim @reactions == old @reactions and @decays == old @decays

  material = Material.of(@definitions.size) else fail :too_many
  if @named(definition.name) is not none { fail :name_taken(definition.name) }
  @definitions.push(definition)
  material
}

internal spec fn Materials.accepts(self, reaction: Reaction) -> Bool {
  (of, into) = (reaction.of, reaction.into)
  max(max(of.0, of.1), max(into.0, into.1)) < @definitions.size
    and of.0 != wall
    and of.1 != wall
    and of != into
    and every other in @reactions { not are_for_one_pair(other, reaction) }
}

internal spec fn are_for_one_pair(one: Reaction, other: Reaction) -> Bool {
  one.of == other.of or one.of == (other.of.1, other.of.0)
}

pub fn Materials.add_reaction(edit self, reaction: Reaction) fails MaterialError {
  claim if fails { identical(self, old self) }
  claim succeeds == (old self).accepts(reaction)
  claim if succeeds { @reactions == old @reactions + [reaction] }
  claim @definitions == old @definitions and @decays == old @decays

  (first, second) = reaction.of
  @check_change([first, second], [reaction.into.0, reaction.into.1])
  if @reactions.any(other => other.of == (first, second) or other.of == (second, first)) {
    fail :already_reacts
  }

  @reactions.push(reaction)
}

pub fn Materials.add_decay(edit self, decay: Decay) fails MaterialError {
  claim if fails { identical(self, old self) }
  claim succeeds
    == (max(decay.of, decay.into) < @definitions.size
      and decay.of != wall
      and decay.of != decay.into
      and every other in old @decays { other.of != decay.of })
  claim if succeeds { @decays == old @decays + [decay] }
  claim @definitions == old @definitions and @reactions == old @reactions

  @check_change([decay.of], [decay.into])
  if @decays.any(other => other.of == decay.of) { fail :already_reacts }
  @decays.push(decay)
}

internal fn Materials.check_defined(self, materials: [Material]) fails MaterialError {
  for material in materials {
    if not @has(material) { fail :undefined(material) }
  }
}

fn Materials.check_change(self, before: [Material], after: [Material]) fails MaterialError {
  @check_defined(before)
  @check_defined(after)

  // The world's edges would wear away, and material would leak out.
  if before.has(wall) { fail :wall_reacts }

  // Such a rule is a slip, since its only effect would be to keep regions awake.
  if before == after { fail :changes_nothing }
}
