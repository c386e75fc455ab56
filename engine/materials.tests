import ./world { World }

fn powder(name: Str) -> Definition { Definition { name, state: :powder, density: 1 } }

test "materials are numbered in order, after air and wall" {
  var materials = Materials.new()
  expect materials.add(powder("salt")) == 2 and materials.add(powder("snow")) == 3
  expect materials.named("air") == air and materials.named("wall") == wall
  expect materials.named("snow") == 3 and materials.named("soot") is none
  expect materials.add(powder("salt")) fails :name_taken("salt")
}

test "friction is 16 unless it's given, and reads back so" (state: State, friction: u8) {
  var materials = Materials.new()
  plain = materials.add(Definition { name: "plain", state })
  given = materials.add(Definition { name: "given", state, friction })
  expect materials.definitions[plain].friction == 16
  expect materials.definitions[given].friction == friction
}

test "density is 1500 unless it's given, in a file too" (state: State, density: Int) {
  var materials = Materials.new()
  plain = materials.add(Definition { name: "plain", state })
  given = materials.add(Definition { name: "given", state, density })
  for set in [materials, World.load(World.new(materials, 1, 1, 1).save()).materials] {
    expect set.definitions[plain].density == 1500 and set.definitions[given].density == density
  }
}

test "a seventeenth material is refused" {
  var materials = Materials.new()
  for n in 2..16 { expect materials.add(powder("powder {n}")) == n }
  expect materials.add(powder("one more")) fails :too_many
}

test "a pair has one reaction, whichever way round it's given" {
  var materials = Materials.new()
  salt = materials.add(powder("salt"))
  snow = materials.add(powder("snow"))
  materials.add_reaction(Reaction { of: (salt, snow), into: (salt, air), chance: 9 })
  again = Reaction { of: each((salt, snow), (snow, salt)), into: (air, air), chance: 1 }
  expect materials.add_reaction(again) fails :already_reacts
  expect materials.reactions.size == 1
}

test "a reaction that makes no sense is refused" {
  var materials = Materials.new()
  salt = materials.add(powder("salt"))
  reaction = Reaction { of: (salt, air), into: (air, air), chance: 1 }
  expect materials.add_reaction(Reaction { ..reaction, of: (salt, wall) }) fails :wall_reacts
  expect materials.add_reaction(Reaction { ..reaction, of: (3, air) }) fails :undefined(3)
  expect materials.add_reaction(Reaction { ..reaction, into: (air, 9) }) fails :undefined(9)
  expect materials.add_reaction(Reaction { ..reaction, into: (salt, air) }) fails :changes_nothing
}

test "a decay is checked in the same way" {
  var materials = Materials.new()
  snow = materials.add(powder("snow"))
  expect materials.add_decay(Decay { of: wall, into: air, chance: 1 }) fails :wall_reacts
  expect materials.add_decay(Decay { of: snow, into: 3, chance: 1 }) fails :undefined(3)
  expect materials.add_decay(Decay { of: snow, into: snow, chance: 1 }) fails :changes_nothing
  materials.add_decay(Decay { of: snow, into: air, chance: 1 })
  expect materials.add_decay(Decay { of: snow, into: wall, chance: 1 }) fails :already_reacts
}
