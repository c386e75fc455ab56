test "each constant is the material of that name" {
  all = materials()
  expect [stone, sand, water, oil, fire, smoke, steam, burning_oil].map(
    material => all.definitions[material].name
  ) == ["stone", "sand", "water", "oil", "fire", "smoke", "steam", "burning oil"]
}

// A game can read these back, and stone's go into each file that it saves.
test "air, wall and stone have no friction" {
  expect materials().definitions[each(air, sandfall.wall, stone)].friction == 0
}

test "air, wall and stone have a density of 0" {
  expect materials().definitions[each(air, sandfall.wall, stone)].density == 0
}
