test "each constant is the material of that name" {
  all = materials()
  expect [stone, sand, water, oil, fire, smoke, steam, burning_oil].map(
    material => all.definitions[material].name
  ) == ["stone", "sand", "water", "oil", "fire", "smoke", "steam", "burning oil"]
}
