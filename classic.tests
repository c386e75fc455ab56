test "each constant is the material of that name" {
  all = materials()
  expect [stone, sand, water, oil, fire, smoke, steam].map(
    material => all.definitions[material].name
  ) == ["stone", "sand", "water", "oil", "fire", "smoke", "steam"]
}
