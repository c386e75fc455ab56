// What a step of the padded grid means for the cells that a game can read.

part of world

proof fn World.quad_is_in_grid(self, shift: Shift, i: Size, j: Size) {
  require i <= @width() / 2, j <= @height() / 2
  claim @quad(shift, i, j) == @grid.quad(shift, i, j)
}

proof fn grid_step_is_step(before: World, after: World) {
  spec (shift, rolls) = (before.steps % 2, dice.for_step(before.seed, before.steps))

  require after.grid.layout == before.grid.layout
  require stepping.is_grid_stepped(before.materials, before.grid, after.grid, rolls, shift)

  claim is_step(before, after)

  prove every j in 0..before.height() / 2 + 1 {
    every i in 0..before.width() / 2 + 1 {
      after.quad(shift, i, j)
        == rules.stepped(before.materials, before.quad(shift, i, j), rolls, i, j)
    }
  } by {
    before.quad_is_in_grid(shift, i, j)
    after.quad_is_in_grid(shift, i, j)
  }
}
