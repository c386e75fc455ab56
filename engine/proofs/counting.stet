// Why counting within a shape misses nothing, and gives 0 only if there's nothing to find.

part of world

proof fn World.columns_add_nothing(self, shape: Shape, y: Int, from: Int, to: Int) {
  require every x in from..to { not shapes.covers(shape, x, y) }
  claim every material: Material {
    every x in from..to + 1 {
      @amount_in_shape_left_of(shape, x, y, material)
        == @amount_in_shape_left_of(shape, from, y, material)
    }
  }

  decreases to - from

  if from < to { @columns_add_nothing(shape, y, from, to - 1) }
}

proof fn World.rows_add_nothing(self, shape: Shape, from: Int, to: Int) {
  require to <= shape.rows().0 or from >= shape.rows().1
  claim every material: Material {
    every y in from..to + 1 {
      @amount_in_shape_above(shape, y, material) == @amount_in_shape_above(shape, from, material)
    }
  }

  decreases to - from

  if from < to {
    @rows_add_nothing(shape, from, to - 1)
    prove every x in 0..@width() { not shapes.covers(shape, x, to - 1) } by {
      shapes.rows_cover(shape, x, to - 1)
    }

    @columns_add_nothing(shape, to - 1, 0, @width())
  }
}

proof fn World.row_has_some(self, shape: Shape, end: Int, y: Int, material: Material) {
  require end <= @width(), 0 <= y < @height()
  claim (@amount_in_shape_left_of(shape, end, y, material) == 0)
    == every x in 0..end { not shapes.covers(shape, x, y) or @get(x, y) != material }

  if end > 0 { @row_has_some(shape, end - 1, y, material) }
}

proof fn World.shape_has_some(self, shape: Shape, end: Int, material: Material) {
  require end <= @height()
  claim (@amount_in_shape_above(shape, end, material) == 0) == every y in 0..end {
    every x in 0..@width() { not shapes.covers(shape, x, y) or @get(x, y) != material }
  }

  if end > 0 {
    @shape_has_some(shape, end - 1, material)
    @row_has_some(shape, @width(), end - 1, material)
  }
}
