// The shapes that a game can paint.

// A shape may lie partly or wholly outside the world. These limits keep its squares within an Int.
pub type Coordinate = Int where -(1 << 30) <= it <= 1 << 30
pub type Length = Int where 0 <= it <= 1 << 30

// A rectangle is (left, top, width, height). A circle is (x, y, radius), and has every cell that's
// no further than the radius from its center.
pub type Shape =
  | rectangle(Coordinate, Coordinate, Length, Length)
  | circle(Coordinate, Coordinate, Length)

// The shape's first row, and the one after its last.
internal fn Shape.rows(self) -> (Int, Int) {
  match self {
    :rectangle(_, top, _, height) => (top, top + height)
    :circle(_, y, radius) => (y - radius, y + radius + 1)
  }
}

// The shape's first column in one of its rows, and the one after its last.
internal fn Shape.columns(self, row: Int) -> (Int, Int) {
  require @rows().0 <= row < @rows().1

  match self {
    :rectangle(left, _, width, _) => (left, left + width)
    :circle(x, y, radius) => {
      reach = (radius * radius - (row - y) * (row - y)).isqrt()
      (x - reach, x + reach + 1)
    }
  }
}
