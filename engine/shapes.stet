// The shapes that a game can paint, shove and count within.

// A shape may lie partly or wholly outside the world. These limits keep its squares within an Int.
pub type Coordinate = Int where -(1 << 30) <= it <= 1 << 30
pub type Length = Int where 0 <= it <= 1 << 30

// A rectangle is (left, top, width, height). A circle is (x, y, radius), and has every cell that's
// no further than the radius from its center.
pub type Shape =
  | rectangle(Coordinate, Coordinate, Length, Length)
  | circle(Coordinate, Coordinate, Length)

type CompactCoordinate = i32 where -(1 << 30) <= it <= 1 << 30
type CompactLength = i32 where 0 <= it <= 1 << 30

// A shape in half the memory, for a session's edits.
pub type CompactShape =
  | rectangle(CompactCoordinate, CompactCoordinate, CompactLength, CompactLength)
  | circle(CompactCoordinate, CompactCoordinate, CompactLength)

internal fn Shape.compact(self) -> CompactShape {
  claim result.expanded() == self

  match self {
    :rectangle(left, top, width, height) => :rectangle(i32(left), i32(top), i32(width), i32(height))
    :circle(x, y, radius) => :circle(i32(x), i32(y), i32(radius))
  }
}

pub fn CompactShape.expanded(self) -> Shape {
  match self {
    :rectangle(left, top, width, height) => :rectangle(left, top, width, height)
    :circle(x, y, radius) => :circle(x, y, radius)
  }
}

pub spec fn covers(shape: Shape, x: Int, y: Int) -> Bool {
  opaque

  match shape {
    :rectangle(left, top, width, height) => left <= x < left + width and top <= y < top + height
    :circle(center_x, center_y, radius) =>
      (x - center_x) * (x - center_x) + (y - center_y) * (y - center_y) <= radius * radius
  }
}

proof fn squares_rise(n: Int, limit: Int) {
  require limit >= 0
  claim if -limit <= n <= limit {
    n * n <= limit * limit
  } else {
    n * n >= (limit + 1) * (limit + 1)
  }
}

pub proof fn rows_cover(shape: Shape, x: Int, y: Int) {
  claim if covers(shape, x, y) { shape.rows().0 <= y < shape.rows().1 }

  if shape is :circle(center_x, center_y, radius) { squares_rise(y - center_y, radius) }
}

// The shape's first row, and the one after its last.
internal fn Shape.rows(self) -> (Int, Int) {
  match self {
    :rectangle(_, top, _, height) => (top, top + height)
    :circle(_, y, radius) => (y - radius, y + radius + 1)
  }
}

// The shape's first column in one of its rows, and the one after its last.
internal fn Shape.columns(self, row: Int) -> (Int, Int) {
  require @rows().0 <= row < @rows().1
  claim every x: Int { covers(self, x, row) == (result.0 <= x < result.1) }

  match self {
    :rectangle(left, _, width, _) => (left, left + width)
    :circle(x, y, radius) => {
      reach = (radius * radius - (row - y) * (row - y)).isqrt()

      (x - reach, x + reach + 1)
    }
  }
}

// The same shape with x and y exchanged, so that its rows are this one's columns.
internal fn Shape.transposed(self) -> Shape {
  claim every y: Int {
    every x: Int { covers(result, y, x) == covers(self, x, y) }
  }

  match self {
    :rectangle(left, top, width, height) => :rectangle(top, left, height, width)
    :circle(x, y, radius) => :circle(y, x, radius)
  }
}

// Whether a shape has any cells, and they're all inside a world of this size.
pub spec fn is_within(shape: Shape, width: Int, height: Int) -> Bool {
  opaque

  (any y: Int {
    any x: Int { covers(shape, x, y) }
  })
    and every y: Int {
      every x: Int {
        not covers(shape, x, y) or (0 <= x < width and 0 <= y < height)
      }
    }
}

proof fn within_is_by_bounds(shape: Shape, width: Int, height: Int) {
  spec (top, bottom) = (shape.rows().0, shape.rows().1)
  spec (left, right) = (shape.transposed().rows().0, shape.transposed().rows().1)

  claim is_within(shape, width, height)
    == (0 <= left < right <= width and 0 <= top < bottom <= height)

  prove every y: Int {
    every x: Int {
      not covers(shape, x, y) or (left <= x < right and top <= y < bottom)
    }
  } by {
    // Each of its cells is in one of its rows.
    rows_cover(shape, x, y)

    // Its columns are the rows of its transpose.
    rows_cover(shape.transposed(), y, x)
  }

  // A shape that isn't empty reaches the middle of each side of its bounds.
  if left < right and top < bottom {
    (x, y) = ((left + right - 1).floor_div(2), (top + bottom - 1).floor_div(2))
    prove covers(shape, left, y) and covers(shape, right - 1, y)
    prove covers(shape, x, top) and covers(shape, x, bottom - 1)
  }
}

internal fn Shape.fits_in(self, width: Int, height: Int) -> Bool {
  claim result == is_within(self, width, height)

  proof within_is_by_bounds(self, width, height)
  (top, bottom) = @rows()
  (left, right) = @transposed().rows()
  0 <= left < right <= width and 0 <= top < bottom <= height
}
