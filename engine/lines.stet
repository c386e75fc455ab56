// A world as a shove sees it, which is the same in every direction.
//
// A line is a row for a shove to the left or right, and a column for one that's up or down. Its
// cells have positions that rise in the direction of the shove, so going left or up, they're the
// negatives of x or y.

import ./shapes { Shape }

pub table Direction | is_vertical: Bool | is_backward: Bool {
  left              | false             | true
  right             | false             | false
  up                | true              | true
  down              | true              | false
}

// A line's number, or a position in one. No shape reaches this far, even after a shove.
pub type Position = Int where -(1 << 32) <= it <= 1 << 32

// The x and y of the cell at a position in a line.
internal fn Direction.cell(self, line: Position, at: Position) -> (Int, Int) {
  claim result.0 == x_of(self, line, at) and result.1 == y_of(self, line, at)

  along = if @is_backward { -at } else { at }
  if @is_vertical { (line, along) } else { (along, line) }
}

// A shape's first line, and the one after its last.
internal fn Direction.lines(self, shape: Shape) -> (Position, Position) {
  claim every line: Int {
    every at: Int {
      result.0 <= line < result.1 or not holds(shape, self, line, at)
    }
  } by {
    shapes.rows_cover(@as_rows(shape), if @is_backward { -at } else { at }, line)
  }

  @as_rows(shape).rows()
}

// The position of a shape's back cell in one of its lines, and of the cell just ahead of it.
internal fn Direction.extent(self, shape: Shape, line: Int) -> (Int, Int) {
  require @lines(shape).0 <= line < @lines(shape).1
  claim every at: Int { holds(shape, self, line, at) == (result.0 <= at < result.1) }
  claim if shape is :rectangle(_, _, width, height) {
    result.0 < result.1 or width == 0 or height == 0
  } else {
    result.0 < result.1
  }

  claim -(3 << 30) <= result.0 <= result.1 <= 3 << 30

  (start, end) = @as_rows(shape).columns(line)
  if @is_backward { (1 - end, 1 - start) } else { (start, end) }
}

fn Direction.as_rows(self, shape: Shape) -> Shape {
  if @is_vertical { shape.transposed() } else { shape }
}

pub spec fn x_of(direction: Direction, line: Int, at: Int) -> Int {
  match direction {
    :left => -at
    :right => at
    :up | :down => line
  }
}

pub spec fn y_of(direction: Direction, line: Int, at: Int) -> Int {
  match direction {
    :left | :right => line
    :up => -at
    :down => at
  }
}

// Whether a shape has the cell at a position in a line.
pub spec fn holds(shape: Shape, direction: Direction, line: Int, at: Int) -> Bool {
  opaque

  shapes.covers(shape, x_of(direction, line, at), y_of(direction, line, at))
}
