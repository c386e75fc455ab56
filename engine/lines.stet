// A world as a shove sees it, which is the same in every direction.
//
// A line is a row for a shove to the left or right, and a column for one that's up or down. Its
// cells have positions that rise in the direction of the shove, so going left or up, they're the
// negatives of x or y.

import ./shapes { Shape }

pub table Direction | is_vertical: Bool | is_backward: Bool {
  left              | false             | true
  right             | false             | false
  up                | true              | true
  down              | true              | false
}

// The x and y of the cell at a position in a line.
internal fn Direction.cell(self, line: Int, at: Int) -> (Int, Int) {
  along = if @is_backward { -at } else { at }
  if @is_vertical { (line, along) } else { (along, line) }
}

// A shape's first line, and the one after its last.
internal fn Direction.lines(self, shape: Shape) -> (Int, Int) { @as_rows(shape).rows() }

// The position of a shape's back cell in one of its lines, and of the cell just ahead of it.
internal fn Direction.extent(self, shape: Shape, line: Int) -> (Int, Int) {
  (start, end) = @as_rows(shape).columns(line)
  if @is_backward { (1 - end, 1 - start) } else { (start, end) }
}

fn Direction.as_rows(self, shape: Shape) -> Shape {
  if @is_vertical { shape.transposed() } else { shape }
}
