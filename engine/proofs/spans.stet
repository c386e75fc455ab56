// How cells sit in the halves of bytes.

part of spans

proof fn halves_are_joined() {
  claim every left: Pair {
    every right: Pair {
      left_of(joined(left, right)) == left_of(left)
        and right_of(joined(left, right)) == right_of(right)
    }
  }
}

proof fn bytes_hold_cells(cells: [Pair]) {
  claim every at in 0..2 * cells.size {
    cell(cells, at) == if at % 2 == 0 { left_of(cells[at / 2]) } else { right_of(cells[at / 2]) }
  }
}

proof fn ends_are_marked() {
  claim every lane: Lane { (ends_span[lane] != 0) == (lane == 31 or lane == 63) }
}

proof fn Rows.bytes_hold_block(self, cells: [Pair], at: Int) {
  claim if 1 <= at < cells.size {
    @kept(cells, at)
      == if @is_shifted {
        (right_of(cells[at - 1]), left_of(cells[at]))
      } else {
        (left_of(cells[at]), right_of(cells[at]))
      }
  }
}
