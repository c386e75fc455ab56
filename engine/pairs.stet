// Runs of cells that are packed two to a byte. Positions here count cells.

import ./materials { Material }

// The left cell is in the low half.
pub type Pair = u8

pub inline fn of(left: Material, right: Material) -> Pair { left | (right << 4) }

pub inline fn left_of(pair: Pair) -> Material { pair & 15 }

pub inline fn right_of(pair: Pair) -> Material { pair >> 4 }

pub inline fn mirrored(pair: Pair) -> Pair { pair.rotate_left(4) }

// The left cell of one pair, and the right cell of another.
pub inline fn joined(left: Pair, right: Pair) -> Pair { (left & 0x0f) | (right & 0xf0) }

pub inline fn get(pairs: [Pair], at: Size) -> Material {
  if at % 2 == 0 { left_of(pairs[at / 2]) } else { right_of(pairs[at / 2]) }
}

pub inline fn set(edit pairs: [Pair], at: Size, cell: Material) {
  edit pair = pairs[at / 2]
  pair = if at % 2 == 0 { of(cell, right_of(pair)) } else { of(left_of(pair), cell) }
}

const vector_cells = 64

// Fills out with the cells from start on.
pub simd fn unpack(pairs: [Pair], start: Size, edit out: [Material]) {
  if out.size <= vector_cells {
    for i, edit cell in out { cell = get(pairs, start + i) }
    return
  }

  // Vectors start at whole bytes, so each end may leave out a cell. The last vector overlaps.
  first = start % 2
  last = first + (out.size - first) / 2 * 2 - vector_cells
  from = pairs[(start + 1) / 2..]
  out[0] = get(pairs, start)
  out[out.size - 1] = get(pairs, start + out.size - 1)
  for i in 0..(out.size - first) / vector_cells {
    unpack_vector(from, i * vector_cells / 2, edit out, first + i * vector_cells)
  }

  unpack_vector(from, (last - first) / 2, edit out, last)
}

inline fn unpack_vector(pairs: [Pair], from: Size, edit out: [Material], to: Size) {
  require from + vector_cells / 2 <= pairs.size, to + vector_cells <= out.size

  var doubled = [u8(0); vector_cells]
  for k in 0..vector_cells { doubled[k] = pairs[from + k / 2] }
  for k in 0..vector_cells {
    out[to + k] = if k % 2 == 0 { left_of(doubled[k]) } else { right_of(doubled[k]) }
  }
}

// Sets the first cells of a run.
pub simd fn pack(cells: [Material], edit pairs: [Pair]) {
  require cells.size <= 2 * pairs.size

  for i in 0..cells.size / 2 { pairs[i] = of(cells[2 * i], cells[2 * i + 1]) }
  if cells.size % 2 == 1 { set(edit pairs, cells.size - 1, cells[cells.size - 1]) }
}

pub simd fn copy_cells(from: [Pair], start: Size, edit to: [Pair], at: Size, count: Size) {
  if count == 0 { return }
  set(edit to, at, get(from, start))
  set(edit to, at + count - 1, get(from, start + count - 1))

  // That leaves whole bytes to write.
  next = start + at % 2
  edit whole = to[(at + 1) / 2..(at + count) / 2]
  if next % 2 == 0 {
    whole.copy_from(from[next / 2..][..whole.size])
  } else if not whole.is_empty() {
    source = from[next / 2..][..whole.size + 1]
    for i in 0..whole.size { whole[i] = of(right_of(source[i]), left_of(source[i + 1])) }
  }
}

const word_cells = 16

// A 1 in each cell of a word.
const ones: u64 = 0x1111_1111_1111_1111

// Fills from left up to right, and returns how many cells that changed. The run has to be a whole
// number of words.
pub inline fn fill(
  edit pairs: [Pair],
  left: Size,
  right: Size,
  material: Material,
  replacing: Material?,
) -> Size {
  require left < right

  (first, last) = (left / word_cells, (right - 1) / word_cells)
  var changed = 0, wanted = ones <<% (4 * (left % word_cells))
  for at in first..=last {
    if at == last {
      wanted &= ones >> (4 * (word_cells - 1 - (right - 1) % word_cells))
    }

    word = pairs.load_le64(8 * at)
    if replacing is some(only) { wanted &= ~not_zero(word ^ (ones * only)) }
    change = (word ^ (ones * material)) & (wanted *% 15)
    pairs.store_le64(8 * at, word ^ change)
    changed += not_zero(change).count_ones()
    wanted = ones
  }

  changed
}

// A 1 in each cell of a word that isn't 0.
inline fn not_zero(word: u64) -> u64 {
  folded = word | (word >> 2)
  (folded | (folded >> 1)) & ones
}

// The highest material among the first cells of a run.
pub simd fn highest(pairs: [Pair], count: Size) -> Material {
  var found: Material = if count % 2 == 1 { get(pairs, count - 1) } else { 0 }
  for pair in pairs[..count / 2] { found = max(found, max(left_of(pair), right_of(pair))) }
  found
}
