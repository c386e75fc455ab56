// Runs of cells that are packed two to a byte. Positions here count cells.

part proofs/pairs

import cpu/simd512
import ./materials { Material, wall }

// The left cell is in the low half.
pub type Pair = u8

pub inline fn of(left: Material, right: Material) -> Pair { left | (right << 4) }

pub inline fn left_of(pair: Pair) -> Material { pair & 15 }

pub inline fn right_of(pair: Pair) -> Material { pair >> 4 }

pub inline fn mirrored(pair: Pair) -> Pair { pair.rotate_left(4) }

// The left cell of one pair, and the right cell of another.
pub inline fn joined(left: Pair, right: Pair) -> Pair { (left & 0x0f) | (right & 0xf0) }

// The cell at a position. Anything outside the run counts as wall.
pub spec fn cell(pairs: [Pair], at: Int) -> Material {
  opaque

  if not 0 <= at < 2 * pairs.size { return wall }
  if at % 2 == 0 { left_of(pairs[at / 2]) } else { right_of(pairs[at / 2]) }
}

// What painting over a cell leaves there.
pub spec fn painted(was: Material, material: Material, replacing: Material?) -> Material {
  if replacing is none or replacing == was { material } else { was }
}

pub inline fn get(pairs: [Pair], at: Size) -> Material {
  require at < 2 * pairs.size
  claim result == cell(pairs, at)

  if at % 2 == 0 { left_of(pairs[at / 2]) } else { right_of(pairs[at / 2]) }
}

pub inline fn set(edit pairs: [Pair], at: Size, material: Material) {
  require at < 2 * pairs.size
  claim every i in 0..2 * pairs.size {
    cell(pairs, i) == if i == at { material } else { cell(old pairs, i) }
  }

  edit pair = pairs[at / 2]
  pair = if at % 2 == 0 { of(material, right_of(pair)) } else { of(left_of(pair), material) }
}

// Fills out with the cells from start on. It prefetches the pairs that are `ahead` bytes further.
pub simd fn unpack(pairs: [Pair], start: Size, edit out: [Material], ahead: Size = 0) {
  require start + out.size <= 2 * pairs.size
  claim every i in 0..out.size { out[i] == cell(pairs, start + i) }

  simd512.enable()
  if out.size >= 64 {
    unpack_by<64>(pairs, start, edit out, ahead)
  } else if out.size >= 16 {
    unpack_by<16>(pairs, start, edit out, ahead)
  } else {
    for i, edit cell in out { cell = get(pairs, start + i) }
  }
}

// The last vector may overlap the one before it.
inline fn unpack_by<n>(pairs: [Pair], start: Size, edit out: [Material], ahead: Size) {
  require n <= out.size, start + out.size <= 2 * pairs.size
  claim every i in 0..out.size { out[i] == cell(pairs, start + i) }

  (first, count) = (start / 2, out.size / n)

  // Each alignment has its own loop, with no branch in it.
  if start % 2 == 0 {
    for i in 0..count {
      invariant every done in 0..i * n { out[done] == cell(pairs, start + done) }

      pairs.prefetch(first + i * (n / 2) + ahead)
      unpack_vector<n>(pairs, first + i * (n / 2), false, edit out, i * n)
    }
  } else {
    for i in 0..count {
      invariant every done in 0..i * n { out[done] == cell(pairs, start + done) }

      pairs.prefetch(first + i * (n / 2) + ahead)
      unpack_vector<n>(pairs, first + i * (n / 2), true, edit out, i * n)
    }
  }

  last = start + out.size - n
  pairs.prefetch((start + out.size) / 2 + ahead)
  if out.size % n != 0 {
    unpack_vector<n>(pairs, last / 2, last % 2 == 1, edit out, out.size - n)
  }
}

// Starts with the pair's left cell, or else with its right one.
inline fn unpack_vector<n>(
  pairs: [Pair],
  from: Size,
  is_right: Bool,
  edit out: [Material],
  to: Size,
) {
  require from + n / 2 + Int(is_right) <= pairs.size, to + n <= out.size
  claim every i in 0..out.size {
    out[i]
      == if to <= i < to + n {
        cell(pairs, 2 * from + Int(is_right) + i - to)
      } else {
        (old out)[i]
      }
  }

  var own = [u8(0); n], next = [u8(0); n]
  for k in 0..n { own[k] = pairs[from + k / 2] }
  if is_right {
    for k in 0..n { next[k] = pairs[from + 1 + k / 2] }
    for k in 0..n {
      out[to + k] = if k % 2 == 0 { right_of(own[k]) } else { left_of(next[k]) }
    }
  } else {
    for k in 0..n {
      out[to + k] = if k % 2 == 0 { left_of(own[k]) } else { right_of(own[k]) }
    }
  }
}

// Sets the first cells of a run.
pub simd fn pack(cells: [Material], edit pairs: [Pair]) {
  require cells.size <= 2 * pairs.size
  claim every i in 0..cells.size { cell(pairs, i) == cells[i] }
  claim every i in cells.size..2 * pairs.size { cell(pairs, i) == cell(old pairs, i) }

  for i in 0..cells.size / 2 { pairs[i] = of(cells[2 * i], cells[2 * i + 1]) }
  if cells.size % 2 == 1 { set(edit pairs, cells.size - 1, cells[cells.size - 1]) }
}

pub simd fn copy_cells(from: [Pair], start: Size, edit to: [Pair], at: Size, count: Size) {
  require start + count <= 2 * from.size, at + count <= 2 * to.size
  claim every i in 0..2 * to.size {
    cell(to, i) == if at <= i < at + count { cell(from, start + i - at) } else { cell(old to, i) }
  }

  if count == 0 { return }
  set(edit to, at, get(from, start))
  set(edit to, at + count - 1, get(from, start + count - 1))

  // That leaves whole bytes to write.
  next = start + at % 2
  edit whole = to[(at + 1) / 2..(at + count) / 2]
  if next % 2 == 0 {
    whole.copy_from(from[next / 2..][..whole.size])
  } else if not whole.is_empty() {
    source = from[next / 2..][..whole.size + 1]
    for i in 0..whole.size { whole[i] = of(right_of(source[i]), left_of(source[i + 1])) }
  }
}

const word_cells = 16

// A 1 in each cell of a word.
const ones: u64 = 0x1111_1111_1111_1111

// Fills from left up to right, and returns how many cells that changed. The run has to be a whole
// number of words.
pub inline fn fill(
  edit pairs: [Pair],
  left: Size,
  right: Size,
  material: Material,
  replacing: Material?,
) -> Size {
  require left < right <= 2 * pairs.size, pairs.size % 8 == 0
  claim every at in 0..2 * pairs.size {
    cell(pairs, at)
      == if left <= at < right {
        painted(cell(old pairs, at), material, replacing)
      } else {
        cell(old pairs, at)
      }
  }

  claim result > 0 or every at in 0..2 * pairs.size { cell(pairs, at) == cell(old pairs, at) }

  // It only looks at the words up to `right`. Callers add these counts up, and need some limit to
  // show that the sum can't overflow.
  claim result <= right.round_up(word_cells)

  (first, last) = (left / word_cells, (right - 1) / word_cells)
  var changed = 0, wanted = ones <<% (4 * (left % word_cells))
  for at in first..=last {
    invariant every i in 0..2 * pairs.size {
      cell(pairs, i)
        == if left <= i < min(right, word_cells * at) {
          painted(cell(old pairs, i), material, replacing)
        } else {
          cell(old pairs, i)
        }
    }

    invariant 0 <= changed <= word_cells * (at - first)
    invariant every k in 0..word_cells { cell_of(wanted, k) == Int(word_cells * at + k >= left) }

    proof cells_up_to(wanted, (right - 1) % word_cells)
    if at == last {
      wanted &= ones >> (4 * (word_cells - 1 - (right - 1) % word_cells))
    }

    changed += fill_word(edit pairs, at, wanted, material, replacing)
    wanted = ones
  }

  changed
}

// Paints the cells of one word for which wanted has a 1, and returns how many that changed.
inline fn fill_word(
  edit pairs: [Pair],
  at: Size,
  wanted: u64,
  material: Material,
  replacing: Material?,
) -> Int {
  require 8 * at + 8 <= pairs.size
  proved require every k in 0..word_cells { cell_of(wanted, k) <= 1 }
  claim 0 <= result <= word_cells
  claim every i in 0..2 * pairs.size {
    cell(pairs, i)
      == if i / word_cells == at and cell_of(wanted, i % word_cells) == 1 {
        painted(cell(old pairs, i), material, replacing)
      } else {
        cell(old pairs, i)
      }
  }

  claim result > 0 or every i in 0..2 * pairs.size { cell(pairs, i) == cell(old pairs, i) }

  proof word_holds_cells(pairs, at)
  word = pairs.load_le64(8 * at)
  change = change_of(word, wanted, material, replacing)
  pairs.store_le64(8 * at, word ^ change)
  proof word_holds_cells(pairs, at)
  proof word_is_painted(word, wanted, material, replacing)
  proof counts_any_change(word, change)

  not_zero(change).count_ones()
}

// The bits of a word to flip.
inline fn change_of(word: u64, wanted: u64, material: Material, replacing: Material?) -> u64 {
  chosen = if replacing is some(only) { wanted & ~not_zero(word ^ (ones * only)) } else { wanted }
  (word ^ (ones * material)) & (chosen *% 15)
}

// A 1 in each cell of a word that isn't 0.
inline fn not_zero(word: u64) -> u64 {
  folded = word | (word >> 2)
  (folded | (folded >> 1)) & ones
}

// The highest material among the first cells of a run.
pub simd fn highest(pairs: [Pair], count: Size) -> Material {
  require count <= 2 * pairs.size

  var found: Material = if count % 2 == 1 { get(pairs, count - 1) } else { 0 }
  for pair in pairs[..count / 2] { found = max(found, max(left_of(pair), right_of(pair))) }
  found
}
