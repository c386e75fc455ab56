// Counts the cells of each material.
//
// A table turns each cell into a byte with one bit set. Those bytes are then added up a bit at a
// time, in binary, so that one vector instruction works on the counts of eight materials.

import masks
import parallel
import cpu/simd512
import ./materials { max_materials }
import ./pairs { Pair, mirrored }
import ./table { Table, high_bit, low_bit }

pub type Totals = [Int; max_materials]

const lanes = 64

// Pairs are counted this many at a time.
pub const batch_size = 16 * lanes

type Row = [u8; lanes]

// For each lane and each of eight materials, the five low bits of a count.
type Counters = [Row; 5]

// A piece is read twice, so it should fit in the nearest cache.
const piece_size = 32 * batch_size

pub fn count(pairs: [Pair]) -> Totals {
  require pairs.size % batch_size == 0

  parallel.fold(
    pairs.size.ceil_div(piece_size),
    32,
    [0; max_materials],
    (edit totals, at) => {
      piece = pairs.chunk_up_to(at, piece_size)
      for material, found in count_eight(piece, low_bit) { totals[material] += found }
      for material, found in count_eight(piece, high_bit) { totals[8 + material] += found }
    },
    (edit totals, take more) => {
      for material, found in more { totals[material] += found }
    },
  )
}

simd fn count_eight(pairs: [Pair], bits: Table) -> [Int; 8] {
  simd512.enable()
  var totals = [0; 8], counters: Counters = [[0; lanes]; 5]
  for at in 0..pairs.size / batch_size {
    batch = pairs.chunk(at, batch_size)

    // Each of these is what a bit of the counters carries to the next.
    var carries: [Row; 5] = [[0; lanes]; 5]
    for i in 0..16 {
      var left: Row = [0; lanes], right: Row = [0; lanes]
      for k in 0..lanes {
        pair = batch[i * lanes + k]
        (left[k], right[k]) = (bits.at(pair), bits.at(mirrored(pair)))
      }

      var carry = add(edit counters[0], left, right)
      for bit in 1..5 {
        if (i + 1) % (1 << bit) == 0 {
          carry = add(edit counters[bit], carries[bit], carry)
        } else if (i + 1) % (1 << (bit - 1)) == 0 {
          carries[bit] = carry
        }
      }

      if i == 15 { tally(edit totals, carry, 32) }
    }
  }

  for bit in 0..5 { tally(edit totals, counters[bit], 1 << bit) }
  totals
}

// Adds two rows of bits to a third, and returns the carries.
inline fn add(edit sum: Row, first: Row, second: Row) -> Row {
  var carry: Row = [0; lanes]
  for k in 0..lanes {
    carry[k] = (sum[k] & first[k]) | ((sum[k] ^ first[k]) & second[k])
    sum[k] ^= first[k] ^ second[k]
  }

  carry
}

inline fn tally(edit totals: [Int; 8], row: Row, weight: Int) {
  for material in 0..8 {
    bit = u8(1) << material
    totals[material] += weight * masks.bitmask_x64(k => (row[k] & bit) != 0).count_ones()
  }
}
