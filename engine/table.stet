// The sixteen-entry tables. In vector code, one shuffle looks up a whole row of cells.

import ./materials { max_materials }

pub type Entries = [u8; max_materials]

// AVX-512's shuffle reads six bits of each index. With four copies of the entries, there's no need
// to clear the two extra bits first.
pub type Table { repeated: [u8; 64], pub readonly entries: Entries }
  where every i in 0..64 { repeated[i] == entries[i % max_materials] }

pub fn Table.of(entries: Entries) -> Table {
  var repeated = [u8(0); 64]
  for i in 0..64 { repeated[i] = entries[i % max_materials] }
  Table { repeated, entries }
}

// The entry for the material in the low half of a byte.
pub inline fn Table.at(self, cell: u8) -> u8 {
  claim result == @entries[cell % 16]
  claim never panics
  claim terminates

  if has_avx512() { @repeated[cell & 63] } else { @entries[cell & 15] }
}

// A set of materials takes two bytes. These have each material's bit in one of them.
pub const low_bit = Table.of([1, 2, 4, 8, 16, 32, 64, 128, 0, 0, 0, 0, 0, 0, 0, 0])
pub const high_bit = Table.of([0, 0, 0, 0, 0, 0, 0, 0, 1, 2, 4, 8, 16, 32, 64, 128])
