// How the sixteen cells of a word are painted at once.

part of pairs

spec fn cell_of(word: u64, k: Int) -> u64 {
  opaque

  if 0 <= k < word_cells { (word >> (4 * k)) & 15 } else { 0 }
}

proof fn cells_up_to(word: u64, last: Int) {
  require 0 <= last < word_cells
  claim every k in 0..16 {
    cell_of(word & (ones >> (4 * (word_cells - 1 - last))), k)
      == if k <= last { cell_of(word, k) & 1 } else { 0 }
  } by bits
}

proof fn word_holds_cells(pairs: [Pair], at: Int) {
  require 0 <= at, 8 * at + 8 <= pairs.size
  claim every i in 16 * at..16 * at + 16 {
    cell(pairs, i) == cell_of(pairs.load_le64(8 * at), i % 16)
  }
}

proof fn word_is_painted(word: u64, wanted: u64, material: Material, replacing: Material?) {
  require every k in 0..word_cells { cell_of(wanted, k) <= 1 }
  claim every k in 0..word_cells {
    cell_of(word ^ change_of(word, wanted, material, replacing), k)
      == if cell_of(wanted, k) == 1
          and (replacing is none or cell_of(word, k) == (replacing else 0)) {
            u64(material)
          } else {
            cell_of(word, k)
          }
  }

  prove wanted & ~ones == 0 by bits
}

proof fn counts_any_change(word: u64, change: u64) {
  claim not_zero(change).count_ones() > 0 or word ^ change == word by bits
}
