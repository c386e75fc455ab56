// Shrinks bytes that have long runs in them, as the cells of most worlds do. It's only for memory,
// and no file has this form.
//
// There's a bit for each word of eight bytes, which is set if the word
// differs from the one before it. Only those words are kept, so noise grows by just one part in 64.

pub type Runs { size: Size, is_new: List<u64>, words: List<u64> }
  where is_new.size == size.ceil_div(8).ceil_div(64)

pub fn Runs.of(bytes: [u8]) -> Runs {
  count = bytes.size.ceil_div(8)
  var is_new = List.filled(count.ceil_div(64), u64(0)), words = List<u64>(), last: u64 = 0
  for at in 0..count {
    word = bytes[8 * at..].load_le64_padded()
    if word == last { continue }
    is_new[at / 64] |= u64(1) << (at % 64)
    words.push(word)
    last = word
  }

  words.shrink_to_fit()
  Runs { size: bytes.size, is_new, words }
}

pub fn Runs.bytes(self) -> List<u8> {
  count = @size.ceil_div(8)
  var bytes = List<u8>(), word: u64 = 0, used = 0
  bytes.reserve_exact(8 * count)
  for at in 0..count {
    if (@is_new[at / 64] >> (at % 64)) & 1 == 1 {
      word = @words[used]
      used += 1
    }

    bytes.put_le64(word)
  }

  bytes.truncate(@size)
  bytes
}
