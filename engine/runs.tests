test "bytes come back as they were" (runs: List<(u8, u8)>) {
  var bytes = List<u8>()
  for (byte, count) in runs { bytes.grow_by(count, byte % 3) }
  expect Runs.of(bytes).bytes() == bytes
}

test "a run takes one word, however long it is" {
  expect Runs.of(List.filled(8000, u8(0x22))).words.size == 1
}
