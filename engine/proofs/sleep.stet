// Why a restless block wakes every span that it overlaps.

part of sleep

spec fn restless_at(others: [Region], stride: Int, column: Int, band: Int, shift: Shift) -> u32 {
  restless_over(
    region_at(others, stride, column, band),
    region_at(others, stride, column + toward(shift), band),
  )
}

// A region's spans that are awake.
spec fn roused(
  own: Region,
  others: [Region],
  stride: Int,
  column: Int,
  band: Int,
  shift: Shift,
) -> u32 {
  opaque

  claim result <= 0xffff

  awake(
    own,
    shift,
    restless_at(others, stride, column, band, shift),
    restless_at(others, stride, column, band + toward(shift), shift),
  )
}
