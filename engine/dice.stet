// Every random choice is a function of the seed, the step and the block's position. There's no
// generator whose state could depend on which blocks were visited, in what order or by which
// thread.
//
// Hashing for each block would cost more than moving it. So each strip of blocks gets one hash, and
// each die takes a run of bytes from a table of noise, which is a single vector load.
//
// Saved worlds and replays depend on every number here.

// A strip is this many blocks side by side.
pub const strip_blocks = 64

// The engine steps half of one at a time.
pub const span_blocks = strip_blocks / 2

pub type Lane = Int where 0 <= it < strip_blocks

// The dice that a block throws in one step. The multiplier picks the die's run of noise.
pub table Die        | multiplier: u64 {
  first_move         | 0x9e37_79b9_7f4a_7c15
  second_move        | 0xc2b2_ae3d_27d4_eb4f
  surge              | 0xe703_7ed1_a0b4_28db
  pairing            | 0x1656_67b1_9e37_79f9
  first_reaction     | 0x85eb_ca77_c2b2_ae63
  second_reaction    | 0x27d4_eb2f_1656_67c5
  top_left_decay     | 0xff51_afd7_ed55_8ccd
  top_right_decay    | 0xc4ce_b9fe_1a85_ec53
  bottom_left_decay  | 0xd6e8_feb8_6659_fd93
  bottom_right_decay | 0xa076_1d64_78bd_642f
}

const noise_bits = 12
const noise_size = 1 << noise_bits
pub const noise: [u8; noise_size + strip_blocks] = make_noise()

// Each byte appears equally often, so chances are exact. The start is repeated at the end, so that
// a run can begin anywhere.
fn make_noise() -> [u8; noise_size + strip_blocks] {
  var bytes = [u8(0); noise_size + strip_blocks]
  for i in 0..noise_size {
    bytes[i] = u8(i % 256)
    bytes.swap(i, Int(mix(u64(i)) % u64(i + 1)))
  }

  for i in 0..strip_blocks { bytes[noise_size + i] = bytes[i] }
  bytes
}

// SplitMix64's output function.
inline fn mix(n: u64) -> u64 {
  var z = n +% 0x9e37_79b9_7f4a_7c15
  z = (z ^ (z >> 30)) *% 0xbf58_476d_1ce4_e5b9
  z = (z ^ (z >> 27)) *% 0x94d0_49bb_1331_11eb
  z ^ (z >> 31)
}

pub type StepDice { key: u64 }
pub type StripDice { key: u64 }

pub fn for_step(seed: u64, step: Size) -> StepDice { StepDice { key: mix(mix(seed) ^ u64(step)) } }

// The column counts strips, and the row counts blocks.
pub inline fn StepDice.for_strip(self, column: Size, row: Size) -> StripDice {
  StripDice { key: mix(@key ^ (u64(row) <<% 32) ^ u64(column)) }
}

// This defines the rolls. The engine takes the same ones a span at a time, as below.
pub inline fn StripDice.roll(self, die: Die, lane: Lane) -> u8 {
  noise[Int((@key *% die.multiplier) >> (64 - noise_bits)) + lane]
}

// Where a span's run of noise starts.
pub type NoiseAt = u16 where it < noise_size + span_blocks

// The left or the right half of a strip's dice.
pub type SpanDice { pub readonly key: u64, first_lane: u16 where it <= span_blocks }

// The column counts spans.
pub inline fn SpanDice.of(key: u64, column: u32) -> SpanDice {
  SpanDice { key, first_lane: u16(column % 2) * span_blocks }
}

pub inline fn StepDice.for_span(self, column: u32, row: u32) -> SpanDice {
  SpanDice.of(mix(@key ^ (u64(row) <<% 32) ^ u64(column / 2)), column)
}

pub inline fn SpanDice.start(self, die: Die) -> NoiseAt {
  u16((@key *% die.multiplier) >> (64 - noise_bits)) + @first_lane
}
