// One step of the whole grid.

import parallel
import cpu/simd512
import ./chemistry { Chemistry }
import ./dice { Lane, StepDice, StripDice, strip_blocks }
import ./grid { Grid, margin, region_strips }
import ./materials { Materials }
import ./movement { Movement, Rolls }
import ./pairs { Pair }
import ./sleep { Region, Sleep, edge_lane }
import ./strip { Place, Strip }

// With fewer strips awake than this, handing them to other threads costs more than it saves.
const strips_worth_sharing = 256

// A game's materials, as the tables that a step reads.
pub type Physics { chemistry: Chemistry, movement: Movement }

pub fn Physics.new(materials: Materials) -> Physics {
  Physics { chemistry: Chemistry.new(materials), movement: Movement.new(materials) }
}

// What every band of a step has in common. `first` is the place of a band's top left strip.
data Pass { first: Place, dice: StepDice, edge_lane: Lane }

// In odd steps, the blocks are shifted up and to the left by one cell.
pub fn Physics.step(self, edit grid: Grid, edit sleep: Sleep, seed: u64, step: Size) {
  layout = grid.layout
  shift = step % 2
  first = Place { at: margin, row_size: layout.row_size(), is_shifted: shift == 1 }
  pass = Pass { first, dice: dice.for_step(seed, step), edge_lane: edge_lane(shift) }
  (bands, band_size, columns) = (layout.bands(), layout.band_size(), layout.columns())
  edit rows = grid.pairs[layout.row_at(-shift)..]
  sleep.visit_awake(shift, (edit awake) => {
    // Bands share no cells within a step, so the order in which they run can't matter.
    if awake.sum(region => region.restless.count_ones()) < strips_worth_sharing {
      for band in 0..bands {
        @step_band(pass, band, edit rows.chunk(band, band_size), edit awake.chunk(band, columns))
      }
    } else {
      parallel.each_index(bands, band => {
        @step_band(pass, band, edit rows.chunk(band, band_size), edit awake.chunk(band, columns))
      })
    }
  })
}

// Steps the awake strips of each region, and leaves awake those that were restless.
simd fn Physics.step_band(
  self,
  pass: Pass,
  band: Size,
  edit cells: [Pair],
  edit regions: [Region],
) {
  simd512.enable()
  first = pass.first
  for column, edit region in regions {
    var waiting = region.restless, found = Region {}
    while waiting != 0 {
      decreases waiting

      row = waiting.trailing_zeros()
      waiting &= waiting - 1
      offset = 2 * row * first.row_size + column * strip_blocks
      place = Place { ..first, at: first.at + offset }
      var strip = Strip.load(cells, place)
      restless = @step_strip(edit strip, pass.dice.for_strip(column, band * region_strips + row))
      if restless == 0 { continue }
      strip.store(edit cells, place)
      found.restless |= u16(1) << row
      found.restless_at_edge |= u16((restless >> pass.edge_lane) & 1) << row
    }

    region = found
  }
}

// Returns a bit for each block that was restless.
inline fn Physics.step_strip(self, edit strip: Strip, rolls: StripDice) -> u64 {
  can_react = @chemistry.react(edit strip, rolls)
  var can_move: u64 = 0
  for lane in 0..strip_blocks {
    block = strip.block(lane)
    can_move |= if @movement.can_move(block) { u64(1) << lane } else { 0 }
    move_rolls = Rolls {
      first: rolls.roll(:first_move, lane),
      second: rolls.roll(:second_move, lane),
      surge: rolls.roll(:surge, lane),
    }

    strip.set_block(lane, @movement.moved(block, move_rolls))
  }

  can_react | can_move
}
