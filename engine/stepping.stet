// One step of the whole grid.

import ./chemistry { Chemistry }
import ./dice { StepDice, StripDice, strip_blocks }
import ./grid { Grid, Layout, region_strips }
import ./materials { Material, Materials }
import ./movement { Movement }
import ./strip { Place, Strip }

// A game's materials, as the tables that a step reads.
pub type Physics { chemistry: Chemistry, movement: Movement }

pub fn Physics.new(materials: Materials) -> Physics {
  Physics { chemistry: Chemistry.new(materials), movement: Movement.new(materials) }
}

// Block (i, j) has its top left cell at (2i - shift, 2j - shift), where the shift is 0 in even
// steps and 1 in odd ones.
pub fn Physics.step(self, edit grid: Grid, seed: u64, step: Size) {
  layout = grid.layout
  shift = step % 2
  step_dice = dice.for_step(seed, step)
  first = Place {
    left: layout.column_at(-shift),
    right: layout.column_at(1 - shift),
    row_size: layout.row_size(),
  }

  edit rows = grid.cells[layout.row_at(-shift)..]
  for band in 0..layout.bands() {
    @step_band(edit rows.chunk(band, layout.band_size()), band, layout.columns(), first, step_dice)
  }
}

// `first` is the place of the band's top left strip.
simd fn Physics.step_band(
  self,
  edit cells: [Material],
  band: Size,
  columns: Size,
  first: Place,
  step_dice: StepDice,
) {
  for column in 0..columns {
    for row in 0..region_strips {
      offset = 2 * row * first.row_size + column * strip_blocks
      place = Place { ..first, left: first.left + offset, right: first.right + offset }
      var strip = Strip.load(cells, place)
      @step_strip(edit strip, step_dice.for_strip(column, band * region_strips + row))
      strip.store(edit cells, place)
    }
  }
}

inline fn Physics.step_strip(self, edit strip: Strip, rolls: StripDice) {
  if @chemistry.can_react(strip) { @chemistry.react(edit strip, rolls) }
  for lane in 0..strip_blocks {
    block = strip.block(lane)
    strip.set_block(
      lane,
      @movement.moved(block, rolls.roll(:first_move, lane), rolls.roll(:second_move, lane)),
    )
  }
}
