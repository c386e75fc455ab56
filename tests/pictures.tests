// Small worlds of the classic set, written as text. A picture has `/` between its rows.

import ../classic
import ../sandfall { Material, Materials, World }

// Air, wall, stone, sand, water, oil, fire, smoke, steam and burning oil, in the order of their
// numbers. Then come snow and goo, for a set that adds them.
const letters = ".X#swofmtbng"

pub fn world_of(picture: Str) -> World { world_with(classic.materials(), picture) }

pub fn world_with(take materials: Materials, picture: Str) -> World {
  rows = picture.split('/').list()
  var cells = List<Material>()
  for row in rows {
    for letter in row.bytes {
      cells.push(u8(letters.find(letter) else panic("an unknown letter")))
    }
  }

  World.from_cells(materials, rows[0].size, rows.size, 1, cells)
}

pub fn picture_of(world: World) -> Text {
  letters_by_cell = world.cells().map(material => letters[material..material + 1])
  letters_by_cell.chunks(world.width()).map(row => row.join("")).join("/")
}
