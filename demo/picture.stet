// Draws a world as a BMP file.

import ../sandfall { Material, World, air }

// Each material has a light and a dark color, which are speckled to give it some grain.
table colors(name: Str) -> (u32, u32) {
  "air"         => (0x141a2a, 0x141a2a)
  "stone"       => (0x55525a, 0x46444c)
  "sand"        => (0xe6c27a, 0xc9a258)
  "water"       => (0x2f7fe0, 0x2a73d2)
  "oil"         => (0x3d2a4a, 0x352340)
  "fire"        => (0xffd23c, 0xf2541b)
  "smoke"       => (0x5c6070, 0x3a3f50)
  "steam"       => (0xc3d3e3, 0x8fa3bb)
  "burning oil" => (0xff8a1e, 0xc23a12)
  "wood"        => (0x8a5a2c, 0x6d4420)
  "ember"       => (0xe2481a, 0x7d1d0e)
  "lava"        => (0xff7a1a, 0xe8420c)
  else          => (0xff00ff, 0xff00ff)
}

const header_size = 54

pub fn bmp(world: World) -> List<u8> {
  palette = world.materials.definitions.map(definition => colors(definition.name))
  var file = header(world.width(), world.height())
  var row = List<Material>.filled(world.width(), air)

  // A BMP starts with its bottom row.
  for y in reverse 0..world.height() {
    world.read_row(0, y, edit row)
    for x, material in row {
      (light, dark) = palette[material]
      file.put_le32(if is_speckled(x, y) { dark } else { light })
    }
  }

  file
}

fn is_speckled(x: Size, y: Size) -> Bool {
  hash = (u32.wrap(x) *% 0x9e37_79b1) ^ (u32.wrap(y) *% 0x85eb_ca77)
  ((hash ^ (hash >> 15)) *% 0xc2b2_ae3d) >> 31 == 1
}

fn header(width: Size, height: Size) -> List<u8> {
  var file = copy "BM".bytes
  for n in [header_size + 4 * width * height, 0, header_size, 40, width, height] {
    file.put_le32(u32(n))
  }

  file.put_le16(1)   // One plane,
  file.put_le16(32)  // of 32 bits a pixel.
  file.grow_to(header_size, 0)
  file
}
