// How the console turns memory into a picture.
//
// The first 160 bytes of memory are a map of tiles, 16 across and 10 down. Four sprites follow,
// each of which is three bytes: a tile, and the x and y of its top left pixel.

pub module

import ./proofs/pixels { map_color, overlaid, place_over, shows }

pub const tile_size = 4
pub const columns = 16
pub const rows = 10
pub const width = columns * tile_size
pub const height = rows * tile_size

internal const first_sprite = columns * rows
internal const sprite_count = 4

// A place in `palette`. In a sprite, color 0 is transparent.
pub type Color = u8 where it < 16

// Red, green and blue, as 0xRRGGBB.
pub const palette: [u32; 16] = [
  0x10101c, 0x2a2438, 0x4a3f52, 0x6b4a32, 0xa0764a, 0x8c8ca0, 0xc8c8d4, 0xffffff,
  0xe0453a, 0xf08c28, 0xffdc50, 0x2e8b4e, 0x6ee07a, 0x2f5fc0, 0x58d8f0, 0xe878c8,
]

// Tiles and pictures both hold their pixels row by row, from the top left.
pub type Tile = [Color; tile_size * tile_size]
pub type Tiles = [Tile; 256]
pub data Picture { pixels: [Color; width * height] }

pub const blank_tiles: Tiles = [[0; tile_size * tile_size]; 256]

pub fn Picture.at(self, x: Int, y: Int) -> Color {
  require 0 <= x < width, 0 <= y < height

  @pixels[y * width + x]
}

pub fn draw(memory: [u8; 256], tiles: Tiles) -> Picture {
  claim shows(result, memory, tiles, sprite_count)
  claim never panics
  claim terminates

  var picture = Picture { pixels: [0; width * height] }
  for y in 0..height {
    // The rows above this one show the map.
    invariant every at in 0..y * width { picture.pixels[at] == map_color(memory, tiles, at) }

    for column in 0..columns {
      tile = tiles[memory[y / tile_size * columns + column]]
      for x in 0..tile_size {
        picture.pixels[y * width + column * tile_size + x] = tile[y % tile_size * tile_size + x]
      }
    }
  }

  for sprite in 0..sprite_count {
    invariant shows(picture, memory, tiles, sprite)

    at = first_sprite + 3 * sprite
    if memory[at] != 0 {
      picture.draw_sprite(tiles[memory[at]], memory[at + 1], memory[at + 2])
    }
  }

  picture
}

// Positions wrap at 256, so that a sprite can be partly past the left or the top.
internal fn Picture.draw_sprite(edit self, tile: Tile, left: u8, top: u8) {
  claim pixels.is_overlaid(old self, self, tile, left, top)

  for at, color in tile {
    invariant every pixel in 0..width * height {
      under = (old @pixels)[pixel]
      is_drawn = place_over(left, top, pixel) is some(place) and place < at
      @pixels[pixel] == if is_drawn { overlaid(under, tile, left, top, pixel) } else { under }
    }

    x = Int(left +% u8(at % tile_size))
    y = Int(top +% u8(at / tile_size))

    if color != 0 and x < width and y < height { @pixels[y * width + x] = color }
  }
}
