// What each pixel of a picture is. A pixel is named by its place in `Picture.pixels`.

import ../screen {
  Color, Picture, Tile, Tiles, columns, first_sprite, height, sprite_count, tile_size, width,
}

pub const pixel_count = width * height

pub spec fn cell_of(pixel: Int) -> Int {
  pixel / width / tile_size * columns + pixel % width / tile_size
}

pub spec fn map_color(memory: [u8; 256], tiles: Tiles, pixel: Int) -> Color {
  require 0 <= pixel < pixel_count

  tiles[memory[cell_of(pixel)]][pixel / width % tile_size * tile_size + pixel % tile_size]
}

// The place in a sprite's tile that's over a pixel, if any is.
pub spec fn place_over(left: u8, top: u8, pixel: Int) -> Int? {
  require 0 <= pixel < pixel_count

  (across, down) = ((pixel % width + 256 - left) % 256, (pixel / width + 256 - top) % 256)
  if across < tile_size and down < tile_size { down * tile_size + across } else { none }
}

pub spec fn overlaid(under: Color, tile: Tile, left: u8, top: u8, pixel: Int) -> Color {
  require 0 <= pixel < pixel_count

  if place_over(left, top, pixel) is some(place) and tile[place] != 0 { tile[place] } else { under }
}

// The color once the map and the first `count` sprites have been drawn.
pub spec fn color_of(memory: [u8; 256], tiles: Tiles, count: Int, pixel: Int) -> Color {
  require 0 <= pixel < pixel_count, count <= sprite_count

  if count <= 0 { return map_color(memory, tiles, pixel) }
  (under, at) = (color_of(memory, tiles, count - 1, pixel), first_sprite + 3 * (count - 1))
  if memory[at] == 0 {
    under
  } else {
    overlaid(under, tiles[memory[at]], memory[at + 1], memory[at + 2], pixel)
  }
}

pub spec fn shows(picture: Picture, memory: [u8; 256], tiles: Tiles, count: Int) -> Bool {
  count <= sprite_count and every pixel in 0..pixel_count {
    picture.pixels[pixel] == color_of(memory, tiles, count, pixel)
  }
}

pub spec fn is_overlaid(before: Picture, after: Picture, tile: Tile, left: u8, top: u8) -> Bool {
  every pixel in 0..pixel_count {
    after.pixels[pixel] == overlaid(before.pixels[pixel], tile, left, top, pixel)
  }
}

// Whether a sprite, transparent or not, is over a pixel.
pub spec fn is_under(memory: [u8; 256], sprite: Int, pixel: Int) -> Bool {
  require 0 <= pixel < pixel_count, 0 <= sprite < sprite_count

  at = first_sprite + 3 * sprite
  memory[at] != 0 and place_over(memory[at + 1], memory[at + 2], pixel) is not none
}

pub proof fn uncovered_shows_the_map(memory: [u8; 256], tiles: Tiles, count: Int, pixel: Int) {
  require 0 <= pixel < pixel_count, 0 <= count <= sprite_count
  require every sprite in 0..count { not is_under(memory, sprite, pixel) }

  claim color_of(memory, tiles, count, pixel) == map_color(memory, tiles, pixel)

  if count > 0 { uncovered_shows_the_map(memory, tiles, count - 1, pixel) }
}

pub proof fn only_the_front_shows(
  a: [u8; 256],
  b: [u8; 256],
  tiles: Tiles,
  count: Int,
  pixel: Int,
) {
  require 0 <= pixel < pixel_count, count <= sprite_count
  require every at in 0..first_sprite + 3 * sprite_count { a[at] == b[at] }

  claim color_of(a, tiles, count, pixel) == color_of(b, tiles, count, pixel)

  if count > 0 { only_the_front_shows(a, b, tiles, count - 1, pixel) }
}
