// Keeps a picture, and redraws only the parts of it that change.

import masks
import ./proofs/pixels { cell_of, is_under, map_color, pixel_count, place_over, shows }
import ./screen {
  Picture, Tile, Tiles, columns, first_sprite, rows, sprite_count, tile_size, width,
}

const cell_count = columns * rows
type Cell = Int where 0 <= it < cell_count

// The map and the sprites, rounded up to whole vectors.
const shown_size = 192

pub type Canvas { shown: [u8; 256], pub readonly picture: Picture }

// Each call has to be given the same tiles.
pub spec fn Canvas.is_drawn_with(self, tiles: Tiles) -> Bool {
  shows(@picture, @shown, tiles, sprite_count)
}

pub fn Canvas.new(memory: [u8; 256], tiles: Tiles) -> Canvas {
  claim result.is_drawn_with(tiles) and result.picture == screen.draw(memory, tiles)

  Canvas { shown: memory, picture: screen.draw(memory, tiles) }
}

pub simd fn Canvas.show(edit self, memory: [u8; 256], tiles: Tiles) {
  proved require @is_drawn_with(tiles)

  claim @is_drawn_with(tiles) and @picture == screen.draw(memory, tiles)

  if @is_showing(memory) { return }

  redraw(edit @picture, @shown, memory, tiles)
  @shown = memory
}

// Draws other memory, and leaves the canvas as it is.
pub simd fn Canvas.picture_of(self, memory: [u8; 256], tiles: Tiles) -> Picture {
  proved require @is_drawn_with(tiles)

  claim result == screen.draw(memory, tiles)

  var picture = @picture
  if not @is_showing(memory) { redraw(edit picture, @shown, memory, tiles) }

  picture
}

inline fn Canvas.is_showing(self, memory: [u8; 256]) -> Bool {
  claim if result {
    every at in 0..shown_size { @shown[at] == memory[at] }
  }

  var difference: u8 = 0
  for at in 0..shown_size { difference |= @shown[at] ^ memory[at] }

  difference == 0
}

simd fn redraw(edit picture: Picture, before: [u8; 256], memory: [u8; 256], tiles: Tiles) {
  proved require shows(picture, before, tiles, sprite_count)

  claim shows(picture, memory, tiles, sprite_count)

  draw_changed_cells(edit picture, before, memory, tiles)
  for sprite in 0..sprite_count {
    invariant every pixel in 0..pixel_count {
      picture.pixels[pixel] == map_color(memory, tiles, pixel)
        or (picture.pixels[pixel] == (old picture).pixels[pixel]
          and before[cell_of(pixel)] == memory[cell_of(pixel)]
          and every done in 0..sprite { not is_under(before, done, pixel) })
    }

    at = first_sprite + 3 * sprite
    if before[at] != 0 {
      erase_sprite(edit picture, before[at + 1], before[at + 2], memory, tiles)
    }
  }

  for sprite in 0..sprite_count {
    invariant shows(picture, memory, tiles, sprite)

    at = first_sprite + 3 * sprite
    if memory[at] != 0 {
      draw_sprite(edit picture, tiles[memory[at]], memory[at + 1], memory[at + 2])
    }
  }
}

// The pixel now shows the map, or else it needn't, and is as it was.
spec fn is_redrawn(
  before: Picture,
  after: Picture,
  memory: [u8; 256],
  tiles: Tiles,
  pixel: Int,
  has_to_be: Bool,
) -> Bool {
  require 0 <= pixel < pixel_count

  after.pixels[pixel] == map_color(memory, tiles, pixel)
    or (not has_to_be and after.pixels[pixel] == before.pixels[pixel])
}

inline fn draw_changed_cells(
  edit picture: Picture,
  before: [u8; 256],
  memory: [u8; 256],
  tiles: Tiles,
) {
  claim every pixel in 0..pixel_count {
    is_redrawn(
      old picture,
      picture,
      memory,
      tiles,
      pixel,
      before[cell_of(pixel)] != memory[cell_of(pixel)],
    )
  }

  for part in 0..cell_count / 32 {
    invariant every pixel in 0..pixel_count {
      cell = cell_of(pixel)
      is_redrawn(
        old picture,
        picture,
        memory,
        tiles,
        pixel,
        cell < 32 * part and before[cell] != memory[cell],
      )
    }

    var changed = u64(masks.bitmask_x32(k => before[32 * part + k] != memory[32 * part + k]))
    while changed != 0 {
      invariant changed < 1 << 32
      invariant every pixel in 0..pixel_count {
        cell = cell_of(pixel)
        is_done = cell < 32 * part + 32 and not has_bit(changed, cell - 32 * part)
        is_redrawn(
          old picture,
          picture,
          memory,
          tiles,
          pixel,
          is_done and before[cell] != memory[cell],
        )
      }

      decreases changed

      draw_cell(edit picture, 32 * part + changed.trailing_zeros(), memory, tiles)
      changed = masks.clear_first_set_bit(changed)
    }
  }
}

// Each of a sprite's pixels is in the same cell as one of its corners.
inline fn erase_sprite(edit picture: Picture, left: u8, top: u8, memory: [u8; 256], tiles: Tiles) {
  claim every pixel in 0..pixel_count {
    is_redrawn(old picture, picture, memory, tiles, pixel, place_over(left, top, pixel) is not none)
  }

  (right, bottom) = (left +% 3, top +% 3)
  draw_cell_at(edit picture, left, top, memory, tiles)
  draw_cell_at(edit picture, right, top, memory, tiles)
  draw_cell_at(edit picture, left, bottom, memory, tiles)
  draw_cell_at(edit picture, right, bottom, memory, tiles)
}

spec fn is_by(a: Int, b: Int) -> Bool { a / tile_size == b / tile_size }

inline fn draw_cell_at(edit picture: Picture, x: u8, y: u8, memory: [u8; 256], tiles: Tiles) {
  claim every pixel in 0..pixel_count {
    is_redrawn(
      old picture,
      picture,
      memory,
      tiles,
      pixel,
      is_by(x, pixel % width) and is_by(y, pixel / width),
    )
  }

  if x < width and y < screen.height {
    draw_cell(edit picture, Int(y) / tile_size * columns + Int(x) / tile_size, memory, tiles)
  }
}

inline fn draw_cell(edit picture: Picture, cell: Cell, memory: [u8; 256], tiles: Tiles) {
  claim every pixel in 0..pixel_count {
    is_redrawn(old picture, picture, memory, tiles, pixel, cell_of(pixel) == cell)
  }

  tile = tiles[memory[cell]]
  corner = cell / columns * tile_size * width + cell % columns * tile_size
  for y in 0..tile_size {
    invariant every pixel in 0..pixel_count {
      is_done = cell_of(pixel) == cell and pixel / width % tile_size < y
      is_redrawn(old picture, picture, memory, tiles, pixel, is_done)
    }

    at = corner + y * width

    picture.pixels[at..at + tile_size].copy_from(tile[y * tile_size..(y + 1) * tile_size])
  }
}

inline fn draw_sprite(edit picture: Picture, tile: Tile, left: u8, top: u8) {
  claim pixels.is_overlaid(old picture, picture, tile, left, top)

  if left > width - tile_size or top > screen.height - tile_size {
    picture.draw_sprite(tile, left, top)
    return
  }

  corner = Int(top) * width + left
  var under: Tile = [0; tile_size * tile_size]
  for y in 0..tile_size {
    invariant every at in 0..y * tile_size {
      under[at] == picture.pixels[corner + at / tile_size * width + at % tile_size]
    }

    under[y * tile_size..(y + 1) * tile_size].copy_from(
      picture.pixels[corner + y * width..corner + y * width + tile_size]
    )
  }

  for at in 0..tile_size * tile_size {
    under[at] = if tile[at] != 0 { tile[at] } else { under[at] }
  }

  for y in 0..tile_size {
    invariant every pixel in 0..pixel_count {
      picture.pixels[pixel]
        == if place_over(left, top, pixel) is some(place) and place < y * tile_size {
          under[place]
        } else {
          (old picture).pixels[pixel]
        }
    }

    picture.pixels[corner + y * width..corner + y * width + tile_size].copy_from(
      under[y * tile_size..(y + 1) * tile_size]
    )
  }
}
