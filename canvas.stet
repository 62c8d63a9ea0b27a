// Keeps a picture, and redraws only the parts of it that change.

import masks
import ./screen {
  Picture, Tile, Tiles, columns, first_sprite, rows, sprite_count, tile_size, width,
}

const cell_count = columns * rows
type Cell = Int where 0 <= it < cell_count

// The map and the sprites, rounded up to whole vectors.
const shown_size = 192

pub type Canvas { shown: [u8; 256], pub readonly picture: Picture }

// Each call has to be given the same tiles.
pub spec fn Canvas.is_drawn_with(self, tiles: Tiles) -> Bool {
  @picture == screen.draw(@shown, tiles)
}

pub fn Canvas.new(memory: [u8; 256], tiles: Tiles) -> Canvas {
  Canvas { shown: memory, picture: screen.draw(memory, tiles) }
}

pub simd fn Canvas.show(edit self, memory: [u8; 256], tiles: Tiles) {
  if @is_showing(memory) { return }
  redraw(edit @picture, @shown, memory, tiles)
  @shown = memory
}

// Draws other memory, and leaves the canvas as it is.
pub simd fn Canvas.picture_of(self, memory: [u8; 256], tiles: Tiles) -> Picture {
  var picture = @picture
  if not @is_showing(memory) { redraw(edit picture, @shown, memory, tiles) }
  picture
}

inline fn Canvas.is_showing(self, memory: [u8; 256]) -> Bool {
  var difference: u8 = 0
  for at in 0..shown_size { difference |= @shown[at] ^ memory[at] }
  difference == 0
}

simd fn redraw(edit picture: Picture, before: [u8; 256], memory: [u8; 256], tiles: Tiles) {
  for part in 0..cell_count / 32 {
    var changed = u64(masks.bitmask_x32(k => before[32 * part + k] != memory[32 * part + k]))
    while changed != 0 {
      draw_cell(edit picture, 32 * part + changed.trailing_zeros(), memory, tiles)
      changed = masks.clear_first_set_bit(changed)
    }
  }

  // Each of a sprite's pixels is in the same cell as one of its corners.
  for sprite in 0..sprite_count {
    at = first_sprite + 3 * sprite
    if before[at] == 0 { continue }
    for y in [before[at + 2], before[at + 2] +% 3] {
      for x in [before[at + 1], before[at + 1] +% 3] {
        if x < width and y < screen.height {
          draw_cell(edit picture, Int(y) / tile_size * columns + Int(x) / tile_size, memory, tiles)
        }
      }
    }
  }

  for sprite in 0..sprite_count {
    at = first_sprite + 3 * sprite
    if memory[at] != 0 {
      draw_sprite(edit picture, tiles[memory[at]], memory[at + 1], memory[at + 2])
    }
  }
}

inline fn draw_cell(edit picture: Picture, cell: Cell, memory: [u8; 256], tiles: Tiles) {
  tile = tiles[memory[cell]]
  corner = cell / columns * tile_size * width + cell % columns * tile_size
  for y in 0..tile_size {
    at = corner + y * width
    picture.pixels[at..at + tile_size].copy_from(tile[y * tile_size..(y + 1) * tile_size])
  }
}

inline fn draw_sprite(edit picture: Picture, tile: Tile, left: u8, top: u8) {
  if left > width - tile_size or top > screen.height - tile_size {
    picture.draw_sprite(tile, left, top)
    return
  }

  corner = Int(top) * width + left
  var under: Tile = [0; tile_size * tile_size]
  for y in 0..tile_size {
    under[y * tile_size..(y + 1) * tile_size].copy_from(
      picture.pixels[corner + y * width..corner + y * width + tile_size]
    )
  }

  for at in 0..tile_size * tile_size {
    under[at] = if tile[at] != 0 { tile[at] } else { under[at] }
  }

  for y in 0..tile_size {
    picture.pixels[corner + y * width..corner + y * width + tile_size].copy_from(
      under[y * tile_size..(y + 1) * tile_size]
    )
  }
}
