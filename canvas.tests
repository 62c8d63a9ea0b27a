import random

test "a canvas shows what a fresh drawing does, whatever changes" (seed: u64) {
  var rng = random.new(seed), tiles = screen.blank_tiles, memory = [u8(0); 256]
  for number in 0..4 {
    for edit color in tiles[number] { color = u8(rng.below(2) * rng.below(16)) }
  }

  var canvas = Canvas.new(memory, tiles)
  for _ in 0..40 {
    for _ in 0..[0, 1, 3, 100][rng.below(4)] {
      sprite = first_sprite + 3 * rng.below(sprite_count)
      match rng.below(5) {
        0 => memory[rng.below(256)] = u8(rng.below(4))
        1 => memory[sprite] = u8(rng.below(4))
        // Sprites overlap in the top left corner, and cross each edge.
        2 => memory[sprite + 1 + rng.below(2)] = u8.wrap(rng.below(12) - 5)
        3 => memory[sprite + 1] = u8(rng.below(width + 2))
        else => memory[sprite + 2] = u8(rng.below(screen.height + 2))
      }
    }

    expected = screen.draw(memory, tiles)
    expect canvas.picture_of(memory, tiles) == expected
    canvas.show(memory, tiles)
    expect canvas.picture == expected
  }
}
