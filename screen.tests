// Tile 1 has each color once, in order. Tile 2 is all of color 9.
fn sample_tiles() -> Tiles {
  var tiles = blank_tiles
  tiles[1] = [0, 1, 2, 3, 4, 5, 6, 7, 8, 9, 10, 11, 12, 13, 14, 15]
  tiles[2] = [9; 16]
  tiles
}

fn drawn(bytes: [(Int, Int)]) -> Picture {
  var memory = [u8(0); 256]
  for (address, value) in bytes { memory[address] = u8(value) }
  draw(memory, sample_tiles())
}

fn Picture.lit_count(self) -> Int { @pixels.count(color => color != 0) }

test "the map is 16 tiles across and 10 down" {
  picture = drawn([(17, 1), (159, 2)])
  expect picture.at(5, 4) == 1 and picture.at(4, 5) == 4 and picture.at(7, 7) == 15
  expect picture.at(60, 36) == 9 and picture.at(63, 39) == 9
  expect picture.lit_count() == 15 + 16
}

test "a sprite covers the map and earlier sprites, except where its color is 0" {
  picture = drawn([(0, 2), (160, 2), (161, 20), (169, 1), (170, 21)])
  expect picture.at(21, 0) == 9 and picture.at(22, 0) == 1 and picture.at(24, 3) == 15
  expect drawn([(0, 2), (160, 1)]).pixels[..2] == [9, 1]
}

test "a sprite is cut off at each edge" {
  expect drawn([(160, 2), (161, 62), (162, 39)]).lit_count() == 2
  expect drawn([(160, 2), (161, 255), (162, 254)]).lit_count() == 6
  expect drawn([(160, 2), (161, 64)]).lit_count() == 0
}

test "a sprite whose tile is 0 is hidden" {
  var tiles = sample_tiles(), memory = [u8(0); 256]
  tiles[0] = [5; 16]
  memory[0] = 2
  expect draw(memory, tiles).at(0, 0) == 9
}
