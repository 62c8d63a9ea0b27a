// The sample game: steer a cart through three mines, and gather their gems before the lamp goes
// out.

pub module

import ./assembler
import ./console { Cartridge }

const source: Str = embed "games/minecart.txt"

// It's assembled as the package is built, so a mistake in it stops the build.
const game: Cartridge = assembler.assemble(source)

pub fn cartridge() -> Cartridge {
  claim never panics

  game
}
