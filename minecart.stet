// The sample game: steer a cart through three mines, and gather their gems before the lamp goes
// out.

pub module

import ./assembler
import ./console { Cartridge }

const source: Str = embed "games/minecart.txt"

// It's assembled as the package is built, so a mistake in it stops the build.
const game: Cartridge = assembled()

fn assembled() -> Cartridge {
  assembler.assemble(source) catch e { panic("the sample game doesn't assemble: {e}") }
}

pub fn cartridge() -> Cartridge {
  claim never panics

  game
}
