// The sample game: steer a cart through three mines, and gather their gems before the lamp goes
// out.

pub module

import ./assembler
import ./console { Cartridge }

const source: Str = embed "games/minecart.txt"

pub fn cartridge() -> Cartridge {
  assembler.assemble(source) catch e { panic("the sample game doesn't assemble: {e}") }
}
