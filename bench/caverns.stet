// A busy game, for timing and testing. games/caverns.txt is its engine, and this adds 16 rooms and
// 64 scripts, which bring it to a few thousand instructions.
import random
import ../assembler
import ../console { Cartridge }

const engine: Str = embed "../games/caverns.txt"

pub fn cartridge() -> Cartridge {
  var source: Text = engine, rng = random.new(7)
  add_scripts(edit source, edit rng, 0, 64)
  for room in 0..16 {
    source.add("page room{room}\nbytes {List.filled_by(160, _ => "{rng.below(8)} ").join("")}\n")
  }

  assembler.assemble(source) catch e { panic("the busy game doesn't assemble: {e}") }
}

// Adds a binary search on r7, with a script at each leaf.
fn add_scripts(edit source: Text, edit rng: random.Rng, first: Int, count: Int) {
  if count <= 1 {
    for rule in 0..8 { add_rule(edit source, edit rng, "script{first}_rule{rule}") }
    source.add("ret\n")
    return
  }

  middle = first + count / 2
  source.add("jge r7 {middle} from{middle}\n")

  // allow(may-not-terminate): the count is halved each time.
  add_scripts(edit source, edit rng, first, count / 2)
  source.add("from{middle}:\n")
  add_scripts(edit source, edit rng, middle, count / 2)
}

// A rule changes one variable by another, by the clock or by the room, and some have a condition.
fn add_rule(edit source: Text, edit rng: random.Rng, label: Str) {
  variable = "variables+{rng.below(32)}"
  source.add("load r0 {variable}\n")
  if rng.below(4) == 0 {
    source.add("jlt r0 {rng.below(64)} {label}\nadd r0 1\n{label}:\n")
  }

  source.add(match rng.below(3) {
    0 => "load r1 variables+{rng.below(32)}\nshr r1 1\n"
    1 => "set r1 ticks+{rng.below(256)}\nmask r1 {rng.below(256)}\n"
    else => "set r1 map\nrom r1 ticks+{rng.below(256)}\n"
  })

  source.add("{["add", "sub", "flip"][rng.below(3)]} r0 r1\nstore r0 {variable}\n")
}
