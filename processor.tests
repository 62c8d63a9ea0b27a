import random
import ./assembler
import ./console { Cartridge }
import ./helpers { wild_cartridge }
import ./minecart

fn compare_with_console(cartridge: Cartridge, frames: Int, seed: u64) {
  steps = program.translate(cartridge)
  var processor = Processor {}, machine = Machine {}, rng = random.new(seed)
  for _ in 0..frames {
    pad = u8(rng.below(2) * rng.below(256))
    processor.run_frame(steps, cartridge.pages, pad)
    output = machine.run_frame(cartridge, pad)
    expect processor.output() == output and processor.machine == machine
  }
}

test "the processor does what the bare console does, on any program" (seed: u64) {
  compare_with_console(wild_cartridge(seed), 8, seed)
}

test "the processor plays the sample game as the bare console does" {
  compare_with_console(minecart.cartridge(), 2000, 1)
}

test "any instructions that are joined do what they do apart" {
  change = each("set", "add", "sub", "mask", "merge", "flip", "shl", "shr", "load", "rom")
  last = each("store", "jeq", "jne", "jlt", "jge")
  label = if last == "store" { "" } else { "end" }
  for start in ["1", "r0", "r0+1"] {
    for operand in ["0", "1", "255", "r0", "r1+1"] {
      source = """
        page a
        bytes 1 0 255
        page b
        bytes 0 255 1
        pad r0
        mask r0 3
        set r1 {start}
        {change} r1 {operand}
        {last} r1 {operand} {label}
        store r1 9
        tone 60
        end:
        """
      compare_with_console(assembler.assemble(source), 8, 1)
    }
  }
}

test "a frame's time can run out at any instruction of a step" {
  ending =
    each("set r1 r0\nadd r1 1\nstore r1 0", "set r1 7\nrom r1 0\nstore r1 0", "add r1 1\njump end")
  source = "{"add r0 1\n".repeat(each(2044..2049))}{ending}\nend:"
  compare_with_console(assembler.assemble(source), 1, 1)
}
