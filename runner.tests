import random
import ./assembler
import ./bench/caverns
import ./helpers { looping_cartridge, wild_cartridge }
import ./minecart

fn compare_with_console(cartridge: Cartridge, frames: Int, seed: u64) {
  var runner = Runner.new(cartridge)
  var processor = Processor {}
  var machine = Machine {}
  var rng = random.new(seed)
  for _ in 0..frames {
    pad = u8(rng.below(2) * rng.below(256))
    runner.run_frame(edit processor, cartridge, pad)
    output = machine.run_frame(cartridge, pad)
    expect processor.output() == output and processor.machine == machine
  }
}

test "the processor does what the bare console does, on any program" (seed: u64) {
  compare_with_console(wild_cartridge(seed), 8, seed)
  compare_with_console(looping_cartridge(seed), 40, seed)
}

test "the processor plays both games as the bare console does" {
  compare_with_console(minecart.cartridge(), 2000, 1)
  compare_with_console(caverns.cartridge(), 600, 1)
}

test "any instructions that are joined do what they do apart" {
  change = each("set", "add", "sub", "mask", "merge", "flip", "shl", "shr", "load", "rom")
  last = each("store", "jeq", "jne", "jlt", "jge")
  label = if last == "store" { "" } else { "end" }
  for start in ["1", "r0", "r0+1"] {
    for operand in ["0", "1", "255", "r0", "r1+1"] {
      source = """
        page a
        bytes 1 0 255
        page b
        bytes 0 255 1
        pad r0
        mask r0 3
        set r1 {start}
        {change} r1 {operand}
        {last} r1 {operand} {label}
        store r1 9
        tone 60
        end:
        """
      compare_with_console(assembler.assemble(source), 8, 1)
    }
  }
}

test "a frame's time can run out at any instruction of a step" {
  ending =
    each("set r1 r0\nadd r1 1\nstore r1 0", "set r1 7\nrom r1 0\nstore r1 0", "add r1 1\njump end")
  source = "{"add r0 1\n".repeat(each(2044..2049))}{ending}\nend:"
  compare_with_console(assembler.assemble(source), 1, 1)
}

// Adds up sixteen bytes from the address in r2, and stores the sum after them.
const summing = """
  sum:
  set r3 r2+16
  again:
  load r4 r2
  add r5 r4
  add r2 1
  jne r2 r3 again
  store r5 r3
  ret
  """

test "a loop that has run before is skipped" {
  cartridge = assembler.assemble(summing)
  var runner = Runner.new(cartridge), processor = Processor {}
  runner.run_frame(edit processor, cartridge, 0)
  runner.shared.trace = Trace {}
  runner.run_frame(edit processor, cartridge, 0)
  expect runner.memos.size == 1 and runner.shared.trace == Trace {}
}

test "a group of lanes skips it too" {
  cartridge = assembler.assemble(summing)
  var runner = Runner.new(cartridge), processor = Processor {}
  for _ in 0..2 {
    runner.shared.trace = Trace {}
    processor.start_frame()
    while not processor.has_ended { _ = runner.run_group(edit processor, [], last_place) }
  }

  expect runner.memos.size == 1 and runner.shared.trace == Trace {}
}

test "a loop is run again if anything that it depends on has changed" {
  start = each(
    "store r0 5",
    "set r2 r0",
    "set r5 r0",
    "jeq r0 0 sum\nwait:\nadd r1 1\n{"add r6 1\n".repeat(6)}jlt r1 250 wait",
  )

  compare_with_console(
    assembler.assemble("store r0 5\nstore r0 15\npad r0\n{start}\n{summing}"),
    20,
    1,
  )
}

test "a loop that calls is run again at another depth" {
  source = """
    pad r0
    jeq r0 0 start
    deeper:
    add r1 1
    jge r1 17 start
    call deeper
    start:
    call leaf
    add r2 1
    jlt r2 20 start
    store r2 0
    leaf:
    ret
    """
  compare_with_console(assembler.assemble(source), 20, 1)
}

test "the generated loops are often remembered" {
  var count = 0
  for seed in 0..100 {
    cartridge = looping_cartridge(u64(seed))
    var runner = Runner.new(cartridge), processor = Processor {}
    runner.run_frame(edit processor, cartridge, 0)
    count += Int(not runner.memos.is_empty())
  }

  expect count > 30
}

test "the largest programs run, with room for a step to enter their loops and without" {
  filler = "tone 1\n".repeat(console.max_code_size - 9 - each(0, 1, 2))
  loops = "one:\nadd r0 1\njlt r0 99 one\ntwo:\nadd r1 1\njlt r1 99 two\nstore r0 0\nstore r1 1"
  source = "jump start\n{filler}start:\n{loops}\njump end\nret\nend:"
  compare_with_console(assembler.assemble(source), 2, 1)
}
