import random
import ./assembler
import ./console { Cartridge, Instruction, Machine, Operand, Operation }

// Makes a program that works on only a few bytes and registers, and often masks them. Its buttons
// then have effects that overlap, last a while and wear off.
pub fn random_cartridge(seed: u64) -> Cartridge {
  var rng = random.new(seed), code = List<Instruction>()
  code.push(Instruction { operation: :pad })
  for _ in 0..rng.below(8) + 1 {
    register = u8(rng.below(2))
    address = Operand { offset: u8(rng.below(3)) }
    if rng.below(2) == 0 {
      code.push(Instruction { operation: :load, register, operand: address })
    }

    operation = [Operation.shr, :mask, :merge, :add, :tone, :jlt, :jeq][rng.below(7)]
    operand = match rng.below(3) {
      0 => Operand { register: 1 - register }
      1 => Operand { offset: 1 }
      else => Operand { offset: u8(rng.below(256)) }
    }

    code.push(Instruction {
      operation,
      register,
      operand,
      target: u16(code.size + 1 + rng.below(4)),
    })

    if rng.below(3) > 0 {
      code.push(Instruction { operation: :store, register, operand: address })
    }
  }

  var cartridge = Cartridge { code }
  for number in 0..256 { cartridge.tiles[number] = [u8(number % 16); 16] }
  cartridge
}

// Makes a program with every operation, and with loops, calls and faults. It keeps to a few
// registers, bytes and pages, so that the pad reaches its addresses and its jumps.
pub fn wild_cartridge(seed: u64) -> Cartridge {
  var rng = random.new(seed), code = List<Instruction>()
  size = 2 + rng.below(40)
  common = [Operation.pad, :load, :load, :store, :store, :add, :mask, :jeq, :jlt]
  for at in 0..size {
    choices = if rng.below(2) == 0 { Operation.all[..] } else { common[..] }
    registers = [u8(0), 1, 2, 15]
    code.push(Instruction {
      operation: choices[rng.below(choices.size)],
      register: registers[rng.below(4)],
      operand: Operand {
        register: if rng.below(2) == 0 { console.zero_register } else { registers[rng.below(4)] },
        offset: u8(rng.below([1, 4, 9, 256][rng.below(4)])),
      },
      target: u16(if rng.below(4) == 0 { rng.below(size + 2) } else { at + 1 + rng.below(5) }),
    })
  }

  var cartridge = Cartridge { code }
  for _ in 0..[0, 3, 200][rng.below(3)] {
    (scale, shift) = (rng.below(256), rng.below(8))
    var page = [u8(0); 256]
    for at in 0..256 { page[at] = u8.wrap(at * scale) >> shift }
    cartridge.pages.push(page)
  }

  cartridge
}

// Wraps parts of a wild program in counted loops, which are long enough to be remembered.
pub fn looping_cartridge(seed: u64) -> Cartridge {
  var cartridge = wild_cartridge(seed), rng = random.new(seed), code = List<Instruction>()
  for part in cartridge.code.chunks(2 + rng.below(5)) {
    is_loop = rng.below(2) == 0
    code.push(Instruction { operation: :set, register: 7 })
    start = code.size
    for at, instruction in part {
      target = u16(start + at + 1 + rng.below(part.size - at + rng.below(2) * 3))
      operation = if instruction.operation is :ret | :call { :add } else { instruction.operation }
      code.push(Instruction { ..instruction, operation, target })
    }

    if is_loop {
      one = Operand { offset: 1 }
      code.push(Instruction { operation: :add, register: 7, operand: one })
      count = Operand { offset: u8(10 + rng.below(100)) }
      code.push(Instruction { operation: :jlt, register: 7, operand: count, target: u16(start) })
    }
  }

  cartridge.code = code
  cartridge
}

// The plain version of a trial. The pads are written out so as not to rely on the table of actions.
pub fn plain_outcomes(
  cartridge: Cartridge,
  start: Machine,
  hold: Int,
  lookahead: Int,
) -> List<Machine> {
  [u8(0), 1, 2, 4, 8, 16, 32, 64, 128].map(pad => {
    var machine = start
    for frame in 0..lookahead {
      _ = machine.run_frame(cartridge, if frame < hold { pad } else { 0 })
    }

    machine
  })
}

// Makes a game whose buttons linger in memory and then wear off, and whose loops read, write and
// call. So some frames have a menu and some don't, and a loop that was remembered for all lanes
// comes up again when its inputs, or its outputs, differ from lane to lane.
pub fn drawn_game(seed: u64) -> Cartridge {
  var rng = random.new(seed)
  var source = """
    load r2 2
    add r2 1
    jlt r2 {2 + rng.below(24)} ticked
    set r2 0
    ticked:
    store r2 2
    pad r0
    mask r0 {[255, 255, 17, 6][rng.below(4)]}
    set r1 {1 + rng.below(14)}
    jge r2 {[1, 3, 255][rng.below(3)]} unheard
    jne r0 0 pressed
    unheard:
    load r0 0
    load r1 1
    pressed:
    jeq r1 0 settled
    sub r1 1
    store r1 1
    jne r1 0 keep
    set r0 0
    keep:
    store r0 0
    settled:

    """

  for part in 0..1 + rng.below(4) {
    source.add("{drawn_line(edit rng)}\nset r7 0\nloop{part}:\n")
    for _ in 0..1 + rng.below(3) { source.add("{drawn_line(edit rng)}\n") }
    source.add(
      [
        "",
        "call helper\n",
        "jlt r3 {rng.below(9)} skip{part}\n{drawn_line(edit rng)}\nskip{part}:\n",
      ][rng.below(3)]
    )
    source.add("add r7 1\njlt r7 {14 + rng.below(8)} loop{part}\n")
    source.add("store r{3 + rng.below(2)} {3 + rng.below(3)}\n")
  }

  source.add("tone r3\nret\nhelper:\n{drawn_line(edit rng)}\nret")
  var cartridge = assembler.assemble(source) catch e { panic("it doesn't assemble: {e}") }
  for number in 0..256 { cartridge.tiles[number] = [u8(number % 16); 16] }
  cartridge
}

fn drawn_line(edit rng: random.Rng) -> Text {
  register = "r{3 + rng.below(2)}"
  value = ["r0", "r3", "r4", "r7", "{rng.below(9)}"][rng.below(5)]
  match rng.below(7) {
    0 | 1 => "load {register} {rng.below(6)}"
    2 => "store {register} {3 + rng.below(3)}"
    3 => "set {register} {value}"
    else => "{["add", "mask", "merge", "flip", "shr"][rng.below(5)]} {register} {value}"
  }
}

// Makes a game in which the buttons that work change every few frames. Some of them do the same as
// others, and in some frames none works.
pub fn shifting_game(seed: u64) -> Cartridge {
  var rng = random.new(seed), working = rng.below(256), source = "page working\n"
  for _ in 0..32 {
    if rng.below(3) == 0 { working ^= 1 << rng.below(8) }
    if rng.below(8) == 0 { working &= rng.below(256) }
    source.add("bytes {if rng.below(6) == 0 { 0 } else { working }}\n")
  }

  source.add("""
    load r1 0
    add r1 1
    mask r1 31
    store r1 0
    set r2 working
    rom r2 r1
    pad r0
    mask r0 r2
    jlt r1 {rng.below(40)} apart
    jlt r0 8 apart
    set r0 8
    apart:
    load r3 1
    add r3 r0
    store r3 1
    tone r1
    """)

  assembler.assemble(source) catch e { panic("it doesn't assemble: {e}") }
}
