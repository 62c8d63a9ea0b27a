// A small deterministic console.
//
// Each frame calls the cartridge's program from its first instruction, with cleared registers. Only
// the 256 bytes of memory last from one frame to the next. So a machine is cheap to copy, and two
// machines that are equal behave alike for ever.

pub module

import ./processor { Processor }
import ./proofs/bare { Bare }
import ./runner { Runner }
import ./screen { Picture, Tiles }

pub const frames_per_second = 60

// A frame is cut off after this many instructions, so no game can make one slow.
pub const instructions_per_frame = 2048

pub const max_call_depth = 16
pub const register_count = 16

// The buttons that are down in one frame. From the lowest bit, they're up, down, left, right, A, B,
// select and start.
pub type Pad = u8

pub type Register = u8 where it < register_count

// An operand is a register plus a number. A plain number uses this extra register, which is always
// 0, so the processor never has to ask which kind of operand it has.
pub const zero_register: u8 = register_count
pub data Operand { register: u8 = zero_register, offset: u8 = 0 } where register <= zero_register

pub type Operation =
  | set
  | add
  | sub
  | mask
  | merge
  | flip
  | shl
  | shr
  | load
  | store
  | rom
  | pad
  | tone
  | jump
  | jeq
  | jne
  | jlt
  | jge
  | call
  | ret

// An operation ignores the fields that it has no use for.
pub data Instruction {
  operation: Operation,
  register: Register = 0,
  operand: Operand = Operand {},
  target: u16 = 0,
}

// A much longer program could jump out of the host's caches at every step, and make a frame slow.
pub const max_code_size = 0xffff

pub type Code = List<Instruction> where it.size <= max_code_size

// A game. Nothing in it changes, so every copy of a machine can use the same one.
pub data Cartridge { code: Code, pages: List<[u8; 256]> = [], tiles: Tiles = screen.blank_tiles }

// Why a frame ended early. Its changes to memory stay, and the next frame starts as usual.
pub type Fault = out_of_time | calls_too_deep | no_such_page

// What a frame gives out, apart from its picture. The note is a MIDI number, and lasts one frame.
pub data Output { note: u8? = none, fault: Fault? = none }

// `Machine {}` has just been switched on.
pub data Machine { memory: [u8; 256] = [0; 256] }

pub fn Machine.run_frame(edit self, cartridge: Cartridge, pad: Pad) -> Output {
  claim never panics
  claim never allocates
  claim terminates
  claim (self, result) == bare.frame(cartridge, old self, pad)

  var registers = [u8(0); register_count + 1], returns = [0; max_call_depth]
  var depth = 0, next = 0, note: u8? = none
  code = cartridge.code[..]

  for done in 0..instructions_per_frame {
    spec now = Bare { memory: @memory, registers, returns, depth, next, note }

    invariant registers[zero_register] == 0 and 0 <= depth <= max_call_depth
    invariant now.ending(cartridge, pad, instructions_per_frame - done)
      == bare.frame(cartridge, old self, pad)

    instruction = code.get(next) else return Output { note }
    next += 1
    value = registers[instruction.operand.register] +% instruction.operand.offset
    edit register = registers[instruction.register]

    match instruction.operation {
      :set => register = value
      :add => register = register +% value
      :sub => register = register -% value
      :mask => register &= value
      :merge => register |= value
      :flip => register ^= value
      :shl => register = if value < 8 { register <<% value } else { 0 }
      :shr => register = if value < 8 { register >> value } else { 0 }
      :load => register = @memory[value]
      :store => @memory[value] = register
      :rom => {
        page = cartridge.pages.get(register) else return Output { note, fault: :no_such_page }
        register = page[value]
      }
      :pad => register = pad
      :tone => note = if value == 0 { none } else { value }
      :jump => next = instruction.target
      :jeq => if register == value { next = instruction.target }
      :jne => if register != value { next = instruction.target }
      :jlt => if register < value { next = instruction.target }
      :jge => if register >= value { next = instruction.target }
      :call => {
        if depth == max_call_depth { return Output { note, fault: :calls_too_deep } }
        returns[depth] = next
        depth += 1
        next = instruction.target
      }
      :ret => {
        if depth == 0 { return Output { note } }
        depth -= 1
        next = returns[depth]
      }
    }
  }

  Output { note, fault: if next < code.size { :out_of_time } else { none } }
}

pub fn Machine.picture(self, cartridge: Cartridge) -> Picture {
  screen.draw(@memory, cartridge.tiles)
}

// Switches a machine on, and plays a recording, which has one pad for each frame.
pub fn replay(cartridge: Cartridge, recording: [Pad]) -> Machine {
  claim result == replayed(cartridge, recording)
  claim never panics
  claim terminates

  // Translating the code only pays if there are enough frames to run.
  if recording.size <= cartridge.code.size / 8 { return plain_replay(cartridge, recording) }

  var runner = Runner.new(cartridge), processor = Processor {}
  for pad in recording { runner.run_frame(edit processor, cartridge, pad) }

  processor.machine
}

fn plain_replay(cartridge: Cartridge, recording: [Pad]) -> Machine {
  claim result == replayed(cartridge, recording)

  var machine = Machine {}
  for pad in recording { _ = machine.run_frame(cartridge, pad) }

  machine
}

// Runs a frame on a copy, and returns the copy and what the frame gave out.
pub fn Machine.after_frame(self, cartridge: Cartridge, pad: Pad) -> (Machine, Output) {
  claim result == bare.frame(cartridge, self, pad)

  var next = self
  output = next.run_frame(cartridge, pad)
  (next, output)
}

pub spec fn replayed(cartridge: Cartridge, recording: [Pad]) -> Machine {
  last = recording.last() else return Machine {}
  replayed(cartridge, recording[..recording.size - 1]).after_frame(cartridge, last).0
}
