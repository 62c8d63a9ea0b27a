// What a frame does, one instruction at a time, in words that proofs can use. `Machine.run_frame`
// is proved to do just this, so nothing here has to be taken on trust.

import ../console {
  Cartridge, Fault, Instruction, Machine, Operand, Operation, Output, Pad, instructions_per_frame,
  max_call_depth, register_count, zero_register,
}

pub type RegisterFile = [u8; register_count + 1]

// The bare console, partway through a frame.
pub spec data Bare {
  memory: [u8; 256],
  registers: RegisterFile = [0; register_count + 1],
  returns: [Int; max_call_depth] = [0; max_call_depth],
  depth: Int = 0,
  next: Int = 0,
  note: u8? = none,
}

pub spec fn value_of(registers: RegisterFile, operand: Operand) -> u8 {
  if operand.register == zero_register {
    operand.offset
  } else {
    registers[operand.register] +% operand.offset
  }
}

pub spec fn with_register(registers: RegisterFile, register: Int, value: u8) -> RegisterFile {
  require 0 <= register < register_count

  var changed = registers
  changed[register] = value
  changed
}

pub spec fn with_byte(memory: [u8; 256], address: u8, value: u8) -> [u8; 256] {
  var changed = memory
  changed[address] = value
  changed
}

// What an operation that changes a register sets it to.
pub spec fn computed(
  operation: Operation,
  register: u8,
  value: u8,
  byte: u8,
  pages: [[u8; 256]],
  pad: Pad,
) -> u8 {
  match operation {
    :set => value
    :add => register +% value
    :sub => register -% value
    :mask => register & value
    :merge => register | value
    :flip => register ^ value
    :shl => if value < 8 { register <<% value } else { 0 }
    :shr => if value < 8 { register >> value } else { 0 }
    :load => byte
    :rom => if register < pages.size { pages[register][value] } else { 0 }
    :pad => pad
    else => register
  }
}

pub spec fn is_taken(operation: Operation, register: u8, value: u8) -> Bool {
  match operation {
    :jeq => register == value
    :jne => register != value
    :jlt => register < value
    :jge => register >= value
    else => true
  }
}

pub spec fn Bare.is_last(self, instruction: Instruction, pages: [[u8; 256]]) -> Bool {
  match instruction.operation {
    :rom => @registers[instruction.register] >= pages.size
    :call => not 0 <= @depth < max_call_depth
    :ret => not 0 < @depth <= max_call_depth
    else => false
  }
}

pub spec fn Bare.after(self, instruction: Instruction, pages: [[u8; 256]], pad: Pad) -> Bare {
  require not @is_last(instruction, pages), 0 <= @next < console.max_code_size

  register = @registers[instruction.register]
  value = value_of(@registers, instruction.operand)
  var after = Bare { ..self, next: @next + 1 }
  match instruction.operation {
    :store => after.memory = with_byte(@memory, value, register)
    :tone => after.note = if value == 0 { none } else { value }
    :jump | :jeq | :jne | :jlt | :jge => if is_taken(instruction.operation, register, value) {
      after.next = instruction.target
    }
    :call => {
      after.returns[@depth] = @next + 1
      after.depth = @depth + 1
      after.next = instruction.target
    }
    :ret => {
      after.depth = @depth - 1
      after.next = @returns[@depth - 1]
    }
    else => {
      result = computed(instruction.operation, register, value, @memory[value], pages, pad)
      after.registers = with_register(@registers, instruction.register, result)
    }
  }

  after
}

// How the frame ends, if it may run `fuel` more instructions.
pub spec fn Bare.ending(self, cartridge: Cartridge, pad: Pad, fuel: Int) -> (Machine, Output) {
  decreases fuel

  machine = Machine { memory: @memory }
  if not 0 <= @next < cartridge.code.size { return (machine, Output { note: @note }) }
  if fuel <= 0 {
    return (machine, Output { note: @note, fault: :out_of_time })
  }

  instruction = cartridge.code[@next]
  if @is_last(instruction, cartridge.pages) {
    fault: Fault? = match instruction.operation {
      :rom => :no_such_page
      :call => :calls_too_deep
      else => none
    }

    return (machine, Output { note: @note, fault })
  }

  @after(instruction, cartridge.pages, pad).ending(cartridge, pad, fuel - 1)
}

pub spec fn frame(cartridge: Cartridge, machine: Machine, pad: Pad) -> (Machine, Output) {
  opaque

  Bare { memory: machine.memory }.ending(cartridge, pad, instructions_per_frame)
}
