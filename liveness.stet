// Which registers matter at each place in a program.

import ./console { Code, Instruction, Operation, zero_register }

// A bit for each register.
pub type Registers = u16

// The zero register has no bit, since it's never written.
pub fn bit(register: u8) -> Registers {
  if register < zero_register { u16(1) << register } else { 0 }
}

// Whether an operation reads its register, reads its operand and writes its register.
table usage(operation: Operation) -> (Bool, Bool, Bool) {
  :jump or :call or :ret                 => (false, false, false)
  :pad                                   => (false, false, true)
  :tone                                  => (false, true, false)
  :set or :load                          => (false, true, true)
  :store or :jeq or :jne or :jlt or :jge => (true, true, false)
  :add or :sub or :mask or :merge or :flip or :shl or :shr or :rom => (true, true, true)
}

pub fn touched_by(instruction: Instruction) -> Registers {
  reads(instruction) | writes(instruction)
}

fn reads(instruction: Instruction) -> Registers {
  (reads_register, reads_operand, _) = usage(instruction.operation)
  from_register = if reads_register { bit(instruction.register) } else { 0 }
  from_operand = if reads_operand { bit(instruction.operand.register) } else { 0 }
  from_register | from_operand
}

fn writes(instruction: Instruction) -> Registers {
  if usage(instruction.operation).2 { bit(instruction.register) } else { 0 }
}

// Ordinary code settles in a few rounds. A long chain of backward jumps takes a round for each.
const max_rounds = 16

// For each instruction, and the end of the code, the registers that may be read from there on
// before they're written. A `ret` is taken to go back to any call. If this doesn't settle, every
// register counts as live, which is always safe.
pub fn live_registers(code: Code) -> List<Registers> {
  claim result.size == code.size + 1

  var live = List.filled(code.size + 1, Registers(0)), after_calls: Registers = 0
  for _ in 0..max_rounds {
    var has_changed = false
    for at, instruction in reverse code {
      at_target = live[min(instruction.target, code.size)]
      later = match instruction.operation {
        :jump | :call => at_target
        :jeq | :jne | :jlt | :jge => at_target | live[at + 1]
        :ret => after_calls
        else => live[at + 1]
      }

      now = reads(instruction) | (later & ~writes(instruction))
      returned_to = after_calls | (if instruction.operation is :call { live[at + 1] } else { 0 })
      if now != live[at] or returned_to != after_calls { has_changed = true }
      (live[at], after_calls) = (now, returned_to)
    }

    if not has_changed { return live }
  }

  List.filled(code.size + 1, Registers.max_value())
}
