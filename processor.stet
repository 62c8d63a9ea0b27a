// Runs one frame for a group of machines that are at the same place in the code. A register or a
// byte of memory either has one value for the whole group, which is kept here, or else it's
// varying. This runs the instructions that need nothing that's varying, and leaves the rest to
// lanes.stet.

import hint
import ./console { Fault, Machine, Output, instructions_per_frame, max_call_depth, register_count }
import ./program { Address, Registers, Step }

pub type Depth = Int where 0 <= it <= max_call_depth

// Where each call that's under way goes back to.
pub type Returns = [Address; max_call_depth]

// How far a frame has got. Deeper calls come first, and then earlier addresses.
pub type Place = Int

pub const last_place: Place = (max_call_depth + 1) << 16

pub data Processor {
  machine: Machine = Machine {},
  varying_bytes: [u8; 256] = [0; 256],
  registers: [u8; register_count + 1] = [0; register_count + 1],
  varying_registers: Registers = 0,
  next: Address = 0,
  depth: Depth = 0,
  fuel: Int = instructions_per_frame,
  has_ended: Bool = false,
  note: u8 = 0,
  fault: Fault? = none,
}

// Why `run` stopped. Unless the frame has ended, the next instruction is still to be run.
pub type Halt = ended | caught_up | out_of_fuel | needs_lanes

pub fn Processor.start_frame(edit self) {
  @registers = [0; register_count + 1]
  (@varying_registers, @next, @depth, @fuel) = (0, 0, 0, instructions_per_frame)
  (@has_ended, @note, @fault) = (false, 0, none)
}

pub fn Processor.output(self) -> Output {
  Output { note: if @note == 0 { none } else { @note }, fault: @fault }
}

pub fn Processor.place(self) -> Place {
  if @has_ended { last_place } else { place_at(@depth, @next) }
}

fn place_at(depth: Depth, address: Address) -> Place { ((max_call_depth - depth) << 16) + address }

// The steps that come before `stop`, at this depth.
inline fn steps_before(steps: [Step], stop: Place, depth: Depth) -> [Step] {
  steps[..min(max(stop - place_at(depth, 0), 0), steps.size)]
}

// Runs until the group reaches or passes `stop`, or can't go on by itself.
pub fn Processor.run(
  edit self,
  steps: [Step],
  pages: [[u8; 256]],
  edit returns: Returns,
  stop: Place,
) -> Halt {
  hint.no_inline()
  var next: Size = @next, fuel = @fuel, halt = Halt.needs_lanes
  var allowed = steps_before(steps, stop, @depth)
  varying = @varying_registers

  loop {
    step = allowed.get(next) else {
      halt = if next < steps.size { :caught_up } else { :ended }
      break
    }

    if fuel == 0 {
      halt = :out_of_fuel
      break
    }

    if step.touched & varying != 0 { break }
    value = @registers[step.operand.register] +% step.operand.offset
    edit register = @registers[step.register]

    match step.operation {
      :set => register = value
      :add => register = register +% value
      :sub => register = register -% value
      :mask => register &= value
      :merge => register |= value
      :flip => register ^= value
      :shl => register = if value < 8 { register <<% value } else { 0 }
      :shr => register = if value < 8 { register >> value } else { 0 }
      :load => {
        if @varying_bytes[value] != 0 { break }
        register = @machine.memory[value]
      }
      :store => (@machine.memory[value], @varying_bytes[value]) = (register, 0)
      :rom => {
        page = pages.get(register) else {
          (halt, @fault) = (:ended, :no_such_page)
          break
        }

        register = page[value]
      }
      :pad => break
      :tone => @note = value
      :jump => {
        next = step.target
        fuel -= 1
        continue
      }
      :jeq => if register == value {
        next = step.target
        fuel -= 1
        continue
      }
      :jne => if register != value {
        next = step.target
        fuel -= 1
        continue
      }
      :jlt => if register < value {
        next = step.target
        fuel -= 1
        continue
      }
      :jge => if register >= value {
        next = step.target
        fuel -= 1
        continue
      }
      :call => {
        if @depth == max_call_depth {
          (halt, @fault) = (:ended, :calls_too_deep)
          break
        }

        returns[@depth] = u16(next + 1)
        @depth += 1
        allowed = steps_before(steps, stop, @depth)
        next = step.target
        fuel -= 1
        continue
      }
      :ret => {
        if @depth == 0 {
          halt = :ended
          break
        }

        @depth -= 1
        allowed = steps_before(steps, stop, @depth)
        next = returns[@depth]
        fuel -= 1
        continue
      }
    }

    next += 1
    fuel -= 1
  }

  (@next, @fuel, @has_ended) = (u16(next), fuel, halt is :ended)
  halt
}

// Where a jump or a fault takes a processor.
pub type Way = jump(Address) | fault(Fault)

pub fn Processor.go(edit self, way: Way) {
  match way {
    :jump(target) => @next = target
    :fault(fault) => (@has_ended, @fault) = (true, fault)
  }
}
