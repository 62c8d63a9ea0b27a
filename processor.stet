// Runs one frame for a group of machines that are at the same place in the code. A register or a
// byte of memory either has one value for the whole group, which is kept here, or else it's
// varying. This runs the instructions that need nothing that's varying, and leaves the rest to
// lanes.stet.

import hint
import ./console {
  Fault, Machine, Operand, Output, Pad, instructions_per_frame, max_call_depth, register_count,
}
import ./liveness { Registers }
import ./program { Address, Head, Step, Tail }

// How many more instructions a frame may run.
pub type Fuel = Int where 0 <= it <= instructions_per_frame

pub type Depth = Int where 0 <= it <= max_call_depth

// Where each call that's under way goes back to.
pub type Returns = [Address; max_call_depth]

// How far a frame has got. Deeper calls come first, and then earlier addresses.
pub type Place = Int

pub const last_place: Place = (max_call_depth + 1) << 16

pub data Processor {
  machine: Machine = Machine {},
  varying_bytes: [u8; 256] = [0; 256],
  registers: [u8; register_count + 1] = [0; register_count + 1],
  varying_registers: Registers = 0,
  next: Address = 0,
  depth: Depth = 0,
  fuel: Fuel = instructions_per_frame,
  has_ended: Bool = false,
  note: u8 = 0,
  fault: Fault? = none,
}

// Why `run` stopped. Unless the frame has ended, the next instruction is still to be run.
pub type Halt = ended | caught_up | out_of_fuel | needs_lanes

pub fn Processor.start_frame(edit self) {
  @registers = [0; register_count + 1]
  (@varying_registers, @next, @depth, @fuel) = (0, 0, 0, instructions_per_frame)
  (@has_ended, @note, @fault) = (false, 0, none)
}

pub fn Processor.output(self) -> Output {
  Output { note: if @note == 0 { none } else { @note }, fault: @fault }
}

pub fn Processor.place(self) -> Place {
  if @has_ended { last_place } else { place_at(@depth, @next) }
}

fn place_at(depth: Depth, address: Address) -> Place { ((max_call_depth - depth) << 16) + address }

// The steps that come before `stop`, at this depth.
inline fn steps_before(steps: [Step], stop: Place, depth: Depth) -> [Step] {
  steps[..min(max(stop - place_at(depth, 0), 0), steps.size)]
}

// Runs until the group reaches or passes `stop`, or can't go on by itself.
pub fn Processor.run_group(
  edit self,
  steps: [Step],
  pages: [[u8; 256]],
  edit returns: Returns,
  stop: Place,
) -> Halt {
  hint.no_inline()
  @run(steps, pages, none, edit returns, stop)
}

// Runs a whole frame of one machine, in which nothing is varying.
pub fn Processor.run_frame(edit self, steps: [Step], pages: [[u8; 256]], pad: Pad) {
  hint.no_inline()
  var returns: Returns = [0; max_call_depth]
  @start_frame()
  if @run(steps, pages, pad, edit returns, last_place) is :out_of_fuel { @go(:fault(:out_of_time)) }
}

// A group's pad is none, since it's varying. Each caller gets its own copy of this, so a single
// machine doesn't pay for the checks that a group needs.
inline fn Processor.run(
  edit self,
  steps: [Step],
  pages: [[u8; 256]],
  pad: Pad?,
  edit returns: Returns,
  stop: Place,
) -> Halt {
  var next: Size = @next, fuel: Int = @fuel, halt = Halt.ended
  var allowed = steps_before(steps, stop, @depth)
  varying = if pad is none { @varying_registers } else { 0 }

  loop {
    step = allowed.get(next) else {
      if next < steps.size { halt = :caught_up }
      break
    }

    fuel -= step.cost
    if fuel < 0 or step.touched & varying != 0 {
      halt = if fuel < 0 { :out_of_fuel } else { :needs_lanes }
      fuel += step.cost
      break
    }

    interruption = match step.kind {
      :set => @take_step(step, :set, :nothing, pages, pad, edit next)
      :set_store => @take_step(step, :set, :store, pages, pad, edit next)
      :set_test => @take_step(step, :set, :test, pages, pad, edit next)
      :add => @take_step(step, :add, :nothing, pages, pad, edit next)
      :add_store => @take_step(step, :add, :store, pages, pad, edit next)
      :add_test => @take_step(step, :add, :test, pages, pad, edit next)
      :add_compare => @take_step(step, :add, :compare, pages, pad, edit next)
      :sub => @take_step(step, :sub, :nothing, pages, pad, edit next)
      :sub_store => @take_step(step, :sub, :store, pages, pad, edit next)
      :sub_test => @take_step(step, :sub, :test, pages, pad, edit next)
      :mask => @take_step(step, :mask, :nothing, pages, pad, edit next)
      :mask_store => @take_step(step, :mask, :store, pages, pad, edit next)
      :mask_test => @take_step(step, :mask, :test, pages, pad, edit next)
      :merge => @take_step(step, :merge, :nothing, pages, pad, edit next)
      :merge_store => @take_step(step, :merge, :store, pages, pad, edit next)
      :flip => @take_step(step, :flip, :nothing, pages, pad, edit next)
      :flip_store => @take_step(step, :flip, :store, pages, pad, edit next)
      :shl => @take_step(step, :shl, :nothing, pages, pad, edit next)
      :shl_store => @take_step(step, :shl, :store, pages, pad, edit next)
      :shr => @take_step(step, :shr, :nothing, pages, pad, edit next)
      :shr_store => @take_step(step, :shr, :store, pages, pad, edit next)
      :load => @take_step(step, :load, :nothing, pages, pad, edit next)
      :load_store => @take_step(step, :load, :store, pages, pad, edit next)
      :load_test => @take_step(step, :load, :test, pages, pad, edit next)
      :load_compare => @take_step(step, :load, :compare, pages, pad, edit next)
      :rom => @take_step(step, :rom, :nothing, pages, pad, edit next)
      :rom_store => @take_step(step, :rom, :store, pages, pad, edit next)
      :rom_test => @take_step(step, :rom, :test, pages, pad, edit next)
      :pad => @take_step(step, :pad, :nothing, pages, pad, edit next)
      :tone => @take_step(step, :tone, :nothing, pages, pad, edit next)
      :store => @take_step(step, :nothing, :store, pages, pad, edit next)
      :test => @take_step(step, :nothing, :test, pages, pad, edit next)
      :compare => @take_step(step, :nothing, :compare, pages, pad, edit next)
      :call => {
        if @depth == max_call_depth {
          @fault = :calls_too_deep
          break
        }

        returns[@depth] = u16(next + 1)
        @depth += 1
        (next, allowed) = (step.target, steps_before(steps, stop, @depth))
        none
      }
      :ret => {
        if @depth == 0 { break }
        @depth -= 1
        (next, allowed) = (returns[@depth], steps_before(steps, stop, @depth))
        none
      }
    }

    if interruption is some(reason) {
      (halt, fuel) = (reason, fuel + step.cost)
      break
    }
  }

  (@next, @fuel, @has_ended) = (u16(next), fuel, halt is :ended)
  halt
}

// Each call has its own head and tail, so all that's compiled there is the code for those.
inline fn Processor.take_step(
  edit self,
  step: Step,
  head: Head,
  tail: Tail,
  pages: [[u8; 256]],
  pad: Pad?,
  edit next: Size,
) -> Halt? {
  left = if head is :rom { @value(step.left) } else { @registers[step.left.register] }
  right = @value(step.right)
  edit register = @registers[step.register]
  match head {
    :set => register = right
    :add => register = left +% right
    :sub => register = left -% right
    :mask => register = left & right
    :merge => register = left | right
    :flip => register = left ^ right
    :shl => register = shifted_left(left, right)
    :shr => register = shifted_right(left, right)
    :load => {
      if pad is none and @varying_bytes[right] != 0 { return :needs_lanes }
      register = @machine.memory[right]
    }
    :rom => {
      page = pages.get(left) else {
        @fault = :no_such_page
        return :ended
      }

      register = page[right]
    }
    :pad => register = pad else return :needs_lanes
    :tone => @note = right
    :nothing => {}
  }

  (subject, operand) = (@registers[step.register], @value(step.operand))
  next += 1
  match tail {
    :store => {
      @machine.memory[operand] = subject
      if pad is none { @varying_bytes[operand] = 0 }
    }
    :test => if step.window.has(subject) { next = step.target }
    :compare => if step.window.has(program.order(subject, operand)) { next = step.target }
    :call | :ret | :nothing => {}
  }

  none
}

pub inline fn Processor.value(self, operand: Operand) -> u8 {
  @registers[operand.register] +% operand.offset
}

pub inline fn shifted_left(value: u8, by: u8) -> u8 {
  if by < 8 { value <<% by } else { 0 }
}

pub inline fn shifted_right(value: u8, by: u8) -> u8 {
  if by < 8 { value >> by } else { 0 }
}

// Where a jump or a fault takes a processor.
pub type Way = jump(Address) | fault(Fault)

pub fn Processor.go(edit self, way: Way) {
  match way {
    :jump(target) => @next = target
    :fault(fault) => (@has_ended, @fault) = (true, fault)
  }
}
