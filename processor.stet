// Runs one frame for a group of machines that are at the same place in the code. A register or a
// byte of memory either has one value for the whole group, which is kept here, or else it's
// varying. This runs the instructions that need nothing that's varying, and leaves the rest to
// group.stet.

import ./console {
  Fault, Machine, Operand, Output, Pad, instructions_per_frame, max_call_depth, register_count,
  zero_register,
}
import ./liveness { Registers }
import ./program { Address, Head, Program, Step, Tail }
import ./proofs/sharing { Reached, changes_values, effect_on, keeps_all, notes_bytes, pad_for }
import ./proofs/tracing { is_traced }

// How many more instructions a frame may run.
pub type Fuel = Int where 0 <= it <= instructions_per_frame

pub type Depth = Int where 0 <= it <= max_call_depth

// Where each call that's under way goes back to.
pub type Returns = [Address; max_call_depth]

// How far a frame has got. Deeper calls come first, and then earlier addresses.
pub type Place = Int where 0 <= it <= past_every_place

// Where a frame that has ended is.
pub const last_place = (max_call_depth + 1) << 16
pub const past_every_place = last_place + 1

pub data Processor {
  machine: Machine = Machine {},
  // A 1 for each byte that's varying. Bools here would keep loops over them from being vectorized.
  varying_bytes: [u8; 256] = [0; 256],
  registers: [u8; register_count + 1] = [0; register_count + 1],
  varying_registers: Registers = 0,
  next: Address = 0,
  depth: Depth = 0,
  fuel: Fuel = instructions_per_frame,
  has_ended: Bool = false,
  note: u8 = 0,
  fault: Fault? = none,
}

// Why `run` stopped. Unless the frame has ended, the next instruction is still to be run.
pub type Halt = ended | caught_up | out_of_fuel | needs_lanes | at_loop

// What always holds of a processor between its steps.
pub spec fn Processor.is_sound(self) -> Bool {
  @registers[zero_register] == 0 and (@has_ended or @fault is none)
}

pub spec fn Processor.is_single(self) -> Bool {
  @varying_registers == 0 and every at in 0..256 { @varying_bytes[at] == 0 }
}

// A step either uses fuel or moves on through the code, so a frame can't go on for ever.
pub spec fn Processor.is_past(self, earlier: Processor) -> Bool {
  @has_ended or @fuel < earlier.fuel or (@fuel == earlier.fuel and @next > earlier.next)
}

// It gets smaller with each step.
pub fn Processor.distance_left(self) -> Size { @fuel * 0x10000 + (0xffff - Int(@next)) }

pub fn Processor.start_frame(edit self) {
  @registers = [0; register_count + 1]
  (@varying_registers, @next, @depth, @fuel) = (0, 0, 0, instructions_per_frame)
  (@has_ended, @note, @fault) = (false, 0, none)
}

pub fn Processor.output(self) -> Output {
  Output { note: if @note == 0 { none } else { @note }, fault: @fault }
}

pub fn Processor.place(self) -> Place {
  if @has_ended { last_place } else { place_at(@depth, @next) }
}

pub fn place_at(depth: Depth, address: Address) -> Place {
  ((max_call_depth - depth) << 16) + address
}

// The steps that come before `stop`, at this depth.
inline fn steps_before(steps: [Step], stop: Place, depth: Depth) -> [Step] {
  steps[..min(max(stop - place_at(depth, 0), 0), steps.size)]
}

// What a processor is running.
pub type Mode =
  // One machine, in which nothing is varying.
  | single
  | group
  // A group or a machine, whose reads and writes are noted in the trace. It also stops for the pad
  // and for a sound, which a trace doesn't cover.
  | traced

// What all of a game's processors share.
pub data Shared {
  // One list serves every group, since none makes a call while another is in a deeper one.
  returns: Returns = [0; max_call_depth],
  // How many more times to go into a loop without stopping, by the low byte of its address.
  loop_backoffs: [u8; 256] = [0; 256],
  trace: Trace = Trace {},
}

// What a run depended on, and what it may have changed. Reading what it wrote itself doesn't count.
pub data Trace {
  // A byte has a 1 if it was read, or written.
  reads: [u8; 256] = [0; 256],
  writes: [u8; 256] = [0; 256],
  // The registers that were read, and those that were read or written.
  inputs: Registers = 0,
  touched: Registers = 0,
}

// No call that a group at `stop` or beyond is in has had its way back changed.
pub spec fn spares_the_others(before: Returns, after: Returns, stop: Int) -> Bool {
  every depth in 0..max_call_depth { stop > place_at(depth, 0) or after[depth] == before[depth] }
}

// The processor stopped for the reason that it gave.
pub spec fn Processor.is_halted(self, halt: Halt, steps: [Step], stop: Int) -> Bool {
  if @has_ended or halt is :ended { return @has_ended and halt is :ended }
  step = steps.get(@next) else return false
  match halt {
    :ended | :caught_up => @place() >= stop
    :out_of_fuel => @fuel < step.cost
    :needs_lanes => @fuel >= step.cost and step.kind is not :call | :ret | :enter_loop
    :at_loop => step.kind is :enter_loop and @place() < stop
  }
}

// Runs until the processor reaches or passes `stop`, or can't go on by itself. Each caller gets its
// own copy of this, and pays for only the checks that its mode needs.
pub inline fn Processor.run(
  edit self,
  mode: Mode,
  steps: Program,
  pages: [[u8; 256]],
  pad: Pad,
  edit shared: Shared,
  stop: Place,
) -> Halt {
  spec start = Reached {
    processor: old self,
    stack: (old shared).returns,
    trace: (old shared).trace,
  }

  proved require program.are_sound(steps) and @is_sound() and not @has_ended
  proved require mode is not :single or @is_single()
  proved require if mode is :traced {
    shared.trace == Trace {} and stop <= place_at(@depth, 0xffff)
  }

  claim keeps_all(steps, pages, pad_for(mode, pad), start, Reached {
    processor: self,
    stack: shared.returns,
  })

  claim @is_sound() and @is_halted(result, steps, stop) and @fuel <= old @fuel
  claim spares_the_others((old shared).returns, shared.returns, stop)
  claim @is_past(old self) or (@next, @fuel, @depth) == (old @next, old @fuel, old @depth)
  claim if (old self).is_single() { @is_single() }
  claim if mode is :single { result is not :needs_lanes }
  claim if mode is :traced { result is not :at_loop }
  claim if mode is :traced and result is :caught_up and @depth == old @depth {
    is_traced(steps, pages, old self, Reached {
      processor: self,
      stack: shared.returns,
      trace: shared.trace,
    })
  }

  proof if mode is :traced { tracing.empty_trace_holds(steps, pages, start) }
  var next: Size = @next, fuel: Int = @fuel, halt = Halt.ended
  var allowed = steps_before(steps, stop, @depth)
  varying = if mode is :single { 0 } else { @varying_registers }

  given = Given { mode, pages, pad }
  edit trace = shared.trace

  spec var before = start
  loop {
    invariant before == @reached(next, fuel, shared.returns, trace)
    invariant @is_sound() and not @has_ended and @varying_registers == old @varying_registers
    invariant allowed == steps_before(steps, stop, @depth)
    invariant keeps_all(steps, pages, pad_for(mode, pad), start, before)
    invariant before.processor.is_past(old self)
      or (next, fuel, @depth) == (old @next, old @fuel, old @depth)
    invariant if (old self).is_single() { @is_single() }
    invariant if mode is :traced and @depth >= old @depth {
      is_traced(steps, pages, old self, before)
    }

    decreases (fuel, 0xffff - next)

    step = allowed.get(next) else {
      if next < steps.size { halt = :caught_up }
      break
    }

    prove step == steps[next] and step.is_sound() and liveness.is_marked(step)
    prove place_at(@depth, u16(next)) < stop
    fuel -= step.cost
    if fuel < 0 or step.touched & varying != 0 {
      halt = if fuel < 0 { :out_of_fuel } else { :needs_lanes }
      fuel += step.cost
      break
    }

    if mode is :traced {
      trace.inputs |= step.touched & step.live & ~trace.touched
      trace.touched |= step.touched
    }

    interruption = match step.kind {
      :set => @take_step(step, :set, :nothing, given, edit trace, edit next)
      :set_store => @take_step(step, :set, :store, given, edit trace, edit next)
      :set_test => @take_step(step, :set, :test, given, edit trace, edit next)
      :add => @take_step(step, :add, :nothing, given, edit trace, edit next)
      :add_store => @take_step(step, :add, :store, given, edit trace, edit next)
      :add_test => @take_step(step, :add, :test, given, edit trace, edit next)
      :add_compare => @take_step(step, :add, :compare, given, edit trace, edit next)
      :sub => @take_step(step, :sub, :nothing, given, edit trace, edit next)
      :sub_store => @take_step(step, :sub, :store, given, edit trace, edit next)
      :sub_test => @take_step(step, :sub, :test, given, edit trace, edit next)
      :mask => @take_step(step, :mask, :nothing, given, edit trace, edit next)
      :mask_store => @take_step(step, :mask, :store, given, edit trace, edit next)
      :mask_test => @take_step(step, :mask, :test, given, edit trace, edit next)
      :merge => @take_step(step, :merge, :nothing, given, edit trace, edit next)
      :merge_store => @take_step(step, :merge, :store, given, edit trace, edit next)
      :flip => @take_step(step, :flip, :nothing, given, edit trace, edit next)
      :flip_store => @take_step(step, :flip, :store, given, edit trace, edit next)
      :shl => @take_step(step, :shl, :nothing, given, edit trace, edit next)
      :shl_store => @take_step(step, :shl, :store, given, edit trace, edit next)
      :shr => @take_step(step, :shr, :nothing, given, edit trace, edit next)
      :shr_store => @take_step(step, :shr, :store, given, edit trace, edit next)
      :load => @take_step(step, :load, :nothing, given, edit trace, edit next)
      :load_store => @take_step(step, :load, :store, given, edit trace, edit next)
      :load_test => @take_step(step, :load, :test, given, edit trace, edit next)
      :load_compare => @take_step(step, :load, :compare, given, edit trace, edit next)
      :rom => @take_step(step, :rom, :nothing, given, edit trace, edit next)
      :rom_store => @take_step(step, :rom, :store, given, edit trace, edit next)
      :rom_test => @take_step(step, :rom, :test, given, edit trace, edit next)
      :pad => @take_step(step, :pad, :nothing, given, edit trace, edit next)
      :tone => @take_step(step, :tone, :nothing, given, edit trace, edit next)
      :store => @take_step(step, :nothing, :store, given, edit trace, edit next)
      :test => @take_step(step, :nothing, :test, given, edit trace, edit next)
      :compare => @take_step(step, :nothing, :compare, given, edit trace, edit next)
      :call => {
        if @depth == max_call_depth {
          @fault = :calls_too_deep
          break
        }

        shared.returns[@depth] = u16(next + 1)
        @depth += 1
        (next, allowed) = (step.target, steps_before(steps, stop, @depth))
        none
      }
      :ret => {
        if @depth == 0 { break }
        @depth -= 1
        (next, allowed) = (shared.returns[@depth], steps_before(steps, stop, @depth))
        none
      }
      :enter_loop => {
        edit backoff = shared.loop_backoffs[next % 256]
        if mode is not :traced {
          if backoff == 0 {
            halt = :at_loop
            break
          }

          backoff -= 1
        }

        next += 1
        none
      }
    }

    if interruption is some(reason) {
      (halt, fuel) = (reason, fuel + step.cost)
      break
    }

    spec after = @reached(next, fuel, shared.returns, trace)
    prove sharing.takes_step(step, pages, pad, mode, before, after)
    proof sharing.step_keeps_all(steps, pages, pad, mode, start, before, after)
    proof if mode is :traced and @depth >= old @depth {
      tracing.step_is_traced(steps, pages, pad, old self, before, after)
    }

    spec before = after
  }

  (@next, @fuel, @has_ended) = (u16(next), fuel, halt is :ended)
  spec last = Reached { processor: self, stack: shared.returns }
  proof if halt is :ended {
    sharing.ending_keeps_all(steps, pages, pad_for(mode, pad), start, before, last)
  } else {
    prove before.processor == self and before.stack == shared.returns
  }

  halt
}

// While it runs, a processor keeps its place and its fuel in variables.
spec fn Processor.reached(self, next: Int, fuel: Int, stack: Returns, trace: Trace) -> Reached {
  require 0 <= next <= 0xffff, 0 <= fuel <= instructions_per_frame

  Reached { processor: Processor { ..self, next: u16(next), fuel }, stack, trace }
}

type Given { mode: Mode, pages: [[u8; 256]], pad: Pad }

// Each call has its own head and tail, so all that's compiled there is the code for those.
inline fn Processor.take_step(
  edit self,
  step: Step,
  head: Head,
  tail: Tail,
  given: Given,
  edit trace: Trace,
  edit next: Size,
) -> Halt? {
  spec effect = effect_on(old self, step, given.pages, given.pad)
  proved require (head, tail) == (step.kind.head, step.kind.tail) and step.is_sound()
  proved require tail is not :call | :ret | :enter_loop
  proved require @is_sound() and next < 0xffff and (given.mode is not :single or @is_single())

  claim (@next, @depth, @fuel, @has_ended) == (old @next, old @depth, old @fuel, old @has_ended)
  claim @varying_registers == old @varying_registers and @registers[zero_register] == 0
  claim if (old self).is_single() { @is_single() }
  claim (trace.inputs, trace.touched) == (old trace.inputs, old trace.touched)
  claim match result {
    none => changes_values(step, given.pages, given.pad, given.mode, old self, self)
      and @fault == old @fault
      and next == if effect.jumps { Int(step.target) } else { old next + 1 }
    some(:needs_lanes) => self == old self and next == old next and given.mode is not :single
    some(:ended) => self == Processor { ..old self, fault: :no_such_page }
      and next == old next
      and (head is :rom and (old self).value(step.left) >= given.pages.size)
    else => false
  }

  claim if result is none and given.mode is :traced {
    notes_bytes(step, (old self).value(step.right), effect.address, old trace, trace)
  }

  proof unfold sharing.values_of(self, given.pad).effect(step, given.pages)
  mode = given.mode
  left = if head is :rom { @value(step.left) } else { @registers[step.left.register] }
  right = @value(step.right)
  edit register = @registers[step.register]
  match head {
    :set => register = right
    :add => register = left +% right
    :sub => register = left -% right
    :mask => register = left & right
    :merge => register = left | right
    :flip => register = left ^ right
    :shl => register = shifted_left(left, right)
    :shr => register = shifted_right(left, right)
    :load => {
      if mode is not :single and @varying_bytes[right] != 0 { return :needs_lanes }
      if mode is :traced { trace.reads[right] |= trace.writes[right] ^ 1 }
      register = @machine.memory[right]
    }
    :rom => {
      page = given.pages.get(left) else {
        @fault = :no_such_page
        return :ended
      }

      register = page[right]
    }
    :pad => if mode is :single { register = given.pad } else { return :needs_lanes }
    :tone => if mode is :traced { return :needs_lanes } else { @note = right }
    :nothing => {}
  }

  (subject, operand) = (@registers[step.register], @value(step.operand))
  next += 1
  match tail {
    :store => {
      @machine.memory[operand] = subject
      if mode is not :single { @varying_bytes[operand] = 0 }
      if mode is :traced { trace.writes[operand] = 1 }
    }
    :test => if step.window.has(subject) { next = step.target }
    :compare => if step.window.has(program.comparison(subject, operand)) { next = step.target }
    :call | :ret | :enter_loop | :nothing => {}
  }

  none
}

pub inline fn Processor.value(self, operand: Operand) -> u8 {
  @registers[operand.register] +% operand.offset
}

pub inline fn shifted_left(value: u8, by: u8) -> u8 {
  if by < 8 { value <<% by } else { 0 }
}

pub inline fn shifted_right(value: u8, by: u8) -> u8 {
  if by < 8 { value >> by } else { 0 }
}

// Where a jump or a fault takes a processor.
pub type Way = jump(Address) | fault(Fault)

pub fn Processor.go(edit self, way: Way) {
  match way {
    :jump(target) => @next = target
    :fault(fault) => (@has_ended, @fault) = (true, fault)
  }
}
