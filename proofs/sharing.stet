// How one processor stands for many machines, and why its steps are right for each of them.

import ../console { Cartridge, Machine, Pad, max_call_depth, register_count, zero_register }
import ../liveness { Registers, is_marked, is_written }
import ../processor { Mode, Processor, Returns, Trace }
import ../program { Step }
import ./bare { RegisterFile, value_of }
import ./model { Core, Pages, keeps }
import ./translation

// What a machine has to itself. It only uses the bytes and registers that are varying.
pub spec data Own {
  memory: [u8; 256] = [0; 256],
  registers: RegisterFile = [0; register_count + 1],
  spare_fuel: u16 = 0,
  pad: Pad,
  is_heard: Bool = true,
}

pub spec fn mixed_bytes(usual: [u8; 256], marks: [u8; 256], marked: [u8; 256]) -> [u8; 256] {
  opaque

  claim every at in 0..256 {
    result[at] == if marks[at] != 0 { marked[at] } else { usual[at] }
  }

  var mixed = usual
  for at in 0..256 {
    mixed[at] = if marks[at] != 0 { marked[at] } else { usual[at] }
  }

  mixed
}

pub spec fn mixed_registers(
  usual: RegisterFile,
  marks: Registers,
  marked: RegisterFile,
) -> RegisterFile {
  opaque

  claim every at in 0..register_count {
    result[at] == if has_bit(marks, at) { marked[at] } else { usual[at] }
  }

  var mixed = usual
  for at in 0..register_count {
    mixed[at] = if has_bit(marks, at) { marked[at] } else { usual[at] }
  }

  mixed
}

// The processor's own copy of everything, whether or not it's varying.
pub spec fn plain(processor: Processor, stack: Returns, pad: Pad) -> Core {
  Core {
    memory: processor.machine.memory,
    registers: processor.registers,
    returns: stack,
    depth: processor.depth,
    next: processor.next,
    fuel: processor.fuel,
    has_ended: processor.has_ended,
    note: processor.note,
    fault: processor.fault,
    pad,
    is_heard: true,
  }
}

// One of the machines that the processor stands for.
pub spec fn view(processor: Processor, stack: Returns, own: Own) -> Core {
  Core {
    ..plain(processor, stack, own.pad),
    memory: mixed_bytes(processor.machine.memory, processor.varying_bytes, own.memory),
    registers: mixed_registers(processor.registers, processor.varying_registers, own.registers),
    fuel: processor.fuel + own.spare_fuel,
    is_heard: own.is_heard,
  }
}

// What the runs so far have led to.
pub spec data Reached { processor: Processor, stack: Returns, trace: Trace = Trace {} }

// Each machine's frame still ends as it would have. With a `pad`, that's only said of the machines
// that have it.
pub spec fn keeps_all(
  steps: [Step],
  pages: Pages,
  pad: Pad?,
  before: Reached,
  after: Reached,
) -> Bool {
  opaque

  every own: Own {
    if pad is none or pad == own.pad {
      keeps(
        steps,
        pages,
        view(before.processor, before.stack, own),
        view(after.processor, after.stack, own),
      )
    }
  }
}

// What a step does to the processor's values and the trace, and where it would jump.
pub spec fn changes_values(
  step: Step,
  pages: Pages,
  pad: Pad,
  mode: Mode,
  before: Processor,
  after: Processor,
) -> Bool {
  opaque

  effect = effect_on(before, step, pages, pad)
  not effect.is_past_the_pages
    and (step.kind.head is not :load or before.varying_bytes[before.value(step.right)] == 0)
    and (step.kind.head is not :pad or mode is :single)
    and (step.kind.head is not :tone or mode is not :traced)
    and after.note == (if step.kind.head is :tone { effect.note } else { before.note })
    and (every at in 0..register_count {
      after.registers[at]
        == if is_written(step, at) { effect.written } else { before.registers[at] }
    })
    and every at in 0..256 {
      if step.kind.tail is :store and at == effect.address {
        after.machine.memory[at] == effect.stored and after.varying_bytes[at] == 0
      } else {
        after.machine.memory[at] == before.machine.memory[at]
          and after.varying_bytes[at] == before.varying_bytes[at]
      }
    }
}

pub spec fn values_of(processor: Processor, pad: Pad) -> Core {
  Core { memory: processor.machine.memory, registers: processor.registers, pad, is_heard: true }
}

pub spec fn effect_on(processor: Processor, step: Step, pages: Pages, pad: Pad) -> model.Effect {
  values_of(processor, pad).effect(step, pages)
}

// The trace has the byte that a step reads, and the one that it writes.
pub spec fn notes_bytes(
  step: Step,
  read_at: u8,
  written_at: u8,
  before: Trace,
  after: Trace,
) -> Bool {
  opaque

  every at in 0..256 {
    is_fresh = step.kind.head is :load and at == read_at and before.writes[at] == 0
    is_stored = step.kind.tail is :store and at == written_at
    (if before.reads[at] != 0 or is_fresh { after.reads[at] != 0 })
      and (after.writes[at] != 0) == (before.writes[at] != 0 or is_stored)
  }
}

// The processor has gone from `before` to `after` by its next step.
pub spec fn takes_step(
  step: Step,
  pages: Pages,
  pad: Pad,
  mode: Mode,
  before: Reached,
  after: Reached,
) -> Bool {
  (was, now) = (before.processor, after.processor)
  changes_values(step, pages, pad, mode, was, now)
    and step.touched & was.varying_registers == 0
    and (was.registers[zero_register] == 0 and now.varying_registers == was.varying_registers)
    and (not was.has_ended and not now.has_ended and now.fuel == was.fuel - step.cost)
    and if step.kind is :call {
      (was.depth < max_call_depth and now.depth == was.depth + 1 and now.next == step.target)
        and every at in 0..max_call_depth {
          after.stack[at] == if at == was.depth { was.next + 1 } else { before.stack[at] }
        }
    } else if step.kind is :ret {
      after.stack == before.stack
        and now.depth == was.depth - 1
        and now.next == before.stack[now.depth]
    } else {
      jumps = effect_on(was, step, pages, pad).jumps
      (after.stack == before.stack and now.depth == was.depth)
        and now.next == if jumps { Int(step.target) } else { was.next + 1 }
    }
}

pub spec fn pad_for(mode: Mode, pad: Pad) -> Pad? {
  if mode is :single { pad } else { none }
}

// Any core that has the processor's values for what a step reads takes the same step.
pub proof fn steps_with(steps: [Step], pages: Pages, pad: Pad, was: Processor, core: Core) {
  require was.next < steps.size <= console.max_code_size, core.next == was.next, not core.has_ended

  spec step = steps[was.next]
  spec effect = effect_on(was, step, pages, pad)

  require model.agree_for(step, values_of(was, pad), core), not effect.is_past_the_pages
  require core.fuel >= step.cost, 0 <= core.depth <= max_call_depth
  require step.kind is not :call or core.depth < max_call_depth
  require step.kind is not :ret or core.depth > 0

  claim keeps(steps, pages, core, core.after(step, pages))
  claim model.has_effect(step, effect, core, core.after(step, pages))

  model.effect_is_by_what_is_read(step, pages, values_of(was, pad), core)
}

pub proof fn step_keeps_all(
  steps: [Step],
  pages: Pages,
  pad: Pad,
  mode: Mode,
  start: Reached,
  before: Reached,
  after: Reached,
) {
  require program.are_sound(steps), before.processor.next < steps.size
  require takes_step(steps[before.processor.next], pages, pad, mode, before, after)
  require keeps_all(steps, pages, pad_for(mode, pad), start, before)

  claim keeps_all(steps, pages, pad_for(mode, pad), start, after)

  prove every own: Own {
    if mode is not :single or pad == own.pad {
      keeps(
        steps,
        pages,
        view(start.processor, start.stack, own),
        view(after.processor, after.stack, own),
      )
    }
  } by {
    step_keeps_one(steps, pages, pad, mode, before, after, own)
  }
}

proof fn step_keeps_one(
  steps: [Step],
  pages: Pages,
  pad: Pad,
  mode: Mode,
  before: Reached,
  after: Reached,
  own: Own,
) {
  spec was = before.processor

  require program.are_sound(steps), was.next < steps.size
  require takes_step(steps[was.next], pages, pad, mode, before, after)
  require mode is not :single or pad == own.pad

  claim keeps(steps, pages, view(was, before.stack, own), view(after.processor, after.stack, own))

  (step, core) = (steps[was.next], view(was, before.stack, own))
  unfold changes_values(step, pages, pad, mode, was, after.processor)
  prove is_marked(step)
  apart(step.touched, was.varying_registers)
  steps_with(steps, pages, pad, was, core)
  model.alike_end_alike(
    steps,
    pages,
    core.after(step, pages),
    view(after.processor, after.stack, own),
  )
}

pub proof fn apart(a: Registers, b: Registers) {
  require a & b == 0

  claim every at in 0..register_count { not (has_bit(a, at) and has_bit(b, at)) }
}

// The frame ends here for every machine, at the end of the code or at a step that stops it.
pub spec fn ends_here(steps: [Step], pages: Pages, was: Processor, fault: console.Fault?) -> Bool {
  if was.next >= steps.size { return fault is none }

  step = steps[was.next]
  was.fuel >= step.cost and step.touched & was.varying_registers == 0 and match fault {
    none => step.kind is :ret and was.depth == 0
    some(:calls_too_deep) => step.kind is :call and was.depth == max_call_depth
    some(:no_such_page) =>
      step.kind.head is :rom and value_of(was.registers, step.left) >= pages.size
    some(:out_of_time) => false
  }
}

pub proof fn ending_keeps_all(
  steps: [Step],
  pages: Pages,
  pad: Pad?,
  start: Reached,
  before: Reached,
  after: Reached,
) {
  spec (was, now) = (before.processor, after.processor)

  require program.are_sound(steps), not was.has_ended, ends_here(steps, pages, was, now.fault)
  require now.has_ended, now.note == was.note
  require now.machine == was.machine, now.varying_bytes == was.varying_bytes
  require keeps_all(steps, pages, pad, start, before)

  claim keeps_all(steps, pages, pad, start, after)

  if was.next < steps.size { apart(steps[was.next].touched, was.varying_registers) }

  prove every own: Own {
    view(was, before.stack, own).ending(steps, pages)
      == view(now, after.stack, own).ending(steps, pages)
  }
}

pub proof fn entering_keeps_all(steps: [Step], pages: Pages, before: Reached) {
  spec was = before.processor

  require program.are_sound(steps), was.is_sound(), not was.has_ended
  require was.next < steps.size, steps[was.next].kind is :enter_loop

  spec after = Reached { ..before, processor: Processor { ..was, next: was.next + 1 } }
  claim keeps_all(steps, pages, none, before, after)

  step_keeps_all(steps, pages, 0, :group, before, before, after)
}

// At the start of a frame, a machine is bound for what the bare console gives.
pub proof fn frame_starts(
  steps: [Step],
  cartridge: Cartridge,
  started: Processor,
  stack: Returns,
  own: Own,
) {
  require program.are_sound(steps), translation.runs_as(steps, cartridge), own.spare_fuel == 0
  require started == Processor { machine: started.machine, varying_bytes: started.varying_bytes }

  spec core = view(started, stack, own)
  spec wanted = bare.frame(cartridge, Machine { memory: core.memory }, own.pad)
  claim core.ending(steps, cartridge.pages) == some(translation.heard(wanted, own.is_heard))

  fresh = Core { memory: core.memory, pad: own.pad, is_heard: own.is_heard }
  model.alike_end_alike(steps, cartridge.pages, core, fresh)
}
