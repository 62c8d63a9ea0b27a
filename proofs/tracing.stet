// Why a traced run holds for any machine that starts with the same inputs.

import ../console { Pad, max_call_depth, register_count }
import ../liveness { is_marked }
import ../processor { Processor, Returns, Trace }
import ../program { Step }
import ./model { Core, Pages, keeps }
import ./sharing { Reached, changes_values, effect_on, mixed_bytes, mixed_registers, notes_bytes }

// The core is where the run started, with the values that it read and the fuel that it used.
pub spec fn starts_like(core: Core, start: Processor, reached: Reached) -> Bool {
  (not core.has_ended and core.next == start.next and core.depth == start.depth)
    and core.fuel >= start.fuel - reached.processor.fuel
    and (every at in 0..register_count {
      if has_bit(reached.trace.inputs, at) { core.registers[at] == start.registers[at] }
    })
    and every at in 0..256 {
      if reached.trace.reads[at] != 0 { core.memory[at] == start.machine.memory[at] }
    }
}

spec fn stacked(below: Returns, depth: Int, above: Returns) -> Returns {
  opaque

  claim every at in 0..max_call_depth {
    result[at] == if at < depth { below[at] } else { above[at] }
  }

  var stack = below
  for at in 0..max_call_depth {
    stack[at] = if at < depth { below[at] } else { above[at] }
  }

  stack
}

// The core with the run's changes made to it.
pub spec fn patched(core: Core, start: Processor, reached: Reached) -> Core {
  (now, trace) = (reached.processor, reached.trace)
  Core {
    ..core,
    memory: mixed_bytes(core.memory, trace.writes, now.machine.memory),
    registers: mixed_registers(core.registers, trace.touched, now.registers),
    returns: stacked(core.returns, start.depth, reached.stack),
    depth: now.depth,
    next: now.next,
    fuel: core.fuel - (start.fuel - now.fuel),
  }
}

// The trace has all that the run has changed, and the run would do the same on any such core.
pub spec fn is_traced(steps: [Step], pages: Pages, start: Processor, reached: Reached) -> Bool {
  opaque

  has_all_changes(start, reached) and every core: Core {
    if starts_like(core, start, reached) {
      keeps(steps, pages, core, patched(core, start, reached))
    }
  }
}

spec fn has_all_changes(start: Processor, reached: Reached) -> Bool {
  (now, trace) = (reached.processor, reached.trace)
  (every at in 0..register_count {
    has_bit(trace.touched, at) or now.registers[at] == start.registers[at]
  })
    and every at in 0..256 {
      trace.writes[at] != 0 or now.machine.memory[at] == start.machine.memory[at]
    }
}

pub proof fn empty_trace_holds(steps: [Step], pages: Pages, start: Reached) {
  require program.are_sound(steps), start.trace == Trace {}

  claim is_traced(steps, pages, start.processor, start)

  prove every core: Core {
    if starts_like(core, start.processor, start) {
      keeps(steps, pages, core, patched(core, start.processor, start))
    }
  } by {
    model.alike_end_alike(steps, pages, core, patched(core, start.processor, start))
  }
}

// The processor has taken its next step, and noted it in the trace.
pub spec fn traces_step(
  step: Step,
  pages: Pages,
  pad: Pad,
  before: Reached,
  after: Reached,
) -> Bool {
  (was, earlier, later) = (before.processor, before.trace, after.trace)
  written_at = effect_on(was, step, pages, pad).address
  sharing.takes_step(step, pages, pad, :traced, before, after)
    and notes_bytes(step, was.value(step.right), written_at, earlier, later)
    and later.inputs == earlier.inputs | (step.touched & step.live & ~earlier.touched)
    and later.touched == earlier.touched | step.touched
}

pub proof fn step_is_traced(
  steps: [Step],
  pages: Pages,
  pad: Pad,
  start: Processor,
  before: Reached,
  after: Reached,
) {
  spec was = before.processor

  require program.are_sound(steps), was.next < steps.size
  require traces_step(steps[was.next], pages, pad, before, after)
  require is_traced(steps, pages, start, before),
    min(was.depth, after.processor.depth) >= start.depth

  claim is_traced(steps, pages, start, after)

  prove every core: Core {
    if starts_like(core, start, after) { keeps(steps, pages, core, patched(core, start, after)) }
  } by {
    step_is_repeated(steps, pages, pad, start, before, after, core)
  }
}

proof fn noted_registers(step: Step, earlier: Trace, later: Trace) {
  require later.inputs == earlier.inputs | (step.touched & step.live & ~earlier.touched)
  require later.touched == earlier.touched | step.touched

  claim every at in 0..register_count {
    (is_new, is_old) = (has_bit(step.touched, at), has_bit(earlier.touched, at))
    has_bit(later.touched, at) == (is_old or is_new)
      and has_bit(later.inputs, at)
        == (has_bit(earlier.inputs, at) or (is_new and has_bit(step.live, at) and not is_old))
  }
}

proof fn step_is_repeated(
  steps: [Step],
  pages: Pages,
  pad: Pad,
  start: Processor,
  before: Reached,
  after: Reached,
  core: Core,
) {
  spec was = before.processor

  require program.are_sound(steps), was.next < steps.size
  require traces_step(steps[was.next], pages, pad, before, after)
  require has_all_changes(start, before), min(was.depth, after.processor.depth) >= start.depth
  require starts_like(core, start, after)

  claim starts_like(core, start, before)
  claim keeps(steps, pages, patched(core, start, before), patched(core, start, after))

  (step, here) = (steps[was.next], patched(core, start, before))
  written_at = effect_on(was, step, pages, pad).address
  unfold changes_values(step, pages, pad, :traced, was, after.processor)
  unfold notes_bytes(step, was.value(step.right), written_at, before.trace, after.trace)
  prove is_marked(step)
  noted_registers(step, before.trace, after.trace)
  sharing.steps_with(steps, pages, pad, was, here)
  model.alike_end_alike(steps, pages, here.after(step, pages), patched(core, start, after))
}
