// Why a remembered loop can be skipped.

part of runner

import ./tracing

// The memo takes one core to the other.
spec fn Memo.leads(self, start: Address, before: Core, after: Core) -> Bool {
  (not before.has_ended
      and before.next == start
      and before.depth == @depth
      and before.fuel >= @cost)
    and after == Core {
      ..before,
      memory: after.memory,
      registers: after.registers,
      next: @exit,
      fuel: before.fuel - @cost,
    }
    and (every at in 0..register_count {
      is_output = has_bit(@output_registers, at)
      (not has_bit(@input_registers, at) or before.registers[at] == @before.registers[at])
        and after.registers[at]
          == if is_output { @after.registers[at] } else { before.registers[at] }
    })
    and every at in 0..256 {
      is_output = @output_bytes.holds(at)
      (not @input_bytes.holds(at) or before.memory[at] == @before.machine.memory[at])
        and after.memory[at]
          == if is_output { @after.machine.memory[at] } else { before.memory[at] }
    }
}

// Wherever it leads, running the loop would too.
spec fn Memo.is_true(self, steps: [Step], pages: Pages, start: Address) -> Bool {
  opaque

  every before: Core {
    every after: Core {
      if @leads(start, before, after) { keeps(steps, pages, before, after) }
    }
  }
}

// Each of the processor's machines has the memo's inputs.
spec fn Memo.suits(self, processor: Processor) -> Bool {
  (processor.depth == @depth and processor.fuel >= @cost)
    and (every at in 0..register_count {
      if has_bit(@input_registers, at) {
        not has_bit(processor.varying_registers, at)
          and processor.registers[at] == @before.registers[at]
      }
    })
    and every at in 0..256 {
      if @input_bytes.holds(at) {
        processor.varying_bytes[at] == 0
          and processor.machine.memory[at] == @before.machine.memory[at]
      }
    }
}

// Each of them has been given its outputs.
spec fn Memo.is_repeated(self, was: Processor, now: Processor) -> Bool {
  (now.next == @exit and now.fuel == was.fuel - @cost and now.depth == was.depth)
    and (now.has_ended, now.note, now.fault) == (was.has_ended, was.note, was.fault)
    and now.registers[zero_register] == was.registers[zero_register]
    and now.varying_registers == was.varying_registers & ~@output_registers
    and (every at in 0..register_count {
      is_output = has_bit(@output_registers, at)
      now.registers[at] == if is_output { @after.registers[at] } else { was.registers[at] }
    })
    and every at in 0..256 {
      if @output_bytes.holds(at) {
        now.machine.memory[at] == @after.machine.memory[at] and now.varying_bytes[at] == 0
      } else {
        now.machine.memory[at] == was.machine.memory[at]
          and now.varying_bytes[at] == was.varying_bytes[at]
      }
    }
}

proof fn repeat_keeps_all(
  memo: Memo,
  steps: [Step],
  pages: Pages,
  stack: Returns,
  was: Processor,
  now: Processor,
) {
  require memo.is_true(steps, pages, was.next), memo.suits(was), memo.is_repeated(was, now)
  require not was.has_ended

  claim keeps_all(
    steps,
    pages,
    none,
    Reached { processor: was, stack },
    Reached { processor: now, stack },
  )
}

proof fn traced_memo_is_true(
  memo: Memo,
  steps: [Step],
  pages: Pages,
  start: Processor,
  reached: Reached,
) {
  spec (now, trace) = (reached.processor, reached.trace)

  require program.are_sound(steps), tracing.is_traced(steps, pages, start, reached)
  require memo.depth == start.depth == now.depth,
    memo.cost == start.fuel - now.fuel,
    memo.exit == now.next
  require memo.input_registers == trace.inputs, memo.output_registers == trace.touched
  require memo.before == State { registers: start.registers, machine: start.machine }
  require memo.after == State { registers: now.registers, machine: now.machine }
  require every at in 0..256 {
    memo.input_bytes.holds(at) == (trace.reads[at] != 0)
      and memo.output_bytes.holds(at) == (trace.writes[at] != 0)
  }

  claim memo.is_true(steps, pages, start.next)

  prove every before: Core {
    every after: Core {
      if memo.leads(start.next, before, after) { keeps(steps, pages, before, after) }
    }
  } by {
    model.alike_end_alike(steps, pages, tracing.patched(before, start, reached), after)
  }
}
