// Why a translated program ends each frame as the cartridge does.

import ../console { Cartridge, Instruction, Machine, Operand, Output, Pad, max_call_depth }
import ../liveness { follows_a_call }
import ../program { Address, Label, Step }
import ./bare { Bare }
import ./model { Core, operation_of }

// What the bare console gives, for a lane that may not be heard.
pub spec fn heard(ending: (Machine, Output), is_heard: Bool) -> (Machine, Output) {
  (ending.0, if is_heard { ending.1 } else { Output {} })
}

pub spec fn runs_as(steps: [Step], cartridge: Cartridge) -> Bool {
  opaque

  every machine: Machine {
    every pad: Pad {
      every is_heard: Bool {
        Core { memory: machine.memory, pad, is_heard }.ending(steps, cartridge.pages)
          == some(heard(bare.frame(cartridge, machine, pad), is_heard))
      }
    }
  }
}

// How many of a step's instructions are in its head.
pub spec fn head_cost(step: Step) -> Int {
  if step.kind.tail is :nothing | :enter_loop { step.cost } else { step.cost - 1 }
}

pub spec fn head_stands_for(step: Step, code: [Instruction], at: Int) -> Bool {
  count = head_cost(step)
  if step.kind.head is :nothing { return count == 0 }
  if not (1 <= count <= 2 and 0 <= at <= code.size - count) { return false }

  (first, main) = (code[at], code[at + count - 1])
  (main.operation, main.register, main.operand)
      == (operation_of(step.kind.head), step.register, step.right)
    and if count == 1 {
      step.left == Operand { register: step.register }
    } else {
      (first.operation is :set and first.register == step.register and first.operand == step.left)
        and step.right.register != step.register
        and step.kind.head is not :tone
    }
}

// This leaves out the target, which `are_placed` covers.
pub spec fn tail_stands_for(step: Step, last: Instruction) -> Bool {
  has_its_parts = last.register == step.register and last.operand == step.operand
  is_conditional = last.operation is :jeq | :jne | :jlt | :jge and has_its_parts
  match step.kind.tail {
    :store => last.operation is :store and has_its_parts
    :call => last.operation is :call
    :ret => last.operation is :ret
    :test => if last.operation is :jump {
      step.window.size == 256
    } else {
      is_conditional
        and last.operand.register == console.zero_register
        and step.window == program.window_of(last.operation, last.operand.offset)
    }
    :compare => is_conditional and step.window == program.window_of(last.operation, 1)
    :enter_loop | :nothing => true
  }
}

// The step is the instructions from `at` on. A head that may fault has no tail.
pub spec fn stands_for(step: Step, cartridge: Cartridge, at: Int) -> Bool {
  opaque

  code = cartridge.code
  0 <= at < code.size
    and at + step.cost <= code.size
    and head_stands_for(step, code, at)
    and (step.cost == 0 or tail_stands_for(step, code[at + step.cost - 1]))
    and if step.kind.head is :rom and step.kind.tail is not :nothing {
      step.left.register == console.zero_register and step.left.offset < cartridge.pages.size
    }
}

// `origins` has the address of each step's first instruction, and then the end of the code.
pub spec fn are_placed(steps: [Step], origins: [Int], cartridge: Cartridge) -> Bool {
  opaque

  origins.size == steps.size + 1
    and steps.size <= console.max_code_size
    and origins[0] == 0
    and origins[steps.size] == cartridge.code.size
    and every at in 0..steps.size { is_placed(steps, origins, cartridge, at) }
}

pub spec fn is_placed(steps: [Step], origins: [Int], cartridge: Cartridge, at: Int) -> Bool {
  require 0 <= at < steps.size, origins.size == steps.size + 1

  (step, code, end) = (steps[at], cartridge.code, origins[at + 1])
  stands_for(step, cartridge, origins[at])
    and end == origins[at] + step.cost
    and if step.kind.tail is :test | :compare | :call {
      0 < end <= code.size
        and step.target <= steps.size
        and origins[step.target] == min(code[end - 1].target, code.size)
    }
}

// Each of the first `count` instructions has had its target labeled, and so has each loop's end.
pub spec fn are_labels(labels: [Label], code: [Instruction], count: Int) -> Bool {
  labels.size == code.size
    and count <= code.size
    and (every at in 0..count {
      if code[at].operation is :jump | :jeq | :jne | :jlt | :jge | :call {
        code[at].target >= code.size or labels[code[at].target].is_target
      }
    })
    and every at, label in labels {
      label.loop_end == 0
        or (label.loop_end > at
          and (label.loop_end >= code.size or labels[label.loop_end].is_target))
    }
}

// The steps stand for the code up to `end`, and their targets are still instructions' addresses.
pub spec fn are_joined(
  steps: [Step],
  origins: [Int],
  cartridge: Cartridge,
  labels: [Label],
  end: Int,
) -> Bool {
  origins.size == steps.size + 1
    and origins[0] == 0
    and origins[steps.size] == end
    and every at in 0..steps.size {
      is_joined(steps[at], origins[at], origins[at + 1], cartridge, labels)
    }
}

pub spec fn is_joined(
  step: Step,
  at: Int,
  end: Int,
  cartridge: Cartridge,
  labels: [Label],
) -> Bool {
  (stands_for(step, cartridge, at) and step.is_sound() and end == at + step.cost)
    and (0 <= at < labels.size and end <= cartridge.code.size)
    and match step.kind.tail {
      :enter_loop => step.target != 0 and step.target == labels[at].loop_end
      :nothing => true
      else => end > 0 and step.target == cartridge.code[end - 1].target
    }
}

proof fn origins_rise(
  steps: [Step],
  origins: [Int],
  cartridge: Cartridge,
  labels: [Label],
  from: Int,
  to: Int,
) {
  require are_joined(steps, origins, cartridge, labels, cartridge.code.size)
  require 0 <= from <= to <= steps.size
  decreases to - from

  claim origins[from] <= origins[to]

  if from < to {
    origins_rise(steps, origins, cartridge, labels, from, to - 1)
  }
}

pub proof fn aimed_steps_are_placed(
  joined: [Step],
  steps: [Step],
  origins: [Int],
  addresses: [Address],
  labels: [Label],
  cartridge: Cartridge,
) {
  spec size = cartridge.code.size

  require are_labels(labels, cartridge.code, size),
    are_joined(joined, origins, cartridge, labels, size)
  require steps.size <= console.max_code_size
  require addresses.size == size + 1, addresses[size] == joined.size, steps.size == joined.size
  require every label in 0..size {
    if labels[label].is_target {
      addresses[label] < steps.size and origins[addresses[label]] == label
    }
  }

  require every at, step in steps {
    target = program.aimed(joined, addresses, at)
    step == Step { ..joined[at], target, touched: step.touched, live: step.live }
  }

  claim are_placed(steps, origins, cartridge)
  claim every at, step in steps {
    step.is_sound() and (step.kind is not :enter_loop or step.target > at)
  }

  prove every at in 0..steps.size {
    is_placed(steps, origins, cartridge, at)
      and (steps[at].kind is not :enter_loop or steps[at].target > at)
  } by {
    prove is_joined(joined[at], origins[at], origins[at + 1], cartridge, labels)
    unfold stands_for(joined[at], cartridge, origins[at])
    label = min(joined[at].target, size)
    to = addresses[label]
    if joined[at].kind.tail is :test | :compare | :call | :enter_loop {
      if to <= at { origins_rise(joined, origins, cartridge, labels, to, at) }
    }
  }
}

// The bare console in the same state as a core, but for the addresses.
spec fn bare_of(core: Core, stack: [Int; max_call_depth], next: Int) -> Bare {
  note: u8? = if core.note == 0 { none } else { core.note }
  Bare {
    memory: core.memory,
    registers: core.registers,
    returns: stack,
    depth: core.depth,
    next,
    note,
  }
}

spec fn return_alike(
  steps: [Step],
  origins: [Int],
  core: Core,
  stack: [Int; max_call_depth],
) -> Bool {
  origins.size == steps.size + 1
    and 0 <= core.depth <= max_call_depth
    and every at in 0..core.depth {
      follows_a_call(steps, core.returns[at]) and origins[core.returns[at]] == stack[at]
    }
}

pub proof fn placed_steps_run_as(steps: [Step], origins: [Int], cartridge: Cartridge) {
  require are_placed(steps, origins, cartridge)

  claim runs_as(steps, cartridge)

  prove every machine: Machine {
    every pad: Pad {
      every is_heard: Bool {
        Core { memory: machine.memory, pad, is_heard }.ending(steps, cartridge.pages)
          == some(heard(bare.frame(cartridge, machine, pad), is_heard))
      }
    }
  } by {
    core = Core { memory: machine.memory, pad, is_heard }
    ends_as_bare(steps, origins, cartridge, core, [0; max_call_depth])
  }
}

proof fn ends_as_bare(
  steps: [Step],
  origins: [Int],
  cartridge: Cartridge,
  core: Core,
  stack: [Int; max_call_depth],
) {
  require are_placed(steps, origins, cartridge), return_alike(steps, origins, core, stack)
  require 0 <= core.next <= steps.size, core.fuel >= 0, not core.has_ended
  decreases (core.fuel, steps.size - core.next)

  spec now = bare_of(core, stack, origins[core.next])
  claim core.ending(steps, cartridge.pages)
    == some(heard(now.ending(cartridge, core.pad, core.fuel), core.is_heard))

  pages = cartridge.pages
  if core.next == steps.size { return }

  (step, at) = (steps[core.next], origins[core.next])
  prove is_placed(steps, origins, cartridge, core.next)
  if core.stops_at(step, pages) {
    stops_as_bare(step, cartridge, core, stack, at)
    return
  }

  prove not core.is_lost(steps, step)
  (middle, after) = (core.after_head(step, pages), core.after(step, pages))
  stack_after = pushed(step, core.depth, stack, at)
  head_runs_as_bare(step, cartridge, core, stack, at)
  if step.kind.tail is not :nothing | :enter_loop {
    tail_runs_as_bare(step, cartridge, middle, stack, at)
  }

  ends_as_bare(steps, origins, cartridge, after, stack_after)
}

spec fn pushed(
  step: Step,
  depth: Int,
  stack: [Int; max_call_depth],
  at: Int,
) -> [Int; max_call_depth] {
  var after = stack
  if step.kind is :call and 0 <= depth < max_call_depth and 0 <= at < 0xffff {
    after[depth] = at + 1
  }

  after
}

// The bare console's next instruction after a step, or the end of the code.
spec fn next_after(
  step: Step,
  cartridge: Cartridge,
  middle: Core,
  stack: [Int; max_call_depth],
  at: Int,
) -> Int {
  end = at + step.cost
  if step.kind is :ret and 0 < middle.depth <= max_call_depth { return stack[middle.depth - 1] }
  if (step.kind is :call or middle.jumps(step)) and 0 < end <= cartridge.code.size {
    return min(cartridge.code[end - 1].target, cartridge.code.size)
  }

  end
}

proof fn head_runs_as_bare(
  step: Step,
  cartridge: Cartridge,
  core: Core,
  stack: [Int; max_call_depth],
  at: Int,
) {
  require head_stands_for(step, cartridge.code, at), core.fuel >= head_cost(step)
  require step.kind.head is not :rom
    or bare.value_of(core.registers, step.left) < cartridge.pages.size

  spec middle = bare_of(core.after_head(step, cartridge.pages), stack, at + head_cost(step))
  claim bare_of(core, stack, at).ending(cartridge, core.pad, core.fuel)
    == middle.ending(cartridge, core.pad, core.fuel - head_cost(step))
}

proof fn tail_runs_as_bare(
  step: Step,
  cartridge: Cartridge,
  middle: Core,
  stack: [Int; max_call_depth],
  at: Int,
) {
  require stands_for(step, cartridge, at), step.kind.tail is not :nothing | :enter_loop
  require middle.fuel >= step.cost, 0 <= middle.next < 0xffff, 0 <= middle.depth <= max_call_depth
  require step.kind is not :call or middle.depth < max_call_depth
  require step.kind is not :ret or middle.depth > 0

  spec before = bare_of(middle, stack, at + head_cost(step))
  spec after = bare_of(
    middle.after_tail(step),
    pushed(step, middle.depth, stack, at),
    next_after(step, cartridge, middle, stack, at),
  )
  claim before.ending(cartridge, middle.pad, middle.fuel - head_cost(step))
    == after.ending(cartridge, middle.pad, middle.fuel - step.cost)
}

// A step that there's no time to finish changes nothing that lasts.
proof fn stops_as_bare(
  step: Step,
  cartridge: Cartridge,
  core: Core,
  stack: [Int; max_call_depth],
  at: Int,
) {
  require stands_for(step, cartridge, at), core.stops_at(step, cartridge.pages), core.fuel >= 0

  claim heard(bare_of(core, stack, at).ending(cartridge, core.pad, core.fuel), core.is_heard)
    == core.outcome(core.fault_at(step, cartridge.pages))
}
