// Which registers matter at each place in a program.

import ./console { register_count, zero_register }
import ./program { Head, Step, Tail }

// A bit for each register.
pub type Registers = u16

// The zero register has no bit, since it's never written.
pub fn bit(register: u8) -> Registers {
  claim every each in 0..register_count { has_bit(result, each) == (each == register) }

  if register < zero_register { u16(1) << register } else { 0 }
}

// Whether a step's head reads its left, reads its right and writes the register.
table head_usage(head: Head) -> (Bool, Bool, Bool) {
  :nothing      => (false, false, false)
  :pad          => (false, false, true)
  :tone         => (false, true, false)
  :set or :load => (false, true, true)
  else          => (true, true, true)
}

// Whether its tail reads the register and the operand. A test that always jumps reads neither.
fn tail_usage(step: Step) -> (Bool, Bool) {
  match step.kind.tail {
    :store | :compare => (true, true)
    :test => (not always_jumps(step), false)
    :call | :ret | :enter_loop | :nothing => (false, false)
  }
}

fn always_jumps(step: Step) -> Bool { step.window.size >= 256 }

// The tail sees what the head wrote, and that doesn't count as a read.
pub spec fn is_read(step: Step, register: Int) -> Bool {
  (reads_left, reads_right, _) = head_usage(step.kind.head)
  (reads_register, reads_operand) = tail_usage(step)
  by_tail = (reads_register and register == step.register)
    or (reads_operand and register == step.operand.register)
  (reads_left and register == step.left.register)
    or (reads_right and register == step.right.register)
    or (by_tail and not is_written(step, register))
}

pub spec fn is_written(step: Step, register: Int) -> Bool {
  head_usage(step.kind.head).2 and register == step.register
}

fn reads(step: Step) -> Registers {
  claim every each in 0..register_count { has_bit(result, each) == is_read(step, each) }

  (reads_left, reads_right, _) = head_usage(step.kind.head)
  (reads_register, reads_operand) = tail_usage(step)
  by_head = bit_if(reads_left, step.left.register) | bit_if(reads_right, step.right.register)
  by_tail = bit_if(reads_register, step.register) | bit_if(reads_operand, step.operand.register)
  by_head | (by_tail & ~writes(step))
}

fn writes(step: Step) -> Registers {
  claim every each in 0..register_count { has_bit(result, each) == is_written(step, each) }

  bit_if(head_usage(step.kind.head).2, step.register)
}

fn bit_if(is_used: Bool, register: u8) -> Registers {
  claim every each in 0..register_count { has_bit(result, each) == (is_used and each == register) }

  if is_used { bit(register) } else { 0 }
}

// Whether the next step to run may be the one after this, and whether it may be the target.
fn may_go_on(step: Step) -> Bool {
  match step.kind.tail {
    :test => not always_jumps(step)
    :call | :ret => false
    :store | :compare | :enter_loop | :nothing => true
  }
}

fn may_jump(step: Step) -> Bool { step.kind.tail is :test | :compare | :call }

pub spec fn is_live(steps: [Step], address: Int, register: Int) -> Bool {
  0 <= address < steps.size and has_bit(steps[address].live, register)
}

pub spec fn follows_a_call(steps: [Step], address: Int) -> Bool {
  0 < address <= steps.size and steps[address - 1].kind is :call
}

// Whether the step at `to` may be the next to run after the one at `from`.
pub spec fn may_follow(steps: [Step], from: Int, to: Int) -> Bool {
  require 0 <= from < steps.size

  step = steps[from]
  (may_go_on(step) and to == from + 1)
    or (may_jump(step) and to == step.target)
    or (step.kind is :ret and follows_a_call(steps, to))
}

// A step says which registers it touches, and those that it reads are live there.
pub spec fn is_marked(step: Step) -> Bool {
  every each in 0..register_count {
    has_bit(step.touched, each) == (is_read(step, each) or is_written(step, each))
      and (if is_read(step, each) { has_bit(step.live, each) })
  }
}

// So is any that's live afterward, unless the step writes it.
pub spec fn are_marked(steps: [Step]) -> Bool {
  opaque

  (every step in steps { is_marked(step) }) and every from in 0..steps.size {
    every to in 0..steps.size {
      if may_follow(steps, from, to) { passes_back(steps[from], steps[from].live, steps[to].live) }
    }
  }
}

pub spec fn passes_back(step: Step, live: Registers, later: Registers) -> Bool {
  later & ~writes(step) & ~live == 0
}

pub proof fn passes_each_back(step: Step, later: Registers) {
  require passes_back(step, step.live, later)

  claim every each in 0..register_count {
    if has_bit(later, each) and not is_written(step, each) { has_bit(step.live, each) }
  }
}

// All that the rounds ask about a step, so that it's only worked out once.
data Flow { reads: Registers, writes: Registers, may_go_on: Bool, may_jump: Bool }

fn flow_of(step: Step) -> Flow {
  Flow {
    reads: reads(step),
    writes: writes(step),
    may_go_on: may_go_on(step),
    may_jump: may_jump(step),
  }
}

// Fills in each step's `touched` and `live`.
pub fn mark(edit steps: [Step]) {
  claim are_marked(steps)
  claim steps.size == old steps.size
  claim every at in 0..steps.size {
    steps[at] == Step { ..(old steps)[at], touched: steps[at].touched, live: steps[at].live }
  }

  flows = steps.map(flow_of)
  live = live_registers(steps, flows)
  for at in 0..steps.size {
    invariant every done in 0..at {
      step = (old steps)[done]
      steps[done] == Step { ..step, touched: reads(step) | writes(step), live: live[done] }
    }

    (steps[at].touched, steps[at].live) = (flows[at].reads | flows[at].writes, live[at])
  }
}

// Ordinary code settles in a few rounds. A long chain of backward jumps takes a round for each.
const max_rounds = 16

// For each step, and the end of the code, the registers that may be read from there on before
// they're written. A `ret` is taken to go back to any call. If this doesn't settle, every register
// counts as live, which is always safe.
fn live_registers(steps: [Step], flows: [Flow]) -> List<Registers> {
  require flows.size == steps.size
  proved require every at, flow in flows { flow == flow_of(steps[at]) }

  claim result.size == steps.size + 1
  claim every at in 0..steps.size { reads(steps[at]) & ~result[at] == 0 }
  claim every from in 0..steps.size {
    every to in 0..steps.size {
      if may_follow(steps, from, to) { passes_back(steps[from], result[from], result[to]) }
    }
  }

  var live = List.filled(steps.size + 1, Registers(0)), after_calls: Registers = 0
  for _ in 0..max_rounds {
    var has_changed = false
    for at, step in reverse steps {
      invariant if not has_changed {
        every done in at..steps.size { is_settled(steps, live, after_calls, done) }
      }

      flow = flows[at]
      onward = if flow.may_go_on { live[at + 1] } else { 0 }
      at_target = if flow.may_jump { live[min(step.target, steps.size)] } else { 0 }
      later = onward | at_target | (if step.kind is :ret { after_calls } else { 0 })
      now = flow.reads | (later & ~flow.writes)
      returned_to = after_calls | (if step.kind is :call { live[at + 1] } else { 0 })
      if now != live[at] or returned_to != after_calls {
        (live[at], after_calls, has_changed) = (now, returned_to, true)
      }
    }

    if not has_changed { return live }
  }

  List.filled(steps.size + 1, Registers.max_value())
}

spec fn is_settled(steps: [Step], live: [Registers], after_calls: Registers, at: Int) -> Bool {
  require 0 <= at < steps.size, live.size == steps.size + 1

  step = steps[at]
  reads(step) & ~live[at] == 0
    and (if may_go_on(step) { passes_back(step, live[at], live[at + 1]) })
    and (if may_jump(step) {
      passes_back(step, live[at], live[min(step.target, steps.size)])
    })
    and (if step.kind is :ret { passes_back(step, live[at], after_calls) })
    and (if step.kind is :call { live[at + 1] & ~after_calls == 0 })
}

pub proof fn touches_nothing(step: Step) {
  require is_marked(step)

  claim if step.kind is :call | :ret | :enter_loop { step.touched == 0 }
}
