// What a frame does, one step at a time, on one machine. All the fast code is tied to this model:
// whatever it does to a machine's core, the way that its frame ends stays the same.

import ../console { Fault, Machine, Operation, Output, Pad, max_call_depth, register_count }
import ../liveness { are_marked, follows_a_call, is_live, is_marked, is_read, is_written }
import ../processor { Returns, Way }
import ../program { Head, Step }
import ./bare { RegisterFile, value_of, with_byte, with_register }

pub type Pages = [[u8; 256]]

pub spec data Core {
  memory: [u8; 256],
  registers: RegisterFile = [0; register_count + 1],
  returns: Returns = [0; max_call_depth],
  depth: Int = 0,
  next: Int = 0,
  fuel: Int = console.instructions_per_frame,
  has_ended: Bool = false,
  note: u8 = 0,
  fault: Fault? = none,
  pad: Pad,
  // Only one of a group's lanes is heard, and the others' notes and faults aren't kept.
  is_heard: Bool,
}

pub table operation_of(head: Head) -> Operation {
  :set     => :set
  :add     => :add
  :sub     => :sub
  :mask    => :mask
  :merge   => :merge
  :flip    => :flip
  :shl     => :shl
  :shr     => :shr
  :load    => :load
  :rom     => :rom
  :pad     => :pad
  :tone    => :tone
  :nothing => :ret
}

// What a step's head puts in its register.
pub spec fn Core.result_of(self, step: Step, pages: Pages) -> u8 {
  (left, right) = (value_of(@registers, step.left), value_of(@registers, step.right))
  bare.computed(operation_of(step.kind.head), left, right, @memory[right], pages, @pad)
}

pub spec fn Core.after_head(self, step: Step, pages: Pages) -> Core {
  match step.kind.head {
    :nothing => self
    :tone => Core { ..self, note: value_of(@registers, step.right) }
    else => Core {
      ..self,
      registers: with_register(@registers, step.register, @result_of(step, pages)),
    }
  }
}

pub spec fn Core.jumps(self, step: Step) -> Bool {
  (subject, operand) = (@registers[step.register], value_of(@registers, step.operand))
  match step.kind.tail {
    :test => step.window.has(subject)
    :compare => step.window.has(program.comparison(subject, operand))
    else => false
  }
}

pub spec fn Core.after_tail(self, step: Step) -> Core {
  var after = Core { ..self, next: if @jumps(step) { step.target } else { @next + 1 } }
  after.fuel = @fuel - step.cost
  if step.kind.tail is :store {
    after.memory = with_byte(@memory, value_of(@registers, step.operand), @registers[step.register])
  } else if step.kind is :call and 0 <= @depth < max_call_depth and 0 <= @next < 0xffff {
    after.returns[@depth] = u16(@next + 1)
    (after.depth, after.next) = (@depth + 1, step.target)
  } else if step.kind is :ret and 0 < @depth <= max_call_depth {
    (after.depth, after.next) = (@depth - 1, @returns[@depth - 1])
  }

  after
}

pub spec fn Core.after(self, step: Step, pages: Pages) -> Core {
  @after_head(step, pages).after_tail(step)
}

// Whether the frame ends at this step, and not after it.
pub spec fn Core.stops_at(self, step: Step, pages: Pages) -> Bool {
  @fuel < step.cost or @fault_at(step, pages) is not none or (step.kind is :ret and @depth <= 0)
}

pub spec fn Core.fault_at(self, step: Step, pages: Pages) -> Fault? {
  if @fuel < step.cost {
    :out_of_time
  } else if step.kind.head is :rom and value_of(@registers, step.left) >= pages.size {
    :no_such_page
  } else if step.kind is :call and @depth >= max_call_depth {
    :calls_too_deep
  } else {
    none
  }
}

pub spec fn Core.go(self, way: Way) -> Core {
  match way {
    :jump(target) => Core { ..self, next: target }
    :fault(fault) => Core { ..self, has_ended: true, fault }
  }
}

pub spec fn Core.outcome(self, fault: Fault?) -> (Machine, Output) {
  note: u8? = if @note == 0 { none } else { @note }
  (Machine { memory: @memory }, if @is_heard { Output { note, fault } } else { Output {} })
}

// No translated program gets a core into such a state.
pub spec fn Core.is_lost(self, steps: [Step], step: Step) -> Bool {
  not 0 <= @depth <= max_call_depth
    or @next >= 0xffff
    or (step.cost == 0 and step.kind is not :enter_loop)
    or (step.kind is :ret and @depth > 0 and not follows_a_call(steps, @returns[@depth - 1]))
}

// How the frame ends, or none if the core gets lost on the way.
pub spec fn Core.ending(self, steps: [Step], pages: Pages) -> (Machine, Output)? {
  opaque

  decreases (@fuel, steps.size - @next)

  if @has_ended { return @outcome(@fault) }
  if not 0 <= @next < steps.size { return @outcome(none) }

  step = steps[@next]
  if @stops_at(step, pages) { return @outcome(@fault_at(step, pages)) }
  if @is_lost(steps, step) { return none }
  @after(step, pages).ending(steps, pages)
}

// Nothing is lost by going from one core to the other.
pub spec fn keeps(steps: [Step], pages: Pages, before: Core, after: Core) -> Bool {
  before.ending(steps, pages) is none or after.ending(steps, pages) == before.ending(steps, pages)
}

// Two cores that differ only in what the rest of the frame can't see.
pub spec fn are_alike(steps: [Step], a: Core, b: Core) -> Bool {
  (every at in 0..256 { a.memory[at] == b.memory[at] })
    and (a.has_ended, a.is_heard) == (b.has_ended, b.is_heard)
    and (if a.is_heard {
      a.note == b.note and (if a.has_ended { a.fault == b.fault })
    })
    and if not a.has_ended {
      (a.next, a.depth, a.fuel, a.pad) == (b.next, b.depth, b.fuel, b.pad)
        and (every at in 0..max_call_depth {
          if at < a.depth { a.returns[at] == b.returns[at] }
        })
        and every at in 0..register_count {
          if is_live(steps, a.next, at) { a.registers[at] == b.registers[at] }
        }
    }
}

// The two have the same values in all that a step reads.
pub spec fn agree_for(step: Step, a: Core, b: Core) -> Bool {
  address = value_of(a.registers, step.right)
  (every at in 0..register_count {
    if is_read(step, at) { a.registers[at] == b.registers[at] }
  })
    and (if step.kind.head is :load { a.memory[address] == b.memory[address] })
    and (if step.kind.head is :pad { a.pad == b.pad })
}

// What a step does, apart from its calls and its fuel.
pub spec data Effect {
  is_past_the_pages: Bool,
  written: u8,
  note: u8,
  address: u8,
  stored: u8,
  jumps: Bool,
}

pub spec fn Core.effect(self, step: Step, pages: Pages) -> Effect {
  opaque

  (head, is_store) = (step.kind.head, step.kind.tail is :store)
  middle = @after_head(step, pages)
  Effect {
    is_past_the_pages: head is :rom and value_of(@registers, step.left) >= pages.size,
    written: if head is :nothing | :tone { 0 } else { @result_of(step, pages) },
    note: if head is :tone { value_of(@registers, step.right) } else { 0 },
    address: if is_store { value_of(middle.registers, step.operand) } else { 0 },
    stored: if is_store { middle.registers[step.register] } else { 0 },
    jumps: middle.jumps(step),
  }
}

// `after` is `before` with just that effect.
pub spec fn has_effect(step: Step, effect: Effect, before: Core, after: Core) -> Bool {
  (every at in 0..register_count {
    after.registers[at] == if is_written(step, at) { effect.written } else { before.registers[at] }
  })
    and (every at in 0..256 {
      is_stored = step.kind.tail is :store and at == effect.address
      after.memory[at] == if is_stored { effect.stored } else { before.memory[at] }
    })
    and after.note == (if step.kind.head is :tone { effect.note } else { before.note })
    and after.fuel == before.fuel - step.cost
    and (after.has_ended, after.fault, after.pad, after.is_heard)
      == (before.has_ended, before.fault, before.pad, before.is_heard)
    and (every at in 0..max_call_depth {
      is_pushed = step.kind is :call and at == before.depth
      after.returns[at] == if is_pushed { before.next + 1 } else { Int(before.returns[at]) }
    })
    and if step.kind is :call {
      after.depth == before.depth + 1 and after.next == step.target
    } else if step.kind is :ret {
      0 < before.depth <= max_call_depth
        and after.depth == before.depth - 1
        and after.next == before.returns[before.depth - 1]
    } else {
      after.depth == before.depth
        and after.next == if effect.jumps { Int(step.target) } else { before.next + 1 }
    }
}

pub proof fn step_has_its_effect(step: Step, pages: Pages, core: Core) {
  require not core.stops_at(step, pages), 0 <= core.depth <= max_call_depth, 0 <= core.next < 0xffff

  claim has_effect(step, core.effect(step, pages), core, core.after(step, pages))
}

pub proof fn effect_is_by_what_is_read(step: Step, pages: Pages, a: Core, b: Core) {
  require agree_for(step, a, b)

  claim a.effect(step, pages) == b.effect(step, pages)
  claim if step.kind.head is :rom {
    value_of(a.registers, step.left) == value_of(b.registers, step.left)
  }
}

pub proof fn alike_end_alike(steps: [Step], pages: Pages, a: Core, b: Core) {
  require are_marked(steps), are_alike(steps, a, b)
  decreases (a.fuel, steps.size - a.next)

  claim a.ending(steps, pages) == b.ending(steps, pages)

  unfold a.ending(steps, pages)
  if a.has_ended or not 0 <= a.next < steps.size { return }

  step = steps[a.next]
  prove is_marked(step)
  if a.stops_at(step, pages) or a.is_lost(steps, step) { return }

  alike_stay_alike(steps, pages, a, b)
  alike_end_alike(steps, pages, a.after(step, pages), b.after(step, pages))
}

proof fn alike_stay_alike(steps: [Step], pages: Pages, a: Core, b: Core) {
  require are_marked(steps), are_alike(steps, a, b), not a.has_ended, 0 <= a.next < steps.size
  require not a.stops_at(steps[a.next], pages), not a.is_lost(steps, steps[a.next])

  claim are_alike(steps, a.after(steps[a.next], pages), b.after(steps[a.next], pages))

  step = steps[a.next]
  effect_is_by_what_is_read(step, pages, a, b)
  step_has_its_effect(step, pages, a)
  to = a.after(step, pages).next
  if 0 <= to < steps.size { liveness.passes_each_back(step, steps[to].live) }
}

pub proof fn runs_out(steps: [Step], pages: Pages, core: Core) {
  require not core.has_ended, 0 <= core.next < steps.size, core.fuel < steps[core.next].cost

  claim core.go(:fault(:out_of_time)).ending(steps, pages) == core.ending(steps, pages)
}
