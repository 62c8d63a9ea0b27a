// A cartridge's code in a form that's quicker to run. Most of an interpreter's time goes on getting
// from one instruction to the next, so up to three are joined into a step: a `set` of a register,
// an instruction that changes that register, and a store or a jump.
//
// Only the last instruction of a step can change memory, make a sound or fault. So a step that
// there's no time to finish needn't be started.

import ./console {
  Cartridge, Code, Instruction, Operand, Operation, Register, max_code_size, zero_register,
}
import ./liveness { Registers }
import ./proofs/translation { are_joined, are_labels, head_stands_for, stands_for, tail_stands_for }

// A step's position. The one after the last step ends the frame.
pub type Address = u16

// What a step does first.
pub type Head =
  | set
  | add
  | sub
  | mask
  | merge
  | flip
  | shl
  | shr
  | load
  | rom
  | pad
  | tone
  | nothing

// What it does next. A test jumps by a register's value, and a comparison by how two values
// compare. Entering a loop does nothing, but lets runner.stet skip it. That step's target is the
// loop's end.
pub type Tail = store | test | compare | call | ret | enter_loop | nothing

// The pairs that the processor has code for.
pub table Kind | head: Head | tail: Tail {
  set          | :set       | :nothing
  set_store    | :set       | :store
  set_test     | :set       | :test
  add          | :add       | :nothing
  add_store    | :add       | :store
  add_test     | :add       | :test
  add_compare  | :add       | :compare
  sub          | :sub       | :nothing
  sub_store    | :sub       | :store
  sub_test     | :sub       | :test
  mask         | :mask      | :nothing
  mask_store   | :mask      | :store
  mask_test    | :mask      | :test
  merge        | :merge     | :nothing
  merge_store  | :merge     | :store
  flip         | :flip      | :nothing
  flip_store   | :flip      | :store
  shl          | :shl       | :nothing
  shl_store    | :shl       | :store
  shr          | :shr       | :nothing
  shr_store    | :shr       | :store
  load         | :load      | :nothing
  load_store   | :load      | :store
  load_test    | :load      | :test
  load_compare | :load      | :compare
  rom          | :rom       | :nothing
  rom_store    | :rom       | :store
  rom_test     | :rom       | :test
  pad          | :pad       | :nothing
  tone         | :tone      | :nothing
  store        | :nothing   | :store
  test         | :nothing   | :test
  compare      | :nothing   | :compare
  call         | :nothing   | :call
  ret          | :nothing   | :ret
  enter_loop   | :nothing   | :enter_loop
}

// Some bytes in a row, which may go on from 255 to 0.
pub data Window { first: u8 = 0, size: u16 = 0 }

pub inline fn Window.has(self, value: u8) -> Bool { value -% @first < @size }

// This is 0 if `left` is less, 1 if they're equal and 2 if it's greater.
pub inline fn comparison(left: u8, right: u8) -> u8 { u8(left >= right) + u8(left > right) }

// The comparison of two equal values.
const when_equal: u8 = 1

pub data Step {
  kind: Kind,
  // How many instructions it stands for.
  cost: u8,
  // The head sets `register` from `left` and `right`. Only a page's number has an offset on the
  // left.
  register: Register = 0,
  left: Operand = Operand {},
  right: Operand = Operand {},
  // The tail stores `register` at `operand`, or jumps to `target` if its answer is in `window`.
  operand: Operand = Operand {},
  window: Window = Window {},
  target: Address = 0,
  // The registers that it reads or writes.
  touched: Registers = 0,
  // Those that may be read from here on before they're written.
  live: Registers = 0,
} where cost > 0 or kind is :enter_loop

pub type Program = List<Step> where it.size <= max_code_size

// All that the processors rely on in a step.
pub spec fn Step.is_sound(self) -> Bool {
  (@cost == 0) == (@kind is :enter_loop)
    and @cost <= 3
    and (@left.offset == 0 or @kind.head is :rom)
}

pub spec fn are_sound(steps: [Step]) -> Bool {
  liveness.are_marked(steps) and steps.size <= max_code_size and every at, step in steps {
    step.is_sound()
      and liveness.is_marked(step)
      and (step.kind is not :enter_loop or step.target > at)
  }
}

pub fn translate(cartridge: Cartridge) -> Program {
  claim are_sound(result) and translation.runs_as(result, cartridge)

  code = cartridge.code
  labels = find_labels(code)

  var steps = List<Step>(), addresses = List.filled(code.size + 1, Address(0))
  var at = 0, loop_count = 0
  spec var origins: [Int] = [0]
  while at < code.size {
    invariant steps.size <= at + loop_count and code.size + loop_count <= max_code_size
    invariant 0 <= at <= code.size and are_joined(steps, origins, cartridge, labels, at)
    invariant every label in 0..at {
      if labels[label].is_target {
        addresses[label] < steps.size and origins[addresses[label]] == label
      }
    }

    decreases code.size - at

    addresses[at] = u16(steps.size)
    if labels[at].loop_end != 0 and code.size + loop_count < max_code_size {
      steps.push(Step { kind: :enter_loop, cost: 0, target: labels[at].loop_end })
      spec origins = origins + [at]
      loop_count += 1
    }

    // Nothing may jump into the middle of a step.
    var end = at + 1
    while end < min(at + 3, code.size) and not labels[end].is_target { end += 1 }

    step = first_step(code[at..end], cartridge.pages.size)
    steps.push(step)
    at += step.cost
    spec origins = origins + [at]
  }

  addresses[code.size] = u16(steps.size)

  spec joined = steps
  aim(edit steps, addresses)
  liveness.mark(edit steps)
  proof translation.aimed_steps_are_placed(joined, steps, origins, addresses, labels, cartridge)
  proof translation.placed_steps_run_as(steps, origins, cartridge)
  steps
}

// Turns each target from an instruction's address into a step's.
fn aim(edit steps: [Step], addresses: [Address]) {
  require steps.size <= max_code_size, not addresses.is_empty()

  claim steps.size == old steps.size
  claim every at in 0..steps.size {
    steps[at] == Step { ..(old steps)[at], target: aimed(old steps, addresses, at) }
  }

  for from in 0..steps.size { steps[from].target = aimed(steps, addresses, from) }
}

// A jump back goes past the step that enters the loop.
pub fn aimed(steps: [Step], addresses: [Address], from: Size) -> Address {
  require from < steps.size <= max_code_size, not addresses.is_empty()

  to = addresses[min(steps[from].target, addresses.size - 1)]
  is_going_round = to < from and steps[to].kind is :enter_loop and steps[from].kind is not :call
  if is_going_round { to + 1 } else { to }
}

// A loop goes from a label to the last jump back to it. Its end is 0 if there's no such jump.
pub data Label { is_target: Bool = false, loop_end: u16 = 0 }

fn find_labels(code: Code) -> List<Label> {
  claim are_labels(result, code, code.size)

  var labels = List.filled(code.size, Label {})
  for at, instruction in code {
    if instruction.operation is not :jump | :jeq | :jne | :jlt | :jge | :call { continue }
    if instruction.target >= labels.size { continue }
    labels[instruction.target].is_target = true
    if instruction.target <= at and instruction.operation is not :call {
      labels[instruction.target].loop_end = u16(at + 1)
      if at + 1 < labels.size { labels[at + 1].is_target = true }
    }
  }

  labels
}

// Joins as many of the first instructions as it can.
fn first_step(code: [Instruction], page_count: Int) -> Step {
  require not code.is_empty()

  claim 1 <= result.cost <= code.size and result.is_sound()
  claim head_stands_for(result, code, 0) and tail_stands_for(result, code[result.cost - 1])
  claim result.kind.tail is :nothing or result.target == code[result.cost - 1].target
  claim if result.kind.head is :rom and result.kind.tail is not :nothing {
    result.left.register == zero_register and result.left.offset < page_count
  }

  var main = code[0], left = Operand { register: main.register }, cost: u8 = 1
  if main.operation is :set
      and code.get(1) is some(second)
      and second.register == main.register
      and second.operation is :add | :sub | :mask | :merge | :flip | :shl | :shr | :rom
      and second.operand.register != main.register
      and (main.operand.offset == 0 or second.operation is :rom) {
    (main, left, cost) = (second, main.operand, 2)
  }

  head = head_of(main.operation)
  if head is :nothing {
    (tail, window) = tail_of(main) else never
    return Step {
      kind: kind_of(:nothing, tail) else never,
      cost: 1,
      register: main.register,
      operand: main.operand,
      window,
      target: main.target,
    }
  }

  kind = kind_of(head, :nothing) else never
  step = Step { kind, cost, register: main.register, left, right: main.operand }
  may_fault = head is :rom and (left.register != zero_register or left.offset >= page_count)
  if not may_fault and code.get(cost) is some(last) {
    with_tail(step, last) else step
  } else {
    step
  }
}

// Joins an instruction to a step that has only a head, if the processor has code for the pair.
fn with_tail(step: Step, last: Instruction) -> Step? {
  require step.cost < 3

  claim if result is some(joined) {
    (joined.kind.head == step.kind.head and joined.kind.tail is not :nothing | :enter_loop)
      and (joined.register, joined.left, joined.right) == (step.register, step.left, step.right)
      and joined.cost == step.cost + 1
      and joined.target == last.target
      and tail_stands_for(joined, last)
  }

  if last.register != step.register and last.operation is not :jump { return none }
  (tail, window) = try tail_of(last)
  Step {
    ..step,
    kind: try kind_of(step.kind.head, tail),
    cost: step.cost + 1,
    operand: last.operand,
    window,
    target: last.target,
  }
}

// An instruction that can't be a head is a tail. The window has the answers for which it jumps.
fn tail_of(instruction: Instruction) -> (Tail, Window)? {
  claim (result is not none) == (head_of(instruction.operation) is :nothing)

  Instruction { operation, operand, .. } = instruction
  match operation {
    :store => (Tail.store, Window {})
    :call => (Tail.call, Window {})
    :ret => (Tail.ret, Window {})
    :jump => (Tail.test, Window { first: 0, size: 256 })
    :jeq | :jne | :jlt | :jge if operand.register == zero_register =>
      (Tail.test, window_of(operation, operand.offset))
    // Two values compare just as their comparison does with `when_equal`.
    :jeq | :jne | :jlt | :jge => (Tail.compare, window_of(operation, when_equal))
    else => none
  }
}

// The values for which a conditional jump on `number` is taken.
pub fn window_of(operation: Operation, number: u8) -> Window {
  match operation {
    :jeq => Window { first: number, size: 1 }
    :jne => Window { first: number +% 1, size: 255 }
    :jlt => Window { first: 0, size: number }
    else => Window { first: number, size: 256 - u16(number) }
  }
}

table head_of(operation: Operation) -> Head {
  :set   => :set
  :add   => :add
  :sub   => :sub
  :mask  => :mask
  :merge => :merge
  :flip  => :flip
  :shl   => :shl
  :shr   => :shr
  :load  => :load
  :rom   => :rom
  :pad   => :pad
  :tone  => :tone
  else   => :nothing
}

type KindTable = [[Kind?; Tail.all.size]; Head.all.size]

const kinds_by_parts: KindTable = kind_table()

fn kind_table() -> KindTable {
  var kinds: KindTable = [[none; Tail.all.size]; Head.all.size]
  for kind in Kind.all { kinds[Int(kind.head)][Int(kind.tail)] = kind }
  kinds
}

fn kind_of(head: Head, tail: Tail) -> Kind? {
  claim if result is some(kind) { kind.head == head and kind.tail == tail }
  claim if (head is :nothing) != (tail is :nothing) { result is not none }

  kinds_by_parts[Int(head)][Int(tail)]
}
