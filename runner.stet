// Runs processors on a cartridge, and skips the loops that would only do what they did before.
//
// Much of a frame goes on loops that draw or search the same map as in the last few frames. So a
// run of a loop is traced, and remembered. When the loop is next entered, if the registers and
// bytes that it read are as they were, its writes are simply made again.
part proofs/memos

import masks
import ./console { Cartridge, Machine, Output, Pad, register_count, zero_register }
import ./liveness { Registers }
import ./processor {
  Depth, Fuel, Halt, Place, Processor, Returns, Shared, Trace, last_place, place_at,
  spares_the_others,
}
import ./program { Address, Program, Step }
import ./proofs/model { Core, Pages, keeps }
import ./proofs/sharing { Own, Reached, keeps_all, view }
import ./rows { ByteSet, bytes_where }
import ./proofs/translation
import ./proofs/bare

// One run of a loop.
data Memo {
  depth: Depth,
  cost: Fuel,
  exit: Address,
  // The registers and bytes that it depended on, and those that it may have changed.
  input_registers: Registers,
  input_bytes: ByteSet,
  output_registers: Registers,
  output_bytes: ByteSet,
  before: State,
  after: State,
}

data State { registers: [u8; register_count + 1], machine: Machine }

const memo_count = 16

// A shorter run is as quick to repeat as to look up.
const min_cost = 48

// Only a single machine's run reads the pad that it's given. A group's lanes each have their own,
// and a trace can't cover one, so those runs stop at a `pad` instruction.
const unread_pad: Pad = 0

pub type Runner {
  pub readonly program: Program,
  shared: Shared = Shared {},
  memos: List<Memo> = [],
  // Each memo's loop, and the next memo to be replaced.
  loops: [Address; memo_count] = [Address.max_value(); memo_count],
  oldest: Size = 0,
  // How many times in a row a loop had no memo, by the low byte of its address.
  misses: [u8; 256] = [0; 256],
} where memos.size <= memo_count, oldest < memo_count

pub fn Runner.new(cartridge: Cartridge) -> Runner {
  claim result.is_for(cartridge)

  Runner { program: program.translate(cartridge) }
}

// Its program does what the cartridge does.
pub spec fn Runner.is_for(self, cartridge: Cartridge) -> Bool {
  @is_sound(cartridge.pages) and translation.runs_as(@program, cartridge)
}

// Each memo is true of its loop.
pub spec fn Runner.is_sound(self, pages: Pages) -> Bool {
  program.are_sound(@program)
    and @oldest <= @memos.size
    and (@oldest == @memos.size or @memos.size == memo_count)
    and (every at in @memos.size..memo_count { @loops[at] == Address.max_value() })
    and every at, memo in @memos { memo.cost > 0 and memo.is_true(@program, pages, @loops[at]) }
}

pub spec fn Runner.stack(self) -> Returns { @shared.returns }

pub spec fn Runner.reached(self, processor: Processor) -> Reached {
  Reached { processor, stack: @stack() }
}

// Runs a whole frame of one machine, in which nothing is varying.
pub fn Runner.run_frame(edit self, edit processor: Processor, cartridge: Cartridge, pad: Pad) {
  proved require @is_for(cartridge) and processor.is_single()

  claim @is_for(cartridge) and processor.is_single()
  claim (processor.machine, processor.output()) == bare.frame(cartridge, old processor.machine, pad)

  pages = cartridge.pages[..]
  spec wanted = bare.frame(cartridge, processor.machine, pad)
  processor.start_frame()
  proof sharing.frame_starts(@program, cartridge, processor, @stack(), Own { pad })
  var last_distance = Int.max_value()
  while not processor.has_ended {
    invariant processor.is_sound() and processor.is_single()
    invariant view(processor, @stack(), Own { pad }).ending(@program, pages) == some(wanted)
    invariant processor.has_ended or processor.distance_left() < last_distance

    // An importer's `must terminate` can't use our claims, but can see from this that the loop
    // ends.
    distance = processor.distance_left()
    if distance >= last_distance { never }
    last_distance = distance

    halt = @run_single(edit processor, pages, pad)
    prove view(processor, @stack(), Own { pad }).ending(@program, pages) == some(wanted)
    match halt {
      :at_loop => @run_loop(edit processor, pages, last_place)
      :out_of_fuel => {
        proof model.runs_out(@program, pages, view(processor, @stack(), Own { pad }))
        processor.go(:fault(:out_of_time))
      }
      :ended | :caught_up | :needs_lanes => {}
    }
  }
}

fn Runner.run_single(edit self, edit processor: Processor, pages: [[u8; 256]], pad: Pad) -> Halt {
  proved require @is_sound(pages) and processor.is_sound() and not processor.has_ended
  proved require processor.is_single()

  processor.run(:single, @program, pages, pad, edit @shared, last_place)
}

// Runs a group until it reaches or passes `stop`, or can't go on by itself. If this returns
// `at_loop`, it has got past some of a loop, and can be called again.
pub fn Runner.run_group(
  edit self,
  edit processor: Processor,
  pages: [[u8; 256]],
  stop: Place,
) -> Halt {
  proved require @is_sound(pages) and processor.is_sound() and not processor.has_ended

  claim @has_run(old self, old processor, processor, pages, stop)
  claim if result is :at_loop {
    not processor.has_ended
  } else {
    processor.is_halted(result, @program, stop)
  }

  halt = processor.run(:group, @program, pages, unread_pad, edit @shared, stop)
  if halt is :at_loop { @run_loop(edit processor, pages, stop) }

  if processor.has_ended { :ended } else { halt }
}

// The runner has taken a processor from `was` to `now`, and that was right for all its machines.
pub spec fn Runner.has_run(
  self,
  before: Runner,
  was: Processor,
  now: Processor,
  pages: Pages,
  stop: Int,
) -> Bool {
  (@program == before.program and @is_sound(pages) and now.is_sound() and now.fuel <= was.fuel)
    and keeps_all(@program, pages, none, before.reached(was), @reached(now))
    and spares_the_others(before.stack(), @stack(), stop)
}

fn Runner.run_traced(
  edit self,
  edit processor: Processor,
  pages: [[u8; 256]],
  stop: Place,
) -> Halt {
  proved require @is_sound(pages) and processor.is_sound() and not processor.has_ended
  proved require stop <= place_at(processor.depth, 0xffff)

  @shared.trace = Trace {}
  processor.run(:traced, @program, pages, unread_pad, edit @shared, stop)
}

// Gets a processor that's at the start of a loop through it, or at least into it.
simd fn Runner.run_loop(edit self, edit processor: Processor, pages: [[u8; 256]], stop: Place) {
  proved require @is_sound(pages)
    and processor.is_sound()
    and processor.is_halted(:at_loop, @program, stop)

  claim @has_run(old self, old processor, processor, pages, stop)
  claim processor.is_past(old processor)
  claim if (old processor).is_single() { processor.is_single() }

  (start, depth, fuel) = (processor.next, processor.depth, processor.fuel)
  end = place_at(depth, (@program.get(start) else never).target)

  // Another group is waiting inside the loop.
  if stop < end {
    proof sharing.entering_keeps_all(@program, pages, @reached(processor))
    processor.next += 1
    return
  }

  var candidates = masks.bitmask_x16(at => @loops[at] == start)
  while candidates != 0 {
    invariant every at in 0..memo_count { not has_bit(candidates, at) or @loops[at] == start }
    decreases candidates

    memo = @memos.get(candidates.trailing_zeros()) else never
    if memo.fits(processor) {
      memo.repeat(edit processor)
      proof repeat_keeps_all(memo, @program, pages, @stack(), old processor, processor)
      @misses[start % 256] = 0
      return
    }

    candidates &= candidates - 1
  }

  before = State { registers: processor.registers, machine: processor.machine }
  halt = @run_traced(edit processor, pages, end)
  is_whole = halt is :caught_up and processor.depth == depth
  cost = fuel - processor.fuel
  @note_miss(start, is_short: is_whole and cost < min_cost)
  if not is_whole or cost < min_cost { return }

  trace = @shared.trace
  memo = Memo {
    depth,
    cost,
    exit: processor.next,
    input_registers: trace.inputs,
    input_bytes: bytes_where(at => trace.reads[at] != 0),
    output_registers: trace.touched,
    output_bytes: bytes_where(at => trace.writes[at] != 0),
    before,
    after: State { registers: processor.registers, machine: processor.machine },
  }

  proof traced_memo_is_true(memo, @program, pages, old processor, Reached {
    ..@reached(processor),
    trace,
  })

  @remember(start, memo)
}

// The more often a loop misses, the longer it's left alone.
inline fn Runner.note_miss(edit self, start: Address, is_short: Bool) {
  edit misses = @misses[start % 256]
  misses = misses.saturating_add(1)
  @shared.loop_backoffs[start % 256] = if is_short { misses } else { misses / 8 }
}

inline fn Runner.remember(edit self, start: Address, memo: Memo) {
  if @oldest < @memos.size { @memos[@oldest] = memo } else { @memos.push(memo) }
  @loops[@oldest] = start
  @oldest = (@oldest + 1) % memo_count
}

inline fn Memo.fits(self, processor: Processor) -> Bool {
  claim if result { @suits(processor) }

  unequal = masks.bitmask_x16(at => processor.registers[at] != @before.registers[at])
  if (unequal | processor.varying_registers) & @input_registers != 0 { return false }
  if processor.depth != @depth or processor.fuel < @cost { return false }

  not @input_bytes.has_any(bytes_where(at => {
    ((processor.machine.memory[at] ^ @before.machine.memory[at]) | processor.varying_bytes[at]) != 0
  }))
}

inline fn Memo.repeat(self, edit processor: Processor) {
  proved require processor.fuel >= @cost

  claim @is_repeated(old processor, processor)

  for at in 0..register_count {
    processor.registers[at] = if (@output_registers >> at) & 1 == 1 {
      @after.registers[at]
    } else {
      processor.registers[at]
    }
  }

  @output_bytes.write(edit processor.machine.memory, at => @after.machine.memory[at])
  @output_bytes.write(edit processor.varying_bytes, _ => 0)
  processor.varying_registers &= ~@output_registers
  (processor.next, processor.fuel) = (@exit, processor.fuel - @cost)
}
