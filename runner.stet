// Runs processors on a cartridge, and skips the loops that would only do what they did before.
//
// Much of a frame goes on loops that draw or search the same map as in the last few frames. So a
// run of a loop is traced, and remembered. When the loop is next entered, if the registers and
// bytes that it read are as they were, its writes are simply made again.
import masks
import ./console { Cartridge, Machine, Pad, register_count }
import ./liveness { Registers }
import ./processor { Depth, Fuel, Halt, Place, Processor, Shared, Trace, last_place, place_at }
import ./program { Address, Program }
import ./rows { ByteSet, bytes_where }

// One run of a loop.
data Memo {
  depth: Depth,
  cost: Fuel,
  exit: Address,
  // The registers and bytes that it depended on, and those that it may have changed.
  input_registers: Registers,
  input_bytes: ByteSet,
  output_registers: Registers,
  output_bytes: ByteSet,
  before: State,
  after: State,
}

data State { registers: [u8; register_count + 1], machine: Machine }

const memo_count = 16

// A shorter run is as quick to repeat as to look up.
const min_cost = 48

pub type Runner {
  pub readonly program: Program,
  shared: Shared = Shared {},
  memos: List<Memo> = [],
  // Each memo's loop, and the next memo to be replaced.
  loops: [Address; memo_count] = [Address.max_value(); memo_count],
  oldest: Size = 0,
  // How many times in a row a loop had no memo, by the low byte of its address.
  misses: [u8; 256] = [0; 256],
} where memos.size <= memo_count, oldest < memo_count

pub fn Runner.new(cartridge: Cartridge) -> Runner {
  Runner { program: program.translate(cartridge) }
}

pub spec fn Runner.is_for(self, cartridge: Cartridge) -> Bool {
  @program == program.translate(cartridge)
}

// Runs a whole frame of one machine, in which nothing is varying.
pub fn Runner.run_frame(edit self, edit processor: Processor, pages: [[u8; 256]], pad: Pad) {
  processor.start_frame()
  while not processor.has_ended {
    match @run_single(edit processor, pages, pad) {
      :at_loop => @run_loop(edit processor, pages, last_place)
      :out_of_fuel => processor.go(:fault(:out_of_time))
      :ended | :caught_up | :needs_lanes => {}
    }
  }
}

fn Runner.run_single(edit self, edit processor: Processor, pages: [[u8; 256]], pad: Pad) -> Halt {
  processor.run(:single, @program, pages, pad, edit @shared, last_place)
}

// Runs a group until it reaches or passes `stop`, or can't go on by itself. If this returns
// `at_loop`, it has got past some of a loop, and can be called again.
pub fn Runner.run_group(
  edit self,
  edit processor: Processor,
  pages: [[u8; 256]],
  stop: Place,
) -> Halt {
  halt = processor.run(:group, @program, pages, 0, edit @shared, stop)
  if halt is :at_loop { @run_loop(edit processor, pages, stop) }
  if processor.has_ended { :ended } else { halt }
}

fn Runner.run_traced(
  edit self,
  edit processor: Processor,
  pages: [[u8; 256]],
  stop: Place,
) -> Halt {
  @shared.trace = Trace {}
  processor.run(:traced, @program, pages, 0, edit @shared, stop)
}

// Gets a processor that's at the start of a loop through it, or at least into it.
simd fn Runner.run_loop(edit self, edit processor: Processor, pages: [[u8; 256]], stop: Place) {
  (start, depth, fuel) = (processor.next, processor.depth, processor.fuel)
  end = place_at(depth, (@program.get(start) else panic("it's at a loop")).target)

  // Another group is waiting inside the loop.
  if stop < end {
    processor.next += 1
    return
  }

  var candidates = masks.bitmask_x16(at => @loops[at] == start)
  while candidates != 0 {
    memo = @memos.get(candidates.trailing_zeros()) else panic("each of the loops has a memo")
    if memo.fits(processor) {
      memo.repeat(edit processor)
      @misses[start % 256] = 0
      return
    }

    candidates &= candidates - 1
  }

  before = State { registers: processor.registers, machine: processor.machine }
  halt = @run_traced(edit processor, pages, end)
  is_whole = halt is :caught_up and processor.depth == depth
  cost = fuel - processor.fuel
  @note_miss(start, is_short: is_whole and cost < min_cost)
  if not is_whole or cost < min_cost { return }

  trace = @shared.trace
  @remember(start, Memo {
    depth,
    cost,
    exit: processor.next,
    input_registers: trace.inputs,
    input_bytes: bytes_where(at => trace.reads[at] != 0),
    output_registers: trace.touched,
    output_bytes: bytes_where(at => trace.writes[at] != 0),
    before,
    after: State { registers: processor.registers, machine: processor.machine },
  })
}

// The more often a loop misses, the longer it's left alone.
inline fn Runner.note_miss(edit self, start: Address, is_short: Bool) {
  edit misses = @misses[start % 256]
  misses = misses.saturating_add(1)
  @shared.loop_rests[start % 256] = if is_short { misses } else { misses / 8 }
}

inline fn Runner.remember(edit self, start: Address, memo: Memo) {
  if @oldest < @memos.size { @memos[@oldest] = memo } else { @memos.push(memo) }
  @loops[@oldest] = start
  @oldest = (@oldest + 1) % memo_count
}

inline fn Memo.fits(self, processor: Processor) -> Bool {
  unequal = masks.bitmask_x16(at => processor.registers[at] != @before.registers[at])
  if (unequal | processor.varying_registers) & @input_registers != 0 { return false }
  if processor.depth != @depth or processor.fuel < @cost { return false }

  not @input_bytes.has_any(bytes_where(at => {
    ((processor.machine.memory[at] ^ @before.machine.memory[at]) | processor.varying_bytes[at]) != 0
  }))
}

inline fn Memo.repeat(self, edit processor: Processor) {
  for at in 0..register_count {
    processor.registers[at] = if (@output_registers >> at) & 1 == 1 {
      @after.registers[at]
    } else {
      processor.registers[at]
    }
  }

  @output_bytes.write(edit processor.machine.memory, at => @after.machine.memory[at])
  @output_bytes.write(edit processor.varying_bytes, _ => 0)
  processor.varying_registers &= ~@output_registers
  (processor.next, processor.fuel) = (@exit, processor.fuel - @cost)
}
