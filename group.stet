// Lanes that are at the same place in the code. They share a processor for all that they have in
// common, and what differs among them is kept in rows, and worked on with vector instructions.

import masks
import ./console { Register, register_count }
import ./processor { Place, Processor, Returns, Way }
import ./program { Program, Step, bit }
import ./rows {
  Lane, LaneSet, Row, bytes_where, lane_count, lanes_where, lanes_with, row_of, write,
}

pub data Group { processor: Processor, lanes: LaneSet, first: Lane }

// The values of varying bytes and registers. Each group reads and writes only its own lanes.
pub data Rows {
  memory: [Row; 256] = [[0; lane_count]; 256],
  registers: [Row; register_count + 1] = [[0; lane_count]; register_count + 1],
  // How much more fuel each lane has than its group, because it came by a shorter way.
  spare_fuel: [u16; lane_count] = [0; lane_count],
}

// Some of a group's lanes, which go another way than the rest.
pub data Parting { lanes: LaneSet, way: Way }

// Work is counted in plain instructions, and this is about what one on rows takes.
const row_work = 2

pub inline fn Group.set_lanes(edit self, lanes: LaneSet) {
  (@lanes, @first) = (lanes, lanes.first() else panic("a group has a lane"))
}

// Runs until the group ends its frame, reaches or passes `stop`, or has to split.
pub inline fn Group.run(
  edit self,
  program: Program,
  pages: [[u8; 256]],
  pads: Row,
  edit rows: Rows,
  edit returns: Returns,
  stop: Place,
  edit work: Int,
) -> Parting? {
  loop {
    @processor.varying_registers &= program.live[@processor.next]
    fuel = @processor.fuel
    halt = @processor.run(program.steps, pages, edit returns, stop)
    work += fuel - @processor.fuel + row_work

    found = match halt {
      :ended | :caught_up => return none
      :out_of_fuel => @refuel(edit rows)
      :needs_lanes => @step(program.steps[@processor.next], pages, pads, edit rows, edit work)
    }

    parting = found else continue
    if parting.lanes == @lanes {
      @processor.go(parting.way)
      if @processor.has_ended { return none }
    } else if not parting.lanes.is_empty() {
      return parting
    }
  }
}

// Hands the group what spare fuel it can, and returns the lanes that have none.
inline fn Group.refuel(edit self, edit rows: Rows) -> Parting? {
  spent = @lanes.within(lanes_where(lane => rows.spare_fuel[lane] == 0))
  rest = @lanes.without(spent)
  var least: u16 = console.instructions_per_frame
  for lane in copy rest { least = min(least, rows.spare_fuel[lane]) }
  for lane in copy rest { rows.spare_fuel[lane] -= least }
  @processor.fuel = least
  Parting { lanes: spent, way: :fault(:out_of_time) }
}

// Runs an instruction in each lane.
inline fn Group.step(
  edit self,
  step: Step,
  pages: [[u8; 256]],
  pads: Row,
  edit rows: Rows,
  edit work: Int,
) -> Parting? {
  left = @register(step.register, rows)
  base = @register(step.operand.register, rows)
  right = row_of(lane => base[lane] +% step.operand.offset)
  (@processor.next, @processor.fuel) = (@processor.next + 1, @processor.fuel - 1)

  var result = copy left, parting: Parting? = none
  match step.operation {
    :set => result = copy right
    :add => result = row_of(lane => left[lane] +% right[lane])
    :sub => result = row_of(lane => left[lane] -% right[lane])
    :mask => result = row_of(lane => left[lane] & right[lane])
    :merge => result = row_of(lane => left[lane] | right[lane])
    :flip => result = row_of(lane => left[lane] ^ right[lane])
    :shl => result = row_of(lane => shifted_left(left[lane], right[lane]))
    :shr => result = row_of(lane => shifted_right(left[lane], right[lane]))
    :pad => result = copy pads
    :load => {
      var rest = @lanes
      while rest.first() is some(first) {
        (address, lanes) = (right[first], rest.within(lanes_with(right, right[first])))
        if @processor.varying_bytes[address] != 0 {
          write(edit result, lanes, lane => rows.memory[address][lane])
        } else {
          write(edit result, lanes, _ => @processor.machine.memory[address])
        }

        rest = rest.without(lanes)
        work += 1
      }
    }
    :rom => {
      missing = if u8.of(pages.size) is some(count) {
        @lanes.within(lanes_where(lane => left[lane] >= count))
      } else {
        LaneSet {}
      }

      var rest = @lanes.without(missing)
      if rest.first() is some(first) {
        result = [pages[left[first]][right[first]]; lane_count]
        rest = rest.without(lanes_with(left, left[first]).within(lanes_with(right, right[first])))
      }

      for lane in copy rest { result[lane] = pages[left[lane]][right[lane]] }
      work += rest.size() / 8
      parting = Parting { lanes: missing, way: :fault(:no_such_page) }
    }
    :store => {
      var rest = @lanes
      while rest.first() is some(first) {
        (address, lanes) = (right[first], rest.within(lanes_with(right, right[first])))
        @spread_byte(address, edit rows)
        write(edit rows.memory[address], lanes, lane => left[lane])
        rest = rest.without(lanes)
        work += 1
      }

      return none
    }
    :tone => {
      @processor.note = right[@first]
      return none
    }
    :jeq => return @jump(step, lanes_where(lane => left[lane] == right[lane]))
    :jne => return @jump(step, lanes_where(lane => left[lane] != right[lane]))
    :jlt => return @jump(step, lanes_where(lane => left[lane] < right[lane]))
    :jge => return @jump(step, lanes_where(lane => left[lane] >= right[lane]))
    :jump | :call | :ret => panic("the processor runs whatever has no operands")
  }

  @set_register(step.register, result, edit rows)
  parting
}

inline fn shifted_left(value: u8, by: u8) -> u8 {
  if by < 8 { value <<% by } else { 0 }
}

inline fn shifted_right(value: u8, by: u8) -> u8 {
  if by < 8 { value >> by } else { 0 }
}

inline fn Group.jump(self, step: Step, lanes: LaneSet) -> Parting {
  Parting { lanes: @lanes.within(lanes), way: :jump(step.target) }
}

inline fn Group.register(self, register: u8, rows: Rows) -> Row {
  if @processor.varying_registers & bit(register) != 0 {
    rows.registers[register]
  } else {
    [@processor.registers[register]; lane_count]
  }
}

// A value that's the same in all of the group's lanes goes back to the processor.
inline fn Group.set_register(edit self, register: Register, values: Row, edit rows: Rows) {
  write(edit rows.registers[register], @lanes, lane => values[lane])
  value = rows.registers[register][@first]
  if @lanes.without(lanes_with(values, value)).is_empty() {
    @processor.registers[register] = value
    @processor.varying_registers &= ~bit(register)
  } else {
    @processor.varying_registers |= bit(register)
  }
}

inline fn Group.spread_byte(edit self, address: u8, edit rows: Rows) {
  if @processor.varying_bytes[address] != 0 { return }
  write(edit rows.memory[address], @lanes, _ => @processor.machine.memory[address])
  @processor.varying_bytes[address] = 1
}

inline fn Group.spread_register(edit self, register: Register, edit rows: Rows) {
  if @processor.varying_registers & bit(register) != 0 { return }
  write(edit rows.registers[register], @lanes, _ => @processor.registers[register])
  @processor.varying_registers |= bit(register)
}

// Takes in another group that's at the same place. Whatever differs between them becomes varying.
pub inline fn Group.absorb(edit self, edit other: Group, program: Program, edit rows: Rows) {
  (ours, theirs) = (@processor, other.processor)
  differing = bytes_where(at => {
    ((ours.machine.memory[at] ^ theirs.machine.memory[at])
        | (ours.varying_bytes[at] ^ theirs.varying_bytes[at]))
      != 0
  })

  for address in differing {
    @spread_byte(address, edit rows)
    other.spread_byte(address, edit rows)
  }

  if not @processor.has_ended {
    unequal = masks.bitmask_x16(at => @processor.registers[at] != other.processor.registers[at])
    var registers = (unequal | @processor.varying_registers | other.processor.varying_registers)
      & program.live[@processor.next]
    while registers != 0 {
      register = u8(registers.trailing_zeros())
      @spread_register(register, edit rows)
      other.spread_register(register, edit rows)
      registers &= registers - 1
    }

    richer = if @processor.fuel > other.processor.fuel { @lanes } else { other.lanes }
    surplus = u16((@processor.fuel - other.processor.fuel).abs())
    spare = rows.spare_fuel
    write(edit rows.spare_fuel, richer, lane => spare[lane] +% surplus)
    @processor.fuel = min(@processor.fuel, other.processor.fuel)
  }

  @set_lanes(@lanes.union(other.lanes))
}
