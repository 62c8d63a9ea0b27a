// Lanes that are at the same place in the code. They share a processor for all that they have in
// common, and what differs among them is kept in rows, and worked on with vector instructions.

import masks
import ./console { Operand, Register, register_count }
import ./processor { Fuel, Halt, Place, Processor, Way, shifted_left, shifted_right }
import ./liveness { bit }
import ./program { Program, Step, Window, order }
import ./runner { Runner }
import ./rows {
  Lane, LaneSet, Row, all_lanes, bytes_where, lane_count, lanes_where, lanes_with, row_of, write,
}

pub data Group { processor: Processor, lanes: LaneSet, first: Lane }

// The values of varying bytes and registers. Each group reads and writes only its own lanes.
pub data Rows {
  memory: [Row; 256] = [[0; lane_count]; 256],
  registers: [Row; register_count + 1] = [[0; lane_count]; register_count + 1],
  // How much more fuel each lane has than its group, because it came by a shorter way.
  spare_fuel: [u16; lane_count] = [0; lane_count],
}

// Some of a group's lanes, which go another way than the rest.
pub data Parting { lanes: LaneSet, way: Way }

// Work is counted in plain instructions, and this is about what one on rows takes.
const row_work = 6

pub inline fn Group.set_lanes(edit self, lanes: LaneSet) {
  (@lanes, @first) = (lanes, lanes.first() else panic("a group has a lane"))
}

// Runs until the group ends its frame, reaches or passes `stop`, has to split, or has done too much
// work.
pub inline fn Group.run(
  edit self,
  edit runner: Runner,
  pages: [[u8; 256]],
  pads: Row,
  edit rows: Rows,
  stop: Place,
  edit work: Size,
  max_work: u32,
) -> Parting? {
  while work <= max_work {
    step = runner.program.get(@processor.next) else {
      @processor.has_ended = true
      return none
    }

    if @processor.place() >= stop { return none }
    @processor.varying_registers &= step.live

    var halt = Halt.needs_lanes
    if step.touched & @processor.varying_registers == 0 or @processor.fuel < step.cost {
      fuel = @processor.fuel
      halt = runner.run_group(edit @processor, pages, stop)
      work += Size.of(fuel - @processor.fuel) else panic("running never adds fuel")
    }

    work += row_work
    found = match halt {
      :ended | :caught_up => return none
      :at_loop => none
      :out_of_fuel => @refuel(edit rows)
      :needs_lanes => {
        reached = runner.program.get(@processor.next) else panic("it stopped at a step")
        @step(reached, pages, pads, edit rows, edit work)
      }
    }

    parting = found else continue
    if parting.lanes == @lanes {
      @processor.go(parting.way)
      if @processor.has_ended { return none }
    } else if not parting.lanes.is_empty() {
      return parting
    }
  }

  none
}

// Hands the group what spare fuel it can, and returns the lanes that have none.
inline fn Group.refuel(edit self, edit rows: Rows) -> Parting? {
  spent = @lanes.within(lanes_where(lane => rows.spare_fuel[lane] == 0))
  rest = @lanes.without(spent)
  if rest.first() is some(first) {
    var least = rows.spare_fuel[first]
    for lane in copy rest { least = min(least, rows.spare_fuel[lane]) }
    for lane in copy rest {
      rows.spare_fuel[lane] = rows.spare_fuel[lane].checked_sub(least) else panic("it's the least")
    }

    @processor.fuel =
      Fuel.of(@processor.fuel + least) else panic("no lane has more than a frame's fuel")
  }

  Parting { lanes: spent, way: :fault(:out_of_time) }
}

// Takes a step in each lane.
inline fn Group.step(
  edit self,
  step: Step,
  pages: [[u8; 256]],
  pads: Row,
  edit rows: Rows,
  edit work: Size,
) -> Parting? {
  (here, fuel) = (@processor.next, @processor.fuel)
  @processor.next = here + 1
  @processor.fuel =
    Fuel.of(fuel - step.cost) else panic("a step isn't started without the fuel for it")

  if step.kind.head is not :nothing {
    (left, right) = (@values(step.left, rows), @values(step.right, rows))
    result = match step.kind.head {
      :set => right
      :add => row_of(lane => left[lane] +% right[lane])
      :sub => row_of(lane => left[lane] -% right[lane])
      :mask => row_of(lane => left[lane] & right[lane])
      :merge => row_of(lane => left[lane] | right[lane])
      :flip => row_of(lane => left[lane] ^ right[lane])
      :shl => row_of(lane => shifted_left(left[lane], right[lane]))
      :shr => row_of(lane => shifted_right(left[lane], right[lane]))
      :load => @load(step.right, rows, edit work)
      :rom => {
        missing = @lanes.within(lanes_without_page(left, pages.size))
        if not missing.is_empty() {
          // The other lanes take this step again, once these have left.
          (@processor.next, @processor.fuel) = (here, fuel)
          return Parting { lanes: missing, way: :fault(:no_such_page) }
        }

        @look_up(pages, left, right, edit work)
      }
      :pad => pads
      :tone | :nothing => {
        @processor.note = right[@first]
        return none
      }
    }

    @set_register(step.register, result, edit rows)
  }

  subject = Operand { register: step.register }
  answers = match step.kind.tail {
    :store => {
      @store(subject, step.operand, edit rows, edit work)
      return none
    }
    :test => @values(subject, rows)
    :compare => {
      (left, right) = (@values(subject, rows), @values(step.operand, rows))
      row_of(lane => order(left[lane], right[lane]))
    }
    :call | :ret | :enter_loop | :nothing => return none
  }

  Parting { lanes: @lanes.within(lanes_in(answers, step.window)), way: :jump(step.target) }
}

inline fn lanes_in(values: Row, window: Window) -> LaneSet {
  size = u8.of(window.size) else return all_lanes
  lanes_where(lane => values[lane] -% window.first < size)
}

inline fn lanes_without_page(numbers: Row, page_count: Int) -> LaneSet {
  count = u8.of(page_count) else return LaneSet {}
  lanes_where(lane => numbers[lane] >= count)
}

inline fn Group.is_varying(self, operand: Operand) -> Bool {
  @processor.varying_registers & bit(operand.register) != 0
}

inline fn Group.values(self, operand: Operand, rows: Rows) -> Row {
  if not @is_varying(operand) { return [@processor.value(operand); lane_count] }
  row_of(lane => rows.registers[operand.register][lane] +% operand.offset)
}

inline fn Group.bytes_at(self, address: u8, rows: Rows) -> Row {
  if @processor.varying_bytes[address] != 0 {
    rows.memory[address]
  } else {
    [@processor.machine.memory[address]; lane_count]
  }
}

inline fn Group.load(self, operand: Operand, rows: Rows, edit work: Size) -> Row {
  if not @is_varying(operand) { return @bytes_at(@processor.value(operand), rows) }

  addresses = @values(operand, rows)
  var loaded: Row = [0; lane_count], rest = @lanes
  while rest.first() is some(first) {
    lanes = rest.within(lanes_with(addresses, addresses[first]))
    bytes = @bytes_at(addresses[first], rows)
    write(edit loaded, lanes, lane => bytes[lane])
    rest = rest.without(lanes)
    work += 1
  }

  loaded
}

inline fn Group.store(
  edit self,
  subject: Operand,
  operand: Operand,
  edit rows: Rows,
  edit work: Size,
) {
  values = @values(subject, rows)
  if not @is_varying(operand) {
    address = @processor.value(operand)
    @processor.varying_bytes[address] = u8(@is_varying(subject))
    @processor.machine.memory[address] = @processor.value(subject)
    write(edit rows.memory[address], @lanes, lane => values[lane])
    return
  }

  addresses = @values(operand, rows)
  var rest = @lanes
  while rest.first() is some(first) {
    lanes = rest.within(lanes_with(addresses, addresses[first]))
    @spread_byte(addresses[first], edit rows)
    write(edit rows.memory[addresses[first]], lanes, lane => values[lane])
    rest = rest.without(lanes)
    work += 1
  }
}

// Most lanes read what the first one does, and the others are done one at a time.
inline fn Group.look_up(
  self,
  pages: [[u8; 256]],
  numbers: Row,
  offsets: Row,
  edit work: Size,
) -> Row {
  (number, offset) = (numbers[@first], offsets[@first])
  others = @lanes.without(lanes_with(numbers, number).within(lanes_with(offsets, offset)))
  var found: Row = [byte_of(pages, number, offset); lane_count]
  for lane in copy others { found[lane] = byte_of(pages, numbers[lane], offsets[lane]) }
  work += others.size() / 8
  found
}

inline fn byte_of(pages: [[u8; 256]], number: u8, offset: u8) -> u8 {
  (pages.get(number) else panic("the lanes without a page have left"))[offset]
}

// A value that's the same in all of the group's lanes goes back to the processor.
inline fn Group.set_register(edit self, register: Register, values: Row, edit rows: Rows) {
  write(edit rows.registers[register], @lanes, lane => values[lane])
  value = rows.registers[register][@first]
  if @lanes.without(lanes_with(values, value)).is_empty() {
    @processor.registers[register] = value
    @processor.varying_registers &= ~bit(register)
  } else {
    @processor.varying_registers |= bit(register)
  }
}

inline fn Group.spread_byte(edit self, address: u8, edit rows: Rows) {
  if @processor.varying_bytes[address] != 0 { return }
  write(edit rows.memory[address], @lanes, _ => @processor.machine.memory[address])
  @processor.varying_bytes[address] = 1
}

inline fn Group.spread_register(edit self, register: Register, edit rows: Rows) {
  if @processor.varying_registers & bit(register) != 0 { return }
  write(edit rows.registers[register], @lanes, _ => @processor.registers[register])
  @processor.varying_registers |= bit(register)
}

// Takes in another group that's at the same place. Whatever differs between them becomes varying.
pub inline fn Group.absorb(edit self, edit other: Group, program: Program, edit rows: Rows) {
  (ours, theirs) = (@processor, other.processor)
  differing = bytes_where(at => {
    ((ours.machine.memory[at] ^ theirs.machine.memory[at])
        | (ours.varying_bytes[at] ^ theirs.varying_bytes[at]))
      != 0
  })

  for address in differing {
    @spread_byte(address, edit rows)
    other.spread_byte(address, edit rows)
  }

  if not @processor.has_ended {
    unequal = masks.bitmask_x16(at => @processor.registers[at] != other.processor.registers[at])
    var registers = (unequal | @processor.varying_registers | other.processor.varying_registers)
      & (program.get(@processor.next)?.live else 0)
    while registers != 0 {
      register = u8(registers.trailing_zeros())
      @spread_register(register, edit rows)
      other.spread_register(register, edit rows)
      registers &= registers - 1
    }

    richer = if @processor.fuel > other.processor.fuel { @lanes } else { other.lanes }
    surplus = u16((@processor.fuel - other.processor.fuel).abs())
    spare = rows.spare_fuel
    write(edit rows.spare_fuel, richer, lane => spare[lane] +% surplus)
    @processor.fuel = min(@processor.fuel, other.processor.fuel)
  }

  @set_lanes(@lanes.union(other.lanes))
}
