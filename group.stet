// Lanes that are at the same place in the code. They share a processor for all that they have in
// common, and what differs among them is kept in rows, and worked on with vector instructions.

part proofs/groups

import masks
import ./console { Operand, Register, instructions_per_frame, register_count }
import ./processor { Fuel, Halt, Place, Processor, Returns, Way, shifted_left, shifted_right }
import ./liveness { Registers, bit }
import ./program { Program, Step, Window, comparison }
import ./proofs/columns {
  Scene, are_apart, are_same, byte_in, changes_only_bytes, changes_only_registers, core_in,
  keeps_bytes, keeps_lanes, keeps_registers, leaves_others, parted, register_in, value_in,
}
import ./proofs/model { Pages, keeps }
import ./runner { Runner }
import ./rows as lane_sets {
  Lane, LaneSet, Row, all_lanes, bytes_where, lane_count, lanes_where, lanes_with, row_of, write,
}

pub data Group { processor: Processor, lanes: LaneSet, first: Lane }

// The values of varying bytes and registers. Each group reads and writes only its own lanes.
pub data Rows {
  memory: [Row; 256] = [[0; lane_count]; 256],
  registers: [Row; register_count + 1] = [[0; lane_count]; register_count + 1],
  // How much more fuel each lane has than its group, because it came by a shorter way.
  spare_fuel: [u16; lane_count] = [0; lane_count],
}

// Some of a group's lanes, which go another way than the rest.
pub data Parting { lanes: LaneSet, way: Way }

// Work is counted in plain instructions, and this is about what one on rows takes.
const row_work = 6

// A group only sees that it has passed its limit on work after a run on its processor and a step on
// rows, which may have to load and store at a different address in each lane.
pub const max_overrun = instructions_per_frame + row_work + 2 * lane_count

// Work is only counted for a frame at a time, so it never gets near this.
const endless_work = 1 << 40

// No lane has more than a frame's fuel.
pub spec fn Group.is_sound(self, rows: Rows) -> Bool {
  @processor.is_sound() and @lanes.first() == @first and every lane in 0..lane_count {
    if @lanes.holds(lane) and not @processor.has_ended {
      @processor.fuel + rows.spare_fuel[lane] <= instructions_per_frame
    }
  }
}

pub inline fn Group.set_lanes(edit self, lanes: LaneSet) {
  proved require not lanes.is_empty()

  (@lanes, @first) = (lanes, lanes.first() else never)
}

// Runs until the group ends its frame, reaches or passes `stop`, has to split, or has done too much
// work.
pub inline fn Group.run(
  edit self,
  edit runner: Runner,
  pages: [[u8; 256]],
  pads: Row,
  edit rows: Rows,
  stop: Place,
  edit work: Size,
  max_work: u32,
) -> Parting? {
  spec steps = (old runner).program
  spec start = Scene { rows: old rows, stack: (old runner).stack(), pads }
  proved require runner.is_sound(pages) and @is_sound(rows) and not @processor.has_ended

  claim keeps_lanes(
    steps,
    pages,
    @lanes,
    old @processor,
    start,
    @processor,
    Scene { rows, stack: runner.stack(), pads },
    result,
  )
  claim @is_sound(rows) and @lanes == old @lanes and leaves_others(@lanes, old rows, rows)
  claim runner.program == steps and runner.is_sound(pages)
  claim processor.spares_the_others(start.stack, runner.stack(), stop)
  claim if result is some(parting) { parting.divides(@lanes) and not @processor.has_ended }
  claim old work <= work <= max(old work, max_work + max_overrun)

  while work <= max_work {
    spec here = Scene { rows, stack: runner.stack(), pads }

    invariant keeps_lanes(steps, pages, @lanes, old @processor, start, @processor, here, none)
    invariant @is_sound(rows) and not @processor.has_ended
    decreases max_work + max_overrun - work

    spec (first, scene) = (@processor, Scene { rows, stack: runner.stack(), pads })
    step = runner.program.get(@processor.next) else {
      proof columns.ending_keeps_lanes(steps, pages, @lanes, first, scene)
      @processor.has_ended = true
      return none
    }

    if @processor.place() >= stop { return none }
    proof columns.forgetting_keeps_lanes(steps, pages, @lanes, first, scene)
    @processor.varying_registers &= step.live

    var halt = Halt.needs_lanes
    if step.touched & @processor.varying_registers == 0 or @processor.fuel < step.cost {
      spec was = @processor
      fuel = @processor.fuel
      halt = runner.run_group(edit @processor, pages, stop)
      work += Size.of(fuel - @processor.fuel) else never
      proof columns.running_keeps_lanes(
        steps,
        pages,
        @lanes,
        was,
        scene,
        @processor,
        runner.stack(),
      )
    } else {
      proof liveness.touches_nothing(step)
    }

    spec (halted, paused) = (@processor, Scene { rows, stack: runner.stack(), pads })
    prove keeps_lanes(steps, pages, @lanes, old @processor, start, halted, paused, none)
    work += row_work
    found = match halt {
      :ended | :caught_up => return none
      :at_loop => none
      :out_of_fuel => @refuel(edit rows)
      :needs_lanes => {
        reached = runner.program.get(@processor.next) else never
        @step(reached, pages, pads, edit rows, edit work)
      }
    }

    spec after = Scene { ..paused, rows }
    proof if halt is :out_of_fuel {
      refueling_keeps_lanes(steps, pages, @lanes, halted, paused, @processor, after, found)
    } else if halt is :needs_lanes {
      stepping_keeps_lanes(steps, pages, @lanes, halted, paused, @processor, after, found)
    }

    prove keeps_lanes(steps, pages, @lanes, old @processor, start, @processor, after, found)
    parting = found else continue
    if parting.lanes == @lanes {
      spec whole = @processor
      @processor.go(parting.way)
      proof all_go_together(steps, pages, old @processor, start, whole, @processor, after, parting)
      if @processor.has_ended { return none }
    } else if not parting.lanes.is_empty() {
      proof lane_sets.part_leaves_some(parting.lanes, @lanes)
      return parting
    }
  }

  none
}

// Hands the group what spare fuel it can, and returns the lanes that have none.
inline fn Group.refuel(edit self, edit rows: Rows) -> Parting? {
  proved require @is_sound(rows) and not @processor.has_ended

  claim is_refueled(@lanes, old @processor, old rows, @processor, rows, result)
  claim @is_sound(rows) and @lanes == old @lanes and leaves_others(@lanes, old rows, rows)

  spent = @lanes.within(lanes_where(lane => rows.spare_fuel[lane] == 0))
  rest = @lanes.without(spent)
  if rest.first() is some(first) {
    var least = rows.spare_fuel[first]
    for lane in copy rest {
      invariant every each in 0..lane_count {
        if rest.holds(each) and not _rest.holds(each) { least <= rows.spare_fuel[each] }
      }

      least = min(least, rows.spare_fuel[lane])
    }

    for lane in copy rest {
      invariant every each in 0..lane_count {
        is_done = rest.holds(each) and not _rest.holds(each)
        (rest.holds(each) or not _rest.holds(each))
          and rows.spare_fuel[each] == (old rows).spare_fuel[each] - if is_done { least } else { 0 }
      }

      rows.spare_fuel[lane] = rows.spare_fuel[lane].checked_sub(least) else never
    }

    @processor.fuel = Fuel.of(@processor.fuel + least) else never
  }

  Parting { lanes: spent, way: :fault(:out_of_time) }
}

// Takes a step in each lane.
inline fn Group.step(
  edit self,
  step: Step,
  pages: [[u8; 256]],
  pads: Row,
  edit rows: Rows,
  edit work: Size,
) -> Parting? {
  proved require @is_sound(rows) and not @processor.has_ended and work < endless_work - lane_count
  proved require @processor.fuel >= step.cost and @processor.next < 0xffff
  proved require step.kind is not :call | :ret | :enter_loop

  claim is_stepped(step, pages, pads, @lanes, old @processor, old rows, @processor, rows, result)
  claim @is_sound(rows) and not @processor.has_ended
  claim @lanes == old @lanes and leaves_others(@lanes, old rows, rows)
  claim if result is some(parting) { parting.is_within(@lanes) }
  claim old work <= work <= old work + 2 * lane_count

  if step.kind.head is :rom {
    missing = @lanes.within(lanes_without_page(@values(step.left, rows), pages.size))

    // The other lanes take this step once these have left.
    if not missing.is_empty() {
      return Parting { lanes: missing, way: :fault(:no_such_page) }
    }
  }

  @take_head(step, pages, pads, edit rows, edit work)
  @take_tail(step, edit rows, edit work)
}

inline fn Group.take_head(
  edit self,
  step: Step,
  pages: [[u8; 256]],
  pads: Row,
  edit rows: Rows,
  edit work: Size,
) {
  proved require @is_sound(rows) and work < endless_work
  proved require has_its_pages(step, pages, @lanes, @processor, rows)

  claim has_taken_head(step, pages, pads, @lanes, old @processor, old rows, @processor, rows)
  claim @is_sound(rows) and @lanes == old @lanes and leaves_others(@lanes, old rows, rows)
  claim old work <= work <= old work + lane_count

  if step.kind.head is :nothing { return }
  (left, right) = (@values(step.left, rows), @values(step.right, rows))
  result = match step.kind.head {
    :set => right
    :add => row_of(lane => left[lane] +% right[lane])
    :sub => row_of(lane => left[lane] -% right[lane])
    :mask => row_of(lane => left[lane] & right[lane])
    :merge => row_of(lane => left[lane] | right[lane])
    :flip => row_of(lane => left[lane] ^ right[lane])
    :shl => row_of(lane => shifted_left(left[lane], right[lane]))
    :shr => row_of(lane => shifted_right(left[lane], right[lane]))
    :load => @load(step.right, rows, edit work)
    :rom => @look_up(pages, left, right, edit work)
    :pad => pads
    :tone | :nothing => {
      @processor.note = right[@first]
      return
    }
  }

  @set_register(step.register, result, edit rows)
}

inline fn Group.take_tail(edit self, step: Step, edit rows: Rows, edit work: Size) -> Parting? {
  proved require @is_sound(rows) and work < endless_work
  proved require @processor.fuel >= step.cost and @processor.next < 0xffff

  claim has_taken_tail(step, @lanes, old @processor, old rows, @processor, rows, result)
  claim @is_sound(rows) and @lanes == old @lanes and leaves_others(@lanes, old rows, rows)
  claim if result is some(parting) { parting.is_within(@lanes) }
  claim old work <= work <= old work + lane_count

  @processor.next += 1
  @processor.fuel = Fuel.of(@processor.fuel - step.cost) else never

  subject = Operand { register: step.register }
  answers = match step.kind.tail {
    :store => {
      @store(subject, step.operand, edit rows, edit work)
      return none
    }
    :test => @values(subject, rows)
    :compare => {
      (left, right) = (@values(subject, rows), @values(step.operand, rows))
      row_of(lane => comparison(left[lane], right[lane]))
    }
    :call | :ret | :enter_loop | :nothing => return none
  }

  Parting { lanes: @lanes.within(lanes_in(answers, step.window)), way: :jump(step.target) }
}

inline fn lanes_in(values: Row, window: Window) -> LaneSet {
  claim every lane in 0..lane_count { result.holds(lane) == window.has(values[lane]) }

  size = u8.of(window.size) else return all_lanes
  lanes_where(lane => values[lane] -% window.first < size)
}

inline fn lanes_without_page(numbers: Row, page_count: Int) -> LaneSet {
  proved require page_count >= 0

  claim every lane in 0..lane_count { result.holds(lane) == (numbers[lane] >= page_count) }

  count = u8.of(page_count) else return LaneSet {}
  lanes_where(lane => numbers[lane] >= count)
}

inline fn Group.is_varying(self, operand: Operand) -> Bool {
  claim result == has_bit(@processor.varying_registers, operand.register)

  @processor.varying_registers & bit(operand.register) != 0
}

inline fn Group.values(self, operand: Operand, rows: Rows) -> Row {
  proved require @processor.is_sound()

  claim every lane in 0..lane_count { result[lane] == value_in(@processor, rows, lane, operand) }

  if not @is_varying(operand) { return [@processor.value(operand); lane_count] }
  row = rows.registers[operand.register]
  row_of(lane => row[lane] +% operand.offset)
}

inline fn Group.bytes_at(self, address: u8, rows: Rows) -> Row {
  claim every lane in 0..lane_count { result[lane] == byte_in(@processor, rows, lane, address) }

  if @processor.varying_bytes[address] != 0 {
    rows.memory[address]
  } else {
    [@processor.machine.memory[address]; lane_count]
  }
}

inline fn Group.load(self, operand: Operand, rows: Rows, edit work: Size) -> Row {
  proved require @processor.is_sound() and work < endless_work

  claim every lane in 0..lane_count {
    if @lanes.holds(lane) {
      result[lane] == byte_in(@processor, rows, lane, value_in(@processor, rows, lane, operand))
    }
  }

  claim old work <= work <= old work + lane_count

  if not @is_varying(operand) { return @bytes_at(@processor.value(operand), rows) }

  addresses = @values(operand, rows)
  var loaded: Row = [0; lane_count], rest = @lanes
  for done in 0..lane_count {
    invariant every lane in 0..lane_count {
      if @lanes.holds(lane) and not rest.holds(lane) {
        loaded[lane] == byte_in(@processor, rows, lane, addresses[lane])
      }
    }

    invariant work == old work + done and done <= (rest.first() else lane_count)

    first = rest.first() else break
    lanes = rest.within(lanes_with(addresses, addresses[first]))
    bytes = @bytes_at(addresses[first], rows)
    write(edit loaded, lanes, lane => bytes[lane])
    rest = rest.without(lanes)
    work += 1
  }

  loaded
}

inline fn Group.store(
  edit self,
  subject: Operand,
  operand: Operand,
  edit rows: Rows,
  edit work: Size,
) {
  proved require @processor.is_sound() and work < endless_work

  claim has_stored(subject, operand, @lanes, LaneSet {}, old @processor, old rows, @processor, rows)
  claim changes_only_bytes(old self, old rows, self, rows)
  claim old work <= work <= old work + lane_count

  proof lane_sets.has_every_lane()

  values = @values(subject, rows)
  if not @is_varying(operand) {
    address = @processor.value(operand)
    @processor.varying_bytes[address] = u8(@is_varying(subject))
    @processor.machine.memory[address] = @processor.value(subject)
    write(edit rows.memory[address], @lanes, lane => values[lane])
    return
  }

  addresses = @values(operand, rows)
  var rest = @lanes
  for done in 0..lane_count {
    invariant has_stored(subject, operand, @lanes, rest, old @processor, old rows, @processor, rows)
    invariant every lane in 0..lane_count { @lanes.holds(lane) or not rest.holds(lane) }
    invariant work == old work + done and done <= (rest.first() else lane_count)

    first = rest.first() else break
    lanes = rest.within(lanes_with(addresses, addresses[first]))
    @spread_byte(addresses[first], edit rows)
    write(edit rows.memory[addresses[first]], lanes, lane => values[lane])
    rest = rest.without(lanes)
    work += 1
  }
}

// Most lanes read what the first one does, and the others are done one at a time.
inline fn Group.look_up(
  self,
  pages: [[u8; 256]],
  numbers: Row,
  offsets: Row,
  edit work: Size,
) -> Row {
  proved require @lanes.holds(@first) and work < endless_work
  proved require every lane in 0..lane_count {
    not @lanes.holds(lane) or numbers[lane] < pages.size
  }

  claim every lane in 0..lane_count {
    if @lanes.holds(lane) { result[lane] == pages[numbers[lane]][offsets[lane]] }
  }

  claim old work <= work <= old work + lane_count

  (number, offset) = (numbers[@first], offsets[@first])
  others = @lanes.without(lanes_with(numbers, number).within(lanes_with(offsets, offset)))
  var found: Row = [byte_of(pages, number, offset); lane_count]
  for lane in copy others {
    invariant every each in 0..lane_count {
      if _rest.holds(each) {
        @lanes.holds(each)
      } else if @lanes.holds(each) {
        found[each] == pages[numbers[each]][offsets[each]]
      }
    }

    found[lane] = byte_of(pages, numbers[lane], offsets[lane])
  }

  work += others.size() / 8
  found
}

inline fn byte_of(pages: [[u8; 256]], number: u8, offset: u8) -> u8 {
  proved require number < pages.size

  (pages.get(number) else never)[offset]
}

// A value that's the same in all of the group's lanes goes back to the processor.
inline fn Group.set_register(edit self, register: Register, values: Row, edit rows: Rows) {
  proved require @lanes.holds(@first)

  claim changes_only_registers(old self, old rows, self, rows)
  claim every lane in 0..lane_count {
    every at in 0..register_count {
      if @lanes.holds(lane) {
        register_in(@processor, rows, lane, at)
          == if at == register {
            values[lane]
          } else {
            register_in(old @processor, old rows, lane, at)
          }
      }
    }
  }

  write(edit rows.registers[register], @lanes, lane => values[lane])
  value = rows.registers[register][@first]
  if @lanes.without(lanes_with(values, value)).is_empty() {
    @processor.registers[register] = value
    @processor.varying_registers &= ~bit(register)
  } else {
    @processor.varying_registers |= bit(register)
  }
}

inline fn Group.spread_byte(edit self, address: u8, edit rows: Rows) {
  claim changes_only_bytes(old self, old rows, self, rows)
    and keeps_bytes(old self, old rows, @processor, rows)
  claim @processor.machine == old @processor.machine and @processor.varying_bytes[address] != 0
  claim every at in 0..256 {
    at == address or @processor.varying_bytes[at] == (old @processor).varying_bytes[at]
  }

  if @processor.varying_bytes[address] != 0 { return }
  write(edit rows.memory[address], @lanes, _ => @processor.machine.memory[address])
  @processor.varying_bytes[address] = 1
}

inline fn Group.spread_register(edit self, register: Register, edit rows: Rows) {
  claim changes_only_registers(old self, old rows, self, rows)
  claim keeps_registers(old self, old rows, @processor, rows, 0xffff)
  claim @processor.registers == old @processor.registers
  claim every at in 0..register_count {
    has_bit(@processor.varying_registers, at)
      == (at == register or has_bit(old @processor.varying_registers, at))
  }

  if @processor.varying_registers & bit(register) != 0 { return }
  write(edit rows.registers[register], @lanes, _ => @processor.registers[register])
  @processor.varying_registers |= bit(register)
}

// Takes in another group that's at the same place. Whatever differs between them becomes varying.
pub inline fn Group.absorb(edit self, edit other: Group, program: Program, edit rows: Rows) {
  proved require @is_sound(rows) and other.is_sound(rows) and are_apart(@lanes, other.lanes)
  proved require @processor.place() == other.processor.place()

  claim @is_sound(rows) and @lanes == (old @lanes).union(old other.lanes)
  claim is_absorbed(program, old self, old rows, @processor, rows)
  claim is_absorbed(program, old other, old rows, @processor, rows)
  claim (@processor.note, @processor.fault) == (old @processor.note, old @processor.fault)
  claim leaves_others(@lanes, old rows, rows)

  @share_bytes(edit other, edit rows)
  if not @processor.has_ended {
    @share_registers(edit other, program.get(@processor.next)?.live else 0, edit rows)

    richer = if @processor.fuel > other.processor.fuel { @lanes } else { other.lanes }
    surplus = u16((@processor.fuel - other.processor.fuel).abs())
    spare = rows.spare_fuel
    write(edit rows.spare_fuel, richer, lane => spare[lane] +% surplus)
    @processor.fuel = min(@processor.fuel, other.processor.fuel)
  }

  @set_lanes(@lanes.union(other.lanes))
}

// Afterward, this group's processor has the bytes of both groups' lanes.
inline fn Group.share_bytes(edit self, edit other: Group, edit rows: Rows) {
  proved require are_apart(@lanes, other.lanes)

  claim keeps_bytes(old self, old rows, @processor, rows)
    and keeps_bytes(old other, old rows, @processor, rows)
  claim spread_only_bytes(old self, old other, old rows, self, other, rows)

  (ours, theirs) = (@processor, other.processor)
  var rest = bytes_where(at => {
    ((ours.machine.memory[at] ^ theirs.machine.memory[at])
        | (ours.varying_bytes[at] ^ theirs.varying_bytes[at]))
      != 0
  })

  for done in 0..256 {
    invariant rest.starts_after(done)

    // Spreading a byte changes how it's kept, and not its value in any lane.
    invariant keeps_bytes(old self, old rows, @processor, rows)
    invariant keeps_bytes(old other, old rows, other.processor, rows)
    invariant every at in 0..256 {
      rest.holds(at) or share_byte(@processor, other.processor, at)
    }

    address = rest.next() else break
    @spread_byte(address, edit rows)
    other.spread_byte(address, edit rows)
  }
}

// The same, for the registers that are live.
inline fn Group.share_registers(edit self, edit other: Group, live: Registers, edit rows: Rows) {
  proved require are_apart(@lanes, other.lanes)

  claim keeps_registers(old self, old rows, @processor, rows, live)
  claim keeps_registers(old other, old rows, @processor, rows, live)
  claim spread_only_registers(old self, old other, old rows, self, other, rows)

  unequal = masks.bitmask_x16(at => @processor.registers[at] != other.processor.registers[at])
  var registers =
    (unequal | @processor.varying_registers | other.processor.varying_registers) & live
  while registers != 0 {
    // Nor does spreading a register.
    invariant keeps_registers(old self, old rows, @processor, rows, live)
    invariant keeps_registers(old other, old rows, other.processor, rows, live)
    invariant every at in 0..register_count {
      if has_bit(live, at) and not has_bit(registers, at) {
        share_register(@processor, other.processor, at)
      }
    }

    decreases registers

    register = u8(registers.trailing_zeros())
    @spread_register(register, edit rows)
    other.spread_register(register, edit rows)
    registers &= registers - 1
  }
}
