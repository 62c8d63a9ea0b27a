// How a group's processor and the rows together make one machine for each lane.

import ../console { Operand, register_count, zero_register }
import ../group { Group, Parting, Rows }
import ../processor { Processor, Returns }
import ../program { Step }
import ../rows { LaneSet, Row, lane_count }
import ./bare { RegisterFile }
import ./model { Core, Pages, keeps }
import ./sharing { Own, Reached, view }

pub spec fn byte_in(processor: Processor, rows: Rows, lane: Int, at: Int) -> u8 {
  require 0 <= lane < lane_count, 0 <= at < 256

  if processor.varying_bytes[at] != 0 {
    rows.memory[at][lane]
  } else {
    processor.machine.memory[at]
  }
}

pub spec fn register_in(processor: Processor, rows: Rows, lane: Int, at: Int) -> u8 {
  require 0 <= lane < lane_count, 0 <= at < register_count

  if has_bit(processor.varying_registers, at) {
    rows.registers[at][lane]
  } else {
    processor.registers[at]
  }
}

pub spec fn value_in(processor: Processor, rows: Rows, lane: Int, operand: Operand) -> u8 {
  require 0 <= lane < lane_count

  if operand.register == zero_register { return operand.offset }
  register_in(processor, rows, lane, operand.register) +% operand.offset
}

pub spec fn memory_column(rows: Rows, lane: Int) -> [u8; 256] {
  opaque

  require 0 <= lane < lane_count
  claim every at in 0..256 { result[at] == rows.memory[at][lane] }

  var column = [u8(0); 256]
  for at in 0..256 { column[at] = rows.memory[at][lane] }
  column
}

pub spec fn register_column(rows: Rows, lane: Int) -> RegisterFile {
  opaque

  require 0 <= lane < lane_count
  claim every at in 0..register_count { result[at] == rows.registers[at][lane] }

  var column: RegisterFile = [0; register_count + 1]
  for at in 0..register_count { column[at] = rows.registers[at][lane] }
  column
}

pub spec fn own_in(rows: Rows, pads: Row, lane: Int) -> Own {
  require 0 <= lane < lane_count

  Own {
    memory: memory_column(rows, lane),
    registers: register_column(rows, lane),
    spare_fuel: rows.spare_fuel[lane],
    pad: pads[lane],
    is_heard: lane == 0,
  }
}

// All that a lane's machine is made from, apart from its group's processor.
pub spec data Scene { rows: Rows, stack: Returns, pads: Row }

pub spec fn core_in(processor: Processor, scene: Scene, lane: Int) -> Core {
  require 0 <= lane < lane_count

  view(processor, scene.stack, own_in(scene.rows, scene.pads, lane))
}

// The core, once the lanes that are parting have gone their way.
pub spec fn parted(core: Core, parting: Parting?, lane: Int) -> Core {
  if parting is some(some_lanes) and some_lanes.lanes.holds(lane) {
    core.go(some_lanes.way)
  } else {
    core
  }
}

// The frame of each of these lanes still ends as it would have.
pub spec fn keeps_lanes(
  steps: [Step],
  pages: Pages,
  lanes: LaneSet,
  was: Processor,
  before: Scene,
  now: Processor,
  after: Scene,
  parting: Parting?,
) -> Bool {
  opaque

  every lane in 0..lane_count {
    if lanes.holds(lane) {
      keeps(
        steps,
        pages,
        core_in(was, before, lane),
        parted(core_in(now, after, lane), parting, lane),
      )
    }
  }
}

// The other lanes' part of the rows is as it was.
pub spec fn leaves_others(lanes: LaneSet, before: Rows, after: Rows) -> Bool {
  every lane in 0..lane_count { lanes.holds(lane) or is_untouched(before, after, lane) }
}

pub spec fn is_untouched(before: Rows, after: Rows, lane: Int) -> Bool {
  require 0 <= lane < lane_count

  after.spare_fuel[lane] == before.spare_fuel[lane]
    and (every at in 0..256 { after.memory[at][lane] == before.memory[at][lane] })
    and every at in 0..register_count { after.registers[at][lane] == before.registers[at][lane] }
}

// Only the group's memory has changed, or how it's kept.
pub spec fn changes_only_bytes(was: Group, before: Rows, now: Group, after: Rows) -> Bool {
  (machine, varying_bytes) = (now.processor.machine, now.processor.varying_bytes)
  now == Group { ..was, processor: Processor { ..was.processor, machine, varying_bytes } }
    and after == Rows { ..before, memory: after.memory }
    and leaves_others(was.lanes, before, after)
}

pub spec fn changes_only_registers(was: Group, before: Rows, now: Group, after: Rows) -> Bool {
  (registers, varying_registers) = (now.processor.registers, now.processor.varying_registers)
  now == Group { ..was, processor: Processor { ..was.processor, registers, varying_registers } }
    and registers[zero_register] == was.processor.registers[zero_register]
    and after == Rows { ..before, registers: after.registers }
    and leaves_others(was.lanes, before, after)
}

// Each of the group's lanes has the bytes that it had.
pub spec fn keeps_bytes(was: Group, before: Rows, now: Processor, after: Rows) -> Bool {
  every lane in 0..lane_count {
    every at in 0..256 {
      if was.lanes.holds(lane) {
        byte_in(now, after, lane, at) == byte_in(was.processor, before, lane, at)
      }
    }
  }
}

pub spec fn keeps_registers(
  was: Group,
  before: Rows,
  now: Processor,
  after: Rows,
  which: u16,
) -> Bool {
  every lane in 0..lane_count {
    every at in 0..register_count {
      if was.lanes.holds(lane) and has_bit(which, at) {
        register_in(now, after, lane, at) == register_in(was.processor, before, lane, at)
      }
    }
  }
}

pub spec fn are_apart(a: LaneSet, b: LaneSet) -> Bool {
  every lane in 0..lane_count { not (a.holds(lane) and b.holds(lane)) }
}

// The two cores are the same, but for a note that isn't heard.
pub spec fn are_same(a: Core, b: Core) -> Bool {
  b == Core { ..a, memory: b.memory, registers: b.registers, note: b.note }
    and (every at in 0..256 { a.memory[at] == b.memory[at] })
    and (every at in 0..register_count { a.registers[at] == b.registers[at] })
    and (a.note == b.note or not a.is_heard)
}

pub proof fn head_and_tail_keep(
  steps: [Step],
  pages: Pages,
  before: Core,
  middle: Core,
  after: Core,
) {
  require program.are_sound(steps), not before.has_ended, 0 <= before.next < steps.size

  spec step = steps[before.next]

  require step.kind is not :call | :ret, not before.stops_at(step, pages)
  require are_same(before.after_head(step, pages), middle), are_same(middle.after_tail(step), after)

  claim keeps(steps, pages, before, after)

  model.alike_end_alike(steps, pages, before.after(step, pages), after)
}

pub proof fn running_keeps_lanes(
  steps: [Step],
  pages: Pages,
  lanes: LaneSet,
  was: Processor,
  before: Scene,
  now: Processor,
  stack: Returns,
) {
  require sharing.keeps_all(
    steps,
    pages,
    none,
    Reached { processor: was, stack: before.stack },
    Reached { processor: now, stack },
  )

  claim keeps_lanes(steps, pages, lanes, was, before, now, Scene { ..before, stack }, none)
}

// Dead registers needn't be varying.
pub proof fn forgetting_keeps_lanes(
  steps: [Step],
  pages: Pages,
  lanes: LaneSet,
  was: Processor,
  scene: Scene,
) {
  require program.are_sound(steps), was.next < steps.size

  spec now = Processor { ..was, varying_registers: was.varying_registers & steps[was.next].live }
  claim keeps_lanes(steps, pages, lanes, was, scene, now, scene, none)

  prove every lane in 0..lane_count {
    keeps(steps, pages, core_in(was, scene, lane), core_in(now, scene, lane))
  } by {
    model.alike_end_alike(steps, pages, core_in(was, scene, lane), core_in(now, scene, lane))
  }
}

pub proof fn ending_keeps_lanes(
  steps: [Step],
  pages: Pages,
  lanes: LaneSet,
  was: Processor,
  scene: Scene,
) {
  require was.next >= steps.size, was.is_sound(), not was.has_ended

  spec now = Processor { ..was, has_ended: true }
  claim keeps_lanes(steps, pages, lanes, was, scene, now, scene, none)
}

// A lane that stops at its next step may as well leave with that fault.
pub proof fn faulting_keeps(
  steps: [Step],
  pages: Pages,
  before: Core,
  after: Core,
  fault: console.Fault,
) {
  require not before.has_ended, 0 <= before.next < steps.size
  require before.fault_at(steps[before.next], pages) == fault
  require after.memory == before.memory,
    after.note == before.note,
    after.is_heard == before.is_heard

  claim keeps(steps, pages, before, after.go(:fault(fault)))
}
