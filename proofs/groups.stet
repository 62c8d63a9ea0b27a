// What each piece of a group's work does to one lane, and why that's a step of its machine.

part of group

import ./bare

spec fn Parting.is_within(self, lanes: LaneSet) -> Bool {
  every lane in 0..lane_count { lanes.holds(lane) or not @lanes.holds(lane) }
}

// Some of the lanes go, and some stay.
pub spec fn Parting.divides(self, lanes: LaneSet) -> Bool {
  @is_within(lanes) and not @lanes.is_empty() and not lanes.without(@lanes).is_empty()
}

// The lanes with no spare fuel are leaving, and the others have as much in all as they had.
spec fn is_refueled(
  lanes: LaneSet,
  was: Processor,
  before: Rows,
  now: Processor,
  after: Rows,
  found: Parting?,
) -> Bool {
  parting = found else return false
  (parting.way == :fault(:out_of_time) and parting.is_within(lanes))
    and now == Processor { ..was, fuel: now.fuel }
    and after == Rows { ..before, spare_fuel: after.spare_fuel }
    and every lane in 0..lane_count {
      if parting.lanes.holds(lane) {
        before.spare_fuel[lane] == 0
      } else if lanes.holds(lane) {
        now.fuel + after.spare_fuel[lane] == was.fuel + before.spare_fuel[lane]
      }
    }
}

proof fn refueling_keeps_lanes(
  steps: [Step],
  pages: Pages,
  lanes: LaneSet,
  was: Processor,
  before: Scene,
  now: Processor,
  after: Scene,
  found: Parting?,
) {
  require program.are_sound(steps),
    not was.has_ended,
    was.next < steps.size,
    was.fuel < steps[was.next].cost
  require is_refueled(lanes, was, before.rows, now, after.rows, found),
    after == Scene { ..before, rows: after.rows }

  claim keeps_lanes(steps, pages, lanes, was, before, now, after, found)
}

spec fn has_its_pages(
  step: Step,
  pages: Pages,
  lanes: LaneSet,
  was: Processor,
  before: Rows,
) -> Bool {
  every lane in 0..lane_count {
    if lanes.holds(lane) and step.kind.head is :rom {
      value_in(was, before, lane, step.left) < pages.size
    }
  }
}

spec fn result_in(
  step: Step,
  pages: Pages,
  pads: Row,
  was: Processor,
  before: Rows,
  lane: Int,
) -> u8 {
  require 0 <= lane < lane_count

  (left, right) = (value_in(was, before, lane, step.left), value_in(was, before, lane, step.right))
  operation = model.operation_of(step.kind.head)
  bare.computed(operation, left, right, byte_in(was, before, lane, right), pages, pads[lane])
}

spec fn has_taken_head(
  step: Step,
  pages: Pages,
  pads: Row,
  lanes: LaneSet,
  was: Processor,
  before: Rows,
  now: Processor,
  after: Rows,
) -> Bool {
  (registers, varying_registers) = (now.registers, now.varying_registers)
  note = if step.kind.head is :tone { value_in(was, before, 0, step.right) } else { was.note }
  now == Processor { ..was, registers, varying_registers, note: now.note }
    and after == Rows { ..before, registers: after.registers }
    and (now.note == note or not lanes.holds(0))
    and every lane in 0..lane_count {
      every at in 0..register_count {
        if lanes.holds(lane) {
          register_in(now, after, lane, at)
            == if liveness.is_written(step, at) {
              result_in(step, pages, pads, was, before, lane)
            } else {
              register_in(was, before, lane, at)
            }
        }
      }
    }
}

// Each of the lanes has stored its value, apart from the rest.
spec fn has_stored(
  subject: Operand,
  operand: Operand,
  lanes: LaneSet,
  rest: LaneSet,
  was: Processor,
  before: Rows,
  now: Processor,
  after: Rows,
) -> Bool {
  every lane in 0..lane_count {
    every at in 0..256 {
      if lanes.holds(lane) {
        byte_in(now, after, lane, at)
          == if not rest.holds(lane) and at == value_in(was, before, lane, operand) {
            value_in(was, before, lane, subject)
          } else {
            byte_in(was, before, lane, at)
          }
      }
    }
  }
}

spec fn has_taken_tail(
  step: Step,
  lanes: LaneSet,
  was: Processor,
  before: Rows,
  now: Processor,
  after: Rows,
  found: Parting?,
) -> Bool {
  subject = Operand { register: step.register }
  (machine, varying_bytes) = (now.machine, now.varying_bytes)
  now == Processor { ..was, machine, varying_bytes, next: now.next, fuel: now.fuel }
    and (now.next == was.next + 1 and now.fuel == was.fuel - step.cost)
    and after == Rows { ..before, memory: after.memory }
    and (if step.kind.tail is :store {
      has_stored(subject, step.operand, lanes, LaneSet {}, was, before, now, after)
    } else {
      (machine, varying_bytes, after) == (was.machine, was.varying_bytes, before)
    })
    and if step.kind.tail is :test | :compare {
      found is some(parting) and parting.way == :jump(step.target) and every lane in 0..lane_count {
        value = value_in(was, before, lane, subject)
        compared = comparison(value, value_in(was, before, lane, step.operand))
        answer = if step.kind.tail is :test { value } else { compared }
        parting.lanes.holds(lane) == (lanes.holds(lane) and step.window.has(answer))
      }
    } else {
      found is none
    }
}

// Either some lanes have no such page, and are leaving, or each lane has taken the step.
spec fn is_stepped(
  step: Step,
  pages: Pages,
  pads: Row,
  lanes: LaneSet,
  was: Processor,
  before: Rows,
  now: Processor,
  after: Rows,
  found: Parting?,
) -> Bool {
  if found is some(parting) and parting.way == :fault(:no_such_page) {
    return (now, after) == (was, before)
      and step.kind.head is :rom
      and every lane in 0..lane_count {
        if parting.lanes.holds(lane) { value_in(was, before, lane, step.left) >= pages.size }
      }
  }

  has_its_pages(step, pages, lanes, was, before) and any middle: Processor {
    any between: Rows {
      has_taken_both(step, pages, pads, lanes, was, before, middle, between, now, after, found)
    }
  }
}

spec fn has_taken_both(
  step: Step,
  pages: Pages,
  pads: Row,
  lanes: LaneSet,
  was: Processor,
  before: Rows,
  middle: Processor,
  between: Rows,
  now: Processor,
  after: Rows,
  found: Parting?,
) -> Bool {
  opaque

  has_taken_head(step, pages, pads, lanes, was, before, middle, between)
    and has_taken_tail(step, lanes, middle, between, now, after, found)
}

proof fn stepping_keeps_lanes(
  steps: [Step],
  pages: Pages,
  lanes: LaneSet,
  was: Processor,
  before: Scene,
  now: Processor,
  after: Scene,
  found: Parting?,
) {
  require program.are_sound(steps),
    was.is_halted(:needs_lanes, steps, 0),
    after == Scene { ..before, rows: after.rows }

  spec step = steps[was.next]

  require is_stepped(step, pages, before.pads, lanes, was, before.rows, now, after.rows, found)

  claim keeps_lanes(steps, pages, lanes, was, before, now, after, found)

  if found is some(parting) and parting.way == :fault(:no_such_page) {
    prove every lane in 0..lane_count {
      keeps(
        steps,
        pages,
        core_in(was, before, lane),
        parted(core_in(now, after, lane), found, lane),
      )
    } by {
      core = core_in(was, before, lane)
      if parting.lanes.holds(lane) {
        columns.faulting_keeps(steps, pages, core, core, :no_such_page)
      }
    }

    return
  }

  prove every middle: Processor {
    every between: Rows {
      every lane in 0..lane_count {
        if lanes.holds(lane)
            and has_taken_both(
              step, pages, before.pads, lanes, was, before.rows, middle, between, now, after.rows,
              found,
            ) {
          keeps(
            steps,
            pages,
            core_in(was, before, lane),
            parted(core_in(now, after, lane), found, lane),
          )
        }
      }
    }
  } by {
    unfold has_taken_both(
      step, pages, before.pads, lanes, was, before.rows, middle, between, now, after.rows, found,
    )
    scene = Scene { ..before, rows: between }
    head_in_lane(step, pages, lanes, was, before, middle, scene, lane)
    tail_in_lane(step, lanes, middle, scene, now, after, found, lane)
    columns.head_and_tail_keep(
      steps,
      pages,
      core_in(was, before, lane),
      core_in(middle, scene, lane),
      parted(core_in(now, after, lane), found, lane),
    )
  }
}

proof fn head_in_lane(
  step: Step,
  pages: Pages,
  lanes: LaneSet,
  was: Processor,
  before: Scene,
  now: Processor,
  after: Scene,
  lane: Lane,
) {
  require has_taken_head(step, pages, before.pads, lanes, was, before.rows, now, after.rows)
  require after == Scene { ..before, rows: after.rows }, lanes.holds(lane)

  claim are_same(core_in(was, before, lane).after_head(step, pages), core_in(now, after, lane))

  prove core_in(was, before, lane).result_of(step, pages)
    == result_in(step, pages, before.pads, was, before.rows, lane)
}

proof fn tail_in_lane(
  step: Step,
  lanes: LaneSet,
  was: Processor,
  before: Scene,
  now: Processor,
  after: Scene,
  found: Parting?,
  lane: Lane,
) {
  require has_taken_tail(step, lanes, was, before.rows, now, after.rows, found)
  require after == Scene { ..before, rows: after.rows },
    lanes.holds(lane),
    step.kind is not :call | :ret

  claim are_same(
    core_in(was, before, lane).after_tail(step),
    parted(core_in(now, after, lane), found, lane),
  )

  lane_sets.has_every_lane()
}

// Either processor would give a lane the same byte.
spec fn share_byte(a: Processor, b: Processor, at: Int) -> Bool {
  require 0 <= at < 256

  (a.varying_bytes[at] != 0) == (b.varying_bytes[at] != 0)
    and (a.varying_bytes[at] != 0 or a.machine.memory[at] == b.machine.memory[at])
}

spec fn share_register(a: Processor, b: Processor, at: Int) -> Bool {
  require 0 <= at < register_count

  has_bit(a.varying_registers, at) == has_bit(b.varying_registers, at)
    and (has_bit(a.varying_registers, at) or a.registers[at] == b.registers[at])
}

spec fn spread_only_bytes(
  a: Group,
  b: Group,
  before: Rows,
  new_a: Group,
  new_b: Group,
  after: Rows,
) -> Bool {
  new_a == Group {
    ..a,
    processor: Processor { ..a.processor, varying_bytes: new_a.processor.varying_bytes },
  }
    and new_b == Group {
      ..b,
      processor: Processor { ..b.processor, varying_bytes: new_b.processor.varying_bytes },
    }
    and after == Rows { ..before, memory: after.memory }
    and leaves_others(a.lanes.union(b.lanes), before, after)
}

spec fn spread_only_registers(
  a: Group,
  b: Group,
  before: Rows,
  new_a: Group,
  new_b: Group,
  after: Rows,
) -> Bool {
  new_a == Group {
    ..a,
    processor: Processor { ..a.processor, varying_registers: new_a.processor.varying_registers },
  }
    and new_b == Group {
      ..b,
      processor: Processor { ..b.processor, varying_registers: new_b.processor.varying_registers },
    }
    and after == Rows { ..before, registers: after.registers }
    and leaves_others(a.lanes.union(b.lanes), before, after)
}

// The processor stands for the group's lanes as the group's own did, but for the sound.
pub spec fn is_absorbed(
  steps: [Step],
  was: Group,
  before: Rows,
  now: Processor,
  after: Rows,
) -> Bool {
  keeps_bytes(was, before, now, after)
    and now.has_ended == was.processor.has_ended
    and if not now.has_ended {
      (now.next, now.depth) == (was.processor.next, was.processor.depth)
        and keeps_registers(was, before, now, after, steps.get(now.next)?.live else 0)
        and every lane in 0..lane_count {
          if was.lanes.holds(lane) {
            now.fuel + after.spare_fuel[lane] == was.processor.fuel + before.spare_fuel[lane]
          }
        }
    }
}

pub spec fn gone(was: Processor, way: Way) -> Processor {
  match way {
    :jump(target) => Processor { ..was, next: target }
    :fault(fault) => Processor { ..was, has_ended: true, fault }
  }
}

proof fn all_go_together(
  steps: [Step],
  pages: Pages,
  was: Processor,
  before: Scene,
  whole: Processor,
  now: Processor,
  after: Scene,
  parting: Parting,
) {
  require keeps_lanes(steps, pages, parting.lanes, was, before, whole, after, parting)
  require now == gone(whole, parting.way)

  claim keeps_lanes(steps, pages, parting.lanes, was, before, now, after, none)

  prove every lane in 0..lane_count {
    core_in(now, after, lane) == core_in(whole, after, lane).go(parting.way)
  }
}

pub proof fn absorbed_lane_is_alike(
  steps: [Step],
  pages: Pages,
  was: Group,
  before: Scene,
  now: Processor,
  after: Scene,
  lane: Lane,
) {
  require program.are_sound(steps), is_absorbed(steps, was, before.rows, now, after.rows)
  require was.lanes.holds(lane), after == Scene { ..before, rows: after.rows }
  require lane != 0 or (now.note, now.fault) == (was.processor.note, was.processor.fault)

  claim core_in(now, after, lane).ending(steps, pages)
    == core_in(was.processor, before, lane).ending(steps, pages)

  (a, b) = (core_in(was.processor, before, lane), core_in(now, after, lane))

  model.alike_end_alike(steps, pages, a, b)
}
