// Why each lane's frame ends as the bare console's does, however the groups split and join.

part of lanes

type Goals = [(Machine, Output)]

// What the bare console would give in each lane.
spec fn goals_of(lanes: Lanes, cartridge: Cartridge, pads: Row) -> Goals {
  opaque

  claim result.size == lane_count
  claim every lane in 0..lane_count {
    result[lane]
      == translation.heard(bare.frame(cartridge, lanes.machine_in(lane), pads[lane]), lane == 0)
  }

  var goals: Goals = []
  for lane in 0..lane_count {
    goals = goals
      + [translation.heard(bare.frame(cartridge, lanes.machine_in(lane), pads[lane]), lane == 0)]
  }

  goals
}

// Each lane is in one group, and lane 0 is in the first.
spec fn share_out_lanes(groups: [Group]) -> Bool {
  (groups.size > 0 and groups[0].lanes.holds(0))
    and (every each in groups { each.lanes.holds(each.first) })
    and (every i in 0..groups.size {
      every j in 0..groups.size { i == j or are_apart(groups[i].lanes, groups[j].lanes) }
    })
    and every lane in 0..lane_count {
      any at in 0..groups.size { groups[at].lanes.holds(lane) }
    }
}

spec fn are_sound(groups: [Group], varying: Rows) -> Bool {
  share_out_lanes(groups) and every each in groups { each.is_sound(varying) }
}

spec fn Lanes.scene(self, pads: Row) -> Scene {
  Scene { rows: @rows, stack: @runner.stack(), pads }
}

// Each of the group's lanes will end its frame at its goal.
spec fn is_bound_for(
  group: Group,
  goals: Goals,
  steps: [Step],
  pages: Pages,
  scene: Scene,
) -> Bool {
  opaque

  goals.size == lane_count and every lane in 0..lane_count {
    if group.lanes.holds(lane) {
      core_in(group.processor, scene, lane).ending(steps, pages) == some(goals[lane])
    }
  }
}

spec fn Lanes.are_bound_for(self, goals: Goals, pages: Pages, pads: Row) -> Bool {
  are_sound(@groups, @rows) and every each in @groups {
    is_bound_for(each, goals, @runner.program, pages, @scene(pads))
  }
}

proof fn groups_are_few(groups: [Group]) {
  require share_out_lanes(groups)

  claim groups.size <= lane_count

  pigeonhole_in_range(groups, group => group.first, 0, lane_count)
}

proof fn frame_starts(before: Lanes, after: Lanes, cartridge: Cartridge, pads: Row) {
  require before.are_ready(), before.are_for(cartridge), after.runner == before.runner

  spec was = before.groups[0]
  spec started = Processor {
    machine: was.processor.machine,
    varying_bytes: was.processor.varying_bytes,
  }

  require after.groups.size == 1, after.groups[0] == Group { ..was, processor: started }
  require after.rows.memory == before.rows.memory
  require every lane in 0..lane_count { after.rows.spare_fuel[lane] == 0 }

  spec goals = goals_of(before, cartridge, pads)
  claim after.are_bound_for(goals, cartridge.pages, pads)

  (steps, scene) = (after.runner.program, after.scene(pads))
  prove every lane in 0..lane_count {
    core_in(started, scene, lane).ending(steps, cartridge.pages) == some(goals[lane])
  } by {
    sharing.frame_starts(
      steps,
      cartridge,
      started,
      scene.stack,
      columns.own_in(scene.rows, pads, lane),
    )
  }

  prove is_bound_for(after.groups[0], goals, steps, cartridge.pages, scene)
}

proof fn frame_ends(lanes: Lanes, goals: Goals, pages: Pages, pads: Row) {
  require lanes.are_bound_for(goals, pages, pads), lanes.groups.size == 1

  spec ended = lanes.groups[0].processor

  require ended.has_ended

  claim lanes.are_ready() and goals.size == lane_count and ended.output() == goals[0].1
  claim every lane in 0..lane_count { lanes.machine_in(lane) == goals[lane].0 }
}

// Of the first `count` groups, `behind` is the first that's furthest behind, and `runner_up` is the
// furthest behind of the others, at `stop`.
spec fn Lanes.are_furthest_behind(
  self,
  count: Int,
  behind: Int,
  runner_up: Int,
  stop: Int,
) -> Bool {
  (0 <= behind < count <= @groups.size and 0 <= runner_up < count)
    and (every at in 0..count { at == behind or @groups[at].processor.place() >= stop })
    and (every at in 0..behind {
      @groups[at].processor.place() > @groups[behind].processor.place()
    })
    and stop >= @groups[behind].processor.place()
    and if count == 1 {
      stop == past_every_place
    } else {
      runner_up != behind and stop == @groups[runner_up].processor.place()
    }
}

// A group is still bound for its goals if its lanes' rows and its calls are left alone.
proof fn untouched_keeps_goals(
  group: Group,
  goals: Goals,
  steps: [Step],
  pages: Pages,
  before: Scene,
  after: Scene,
) {
  require program.are_sound(steps),
    is_bound_for(group, goals, steps, pages, before),
    after.pads == before.pads
  require every lane in 0..lane_count {
    if group.lanes.holds(lane) { columns.is_untouched(before.rows, after.rows, lane) }
  }

  require group.processor.has_ended
    or every at in 0..group.processor.depth { after.stack[at] == before.stack[at] }

  claim is_bound_for(group, goals, steps, pages, after)

  prove every lane in 0..lane_count {
    if group.lanes.holds(lane) {
      core_in(group.processor, after, lane).ending(steps, pages) == some(goals[lane])
    }
  } by {
    model.alike_end_alike(
      steps,
      pages,
      core_in(group.processor, before, lane),
      core_in(group.processor, after, lane),
    )
  }
}

spec fn is_split(before: [Group], at: Int, parting: Parting, after: [Group]) -> Bool {
  if not (0 <= at < before.size and after.size == before.size + 1) { return false }

  (goes, stays) = if parting.lanes.holds(0) { (at, before.size) } else { (before.size, at) }
  is_going(before[at], parting, after[goes])
    and is_staying(before[at], parting, after[stays])
    and every other in 0..before.size { other == at or after[other] == before[other] }
}

spec fn is_going(whole: Group, parting: Parting, half: Group) -> Bool {
  half.processor == group.gone(whole.processor, parting.way)
    and half.lanes == parting.lanes
    and half.lanes.first() == half.first
}

spec fn is_staying(whole: Group, parting: Parting, half: Group) -> Bool {
  half.processor == whole.processor
    and half.lanes == whole.lanes.without(parting.lanes)
    and half.lanes.first() == half.first
}

proof fn split_shares_out(
  before: [Group],
  at: Int,
  parting: Parting,
  after: [Group],
  varying: Rows,
) {
  require are_sound(before, varying),
    is_split(before, at, parting, after),
    parting.divides(before[at].lanes)

  claim are_sound(after, varying)

  prove every lane in 0..lane_count {
    any each in 0..after.size { after[each].lanes.holds(lane) }
  }
}

proof fn running_keeps_goals(
  before: Lanes,
  ran: Lanes,
  after: Lanes,
  at: Int,
  stop: Int,
  found: Parting?,
  goals: Goals,
  pages: Pages,
  pads: Row,
) {
  spec steps = before.runner.program

  require program.are_sound(steps), before.are_bound_for(goals, pages, pads)
  require 0 <= at < before.groups.size, ran.groups.size == before.groups.size

  spec was = before.groups[at]
  spec now = ran.groups[at]

  require every other in 0..before.groups.size {
    other == at
      or (ran.groups[other] == before.groups[other]
        and before.groups[other].processor.place() >= stop)
  }

  require now.lanes == was.lanes,
    now.is_sound(ran.rows),
    leaves_others(was.lanes, before.rows, ran.rows)
  require columns.keeps_lanes(
    steps,
    pages,
    was.lanes,
    was.processor,
    before.scene(pads),
    now.processor,
    ran.scene(pads),
    found,
  )
  require processor.spares_the_others(before.runner.stack(), ran.runner.stack(), stop)
  require after.runner == ran.runner, after.rows == ran.rows, ran.runner.program == steps
  require if found is some(parting) {
    parting.divides(was.lanes) and is_split(ran.groups, at, parting, after.groups)
  } else {
    after.groups == ran.groups
  }

  claim after.are_bound_for(goals, pages, pads)

  scene = ran.scene(pads)
  prove every other in 0..before.groups.size {
    other == at
      or (ran.groups[other].is_sound(ran.rows)
        and is_bound_for(ran.groups[other], goals, steps, pages, scene))
  } by {
    if other != at {
      untouched_keeps_goals(before.groups[other], goals, steps, pages, before.scene(pads), scene)
    }
  }

  prove every each in 0..ran.groups.size { ran.groups[each].lanes == before.groups[each].lanes }
  prove are_sound(ran.groups, ran.rows)
  unfold is_bound_for(was, goals, steps, pages, before.scene(pads))
  unfold columns.keeps_lanes(
    steps,
    pages,
    was.lanes,
    was.processor,
    before.scene(pads),
    now.processor,
    scene,
    found,
  )
  if found is some(parting) {
    split_shares_out(ran.groups, at, parting, after.groups, ran.rows)
    prove is_bound_for(after.groups[at], goals, steps, pages, scene)
    prove is_bound_for(after.groups[before.groups.size], goals, steps, pages, scene)
  }
}

// The last group has taken the place of the one that was absorbed.
spec fn is_joined(before: Lanes, kept: Int, absorbed: Int, after: Lanes) -> Bool {
  last = after.groups.size
  if not (0 <= kept < absorbed <= last and before.groups.size == last + 1) { return false }

  (ours, theirs, both) = (before.groups[kept], before.groups[absorbed], after.groups[kept])
  steps = before.runner.program
  (after.runner == before.runner and both.lanes == ours.lanes.union(theirs.lanes))
    and (both.is_sound(after.rows) and leaves_others(both.lanes, before.rows, after.rows))
    and group.is_absorbed(steps, ours, before.rows, both.processor, after.rows)
    and group.is_absorbed(steps, theirs, before.rows, both.processor, after.rows)
    and (both.processor.note, both.processor.fault) == (ours.processor.note, ours.processor.fault)
    and every at in 0..last {
      at == kept or after.groups[at] == before.groups[if at == absorbed { last } else { at }]
    }
}

proof fn joining_keeps_goals(
  before: Lanes,
  after: Lanes,
  kept: Int,
  absorbed: Int,
  goals: Goals,
  pages: Pages,
  pads: Row,
) {
  spec steps = before.runner.program

  require program.are_sound(steps),
    before.are_bound_for(goals, pages, pads),
    is_joined(before, kept, absorbed, after)

  claim after.are_bound_for(goals, pages, pads)

  (ours, theirs, both) = (before.groups[kept], before.groups[absorbed], after.groups[kept])
  (was, scene, last) = (before.scene(pads), after.scene(pads), after.groups.size)
  prove every at in 0..last {
    at == kept
      or (after.groups[at].is_sound(after.rows)
        and is_bound_for(after.groups[at], goals, steps, pages, scene))
  } by {
    if at != kept {
      other = before.groups[if at == absorbed { last } else { at }]
      prove are_apart(ours.lanes, other.lanes) and are_apart(theirs.lanes, other.lanes)
      untouched_keeps_goals(other, goals, steps, pages, was, scene)
    }
  }

  join_shares_out(before.groups, kept, absorbed, after.groups)
  prove every lane in 0..lane_count {
    if both.lanes.holds(lane) {
      core_in(both.processor, scene, lane).ending(steps, pages) == some(goals[lane])
    }
  } by {
    if ours.lanes.holds(lane) {
      group.absorbed_lane_is_alike(steps, pages, ours, was, both.processor, scene, lane)
    } else {
      group.absorbed_lane_is_alike(steps, pages, theirs, was, both.processor, scene, lane)
    }
  }
}

proof fn join_shares_out(before: [Group], kept: Int, absorbed: Int, after: [Group]) {
  spec last = after.size

  require share_out_lanes(before), 0 <= kept < absorbed <= last, before.size == last + 1
  require after[kept].lanes == before[kept].lanes.union(before[absorbed].lanes),
    after[kept].lanes.holds(after[kept].first)
  require every at in 0..last {
    at == kept or after[at] == before[if at == absorbed { last } else { at }]
  }

  claim share_out_lanes(after)

  prove every lane in 0..lane_count {
    every at in 0..before.size {
      moved = if at == absorbed { kept } else if at == last { absorbed } else { at }
      if before[at].lanes.holds(lane) { after[moved].lanes.holds(lane) }
    }
  }
}

// Each lane has the byte that it had, and the processor has lane 0's. Any lane with another is in
// `unlike`.
spec fn is_compared(
  was: Processor,
  now: Processor,
  varying: Rows,
  unlike: LaneSet,
  at: Int,
) -> Bool {
  require 0 <= at < 256

  now.machine.memory[at] == byte_in(was, varying, 0, at) and every lane in 0..lane_count {
    byte = byte_in(was, varying, lane, at)
    byte_in(now, varying, lane, at) == byte
      and (unlike.holds(lane) or byte == now.machine.memory[at])
  }
}

spec fn are_unlike(shared: Processor, varying: Rows, unlike: LaneSet) -> Bool {
  every lane in 0..lane_count {
    if unlike.holds(lane) {
      any at in 0..256 {
        byte_in(shared, varying, lane, at) != byte_in(shared, varying, 0, at)
      }
    }
  }
}
