// Runs a frame on many machines at once, one in each lane, for little more than the cost of one if
// they're nearly alike.
//
// Lanes that are at the same place in the code form a group, and share a processor. What differs
// among them is kept in rows, and worked on with vector instructions. A group splits at a jump that
// only some of its lanes take. The group that's furthest behind always runs next, so that the parts
// meet again, and then they're joined.

part proofs/regrouping

import ./console { Cartridge, Machine, Output }
import ./group { Group, Parting, Rows }
import ./processor { Place, Processor, last_place, past_every_place }
import ./proofs/bare
import ./proofs/columns { Scene, are_apart, byte_in, core_in, leaves_others }
import ./proofs/model { Pages }
import ./proofs/sharing
import ./proofs/translation
import ./program { Step }
import ./rows { Lane, LaneSet, Row, all_lanes, bytes_where, lane_count, lanes_with }
import ./runner { Runner }

type Groups = List<Group> where it.size > 0

pub type Lanes {
  // The first group has lane 0. Between frames, it's the only one.
  groups: Groups,
  rows: Box<Rows>,
  runner: Runner,
  all_work: ProofOnly<Total> = proof_only(Total { work: 0 }),
}

spec data Total { work: Int }

// The work of all their frames, including those that were given up.
pub spec fn Lanes.work_done(self) -> Int { @all_work.work }

// What a frame did. The output is lane 0's.
pub data Report { output: Output, unlike_first: LaneSet, work: Size }

// Work is counted in plain instructions, and this is about what a split or a join takes.
const regrouping_work = 8

// How far a frame can get past its limit before it's given up.
pub const max_overrun = group.max_overrun

pub fn Lanes.new(cartridge: Cartridge) -> Lanes {
  claim result.are_for(cartridge)

  Lanes {
    groups: [Group { processor: Processor {}, lanes: all_lanes, first: 0 }],
    rows: Box.of(Rows {}),
    runner: Runner.new(cartridge),
  }
}

pub spec fn Lanes.are_for(self, cartridge: Cartridge) -> Bool { @runner.is_for(cartridge) }

// They're between frames, and so each has a machine.
pub spec fn Lanes.are_ready(self) -> Bool {
  opaque

  @groups.size == 1 and @is_whole()
}

spec fn Lanes.is_whole(self) -> Bool {
  @groups[0].first == 0 and every lane in 0..lane_count { @groups[0].lanes.holds(lane) }
}

pub spec fn Lanes.machine_in(self, lane: Lane) -> Machine {
  opaque

  shared = @groups[0].processor
  column = columns.memory_column(@rows, lane)
  Machine { memory: sharing.mixed_bytes(shared.machine.memory, shared.varying_bytes, column) }
}

// Puts the same machine in every lane.
pub fn Lanes.fill(edit self, machine: Machine) {
  claim @are_ready() and @runner == old @runner and @all_work == old @all_work
  claim every lane in 0..lane_count { @machine_in(lane) == machine }

  @groups.truncate(1)
  @groups[0] = Group { processor: Processor { machine }, lanes: all_lanes, first: 0 }
}

pub fn Lanes.first_machine(self) -> read Machine { @groups[0].processor.machine }

pub fn Lanes.machine(self, lane: Lane) -> Machine {
  claim result == @machine_in(lane)

  shared = @groups[0].processor
  var machine = shared.machine
  var rest = bytes_where(at => shared.varying_bytes[at] != 0)
  for done in 0..256 {
    invariant rest.starts_after(done)
    invariant every each in 0..256 {
      if rest.holds(each) {
        shared.varying_bytes[each] != 0
      } else {
        machine.memory[each] == byte_in(shared, @rows, lane, each)
      }
    }

    at = rest.next() else break
    machine.memory[at] = @rows.memory[at][lane]
  }

  machine
}

// Runs a frame in each lane, with that lane's pad. If the lanes take so many different ways that
// the work passes `max_work`, this returns none, and they have to be filled again.
pub simd fn Lanes.run_frame(edit self, cartridge: Cartridge, pads: Row, max_work: u32) -> Report? {
  proved require @are_for(cartridge) and @are_ready()

  claim @are_for(cartridge)
  claim if result is some(report) {
    @are_ready()
      and (@first_machine(), report.output)
        == bare.frame(cartridge, (old self).machine_in(0), pads[0])
      and every lane in 0..lane_count {
        @machine_in(lane) == bare.frame(cartridge, (old self).machine_in(lane), pads[lane]).0
          and report.unlike_first.holds(lane) == (@machine_in(lane) != @machine_in(0))
      }
  }

  claim 0 <= @work_done() - (old self).work_done() <= max_work + max_overrun
  claim if result is some(report) { @work_done() == (old self).work_done() + report.work }

  pages = cartridge.pages[..]
  spec goals = goals_of(self, cartridge, pads)
  @groups[0].processor.start_frame()
  @rows.spare_fuel = [0; lane_count]
  proof frame_starts(old self, self, cartridge, pads)

  var work: Size = 0
  while work <= max_work {
    // Each lane is in one group, and will end its frame as the bare console would.
    invariant @are_for(cartridge) and @are_bound_for(goals, pages, pads)
    decreases max_work + 1 - min(work, max_work + 1)

    spec before = self
    (behind, runner_up, stop) = @furthest_behind()
    place = @groups[behind].processor.place()
    proof groups_are_few(@groups)
    work += regrouping_work + @groups.size / 8

    if runner_up != behind and stop == place {
      @join(behind, runner_up)
      proof joining_keeps_goals(before, self, behind, runner_up, goals, pages, pads)
    } else if place == last_place {
      output = @groups[0].processor.output()
      proof frame_ends(self, goals, pages, pads)
      unlike_first = @compare_with_first()
      @all_work = proof_only(Total { work: @all_work.work + work })
      return Report { output, unlike_first, work }
    } else {
      found = @groups[behind].run(edit @runner, pages, pads, edit @rows, stop, edit work, max_work)
      spec ran = self
      if found is some(parting) { @split(behind, parting) }
      proof running_keeps_goals(before, ran, self, behind, stop, found, goals, pages, pads)
    }
  }

  @all_work = proof_only(Total { work: @all_work.work + work })
  none
}

// Returns the group that's furthest behind, the one after it, and that one's place. Of two at the
// same place, the earlier in the list comes first.
inline fn Lanes.furthest_behind(self) -> (Size, Size, Place) {
  claim @are_furthest_behind(@groups.size, result.0, result.1, result.2)

  var behind: Size = 0
  var runner_up: Size = 0
  var least = @groups[0].processor.place()
  var stop: Place = past_every_place
  for at in 1..@groups.size {
    place = @groups[at].processor.place()
    if place < least {
      (runner_up, stop) = (behind, least)
      (behind, least) = (at, place)
    } else if place < stop {
      (runner_up, stop) = (at, place)
    }
  }

  (behind, runner_up, stop)
}

inline fn Lanes.split(edit self, at: Size, parting: Parting) {
  proved require at < @groups.size <= lane_count and parting.divides(@groups[at].lanes)

  claim is_split(old @groups, at, parting, @groups)
  claim @rows == old @rows and @runner == old @runner

  @groups.push(@groups[at])
  staying = @groups[at].lanes.without(parting.lanes)
  (goes, stays) = if parting.lanes.has(0) { (at, @groups.size - 1) } else { (@groups.size - 1, at) }
  @groups[stays].set_lanes(staying)
  @groups[goes].set_lanes(parting.lanes)
  @groups[goes].processor.go(parting.way)
}

inline fn Lanes.join(edit self, kept: Size, absorbed: Size) {
  proved require kept < absorbed < @groups.size and are_sound(@groups, @rows)
  proved require @groups[kept].processor.place() == @groups[absorbed].processor.place()

  claim is_joined(old self, kept, absorbed, self)

  @groups.edit_two(
    kept,
    absorbed,
    (group, other) => group.absorb(edit other, @runner.program, edit @rows),
  )
  last = @groups.size - 1
  if absorbed < last { @groups[absorbed] = @groups[last] }
  @groups.truncate(last)
}

// Ends a frame. Bytes that have come to be the same in every lane stop being varying.
inline fn Lanes.compare_with_first(edit self) -> LaneSet {
  claim @runner == old @runner and @are_ready() == (old self).are_ready()
  claim @first_machine() == @machine_in(0)
  claim every lane in 0..lane_count {
    @machine_in(lane) == (old self).machine_in(lane)
      and result.holds(lane) == (@machine_in(lane) != @machine_in(0))
  }

  compare_rows(edit @groups[0].processor, @rows)
}

inline fn compare_rows(edit shared: Processor, varying: Rows) -> LaneSet {
  claim every at in 0..256 { is_compared(old shared, shared, varying, result, at) }
  claim are_unlike(old shared, varying, result)

  proof rows.has_every_lane()
  var unlike = LaneSet {}
  var rest = bytes_where(at => shared.varying_bytes[at] != 0)
  for done in 0..256 {
    invariant rest.starts_after(done)
    invariant every each in 0..256 {
      if rest.holds(each) {
        (old shared).varying_bytes[each] != 0
      } else {
        is_compared(old shared, shared, varying, unlike, each)
      }
    }

    at = rest.next() else break
    row = varying.memory[at]
    unlike_here = all_lanes.without(lanes_with(row, row[0]))
    (shared.machine.memory[at], shared.varying_bytes[at]) = (row[0], u8(not unlike_here.is_empty()))
    unlike = unlike.union(unlike_here)
  }

  unlike
}
