// Runs a frame on many machines at once, one in each lane, for little more than the cost of one if
// they're nearly alike.
//
// Lanes that are at the same place in the code form a group, and share a processor. What differs
// among them is kept in rows, and worked on with vector instructions. A group splits at a jump that
// only some of its lanes take. The group that's furthest behind always runs next, so that the parts
// meet again, and then they're joined.
import ./console { Cartridge, Machine, Output }
import ./group { Group, Parting, Rows }
import ./processor { Place, Processor, last_place, past_every_place }
import ./rows { Lane, LaneSet, Row, all_lanes, bytes_where, lane_count, lanes_with }
import ./runner { Runner }

type Groups = List<Group> where it.size > 0

pub type Lanes {
  // The first group has lane 0. Between frames, it's the only one.
  groups: Groups,
  rows: Box<Rows>,
  runner: Runner,
}

// What a frame did. The output is lane 0's.
pub data Report { output: Output, unlike_first: LaneSet, work: Size }

// Work is counted in plain instructions, and this is about what a split or a join takes.
const regrouping_work = 8

pub fn Lanes.new(cartridge: Cartridge) -> Lanes {
  Lanes {
    groups: [Group { processor: Processor {}, lanes: all_lanes, first: 0 }],
    rows: Box.of(Rows {}),
    runner: Runner.new(cartridge),
  }
}

pub spec fn Lanes.are_for(self, cartridge: Cartridge) -> Bool { @runner.is_for(cartridge) }

// Puts the same machine in every lane.
pub fn Lanes.fill(edit self, machine: Machine) {
  @groups.truncate(1)
  @groups[0] = Group { processor: Processor { machine }, lanes: all_lanes, first: 0 }
}

pub fn Lanes.first_machine(self) -> read Machine { @groups[0].processor.machine }

pub fn Lanes.machine(self, lane: Lane) -> Machine {
  shared = @groups[0].processor
  var machine = shared.machine
  for at in bytes_where(at => shared.varying_bytes[at] != 0) {
    machine.memory[at] = @rows.memory[at][lane]
  }

  machine
}

// Runs a frame in each lane, with that lane's pad. If the lanes take so many different ways that
// the work passes `max_work`, this returns none, and they have to be filled again.
pub simd fn Lanes.run_frame(edit self, pages: [[u8; 256]], pads: Row, max_work: u32) -> Report? {
  @groups[0].processor.start_frame()
  @rows.spare_fuel = [0; lane_count]

  var work: Size = 0
  while work <= max_work {
    (behind, runner_up, stop) = @order()
    place = @groups[behind].processor.place()
    work += regrouping_work + @groups.size / 8

    if runner_up != behind and stop == place {
      @join(behind, runner_up)
    } else if place == last_place {
      return Report {
        output: @groups[0].processor.output(),
        unlike_first: @compare_with_first(),
        work,
      }
    } else if @groups[behind].run(edit @runner, pages, pads, edit @rows, stop, edit work, max_work)
        is some(parting) {
      @split(behind, parting)
    }
  }

  none
}

// Returns the group that's furthest behind, the one after it, and that one's place. Of two at the
// same place, the earlier in the list comes first.
inline fn Lanes.order(self) -> (Size, Size, Place) {
  var behind: Size = 0
  var runner_up: Size = 0
  var least = @groups[0].processor.place()
  var stop: Place = past_every_place
  for at in 1..@groups.size {
    place = @groups[at].processor.place()
    if place < least {
      (runner_up, stop) = (behind, least)
      (behind, least) = (at, place)
    } else if place < stop {
      (runner_up, stop) = (at, place)
    }
  }

  (behind, runner_up, stop)
}

inline fn Lanes.split(edit self, at: Size, parting: Parting) {
  @groups.push(@groups[at])
  staying = @groups[at].lanes.without(parting.lanes)
  (goes, stays) = if parting.lanes.has(0) { (at, @groups.size - 1) } else { (@groups.size - 1, at) }
  @groups[stays].set_lanes(staying)
  @groups[goes].set_lanes(parting.lanes)
  @groups[goes].processor.go(parting.way)
}

inline fn Lanes.join(edit self, kept: Size, absorbed: Size) {
  @groups.edit_two(
    kept,
    absorbed,
    (group, other) => group.absorb(edit other, @runner.program, edit @rows),
  )
  last = @groups.size - 1
  if absorbed < last { @groups[absorbed] = @groups[last] }
  @groups.truncate(last)
}

// Ends a frame. Bytes that have come to be the same in every lane stop being varying.
inline fn Lanes.compare_with_first(edit self) -> LaneSet {
  edit shared = @groups[0].processor
  var unlike = LaneSet {}
  for at in bytes_where(at => shared.varying_bytes[at] != 0) {
    row = @rows.memory[at]
    unlike_here = all_lanes.without(lanes_with(row, row[0]))
    (shared.machine.memory[at], shared.varying_bytes[at]) = (row[0], u8(not unlike_here.is_empty()))
    unlike = unlike.union(unlike_here)
  }

  unlike
}
