// Finds what `trials.find_choices` would for frame after frame of waiting, without starting afresh
// for each.
//
// Lane 0 waits, and runs a little ahead of the real game. At each frame it starts a trial of each
// button in a free lane. So the trials of many frames are under way at once, all at the same moment
// of the game, where they differ from lane 0 in only a few bytes. A trial that meets lane 0 is
// over, and its lane is free again. Lane 0's frames are kept, since the real game is about to
// repeat them.
//
// None of that is needed on a way that the history remembers.

part proofs/foresight

import ./console { Cartridge, Machine, Output }
import ./history { Course, History, Stretch }
import ./lanes { Lanes }
import ./proofs/bare
import ./rows { Lane, LaneSet, Row, all_lanes, lane_count, lanes_where, lanes_with, row_of }
import ./trials { Action, Choice, TrialFrames }

const button_count = 8

// Lanes that all go their own ways are slower than plain trials, and could make a tick late. So a
// frame of them is given up if it's more work than plain trials could be, or passes the first of
// these limits. And a tick starts no frame after the second. Together they're a fifth of the most
// that plain trials do.
const max_frame_work = 40_000
const max_tick_work = 72_000
const most_lane_work = max_tick_work + max_frame_work + lanes.max_overrun

// How many frames are left to plain trials after the lanes have given up.
const backoff_frames = 30

// A frame that lane 0 has run.
data Waited { machine: Machine = Machine {}, output: Output = Output {} }

const ring_size = 32

pub type Forecast {
  lanes: Lanes,
  // The number of the real game's next frame. It wraps, as only nearby frames are compared.
  now: u8 = 0,
  // How many frames the lanes are ahead, and how many of those had their trials started. If none
  // did, the lanes have nothing to say about the real game.
  ahead: Size = 0,
  started: Size = 0,
  waited: [Waited; ring_size] = [Waited {}; ring_size],
  // The lanes whose trials aren't over, and for each its button and its first frame.
  busy: LaneSet = LaneSet {},
  buttons: Row = [0; lane_count],
  starts: Row = [0; lane_count],
  history: History = History.new(),
  // Where the game was after the last action, and how many frames it has waited since.
  stretch_start: Machine = Machine {},
  quiet_frames: Size = 0,
  // What's coming, if the game has been this way before.
  known: Stretch? = none,
  // How many more frames are left to plain trials.
  plain_frames: Size = 0,
} where started <= ahead <= trials.max_lookahead

// Nothing in it depends on where the real game is.
pub spec fn Forecast.is_empty(self) -> Bool { @started == 0 and @quiet_frames == 0 }

// How many frames the real game has waited since its last action.
pub spec fn Forecast.frames_waited(self) -> Int { @quiet_frames }

pub spec fn Forecast.lane_work(self) -> Int { @lanes.work_done() }

// All that's kept is what the bare console and plain trials would give.
pub spec fn Forecast.is_true_of(
  self,
  cartridge: Cartridge,
  machine: Machine,
  hold: Int,
  lookahead: Int,
) -> Bool {
  course = @course(cartridge, hold, lookahead)
  @lanes.are_for(cartridge)
    and @history.is_true_for(Course { ..course, start: Machine {} })
    and (@is_empty() or (@quiet_frames > 0 and @follows(course, machine)))
}

// It has just found that there's nothing to choose in this frame.
pub spec fn Forecast.may_wait(self, course: Course, machine: Machine) -> Bool {
  (@lanes.are_for(course.cartridge)
      and @history.is_true_for(Course { ..course, start: Machine {} }))
    and (course.start == @stretch_start and @follows(course, machine))
    and trials.is_all_the_same(course.cartridge, machine, course.hold, course.lookahead)
    and if @known is some(known) { @quiet_frames < known.quiet_frames }
}

pub spec fn Forecast.course(self, cartridge: Cartridge, hold: Int, lookahead: Int) -> Course {
  Course { cartridge, start: @stretch_start, hold, lookahead }
}

pub fn Forecast.new(cartridge: Cartridge) -> Forecast {
  claim result.is_empty()
  claim every hold: TrialFrames {
    every lookahead: TrialFrames { result.is_true_of(cartridge, Machine {}, hold, lookahead) }
  }

  Forecast { lanes: Lanes.new(cartridge) }
}

// If this returns no choices, `wait` has to be called next. Otherwise the game may go any way.
pub fn Forecast.find_choices(
  edit self,
  cartridge: Cartridge,
  machine: Machine,
  hold: TrialFrames,
  lookahead: TrialFrames,
) -> List<Choice> {
  require hold <= lookahead
  proved require @is_true_of(cartridge, machine, hold, lookahead)

  claim if result.is_empty() {
    @may_wait(@course(cartridge, hold, lookahead), machine) and @quiet_frames == old @quiet_frames
  } else {
    trials.is_the_offer(result, cartridge, machine, hold, lookahead)
      and @is_empty()
      and @is_true_of(cartridge, machine, hold, lookahead)
  }

  claim Machine.run_frame.calls.size <= trials.action_count * lookahead
  claim @lane_work() <= (old self).lane_work() + most_lane_work

  if @quiet_frames == 0 {
    (@stretch_start, @known) = (machine, @history.stretch_from(machine))
  }

  spec course = @course(cartridge, hold, lookahead)
  prove @history.is_true_for(course)
  prove @follows(course, machine)
  if @known is some(known) {
    if @quiet_frames < known.quiet_frames { return [] }
    proof trials.the_offer_is_fair(known.choices, cartridge, machine, hold, lookahead)
    @quiet_frames = 0
    return known.choices
  }

  choices = @choices_from_lanes(cartridge, machine, hold, lookahead)
    else trials.find_choices(cartridge, machine, hold, lookahead)

  if not choices.is_empty() {
    proof trials.the_offer_is_fair(choices, cartridge, machine, hold, lookahead)
    @history.note(@stretch_start, @quiet_frames, choices)
    prove @history.is_true_for(course)

    // Where one menu follows another, the trials of later frames would be wasted.
    if @quiet_frames == 0 { @plain_frames = max(@plain_frames, 1) }
    (@started, @quiet_frames) = (0, 0)
  }

  choices
}

// Runs the real game for a frame with no button down.
pub fn Forecast.wait(edit self, cartridge: Cartridge, edit machine: Machine) -> Output {
  // The count needs room for one more. The adapter has that, since it records each of these frames.
  proved require @quiet_frames < Size.largest()

  claim @quiet_frames == old @quiet_frames + 1 and @lane_work() == (old self).lane_work()
  claim every hold: TrialFrames {
    every lookahead: TrialFrames {
      if (old self).may_wait((old self).course(cartridge, hold, lookahead), old machine) {
        (machine, result) == bare.frame(cartridge, old machine, 0)
          and @is_true_of(cartridge, machine, hold, lookahead)
      }
    }
  }

  @quiet_frames = Size.of(@quiet_frames + 1) else never
  if @started == 0 { return machine.run_frame(cartridge, 0) }

  waited = @waited[@now % ring_size]
  machine = waited.machine
  (@now, @started, @ahead) = (@now +% 1, @started - 1, @ahead - 1)
  prove every hold: TrialFrames {
    every lookahead: TrialFrames {
      course = @course(cartridge, hold, lookahead)
      if (old self).may_wait(course, old machine) {
        (machine, waited.output) == bare.frame(cartridge, old machine, 0) and @lanes_follow(course)
      }
    }
  } by {
    waiting_keeps_lanes(old self, self, @course(cartridge, hold, lookahead))
  }

  waited.output
}

// Returns none if this frame is better left to plain trials.
simd fn Forecast.choices_from_lanes(
  edit self,
  cartridge: Cartridge,
  machine: Machine,
  hold: TrialFrames,
  lookahead: TrialFrames,
) -> List<Choice>? {
  spec course = (old self).course(cartridge, hold, lookahead)
  proved require hold <= lookahead
    and @lanes.are_for(cartridge)
    and machine == course.at(@quiet_frames)
  proved require @started == 0 or @lanes_follow(course)

  claim @lanes.are_for(cartridge) and (@started == 0 or @lanes_follow(course))
  claim @has_the_past_of(old self) and @lane_work() <= (old self).lane_work() + most_lane_work
  claim if result is some(choices) {
    if choices.is_empty() {
      trials.is_all_the_same(cartridge, machine, hold, lookahead)
    } else {
      trials.is_the_offer(choices, cartridge, machine, hold, lookahead)
    }
  }

  if @plain_frames > 0 {
    @plain_frames -= 1
    return none
  }

  if @started == 0 {
    @lanes.fill(machine)
    (@ahead, @busy) = (0, LaneSet {})
  }

  var work = 0
  loop {
    // Each trial that was started is where a plain one would be, or has met lane 0.
    invariant @lanes.are_for(cartridge) and @lanes_follow(course) and @has_the_past_of(old self)
    invariant @started > 0 or (@ahead == 0 and @busy == LaneSet {})
    invariant 0 <= work <= most_lane_work and @lane_work() == (old self).lane_work() + work
    decreases trials.max_lookahead - @ahead

    undecided = @busy.within(lanes_with(@starts, @now))
    if @ahead > 0 and undecided.is_empty() {
      proof met_trials_are_the_same(self, course)
      return []
    }

    if @ahead >= lookahead {
      choices = @choices()
      proof finished_trials_are_offered(self, course, choices)
      return choices
    }

    if work > max_tick_work { return none }

    work += @run_ahead(cartridge, hold, proof_only(course)) else {
      (@started, @plain_frames) = (0, backoff_frames)
      return none
    }
  }
}

// Runs the lanes for a frame, and returns the work that it took.
inline fn Forecast.run_ahead(
  edit self,
  cartridge: Cartridge,
  hold: TrialFrames,
  course: ProofOnly<Course>,
) -> Size? {
  require @ahead < trials.max_lookahead
  proved require course.cartridge == cartridge and course.hold == hold and @ahead < course.lookahead
  proved require @lanes.are_for(cartridge) and @lanes_follow(course)

  claim @lanes.are_for(cartridge) and @has_the_past_of(old self)
  claim if result is some(work) {
    (@lanes_follow(course) and @ahead == old @ahead + 1 and @started >= old @started)
      and (@started > 0 or old @ahead > 0 or old @busy != LaneSet {})
      and @lane_work() == (old self).lane_work() + work
  }

  claim @lane_work() <= (old self).lane_work() + max_frame_work + lanes.max_overrun

  frame = @now +% u8(@ahead)

  // Once a frame has gone without, the lanes finish what they have, and start again from there.
  free = all_lanes.without(@busy).without(LaneSet { low: 1 })
  has_trials = @started == @ahead and free.size() >= button_count
  proof rows.has_every_lane()
  if has_trials { @start_trials(free, frame) }
  spec middle = self
  proof started_lanes_follow(old self, middle, course, free, has_trials)

  ages = row_of(lane => frame -% @starts[lane])
  var pads: Row = [0; lane_count]
  rows.write(
    edit pads,
    @busy.within(lanes_where(lane => ages[lane] < u8(hold))),
    lane => @buttons[lane],
  )

  max_work = min((@busy.size() + 1) * console.instructions_per_frame, max_frame_work)
  report = try @lanes.run_frame(cartridge, pads, u32(max_work))

  @busy = report.unlike_first.union(@busy.within(lanes_where(lane => ages[lane] < u8(hold - 1))))
  @waited[frame % ring_size] = Waited { machine: @lanes.first_machine(), output: report.output }
  @ahead += 1
  @started += Int(has_trials)
  proof run_lanes_follow(middle, self, course, has_trials)
  report.work
}

inline fn Forecast.start_trials(edit self, free: LaneSet, frame: u8) {
  proved require free.size() >= button_count

  claim has_started(old self, self, free, frame)

  var rest = copy free
  for done, action in Action.all[1..] {
    invariant rest.size() >= button_count - done
    invariant every lane in 0..lane_count {
      (free.holds(lane) or not rest.holds(lane))
        and is_started(old self, self, lane, free.holds(lane) and not rest.holds(lane), frame)
    }

    invariant every each: Action {
      not 1 <= Int(each) <= done or any lane in 0..lane_count {
        free.holds(lane) and not rest.holds(lane) and @buttons[lane] == each.pad
      }
    }

    lane = rest.next() else never
    (@buttons[lane], @starts[lane]) = (action.pad, frame)
  }

  @busy = @busy.union(free.without(rest))
}

// A trial that's over has met lane 0.
fn Forecast.lane_of(self, frame: u8, action: Action) -> Lane {
  claim @is_trying(result, frame, action)
    or (result == 0 and every lane in 0..lane_count { not @is_trying(lane, frame, action) })

  @busy.within(lanes_with(@starts, frame)).within(lanes_with(@buttons, action.pad)).first() else 0
}

// The lanes have to be at the end of the lookahead.
fn Forecast.choices(self) -> List<Choice> {
  claim trials.lists(result, @outcomes())

  var choices = List<Choice>()
  for done, action in Action.all {
    invariant trials.lists_first(choices, @outcomes(), done) and choices.size <= done

    spec earlier = choices
    outcome = @lanes.machine(@lane_of(@now, action))
    if choices.find_where(choice => choice.outcome == outcome) is some(at) {
      choices[at].merged.push(action)
      proof merging_keeps_the_list(earlier, choices, @outcomes(), action, at)
    } else {
      choices.push(Choice { action, merged: [], outcome })
      proof adding_keeps_the_list(earlier, choices, @outcomes(), action)
    }
  }

  choices
}
