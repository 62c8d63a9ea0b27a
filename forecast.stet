// Finds what `trials.find_choices` would for frame after frame of waiting, without starting afresh
// for each.
//
// Lane 0 waits, and runs a little ahead of the real game. At each frame it starts a trial of each
// button in a free lane. So the trials of many frames are under way at once, all at the same moment
// of the game, where they differ from lane 0 in only a few bytes. A trial that meets lane 0 is
// over, and its lane is free again. Lane 0's frames are kept, since the real game is about to
// repeat them.
//
// None of that is needed on a way that the history remembers.

import ./console { Cartridge, Machine, Output }
import ./history { History, Stretch }
import ./lanes { Lanes }
import ./rows { Lane, LaneSet, Row, all_lanes, lane_count, lanes_where, lanes_with, row_of }
import ./trials { Action, Choice, TrialFrames }

const button_count = 8

// Lanes that all go their own ways are slower than plain trials, and could make a tick late. So a
// frame of them is given up if it's more work than plain trials could be, or passes the first of
// these limits. And a tick starts no frame after the second. Together they're a fifth of the most
// that plain trials do.
const max_frame_work = 40_000
const max_tick_work = 72_000

// How many frames are left to plain trials after the lanes have given up.
const frames_of_rest = 30

// A frame that lane 0 has run.
data Waited { machine: Machine = Machine {}, output: Output = Output {} }

const ring_size = 32

pub type Forecast {
  lanes: Lanes,
  // The number of the real game's next frame. It wraps, as only nearby frames are compared.
  now: u8 = 0,
  // How many frames the lanes are ahead, and how many of those had their trials started. If none
  // did, the lanes have nothing to say about the real game.
  ahead: Size = 0,
  started: Size = 0,
  waited: [Waited; ring_size] = [Waited {}; ring_size],
  // The lanes whose trials aren't over, and for each its button and its first frame.
  busy: LaneSet = LaneSet {},
  buttons: Row = [0; lane_count],
  starts: Row = [0; lane_count],
  history: History = History.new(),
  // Where the game was after the last action, and how many frames it has waited since.
  stretch_start: Machine = Machine {},
  quiet_frames: Size = 0,
  // What's coming, if the game has been this way before.
  known: Stretch? = none,
  // How many more frames are left to plain trials.
  plain_frames: Size = 0,
} where started <= ahead <= trials.max_lookahead

// Nothing in it depends on where the real game is.
pub spec fn Forecast.is_empty(self) -> Bool { @started == 0 and @quiet_frames == 0 }

// All that's kept is what the bare console and plain trials would give.
pub spec fn Forecast.is_true_of(
  self,
  cartridge: Cartridge,
  machine: Machine,
  hold: Int,
  lookahead: Int,
) -> Bool {
  @lanes.are_for(cartridge)
    and (@started == 0 or (@ahead <= lookahead and @lanes_follow(cartridge, machine, hold)))
    and (@is_empty()
      or machine == trials.outcome(cartridge, @stretch_start, 0, hold, @quiet_frames))
}

// The kept frames are those of waiting, and each trial that was started is where a plain one would
// be.
spec fn Forecast.lanes_follow(self, cartridge: Cartridge, machine: Machine, hold: Int) -> Bool {
  every frame in 0..@ahead {
    number = u8.wrap(Int(@now) + frame)
    start = trials.outcome(cartridge, machine, 0, hold, frame)
    waited = @waited[number % ring_size]
    (waited.machine, waited.output) == start.after_frame(cartridge, 0)
      and (frame >= @started or every action: Action {
        @lanes.machine(@lane_of(number, action))
          == trials.outcome(cartridge, start, action.pad, hold, @ahead - frame)
      })
  }
}

pub fn Forecast.new(cartridge: Cartridge) -> Forecast { Forecast { lanes: Lanes.new(cartridge) } }

// If this returns no choices, `wait` has to be called next. Otherwise the game may go any way.
pub fn Forecast.find_choices(
  edit self,
  cartridge: Cartridge,
  machine: Machine,
  hold: TrialFrames,
  lookahead: TrialFrames,
) -> List<Choice> {
  require hold <= lookahead

  if @quiet_frames == 0 {
    (@stretch_start, @known) = (machine, @history.stretch_from(machine))
  }

  if @known is some(known) {
    if @quiet_frames < known.quiet_frames { return [] }
    @quiet_frames = 0
    return known.choices
  }

  choices = @choices_from_lanes(cartridge, machine, hold, lookahead)
    else trials.find_choices(cartridge, machine, hold, lookahead)

  if not choices.is_empty() {
    @history.note(@stretch_start, @quiet_frames, choices)

    // Where one menu follows another, the trials of later frames would be wasted.
    if @quiet_frames == 0 { @plain_frames = max(@plain_frames, 1) }
    (@started, @quiet_frames) = (0, 0)
  }

  choices
}

// Runs the real game for a frame with no button down.
pub fn Forecast.wait(edit self, cartridge: Cartridge, edit machine: Machine) -> Output {
  @quiet_frames += 1
  if @started == 0 { return machine.run_frame(cartridge, 0) }

  waited = @waited[@now % ring_size]
  machine = waited.machine
  (@now, @started, @ahead) = (@now +% 1, @started - 1, @ahead - 1)
  waited.output
}

// Returns none if this frame is better left to plain trials.
simd fn Forecast.choices_from_lanes(
  edit self,
  cartridge: Cartridge,
  machine: Machine,
  hold: TrialFrames,
  lookahead: TrialFrames,
) -> List<Choice>? {
  if @plain_frames > 0 {
    @plain_frames -= 1
    return none
  }

  if @started == 0 {
    @lanes.fill(machine)
    (@ahead, @busy) = (0, LaneSet {})
  }

  var work = 0
  loop {
    undecided = @busy.within(lanes_with(@starts, @now))
    if @ahead > 0 and undecided.is_empty() { return [] }
    if @ahead >= lookahead { return @choices() }
    if work > max_tick_work { return none }

    work += @run_ahead(cartridge, hold) else {
      (@started, @plain_frames) = (0, frames_of_rest)
      return none
    }
  }
}

// Runs the lanes for a frame, and returns the work that it took.
inline fn Forecast.run_ahead(edit self, cartridge: Cartridge, hold: TrialFrames) -> Size? {
  require @ahead < trials.max_lookahead

  frame = @now +% u8(@ahead)

  // Once a frame has gone without, the lanes finish what they have, and start again from there.
  free = all_lanes.without(@busy).without(LaneSet { low: 1 })
  has_trials = @started == @ahead and free.size() >= button_count
  if has_trials { @start_trials(free, frame) }

  ages = row_of(lane => frame -% @starts[lane])
  var pads: Row = [0; lane_count]
  rows.write(
    edit pads,
    @busy.within(lanes_where(lane => ages[lane] < u8(hold))),
    lane => @buttons[lane],
  )

  max_work = min((@busy.size() + 1) * console.instructions_per_frame, max_frame_work)
  report = try @lanes.run_frame(cartridge, pads, u32(max_work))

  @busy = report.unlike_first.union(@busy.within(lanes_where(lane => ages[lane] < u8(hold - 1))))
  @waited[frame % ring_size] = Waited { machine: @lanes.first_machine(), output: report.output }
  @ahead += 1
  @started += Int(has_trials)
  report.work
}

inline fn Forecast.start_trials(edit self, free: LaneSet, frame: u8) {
  var rest = copy free
  for action in Action.all[1..] {
    lane = rest.next() else panic("there's a free lane for each button")
    (@buttons[lane], @starts[lane]) = (action.pad, frame)
  }

  @busy = @busy.union(free.without(rest))
}

// A trial that's over has met lane 0.
fn Forecast.lane_of(self, frame: u8, action: Action) -> Lane {
  @busy.within(lanes_with(@starts, frame)).within(lanes_with(@buttons, action.pad)).first() else 0
}

// The lanes have to be at the end of the lookahead.
fn Forecast.choices(self) -> List<Choice> {
  var choices = List<Choice>()
  for action in Action.all {
    outcome = @lanes.machine(@lane_of(@now, action))
    if edit choices.first_where(choice => choice.outcome == outcome) is some(choice) {
      choice.merged.push(action)
    } else {
      choices.push(Choice { action, merged: [], outcome })
    }
  }

  choices
}
