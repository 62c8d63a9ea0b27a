// Why the lanes say what plain trials would, frame after frame.

part of forecast

// The real game is on the course, and all that's known of the rest of it is true.
spec fn Forecast.follows(self, course: Course, machine: Machine) -> Bool {
  (machine == course.at(@quiet_frames) and course.is_quiet_for(@quiet_frames))
    and (@started == 0 or @lanes_follow(course))
    and if @known is some(known) {
      @started == 0 and @quiet_frames <= known.quiet_frames and known.is_true_of(course)
    }
}

spec fn Forecast.has_the_past_of(self, other: Forecast) -> Bool {
  identical(@history, other.history)
    and (@stretch_start, @quiet_frames, @known)
      == (other.stretch_start, other.quiet_frames, other.known)
}

// How far along the course the lanes are.
spec fn Forecast.time(self) -> Int { @quiet_frames + @ahead }

// How many frames a lane's trial has run.
spec fn Forecast.age(self, lane: Lane) -> Int { (@now + @ahead + 256 - @starts[lane]) % 256 }

// Where a trial that starts at some frame of the course is, after so many frames.
spec fn trial(course: Course, from: Int, pad: u8, frames: Int) -> Machine {
  trials.outcome(course.cartridge, course.at(from), pad, course.hold, frames)
}

// A busy lane is partway through a trial. If the real game has gone past its start, then plain
// trials have found that it's going to meet lane 0.
spec fn Forecast.is_on_trial(self, course: Course, lane: Lane) -> Bool {
  (age, pad) = (@age(lane), @buttons[lane])
  from = @time() - age
  (from >= 0 and age <= course.lookahead and any action: Action { action.pad == pad })
    and @lanes.machine_in(lane) == trial(course, from, pad, age)
    and (age < course.hold or @lanes.machine_in(lane) != course.at(@time()))
    and (age <= @ahead
      or trial(course, from, pad, course.lookahead) == course.at(from + course.lookahead))
}

spec fn Forecast.has_its_machines(self, course: Course) -> Bool {
  @lanes.are_ready() and not @busy.holds(0) and every lane in 0..lane_count {
    if @busy.holds(lane) {
      @is_on_trial(course, lane)
    } else {
      @lanes.machine_in(lane) == course.at(@time())
    }
  }
}

// The trial of an action that's so many frames old is in a lane, or else it has met lane 0.
spec fn Forecast.has_trial(self, course: Course, age: Int, action: Action) -> Bool {
  action is :wait
    or (age >= course.hold and trial(course, @time() - age, action.pad, age) == course.at(@time()))
    or any lane in 0..lane_count {
      @busy.holds(lane) and @age(lane) == age and @buttons[lane] == action.pad
    }
}

spec fn Forecast.has_trials_for(self, course: Course, frames: Int) -> Bool {
  every age in @ahead - frames + 1..@ahead + 1 {
    every action: Action { @has_trial(course, age, action) }
  }
}

spec fn Forecast.has_its_frames(self, course: Course) -> Bool {
  every frame in 0..@ahead {
    waited = @waited[(@now + frame) % ring_size]
    (waited.machine, waited.output)
      == bare.frame(course.cartridge, course.at(@quiet_frames + frame), 0)
  }
}

spec fn Forecast.is_ahead(self, course: Course, frames_with_trials: Int) -> Bool {
  (1 <= course.hold <= course.lookahead <= trials.max_lookahead and @ahead <= course.lookahead)
    and (@has_its_machines(course) and @has_its_frames(course))
    and @has_trials_for(course, frames_with_trials)
}

spec fn Forecast.lanes_follow(self, course: Course) -> Bool {
  opaque

  @is_ahead(course, @started)
}

proof fn waiting_is_the_course(course: Course, from: Int, frames: Int) {
  require from >= 0, frames >= 0

  claim trial(course, from, 0, frames) == course.at(from + frames)

  if frames > 0 { waiting_is_the_course(course, from, frames - 1) }
}

proof fn met_trial_stays_met(course: Course, from: Int, pad: u8, met: Int, frames: Int) {
  require from >= 0, 0 <= course.hold <= met <= frames
  require trial(course, from, pad, met) == course.at(from + met)

  claim trial(course, from, pad, frames) == course.at(from + frames)

  if frames > met { met_trial_stays_met(course, from, pad, met, frames - 1) }
}

spec fn is_started(before: Forecast, after: Forecast, lane: Lane, is_new: Bool, frame: u8) -> Bool {
  if is_new {
    after.starts[lane] == frame and any action: Action { action.pad == after.buttons[lane] }
  } else {
    after.starts[lane] == before.starts[lane] and after.buttons[lane] == before.buttons[lane]
  }
}

// Some of the free lanes have become busy, with a trial of each button from this frame.
spec fn has_started(before: Forecast, after: Forecast, free: LaneSet, frame: u8) -> Bool {
  identical(after, Forecast {
    ..before,
    busy: after.busy,
    buttons: after.buttons,
    starts: after.starts,
  })
    and (every lane in 0..lane_count {
      if free.holds(lane) and not before.busy.holds(lane) {
        is_started(before, after, lane, after.busy.holds(lane), frame)
      } else if not free.holds(lane) {
        after.busy.holds(lane) == before.busy.holds(lane)
          and is_started(before, after, lane, false, frame)
      }
    })
    and every action: Action {
      action is :wait or any lane in 0..lane_count {
        after.busy.holds(lane) and after.starts[lane] == frame and after.buttons[lane] == action.pad
      }
    }
}

proof fn started_lanes_follow(
  before: Forecast,
  after: Forecast,
  course: Course,
  free: LaneSet,
  has_trials: Bool,
) {
  require before.lanes_follow(course), not free.holds(0)
  require every lane in 0..lane_count { not (free.holds(lane) and before.busy.holds(lane)) }
  require if has_trials {
    before.started == before.ahead
      and has_started(before, after, free, before.now +% u8(before.ahead))
  } else {
    identical(after, before)
  }

  claim after.is_ahead(course, after.started + Int(has_trials))

  if not has_trials { return }

  prove every lane in 0..lane_count {
    if after.busy.holds(lane) { after.is_on_trial(course, lane) }
  }

  prove every age in 0..after.ahead + 1 {
    every action: Action { after.has_trial(course, age, action) }
  } by {
    if age > 0 { prove before.has_trial(course, age, action) }
  }
}

spec fn Forecast.pad_of(self, lane: Lane, hold: Int) -> u8 {
  if @busy.holds(lane) and @age(lane) < hold { @buttons[lane] } else { 0 }
}

// The lanes have run a frame.
spec fn has_run(before: Forecast, after: Forecast, course: Course) -> Bool {
  (after.now, after.quiet_frames, after.buttons, after.starts)
      == (before.now, before.quiet_frames, before.buttons, before.starts)
    and (after.ahead == before.ahead + 1 and after.lanes.are_ready())
    and every lane in 0..lane_count {
      (was, now) = (before.lanes.machine_in(lane), after.lanes.machine_in(lane))
      is_held = before.busy.holds(lane) and before.age(lane) < course.hold - 1
      now == bare.frame(course.cartridge, was, before.pad_of(lane, course.hold)).0
        and after.busy.holds(lane) == (is_held or now != after.lanes.machine_in(0))
    }
}

proof fn run_lanes_follow(before: Forecast, after: Forecast, course: Course, has_trials: Bool) {
  require before.is_ahead(course, before.started + Int(has_trials)), before.ahead < course.lookahead
  require has_run(before, after, course), after.started == before.started + Int(has_trials)
  require every slot in 0..ring_size {
    if slot == (before.now + before.ahead) % ring_size {
      (after.waited[slot].machine, after.waited[slot].output)
        == bare.frame(course.cartridge, before.lanes.machine_in(0), 0)
    } else {
      after.waited[slot] == before.waited[slot]
    }
  }

  claim after.lanes_follow(course)

  prove every lane in 0..lane_count {
    if after.busy.holds(lane) {
      after.is_on_trial(course, lane)
    } else {
      after.lanes.machine_in(lane) == course.at(after.time())
    }
  }

  prove every age in after.ahead - after.started + 1..after.ahead + 1 {
    every action: Action { after.has_trial(course, age, action) }
  } by {
    run_keeps_trial(before, after, course, age - 1, action)
  }
}

proof fn run_keeps_trial(
  before: Forecast,
  after: Forecast,
  course: Course,
  age: Int,
  action: Action,
) {
  require before.has_its_machines(course), has_run(before, after, course)
  require 1 <= course.hold <= course.lookahead <= trials.max_lookahead,
    before.ahead < course.lookahead
  require before.has_trial(course, age, action), 0 <= age <= before.ahead

  claim after.has_trial(course, age + 1, action)
}

proof fn waiting_keeps_lanes(before: Forecast, after: Forecast, course: Course) {
  require before.lanes_follow(course), before.started > 0
  require trials.is_all_the_same(
    course.cartridge,
    course.at(before.quiet_frames),
    course.hold,
    course.lookahead,
  )
  require after.now == before.now +% 1,
    after.started == before.started - 1,
    after.ahead == before.ahead - 1
  require after.quiet_frames == before.quiet_frames + 1, identical(after.lanes, before.lanes)
  require (after.busy, after.buttons, after.starts, after.waited)
    == (before.busy, before.buttons, before.starts, before.waited)

  spec waited = before.waited[before.now % ring_size]
  claim after.lanes_follow(course)
  claim (waited.machine, waited.output)
    == bare.frame(course.cartridge, course.at(before.quiet_frames), 0)

  unfold before.lanes_follow(course)
  waiting_is_the_course(course, before.quiet_frames, course.lookahead)
  prove every lane in 0..lane_count { after.age(lane) == before.age(lane) }
  prove after.has_trials_for(course, after.started)

  // Each frame that's still ahead keeps its place in the ring.
  prove every frame in 0..after.ahead {
    (after.now + frame) % ring_size == (before.now + frame + 1) % ring_size
  }
}

spec fn Forecast.is_trying(self, lane: Lane, frame: u8, action: Action) -> Bool {
  @busy.holds(lane) and @starts[lane] == frame and @buttons[lane] == action.pad
}

proof fn met_trials_are_the_same(forecast: Forecast, course: Course) {
  require forecast.lanes_follow(course), forecast.started > 0
  require every lane in 0..lane_count {
    not (forecast.busy.holds(lane) and forecast.starts[lane] == forecast.now)
  }

  spec from = forecast.quiet_frames
  claim trials.is_all_the_same(course.cartridge, course.at(from), course.hold, course.lookahead)

  waiting_is_the_course(course, from, course.lookahead)
  prove every action: Action {
    trial(course, from, action.pad, course.lookahead) == course.at(from + course.lookahead)
  } by {
    if action is not :wait {
      met_trial_stays_met(course, from, action.pad, forecast.ahead, course.lookahead)
    }
  }
}

// What's in the lanes of this frame's trials.
spec fn Forecast.outcomes(self) -> trials.Outcomes {
  opaque

  claim every action: Action {
    result[Int(action)] == @lanes.machine_in(@lane_of(@now, action))
  }

  var outcomes = [Machine {}; trials.action_count]
  for slot in 0..trials.action_count {
    outcomes[slot] = @lanes.machine_in(@lane_of(@now, Action.all[slot]))
  }

  outcomes
}

proof fn finished_trials_are_offered(forecast: Forecast, course: Course, choices: [Choice]) {
  require forecast.lanes_follow(course), forecast.started > 0, forecast.ahead >= course.lookahead
  require any lane in 0..lane_count {
    forecast.busy.holds(lane) and forecast.starts[lane] == forecast.now
  }

  require trials.lists(choices, forecast.outcomes())

  spec from = forecast.quiet_frames
  claim course.offers(choices, from) and not choices.is_empty()

  unfold forecast.lanes_follow(course)
  waiting_is_the_course(course, from, course.lookahead)
  outcomes = trials.outcomes_of(course.cartridge, course.at(from), course.hold, course.lookahead)
  prove every lane in 0..lane_count {
    (forecast.starts[lane] == forecast.now) == (forecast.age(lane) == forecast.ahead)
  }

  prove every action: Action { forecast.outcomes()[Int(action)] == outcomes[Int(action)] } by {
    prove forecast.has_trial(course, forecast.ahead, action)
  }
}

proof fn merging_keeps_the_list(
  before: [Choice],
  after: [Choice],
  outcomes: trials.Outcomes,
  action: Action,
  at: Int,
) {
  require trials.lists_first(before, outcomes, Int(action)),
    0 <= at < before.size,
    after.size == before.size
  require before[at].outcome == outcomes[Int(action)],
    after[at].merged == before[at].merged + [action]
  require (after[at].action, after[at].outcome) == (before[at].action, before[at].outcome)
  require every other in 0..before.size { other == at or after[other] == before[other] }

  claim trials.lists_first(after, outcomes, Int(action) + 1)
}

proof fn adding_keeps_the_list(
  before: [Choice],
  after: [Choice],
  outcomes: trials.Outcomes,
  action: Action,
) {
  require trials.lists_first(before, outcomes, Int(action))
  require every choice in before { choice.outcome != outcomes[Int(action)] }
  require after == before + [Choice { action, merged: [], outcome: outcomes[Int(action)] }]

  claim trials.lists_first(after, outcomes, Int(action) + 1)
}
