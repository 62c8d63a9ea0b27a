// Tries every action on copies of a machine, and merges those that lead to the same state.

import ./console { Cartridge, Machine, Pad }

pub table Action | pad: Pad {
  wait           | 0
  up             | 0x01
  down           | 0x02
  left           | 0x04
  right          | 0x08
  a              | 0x10
  b              | 0x20
  select         | 0x40
  start          | 0x80
}

pub const action_count = 9

// The console limits the work in a frame, so this limits the work in a round of trials. At half a
// second, the slowest cartridge that we could make takes about half of a frame (bench/main.stet).
pub const max_lookahead = 30

pub type TrialFrames = Int where 1 <= it <= max_lookahead

// One thing that the player can make happen.
pub data Choice {
  // The action that's played for this choice. It's the first of those that lead to the outcome.
  action: Action,
  // The others that lead there.
  merged: List<Action>,
  // The machine at the end of the lookahead.
  outcome: Machine,
}

// Where a machine is after some frames, if a pad is held for the first `hold` of them.
pub spec fn outcome(
  cartridge: Cartridge,
  start: Machine,
  pad: Pad,
  hold: Int,
  frames: Int,
) -> Machine {
  if frames <= 0 { return start }
  before = outcome(cartridge, start, pad, hold, frames - 1)
  before.after_frame(cartridge, if frames <= hold { pad } else { 0 }).0
}

pub spec fn is_all_the_same(cartridge: Cartridge, start: Machine, hold: Int, frames: Int) -> Bool {
  every action: Action {
    outcome(cartridge, start, action.pad, hold, frames)
      == outcome(cartridge, start, 0, hold, frames)
  }
}

// There's something to choose, each choice leads where it says, none is repeated and none is
// missing.
pub spec fn is_fair_offer(
  choices: [Choice],
  cartridge: Cartridge,
  start: Machine,
  hold: Int,
  frames: Int,
) -> Bool {
  choices.size >= 2
    and (every choice in choices {
      choice.outcome == outcome(cartridge, start, choice.action.pad, hold, frames)
    })
    and (every j in 0..choices.size {
      every i in 0..j { choices[i].outcome != choices[j].outcome }
    })
    and every action: Action {
      any choice in choices {
        choice.outcome == outcome(cartridge, start, action.pad, hold, frames)
      }
    }
}

// Where each action leads, in the order of `Action.all`.
pub type Outcomes = [Machine; action_count]

pub spec fn outcomes_of(cartridge: Cartridge, start: Machine, hold: Int, frames: Int) -> Outcomes {
  opaque

  claim every action: Action {
    result[Int(action)] == outcome(cartridge, start, action.pad, hold, frames)
  }

  var outcomes = [start; action_count]
  for slot in 0..action_count {
    outcomes[slot] = outcome(cartridge, start, Action.all[slot].pad, hold, frames)
  }

  outcomes
}

// The choices are in the order of their actions, and between them they have each action once.
pub spec fn lists(choices: [Choice], outcomes: Outcomes) -> Bool {
  lists_first(choices, outcomes, action_count)
}

pub spec fn lists_first(choices: [Choice], outcomes: Outcomes, count: Int) -> Bool {
  (every choice in choices { choice.gathers(outcomes, count) })
    and (every j in 0..choices.size {
      every i in 0..j { Int(choices[i].action) < Int(choices[j].action) }
    })
    and every action: Action {
      Int(action) >= count or any choice in choices { choice.outcome == outcomes[Int(action)] }
    }
}

// Of the first `count` actions, it plays the first that leads to its outcome, and has merged all
// the others that do, in order.
pub spec fn Choice.gathers(self, outcomes: Outcomes, count: Int) -> Bool {
  (Int(@action) < count and outcomes[Int(@action)] == @outcome)
    and (every other: Action {
      is_alike = Int(other) < count and outcomes[Int(other)] == @outcome
      @merged.has(other) == (is_alike and other != @action)
        and (Int(other) >= Int(@action) or not is_alike)
    })
    and every j in 0..@merged.size {
      every i in 0..j { Int(@merged[i]) < Int(@merged[j]) }
    }
}

// The one menu that there can be from here.
pub spec fn is_the_offer(
  choices: [Choice],
  cartridge: Cartridge,
  start: Machine,
  hold: Int,
  frames: Int,
) -> Bool {
  opaque

  choices.size >= 2 and lists(choices, outcomes_of(cartridge, start, hold, frames))
}

pub proof fn the_offer_is_fair(
  choices: [Choice],
  cartridge: Cartridge,
  start: Machine,
  hold: Int,
  frames: Int,
) {
  require is_the_offer(choices, cartridge, start, hold, frames)

  claim is_fair_offer(choices, cartridge, start, hold, frames)
  claim not is_all_the_same(cartridge, start, hold, frames)
  claim choices.size <= action_count and choices[0].action is :wait

  prove every at in 0..choices.size { Int(choices[at].action) >= at }
}

// The trials run side by side, so that one can stop as soon as it meets another: with no buttons
// down, equal machines stay equal. Each action has a leader, which is the first action that it has
// met, or else itself. Only a leader's copy is kept up to date.
type Trials { copies: [Machine; action_count], leaders: [Slot; action_count] }

type Slot = Int where 0 <= it < action_count

// Holds each action's button for `hold` frames, and then none until `lookahead` frames have gone
// by. Returns a choice for each state that's reached, or an empty list if there's only one.
pub fn find_choices(
  cartridge: Cartridge,
  machine: Machine,
  hold: TrialFrames,
  lookahead: TrialFrames,
) -> List<Choice> {
  require hold <= lookahead

  claim if result.is_empty() {
    is_all_the_same(cartridge, machine, hold, lookahead)
  } else {
    is_fair_offer(result, cartridge, machine, hold, lookahead)
      and is_the_offer(result, cartridge, machine, hold, lookahead)
  }

  claim Machine.run_frame.calls.size <= action_count * lookahead

  var trials = Trials { copies: [machine; action_count], leaders: [0, 1, 2, 3, 4, 5, 6, 7, 8] }
  for slot in 0..action_count {
    invariant every each in 0..action_count { trials.leaders[each] == each }
    invariant Machine.run_frame.calls.size <= slot * hold

    press(edit trials.copies[slot], cartridge, Action.all[slot].pad, hold)
  }

  trials.merge()
  for frame in hold..lookahead {
    // Each action's leader is where that action's own trial would be by now.
    invariant trials.is_tidy() and trials.is_merged()
    invariant Machine.run_frame.calls.size <= action_count * frame
    invariant every slot in 0..action_count {
      trials.copies[trials.leaders[slot]]
        == outcome(cartridge, machine, Action.all[slot].pad, hold, frame)
    }

    if trials.have_all_met() {
      proof stays_the_same(cartridge, machine, hold, frame, lookahead)
      return []
    }

    trials.coast(cartridge)
    trials.merge()
  }

  if trials.have_all_met() { return [] }
  choices = trials.choices()
  prove trials.outcomes() == outcomes_of(cartridge, machine, hold, lookahead)
  proof the_offer_is_fair(choices, cartridge, machine, hold, lookahead)
  choices
}

fn press(edit machine: Machine, cartridge: Cartridge, pad: Pad, hold: TrialFrames) {
  claim machine == outcome(cartridge, old machine, pad, hold, hold)
  claim Machine.run_frame.calls.size <= hold

  for frame in 0..hold {
    invariant machine == outcome(cartridge, old machine, pad, hold, frame)

    _ = machine.run_frame(cartridge, pad)
  }
}

fn Trials.have_all_met(self) -> Bool { @leaders.all(leader => leader == 0) }

// Runs each leader for a frame with no button down.
fn Trials.coast(edit self, cartridge: Cartridge) {
  claim @leaders == old @leaders
  claim Machine.run_frame.calls.size <= action_count
  claim every slot in 0..action_count {
    if @leaders[slot] == slot {
      @copies[slot] == (old @copies)[slot].after_frame(cartridge, 0).0
    }
  }

  for slot in 0..action_count {
    if @leaders[slot] == slot { _ = @copies[slot].run_frame(cartridge, 0) }
  }
}

fn Trials.merge(edit self) {
  proved require @is_tidy()

  claim @copies == old @copies and @is_tidy() and @is_merged()
  claim every slot in 0..action_count { @copies[@leaders[slot]] == @copies[(old @leaders)[slot]] }

  for slot in 1..action_count {
    leader = @leaders[slot]

    // A leader comes before its followers, so this one has already been merged if it can be.
    @leaders[slot] = if leader == slot { @first_match(slot) } else { @leaders[leader] }
  }
}

fn Trials.first_match(self, slot: Slot) -> Slot {
  for earlier in 0..slot {
    if @leaders[earlier] == earlier and @copies[earlier] == @copies[slot] { return earlier }
  }

  slot
}

fn Trials.choices(self) -> List<Choice> {
  proved require @is_tidy() and @is_merged()

  claim lists(result, @outcomes())
  claim result.size >= 2 or @have_all_met()

  var choices = List<Choice>()
  for slot in 0..action_count {
    invariant every choice in choices {
      Int(choice.action) < slot and choice.gathers(@outcomes(), action_count)
    }

    invariant every j in 0..choices.size {
      every i in 0..j { Int(choices[i].action) < Int(choices[j].action) }
    }

    invariant every each in 0..slot {
      any choice in choices { choice.outcome == @copies[@leaders[each]] }
    }

    if @leaders[slot] != slot { continue }
    merged = Action.all.filter(other => Int(other) != slot and @leaders[Int(other)] == slot)
    choices.push(Choice { action: Action.all[slot], merged, outcome: @copies[slot] })
    prove choices[choices.size - 1].gathers(@outcomes(), action_count)
  }

  choices
}

spec fn Trials.outcomes(self) -> Outcomes {
  opaque

  claim every slot in 0..action_count { result[slot] == @copies[@leaders[slot]] }

  var outcomes = @copies
  for slot in 0..action_count { outcomes[slot] = @copies[@leaders[slot]] }
  outcomes
}

// A leader comes no later than its followers, and follows nobody itself.
spec fn Trials.is_tidy(self) -> Bool {
  every slot in 0..action_count {
    @leaders[slot] <= slot and @leaders[@leaders[slot]] == @leaders[slot]
  }
}

// No two leaders are in the same state.
spec fn Trials.is_merged(self) -> Bool {
  every j in 0..action_count {
    every i in 0..j {
      if @leaders[i] == i and @leaders[j] == j { @copies[i] != @copies[j] }
    }
  }
}

// Trials that have all met after the buttons were let go never part again.
pub proof fn stays_the_same(
  cartridge: Cartridge,
  start: Machine,
  hold: Int,
  met: Int,
  frames: Int,
) {
  require 0 <= hold <= met <= frames, is_all_the_same(cartridge, start, hold, met)

  claim is_all_the_same(cartridge, start, hold, frames)

  if frames > met { stays_the_same(cartridge, start, hold, met, frames - 1) }
}
