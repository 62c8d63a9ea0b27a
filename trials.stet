// Tries every action on copies of a machine, and merges those that lead to the same state.

import ./console { Cartridge, Machine, Pad }

pub table Action | pad: Pad {
  wait           | 0
  up             | 0x01
  down           | 0x02
  left           | 0x04
  right          | 0x08
  a              | 0x10
  b              | 0x20
  select         | 0x40
  start          | 0x80
}

const action_count = 9

// The console limits the work in a frame, so this limits the work in a round of trials. At half a
// second, the slowest cartridge's trials leave over half of a frame for the host (bench/main.stet).
pub const max_lookahead = 30

pub type TrialFrames = Int where 1 <= it <= max_lookahead

// One thing that the player can make happen.
pub data Choice {
  // The action that's played for this choice. It's the first of those that lead to the outcome.
  action: Action,
  // The others that lead there.
  merged: List<Action>,
  // The machine at the end of the lookahead.
  outcome: Machine,
}

// The trials run side by side, so that one can stop as soon as it meets another: with no buttons
// down, equal machines stay equal. Each action has a leader, which is the first action that it has
// met, or else itself. Only a leader's copy is kept up to date.
type Trials { copies: [Machine; action_count], leaders: [Slot; action_count] }

type Slot = Int where 0 <= it < action_count

// Holds each action's button for `hold` frames, and then none until `lookahead` frames have gone
// by. Returns a choice for each state that's reached, or an empty list if there's only one.
pub fn find_choices(
  cartridge: Cartridge,
  machine: Machine,
  hold: TrialFrames,
  lookahead: TrialFrames,
) -> List<Choice> {
  require hold <= lookahead

  var trials = Trials { copies: [machine; action_count], leaders: [0, 1, 2, 3, 4, 5, 6, 7, 8] }
  for slot in 0..action_count {
    for _ in 0..hold {
      _ = trials.copies[slot].run_frame(cartridge, Action.all[slot].pad)
    }
  }

  trials.merge()
  for _ in hold..lookahead {
    if trials.have_all_met() { return [] }
    trials.coast(cartridge)
    trials.merge()
  }

  if trials.have_all_met() { [] } else { trials.choices() }
}

fn Trials.have_all_met(self) -> Bool { @leaders.all(leader => leader == 0) }

// Runs each leader for a frame with no button down.
fn Trials.coast(edit self, cartridge: Cartridge) {
  for slot in 0..action_count {
    if @leaders[slot] == slot { _ = @copies[slot].run_frame(cartridge, 0) }
  }
}

fn Trials.merge(edit self) {
  for slot in 1..action_count {
    leader = @leaders[slot]

    // A leader comes before its followers, so this one has already been merged if it can be.
    @leaders[slot] = if leader == slot { @first_match(slot) } else { @leaders[leader] }
  }
}

fn Trials.first_match(self, slot: Slot) -> Slot {
  for earlier in 0..slot {
    if @leaders[earlier] == earlier and @copies[earlier] == @copies[slot] { return earlier }
  }

  slot
}

fn Trials.choices(self) -> List<Choice> {
  var choices = List<Choice>()
  for slot in 0..action_count {
    if @leaders[slot] != slot { continue }
    merged = Action.all.filter(other => Int(other) != slot and @leaders[Int(other)] == slot)
    choices.push(Choice { action: Action.all[slot], merged, outcome: @copies[slot] })
  }

  choices
}
