// Remembers the way from the end of an action to the next menu. A player who starts a level again,
// or goes back, comes to the same states, and their trials needn't be run again.

import ./console { Cartridge, Machine }
import ./trials { Action, Choice }

// Some frames in which there's nothing to choose, and the choices that follow them.
pub data Stretch { quiet_frames: Size, choices: List<Choice> }

pub spec fn Stretch.is_true_of(
  self,
  cartridge: Cartridge,
  start: Machine,
  hold: Int,
  lookahead: Int,
) -> Bool {
  every frame in 0..=@quiet_frames {
    reached = trials.outcome(cartridge, start, 0, hold, frame)
    if frame < @quiet_frames {
      trials.is_all_the_same(cartridge, reached, hold, lookahead)
    } else {
      trials.is_fair_offer(@choices, cartridge, reached, hold, lookahead)
    }
  }
}

// A stretch as it's kept. Most of each outcome is the same as the stretch's start.
data Packed {
  quiet_frames: Size,
  // For each action, the one that's played for its choice.
  played: [Action; trials.action_count],
  changes: List<Change>,
}

data Change { action: Action, address: u8, value: u8 }

// At either of these, all the stretches are forgotten. That keeps them to about 400 KB.
const max_stretches = 512
const max_changes = 64_000

const fingerprint_count = 2048

pub type History {
  // By the state that each starts from.
  stretches: Map<Machine, Packed> = Map(),
  change_count: Size = 0,
  // A stretch is only kept the second time, so that a game that never repeats takes no memory.
  fingerprints: [u16; fingerprint_count] = [0; fingerprint_count],
}

pub fn History.new() -> History { History {} }

pub spec fn History.is_true_of(self, cartridge: Cartridge, hold: Int, lookahead: Int) -> Bool {
  @stretches.all(
    (start, packed) => packed.unpack(start).is_true_of(cartridge, start, hold, lookahead)
  )
}

pub fn History.stretch_from(self, start: Machine) -> Stretch? {
  (try @stretches.get(start)).unpack(start)
}

pub fn History.note(edit self, start: Machine, quiet_frames: Size, choices: [Choice]) {
  hash = hash_of(start)
  edit fingerprint = @fingerprints[(hash >> 32) % fingerprint_count]
  if replace(edit fingerprint, u16(hash >> 48)) != u16(hash >> 48) { return }

  if @stretches.size >= max_stretches or @change_count >= max_changes {
    @stretches.clear()
    @change_count = 0
  }

  packed = pack(start, quiet_frames, choices)
  @change_count += packed.changes.size
  @stretches[start] = packed
}

fn pack(start: Machine, quiet_frames: Size, choices: [Choice]) -> Packed {
  var played = [Action.wait; trials.action_count], changes = List<Change>()
  for choice in choices {
    played[Int(choice.action)] = choice.action
    for action in choice.merged { played[Int(action)] = choice.action }
    for address, value in choice.outcome.memory {
      if value != start.memory[address] {
        changes.push(Change { action: choice.action, address: u8(address), value })
      }
    }
  }

  // The copy has no room to spare.
  Packed { quiet_frames, played, changes: copy changes }
}

fn Packed.unpack(self, start: Machine) -> Stretch {
  choices = Action.all.filter(action => @played[Int(action)] == action).map(action => {
    var outcome = start
    for change in @changes {
      if change.action == action { outcome.memory[change.address] = change.value }
    }

    merged = Action.all.filter(other => other != action and @played[Int(other)] == action)
    Choice { action, merged, outcome }
  })

  Stretch { quiet_frames: @quiet_frames, choices }
}

fn hash_of(machine: Machine) -> u64 {
  var hash: u64 = 1
  for word in 0..machine.memory.size / 8 {
    hash = (hash.rotate_left(29) ^ machine.memory.load_le64(8 * word)) *% 0x9e37_79b9_7f4a_7c15
  }

  hash
}
