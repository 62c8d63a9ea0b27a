// Remembers the way from the end of an action to the next menu. A player who starts a level again,
// or goes back, comes to the same states, and their trials needn't be run again.

import ./console { Cartridge, Machine }
import ./trials { Choice }

// Some frames in which there's nothing to choose, and the choices that follow them.
pub data Stretch { quiet_frames: Size, choices: List<Choice> }

pub spec fn Stretch.is_true_of(
  self,
  cartridge: Cartridge,
  start: Machine,
  hold: Int,
  lookahead: Int,
) -> Bool {
  every frame in 0..=@quiet_frames {
    reached = trials.outcome(cartridge, start, 0, hold, frame)
    if frame < @quiet_frames {
      trials.is_all_the_same(cartridge, reached, hold, lookahead)
    } else {
      trials.is_fair_offer(@choices, cartridge, reached, hold, lookahead)
    }
  }
}

// A stretch takes about a kilobyte. When there are this many, they're forgotten, and it starts
// again.
const max_stretches = 512

const fingerprint_count = 2048

pub type History {
  // By the state that each starts from.
  pub readonly stretches: Map<Machine, Stretch> = Map(),
  // A stretch is only kept the second time, so that a game that never repeats takes no memory.
  fingerprints: [u16; fingerprint_count] = [0; fingerprint_count],
}

pub fn History.new() -> History { History {} }

pub fn History.note(edit self, start: Machine, quiet_frames: Size, choices: [Choice]) {
  hash = hash_of(start)
  edit fingerprint = @fingerprints[(hash >> 32) % fingerprint_count]
  if replace(edit fingerprint, u16(hash >> 48)) != u16(hash >> 48) { return }

  if @stretches.size == max_stretches { @stretches.clear() }
  @stretches[start] = Stretch { quiet_frames, choices }
}

fn hash_of(machine: Machine) -> u64 {
  var hash: u64 = 1
  for word in 0..machine.memory.size / 8 {
    hash = (hash.rotate_left(29) ^ machine.memory.load_le64(8 * word)) *% 0x9e37_79b9_7f4a_7c15
  }

  hash
}
