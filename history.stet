// Remembers the way from the end of an action to the next menu. A player who starts a level again,
// or goes back, comes to the same states, and their trials needn't be run again.

part proofs/packing

import ./console { Cartridge, Machine }
import ./trials { Action, Choice, Outcomes }

// Some frames in which there's nothing to choose, and the choices that follow them.
pub data Stretch { quiet_frames: Size, choices: List<Choice> }

pub spec fn Stretch.is_true_of(self, course: Course) -> Bool {
  course.is_quiet_for(@quiet_frames) and course.offers(@choices, @quiet_frames)
}

// A game that waits from some state on, with the settings for its trials.
pub spec data Course { cartridge: Cartridge, start: Machine, hold: Int, lookahead: Int }

pub spec fn Course.at(self, frame: Int) -> Machine {
  trials.outcome(@cartridge, @start, 0, @hold, frame)
}

pub spec fn Course.is_quiet_for(self, frames: Int) -> Bool {
  every frame in 0..frames {
    trials.is_all_the_same(@cartridge, @at(frame), @hold, @lookahead)
  }
}

pub spec fn Course.offers(self, choices: [Choice], frame: Int) -> Bool {
  trials.is_the_offer(choices, @cartridge, @at(frame), @hold, @lookahead)
}

spec fn Course.outcomes(self, frame: Int) -> Outcomes {
  trials.outcomes_of(@cartridge, @at(frame), @hold, @lookahead)
}

// A stretch as it's kept. Most of each outcome is the same as the stretch's start.
data Packed {
  quiet_frames: Size,
  // For each action, the one that's played for its choice.
  played: [Action; trials.action_count],
  changes: List<Change>,
}

data Change { action: Action, address: u8, value: u8 }

// At either of these, all the stretches are forgotten. That keeps them to about 400 KB.
const max_stretches = 512
const max_changes = 64_000

const fingerprint_count = 2048

pub type History {
  // By the state that each starts from.
  stretches: Map<Machine, Packed> = Map(),
  change_count: Size = 0,
  // A stretch is only kept the second time, so that a game that never repeats takes no memory.
  fingerprints: [u16; fingerprint_count] = [0; fingerprint_count],
}

pub fn History.new() -> History {
  claim every course: Course { result.is_true_for(course) }

  History {}
}

// Each stretch is true of the same game and settings, from its own start.
pub spec fn History.is_true_for(self, course: Course) -> Bool {
  every start, packed in @stretches { packed.is_true_of(Course { ..course, start }) }
}

pub fn History.stretch_from(self, start: Machine) -> Stretch? {
  claim every course: Course {
    if course.start == start and @is_true_for(course) and result is some(stretch) {
      stretch.is_true_of(course)
    }
  }

  (try @stretches.get(start)).unpack(start)
}

pub fn History.note(edit self, start: Machine, quiet_frames: Size, choices: [Choice]) {
  proved require choices.size <= trials.action_count

  claim every course: Course {
    if course.start == start and (old self).is_true_for(course) {
      if course.is_quiet_for(quiet_frames) and course.offers(choices, quiet_frames) {
        @is_true_for(course)
      }
    }
  }

  hash = hash_of(start)
  edit fingerprint = @fingerprints[(hash >> 32) % fingerprint_count]
  if replace(edit fingerprint, u16(hash >> 48)) != u16(hash >> 48) { return }

  if @stretches.size >= max_stretches or @change_count >= max_changes {
    @stretches.clear()
    @change_count = 0
  }

  packed = pack(start, quiet_frames, choices)
  @change_count += packed.changes.size
  prove every course: Course {
    if course.start == start
        and course.is_quiet_for(quiet_frames)
        and course.offers(choices, quiet_frames) {
      packed.is_true_of(course)
    }
  } by {
    listed_choices_are_packed(packed, start, choices, course.outcomes(quiet_frames))
  }

  @stretches[start] = packed
}

fn pack(start: Machine, quiet_frames: Size, choices: [Choice]) -> Packed {
  claim result.quiet_frames == quiet_frames and result.changes.size <= 256 * choices.size
  claim packs(result.played, result.changes, start, choices, choices.size)

  var played = [Action.wait; trials.action_count], changes = List<Change>()
  for done, choice in choices {
    // The choices so far have been packed.
    invariant packs(played, changes, start, choices, done) and changes.size <= 256 * done

    spec (earlier_played, earlier_changes) = (played, changes)
    played[Int(choice.action)] = choice.action
    for at, action in choice.merged {
      invariant every each: Action {
        is_gathered = each == choice.action or choice.merged[..at].has(each)
        played[Int(each)] == if is_gathered { choice.action } else { earlier_played[Int(each)] }
      }

      played[Int(action)] = choice.action
    }

    for address, value in choice.outcome.memory {
      invariant earlier_changes.is_prefix_of(changes) and changes.size <= 256 * done + address
      invariant every change in changes {
        any each in 0..=done { is_change_of(change, choices[each]) }
      }

      invariant has_changes(changes, choice.action, start, choice.outcome, address)

      if value != start.memory[address] {
        changes.push(Change { action: choice.action, address: u8(address), value })
      }
    }
  }

  // The copy has no room to spare.
  Packed { quiet_frames, played, changes: copy changes }
}

fn Packed.unpack(self, start: Machine) -> Stretch {
  claim every course: Course {
    if course.start == start and @is_true_of(course) { result.is_true_of(course) }
  }

  choices = @choices(start)

  Stretch { quiet_frames: @quiet_frames, choices }
}

fn Packed.choices(self, start: Machine) -> List<Choice> {
  claim every outcomes: Outcomes {
    if @has(start, outcomes) { trials.lists(result, outcomes) and result.size >= 2 }
  }

  var choices = List<Choice>()
  for slot, action in Action.all {
    invariant every choice in choices { Int(choice.action) < slot and @unpacks_to(choice, start) }

    if @played[slot] == action { choices.push(@choice_for(action, start)) }
  }

  prove every outcomes: Outcomes {
    if @has(start, outcomes) { trials.lists(choices, outcomes) and choices.size >= 2 }
  } by {
    unpacked_choices_are_listed(self, start, choices, outcomes)
  }

  choices
}

fn Packed.choice_for(self, action: Action, start: Machine) -> Choice {
  proved require @played[Int(action)] == action

  claim result.action == action and @unpacks_to(result, start)

  var outcome = start
  for done, change in @changes {
    invariant is_changed(outcome, start, @changes, action, done)

    if change.action == action { outcome.memory[change.address] = change.value }
  }

  merged = Action.all.filter(other => other != action and @played[Int(other)] == action)
  Choice { action, merged, outcome }
}

fn hash_of(machine: Machine) -> u64 {
  var hash: u64 = 1
  for word in 0..machine.memory.size / 8 {
    hash = (hash.rotate_left(29) ^ machine.memory.load_le64(8 * word)) *% 0x9e37_79b9_7f4a_7c15
  }

  hash
}
