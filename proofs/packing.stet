// Why a stretch comes back from the history as it went in.

part of history

spec fn Packed.is_true_of(self, course: Course) -> Bool {
  opaque

  course.is_quiet_for(@quiet_frames) and @has(course.start, course.outcomes(@quiet_frames))
}

// It has all that's needed to list the choices, if the actions lead to these outcomes.
spec fn Packed.has(self, start: Machine, outcomes: Outcomes) -> Bool {
  (any action: Action { @played[Int(action)] != :wait })
    and (every action: Action { is_played_for(@played[Int(action)], action, outcomes) })
    and are_true(@changes, outcomes)
    and every action: Action {
      @played[Int(action)] != action
        or has_changes(@changes, action, start, outcomes[Int(action)], 256)
    }
}

spec fn is_played_for(played: Action, action: Action, outcomes: Outcomes) -> Bool {
  outcomes[Int(played)] == outcomes[Int(action)] and every earlier: Action {
    Int(earlier) >= Int(played) or outcomes[Int(earlier)] != outcomes[Int(played)]
  }
}

spec fn are_true(changes: [Change], outcomes: Outcomes) -> Bool {
  every change in changes {
    change.value == outcomes[Int(change.action)].memory[change.address]
  }
}

// There's a change for each of the first `count` bytes that an action changes.
spec fn has_changes(
  changes: [Change],
  action: Action,
  start: Machine,
  outcome: Machine,
  count: Int,
) -> Bool {
  every address in 0..min(count, 256) {
    outcome.memory[address] == start.memory[address]
      or any change in changes { change.action == action and change.address == address }
  }
}

spec fn is_change_of(change: Change, choice: Choice) -> Bool {
  change.action == choice.action and change.value == choice.outcome.memory[change.address]
}

spec fn is_gathered_by(choice: Choice, action: Action) -> Bool {
  action == choice.action or choice.merged.has(action)
}

// The first `count` choices have been packed.
spec fn packs(
  played: [Action; trials.action_count],
  changes: [Change],
  start: Machine,
  choices: [Choice],
  count: Int,
) -> Bool {
  0 <= count <= choices.size
    and (every action: Action {
      (every at in 0..count { not is_gathered_by(choices[at], action) }) or any at in 0..count {
        is_gathered_by(choices[at], action) and played[Int(action)] == choices[at].action
      }
    })
    and (every change in changes {
      any at in 0..count { is_change_of(change, choices[at]) }
    })
    and every at in 0..count {
      has_changes(changes, choices[at].action, start, choices[at].outcome, 256)
    }
}

proof fn listed_choices_are_packed(
  packed: Packed,
  start: Machine,
  choices: [Choice],
  outcomes: Outcomes,
) {
  require packs(packed.played, packed.changes, start, choices, choices.size)
  require trials.lists(choices, outcomes), choices.size >= 2

  claim packed.has(start, outcomes)

  prove every action: Action {
    any choice in choices {
      is_gathered_by(choice, action) and packed.played[Int(action)] == choice.action
    }
  }

  prove every action: Action { is_played_for(packed.played[Int(action)], action, outcomes) }
  prove packed.played[Int(choices[1].action)] == choices[1].action
}

// Each byte is as the start has it, or as one of the action's first `count` changes has it.
spec fn is_changed(
  outcome: Machine,
  start: Machine,
  changes: [Change],
  action: Action,
  count: Int,
) -> Bool {
  count <= changes.size and every address in 0..256 {
    byte = outcome.memory[address]
    (any at in 0..count {
      changes[at] == Change { action, address: u8(address), value: byte }
    })
      or (byte == start.memory[address] and every at in 0..count {
        changes[at].action != action or changes[at].address != address
      })
  }
}

spec fn Packed.unpacks_to(self, choice: Choice, start: Machine) -> Bool {
  opaque

  (action, merged) = (choice.action, choice.merged)
  @played[Int(action)] == action
    and is_changed(choice.outcome, start, @changes, action, @changes.size)
    and (every other: Action {
      merged.has(other) == (other != action and @played[Int(other)] == action)
    })
    and every j in 0..merged.size {
      every i in 0..j { Int(merged[i]) < Int(merged[j]) }
    }
}

proof fn unpacked_choice_gathers(
  packed: Packed,
  start: Machine,
  choice: Choice,
  outcomes: Outcomes,
) {
  require packed.has(start, outcomes), packed.unpacks_to(choice, start)

  claim choice.gathers(outcomes, trials.action_count)
}

proof fn unpacked_choices_are_listed(
  packed: Packed,
  start: Machine,
  choices: [Choice],
  outcomes: Outcomes,
) {
  require packed.has(start, outcomes), every choice in choices { packed.unpacks_to(choice, start) }
  require every j in 0..choices.size {
    every i in 0..j { Int(choices[i].action) < Int(choices[j].action) }
  }

  require every each: Action {
    if packed.played[Int(each)] == each {
      any choice in choices { choice.action == each }
    }
  }

  claim trials.lists(choices, outcomes) and choices.size >= 2

  prove every choice in choices { choice.gathers(outcomes, trials.action_count) } by {
    unpacked_choice_gathers(packed, start, choice, outcomes)
  }

  prove every action: Action {
    packed.played[Int(packed.played[Int(action)])] == packed.played[Int(action)]
  }
}
