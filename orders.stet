// A standing order answers menus for the player, for as long as they have nothing new.

import ./trials { Action, Choice }

pub data Order {
  action: Action,
  // The actions of the last menu, whether or not it was shown.
  listed: List<Action>,
  // The place in the recording at which it last started its action.
  played_at: Size,
}

pub spec fn is_listed(action: Action, choices: [Choice]) -> Bool {
  any choice in choices { choice.action == action }
}

// Each action of a menu was in an earlier one, or is the other way along the order's axis.
pub spec fn has_nothing_new(choices: [Choice], earlier: [Choice], order: Action) -> Bool {
  every choice in choices {
    is_listed(choice.action, earlier) or (order.pad | choice.action.pad) is 0x03 | 0x0c
  }
}

pub spec fn Order.remembers(self, choices: [Choice]) -> Bool {
  every action: Action { @listed.has(action) == is_listed(action, choices) }
}

// Whether it's to answer a menu that comes up when `frame` frames have been played.
pub spec fn Order.answers(self, choices: [Choice], before: [Choice], frame: Int) -> Bool {
  has_nothing_new(choices, before, @action)
    and if @action is :wait { frame == @played_at + 1 } else { is_listed(@action, choices) }
}

// An order that's given at a menu of these choices, when `frame` frames have been played.
pub fn Order.new(action: Action, choices: [Choice], frame: Size) -> Order {
  claim result.action == action and result.played_at == frame and result.remembers(choices)

  Order { action, listed: choices.map(choice => choice.action), played_at: frame }
}

// Takes note of the next menu, and returns whether the order answers it.
pub fn Order.meet(edit self, choices: [Choice], frame: Size) -> Bool {
  claim @action == old @action and @played_at == old @played_at and @remembers(choices)
  claim every before: [Choice] {
    if (old self).remembers(before) { result == (old self).answers(choices, before, frame) }
  }

  has_something_new =
    choices.any(choice => not @listed.has(choice.action) and choice.action != opposite(@action))
  @listed = choices.map(choice => choice.action)
  if has_something_new { return false }

  if @action is :wait { frame == @played_at + 1 } else { @listed.has(@action) }
}

// Going one way opens the way back, which is no reason to stop.
table opposite(action: Action) -> Action? {
  :up    => :down
  :down  => :up
  :left  => :right
  :right => :left
  else   => none
}
