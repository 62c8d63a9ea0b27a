// A standing order answers menus for the player, for as long as they have nothing new.

import ./trials { Action, Choice }

pub data Order {
  action: Action,
  // The actions of the last menu, whether or not it was shown.
  listed: List<Action>,
  // The place in the recording at which it last started its action.
  played_at: Size,
}

// An order that's given at a menu of these choices, when `frame` frames have been played.
pub fn Order.new(action: Action, choices: [Choice], frame: Size) -> Order {
  Order { action, listed: choices.map(choice => choice.action), played_at: frame }
}

// Takes note of the next menu, and returns whether the order answers it.
pub fn Order.meet(edit self, choices: [Choice], frame: Size) -> Bool {
  listed = choices.map(choice => choice.action)
  has_something_new = listed.any(action => not @listed.has(action) and action != opposite(@action))
  @listed = listed
  if has_something_new { return false }

  if @action is :wait { frame == @played_at + 1 } else { @listed.has(@action) }
}

// Going one way opens the way back, which is no reason to stop.
table opposite(action: Action) -> Action? {
  :up    => :down
  :down  => :up
  :left  => :right
  :right => :left
  else   => none
}
