// A standing order answers menus for the player, for as long as they have nothing new.

import ./trials { Action, Choice }

pub data Order {
  action: Action,
  // The actions of the last menu, whether or not it was shown.
  listed: List<Action>,
}

// An order that's given at a menu of these choices.
pub fn Order.new(action: Action, choices: [Choice]) -> Order {
  Order { action, listed: choices.map(choice => choice.action) }
}

// Takes note of the next menu, and returns whether the order answers it.
pub fn Order.meet(edit self, choices: [Choice]) -> Bool {
  listed = choices.map(choice => choice.action)
  has_something_new = listed.any(action => not @listed.has(action) and action != opposite(@action))
  @listed = listed
  @listed.has(@action) and not has_something_new
}

// Going one way opens the way back, which is no reason to stop.
table opposite(action: Action) -> Action? {
  :up    => :down
  :down  => :up
  :left  => :right
  :right => :left
  else   => none
}
