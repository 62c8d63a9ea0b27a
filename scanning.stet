// Picking from a menu with one switch: the choices are highlighted in turn, and a press picks one.

import ./trials { Choice }

pub type Frames = Int where it >= 1

pub type Menu {
  pub readonly choices: List<Choice>,
  pub readonly highlighted: Size,
  // How many more frames will show this highlight.
  pub readonly frames_left: Int,
} where highlighted < choices.size, frames_left >= 0

internal fn Menu.new(take choices: List<Choice>, dwell: Frames) -> Menu {
  require not choices.is_empty()

  Menu { choices, highlighted: 0, frames_left: dwell - 1 }
}

pub fn Menu.choice(self) -> read Choice { @choices[@highlighted] }

// Lets one frame go by.
internal fn Menu.advance(edit self, dwell: Frames) {
  if @frames_left > 0 {
    @frames_left -= 1
  } else {
    @highlighted = (@highlighted + 1) % @choices.size
    @frames_left = dwell - 1
  }
}

// Turns the switch's position into presses. It has to rest before it can be pressed again, so a
// long hold, a bounce, a tremor and a keyboard's repeats are each one press.
pub type Switch { rest_needed: Int = 0 } where rest_needed >= 0

pub fn Switch.new() -> Switch { Switch {} }

pub fn Switch.is_rested(self) -> Bool { @rest_needed == 0 }

// Takes the switch's position in this frame, and returns whether that's a new press.
pub fn Switch.update(edit self, is_down: Bool, debounce: Frames) -> Bool {
  is_press = is_down and @is_rested()
  if is_down { @rest_needed = debounce } else if @rest_needed > 0 { @rest_needed -= 1 }
  is_press
}
