// Picking from a menu with one switch: the choices are highlighted in turn, and a press picks one.

import ./trials { Choice }

pub type Frames = Int where it >= 1

pub type Menu {
  pub readonly choices: List<Choice>,
  pub readonly highlighted: Size,
  // How many more frames will show this highlight.
  pub readonly frames_left: Int,
} where highlighted < choices.size, frames_left >= 0

internal fn Menu.new(take choices: List<Choice>, dwell: Frames) -> Menu {
  require not choices.is_empty()

  claim result.choices == choices and result.is_aged(0, dwell)

  Menu { choices, highlighted: 0, frames_left: dwell - 1 }
}

// The menu has been open for `age` frames, in which it has highlighted each choice in turn for
// `dwell`, and then started again from the first.
pub spec fn Menu.is_aged(self, age: Int, dwell: Frames) -> Bool {
  @highlighted == age / dwell % @choices.size and @frames_left == dwell - 1 - age % dwell
}

pub fn Menu.choice(self) -> read Choice { @choices[@highlighted] }

// Lets one frame go by.
internal fn Menu.advance(edit self, dwell: Frames) {
  claim @choices == old @choices
  claim every age: Size {
    if (old self).is_aged(age, dwell) { @is_aged(age + 1, dwell) }
  }

  if @frames_left > 0 {
    @frames_left -= 1
  } else {
    @highlighted = (@highlighted + 1) % @choices.size
    @frames_left = dwell - 1
  }
}

// Turns the switch's position into presses. It has to rest before it can be pressed again, so a
// long hold, a bounce and a tremor are each one press.
pub type Switch { rest_needed: Int = 0 } where rest_needed >= 0

// After these positions, in which true is down, the switch has been up for the last `debounce`
// frames, or else for all of them.
pub spec fn has_rested(positions: [Bool], debounce: Int) -> Bool {
  every at in max(positions.size - debounce, 0)..positions.size { not positions[at] }
}

// It has been given just these positions.
pub spec fn Switch.follows(self, positions: [Bool], debounce: Int) -> Bool {
  frames_up = debounce - @rest_needed
  has_rested(positions, frames_up)
    and (@rest_needed == 0
      or (0 <= frames_up < positions.size and positions[positions.size - 1 - frames_up]))
}

pub fn Switch.new() -> Switch {
  claim every debounce: Frames { result.follows([], debounce) }

  Switch {}
}

// Takes the switch's position in this frame, and returns whether that's a new press.
pub fn Switch.update(edit self, is_down: Bool, debounce: Frames) -> Bool {
  claim every positions: [Bool] {
    if (old self).follows(positions, debounce) {
      result == (is_down and has_rested(positions, debounce))
        and @follows(positions + [is_down], debounce)
    }
  }

  is_press = is_down and @rest_needed == 0
  if is_down { @rest_needed = debounce } else if @rest_needed > 0 { @rest_needed -= 1 }
  is_press
}
