// Picking from a menu with one switch: its entries are highlighted in turn, and a press picks one.

import ./trials { Action, Choice }

pub type Frames = Int where it >= 1

// How many more ticks the switch has to be up for. A press counts in the tick after those.
pub type Rest = Int where it >= 0

// A round of entries with the longest `dwell` doesn't fit in an Int.
pub type TicksLeft = i128 where it >= 0

// The bound leaves room to add the switch's rest.
pub type MenuLength = i128 where 1 <= it < 1 << 126

// The time of a menu that will run out. It stands still until the switch has rested, and then
// `length` ticks show the menu. So while it stands still, its count is that rest plus `length`.
pub type Countdown {
  length: MenuLength,
  // How many ticks will show the menu after the latest one, if the switch stays up.
  ticks_left: TicksLeft,
}

// For a menu that opens in the tick whose position the switch is given next. If the switch has
// rested, that tick is the first of `length`.
internal fn Countdown.new(length: MenuLength, switch: Switch) -> Countdown {
  Countdown {
    length,
    ticks_left: if switch.is_rested() { length - 1 } else { switch.rest_needed + length },
  }
}

// All of its length is still to come.
fn Countdown.is_standing_still(self) -> Bool { @ticks_left >= @length }

// What a press does: play an action, play it and make it the standing order, or end the order.
pub type Entry = play(Action) | keep(Action) | stop

// A plain menu only plays its choices. One with orders goes through them again, to keep them.
// Under an order to wait its time is limited, and "stop" takes the place of "keep wait".
pub type Kind = plain | with_orders | timed(Countdown)

pub type Menu {
  pub readonly choices: List<Choice>,
  kind: Kind,
  // The place in `choices` of the highlighted entry's choice, and whether that's its second entry.
  pub readonly highlighted: Size,
  is_second: Bool,
  // How many more ticks will show this highlight, apart from any in which the menu stands still.
  pub readonly frames_left: Int,
} where highlighted < choices.size, frames_left >= 0, not is_second or kind is not :plain

internal fn Menu.new(take choices: List<Choice>, kind: Kind, dwell: Frames) -> Menu {
  require not choices.is_empty()

  claim result.choices == choices and result.kind == kind and result.is_aged(0, dwell)

  Menu { choices, kind, highlighted: 0, is_second: false, frames_left: dwell - 1 }
}

// The menu has been open for `age` ticks, in which it has highlighted each entry in turn for
// `dwell`, and then started again from the first.
pub spec fn Menu.is_aged(self, age: Int, dwell: Frames) -> Bool {
  @highlighted_entry() == age / dwell % @entry_count() and @frames_left == dwell - 1 - age % dwell
}

// Nothing has changed since `before`, apart from the rest that's needed.
pub spec fn Menu.has_stood_still_since(self, before: Menu) -> Bool {
  self == Menu { ..before, kind: @kind } and @running_ticks() == before.running_ticks()
}

// If it will run out, how many ticks show it while its time runs. Unlike `ticks_left`, this counts
// the latest tick too, and leaves out the switch's rest.
pub spec fn Menu.running_ticks(self) -> Int? {
  :timed(countdown) = @kind else return none
  if countdown.is_standing_still() { countdown.length } else { countdown.ticks_left + 1 }
}

// Its count allows for just the rest that the switch still needs.
internal spec fn Menu.is_in_step_with(self, switch: Switch) -> Bool {
  :timed(countdown) = @kind else return true
  switch.rest_needed == max(countdown.ticks_left - countdown.length, 0)
}

pub spec fn Menu.entry_count(self) -> Int {
  if @kind is :plain { @choices.size } else { 2 * @choices.size }
}

// All that a press can do, in the order that it's highlighted.
pub fn Menu.entries(self) -> List<Entry> {
  claim result.size == @entry_count() and result[@highlighted_entry()] == @entry()
  claim every at, entry in result {
    action = @choices[at % @choices.size].action
    if at < @choices.size {
      entry == :play(action)
    } else {
      entry == if @will_run_out() and action is :wait { :stop } else { :keep(action) }
    }
  }

  firsts = @choices.map(choice => Entry.play(choice.action))
  if @kind is :plain { firsts } else { firsts + @choices.map(choice => @second_entry(choice)) }
}

// The place in `entries()` of the highlighted one.
pub fn Menu.highlighted_entry(self) -> Int {
  if @is_second { @choices.size + @highlighted } else { @highlighted }
}

// The highlighted entry, and its choice.
pub fn Menu.entry(self) -> Entry {
  if @is_second { @second_entry(@choice()) } else { :play(@choice().action) }
}

pub fn Menu.choice(self) -> read Choice { @choices[@highlighted] }

fn Menu.second_entry(self, choice: Choice) -> Entry {
  if @will_run_out() and choice.action is :wait { :stop } else { :keep(choice.action) }
}

// Whether the order to wait will answer this menu, if its time goes by with no press.
pub fn Menu.will_run_out(self) -> Bool { @kind is :timed(_) }

// If it will run out, how many more ticks will show it while the switch stays up. The tick after
// those plays the wait.
pub fn Menu.ticks_left(self) -> TicksLeft? {
  claim (result is not none) == @will_run_out()

  if @kind is :timed(countdown) { countdown.ticks_left } else { none }
}

internal fn Menu.is_standing_still(self) -> Bool {
  @kind is :timed(countdown) and countdown.is_standing_still()
}

// The latest tick was the last to show it.
internal fn Menu.is_out_of_time(self) -> Bool { @ticks_left() == 0 }

// If it's standing still, this brings its count up to date with the switch.
internal fn Menu.allow_for_rest(edit self, switch: Switch) {
  if edit @kind is :timed(countdown) and countdown.is_standing_still() {
    countdown.ticks_left = switch.rest_needed + countdown.length
  }
}

// Lets one tick go by. For a menu that will run out, the switch has to have rested in that tick.
internal fn Menu.advance(edit self, dwell: Frames) {
  proved require not @is_out_of_time()

  claim @choices == old @choices
  claim if old @kind is :timed(was) {
    @kind is :timed(countdown)
      and countdown.length == was.length
      and countdown.ticks_left == was.ticks_left - 1
  } else {
    @kind == old @kind
  }

  claim if (old self).is_standing_still() {
    @has_stood_still_since(old self)
  } else {
    every age: Size {
      if (old self).is_aged(age, dwell) { @is_aged(age + 1, dwell) }
    }
  }

  was_standing_still = @is_standing_still()
  if edit @kind is :timed(countdown) { countdown.ticks_left -= 1 }

  // The first tick after standing still is also the first of the first entry's `dwell`.
  if was_standing_still { return }

  if @frames_left > 0 {
    @frames_left -= 1
  } else {
    @highlighted = (@highlighted + 1) % @choices.size
    if @highlighted == 0 and @kind is not :plain { @is_second = not @is_second }
    @frames_left = dwell - 1
  }
}

// Turns the switch's position into presses. It has to rest before it can be pressed again, so a
// long hold, a bounce and a tremor are each one press.
pub type Switch { rest_needed: Rest = 0 }

// After these positions, in which true is down, the switch has been up for the last `debounce`
// ticks, or else for all of them.
pub spec fn has_rested(positions: [Bool], debounce: Int) -> Bool {
  every at in max(positions.size - debounce, 0)..positions.size { not positions[at] }
}

// It has been given just these positions.
pub spec fn Switch.follows(self, positions: [Bool], debounce: Int) -> Bool {
  ticks_up = debounce - @rest_needed
  has_rested(positions, ticks_up)
    and (@rest_needed == 0
      or (0 <= ticks_up < positions.size and positions[positions.size - 1 - ticks_up]))
}

pub fn Switch.new() -> Switch {
  claim every debounce: Frames { result.follows([], debounce) }

  Switch {}
}

// Whether a press would count in the tick that it's given next.
pub fn Switch.is_rested(self) -> Bool {
  claim every positions: [Bool] {
    every debounce: Frames {
      if @follows(positions, debounce) { result == has_rested(positions, debounce) }
    }
  }

  @rest_needed == 0
}

// Takes the switch's position in a tick.
pub fn Switch.update(edit self, is_down: Bool, debounce: Frames) {
  claim every positions: [Bool] {
    if (old self).follows(positions, debounce) { @follows(positions + [is_down], debounce) }
  }

  if is_down { @rest_needed = debounce } else if @rest_needed > 0 { @rest_needed -= 1 }
}
