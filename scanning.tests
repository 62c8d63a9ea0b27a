import ./console

// Marks the presses in a row of ticks, where # is a tick with the switch down.
fn presses(ticks: Str, debounce: Frames) -> Text {
  var switch = Switch.new(), marks = ""
  for position in ticks.bytes {
    marks.add(if position == '#' and switch.is_rested() { "^" } else { "." })
    switch.update(position == '#', debounce)
  }

  marks
}

test presses {
  "#.#.#", 1        => "^.^.^"
  ".########", 1    => ".^......."
  "#..#...#", 3     => "^......^"
  "#.#..#.##..#", 3 => "^..........."
}

fn three_choices() -> List<Choice> {
  [Action.wait, :up, :a].map(action => Choice { action, merged: [], outcome: console.Machine {} })
}

fn highlights(dwell: Frames) -> Text {
  var menu = Menu.new(three_choices(), :plain, dwell), shown = ""
  for _ in 0..8 {
    shown.add(menu.choice().action.name[..1])
    menu.advance(dwell)
  }

  shown
}

test highlights {
  1               => "wuawuawu"
  2               => "wwuuaaww"
  Int.max_value() => "wwwwwwww"
}

test "a plain menu's entries are its choices" {
  expect Menu.new(three_choices(), :plain, 1).entries() == [:play(:wait), :play(:up), :play(:a)]
}

test "with orders, a keep entry for each choice follows, and each entry has a full dwell" {
  dwell = each(1, 3)
  var menu = Menu.new(three_choices(), :with_orders, dwell)
  entries = menu.entries()
  expect entries == [:play(:wait), :play(:up), :play(:a), :keep(:wait), :keep(:up), :keep(:a)]

  for age in 0..14 * dwell {
    at = age / dwell % 6
    expect menu.highlighted_entry() == at and menu.entry() == entries[at]
    expect menu.highlighted == at % 3 and menu.choice() == three_choices()[at % 3]
    expect not menu.will_run_out() and not menu.is_out_of_time() and menu.ticks_left() is none
    menu.advance(dwell)
  }
}

test "a menu that will run out has stop in place of keep wait, and counts down its ticks" {
  dwell = each(1, 3)
  var menu = Menu.new(three_choices(), :timed(Countdown.new(6 * dwell, Switch.new())), dwell)
  expect menu.will_run_out()
  expect menu.entries() == [:play(:wait), :play(:up), :play(:a), :stop, :keep(:up), :keep(:a)]

  for age in 0..6 * dwell {
    expect menu.entry() == menu.entries()[age / dwell]
    expect menu.choice() == three_choices()[age / dwell % 3]
    expect menu.is_out_of_time() == (age == 6 * dwell - 1)
    expect menu.ticks_left() == 6 * dwell - 1 - age
    if not menu.is_out_of_time() { menu.advance(dwell) }
  }
}
