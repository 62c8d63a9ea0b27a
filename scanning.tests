import ./console

// Marks the presses in a row of frames, where # is a frame with the switch down.
fn presses(frames: Str, debounce: Frames) -> Text {
  var switch = Switch.new(), marks = ""
  for frame in frames.bytes {
    marks.add(if switch.update(frame == '#', debounce) { "^" } else { "." })
  }

  marks
}

test presses {
  "#.#.#", 1        => "^.^.^"
  ".########", 1    => ".^......."
  "#..#...#", 3     => "^......^"
  "#.#..#.##..#", 3 => "^..........."
}

fn highlights(dwell: Frames) -> Text {
  choices = [trials.Action.wait, :up, :a].map(action => {
    Choice { action, merged: [], outcome: console.Machine {} }
  })

  var menu = Menu.new(choices, dwell), shown = ""
  for _ in 0..8 {
    shown.add(menu.choice().action.name[..1])
    menu.advance(dwell)
  }

  shown
}

test highlights {
  1               => "wuawuawu"
  2               => "wwuuaaww"
  Int.max_value() => "wwwwwwww"
}
