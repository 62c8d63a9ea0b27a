import ../assembler
import ../tests/games

// The demo with its own settings, on a game in which just these buttons matter, in every frame.
fn demo_with(buttons: console.Pad) -> Demo {
  var demo = Demo.new()
  demo.adapter = Adapter.new(assembler.assemble(games.adding(buttons)), demo.adapter.settings)
  demo
}

fn run_for(frames: Int, edit session: ui.Session, edit demo: Demo) -> tui.Frame {
  for _ in 0..frames {
    _ = session.render((edit provider) => with ui.View = edit provider { view(edit demo) })
    session.advance(frame_time)
  }

  session.render((edit provider) => with ui.View = edit provider { view(edit demo) })
}

test "the space bar picks the highlighted way at the first fork" {
  var demo = Demo.new(), session = ui.Session.new((64, 24))
  demo.adapter = Adapter.new(minecart.cartridge(), oneswitch.Settings { dwell: 10 })

  var shown = run_for(57, edit session, edit demo)
  expect shown.text().contains("no button") and ui.highlighted_text(shown).trim() == "up"

  session.send_keys(" ")
  shown = run_for(2, edit session, edit demo)
  expect not shown.text().contains("no button") and demo.adapter.recording[41..] == [1, 0]

  session.send_keys("q")
  _ = run_for(0, edit session, edit demo)
  expect session.has_quit()
}

test "a space bar that's held picks once, where the keyboard waits a second to repeat it" {
  var demo = Demo.new(), session = ui.Session.new((64, 24))
  _ = run_for(200, edit session, edit demo)

  session.send_keys(" ")
  _ = run_for(60, edit session, edit demo)
  session.send_keys(" ")
  _ = run_for(10, edit session, edit demo)

  // The cart went up at the first fork, and is still at the second.
  expect demo.adapter.recording[41] == 1 and demo.adapter.recording.size == 65
}

// Sends a space after each of these numbers of frames. Then returns the recording at the next fork.
fn recording_after(gaps: [Int]) -> List<console.Pad> {
  // With no room to draw in, the frames are quicker.
  var demo = Demo.new(), session = ui.Session.new((1, 1))
  for gap in gaps {
    _ = run_for(gap, edit session, edit demo)
    session.send_keys(" ")
  }

  _ = run_for(2, edit session, edit demo)
  while demo.frame.menu is none { _ = run_for(1, edit session, edit demo) }
  demo.adapter.recording
}

// Up to two seconds, which is the longest that a keyboard's settings offer.
type RepeatGap = Int where 1 <= it <= 120
type Repeats = List<RepeatGap> where it.size <= 3

test "holding the space bar does just what a tap does" (start: u8, repeats: Repeats) {
  set_time_limit(120s)
  tap = [Int(start)].list()
  expect recording_after(tap + repeats.map(gap => Int(gap))) == recording_after(tap)
}

test "a tap picks whatever is highlighted, however soon after the last" {
  var demo = Demo.new(), session = ui.Session.new((64, 24)), labels = Set<Text>()
  _ = run_for(200, edit session, edit demo)
  session.send_keys(" ")
  for _ in 0..300 {
    label = Text(ui.highlighted_text(run_for(1, edit session, edit demo)).trim())
    if label.is_empty() { continue }
    labels.add(label)

    var tapped = copy demo, tapping = ui.Session.new((64, 24))
    tapping.send_keys(" ")
    _ = run_for(1, edit tapping, edit tapped)
    pad: console.Pad = if label == "left" { 4 } else { 0 }
    expect tapped.adapter.recording == demo.adapter.recording + [pad]
  }

  expect labels == Set.of(["no button", "left"])
}

test "a held space bar answers one menu, though the next opens straight away" {
  var demo = demo_with(buttons: 255), session = ui.Session.new((1, 1))
  _ = run_for(5, edit session, edit demo)

  for _ in 0..100 {
    session.send_keys(" ")
    _ = run_for(2, edit session, edit demo)
  }

  _ = run_for(held_frames, edit session, edit demo)
  expect demo.adapter.recording == [0] and demo.shown_menu()?.highlighted == 0
}

// Waits for an entry to be highlighted, and taps the space bar.
fn pick(entry: Entry, edit session: ui.Session, edit demo: Demo) -> tui.Frame {
  for _ in 0..5000 {
    if demo.shown_menu()?.entry() == entry {
      expect ui.highlighted_text(run_for(0, edit session, edit demo)).trim() == entry_label(entry)
      session.send_keys(" ")
      return run_for(1, edit session, edit demo)
    }

    demo.advance()
  }

  panic("{entry} wasn't offered")
}

test "the demo shows an order and how to stop it, and the space bar does" {
  var demo = demo_with(Action.right.pad), session = ui.Session.new((64, 24))

  var shown = pick(:keep(:right), edit session, edit demo)
  expect shown.text().contains("Order: right. Rest your hand, then press space to stop it.")
  shown = run_for(held_frames, edit session, edit demo)
  expect shown.text().contains("Order: right. Press space to stop it.")

  session.send_keys(" ")
  shown = run_for(held_frames + 1, edit session, edit demo)
  expect not shown.text().contains("Order") and ui.highlighted_text(shown).trim() == "no button"
}

test "an order starts nothing while the space bar counts as held" {
  (repeats, gap) = each((0, 1), (200, 1), (5, 45), (2, held_frames))
  var demo = demo_with(Action.right.pad), session = ui.Session.new((64, 24))
  _ = pick(:keep(:right), edit session, edit demo)
  for frame in 1..=repeats * gap + held_frames {
    demo.has_key = frame % gap == 0 and frame <= repeats * gap
    demo.advance()
    expect demo.adapter.recording == [8, 0] and demo.frame.order == :right
  }

  var left_alone = copy demo
  for _ in 0..demo.adapter.settings.pace { left_alone.advance() }
  expect left_alone.adapter.recording == [8, 0]
  left_alone.advance()
  expect left_alone.adapter.recording == [8, 0, 8]

  demo.has_key = true
  demo.advance()
  expect demo.adapter.recording == [8, 0] and demo.frame.order is none
}

test "the demo counts down a menu that will run out, from when the space bar has rested" {
  var demo = Demo.new(), session = ui.Session.new((64, 24))
  _ = pick(:keep(:wait), edit session, edit demo)
  var shown = run_for(held_frames + 1, edit session, edit demo)
  frames = demo.adapter.recording.size
  entries = demo.shown_menu()?.entries().size else 0
  status = "Order: no button. Pick stop to end it. Menu runs out in"
  expect shown.text().contains("{status} {2 * entries} s.")
    and shown.text().contains(" stop  keep ")

  for _ in 0..120 * entries - 1 { demo.advance() }
  shown = run_for(0, edit session, edit demo)
  expect shown.text().contains("{status} 1 s.") and demo.adapter.recording.size == frames
  demo.advance()
  expect demo.frame.menu is none and demo.adapter.recording.size == frames + 1

  shown = pick(:stop, edit session, edit demo)
  expect not shown.text().contains("Order")
}

test "the demo's countdown includes the rest that's still needed" {
  var demo = Demo.new(), session = ui.Session.new((64, 24)), statuses = List<Text>()
  _ = pick(:keep(:wait), edit session, edit demo)
  while demo.frame.menu is none { demo.advance() }
  expect demo.is_menu_hidden()

  while demo.frame.menu is not none {
    statuses.push(demo.status())
    demo.advance()
  }

  for at, status in statuses {
    expect status.ends_with("runs out in {(statuses.size - at).ceil_div(60)} s.")
  }
}

test "a menu fits where a cart can go straight on, left or right" {
  var demo = demo_with(Action.left.pad | Action.right.pad), session = ui.Session.new((64, 24))
  shown = run_for(2, edit session, edit demo)
  expect shown.text().contains(" no button  left  right  keep no button  keep left  keep right")
}
