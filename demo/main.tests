fn run_for(frames: Int, edit session: ui.Session, edit demo: Demo) -> tui.Frame {
  for _ in 0..frames {
    _ = session.render((edit provider) => with ui.View = edit provider { view(edit demo) })
    session.advance(frame_time)
  }

  session.render((edit provider) => with ui.View = edit provider { view(edit demo) })
}

test "the space bar picks the highlighted way at the first fork" {
  var demo = Demo.new(), session = ui.Session.new((64, 24))
  demo.adapter = Adapter.new(minecart.cartridge(), oneswitch.Settings { dwell: 10 })

  var shown = run_for(57, edit session, edit demo)
  expect shown.text().contains("no button") and ui.highlighted_text(shown).trim() == "up"

  session.send_keys(" ")
  shown = run_for(2, edit session, edit demo)
  expect not shown.text().contains("no button") and demo.adapter.recording[41..] == [1, 0]

  session.send_keys("q")
  _ = run_for(0, edit session, edit demo)
  expect session.has_quit()
}

test "a space bar that's held picks once, where the keyboard waits a second to repeat it" {
  var demo = Demo.new(), session = ui.Session.new((64, 24))
  _ = run_for(200, edit session, edit demo)

  session.send_keys(" ")
  _ = run_for(60, edit session, edit demo)
  session.send_keys(" ")
  _ = run_for(10, edit session, edit demo)

  // The cart went up at the first fork, and is still at the second.
  expect demo.adapter.recording[41] == 1 and demo.adapter.recording.size == 65
}
