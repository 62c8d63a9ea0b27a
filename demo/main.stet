// Plays the sample game in a terminal of at least 64 by 24, with the space bar as the switch.
import screen_io { ScreenIo }
import terminal
import extra/term_ui as ui
import extra/tui
import ../console
import ../minecart
import ../oneswitch { Action, Adapter, Entry, Frame, Menu, Settings }
import ../screen

const frame_time = 1s / console.frames_per_second

// A terminal doesn't say when a key is let go, and a keyboard may wait two seconds to repeat one
// that's held. So the space bar counts as held until it has sent nothing for a little longer.
const held_frames = 2 * console.frames_per_second + 10

type Demo { adapter: Adapter, frame: Frame, has_key: Bool = false, held_frames_left: Size = 0 }

fn Demo.new() -> Demo {
  // The demo does its own debouncing: the switch is down for as long as the key counts as held.
  var adapter = Adapter.new(minecart.cartridge(), Settings { debounce: 1, orders: true })
  frame = adapter.tick(false)
  Demo { adapter, frame }
}

// A menu waits out of sight while the key counts as held, so that any highlight can be picked.
// The adapter gets no ticks in that time, so a menu can't run out unseen.
fn Demo.is_menu_hidden(self) -> Bool { @frame.menu is not none and @held_frames_left > 0 }

fn Demo.shown_menu(self) -> Menu? {
  if @is_menu_hidden() { none } else { @frame.menu }
}

fn Demo.advance(edit self) {
  is_press = @has_key and @held_frames_left == 0
  @held_frames_left = if @has_key { held_frames } else { max(@held_frames_left - 1, 0) }
  @has_key = false
  if is_press or not @is_menu_hidden() { @frame = @adapter.tick(@held_frames_left > 0) }
}

fn view(edit demo: Demo) {
  if ui.is_pressed(:char(' '), help: "pick") { demo.has_key = true }
  if ui.is_pressed(:char('q'), help: "quit") { ui.quit() }
  if ui.every("frame", frame_time) { demo.advance() }

  ui.canvas(height: :fixed(screen.height / 2), draw: (edit canvas) => draw_game(demo, edit canvas))
  ui.canvas(height: :fixed(2), draw: (edit canvas) => {
    if demo.shown_menu() is some(menu) { draw_menu(menu, demo.adapter.settings.dwell, edit canvas) }
    if demo.is_menu_hidden() { canvas.put(2, 0, "Rest your hand a moment.", tui.Style {}) }
    if demo.frame.note is not none { canvas.put(0, 0, "♪", tui.Style {}) }
  })

  ui.label(demo.status())
  ui.key_help()
}

// The order that stands and how to stop it, or else the aim of the game.
fn Demo.status(self) -> Text {
  order = @frame.order else return "Gather every gem before the oil runs out."
  advice: Text = if @frame.menu is some(menu) and menu.ticks_left() is some(ticks) {
    // The adapter's count allows for one frame of rest, and it gets no ticks in the others.
    frames = ticks + max(@held_frames_left - 1, 0)
    seconds = frames / console.frames_per_second + 1
    "Pick stop to end it. Menu runs out in {seconds} s."
  } else if @held_frames_left > 0 {
    "Rest your hand, then press space to stop it."
  } else {
    "Press space to stop it."
  }

  "Order: {action_label(order)}. {advice}"
}

// Each cell shows two pixels. While there's a menu, the highlighted choice's outcome shows through
// faintly, so that the player can see where the cart would be.
fn draw_game(demo: Demo, edit canvas: tui.Frame) {
  now = demo.frame.picture
  later = if demo.shown_menu() is some(menu) { demo.adapter.preview(menu.choice()) } else { now }
  for y in 0..screen.height by 2 {
    for x in 0..screen.width {
      color = blend(now.at(x, y), later.at(x, y))
      background = blend(now.at(x, y + 1), later.at(x, y + 1))
      canvas.put(x, y / 2, "▀", tui.Style { color, background })
    }
  }
}

fn blend(now: screen.Color, later: screen.Color) -> tui.Color {
  near = screen.palette[now].be_bytes()
  far = screen.palette[later].be_bytes()
  :rgb(mix(near[1], far[1]), mix(near[2], far[2]), mix(near[3], far[3]))
}

fn mix(near: u8, far: u8) -> u8 { u8((2 * Int(near) + Int(far)) / 3) }

fn action_label(action: Action) -> Str {
  if action is :wait { "no button" } else { action.name }
}

fn entry_label(entry: Entry) -> Text {
  match entry {
    :play(action) => action_label(action)
    :keep(action) => "keep {action_label(action)}"
    :stop => "stop"
  }
}

// The line under the highlighted entry shrinks as its time runs out. The sample game's widest menu
// only just fits in a row.
fn draw_menu(menu: Menu, dwell: Int, edit canvas: tui.Frame) {
  var column = 0
  for at, entry in menu.entries() {
    label = " {entry_label(entry)} "
    is_highlighted = at == menu.highlighted_entry()
    canvas.put(column, 0, label, tui.Style { bold: is_highlighted, reverse: is_highlighted })
    if is_highlighted {
      canvas.put(column, 1, "▔".repeat(label.size * menu.frames_left / dwell + 1), tui.Style {})
    }

    column += label.size
  }
}

fn main() {
  var demo = Demo.new()
  (_, received) = terminal.full_screen(2s, display => with ScreenIo = display.io() {
    ui.run(edit demo, (edit draft, edit provider) => with ui.View = edit provider {
      view(edit draft)
    })
  })

  if received is some(signal) { Signals.exit_with_signal(signal) }

  adapter = demo.adapter
  is_exact = console.replay(adapter.cartridge, adapter.recording) == adapter.machine
  verdict = if is_exact { "exactly" } else { "differently" }
  Console.print(
    "The recording's {adapter.recording.size} frames replay {verdict} on the bare console."
  )
}
