// Plays the sample game in a terminal of at least 64 by 24, with the space bar as the switch.
import screen_io { ScreenIo }
import terminal
import extra/term_ui as ui
import extra/tui
import ../console
import ../minecart
import ../oneswitch { Adapter, Frame, Menu }
import ../screen

const frame_time = 1s / console.frames_per_second

// A terminal doesn't say when a key is let go, so each key that it sends is down for one frame.
type Demo { adapter: Adapter, frame: Frame, is_switch_down: Bool = false }

fn Demo.new() -> Demo {
  var adapter = Adapter.new(minecart.cartridge())
  frame = adapter.tick(false)
  Demo { adapter, frame }
}

fn view(edit demo: Demo) {
  if ui.is_pressed(:char(' '), help: "pick") { demo.is_switch_down = true }
  if ui.is_pressed(:char('q'), help: "quit") { ui.quit() }
  if ui.every("frame", frame_time) {
    demo.frame = demo.adapter.tick(replace(edit demo.is_switch_down, false))
  }

  ui.canvas(height: :fixed(screen.height / 2), draw: (edit canvas) => draw_game(demo, edit canvas))
  ui.canvas(height: :fixed(2), draw: (edit canvas) => {
    if demo.frame.menu is some(menu) { draw_menu(menu, demo.adapter.settings.dwell, edit canvas) }
    if demo.frame.note is not none { canvas.put(0, 0, "♪", tui.Style {}) }
  })

  ui.label("Gather every gem before the oil runs out.")
  ui.key_help()
}

// Each cell shows two pixels. While there's a menu, the highlighted choice's outcome shows through
// faintly, so that the player can see where the cart would be.
fn draw_game(demo: Demo, edit canvas: tui.Frame) {
  now = demo.frame.picture
  later = if demo.frame.menu is some(menu) { demo.adapter.preview(menu.choice()) } else { now }
  for y in 0..screen.height by 2 {
    for x in 0..screen.width {
      color = blend(now.at(x, y), later.at(x, y))
      background = blend(now.at(x, y + 1), later.at(x, y + 1))
      canvas.put(x, y / 2, "▀", tui.Style { color, background })
    }
  }
}

fn blend(now: screen.Color, later: screen.Color) -> tui.Color {
  near = screen.palette[now].be_bytes()
  far = screen.palette[later].be_bytes()
  :rgb(mix(near[1], far[1]), mix(near[2], far[2]), mix(near[3], far[3]))
}

fn mix(near: u8, far: u8) -> u8 { u8((2 * Int(near) + Int(far)) / 3) }

// The line under the highlighted choice shrinks as its time runs out.
fn draw_menu(menu: Menu, dwell: Int, edit canvas: tui.Frame) {
  var column = 0
  for at, choice in menu.choices {
    label = if choice.action is :wait { "  no button  " } else { "  {choice.action.name}  " }
    is_highlighted = at == menu.highlighted
    canvas.put(column, 0, label, tui.Style { bold: is_highlighted, reverse: is_highlighted })
    if is_highlighted {
      canvas.put(column, 1, "▔".repeat(label.size * menu.frames_left / dwell + 1), tui.Style {})
    }

    column += label.size + 1
  }
}

fn main() {
  var demo = Demo.new()
  (_, received) = terminal.full_screen(2s, display => with ScreenIo = display.io() {
    ui.run(edit demo, (edit draft, edit provider) => with ui.View = edit provider {
      view(edit draft)
    })
  })

  if received is some(signal) { Signals.exit_with_signal(signal) }

  adapter = demo.adapter
  is_exact = console.replay(adapter.cartridge, adapter.recording) == adapter.machine
  verdict = if is_exact { "exactly" } else { "differently" }
  Console.print(
    "The recording's {adapter.recording.size} frames replay {verdict} on the bare console."
  )
}
