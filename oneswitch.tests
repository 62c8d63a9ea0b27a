// When a menu opens, and what a pick plays. The adapter's other rules each have a file in tests/,
// where model.tests checks them all together.

import ./assembler
import ./screen
import ./tests/games
import ./tests/session { Offer, Session, quick, with_orders }

test "a menu waits in silence for as long as it takes" {
  var session = Session.of("{games.adding()}\ntone 60", quick)
  for _ in 0..5000 {
    expect session.frame.menu is not none and session.frame.note is none
    session.tick()
  }

  expect session.adapter.machine == Machine {} and session.adapter.recording.is_empty()
}

test "a game that waits for a fresh press gets the same button twice running" {
  var session = Session.of(games.fresh_press, quick)
  _ = session.pick(:play(:down))
  _ = session.pick(:play(:down))
  expect session.adapter.recording == [2, 0, 2] and session.adapter.machine.memory[1] == 4
}

test "with no release, a frame in which no button matters comes between two fresh presses" {
  var session = Session.of(games.fresh_press, Settings { release: 0 })
  expect session.pick(:play(:down)) == 242
  session.tick()
  expect session.frame.menu is none and session.adapter.recording == [2, 0]
  offer = session.next_offer()
  expect offer.tick == 244 and offer.at == 2

  expect session.pick(:play(:down)) == 485
  expect session.adapter.recording == [2, 0, 2] and session.adapter.machine.memory[1] == 4
}

test "a game that needs two buttons at once never gets a menu" {
  var session = Session.of("pad r0\njne r0 48 end\nstore r0 200\nend:", with_orders)
  for tick in 1..=1000 {
    if tick == 500 { session.press_in(tick) } else { session.run_through(tick) }
    expect session.frame.menu is none
  }

  expect session.adapter.recording == List.filled(1000, u8(0))
}

test "a fault is reported from the real game, and not from a trial" {
  source = "pad r0\nstore r0 r0\nagain:\njeq r0 1 again"
  var session = Session.of(source, quick)
  for tick in 1..=3 {
    session.run_through(tick)
    expect session.frame.fault is none
  }

  session.press_in(4)
  expect session.frame.fault == :out_of_time
}

test "a player who waits is asked at each chance, whatever `hold` and `release` are" {
  (settings, frames) = each(
    (Settings {}, [29, 30, 31, 93].list()),
    (Settings { hold: 3, release: 2 }, [27, 28, 29, 30, 31, 91].list()),
  )

  var session = Session.of(games.sweep, settings)
  for frame in frames {
    offer = session.next_offer()
    expect offer.at == frame and offer.actions == [:wait, :a]
    _ = session.pick(:play(:wait))
  }
}

test "the best score can be had by waiting for it" {
  var session = Session.of(games.sweep)
  _ = session.pick(:play(:wait))
  _ = session.pick(:play(:a))
  _ = session.next_offer()
  expect session.adapter.machine.memory[201] == 9
  expect session.adapter.recording == List.filled(30, u8(0)) + [16] + List.filled(62, u8(0))
}

test "a picked button runs to its end, past a chance in its release" {
  var session = Session.of(games.sweep)
  _ = session.pick(:play(:a))
  offer = session.next_offer()
  expect offer.at == 94 and offer.actions == [:wait, :a]
  expect session.adapter.machine.memory[201] == 1 and session.adapter.recording[29] == 16
}

test "a window of one frame can be waited for, where another button always matters" {
  var session = Session.of(games.window)
  for frame in 0..3 {
    offer = session.next_offer()
    expect offer.at == frame and offer.actions == [:wait, :start]
    _ = session.pick(:play(:wait))
  }

  last = session.next_offer()
  expect last.at == 3 and last.actions == [:wait, :a, :start]
  _ = session.pick(:play(:a))
  _ = session.next_offer()
  expect session.adapter.machine.memory[201] == 16 and session.adapter.recording == [0, 0, 0, 16, 0]
}

const readme: [u8] = embed "README.md"

// The game that README.md shows.
fn dot_game() -> Str {
  text = readme.utf8() else panic("README.md isn't text")
  from_game = text.cut_text("```asm\n").1 else panic("README.md has no game")
  from_game.cut_text("```").0
}

test "right moves the dot in README.md's game" {
  var session = Session.of(dot_game())
  expect session.next_offer() == Offer { tick: 1, at: 0, actions: [:wait, :left, :right] }
  expect session.pick(:play(:right)) == 242
  offer = session.next_offer()
  expect offer.tick == 244 and offer.at == 2 and session.adapter.machine.memory[161] == 4

  var dot = List<(Int, Int)>()
  for y in 0..screen.height {
    for x in 0..screen.width {
      if session.frame.picture.at(x, y) == 10 { dot.push((x, y)) }
    }
  }

  expect dot.size == 12 and dot.all(((x, y)) => 4 <= x <= 7 and 0 <= y <= 3)
}

// Gives a new adapter an order with no pick. This is here since it needs the private fields.
pub fn adapter_ordered_to_wait(source: Str, settings: Settings, was_switch_down: Bool) -> Adapter
    fails assembler.Error {
  var adapter = Adapter.new(assembler.assemble(source), settings)
  adapter.order = Order.new(:wait, [], 0)
  adapter.switch.update(was_switch_down, settings.debounce)
  adapter
}
