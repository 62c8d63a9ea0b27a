// Plays an adapter as a host and a player would. Ticks count from 1.

import random
import ../assembler
import ../console { Cartridge }
import ../oneswitch { Action, Adapter, Entry, Frame, Frames, Menu, Settings }
import ./games

pub const with_orders = Settings { orders: true }

// For tests that make many picks, and don't look at the time.
pub const quick = Settings { dwell: 2, debounce: 1 }

// Any lookahead, with orders off.
pub fn drawn_settings(seed: u64) -> Settings {
  var rng = random.new(seed)
  lookahead = [30, 24, 1 + rng.below(30)][rng.below(3)]
  hold = 1 + rng.below([1, min(3, lookahead), lookahead][rng.below(3)])
  release = rng.below(min(3, lookahead - hold + 1))
  Settings { hold, release, lookahead, dwell: 1 + rng.below(3), debounce: 1 }
}

// Short times, so that a few hundred ticks have many menus.
pub fn settings_with_orders(seed: u64) -> Settings {
  var rng = random.new(seed)
  (hold, release) = (1 + rng.below(2), rng.below(2))
  Settings {
    hold,
    release,
    lookahead: hold + release + rng.below(2),
    dwell: 1 + rng.below(2),
    debounce: 1 + rng.below(3),
    orders: true,
    pace: rng.below(3),
  }
}

// The same, with a patience from one tick to several rounds.
pub fn settings_with_patience(seed: u64) -> Settings {
  var rng = random.new(~seed)
  Settings { ..settings_with_orders(seed), patience: 1 + rng.below([4, 40][rng.below(2)]) }
}

pub data Session {
  adapter: Adapter,
  // The latest tick's frame and number.
  frame: Frame,
  now: Int = 1,
  // How many ticks had the switch down, and the last of them.
  presses: Int = 0,
  last_down: Int? = none,
}

// A menu that's showing: the tick, how many pads the recording has, and its choices' actions.
pub data Offer { tick: Int, at: Int, actions: List<Action> }

// Runs the first tick, with the switch up.
pub fn Session.new(take cartridge: Cartridge, settings: Settings = Settings {}) -> Session {
  var adapter = Adapter.new(cartridge, settings)
  frame = adapter.tick(false)
  Session { adapter, frame }
}

pub fn Session.of(source: Str, settings: Settings = Settings {}) -> Session {
  Session.new(assembler.assemble(source), settings)
}

pub fn Session.tick(edit self, is_down: Bool = false) {
  @frame = @adapter.tick(is_down)
  @now += 1
  if is_down { (@presses, @last_down) = (@presses + 1, @now) }
}

pub fn Session.run_through(edit self, last: Int) {
  expect @now <= last
  while @now < last { @tick() }
}

pub fn Session.press_in(edit self, tick: Int) {
  @run_through(tick - 1)
  @tick(true)
}

// Whether a press in the next tick should count.
pub fn Session.can_press(self) -> Bool {
  last_down = @last_down else return true
  @now - last_down >= @adapter.settings.debounce
}

pub fn Session.menu(self) -> Menu { @frame.menu else panic("no menu is showing") }

// Goes on until a menu is showing, unless one already is.
pub fn Session.next_offer(edit self) -> Offer {
  for _ in 0..10_000 {
    if @frame.menu is some(menu) {
      actions = menu.choices.map(choice => choice.action)
      return Offer { tick: @now, at: @adapter.recording.size, actions }
    }

    @tick()
  }

  panic("no menu opened")
}

// Presses in the first tick in which that should pick the entry, and returns that tick.
pub fn Session.pick(edit self, entry: Entry) -> Int {
  _ = @next_offer()
  expect @menu().entries().has(entry)
  while @menu().entry() != entry or not @can_press() { @tick() }
  @tick(true)
  expect (@frame.menu is none) == (entry is not :stop)
  @now
}

// Expects an entry to be highlighted from this tick through `last`, and goes on to the tick after.
pub fn Session.expect_highlight_through(edit self, entry: Entry, last: Int) {
  expect @now <= last
  while @now <= last {
    expect @menu().entry() == entry
    @tick()
  }

  expect @frame.menu?.entry() != entry
}

// Expects a menu that counts down in each tick before `last`, and that tick to play a wait.
pub fn Session.expect_to_run_out_in(edit self, last: Int) {
  recording = @adapter.recording
  while @now < last {
    expect @menu().will_run_out() and @adapter.recording == recording
    expect @menu().ticks_left() == last - 1 - @now
    @tick()
  }

  expect @frame.menu is none and @frame.order == :wait and @adapter.recording == recording + [0]
}

pub fn Session.expect_no_menu_through(edit self, last: Int) {
  while @now < last {
    @tick()
    expect @frame.menu is none
  }
}

// The window game under an order to wait, at the first menu that's shown.
pub fn at_the_window(patience: Frames? = none) -> Session {
  var session = Session.of(games.window, Settings { orders: true, patience })
  expect not session.menu().will_run_out()
  expect session.pick(:keep(:wait)) == 242
  expect session.next_offer() == Offer { tick: 302, at: 3, actions: [:wait, :a, :start] }
  expect session.menu().will_run_out() and session.frame.order == :wait
  expect session.menu().entries()
    == [:play(:wait), :play(:a), :play(:start), :stop, :keep(:a), :keep(:start)]

  session
}
