// When a menu runs out under an order to wait, and that its count is true.

import random
import ../helpers { shifting_game }
import ../oneswitch { Settings, adapter_ordered_to_wait }
import ./games
import ./session { Offer, Session, at_the_window, settings_with_orders, settings_with_patience }

test "a menu that's left alone runs out, and the order goes on from there" {
  var session = at_the_window()
  expect session.menu().ticks_left() == 719
  session.expect_to_run_out_in(1022)
  session.expect_no_menu_through(1245)
}

test "a press in the tick that a menu would run out picks its last entry" {
  var session = at_the_window()
  session.press_in(1022)
  expect session.frame.order == :start and session.adapter.recording == [0, 0, 0, 128]
}

test "a short patience runs out part of the way through a round" {
  var session = at_the_window(patience: 480), watched = copy session
  expect session.menu().ticks_left() == 479
  watched.run_through(781)
  expect watched.menu().entry() == :stop and watched.menu().ticks_left() == 0

  session.expect_to_run_out_in(782)
  session.expect_no_menu_through(1245)
  expect session.adapter.recording.size == 70 and session.frame.order == :wait
}

test "a press in the tick that patience would run out picks what was highlighted last" {
  var session = at_the_window(patience: 480)
  session.press_in(782)
  expect session.frame.order is none and session.menu().entry() == :play(:wait)
  expect session.menu().entries()[3] == :keep(:wait) and session.menu().ticks_left() is none

  session.run_through(2782)
  expect session.frame.menu is not none and session.adapter.recording.size == 3
}

test "with a long patience, the highlight goes round again" {
  var session = at_the_window(patience: 1000)
  session.run_through(1021)
  expect session.menu().entry() == :keep(:start)
  session.tick()
  expect session.menu().entry() == :play(:wait) and session.menu().entries()[3] == :stop
  session.expect_to_run_out_in(1302)
}

test "a choice can be picked in the second round, and the next menu starts its own count" {
  var session = at_the_window(patience: 1000)
  session.press_in(1143)
  expect session.adapter.machine.memory[201] == 16
  expect session.next_offer() == Offer { tick: 1145, at: 5, actions: [:wait, :start] }
  session.expect_to_run_out_in(2189)
}

test "patience doesn't limit a menu that ends an order for a button" {
  var session = Session.of(games.corridor, Settings { orders: true, patience: 480 })
  expect session.pick(:keep(:right)) == 362
  expect session.next_offer() == Offer { tick: 560, at: 40, actions: [:wait, :up, :left, :right] }
  expect session.frame.order is none and session.menu().ticks_left() is none

  session.run_through(2560)
  expect session.frame.menu is not none and session.adapter.recording.size == 40
}

test "the count is true of the longest patience, dwell and debounce" {
  longest = Int.max_value()
  expect at_the_window(patience: longest).menu().ticks_left() == longest - 1

  // Nobody could wait for "keep wait" here, so the order is put in place.
  settings = Settings { orders: true, dwell: longest, debounce: longest }
  var adapter = adapter_ordered_to_wait(games.window, settings, was_switch_down: false)
  var resting = adapter_ordered_to_wait(games.window, settings, was_switch_down: true)
  for age in 0..3 {
    expect adapter.tick(false).menu?.ticks_left() == 4 * i128(longest) - 1 - age
    expect resting.tick(false).menu?.ticks_left() == 5 * i128(longest) - 1 - age
  }
}

test "left alone, a menu runs out just when it said" (seed: u64) {
  set_time_limit(120s)
  settings = each(settings_with_orders(seed), settings_with_patience(seed))
  var session = Session.new(shifting_game(seed), settings), rng = random.new(seed)
  for _ in 0..10 {
    session.press_in(session.now + 1 + rng.below(20))
    for _ in 0..rng.below(20) { session.tick() }
    menu = session.frame.menu else continue
    expect (menu.ticks_left() is not none) == (session.frame.order == :wait)
    if menu.ticks_left() is some(ticks) {
      session.expect_to_run_out_in(session.now + Int(ticks) + 1)
    }
  }
}

test "with orders off, patience does nothing" {
  var session = Session.of(games.window, Settings { patience: 1 })
  session.run_through(5000)
  expect session.adapter.recording.is_empty() and session.menu().ticks_left() is none
  expect session.menu().entries() == [:play(:wait), :play(:start)]
}
