// Which menus a standing order answers, and what ends it.

import random
import ../helpers { shifting_game }
import ../oneswitch { Action, Adapter, Settings }
import ./games
import ./session {
  Offer, Session, at_the_window, settings_with_orders, settings_with_patience, with_orders,
}

test "one press walks the corridor to its door, and another to its end" {
  (pace, at_door, at_end) = each((6, 560, 1642), (0, 446, 1294))
  var session = Session.of(games.corridor, Settings { orders: true, pace })
  expect session.menu().entries() == [:play(:wait), :play(:right), :keep(:wait), :keep(:right)]
  expect session.pick(:keep(:right)) == 362 and session.frame.order == :right
  expect session.next_offer()
    == Offer { tick: at_door, at: 40, actions: [:wait, :up, :left, :right] }
  expect session.frame.order is none

  _ = session.pick(:play(:up))
  expect session.next_offer().at == 42
  _ = session.pick(:keep(:right))
  expect session.next_offer() == Offer { tick: at_end, at: 122, actions: [:wait, :left] }
    and session.frame.order is none
  expect session.adapter.machine.memory[200..202] == [60, 1] and session.presses == 3

  var by_hand = Session.of(games.corridor)
  for press in 0..61 {
    _ = by_hand.pick(:play(if press == 20 { :up } else { :right }))
  }

  _ = by_hand.next_offer()
  expect by_hand.adapter.recording == session.adapter.recording
}

test "an order pauses in silence before it answers" {
  var session = Session.of("tone 60\n{games.corridor}", with_orders)
  _ = session.pick(:keep(:right))
  expect session.adapter.recording == [8]
  session.tick()
  for tick in 364..=413 {
    session.run_through(tick)
    expect session.frame.menu is none and session.frame.note is none
    expect session.adapter.recording == [8, 0] and session.frame.order == :right
  }

  session.tick()
  expect session.adapter.recording == [8, 0, 8] and session.frame.note == 60
}

test "an order for a button stands while the game goes on by itself" {
  var session = Session.of(games.strides, with_orders)
  expect session.pick(:keep(:right)) == 362
  while session.now < 1000 {
    session.tick()
    expect session.frame.menu is none
  }

  expect session.adapter.machine.memory[200] == 40 and session.frame.order == :right
  expect session.adapter.recording
    == List.filled_by(577, at => u8(if at is 0 | 8 | 16 | 24 | 32 { 8 } else { 0 }))

  session.tick(true)
  expect session.frame.order is none and session.adapter.recording.size == 578
}

test "an order to wait shows what's new, and outlasts a plain pick" {
  var session = at_the_window()
  _ = session.pick(:play(:a))
  expect session.adapter.machine.memory[201] == 16
  expect session.next_offer() == Offer { tick: 425, at: 5, actions: [:wait, :start] }
  session.expect_to_run_out_in(949)
  session.expect_no_menu_through(2089)
  expect session.adapter.recording.size == 168 and session.frame.order == :wait
}

test "a plain wait isn't the order's, so the menu after it is shown" {
  var session = at_the_window()
  session.press_in(345)
  expect session.next_offer() == Offer { tick: 346, at: 4, actions: [:wait, :start] }
  session.expect_to_run_out_in(871)
}

test "an order's recording can be made by hand, with orders off" (seed: u64) {
  settings = each(settings_with_orders(seed), settings_with_patience(seed))
  var ordered = Adapter.new(shifting_game(seed), settings), rng = random.new(seed)
  for _ in 0..300 { _ = ordered.tick(rng.below(12) == 0) }

  var by_hand = Session.new(ordered.cartridge, Settings { ..settings, orders: false })
  while ordered.recording.get(by_hand.adapter.recording.size) is some(pad) {
    if by_hand.frame.menu is none {
      by_hand.tick()
    } else {
      picked = Action.all.first_where(action => action.pad == pad) else panic("two buttons")
      _ = by_hand.pick(:play(picked))
    }
  }

  expect by_hand.adapter.recording == ordered.recording
    and by_hand.adapter.machine == ordered.machine
}

test "a press stops an order in a move, in a pause, and in the tick that would start the next" {
  (press, opening) = each((455, 456), (456, 456), (458, 458), (462, 462))
  var session = Session.of(games.corridor, with_orders)
  _ = session.pick(:keep(:right))
  session.press_in(press)
  expect session.frame.order is none
  expect session.next_offer() == Offer { tick: opening, at: 14, actions: [:wait, :left, :right] }
  expect session.menu().entry() == :play(:wait)

  session.run_through(opening + 2000)
  expect session.frame.menu is not none and session.frame.order is none
  expect session.adapter.recording.size == 14 and session.adapter.machine.memory[200] == 7
}

test "the longest pause can be stopped" {
  settings = Settings { orders: true, pace: Int.max_value() }
  var session = Session.of(games.corridor, settings)
  _ = session.pick(:keep(:right))
  session.press_in(5000)
  expect session.next_offer() == Offer { tick: 5000, at: 2, actions: [:wait, :left, :right] }
}

test "a press in a pause ends an order to wait, and the menu doesn't run out" {
  var session = at_the_window()
  session.press_in(1025)
  expect session.next_offer() == Offer { tick: 1025, at: 4, actions: [:wait, :start] }
    and not session.menu().will_run_out()
  session.run_through(3000)
  expect session.frame.order is none and session.adapter.recording.size == 4
}

test "stop ends the order, and starts the menu again as a usual one" {
  var session = at_the_window()
  expect session.pick(:stop) == 663 and session.frame.order is none
  expect session.menu().entry() == :play(:wait) and session.menu().frames_left == 119
  expect session.menu().entries()[3] == :keep(:wait) and not session.menu().will_run_out()

  session.run_through(2663)
  expect session.frame.menu is not none and session.adapter.recording.size == 3
}

test "a press in a long move ends the order at once, and the move still finishes" {
  var session = Session.of(games.stepper, Settings { orders: true, hold: 3, release: 2 })
  expect session.pick(:keep(:right)) == 362
  session.run_through(413)
  expect session.adapter.recording.size == 5
  session.tick()
  expect session.adapter.recording.size == 6 and session.frame.order == :right

  session.press_in(415)
  expect session.frame.order is none
  expect session.next_offer() == Offer { tick: 419, at: 10, actions: [:wait, :right] }
  expect session.adapter.recording == [8, 8, 8, 0, 0, 8, 8, 8, 0, 0]
  expect session.adapter.machine.memory[200] == 6
}

test "an order's frames have their notes and faults, and a fault doesn't end it" {
  var session = Session.of("{games.stepper}\njeq r0 0 end\ntone 60\nrom r0 0\nend:", with_orders)
  for tick in 1..=419 {
    if tick == 362 { session.press_in(tick) } else { session.run_through(tick) }
    if tick is 362 | 414 {
      expect session.frame.note == 60 and session.frame.fault == :no_such_page
    } else {
      expect session.frame.note is none and session.frame.fault is none
    }
  }

  expect session.frame.order == :right and session.adapter.machine.memory[200] == 2
}
