// Which presses count, and how an order waits until the switch has rested.

import ../minecart
import ../oneswitch { Settings }
import ./games
import ./session { Offer, Session, with_orders }

test "a switch that's held or bounces picks once" {
  is_bouncing = each(false, true)
  var session = Session.of(games.adding())
  _ = session.next_offer()
  for tick in 0..600 { session.tick(not is_bouncing or tick % 45 == 0) }
  expect session.adapter.recording == [0]
}

test "a press from before a menu opened picks nothing" {
  var session = Session.new(minecart.cartridge())
  for tick in 42..=200 { session.press_in(tick) }
  expect session.adapter.recording.size == 41
}

test "a menu that opens straight after a wait starts afresh, and needs a new press" {
  var session = Session.of(games.window)
  session.press_in(51)
  expect session.frame.menu is none
  for age in 0..1000 {
    session.tick(true)
    expect session.menu().highlighted == age / 120 % 2
  }

  expect session.adapter.recording == [0]
}

test "a switch that hasn't rested doesn't stop an order, and only holds it back" {
  var session = Session.of(games.corridor, with_orders)
  _ = session.pick(:keep(:right))
  session.press_in(380)
  expect session.next_offer() == Offer { tick: 578, at: 40, actions: [:wait, :up, :left, :right] }
}

test "taps that come too soon hold an order back, and a press after a rest ends it" {
  var session = Session.of(games.stepper, with_orders)
  for tick in 362..=3962 by 45 { session.press_in(tick) }
  expect session.adapter.machine.memory[200] == 1 and session.adapter.recording == [8, 0]
  expect session.frame.menu is none and session.frame.order == :right

  var left_alone = copy session
  left_alone.expect_no_menu_through(4013)
  expect left_alone.adapter.recording == [8, 0]
  left_alone.tick()
  expect left_alone.adapter.recording == [8, 0, 8]

  session.press_in(4008)
  expect session.frame.order is none
    and session.next_offer() == Offer { tick: 4008, at: 2, actions: [:wait, :right] }
}

test "an order with no pause still waits until the switch has rested" {
  var session = Session.of(games.stepper, Settings { orders: true, pace: 0 })
  expect session.pick(:keep(:right)) == 362 and session.adapter.recording == [8]
  session.tick()
  expect session.adapter.recording == [8, 0]
  session.expect_no_menu_through(407)
  expect session.adapter.recording == [8, 0]

  var left_alone = copy session
  left_alone.tick()
  expect left_alone.adapter.recording == [8, 0, 8]

  session.press_in(408)
  expect session.frame.order is none and session.adapter.machine.memory[200] == 1
}

test "a long debounce doesn't use up the chance to pick something new" {
  settings = Settings { orders: true, debounce: 255, patience: 360 }
  var session = Session.of(games.window, settings)
  expect session.pick(:keep(:wait)) == 242
  expect session.next_offer() == Offer { tick: 512, at: 3, actions: [:wait, :a, :start] }
  session.expect_highlight_through(:play(:wait), 631)

  var left_alone = copy session
  left_alone.expect_highlight_through(:play(:a), 751)
  left_alone.expect_to_run_out_in(992)

  expect session.pick(:play(:a)) == 633 and session.adapter.machine.memory[201] == 16
  expect session.next_offer() == Offer { tick: 635, at: 5, actions: [:wait, :start] }
    and session.menu().ticks_left() == 613
}

test "a menu doesn't run out under a hand that stays on the switch" {
  var session = Session.of(games.alternate, with_orders)
  expect session.pick(:keep(:wait)) == 602
  session.press_in(603)
  expect session.frame.menu is none
  for tick in 604..=2000 {
    session.press_in(tick)
    expect session.menu().ticks_left() == 1245 and session.adapter.recording.size == 2
    expect session.menu().entry() == :play(:wait) and session.menu().frames_left == 119
  }

  var watched = copy session
  watched.expect_highlight_through(:play(:wait), 2165)
  session.expect_to_run_out_in(3246)
}

// The alternate game under an order to wait, at a menu that stands still through tick 647.
fn at_a_still_menu() -> Session {
  var session = Session.of(games.alternate, with_orders)
  expect session.pick(:keep(:wait)) == 602
  offer = session.next_offer()
  expect offer.tick == 604 and offer.at == 2
  session.run_through(646)
  expect session.menu().frames_left == 119 and session.menu().ticks_left() == 1201
  session
}

test "a press in the first rested tick picks the first entry of a menu that stood still" {
  var session = at_a_still_menu()
  session.press_in(648)
  expect session.adapter.recording == [0, 0, 0] and session.frame.order == :wait
  offer = session.next_offer()
  expect offer.tick == 650 and offer.at == 4 and session.menu().ticks_left() == 1243
}

test "a press one tick before the switch has rested picks nothing, and raises the count" {
  var session = at_a_still_menu()
  session.press_in(647)
  expect session.adapter.recording == [0, 0] and session.menu().ticks_left() == 1245
  session.expect_to_run_out_in(1893)
}
