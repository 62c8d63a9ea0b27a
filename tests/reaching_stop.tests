// However short `patience` is, a menu lasts until each choice, and "stop", has had its turn.

import random
import ../helpers { shifting_game }
import ../minecart
import ../oneswitch { Action, Entry, Settings }
import ./games
import ./session { Offer, Session, at_the_window, settings_with_orders, settings_with_patience }

test "however short patience is, a menu highlights every choice and stop in full" {
  (patience, last) = each((1, 782), (100, 782), (361, 782), (479, 782), (480, 782), (481, 783))
  var session = at_the_window(patience), picking = copy session, stopping = copy session
  session.expect_to_run_out_in(last)

  picking.press_in(662)
  expect picking.adapter.recording == [0, 0, 0, 128]
  stopping.press_in(782)
  expect stopping.frame.order is none and stopping.adapter.recording == [0, 0, 0]
}

test "a menu with nothing new lasts until stop has had its turn too, or for a longer patience" {
  patience = each(1, 2, 100, 239, 360, 361)
  var session = at_the_window(patience)
  _ = session.pick(:play(:a))
  expect session.next_offer() == Offer { tick: 425, at: 5, actions: [:wait, :start] }
  session.expect_to_run_out_in(469 + max(patience, 360))
}

test "an order to wait can be stopped where menus are two ticks apart, and patience is short" {
  var session = Session.of(games.alternate, Settings { orders: true, patience: 360 })
  expect session.pick(:keep(:wait)) == 602
  expect session.next_offer()
    == Offer { tick: 604, at: 2, actions: [:wait, :up, :down, :left, :right] }
  expect session.menu().ticks_left() == 763

  var watched = copy session, left_alone = copy session
  for at, action in [Action.wait, :up, :down, :left, :right] {
    watched.expect_highlight_through(:play(action), 767 + 120 * at)
  }

  watched.expect_highlight_through(:stop, 1367)
  left_alone.expect_to_run_out_in(1368)
  expect left_alone.next_offer().tick == 1370 and left_alone.menu().ticks_left() == 719

  expect session.pick(:stop) == 1249 and session.frame.order is none
  session.run_through(3300)
  expect session.frame.menu is not none and session.adapter.recording.size == 2
}

test "an early pick doesn't let a new action go by unseen" {
  wide_window = games.window.replace("jne r1 4 end", "jlt r1 4 end\njge r1 7 end")
  settings = Settings { orders: true, patience: 100 }
  var session = Session.of(wide_window, settings)
  expect session.pick(:keep(:wait)) == 242
  expect session.next_offer() == Offer { tick: 302, at: 3, actions: [:wait, :a, :start] }
  session.press_in(345)
  expect session.next_offer() == Offer { tick: 346, at: 4, actions: [:wait, :a, :start] }
  session.expect_highlight_through(:play(:wait), 510)

  var left_alone = copy session
  left_alone.expect_highlight_through(:play(:a), 630)
  left_alone.expect_to_run_out_in(871)

  _ = session.pick(:play(:a))
  expect session.adapter.machine.memory[201] == 16
}

test "a fork that's like the one before still highlights each way, and stop" {
  var session = Session.new(minecart.cartridge(), Settings { orders: true, patience: 120 })
  _ = session.pick(:play(:up))
  _ = session.pick(:keep(:wait))
  expect session.next_offer() == Offer { tick: 508, at: 145, actions: [:wait, :left] }
  session.expect_highlight_through(:play(:wait), 627)
  session.expect_highlight_through(:play(:left), 747)

  var watched = copy session
  watched.expect_highlight_through(:stop, 867)
  session.expect_to_run_out_in(868)
}

// What a press in the next tick would do at a menu under an order to wait, as seen from outside.
fn Session.entry_pressed(self) -> Entry? {
  var pressed = copy @adapter
  frame = pressed.tick(true)
  order = frame.order else return :stop
  if frame.menu is not none { return none }
  if order is not :wait { return :keep(order) }
  :play(try Action.all.first_where(action => action.pad == pressed.recording.last()))
}

test "each choice, and stop, could be picked for a full dwell before a menu runs out" (seed: u64) {
  set_time_limit(120s)
  var rng = random.new(seed), chances = List<Entry>()
  drawn = each(settings_with_orders(seed), settings_with_patience(seed))
  var session = Session.new(shifting_game(seed), Settings { ..drawn, debounce: 1 + rng.below(20) })
  for _ in 0..200 {
    before = session.frame.menu
    if before?.will_run_out() == true and session.entry_pressed() is some(entry) {
      chances.push(entry)
    }

    can_keep_waiting = before?.entry() == :keep(:wait) and session.can_press()
    is_down = can_keep_waiting or rng.below(20) == 0
    session.tick(is_down)
    if session.frame.menu is not none { continue }
    if not is_down and before is some(menu) {
      for entry in menu.choices.map(choice => Entry.play(choice.action)) + [:stop] {
        expect chances.count(chance => chance == entry) >= drawn.dwell
      }
    }

    chances.clear()
  }
}
