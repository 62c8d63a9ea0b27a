import random
import ./assembler
import ./helpers { shifting_game }
import ./minecart
import ./tests/games
import ./tests/session {
  Offer, Session, at_the_window, quick, settings_with_orders, settings_with_patience,
}

test "a menu waits in silence for as long as it takes" {
  var session = Session.of("{games.adding()}\ntone 60", quick)
  for _ in 0..5000 {
    expect session.frame.menu is not none and session.frame.note is none
    session.tick()
  }

  expect session.adapter.machine == Machine {} and session.adapter.recording.is_empty()
}

test "a game that waits for a fresh press gets the same button twice running" {
  var session = Session.of(games.fresh_press, quick)
  _ = session.pick(:play(:down))
  _ = session.pick(:play(:down))
  expect session.adapter.recording == [2, 0, 2] and session.adapter.machine.memory[1] == 4
}

test "a fault is reported from the real game, and not from a trial" {
  source = "pad r0\nstore r0 r0\nagain:\njeq r0 1 again"
  var session = Session.of(source, quick)
  for tick in 1..=3 {
    session.run_through(tick)
    expect session.frame.fault is none
  }

  session.press_in(4)
  expect session.frame.fault == :out_of_time
}

test "a player who waits is asked at each chance, whatever `hold` and `release` are" {
  (settings, frames) = each(
    (Settings {}, [29, 30, 31, 93].list()),
    (Settings { hold: 3, release: 2 }, [27, 28, 29, 30, 31, 91].list()),
  )

  var session = Session.of(games.sweep, settings)
  for frame in frames {
    offer = session.next_offer()
    expect offer.at == frame and offer.actions == [:wait, :a]
    _ = session.pick(:play(:wait))
  }
}

test "the best score can be had by waiting for it" {
  var session = Session.of(games.sweep)
  _ = session.pick(:play(:wait))
  _ = session.pick(:play(:a))
  _ = session.next_offer()
  expect session.adapter.machine.memory[201] == 9
  expect session.adapter.recording == List.filled(30, u8(0)) + [16] + List.filled(62, u8(0))
}

test "a picked button runs to its end, past a chance in its release" {
  var session = Session.of(games.sweep)
  _ = session.pick(:play(:a))
  offer = session.next_offer()
  expect offer.at == 94 and offer.actions == [:wait, :a]
  expect session.adapter.machine.memory[201] == 1 and session.adapter.recording[29] == 16
}

test "a window of one frame can be waited for, where another button always matters" {
  var session = Session.of(games.window)
  for frame in 0..3 {
    offer = session.next_offer()
    expect offer.at == frame and offer.actions == [:wait, :start]
    _ = session.pick(:play(:wait))
  }

  last = session.next_offer()
  expect last.at == 3 and last.actions == [:wait, :a, :start]
  _ = session.pick(:play(:a))
  _ = session.next_offer()
  expect session.adapter.machine.memory[201] == 16 and session.adapter.recording == [0, 0, 0, 16, 0]
}

test "a menu that's left alone runs out, and the order goes on from there" {
  var session = at_the_window()
  expect session.menu().ticks_left() == 719
  session.expect_to_run_out_in(1022)
  session.expect_no_menu_through(1245)
}

test "a press in the tick that a menu would run out picks its last entry" {
  var session = at_the_window()
  session.press_in(1022)
  expect session.frame.order == :start and session.adapter.recording == [0, 0, 0, 128]
}

test "a short patience runs out part of the way through a round" {
  var session = at_the_window(patience: 480), watched = copy session
  expect session.menu().ticks_left() == 479
  watched.run_through(781)
  expect watched.menu().entry() == :stop and watched.menu().ticks_left() == 0

  session.expect_to_run_out_in(782)
  session.expect_no_menu_through(1245)
  expect session.adapter.recording.size == 70 and session.frame.order == :wait
}

test "a press in the tick that patience would run out picks what was highlighted last" {
  var session = at_the_window(patience: 480)
  session.press_in(782)
  expect session.frame.order is none and session.menu().entry() == :play(:wait)
  expect session.menu().entries()[3] == :keep(:wait) and session.menu().ticks_left() is none

  session.run_through(2782)
  expect session.frame.menu is not none and session.adapter.recording.size == 3
}

test "with a long patience, the highlight goes round again" {
  var session = at_the_window(patience: 1000)
  session.run_through(1021)
  expect session.menu().entry() == :keep(:start)
  session.tick()
  expect session.menu().entry() == :play(:wait) and session.menu().entries()[3] == :stop
  session.expect_to_run_out_in(1302)
}

test "a choice can be picked in the second round, and the next menu starts its own count" {
  var session = at_the_window(patience: 1000)
  session.press_in(1143)
  expect session.adapter.machine.memory[201] == 16
  expect session.next_offer() == Offer { tick: 1145, at: 5, actions: [:wait, :start] }
  session.expect_to_run_out_in(2189)
}

test "patience doesn't limit a menu that ends an order for a button" {
  var session = Session.of(games.corridor, Settings { orders: true, patience: 480 })
  expect session.pick(:keep(:right)) == 362
  expect session.next_offer() == Offer { tick: 560, at: 40, actions: [:wait, :up, :left, :right] }
  expect session.frame.order is none and session.menu().ticks_left() is none

  session.run_through(2560)
  expect session.frame.menu is not none and session.adapter.recording.size == 40
}

test "however short patience is, a menu highlights every choice and stop in full" {
  (patience, last) = each((1, 782), (100, 782), (361, 782), (479, 782), (480, 782), (481, 783))
  var session = at_the_window(patience), picking = copy session, stopping = copy session
  session.expect_to_run_out_in(last)

  picking.press_in(662)
  expect picking.adapter.recording == [0, 0, 0, 128]
  stopping.press_in(782)
  expect stopping.frame.order is none and stopping.adapter.recording == [0, 0, 0]
}

test "a menu with nothing new lasts until stop has had its turn too, or for a longer patience" {
  patience = each(1, 2, 100, 239, 360, 361)
  var session = at_the_window(patience)
  _ = session.pick(:play(:a))
  expect session.next_offer() == Offer { tick: 425, at: 5, actions: [:wait, :start] }
  session.expect_to_run_out_in(469 + max(patience, 360))
}

test "the count is true of the longest patience, dwell and debounce" {
  longest = Int.max_value()
  expect at_the_window(patience: longest).menu().ticks_left() == longest - 1

  // Nobody could wait for "keep wait" here, so the order is put in place.
  settings = Settings { orders: true, dwell: longest, debounce: longest }
  var adapter = Adapter.new(assembler.assemble(games.window), settings)
  adapter.order = Order.new(:wait, [], 0)
  var resting = copy adapter
  resting.switch.update(true, longest)
  for age in 0..3 {
    expect adapter.tick(false).menu?.ticks_left() == 4 * i128(longest) - 1 - age
    expect resting.tick(false).menu?.ticks_left() == 5 * i128(longest) - 1 - age
  }
}

test "an order to wait can be stopped where menus are two ticks apart, and patience is short" {
  var session = Session.of(games.alternate, Settings { orders: true, patience: 360 })
  expect session.pick(:keep(:wait)) == 602
  expect session.next_offer()
    == Offer { tick: 604, at: 2, actions: [:wait, :up, :down, :left, :right] }
  expect session.menu().ticks_left() == 763

  var watched = copy session, left_alone = copy session
  for at, action in [Action.wait, :up, :down, :left, :right] {
    watched.expect_highlight_through(:play(action), 767 + 120 * at)
  }

  watched.expect_highlight_through(:stop, 1367)
  left_alone.expect_to_run_out_in(1368)
  expect left_alone.next_offer().tick == 1370 and left_alone.menu().ticks_left() == 719

  expect session.pick(:stop) == 1249 and session.frame.order is none
  session.run_through(3300)
  expect session.frame.menu is not none and session.adapter.recording.size == 2
}

test "an early pick doesn't let a new action go by unseen" {
  wide_window = games.window.replace("jne r1 4 end", "jlt r1 4 end\njge r1 7 end")
  settings = Settings { orders: true, patience: 100 }
  var session = Session.of(wide_window, settings)
  expect session.pick(:keep(:wait)) == 242
  expect session.next_offer() == Offer { tick: 302, at: 3, actions: [:wait, :a, :start] }
  session.press_in(345)
  expect session.next_offer() == Offer { tick: 346, at: 4, actions: [:wait, :a, :start] }
  session.expect_highlight_through(:play(:wait), 510)

  var left_alone = copy session
  left_alone.expect_highlight_through(:play(:a), 630)
  left_alone.expect_to_run_out_in(871)

  _ = session.pick(:play(:a))
  expect session.adapter.machine.memory[201] == 16
}

test "a fork that's like the one before still highlights each way, and stop" {
  var session = Session.new(minecart.cartridge(), Settings { orders: true, patience: 120 })
  _ = session.pick(:play(:up))
  _ = session.pick(:keep(:wait))
  expect session.next_offer() == Offer { tick: 508, at: 145, actions: [:wait, :left] }
  session.expect_highlight_through(:play(:wait), 627)
  session.expect_highlight_through(:play(:left), 747)

  var watched = copy session
  watched.expect_highlight_through(:stop, 867)
  session.expect_to_run_out_in(868)
}

test "left alone, a menu runs out just when it said" (seed: u64) {
  set_time_limit(120s)
  settings = each(settings_with_orders(seed), settings_with_patience(seed))
  var session = Session.new(shifting_game(seed), settings), rng = random.new(seed)
  for _ in 0..10 {
    session.press_in(session.now + 1 + rng.below(20))
    for _ in 0..rng.below(20) { session.tick() }
    menu = session.frame.menu else continue
    expect (menu.ticks_left() is not none) == (session.frame.order == :wait)
    if menu.ticks_left() is some(ticks) {
      session.expect_to_run_out_in(session.now + Int(ticks) + 1)
    }
  }
}

// What a press in the next tick would do at a menu under an order to wait, as seen from outside.
fn Session.entry_pressed(self) -> Entry? {
  var pressed = copy @adapter
  frame = pressed.tick(true)
  order = frame.order else return :stop
  if frame.menu is not none { return none }
  if order is not :wait { return :keep(order) }
  :play(try Action.all.first_where(action => action.pad == pressed.recording.last()))
}

test "each choice, and stop, could be picked for a full dwell before a menu runs out" (seed: u64) {
  set_time_limit(120s)
  var rng = random.new(seed), chances = List<Entry>()
  drawn = each(settings_with_orders(seed), settings_with_patience(seed))
  var session = Session.new(shifting_game(seed), Settings { ..drawn, debounce: 1 + rng.below(20) })
  for _ in 0..200 {
    before = session.frame.menu
    if before?.will_run_out() == true and session.entry_pressed() is some(entry) {
      chances.push(entry)
    }

    can_keep_waiting = before?.entry() == :keep(:wait) and session.can_press()
    is_down = can_keep_waiting or rng.below(20) == 0
    session.tick(is_down)
    if session.frame.menu is not none { continue }
    if not is_down and before is some(menu) {
      for entry in menu.choices.map(choice => Entry.play(choice.action)) + [:stop] {
        expect chances.count(chance => chance == entry) >= drawn.dwell
      }
    }

    chances.clear()
  }
}
