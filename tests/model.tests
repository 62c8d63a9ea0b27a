// Compares the adapter, tick by tick, with a model of README.md's rules, on drawn games. The model
// has to stay apart from the adapter's code, or one slip could change both.

import random
import ../console { Cartridge, Machine, Pad }
import ../helpers {
  drawn_game, looping_cartridge, plain_outcomes, random_cartridge, shifting_game, wild_cartridge,
}
import ../oneswitch { Action, Adapter, Entry, Settings }
import ./session { drawn_settings, settings_with_orders, settings_with_patience }

// What the model saw happen. The first three are the entries that a press can pick.
type Event = played | kept | stop_picked | interrupted | answered | ended | ran_out

// Has the rules for menus and orders, and no trials.
type Model {
  settings: Settings,
  // The pads of a move that haven't been played yet.
  queued: List<Pad> = [],
  // Whether a press would have counted in the last tick that it finished.
  could_press_last_tick: Bool = true,
  // How many ticks have shown this menu, or have paused in its place, since its time began to run.
  shown_for: Int = 0,
  paused_for: Int = 0,
  order: Action? = none,
  menu_before: List<Action> = [],
  has_order_waited: Bool = false,
  events: List<Event> = [],
}

fn Model.entries(self, listed: [Action]) -> List<Entry> {
  var entries = listed.map(action => Entry.play(action))
  if @settings.orders { entries.append(listed.map(action => Entry.keep(action))) }
  if @order == :wait { entries[listed.size] = :stop }
  entries
}

fn Model.start(edit self, action: Action, event: Event) {
  pad = u8((1 << Int(action)) >> 1)
  @queued = List.filled(@settings.hold, pad) + List.filled(@settings.release, u8(0))
  if action is :wait { @queued = [0] }
  (@shown_for, @paused_for, @has_order_waited) = (0, 0, action is :wait and event is not :played)
  @events.push(event)
}

fn Model.is_new(self, listed: [Action]) -> Bool {
  way_back: Action? = match @order {
    some(:up) => :down
    some(:down) => :up
    some(:left) => :right
    some(:right) => :left
    else => none
  }

  listed.any(action => action != way_back and not @menu_before.has(action))
}

fn Model.answers(self, listed: [Action]) -> Bool {
  order = @order else return false
  not @is_new(listed) and if order is :wait { @has_order_waited } else { listed.has(order) }
}

fn Model.is_out_of_time(self, listed: [Action]) -> Bool {
  if @order != :wait or not @could_press_last_tick { return false }
  entries_shown = @shown_for / @settings.dwell
  patience = @settings.patience else return entries_shown == @entries(listed).size
  @shown_for >= patience and entries_shown > listed.size
}

// Takes whether a press would count in this tick, and the actions that a menu would list here.
// Returns the pad that's played, if any is.
fn Model.tick(edit self, is_down: Bool, can_press: Bool, listed: [Action]) -> Pad? {
  is_press = is_down and can_press
  if @shown_for > 0 {
    entries = @entries(listed)
    if is_press {
      match entries[(@shown_for - 1) / @settings.dwell % entries.size] {
        :play(action) => @start(action, :played)
        :keep(action) => {
          @order = action
          @start(action, :kept)
        }
        :stop => {
          (@order, @shown_for) = (none, 1)
          @events.push(:stop_picked)
        }
      }
    } else if @is_out_of_time(listed) {
      @start(:wait, :ran_out)
    } else if @order != :wait or @could_press_last_tick {
      @shown_for += 1
    }
  } else {
    if is_press and @order.take() is not none { @events.push(:interrupted) }
    if @queued.is_empty() { @go_on(can_press, listed) }
  }

  @could_press_last_tick = can_press
  if @queued.is_empty() { none } else { @queued.remove(0) }
}

fn Model.go_on(edit self, can_press: Bool, listed: [Action]) {
  if listed.size == 1 {
    (@queued, @has_order_waited) = ([0], false)
  } else if not @answers(listed) {
    if @order != :wait and @order.take() is not none { @events.push(:ended) }
    (@shown_for, @menu_before) = (1, listed.list())
  } else if not can_press {
    @paused_for = 0
  } else if @paused_for < @settings.pace {
    @paused_for += 1
  } else {
    @menu_before = listed.list()
    @start(@order else panic("only an order answers"), :answered)
  }
}

// The model runs a bare console beside the adapter, and works out each frame from whole trials.
// The switch is down in about one tick of every `odds`.
fn compare_with_rules(
  cartridge: Cartridge,
  settings: Settings,
  ticks: Int,
  seed: u64,
  odds: Int = 4,
) -> List<Event> {
  Settings { hold, lookahead, dwell, debounce, .. } = settings
  var adapter = Adapter.new(cartridge, settings), model = Model { settings }
  var bare = Machine {}, recording = List<Pad>(), rng = random.new(seed), last_down = -9

  for now in 0..ticks {
    is_down = rng.below(odds) == 0
    outcomes = plain_outcomes(cartridge, bare, hold, lookahead)
    firsts = Action.all.filter(action => not outcomes[..Int(action)].has(outcomes[Int(action)]))
    played = model.tick(is_down, now - last_down > debounce, firsts)
    if is_down { last_down = now }
    frame = adapter.tick(is_down)

    if model.shown_for > 0 {
      menu = frame.menu else panic("a real choice was skipped")
      entries = model.entries(firsts)
      highlighted = (model.shown_for - 1) / dwell % entries.size
      expect menu.choices.map(choice => choice.action) == firsts
      expect menu.highlighted == highlighted % firsts.size
      expect menu.entries() == entries and menu.highlighted_entry() == highlighted
      expect menu.will_run_out() == (model.order == :wait)
      expect (menu.ticks_left() == 0) == model.is_out_of_time(firsts)
      for choice in menu.choices {
        alike = Action.all.filter(action => outcomes[Int(action)] == choice.outcome)
        expect [choice.action].list() + choice.merged == alike
        expect adapter.preview(choice) == outcomes[Int(choice.action)].picture(cartridge)
      }
    } else {
      expect frame.menu is none
    }

    if played is some(pad) {
      output = bare.run_frame(cartridge, pad)
      recording.push(pad)
      expect frame.note == output.note and frame.fault == output.fault
    } else {
      expect frame.note is none and frame.fault is none
    }

    expect frame.order == model.order
    expect frame.picture == bare.picture(cartridge)
    expect adapter.machine == bare and adapter.recording == recording
  }

  expect console.replay(cartridge, recording) == bare
  model.events
}

type Few = Int where 1 <= it <= 4
type FewOrNone = Int where 0 <= it <= 3

test "each tick follows the rules in simple games" (
  seed: u64,
  hold: Few,
  release: FewOrNone,
  spare: FewOrNone,
  dwell: Few,
) {
  settings = Settings { hold, release, lookahead: hold + release + spare, dwell, debounce: 2 }
  _ = compare_with_rules(random_cartridge(seed), settings, 80, seed)
}

test "each tick follows the rules with loops, calls and lingering buttons" (seed: u64) {
  set_time_limit(120s)
  _ = compare_with_rules(drawn_game(seed), drawn_settings(seed), 50, seed)
}

test "each tick follows the rules in games that fault" (seed: u64, is_looping: Bool) {
  set_time_limit(120s)
  cartridge = if is_looping { looping_cartridge(seed) } else { wild_cartridge(seed) }
  _ = compare_with_rules(cartridge, drawn_settings(seed), 12, seed)
}

test "the drawn games have menus, and frames without" {
  set_time_limit(120s)
  picks = List.filled_by(16, number => {
    seed = u64(number)
    compare_with_rules(drawn_game(seed), drawn_settings(seed), 50, seed).size
  })

  expect picks.count(count => count == 0) >= 3 and picks.count(count => count >= 2) >= 3
}

test "with orders, each tick follows the rules" (seed: u64, rarity: Few) {
  set_time_limit(120s)
  _ = compare_with_rules(shifting_game(seed), settings_with_orders(seed), 200, seed, 6 * rarity)
}

test "with orders, each tick follows the rules with loops and lingering buttons" (seed: u64) {
  set_time_limit(120s)
  settings = Settings { ..drawn_settings(seed), dwell: 1, orders: true, pace: Int(seed % 3) }
  _ = compare_with_rules(drawn_game(seed), settings, 50, seed, 8)
}

test "the shifting games have all that can happen to an order" {
  set_time_limit(120s)
  events = List.filled_by(30, number => u64(number)).flat_map(seed => {
    compare_with_rules(shifting_game(seed), settings_with_orders(seed), 200, seed, 12)
  })

  for event in Event.all { expect events.count(other => other == event) >= 3 }
}

test "with patience, each tick follows the rules" (seed: u64, rarity: Few) {
  set_time_limit(120s)
  _ = compare_with_rules(shifting_game(seed), settings_with_patience(seed), 200, seed, 6 * rarity)
}
