// Lets someone play the console with one switch.
//
// Before each frame, the adapter tries every action on copies of the machine. If they all lead to
// the same state, the game goes on. Otherwise it pauses, and offers the choices in turn until the
// switch is pressed. A standing order, if the player has given one, answers some menus for them.

pub module

part rules, proofs/ticking

must not panic
must terminate
must be proved

import ./canvas { Canvas }
import ./console { Cartridge, Fault, Machine, Output, Pad }
import ./forecast { Forecast }
import ./orders { Order }
import ./scanning { Countdown, MenuLength, Switch }
import ./screen { Picture }
import ./trials

pub type Frames = scanning.Frames
pub type TrialFrames = trials.TrialFrames
pub type Action = trials.Action
pub type Choice = trials.Choice
pub type Menu = scanning.Menu
pub type Entry = scanning.Entry
pub type TicksLeft = scanning.TicksLeft
pub type Pace = Int where it >= 0

// `hold`, `release` and `lookahead` count the game's frames. The other numbers count ticks, of
// which there are 60 in a second, even while the game is paused.
pub data Settings {
  // A picked button is held for `hold` frames, and then let go for `release`, so that a game sees
  // two picks as two presses. No menu opens in that time. A wait is always one frame.
  hold: TrialFrames = 1,
  release: Size = 1,
  // How far each action is tried, from its start. It's at most 30.
  lookahead: TrialFrames = 24,
  // How long each entry of a menu is highlighted.
  dwell: Frames = 120,
  // How long the switch has to be up before another press counts. An order waits for that too.
  debounce: Frames = 45,
  // Whether menus offer to keep an action going, as a standing order.
  orders: Bool = false,
  // How long the game pauses before an order answers a menu, so that the player can stop it.
  pace: Pace = 6,
  // How long a menu lasts under an order to wait, in place of one round of its entries. It still
  // lasts until each of its choices, and "stop", has had its `dwell`.
  patience: Frames? = none,
} where hold + release <= lookahead

// How long an action lasts once it's picked. A wait only passes up one moment.
spec fn Settings.frames_of(self, action: Action) -> Int {
  if action is :wait { 1 } else { @hold + @release }
}

// How many ticks show a menu that's left to run out, once the switch has rested. The claims check
// `menu_length` against this, so the two have to stay apart.
spec fn Settings.ticks_shown(self, menu: Menu) -> Int {
  match @patience {
    none => menu.entry_count() * @dwell
    some(patience) => max(patience, (menu.choices.size + 1) * @dwell)
  }
}

// How many ticks a menu lasts under an order to wait, once the switch has rested.
fn Settings.menu_length(self, choices: [Choice]) -> MenuLength {
  proved require not choices.is_empty()

  every_choice = i128(choices.size) * @dwell
  patience: i128 = @patience else return 2 * every_choice

  // "Stop" comes straight after the choices, so only "keep" entries can be cut off.
  max(patience, every_choice + @dwell)
}

// What to show and sound for one tick. While there's a menu, the game is paused and silent.
pub data Frame {
  picture: Picture,
  note: u8? = none,
  fault: Fault? = none,
  menu: Menu? = none,
  // The action of the order that stands after this tick.
  order: Action? = none,
}

type Phase = watching | asking(Menu) | pausing(Pause) | acting(Acting)

// A menu that the order is about to answer, and how many more ticks will go by before it does.
// Only those in which the switch has rested count.
data Pause { choices: List<Choice>, ticks_left: Pace }

// A button that the player or their order picked, and how many of its frames have been played.
data Acting { action: Action, played: Size }

// A choice, and the machine and the length of the recording when it was picked.
data Pick { choice: Choice, start: Machine, frame: Size }

pub type Adapter {
  pub readonly cartridge: Cartridge,
  pub readonly settings: Settings,
  // The real game.
  pub readonly machine: Machine = Machine {},
  // A pad for each frame that the real game has run, as `console.replay` takes them.
  pub readonly recording: List<Pad> = [],
  phase: Phase = :watching,
  order: Order? = none,
  switch: Switch = Switch.new(),
  forecast: Forecast,
  // The real game's picture, and that of the last choice to be highlighted.
  canvas: Canvas,
  preview_canvas: Canvas,
  // Where the switch was in each tick, and the last choice that was picked.
  positions: ProofOnly<List<Bool>> = proof_only([]),
  pick: ProofOnly<Pick?> = proof_only(none),
  // The choices of the last menu to come up, and of the last to be shown.
  offer: ProofOnly<List<Choice>> = proof_only([]),
  shown: ProofOnly<List<Choice>> = proof_only([]),
}
  // The recording replays exactly on the bare console.
  claim @machine == console.replayed(@cartridge, @recording)

  // A menu has each thing that the player could make happen from here, once, whoever answers it.
  claim if @is_paused() { @is_offered_here(@offer) }

  // With orders on, each choice has two entries. Only an order to wait stands while a menu is open,
  // and only then does it run out.
  claim if @phase is :asking(menu) {
    (menu.choices == @offer and @shown == @offer)
      and menu.entry_count() == (if @settings.orders { 2 * @offer.size } else { @offer.size })
      and menu.will_run_out() == (@order is not none)
      and (@order is none or @order?.action == :wait)
  }

  // The game only pauses without a menu for an order, whose action is one of the choices.
  claim if @phase is :pausing(pause) {
    pause.choices == @offer and @order is some(order) and orders.is_listed(order.action, @offer)
  }

  // Only a menu that will run out waits for the switch, and it does so before its first highlight.
  claim if @phase is :asking(menu) {
    menu.is_in_step_with(@switch)
      and (not menu.is_standing_still() or menu.is_aged(0, @settings.dwell))
  }

  claim if @order is some(order) { @settings.orders and order.remembers(@offer) }
  claim @has_hidden_nothing()

  // What has been worked out ahead is true of the real game.
  claim @forecast.is_true_of(@cartridge, @machine, @settings.hold, @settings.lookahead)
  claim @phase is :watching or @forecast.is_empty()
  claim @forecast.frames_waited() <= @recording.size

  claim @canvas.is_drawn_with(@cartridge.tiles) and @canvas.picture == @machine.picture(@cartridge)
  claim @preview_canvas.is_drawn_with(@cartridge.tiles)

  // The real game reaches the outcome that the menu showed, unless another choice is picked first.
  claim if @pick is some(pick) and @recording.size == pick.frame + @settings.lookahead {
    @machine == pick.choice.outcome
  }

  // That's because it does just what the choice's trial did.
  claim @is_following_trial()
  claim if @pick is some(pick) {
    played = @recording.size - pick.frame
    if @phase is :acting(acting) {
      acting.action == pick.choice.action and acting.played == played
    } else {
      played >= @settings.frames_of(pick.choice.action)
    }
  }

  claim @switch.follows(@positions, @settings.debounce)

  // Only a picked button keeps the player from being asked, and for no longer than the settings
  // say.
  claim if @phase is :acting(acting) {
    @pick is not none
      and acting.action is not :wait
      and acting.played < @settings.hold + @settings.release
  }

spec fn Adapter.is_paused(self) -> Bool { @phase is :asking(_) | :pausing(_) }

// However many menus an order has answered, the last had nothing that the player wasn't shown.
spec fn Adapter.has_hidden_nothing(self) -> Bool {
  order = @order else return true
  orders.has_nothing_new(@offer, @shown, order.action)
}

spec fn Adapter.is_following_trial(self) -> Bool {
  pick = @pick else return true
  (hold, pad, played) = (@settings.hold, pick.choice.action.pad, @recording.size - pick.frame)
  @machine == trials.outcome(@cartridge, pick.start, pad, hold, played)
    and pick.choice.outcome
      == trials.outcome(@cartridge, pick.start, pad, hold, @settings.lookahead)
}

spec fn Adapter.is_offered_here(self, choices: [Choice]) -> Bool {
  trials.is_fair_offer(choices, @cartridge, @machine, @settings.hold, @settings.lookahead)
    and trials.is_the_offer(choices, @cartridge, @machine, @settings.hold, @settings.lookahead)
    and choices[0].action is :wait
}

pub fn Adapter.new(take cartridge: Cartridge, settings: Settings = Settings {}) -> Adapter {
  claim result.cartridge == cartridge and result.settings == settings
  claim result.machine == Machine {} and result.recording.is_empty() and result.phase is :watching
  claim result.positions.is_empty() and result.pick is none and result.order is none
  claim never panics
  claim terminates

  forecast = Forecast.new(cartridge)
  canvas = Canvas.new(Machine {}.memory, cartridge.tiles)
  Adapter { cartridge, settings, forecast, canvas, preview_canvas: canvas }
}

// Call this once for each frame of the display, with whether the switch is down. A press picks the
// entry that the previous tick highlighted. If that tick had no menu, it only ends any order.
pub fn Adapter.tick(edit self, is_switch_down: Bool) -> Frame {
  // rules.stet spells out each of these rules.
  spec tick = Tick { before: old self, is_switch_down }

  // The game
  claim tick.is_still_if_paused(self, result)
  claim tick.plays_one_frame_unless_paused(self, result)
  claim result.picture == @machine.picture(@cartridge)
  claim @cartridge == old @cartridge and @settings == old @settings

  // The menus
  claim tick.goes_on_without_a_choice(self)
  claim tick.offers_each_choice(self)
  claim tick.shows_the_open_menu(self, result)
  claim tick.opens_at_the_first_entry(self, result)
  claim tick.highlights_in_turn(result)

  // Running out
  claim tick.has_a_count_just_under_an_order_to_wait(result)
  claim tick.stands_still_until_rested(result)
  claim tick.starts_a_full_count(result)
  claim tick.counts_down_truly(self, result)

  // The switch
  claim @positions == old @positions + [is_switch_down]
  claim tick.starts_just_what_is_chosen(self)
  claim tick.goes_on_with_a_move(self)

  // Orders
  claim tick.pauses_before_an_answer(self)
  claim tick.gives_and_ends_orders(self, result)
  claim result.order == @order?.action
  claim tick.has_no_order_if_off(self, result)

  // Harm that never comes to the player
  claim tick.skips_no_choice(self)
  claim tick.never_hurries_unless_told(result)
  claim tick.cuts_off_no_choice(result)
  claim tick.lets_nothing_past_a_resting_hand(self, result)

  // The work is limited, whatever the game does: nine trials of 30 frames and the real one,
  // after about a fifth as many instructions in the lanes.
  claim Machine.run_frame.calls.size <= 271
  claim @forecast.lane_work() <= (old @forecast).lane_work() + 115_000
  claim never panics
  claim terminates

  prove @switch.is_rested() == tick.has_rested()
  is_press = is_switch_down and @switch.is_rested()
  if is_press and @phase is :watching | :acting(_) { @order = none }
  output = match @phase {
    :watching => @look_ahead()
    :asking(menu) if is_press => match menu.entry() {
      :play(action) => @act(action, 0)
      :keep(action) => {
        // The order is made first, since `act` closes the menu and adds to the recording. It's
        // stored afterward, since Adapter's claims hold at that call, and they don't let a new
        // order stand while this menu is open.
        order = Order.new(action, menu.choices, @recording.size)
        first_output = @act(action, 0)
        @order = order
        first_output
      }
      :stop => @stop(menu.choices)
    }
    :asking(menu) if menu.will_run_out() and not @switch.is_rested() => Output {}
    :asking(menu) if menu.is_out_of_time() => @obey()
    :asking(_) => @advance_menu()
    :pausing(pause) if is_press => @stop(pause.choices)
    :pausing(_) => @advance_pause()
    :acting(acting) => @act(acting.action, acting.played)
  }

  @follow_switch(is_switch_down)

  // These repeat two claims on Adapter. The first only steadies a proof that harmless edits have
  // lost. The prover needs the second in hand to show that the game reaches the picked outcome.
  prove @switch.follows(@positions, @settings.debounce)
  prove @is_following_trial()

  Frame {
    picture: @canvas.picture,
    note: output.note,
    fault: output.fault,
    menu: if @phase is :asking(menu) { menu } else { none },
    order: @order?.action,
  }
}

// The picture at the end of a choice's trial.
pub fn Adapter.preview(self, choice: Choice) -> Picture {
  claim result == choice.outcome.picture(@cartridge)
  claim never panics
  claim terminates

  @preview_canvas.picture_of(choice.outcome.memory, @cartridge.tiles)
}

// This ends a tick, so that until then the switch says whether a press would count in that tick.
fn Adapter.follow_switch(edit self, is_down: Bool) {
  // A press never leaves open a menu that will run out, so no running count has to allow for a
  // rest.
  proved require if is_down and @switch.is_rested() and @phase is :asking(_) { @order is none }

  claim @positions == old @positions + [is_down] and @switch.follows(@positions, @settings.debounce)
  claim if old @phase is :asking(before) and before.is_standing_still() {
    @phase is :asking(menu) and menu.has_stood_still_since(before) and menu.is_standing_still()
  } else {
    @phase == old @phase
  }

  @switch.update(is_down, @settings.debounce)
  @positions = proof_only(@positions + [is_down])
  if edit @phase is :asking(menu) { menu.allow_for_rest(@switch) }
}

// Even when nothing matters for the whole lookahead, this only goes on by one frame, since a button
// that does nothing now may do something in the next.
fn Adapter.look_ahead(edit self) -> Output {
  proved require @phase is :watching

  claim @has_ticked(old self, result) and @has_hidden_nothing()
  claim if (old self).has_choice() {
    (old self).is_offered_here(@offer) and @has_met(old self)
  } else {
    (@phase is :watching and @recording.last() == 0 and @pick == old @pick)
      and (@order == old @order and @offer == old @offer and @shown == old @shown)
  }

  // With these, the proof of `tick` needn't look inside this function for its limits on work.
  claim Machine.run_frame.calls.size <= 271
  claim @forecast.lane_work() <= (old @forecast).lane_work() + 115_000

  choices = @forecast.find_choices(@cartridge, @machine, @settings.hold, @settings.lookahead)
  if not choices.is_empty() {
    proof trials.the_offer_is_fair(
      choices, @cartridge, @machine, @settings.hold, @settings.lookahead,
    )
    return @meet(choices)
  }

  output = @forecast.wait(@cartridge, edit @machine)
  @recording.push(Action.wait.pad)
  @canvas.show(@machine.memory, @cartridge.tiles)
  output
}

// Has the order answer a menu, or else opens it. Only an order to wait outlasts that.
fn Adapter.meet(edit self, take choices: List<Choice>) -> Output {
  proved require @phase is :watching and @forecast.is_empty() and @is_offered_here(choices)

  claim @has_ticked(old self, result) and @offer == choices
  claim @has_met(old self) and @has_hidden_nothing()
  claim Machine.run_frame.calls.size <= 1

  is_answered = edit @order is some(order) and order.meet(choices, @recording.size)
  prove is_answered == (old @order is some(was) and was.answers(choices, @offer, @recording.size))
  @offer = proof_only(choices)
  if is_answered {
    @phase = :pausing(Pause { choices, ticks_left: @settings.pace })
    return @advance_pause()
  }

  if @order?.action != :wait { @order = none }
  @shown = proof_only(choices)
  @ask(choices)
}

// Ends the order, and opens the menu that was showing or that it was about to answer.
fn Adapter.stop(edit self, take choices: List<Choice>) -> Output {
  proved require @is_paused() and choices == @offer

  claim @has_ticked(old self, result) and @has_opened_menu() and @order is none

  (@order, @phase, @shown) = (none, :watching, proof_only(choices))
  @ask(choices)
}

fn Adapter.ask(edit self, take choices: List<Choice>) -> Output {
  proved require @phase is :watching and @forecast.is_empty() and @is_offered_here(choices)
  proved require choices == @offer and choices == @shown
  proved require @order is none or @order?.action == :wait

  claim @has_ticked(old self, result) and @has_opened_menu()
  claim if @order is not none { @has_started_count() }

  @preview_canvas.show(choices[0].outcome.memory, @cartridge.tiles)
  kind: scanning.Kind = if @order is not none {
    :timed(Countdown.new(@settings.menu_length(choices), @switch))
  } else if @settings.orders {
    :with_orders
  } else {
    :plain
  }

  @phase = :asking(Menu.new(choices, kind, @settings.dwell))
  Output {}
}

fn Adapter.advance_pause(edit self) -> Output {
  proved require @phase is :pausing(_)

  claim @has_ticked(old self, result)
  claim old @phase is :pausing(before) and @has_obeyed(old self, before.ticks_left)

  if @switch.is_rested() and edit @phase is :pausing(pause) {
    if pause.ticks_left == 0 { return @obey() }
    pause.ticks_left -= 1
  }

  Output {}
}

// Starts the order's action, just as if the player had picked it.
fn Adapter.obey(edit self) -> Output {
  proved require @is_paused() and @order is not none and @switch.is_rested()

  claim @has_ticked(old self, result) and @has_obeyed(old self, 0)

  edit order = @order else never
  order.played_at = @recording.size
  @act(order.action, 0)
}

fn Adapter.advance_menu(edit self) -> Output {
  proved require @phase is :asking(menu)
    and (not menu.will_run_out() or @switch.is_rested())
    and not menu.is_out_of_time()

  if edit @phase is :asking(menu) {
    was_highlighted = menu.highlighted
    menu.advance(@settings.dwell)
    if menu.highlighted != was_highlighted {
      @preview_canvas.show(menu.choice().outcome.memory, @cartridge.tiles)
    }
  }

  Output {}
}

// Plays the frame of an action that comes after `played` others.
fn Adapter.act(edit self, action: Action, played: Size) -> Output {
  proved require match @phase {
    :watching => false
    :asking(_) | :pausing(_) => orders.is_listed(action, @offer) and played == 0
    :acting(acting) => action == acting.action and played == acting.played
  }

  claim @has_ticked(old self, result) and @has_played(action, played)
  claim if (old self).is_paused() { @has_started(action, old self) } else { @pick == old @pick }

  @pick = proof_only(@pick_for(action))

  is_last = action is :wait or played + 1 >= @settings.hold + @settings.release
  @phase = if is_last { :watching } else { :acting(Acting { action, played: played + 1 }) }
  pad = if played < @settings.hold { action.pad } else { 0 }
  output = @machine.run_frame(@cartridge, pad)
  @recording.push(pad)
  @canvas.show(@machine.memory, @cartridge.tiles)
  output
}
