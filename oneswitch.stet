// Lets someone play the console with one switch.
//
// Before each frame, the adapter tries every action on copies of the machine. If they all lead to
// the same state, the game goes on. Otherwise it pauses, and offers the choices in turn until the
// switch is pressed. A standing order, if the player has given one, answers some menus for them.

pub module

must not panic
must terminate
must be proved

import ./canvas { Canvas }
import ./console { Cartridge, Fault, Machine, Output, Pad }
import ./forecast { Forecast }
import ./orders { Order }
import ./scanning { Switch }
import ./screen { Picture }
import ./trials

pub type Frames = scanning.Frames
pub type TrialFrames = trials.TrialFrames
pub type Action = trials.Action
pub type Choice = trials.Choice
pub type Menu = scanning.Menu
pub type Entry = scanning.Entry
pub type Pace = Int where it >= 0

// Each number is a count of frames, of which there are 60 in a second.
pub data Settings {
  // A picked button is held for `hold` frames, and then let go for `release`, so that a game sees
  // two picks as two presses. No menu opens in that time. A wait is always one frame.
  hold: TrialFrames = 1,
  release: Size = 1,
  // How far each action is tried, from its start. It's at most 30.
  lookahead: TrialFrames = 24,
  // How long each choice is highlighted.
  dwell: Frames = 120,
  // How long the switch has to be up before another press counts.
  debounce: Frames = 45,
  // Whether menus offer to keep an action going, as a standing order.
  orders: Bool = false,
  // How long the game pauses before an order answers a menu, so that the player can stop it.
  pace: Pace = 6,
} where hold + release <= lookahead

// How long an action lasts once it's picked. A wait only passes up one moment.
spec fn Settings.frames_of(self, action: Action) -> Int {
  if action is :wait { 1 } else { @hold + @release }
}

// What to show and sound for one frame. While there's a menu, the game is paused and silent.
pub data Frame {
  picture: Picture,
  note: u8? = none,
  fault: Fault? = none,
  menu: Menu? = none,
  // The action of the order that stands after this frame.
  order: Action? = none,
}

type Phase = watching | asking(Menu) | pausing(Pause) | acting(Acting)

// A menu that the order is about to answer, and how many more ticks will go by before it does.
data Pause { choices: List<Choice>, ticks_left: Pace }

// A button that the player or their order picked, and how many of its frames have been played.
data Acting { action: Action, played: Size }

// A choice, and the machine and the length of the recording when it was picked.
data Pick { choice: Choice, start: Machine, frame: Size }

pub type Adapter {
  pub readonly cartridge: Cartridge,
  pub readonly settings: Settings,
  // The real game.
  pub readonly machine: Machine = Machine {},
  // A pad for each frame that the real game has run, as `console.replay` takes them.
  pub readonly recording: List<Pad> = [],
  phase: Phase = :watching,
  order: Order? = none,
  switch: Switch = Switch.new(),
  forecast: Forecast,
  // The real game's picture, and that of the last choice to be highlighted.
  canvas: Canvas,
  preview_canvas: Canvas,
  // Where the switch was in each tick, and the last choice that was picked.
  positions: ProofOnly<List<Bool>> = proof_only([]),
  pick: ProofOnly<Pick?> = proof_only(none),
}
  // The recording replays exactly on the bare console.
  claim @machine == console.replayed(@cartridge, @recording)

  // An open menu has each thing that the player could make happen from here, once.
  claim if @phase is :asking(menu) {
    trials.is_fair_offer(menu.choices, @cartridge, @machine, @settings.hold, @settings.lookahead)
      and trials.is_the_offer(
        menu.choices, @cartridge, @machine, @settings.hold, @settings.lookahead,
      )
  }

  // What has been worked out ahead is true of the real game.
  claim @forecast.is_true_of(@cartridge, @machine, @settings.hold, @settings.lookahead)
  claim @phase is :watching or @forecast.is_empty()
  claim @forecast.frames_waited() <= @recording.size

  claim @canvas.is_drawn_with(@cartridge.tiles) and @canvas.picture == @machine.picture(@cartridge)
  claim @preview_canvas.is_drawn_with(@cartridge.tiles)

  // The real game reaches the outcome that the menu showed, unless another choice is picked first.
  claim if @pick is some(pick) and @recording.size == pick.frame + @settings.lookahead {
    @machine == pick.choice.outcome
  }

  // That's because it does just what the choice's trial did.
  claim if @pick is some(pick) {
    (hold, pad, played) = (@settings.hold, pick.choice.action.pad, @recording.size - pick.frame)
    @machine == trials.outcome(@cartridge, pick.start, pad, hold, played)
      and pick.choice.outcome
        == trials.outcome(@cartridge, pick.start, pad, hold, @settings.lookahead)
      and if @phase is :acting(acting) {
        acting.action == pick.choice.action and acting.played == played
      } else {
        played >= @settings.frames_of(pick.choice.action)
      }
  }

  claim @switch.follows(@positions, @settings.debounce)

  // Only a picked button keeps the player from being asked, and for no longer than the settings
  // say.
  claim if @phase is :acting(acting) {
    @pick is not none
      and acting.action is not :wait
      and acting.played < @settings.hold + @settings.release
  }

pub fn Adapter.new(take cartridge: Cartridge, settings: Settings = Settings {}) -> Adapter {
  claim result.cartridge == cartridge and result.settings == settings
  claim result.machine == Machine {} and result.recording.is_empty() and result.phase is :watching
  claim result.positions.is_empty() and result.pick is none
  claim never panics
  claim terminates

  forecast = Forecast.new(cartridge)
  canvas = Canvas.new(Machine {}.memory, cartridge.tiles)
  Adapter { cartridge, settings, forecast, canvas, preview_canvas: canvas }
}

// Call this once for each frame of the display, with whether the switch is down. A press picks the
// entry that the previous frame highlighted. If that frame had no menu, it only ends any order.
pub fn Adapter.tick(edit self, is_switch_down: Bool) -> Frame {
  // A paused game doesn't change, whatever was tried, and makes no sound.
  claim if result.menu is not none {
    @machine == old @machine
      and @recording == old @recording
      and result.note is none
      and result.fault is none
  }

  // Otherwise one frame is recorded, and all that's heard is what the bare console gives out for
  // it.
  claim if result.menu is none {
    @recording.last() is some(pad) and @recording == old @recording + [pad]
  }

  claim if result.menu is none {
    @recording.last() is some(pad)
      and (old @machine).after_frame(@cartridge, pad)
        == (@machine, Output { note: result.note, fault: result.fault })
  }

  // Outside an action that the player picked, the game goes on exactly when there's nothing to
  // choose.
  claim if old @phase is :watching {
    (result.menu is none)
      == trials.is_all_the_same(@cartridge, old @machine, @settings.hold, @settings.lookahead)
  }

  claim if old @phase is :watching and result.menu is none {
    @phase is :watching and @recording.last() == 0
  }

  // No real choice is skipped. A frame is only played if the player has just answered a menu, if
  // it's part of a button's move that they picked, or if there's nothing to choose.
  claim if result.menu is none {
    (old @phase is :asking(_) and is_switch_down)
      or (old @pick is some(pick)
        and pick.choice.action is not :wait
        and old @recording.size < pick.frame + @settings.hold + @settings.release)
      or trials.is_all_the_same(@cartridge, old @machine, @settings.hold, @settings.lookahead)
  }

  // A press counts if the switch has been up for long enough, whatever was showing in that time.
  spec is_new_press = is_switch_down and scanning.has_rested(old @positions, old @settings.debounce)
  claim @positions == old @positions + [is_switch_down]

  // The menu that's shown is the one that the next tick answers. Only a press closes it, and that
  // starts the highlighted choice.
  claim result.menu == if @phase is :asking(menu) { some(menu) } else { none }
  claim if old @phase is :asking(menu) and is_new_press {
    @has_played(menu.choices[menu.highlighted].action, 0)
      and @pick == Pick {
        choice: menu.choices[menu.highlighted],
        start: old @machine,
        frame: old @recording.size,
      }
  } else {
    @pick == old @pick
  }

  claim if old @phase is :acting(acting) { @has_played(acting.action, acting.played) }

  // Until then it has the same choices, and highlights each in turn, from the first.
  claim if old @phase is :watching and result.menu is some(menu) {
    menu.is_aged(0, @settings.dwell)
  }

  claim if old @phase is :asking(menu) and not is_new_press {
    result.menu is some(next) and next.choices == menu.choices and every age: Size {
      if menu.is_aged(age, @settings.dwell) { next.is_aged(age + 1, @settings.dwell) }
    }
  }

  claim result.picture == @machine.picture(@cartridge)
  claim @cartridge == old @cartridge and @settings == old @settings

  // Whatever the game does, a tick's work is limited: nine trials of 30 frames and the real one,
  // after about a fifth as many instructions in the lanes.
  claim Machine.run_frame.calls.size <= 271
  claim @forecast.lane_work() <= (old @forecast).lane_work() + 115_000
  claim never panics
  claim terminates

  is_press = @switch.update(is_switch_down, @settings.debounce)
  @positions = proof_only(@positions + [is_switch_down])
  if is_press and @phase is not :asking(_) { @order = none }
  output = match @phase {
    :watching => @look_ahead()
    :asking(menu) if is_press => match menu.entry() {
      :play(action) => @act(action, 0)
      :keep(action) => {
        @order = Order.new(action, menu.choices, @recording.size)
        @act(action, 0)
      }
      :stop => {
        @order = none
        @ask(menu.choices)
      }
    }
    :asking(menu) if menu.is_running_out() => @obey()
    :asking(_) => @keep_asking()
    :pausing(_) => @keep_pausing()
    :acting(acting) => @act(acting.action, acting.played)
  }

  Frame {
    picture: @canvas.picture,
    note: output.note,
    fault: output.fault,
    menu: if @phase is :asking(menu) { menu } else { none },
    order: @order?.action,
  }
}

// The last frame was this one of an action. Any button is down for the first `hold` of its frames,
// and after the last of them the adapter looks ahead again.
spec fn Adapter.has_played(self, action: Action, frame: Int) -> Bool {
  @recording.last() == (if frame < @settings.hold { action.pad } else { 0 })
    and if frame + 1 < @settings.frames_of(action) {
      @phase is :acting(acting) and acting.action == action and acting.played == frame + 1
    } else {
      @phase is :watching
    }
}

// The picture at the end of a choice's trial.
pub fn Adapter.preview(self, choice: Choice) -> Picture {
  claim result == choice.outcome.picture(@cartridge)
  claim never panics
  claim terminates

  @preview_canvas.picture_of(choice.outcome.memory, @cartridge.tiles)
}

// Even when nothing matters for the whole lookahead, this only goes on by one frame, since a button
// that does nothing now may do something in the next.
fn Adapter.look_ahead(edit self) -> Output {
  proved require @phase is :watching

  choices = @forecast.find_choices(@cartridge, @machine, @settings.hold, @settings.lookahead)
  if not choices.is_empty() {
    proof trials.the_offer_is_fair(
      choices, @cartridge, @machine, @settings.hold, @settings.lookahead,
    )
    return @meet(choices)
  }

  output = @forecast.wait(@cartridge, edit @machine)
  @recording.push(Action.wait.pad)
  @canvas.show(@machine.memory, @cartridge.tiles)
  output
}

// Has the order answer a menu, or else opens it. Only an order to wait outlasts that.
fn Adapter.meet(edit self, take choices: List<Choice>) -> Output {
  if edit @order is some(order) and order.meet(choices, @recording.size) {
    @phase = :pausing(Pause { choices, ticks_left: @settings.pace })
    return @keep_pausing()
  }

  if @order?.action != :wait { @order = none }
  @ask(choices)
}

fn Adapter.ask(edit self, take choices: List<Choice>) -> Output {
  @preview_canvas.show(choices[0].outcome.memory, @cartridge.tiles)
  kind: scanning.Kind = if @order is not none {
    :one_round
  } else if @settings.orders {
    :with_orders
  } else {
    :plain
  }

  @phase = :asking(Menu.new(choices, kind, @settings.dwell))
  Output {}
}

// If the order has just been stopped, this opens the menu that it was going to answer.
fn Adapter.keep_pausing(edit self) -> Output {
  if edit @phase is :pausing(pause) {
    if @order is none { return @ask(pause.choices) }
    if pause.ticks_left == 0 { return @obey() }
    pause.ticks_left -= 1
  }

  Output {}
}

// Starts the order's action, just as if the player had picked it.
fn Adapter.obey(edit self) -> Output {
  edit order = @order else never
  order.played_at = @recording.size
  @act(order.action, 0)
}

fn Adapter.keep_asking(edit self) -> Output {
  if edit @phase is :asking(menu) {
    was_highlighted = menu.highlighted
    menu.advance(@settings.dwell)
    if menu.highlighted != was_highlighted {
      @preview_canvas.show(menu.choice().outcome.memory, @cartridge.tiles)
    }
  }

  Output {}
}

fn Adapter.act(edit self, action: Action, played: Size) -> Output {
  proved require match @phase {
    :watching => false
    :asking(menu) => action == menu.choice().action and played == 0
    :pausing(_) => action == @order?.action and played == 0
    :acting(acting) => action == acting.action and played == acting.played
  }

  @pick = proof_only(
    if @phase is :asking(menu) {
      Pick { choice: menu.choice(), start: @machine, frame: @recording.size }
    } else {
      @pick
    }
  )

  is_last = action is :wait or played + 1 >= @settings.hold + @settings.release
  @phase = if is_last { :watching } else { :acting(Acting { action, played: played + 1 }) }
  pad = if played < @settings.hold { action.pad } else { 0 }
  output = @machine.run_frame(@cartridge, pad)
  @recording.push(pad)
  @canvas.show(@machine.memory, @cartridge.tiles)
  output
}
