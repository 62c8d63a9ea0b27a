// The rules that `Adapter.tick` claims to follow, under README.md's headings. None of this is
// compiled. What holds between ticks is claimed on Adapter itself.

part of oneswitch

// What a call of `tick` starts with. A rule also takes the adapter after it, or the frame that it
// returns.
spec data Tick { before: Adapter, is_switch_down: Bool }

// ---- The game

// A paused game doesn't change, whatever was tried, and makes no sound.
spec fn Tick.is_still_if_paused(self, after: Adapter, frame: Frame) -> Bool {
  if not after.is_paused() { return true }
  (after.machine == @before.machine and after.recording == @before.recording)
    and (frame.note is none and frame.fault is none)
}

// Otherwise one frame is recorded, and all that's heard is what the bare console gives out for it.
spec fn Tick.plays_one_frame_unless_paused(self, after: Adapter, frame: Frame) -> Bool {
  if after.is_paused() { return true }
  after.recording.last() is some(pad)
    and after.recording == @before.recording + [pad]
    and @before.machine.after_frame(after.cartridge, pad)
      == (after.machine, Output { note: frame.note, fault: frame.fault })
}

// ---- The menus

// Outside an action that was picked, the game goes on where there's nothing to choose.
spec fn Tick.goes_on_without_a_choice(self, after: Adapter) -> Bool {
  if @before.phase is not :watching or @before.has_choice() { return true }
  after.phase is :watching and after.recording.last() == 0
}

// Otherwise a menu comes up, which is either shown or answered by the order.
spec fn Tick.offers_each_choice(self, after: Adapter) -> Bool {
  if @comes_up() { @before.is_offered_here(after.offer) } else { after.offer == @before.offer }
}

// The menu that's shown is the one that the next tick answers.
spec fn Tick.shows_the_open_menu(self, after: Adapter, frame: Frame) -> Bool {
  frame.menu == (if after.phase is :asking(menu) { some(menu) } else { none })
    and after.shown == if frame.menu is some(menu) { menu.choices } else { @before.shown }
}

// A menu starts from its first entry, also where the player has just stopped an order.
spec fn Tick.opens_at_the_first_entry(self, after: Adapter, frame: Frame) -> Bool {
  is_opening = (@comes_up() and @ticks_to_answer(after) is none)
    or @picked() == :stop
    or (@before.phase is :pausing(_) and @is_press())
  not is_opening or (frame.menu is some(menu) and menu.is_aged(0, @before.settings.dwell))
}

// Until there's a press or it runs out, a menu has the same choices. It loses no time by standing
// still, and then it highlights each entry in turn.
spec fn Tick.highlights_in_turn(self, frame: Frame) -> Bool {
  :asking(menu) = @before.phase else return true
  if @is_press() or menu.is_out_of_time() { return true }
  dwell = @before.settings.dwell
  frame.menu is some(next)
    and next.choices == menu.choices
    and if menu.is_standing_still() {
      next.has_stood_still_since(menu)
    } else {
      every age: Size {
        if menu.is_aged(age, dwell) { next.is_aged(age + 1, dwell) }
      }
    }
}

// ---- Running out

spec fn Tick.has_a_count_just_under_an_order_to_wait(self, frame: Frame) -> Bool {
  menu = frame.menu else return true
  (menu.ticks_left() is none) == (frame.order != :wait)
}

// A menu stands still just while it's one that will run out, and the switch hasn't rested.
spec fn Tick.stands_still_until_rested(self, frame: Frame) -> Bool {
  menu = frame.menu else return true
  menu.is_standing_still() == (menu.will_run_out() and not @has_rested())
}

// A menu that will run out starts its own count, in the tick in which it opens.
spec fn Tick.starts_a_full_count(self, frame: Frame) -> Bool {
  menu = frame.menu else return true
  if not @comes_up() or not menu.will_run_out() { return true }
  menu.running_ticks() == @before.settings.ticks_shown(menu)
}

// Left alone, the count goes down by one in each tick, and the tick after 0 plays the wait.
spec fn Tick.counts_down_truly(self, after: Adapter, frame: Frame) -> Bool {
  :asking(menu) = @before.phase else return true
  ticks = menu.ticks_left() else return true
  if @is_switch_down { return true }
  if ticks > 0 {
    frame.menu is some(next) and next.ticks_left() == ticks - 1
  } else {
    frame.menu is none and after.recording == @before.recording + [0]
  }
}

// ---- The switch

// An action starts in the same way whether the player picks it, the order answers with it or a menu
// runs out. Nothing else starts one.
spec fn Tick.starts_just_what_is_chosen(self, after: Adapter) -> Bool {
  if @picked() is some(:play(action) | :keep(action)) {
    after.has_started(action, @before)
  } else if @is_obeyed(after) {
    @order_left() is some(order) and after.has_started(order.action, @before)
  } else {
    after.pick == @before.pick
  }
}

spec fn Tick.goes_on_with_a_move(self, after: Adapter) -> Bool {
  :acting(acting) = @before.phase else return true
  after.has_played(acting.action, acting.played)
}

// ---- Orders

// Before it answers, an order pauses until the switch has rested, and then for `pace` ticks.
spec fn Tick.pauses_before_an_answer(self, after: Adapter) -> Bool {
  ticks = @ticks_to_answer(after) else return true
  if @is_obeyed(after) { return true }
  after.phase is :pausing(pause)
    and pause.ticks_left == if @has_rested() { ticks - 1 } else { ticks }
}

// Only "keep" gives an order. It stands until it's stopped or replaced, or if it's for a button,
// until a menu is shown.
spec fn Tick.gives_and_ends_orders(self, after: Adapter, frame: Frame) -> Bool {
  now = @before.recording.size
  if @picked() is some(:keep(action)) {
    after.order is some(order) and order.action == action and order.played_at == now
  } else if @order_left() is some(was) and (was.action is :wait or frame.menu is none) {
    after.order is some(order)
      and order.action == was.action
      and order.played_at == if @is_obeyed(after) { now } else { was.played_at }
  } else {
    after.order is none
  }
}

// With orders off, there's no order, and no pause without a menu.
spec fn Tick.has_no_order_if_off(self, after: Adapter, frame: Frame) -> Bool {
  @before.settings.orders or (frame.order is none and after.is_paused() == (frame.menu is not none))
}

// ---- Harm that never comes to the player
//
// These are worded from the player's side, and not from the rules above, so that a mistake in one
// of those would show here.

// A frame is only played if the player has just answered a menu, if it's part of a button's move
// that was picked, or if there's nothing to choose. The exception is an order that they haven't
// stopped, at a menu with nothing that they weren't shown.
spec fn Tick.skips_no_choice(self, after: Adapter) -> Bool {
  if after.is_paused() { return true }
  (@before.phase is :asking(_) and @is_switch_down)
    or (@before.pick is some(pick)
      and pick.choice.action is not :wait
      and @before.recording.size < pick.frame + @before.settings.hold + @before.settings.release)
    or not @before.has_choice()
    or (@before.order is some(order)
      and not @is_press()
      and after.recording.last() == order.action.pad
      and orders.has_nothing_new(after.offer, @before.shown, order.action))
}

// Without an order to wait, only a press closes a menu.
spec fn Tick.never_hurries_unless_told(self, frame: Frame) -> Bool {
  if @before.phase is not :asking(_) or @before.order?.action == :wait { return true }
  @is_switch_down or frame.menu is not none
}

// Whatever the settings are, a menu that will run out offers "stop", and only a "keep" entry can
// miss its full `dwell`.
spec fn Tick.cuts_off_no_choice(self, frame: Frame) -> Bool {
  menu = frame.menu else return true
  ticks = menu.running_ticks() else return true
  if not @comes_up() { return true }
  menu.entries()[menu.choices.size] == :stop and every at, entry in menu.entries() {
    entry is :keep(_) or (at + 1) * @before.settings.dwell <= ticks
  }
}

// Nothing gets past a player whose press wouldn't count. No action starts, the game stands still
// wherever there's a choice, and a menu that will run out still has all its highlights to come.
spec fn Tick.lets_nothing_past_a_resting_hand(self, after: Adapter, frame: Frame) -> Bool {
  if @has_rested() { return true }
  after.pick == @before.pick
    and (after.is_paused() or @before.phase is :acting(_) or not @before.has_choice())
    and if frame.menu is some(menu) and menu.will_run_out() {
      menu.is_aged(0, @before.settings.dwell)
    }
}

// ---- The terms that the rules use

// The switch has been up for long enough, whatever was showing in that time.
spec fn Tick.has_rested(self) -> Bool {
  scanning.has_rested(@before.positions, @before.settings.debounce)
}

spec fn Tick.is_press(self) -> Bool { @is_switch_down and @has_rested() }

// A press picks the highlighted entry, if there's a menu.
spec fn Tick.picked(self) -> Entry? {
  if @is_press() and @before.phase is :asking(menu) { menu.entry() } else { none }
}

// The order, unless a press stops it: either one that picks "stop", or one with no menu showing.
spec fn Tick.order_left(self) -> Order? {
  if @is_press() and @picked() is none | some(:stop) { none } else { @before.order }
}

// A new menu comes up, whether or not it's shown.
spec fn Tick.comes_up(self) -> Bool { @before.phase is :watching and @before.has_choice() }

// If the order is answering a menu, this is how many ticks later it starts its action, apart from
// any that it waits for the switch to rest.
spec fn Tick.ticks_to_answer(self, after: Adapter) -> Int? {
  order = try @order_left()
  match @before.phase {
    :watching
      if @comes_up() and order.answers(after.offer, @before.offer, @before.recording.size) =>
        @before.settings.pace
    :pausing(pause) => pause.ticks_left
    :asking(menu) if not @is_press() and menu.is_out_of_time() => 0
    else => none
  }
}

// The order starts its action in this tick.
spec fn Tick.is_obeyed(self, after: Adapter) -> Bool {
  @has_rested() and @ticks_to_answer(after) == 0
}

spec fn Adapter.has_choice(self) -> Bool {
  not trials.is_all_the_same(@cartridge, @machine, @settings.hold, @settings.lookahead)
}

// The last frame was the first of an action, which is one of the last menu's choices.
spec fn Adapter.has_started(self, action: Action, before: Adapter) -> Bool {
  @has_played(action, 0)
    and @pick is some(pick)
    and (pick.choice.action == action and @offer.has(pick.choice))
    and (pick.start == before.machine and pick.frame == before.recording.size)
}

// The last frame was this one of an action. Any button is down for the first `hold` of its frames,
// and after the last of them the adapter looks ahead again.
spec fn Adapter.has_played(self, action: Action, frame: Int) -> Bool {
  @recording.last() == (if frame < @settings.hold { action.pad } else { 0 })
    and if frame + 1 < @settings.frames_of(action) {
      @phase is :acting(acting) and acting.action == action and acting.played == frame + 1
    } else {
      @phase is :watching
    }
}
