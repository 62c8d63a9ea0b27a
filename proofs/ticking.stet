// What the helpers of `Adapter.tick` claim, so that its proof needn't look inside them.

part of oneswitch

// Since `before`, the game has either stood still in silence or played one frame.
spec fn Adapter.has_ticked(self, before: Adapter, output: Output) -> Bool {
  if @is_paused() {
    (@machine == before.machine and @recording == before.recording and @pick == before.pick)
      and output == Output {}
  } else {
    (@recording.last() is some(pad) and @recording == before.recording + [pad])
      and before.machine.after_frame(@cartridge, pad) == (@machine, output)
  }
}

// Since `before`, the order has gone a tick toward an answer that was `ticks` away, or has stood
// still if the switch hasn't rested.
spec fn Adapter.has_obeyed(self, before: Adapter, ticks: Int) -> Bool {
  was = before.order else return false
  order = @order else return false
  order.action == was.action
    and @shown == before.shown
    and if ticks > 0 or not @switch.is_rested() {
      order.played_at == was.played_at
        and @phase is :pausing(pause)
        and pause.ticks_left == if @switch.is_rested() { ticks - 1 } else { ticks }
    } else {
      order.played_at == before.recording.size and @has_started(was.action, before)
    }
}

// Since `before`, a menu has come up, which the order is answering or else has been opened.
spec fn Adapter.has_met(self, before: Adapter) -> Bool {
  match before.order {
    some(was) if was.answers(@offer, before.offer, before.recording.size) =>
      @has_obeyed(before, @settings.pace)
    some(was) if was.action is :wait => @has_opened_menu()
      and @has_started_count()
      and @order is some(order)
      and order.action is :wait
      and order.played_at == was.played_at
    else => @has_opened_menu() and @order is none
  }
}

// The last pick, once a frame of this action is played. `act` has to store it itself, since the
// claims on Adapter tie it to the recording, and they hold at each call of a helper.
spec fn Adapter.pick_for(self, action: Action) -> Pick? {
  if @phase is not :acting(_)
      and @offer.first_where(each => each.action == action) is some(choice) {
    Pick { choice, start: @machine, frame: @recording.size }
  } else {
    @pick
  }
}

spec fn Adapter.has_started_count(self) -> Bool {
  @phase is :asking(menu)
    and menu.is_standing_still() != @switch.is_rested()
    and menu.running_ticks() == @settings.ticks_shown(menu)
}

spec fn Adapter.has_opened_menu(self) -> Bool {
  @phase is :asking(menu) and menu.is_aged(0, @settings.dwell)
}
