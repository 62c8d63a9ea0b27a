import random
import ./assembler
import ./helpers { drawn_game, looping_cartridge, plain_outcomes, random_cartridge, wild_cartridge }
import ./minecart

fn Adapter.next_menu(edit self) -> Menu {
  for _ in 0..10_000 {
    if @tick(false).menu is some(menu) { return menu }
  }

  panic("no menu opened")
}

fn Adapter.pick(edit self, action: Action) {
  for _ in 0..@settings.debounce { _ = @next_menu() }
  for _ in 0..Action.all.size * @settings.dwell {
    if @next_menu().choice().action == action {
      expect @tick(true).menu is none
      return
    }
  }

  panic("{action} wasn't offered")
}

const quick = Settings { dwell: 2, debounce: 1 }

test "the sample game runs to its first fork, and offers the three ways" {
  var adapter = Adapter.new(minecart.cartridge())
  menu = adapter.next_menu()
  expect menu.choices.map(choice => choice.action) == [:wait, :up, :down]
  expect menu.choices[0].merged == [:left, :right, :a, :b, :select, :start]
  expect adapter.recording == List.filled(41, u8(0))

  // Three cells up from the fork, there's the red of the cart.
  expect adapter.preview(menu.choices[1]).at(28, 9) == 8
}

test "with a short lookahead, the whistle is a choice too" {
  var adapter = Adapter.new(minecart.cartridge(), Settings { lookahead: 5 })
  expect adapter.next_menu().choices.map(choice => choice.action) == [:wait, :a]
}

test "the sample game is won in 24 presses, and its recording wins on the bare console" {
  var adapter = Adapter.new(minecart.cartridge(), quick)
  routes = [
    "up wait wait wait",
    "up left wait wait wait right wait wait",
    "up wait left up wait up wait up wait wait right wait",
  ]

  for word in routes.join(" ").words() {
    adapter.pick(Action.from_name(word) else panic("{word} isn't an action"))
  }

  // All that's left is whether to play again.
  expect adapter.next_menu().choices.map(choice => choice.action) == [:wait, :a]
  var bare = Machine {}
  for pad in adapter.recording { _ = bare.run_frame(adapter.cartridge, pad) }
  expect bare == adapter.machine and bare.memory[177] == 3
  expect adapter.recording.size == 1287

  adapter.pick(:a)
  _ = adapter.next_menu()
  expect adapter.machine.memory[177] == 0
}

// Adds up the pads, so every button matters in every frame.
const restless = "pad r0\nload r1 0\nadd r1 r0\nstore r1 0\ntone 60"

test "a menu waits in silence for as long as it takes" {
  var adapter = Adapter.new(assembler.assemble(restless), quick)
  for _ in 0..5000 {
    frame = adapter.tick(false)
    expect frame.menu is not none and frame.note is none
  }

  expect adapter.machine == Machine {} and adapter.recording.is_empty()
}

test "a switch that's held or bounces picks once" {
  is_bouncing = each(false, true)
  var adapter = Adapter.new(assembler.assemble(restless))
  _ = adapter.next_menu()
  for frame in 0..600 { _ = adapter.tick(not is_bouncing or frame % 45 == 0) }
  expect adapter.recording == [0]
}

test "a press from before a menu opened picks nothing" {
  var adapter = Adapter.new(minecart.cartridge())
  for frame in 0..200 { _ = adapter.tick(frame >= 41) }
  expect adapter.recording.size == 41
}

test "a game that waits for a fresh press gets the same button twice running" {
  counting = "pad r0\nload r1 0\nstore r0 0\njne r1 0 end\nload r1 1\nadd r1 r0\nstore r1 1\nend:"
  var adapter = Adapter.new(assembler.assemble(counting), quick)
  adapter.pick(:down)
  adapter.pick(:down)
  expect adapter.recording == [2, 0, 2] and adapter.machine.memory[1] == 4
}

test "a fault is reported from the real game, and not from a trial" {
  source = "pad r0\nstore r0 r0\nagain:\njeq r0 1 again"
  var adapter = Adapter.new(assembler.assemble(source), quick)
  for _ in 0..3 { expect adapter.tick(false).fault is none }
  expect adapter.tick(true).fault == :out_of_time
}

// In each sweep of 64 frames, A scores 9 in one frame, and 1 in the frames on either side.
const sweep = """
  load r1 200
  add r1 1
  mask r1 63
  store r1 200
  pad r0
  jne r0 16 end
  jlt r1 30 end
  jge r1 33 end
  set r2 1
  jne r1 31 put
  set r2 9
  put:
  store r2 201
  end:
  """

// Start always does something, and A only works in the fourth frame.
const window = """
  load r1 200
  add r1 1
  store r1 200
  pad r0
  jne r0 128 no_start
  store r1 202
  no_start:
  jne r0 16 end
  jne r1 4 end
  store r0 201
  end:
  """

// The next menu's actions, and how many frames have been played when it opens.
fn Adapter.next_offer(edit self) -> (Int, List<Action>) {
  actions = @next_menu().choices.map(choice => choice.action)
  (@recording.size, actions)
}

test "a player who waits is asked at each chance, whatever `hold` and `release` are" {
  (settings, frames) = each(
    (Settings {}, [29, 30, 31, 93].list()),
    (Settings { hold: 3, release: 2 }, [27, 28, 29, 30, 31, 91].list()),
  )

  var adapter = Adapter.new(assembler.assemble(sweep), settings)
  for frame in frames {
    expect adapter.next_offer() == (frame, [:wait, :a])
    adapter.pick(:wait)
  }
}

test "the best score can be had by waiting for it" {
  var adapter = Adapter.new(assembler.assemble(sweep))
  adapter.pick(:wait)
  adapter.pick(:a)
  _ = adapter.next_menu()
  expect adapter.machine.memory[201] == 9
  expect adapter.recording == List.filled(30, u8(0)) + [16] + List.filled(62, u8(0))
}

test "a picked button runs to its end, past a chance in its release" {
  var adapter = Adapter.new(assembler.assemble(sweep))
  adapter.pick(:a)
  expect adapter.next_offer() == (94, [:wait, :a])
  expect adapter.machine.memory[201] == 1 and adapter.recording[29] == 16
}

test "a window of one frame can be waited for, where another button always matters" {
  var adapter = Adapter.new(assembler.assemble(window))
  for frame in 0..3 {
    expect adapter.next_offer() == (frame, [:wait, :start])
    adapter.pick(:wait)
  }

  expect adapter.next_offer() == (3, [:wait, :a, :start])
  adapter.pick(:a)
  _ = adapter.next_menu()
  expect adapter.machine.memory[201] == 16 and adapter.recording == [0, 0, 0, 16, 0]
}

test "a menu that opens straight after a wait starts afresh, and needs a new press" {
  var adapter = Adapter.new(assembler.assemble(window))
  for _ in 0..50 { _ = adapter.next_menu() }
  expect adapter.tick(true).menu is none
  for age in 0..1000 { expect adapter.tick(true).menu?.highlighted == age / 120 % 2 }

  expect adapter.recording == [0]
}

// The model runs a bare console beside the adapter, and works out each frame from whole trials.
// Returns how many menus were answered.
fn compare_with_rules(cartridge: Cartridge, settings: Settings, ticks: Int, seed: u64) -> Int {
  Settings { hold, release, lookahead, dwell, debounce } = settings
  var adapter = Adapter.new(cartridge, settings), picks = 0
  var bare = Machine {}, recording = List<Pad>(), rng = random.new(seed)
  var queued = List<Pad>(), shown: Pad? = none, paused_for = 0, last_down = -9

  for now in 0..ticks {
    is_down = rng.below(4) == 0
    if is_down and now - last_down > debounce and shown is some(pad) {
      picks += 1
      queued = if pad == 0 { [0] } else { List.filled(hold, pad) + List.filled(release, u8(0)) }
    }

    if is_down { last_down = now }
    outcomes = plain_outcomes(cartridge, bare, hold, lookahead)
    firsts = [0, 1, 2, 3, 4, 5, 6, 7, 8].filter(at => not outcomes[..at].has(outcomes[at]))
    frame = adapter.tick(is_down)

    if queued.is_empty() and firsts.size > 1 {
      menu = frame.menu else panic("a real choice was skipped")
      expect menu.choices.map(choice => Int(choice.action)) == firsts
      expect menu.highlighted == paused_for / dwell % firsts.size
      expect frame.note is none and frame.fault is none
      for choice in menu.choices {
        alike = Action.all.filter(action => outcomes[Int(action)] == choice.outcome)
        expect [choice.action].list() + choice.merged == alike
        expect adapter.preview(choice) == outcomes[Int(choice.action)].picture(cartridge)
      }

      shown = u8((1 << firsts[menu.highlighted]) >> 1)
      paused_for += 1
    } else {
      pad = if queued.is_empty() { u8(0) } else { queued.remove(0) }
      output = bare.run_frame(cartridge, pad)
      recording.push(pad)
      expect frame.menu is none and frame.note == output.note and frame.fault == output.fault
      (shown, paused_for) = (none, 0)
    }

    expect frame.picture == bare.picture(cartridge)
    expect adapter.machine == bare and adapter.recording == recording
  }

  expect console.replay(cartridge, recording) == bare
  picks
}

type Few = Int where 1 <= it <= 4

test "each frame is what the rules say" (seed: u64, hold: Few, rest: Few, more: Few, dwell: Few) {
  release = rest - 1
  settings = Settings { hold, release, lookahead: hold + release + more - 1, dwell, debounce: 2 }
  _ = compare_with_rules(random_cartridge(seed), settings, 80, seed)
}

fn drawn_settings(seed: u64) -> Settings {
  var rng = random.new(seed)
  lookahead = [30, 24, 1 + rng.below(30)][rng.below(3)]
  hold = 1 + rng.below([1, min(3, lookahead), lookahead][rng.below(3)])
  release = rng.below(min(3, lookahead - hold + 1))
  Settings { hold, release, lookahead, dwell: 1 + rng.below(3), debounce: 1 }
}

test "so it is with loops, calls and lingering buttons, at any lookahead" (seed: u64) {
  set_time_limit(120s)
  _ = compare_with_rules(drawn_game(seed), drawn_settings(seed), 50, seed)
}

test "so it is in programs that fault and run out of time" (seed: u64, is_looping: Bool) {
  set_time_limit(120s)
  cartridge = if is_looping { looping_cartridge(seed) } else { wild_cartridge(seed) }
  _ = compare_with_rules(cartridge, drawn_settings(seed), 12, seed)
}

test "the drawn games have menus, and frames without" {
  set_time_limit(120s)
  picks = List.filled_by(16, number => {
    seed = u64(number)
    compare_with_rules(drawn_game(seed), drawn_settings(seed), 50, seed)
  })

  expect picks.count(count => count == 0) >= 3 and picks.count(count => count >= 2) >= 3
}
