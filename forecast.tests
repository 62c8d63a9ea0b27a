import random
import ./assembler
import ./bench/caverns
import ./helpers { drawn_game, random_cartridge, wild_cartridge }
import ./minecart

// Plays a game by the forecast, and checks each frame against plain trials and the bare console.
// Returns how many menus there were.
fn compare_with_trials(
  cartridge: Cartridge,
  hold: TrialFrames,
  lookahead: TrialFrames,
  frames: Int,
) -> Int {
  var forecast = Forecast.new(cartridge), machine = Machine {}, rng = random.new(1), menus = 0
  for _ in 0..frames {
    choices = forecast.find_choices(cartridge, machine, hold, lookahead)
    expect choices == trials.find_choices(cartridge, machine, hold, lookahead)

    if choices.is_empty() {
      expected = machine.after_frame(cartridge, 0)
      output = forecast.wait(cartridge, edit machine)
      expect (machine, output) == expected
    } else {
      _ = machine.run_frame(cartridge, choices[rng.below(choices.size)].action.pad)
      menus += 1
    }
  }

  menus
}

type Few = Int where 1 <= it <= 6

test "the forecast agrees with plain trials on any program" (seed: u64, hold: Few, more: Few) {
  _ = compare_with_trials(random_cartridge(seed), hold, hold + more - 1, 30)
  _ = compare_with_trials(wild_cartridge(seed), hold, hold + more - 1, 10)
}

test "the forecast agrees with plain trials with loops, calls and lingering buttons" (seed: u64) {
  set_time_limit(120s)
  _ = compare_with_trials(drawn_game(seed), 1 + Int(seed % 3), 30 - Int(seed % 20), 40)
}

test "the forecast agrees with plain trials on the sample game" {
  (hold, lookahead) = each((1, 24), (1, 5), (8, 30), (20, 30))
  expect compare_with_trials(minecart.cartridge(), hold, lookahead, 300) > 3
}

test "the forecast agrees with plain trials on the busy game" {
  expect compare_with_trials(caverns.cartridge(), 1, 30, 260) >= 2
}

// Each button stays in memory for `frames` frames, in which `effect` runs with it in r0. Every 70th
// frame is a real choice.
fn lingering(frames: Int, effect: Str) -> Cartridge {
  assembler.assemble("""
    load r2 2
    add r2 1
    jlt r2 70 ticked
    set r2 0
    pad r0
    load r1 3
    add r1 r0
    store r1 3
    ticked:
    store r2 2
    pad r0
    set r1 {frames}
    jne r0 0 pressed
    load r0 0
    load r1 1
    pressed:
    jeq r1 0 end
    sub r1 1
    store r1 1
    jne r1 0 keep
    set r0 0
    keep:
    store r0 0
    {effect}
    end:
    """)
}

test "the forecast agrees with plain trials when there are more trials than lanes" {
  expect compare_with_trials(lingering(28, ""), 1, 30, 150) == 2
}

// Parts the lanes by their buttons and by their ages, and joins them again, many times.
fn parting(times: Int) -> Text {
  """
    again:
    jlt r0 8 low_button
    add r4 1
    low_button:
    jlt r1 7 old_trial
    add r4 1
    old_trial:
    jlt r0 64 other_button
    add r4 1
    other_button:
    add r5 1
    jlt r5 {times} again
    """
}

test "the forecast agrees with plain trials when the lanes are too much work" {
  expect compare_with_trials(lingering(14, parting(each(20, 80, 240))), 1, 20, 75) == 1
}

fn after_first_frame(cartridge: Cartridge) -> Forecast {
  var forecast = Forecast.new(cartridge)
  _ = forecast.find_choices(cartridge, Machine {}, 1, 20)
  forecast
}

test "lanes that are too much for a tick go on in the next, and too much for a frame are given up" {
  slowed = after_first_frame(lingering(14, parting(80)))
  expect 0 < slowed.started < 14 and slowed.plain_frames == 0

  given_up = after_first_frame(lingering(14, parting(240)))
  expect given_up.started == 0 and given_up.plain_frames == backoff_frames
}

// Has a fork in every seventh frame, and only four ways to be there.
const circuit = """
  load r0 0
  add r0 1
  jlt r0 7 onward
  set r0 0
  pad r1
  load r2 1
  add r2 r1
  mask r2 3
  store r2 1
  onward:
  store r0 0
  tone r0
  """

test "the forecast agrees with plain trials where the game has been before" {
  expect compare_with_trials(assembler.assemble(circuit), 1, 10, 280) == 40
}

test "the third time that the game comes the same way, it's known, and no lanes are run" {
  cartridge = assembler.assemble(circuit)
  var forecast = Forecast.new(cartridge)
  for time in 1..=3 {
    var machine = Machine {}
    while forecast.find_choices(cartridge, machine, 1, 10).is_empty() {
      expect (forecast.known is not none) == (time == 3)
      if time == 3 { expect forecast.started == 0 }
      _ = forecast.wait(cartridge, edit machine)
    }
  }
}

test "the trials of later frames are kept while the game waits" {
  cartridge = lingering(14, "")
  var forecast = Forecast.new(cartridge), machine = Machine {}
  for _ in 0..40 {
    expect forecast.find_choices(cartridge, machine, 1, 20).is_empty()
    _ = forecast.wait(cartridge, edit machine)
    expect forecast.started == 13
  }
}
