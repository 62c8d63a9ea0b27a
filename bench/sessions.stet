// Times long sessions of play, as a host would run them. Its arguments are the sessions to run, and
// by default it runs the first two. It prints a digest of all that each one showed, so that two
// builds can be compared, and logs the times.
import random
import ../assembler
import ../console { Cartridge }
import ../minecart
import ../oneswitch { Adapter, Settings }
import ../screen { Picture }
import ./caverns

const ticks_per_hour = 60 * 60 * console.frames_per_second

// Moves a dot in every frame that a button is down, so there's a menu after every action.
const walking = """
  pad r0
  load r1 161
  add r1 r0
  store r1 161
  set r0 1
  store r0 160
  """

// Changes the whole map in every frame, so no loop ever repeats, and a button stirs it for a while.
const churning = """
  pad r0
  load r1 200
  jeq r0 0 unstirred
  set r1 12
  unstirred:
  jeq r1 0 calm
  sub r1 1
  calm:
  store r1 200
  load r2 201
  add r2 1
  store r2 201
  again:
  set r4 r3
  add r4 r2
  flip r4 r1
  store r4 r3
  add r3 1
  jlt r3 160 again
  """

fn mixed(digest: u64, value: u64) -> u64 {
  (digest ^ value).rotate_left(23) *% 0x9e37_79b9_7f4a_7c15
}

// Reads every pixel, by adding up each column.
simd fn checksum(picture: Picture) -> u64 {
  var columns = [u8(0); screen.width], sum: u64 = 0
  for y in 0..screen.height {
    for x in 0..screen.width { columns[x] = columns[x] +% picture.at(x, y) }
  }

  for at in 0..screen.width by 8 { sum = sum.rotate_left(3) +% columns.load_le64(at) }
  sum
}

fn play(take cartridge: Cartridge, settings: Settings, ticks: Int) -> u64 {
  var adapter = Adapter.new(cartridge, settings), rng = random.new(1)
  var digest: u64 = 0, ticks_to_press = 180, is_switch_down = false
  for _ in 0..ticks {
    frame = adapter.tick(is_switch_down)
    digest = mixed(digest, checksum(frame.picture) +% (frame.note else 0))
    if frame.menu is some(menu) {
      digest = mixed(digest, checksum(adapter.preview(menu.choice())))
      ticks_to_press -= 1
    }

    // The player presses from one to six seconds into each menu.
    is_switch_down = ticks_to_press == 0
    if is_switch_down { ticks_to_press = 60 + rng.below(300) }
  }

  bare = console.replay(adapter.cartridge, adapter.recording)
  if bare != adapter.machine { panic("the recording doesn't replay") }
  mixed(digest, u64(adapter.recording.size))
}

fn run(session: Str) -> u64? {
  match session {
    "minecart" => play(minecart.cartridge(), Settings {}, 5 * ticks_per_hour)
    "caverns" => play(caverns.cartridge(), Settings { lookahead: 30 }, ticks_per_hour)
    "held" => play(caverns.cartridge(), Settings { hold: 4, lookahead: 30 }, ticks_per_hour / 6)
    "walking" => play(assembler.assemble(walking), Settings {}, 5 * ticks_per_hour)
    "churning" => play(assembler.assemble(churning), Settings {}, ticks_per_hour / 6)
    "tiny" => {
      game = minecart.cartridge()
      var digest: u64 = 0
      for _ in 0..10_000 { digest = mixed(digest, play(copy game, Settings {}, 1)) }
      digest
    }
    else => none
  }
}

fn main() -> u8 {
  var sessions = Env.args().map(argument => "{argument}")
  if sessions.is_empty() { sessions = ["minecart", "caverns"] }
  for session in sessions {
    start = Clock.monotonic()
    digest = run(session) else {
      Log.line("the sessions are minecart, caverns, held, walking, churning and tiny")
      return 2
    }

    Log.line("{session} took {Clock.monotonic() - start}")
    Console.print("{session} {digest}")
  }

  0
}
