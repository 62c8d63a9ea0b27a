// Times the adapter's ticks, on the sample game and on cartridges that are made to be slow. It
// exits with 1 if the trials don't fit in a frame.
import random
import ../assembler
import ../console { Cartridge, Instruction, Operand, Operation }
import ../minecart
import ../oneswitch { Adapter, Settings }
import ../trials
import ./caverns

const frame_time = 1s / console.frames_per_second

// Adds the pad to a count in memory, so that no two trials ever meet.
const counting = "pad r0\nload r1 0\nadd r1 r0\nadd r1 1\nstore r1 0\n"

// Adds the pad to a byte of the maze in one frame of every `period`. In the others there's no menu,
// so the adapter tries its lanes, and only finds that they've all parted when it has to fall back
// on plain trials too.
fn sometimes(period: Int) -> Text {
  """
    load r0 100
    add r0 1
    jlt r0 {period} skip
    set r0 0
    pad r1
    load r2 2
    add r2 r1
    store r2 2
    load r2 101
    add r2 r1
    store r2 101
    skip:
    store r0 100

    """
}

fn endless_loop() -> Cartridge {
  assembler.assemble("{counting}again:\nadd r2 r1\nstore r2 1\njump again")
}

// Jumps all over the largest program, by data that never repeats, which defeats the host's branch
// predictor and its nearest cache.
fn random_maze(preamble: Str) -> Cartridge {
  loads = List.filled_by(14, at => "load r{at + 2} {at + 2}\n").join("")
  var cartridge = assembler.assemble("{preamble}{loads}"), rng = random.new(1)
  start = cartridge.code.size
  operations = [Operation.add, :sub, :flip, :add, :store, :jlt, :jge, :tone]
  while cartridge.code.size < console.max_code_size - 1 {
    operation = operations[rng.below(operations.size)]
    register = u8(1 + rng.below(15))
    operand = if operation is :store {
      Operand { offset: register }
    } else {
      Operand { register: u8(1 + rng.below(15)), offset: u8(rng.below(256)) }
    }

    target = u16(start + rng.below(console.max_code_size - start))
    cartridge.code.push(Instruction { operation, register, operand, target })
  }

  cartridge.code.push(Instruction { operation: :jump, target: u16(start) })
  cartridge
}

// Plays until `rounds` ticks have run trials, and returns whether 99% of those fit in a frame. The
// rest allow for the host being busy. An order has no pause, so it plays in the tick of its trials.
fn measure(
  name: Str,
  take cartridge: Cartridge,
  lookahead: Int,
  rounds: Int,
  orders: Bool = false,
) -> Bool {
  settings = Settings { release: 0, lookahead, dwell: 1, debounce: 1, orders, pace: 0 }
  var adapter = Adapter.new(cartridge, settings)
  var times = List<Duration>(), rng = random.new(2), is_paused = false
  while times.size < rounds {
    is_down = is_paused and rng.below(3) == 0
    start = Clock.monotonic()
    frame = adapter.tick(is_down)
    if not is_paused { times.push(Clock.monotonic() - start) }
    is_paused = frame.menu is not none
  }

  times.sort()
  slow = times[rounds * 99 / 100]
  Console.print(
    "{name}: median {times[rounds / 2]}, 99% within {slow}, slowest {times[rounds - 1]}"
  )
  slow < frame_time
}

fn main() -> u8 {
  Console.print("A frame lasts {frame_time}.")
  longest = trials.max_lookahead
  results = [
    measure("an hour of the sample game", minecart.cartridge(), Settings {}.lookahead, 216_000),
    measure("an endless loop", endless_loop(), longest, 1000),
    measure("random jumps through the largest program", random_maze(counting), longest, 1000),
    measure("the same, with a menu in every other frame", random_maze(sometimes(2)), longest, 1000),
    measure(
      "the same, with a menu in every tenth frame",
      random_maze(sometimes(10)),
      longest,
      1000,
    ),
    measure("the same, with a menu in every 30th frame", random_maze(sometimes(30)), longest, 3000),
    measure("random jumps, under orders", random_maze(counting), longest, 1000, orders: true),
    measure(
      "the same, with a menu in every tenth frame",
      random_maze(sometimes(10)),
      longest,
      1000,
      orders: true,
    ),
    measure("the busy game", caverns.cartridge(), longest, 20_000),
  ]

  if results.all(fits => fits) { 0 } else { 1 }
}
