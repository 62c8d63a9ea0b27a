import random
import ./assembler
import ./helpers { drawn_game, looping_cartridge, wild_cartridge }
import ./minecart

// Runs a frame for each row of pads, and runs each lane on the bare console too.
fn compare_with_console(cartridge: Cartridge, frames: [Row]) {
  var lanes = Lanes.new(cartridge), machines = List.filled(lane_count, Machine {})
  for pads in frames {
    report = lanes.run_frame(cartridge, pads, u32.max_value()) else panic("it gave up")
    for lane in 0..lane_count {
      output = machines[lane].run_frame(cartridge, pads[lane])
      if lane == 0 {
        expect report.output == output and lanes.first_machine() == machines[0]
      }

      expect lanes.machine(lane) == machines[lane]
      expect report.unlike_first.has(lane) == (machines[lane] != machines[0])
    }
  }
}

// In each frame, a button is down in about one lane of `rarity`.
fn drawn_pads(frames: Size, rarity: Int, seed: u64) -> List<Row> {
  var drawn = List<Row>.filled(frames, [0; lane_count]), rng = random.new(seed)
  for edit pads in drawn {
    for edit pad in pads {
      if rng.below(rarity) == 0 { pad = u8(1 << rng.below(8)) }
    }
  }

  drawn
}

test "each lane does what the bare console does, on any program" (seed: u64) {
  compare_with_console(wild_cartridge(seed), drawn_pads(4, 1 + Int(seed % 9), seed))
}

test "each lane does what the bare console does, in loops that may be skipped" (seed: u64) {
  compare_with_console(looping_cartridge(seed), drawn_pads(6, 1 + Int(seed % 300), seed))
}

test "each lane does what the bare console does, where buttons linger in loops" (seed: u64) {
  compare_with_console(drawn_game(seed), drawn_pads(12, 1 + Int(seed % 300), seed))
}

// Runs `ending` after a first frame in which no lane's pad is read, so that its loop is remembered.
fn remembered(ending: Str) -> Cartridge {
  assembler.assemble("load r1 9\nset r2 1\nstore r2 9\njeq r1 0 go\npad r0\ngo:\n{ending}")
}

// Lane 0 has no button down, so the group's own copy of a varying value is what the loop last saw.
fn pads_beside_idle_lane() -> List<Row> { List.filled(3, rows.row_of(lane => u8(lane))) }

test "a remembered loop is run again if a byte or a register that it reads is varying" {
  reading = each("load r3 0", "set r3 r0")
  ending = "store r0 0\nagain:\n{reading}\nadd r4 r3\nadd r7 1\njlt r7 21 again\nstore r4 1"
  compare_with_console(remembered(ending), pads_beside_idle_lane())
}

test "what a remembered loop writes stops being varying" {
  // The jump is never taken, but it keeps r3 live, and so varying, as the loop is entered.
  ending = """
    store r0 0
    set r3 r0
    again:
    jeq r6 1 skip
    set r3 5
    store r3 0
    skip:
    add r7 1
    jlt r7 21 again
    store r3 2
    """

  compare_with_console(remembered(ending), pads_beside_idle_lane())
}

test "each lane plays the sample game as the bare console does" {
  compare_with_console(minecart.cartridge(), drawn_pads(120, 4, 1))
}

// Each lane takes a detour as long as its pad, and then counts in memory until its time runs out.
const detour = """
  pad r0
  detour:
  jeq r0 0 count
  sub r0 1
  jump detour
  count:
  add r1 1
  store r1 0
  jump count
  """

test "lanes that met after ways of different lengths each run out of time at their own point" {
  compare_with_console(assembler.assemble(detour), drawn_pads(2, 2, 1))
}

test "every lane can run out of time in the middle of a step" {
  compare_with_console(
    assembler.assemble("set r1 1\nagain:\nadd r0 1\njump again"),
    drawn_pads(1, 2, 1),
  )
}

test "registers are kept even where it takes too long to find which are needed" {
  hops = List.filled_by(40, at => "hop{at + 1}:\njump hop{at}\n").join("")
  source = "pad r0\njeq r0 0 go\nset r1 7\ngo:\njump hop40\nhop0:\nstore r1 0\nret\n{hops}"
  compare_with_console(assembler.assemble(source), drawn_pads(2, 2, 1))
}

test "a frame gives up when it passes its limit on work" {
  cartridge = assembler.assemble(detour)
  var lanes = Lanes.new(cartridge)
  pads = rows.row_of(lane => u8(lane))
  expect lanes.run_frame(cartridge, pads, 100) is none
}

fn work_of(source: Str) -> Int {
  cartridge = assembler.assemble(source)
  var lanes = Lanes.new(cartridge)
  report = lanes.run_frame(cartridge, rows.row_of(lane => u8(lane)), u32.max_value())
  (report else panic("it gave up")).work
}

// The limit on a tick's work is proved by the lanes' own count, so this checks the count.
test "the work counts shared instructions, steps on rows, varying addresses and regrouping" {
  expect work_of("tone 1\n".repeat(1000)) >= 1000
  expect work_of("pad r0\n{"tone r0\n".repeat(1000)}") >= 6 * 1000
  expect work_of("pad r0\n{each("load r1 r0\n", "store r0 r0\n").repeat(100)}") >= lane_count * 100
  expect work_of(detour) >= 2 * regrouping_work * (lane_count - 1)
}
