import random
import ./console { Machine, Pad }

// Addresses and values from games/minecart.txt.
const mode = 176
const level = 177
const cell = 179
const oil = 181
const gems = 182
const riding = 1
const dark = 3

const up: Pad = 1
const down: Pad = 2
const left: Pad = 4
const button_a: Pad = 16

// Holds each pad for the eight frames that the cart takes to cross a cell.
fn after_cells(pads: [Pad]) -> Machine {
  console.replay(cartridge(), [u8(0)].list() + pads.flat_map(pad => List.filled(8, pad)))
}

fn place(machine: Machine) -> (Int, Int) {
  (Int(machine.memory[cell] % 16), Int(machine.memory[cell] / 16))
}

test "the first mine starts with three gems and the cart on its left" {
  machine = after_cells([])
  expect place(machine) == (2, 5) and machine.memory[gems] == 3 and machine.memory[oil] == 44
  expect machine.picture(cartridge()).at(8, 21) == 8
}

test "the cart takes the way that's held, and otherwise goes straight on" {
  expect place(after_cells([0; 6])) == (8, 5)
  expect place(after_cells([up; 6])) == (7, 4)
  expect place(after_cells([down; 6])) == (7, 6)
  expect place(after_cells([left; 6])) == (8, 5)
}

test "where it can't go straight on, the cart turns to its right" {
  expect place(after_cells([0; 13])) == (14, 6)
}

test "a gem is gathered once" {
  machine = after_cells([down; 12])
  expect machine.memory[gems] == 2 and machine.memory[8 * 16 + 4] == '.'
}

test "when the oil runs out, the mine goes dark and starts again" {
  expect after_cells([0; 44]).memory[mode] == riding
  expect after_cells([0; 45]).memory[mode] == dark
  again = after_cells([0; 56])
  expect again.memory[mode] == riding and again.memory[level] == 0 and again.memory[gems] == 3
}

test "the whistle sounds, and then leaves nothing behind" {
  var machine = after_cells([])
  expect machine.run_frame(cartridge(), button_a).note == 81
  expect after_cells([button_a, 0]) == after_cells([0, 0])
}

test "no frame faults, whatever is pressed" (seed: u64) {
  game = cartridge()
  var machine = Machine {}, rng = random.new(seed)
  for _ in 0..1000 {
    expect machine.run_frame(game, u8(rng.below(256))).fault is none
  }
}
