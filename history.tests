import ./helpers { random_cartridge }

fn numbered(number: Int) -> Machine {
  var machine = Machine {}
  machine.memory.store_le32(252, u32(number))
  machine
}

test "a stretch is kept the second time, and comes back as it was" (seed: u64) {
  start = numbered(7)
  choices = trials.find_choices(random_cartridge(seed), start, 1, 2)
  if choices.is_empty() { return }

  var history = History.new()
  history.note(start, 5, choices)
  expect history.stretch_from(start) is none
  history.note(start, 5, choices)
  expect history.stretch_from(start) == Stretch { quiet_frames: 5, choices }
  expect history.stretch_from(numbered(8)) is none
}

test "a long game doesn't fill the memory" {
  var history = History.new()
  for number in 0..max_stretches + 10 {
    for _ in 0..2 { history.note(numbered(number), number, []) }
  }

  expect history.stretches.size == 10
}

test "nor does one whose choices change every byte" {
  choices = Action.all.map(action => {
    Choice { action, merged: [], outcome: Machine { memory: [u8(200 + Int(action)); 256] } }
  })

  var history = History.new()
  for number in 0..40 {
    for _ in 0..2 { history.note(numbered(number), number, choices) }
  }

  expect history.stretches.size == 12
}
