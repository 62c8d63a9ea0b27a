fn numbered(number: Int) -> Machine {
  var machine = Machine {}
  machine.memory.store_le32(252, u32(number))
  machine
}

test "a stretch is kept the second time" {
  var history = History.new()
  history.note(numbered(1), 5, [])
  expect history.stretches.is_empty()
  history.note(numbered(1), 5, [])
  expect history.stretches.get(numbered(1)) == Stretch { quiet_frames: 5, choices: [] }
}

test "a long game doesn't fill the memory" {
  var history = History.new()
  for number in 0..max_stretches + 10 {
    for _ in 0..2 { history.note(numbered(number), number, []) }
  }

  expect history.stretches.size == 10
}
