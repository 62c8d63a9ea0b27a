import ../oneswitch { Adapter, Settings }

test "the busy game has a junction every few seconds, with three to six ways" {
  var adapter = Adapter.new(cartridge(), Settings { lookahead: 30, debounce: 1 })
  expect 3000 <= adapter.cartridge.code.size <= 5000

  var junctions = List<Int>()
  while junctions.size < 2 {
    frame = adapter.tick(false)
    expect frame.fault is none
    if frame.menu is some(menu) {
      expect 3 <= menu.choices.size <= 6
      junctions.push(adapter.recording.size)
      _ = adapter.tick(true)
    }
  }

  expect 120 <= junctions[1] - junctions[0] <= 250
}
