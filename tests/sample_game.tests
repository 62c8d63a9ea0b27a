// Minecart, played through the adapter.

import ../console { Machine }
import ../minecart
import ../oneswitch { Action, Frames, Settings }
import ./session { Offer, Session, quick }

test "the sample game runs to its first fork, and offers the three ways" {
  var session = Session.new(minecart.cartridge())
  expect session.next_offer().actions == [:wait, :up, :down]
  menu = session.menu()
  expect menu.choices[0].merged == [:left, :right, :a, :b, :select, :start]
  expect session.adapter.recording == List.filled(41, u8(0))

  // Three cells up from the fork, there's the red of the cart.
  expect session.adapter.preview(menu.choices[1]).at(28, 9) == 8
}

test "with a short lookahead, the whistle is a choice too" {
  var session = Session.new(minecart.cartridge(), Settings { lookahead: 5 })
  expect session.next_offer().actions == [:wait, :a]
}

fn winning_route() -> List<Action> {
  routes = [
    "up wait wait wait",
    "up left wait wait wait right wait wait",
    "up wait left up wait up wait up wait wait right wait",
  ]

  routes.join(" ").words().map(word => Action.from_name(word) else panic("{word} isn't an action"))
}

test "the sample game is won in 24 presses, and its recording wins on the bare console" {
  var session = Session.new(minecart.cartridge(), quick)
  for action in winning_route() { _ = session.pick(:play(action)) }

  // All that's left is whether to play again.
  expect session.next_offer().actions == [:wait, :a]
  var bare = Machine {}
  for pad in session.adapter.recording { _ = bare.run_frame(session.adapter.cartridge, pad) }
  expect bare == session.adapter.machine and bare.memory[177] == 3
  expect session.adapter.recording.size == 1287

  _ = session.pick(:play(:a))
  _ = session.next_offer()
  expect session.adapter.machine.memory[177] == 0
}

test "with an order to wait, the sample game is won in 11 presses, with the same recording" {
  (patience, won_in): (Frames?, Int) = each((none, 9831), (some(360), 7911), (some(1), 7911))
  var session = Session.new(minecart.cartridge(), Settings { orders: true, patience })
  var by_hand = Session.new(minecart.cartridge(), quick), rested_in = 0
  for fork, action in winning_route() {
    _ = by_hand.pick(:play(action))
    offer = session.next_offer()
    if fork <= 1 { expect offer.at == [41, 65][fork] }
    if action is not :wait {
      rested_in = session.pick(:play(action)) + 46
    } else if fork == 1 {
      rested_in = session.pick(:keep(:wait)) + 46
    } else {
      menu = session.menu()
      entries_shown = if patience is none { menu.entries().size } else { menu.choices.size + 1 }
      session.expect_to_run_out_in(max(offer.tick, rested_in) + 120 * entries_shown)
    }
  }

  expect session.next_offer() == Offer { tick: won_in, at: 1287, actions: [:wait, :a] }
    and session.presses == 11
  _ = by_hand.next_offer()
  expect session.adapter.recording == by_hand.adapter.recording
}
