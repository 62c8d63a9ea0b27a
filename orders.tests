import ./console { Machine }

// Each word is a choice, and any actions after a + are merged with it.
fn menu(words: Str) -> List<Choice> {
  words.words().map(word => {
    actions =
      word.split('+').map(name => Action.from_name(name) else panic("{name} isn't an action"))
    Choice { action: actions[0], merged: actions[1..].list(), outcome: Machine {} }
  })
}

fn answers(action: Action, given_at: Str, next: Str) -> Bool {
  var order = Order.new(action, menu(given_at), 0)
  order.meet(menu(next), 1)
}

test answers {
  :a, "wait a b", "wait a b"              => true
  :a, "wait a b", "wait a"                => true
  :a, "wait a", "wait a b"                => false
  :a, "wait a b", "wait b"                => false
  :a, "wait a", "wait a+b"                => true
  :a, "wait a+b", "wait a b"              => false
  :b, "wait a b", "wait a+b"              => false
  :right, "wait right", "wait left right" => true
  :right, "wait right", "wait left"       => false
  :right, "wait right", "wait up right"   => false
  :wait, "wait a b", "wait a"             => true
  :wait, "wait a", "wait a b"             => false
  :wait, "wait right", "wait left"        => false
}

test "only the opposite of a direction is never new" {
  (action, other) = (each(Action.all[1..]), each(Action.all[1..]))
  is_opposite = (action.pad | other.pad) is 0x03 | 0x0c
  is_answered = answers(action, "wait {action}", "wait {action} {other}")
  expect is_answered == (is_opposite or other == action)
}

test "an action that went away is new when it comes back" {
  var order = Order.new(:a, menu("wait a b"), 0)
  expect order.meet(menu("wait a"), 2)
  expect not order.meet(menu("wait a b"), 4)
}

test "only an order to wait needs the menu to come straight after it played" {
  (action, frame) = (each(Action.wait, :a), each(6, 7, 100))
  var order = Order.new(action, menu("wait a"), 5)
  expect order.meet(menu("wait a"), frame) == (action is :a or frame == 6)
}
