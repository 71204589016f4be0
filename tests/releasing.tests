import ./helpers { TextRoom, drain, send }

test "an arrival releases the whole chain, parents first" {
  var room = TextRoom.new()
  send(edit room, "c", "b")
  send(edit room, "b", "a")
  expect drain(edit room) == [] and room.size() == 2 and room.status("b") == :parked

  send(edit room, "a")
  expect drain(edit room) == ["a", "b", "c"] and room.size() == 0 and room.status("b") == :present
}

test "an item waits for the last of its needs, even if it lists one twice" {
  var room = TextRoom.new()
  send(edit room, "c", "a b a")
  send(edit room, "b")
  expect drain(edit room) == ["b"]

  send(edit room, "a")
  expect drain(edit room) == ["a", "c"]
}

test "items that are unblocked together keep the order in which they came" {
  var room = TextRoom.new()
  for id in ["z", "x", "y"] { send(edit room, id, "a") }
  send(edit room, "a")
  expect drain(edit room) == ["a", "z", "x", "y"]
}

test "an item can provide several ids, or none" {
  var room = TextRoom.new()
  send(edit room, "", "a b")
  send(edit room, "", "a b")
  send(edit room, "a b a")
  expect drain(edit room) == ["a b a", "", ""]
}

test "a second copy is never released, whether the first is parked or gone" {
  var room = TextRoom.new()
  send(edit room, "b", "a")
  send(edit room, "b", "a", "bo")
  send(edit room, "a")
  expect drain(edit room) == ["b is a duplicate", "a", "b"]

  send(edit room, "b", "a")
  expect drain(edit room) == ["b is a duplicate"]
}

test "an item that shares some of its ids with another provides none of them" {
  var room = TextRoom.new()
  send(edit room, "a b")
  send(edit room, "b c")
  expect drain(edit room) == ["b c conflicts on b", "a b"] and room.status("c") == :unknown
}
