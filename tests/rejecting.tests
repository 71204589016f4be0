import ./helpers { TextRoom, drain, send }

test "rejecting a parked item returns it and its dependents, each with its chain" {
  var room = TextRoom.new()
  send(edit room, "d", "c")
  send(edit room, "c", "b")
  send(edit room, "b", "a")
  send(edit room, "other", "a")
  room.reject("b", "forged")
  expect drain(edit room) == [
    "b: b was refused (forged)",
    "c: it needs b, and b was refused (forged)",
    "d: it needs c, which needs b, and b was refused (forged)",
  ]

  send(edit room, "a")
  expect drain(edit room) == ["a", "other"]
}

test "an item with two ways to the cause is returned once, by the shorter" {
  var room = TextRoom.new()
  send(edit room, "c", "b a")
  send(edit room, "b", "a")
  room.reject("a", "forged")
  expect drain(edit room)
    == ["c: it needs a, and a was refused (forged)", "b: it needs a, and a was refused (forged)"]
}

test "an item that's rejected just after its release takes down what needs any of its ids" {
  var room = TextRoom.new()
  send(edit room, "c", "b")
  send(edit room, "a b")
  expect room.next() is some(:released(_))

  room.reject("a", "forged")
  expect drain(edit room) == ["c: it needs b, and a was refused (forged)"]
  expect room.status("b") == :rejected
}

test "an item that comes later is rejected at once, along with what waited for it" {
  var room = TextRoom.new()
  send(edit room, "b", "a")
  send(edit room, "d", "c")
  room.reject("a", "forged")
  _ = drain(edit room)

  send(edit room, "c", "b")
  expect drain(edit room) == [
    "c: it needs b, which needs a, and a was refused (forged)",
    "d: it needs c, which needs b, which needs a, and a was refused (forged)",
  ]
}

test "another copy of a refused item is refused, for the first reason" {
  var room = TextRoom.new()
  room.reject("a", "forged")
  room.reject("a", "too large")
  send(edit room, "a")
  expect drain(edit room) == ["a: a was refused (forged)"]
}

test "a corrected item gets in, and its old dependents no longer count as rejected" {
  var room = TextRoom.new()
  send(edit room, "c", "b")
  send(edit room, "b", "a")
  room.reject("a", "forged")
  send(edit room, "b", "a")
  expect drain(edit room).size == 3 and room.status("c") == :rejected

  send(edit room, "b")
  expect drain(edit room) == ["b"] and room.status("c") == :unknown
}

test "a rejection doesn't reach through an item that has been released" {
  var room = TextRoom.new()
  send(edit room, "a")
  send(edit room, "b", "a")
  expect drain(edit room) == ["a", "b"]

  room.reject("a", "forged")
  send(edit room, "c", "b")
  send(edit room, "d", "a")
  expect drain(edit room) == ["d: it needs a, and a was refused (forged)", "c"]
  expect room.status("b") == :present
}
