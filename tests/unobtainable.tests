import waitroom { Options }
import ./helpers { TextRoom, b_is_rejected, drain, poll, send }

// A room that has given up on a, and so has rejected b.
fn room_that_gave_up() -> TextRoom {
  var room = TextRoom.new()
  send(edit room, "b", "a")
  room.decline("a", "ann")
  expect poll(edit room) == [] and drain(edit room).size == 1
  room
}

test "when every source has used its tries, the need is reported with its dependents" {
  var room = TextRoom.new()
  send(edit room, "c", "b", "bo")
  send(edit room, "b", "a")
  expect List.filled_by(4, i => poll(edit room, 10s * i)[0])
    == ["a from ann", "a from bo", "a from ann", "a from bo"]
  expect poll(edit room, 39s) == [] and drain(edit room) == []

  expect poll(edit room, 40s) == [] and room.next_deadline() is none
  expect room.next() is some(:rejected(item, chain))
    and item.value == "b"
    and chain.ids() == ["a"]
    and chain.cause() == :unobtainable("a", ["bo", "ann"])
  expect drain(edit room) == ["c: it needs b, which needs a, and no source supplied a"]
}

test "a source that declines is passed over at once, and isn't asked again" {
  var room = TextRoom.new()
  send(edit room, "b", "a")
  room.add_source("bo")
  expect poll(edit room) == ["a from ann"]

  room.decline("a", "ann")
  expect poll(edit room) == ["a from bo"]
  expect poll(edit room, 10s) == ["a from bo"]
}

test "a late answer doesn't close another source's request" {
  var room = TextRoom.new()
  send(edit room, "b", "a")
  room.add_source("bo")
  expect poll(edit room) == ["a from ann"] and poll(edit room, 10s) == ["a from bo"]

  room.decline("a", "ann")
  expect poll(edit room, 11s) == [] and room.status("a") == :requested
}

test "an id is given up when the last source that could be asked is removed" {
  var room = TextRoom.new(Options { max_open: 1 })
  send(edit room, "y", "x")
  send(edit room, "b", "a")
  room.add_source("bo")
  room.decline("a", "ann")
  expect poll(edit room) == ["x from ann"] and drain(edit room) == []

  room.remove_source("bo")
  expect poll(edit room) == []
  expect drain(edit room) == [b_is_rejected]
}

test "nothing is given up while there are no sources" {
  var room = TextRoom.new(Options { tries_per_source: 1 })
  send(edit room, "b", "a")
  expect poll(edit room) == ["a from ann"]

  room.remove_source("ann")
  expect poll(edit room, 24h) == [] and drain(edit room) == []
}

test "an id that was given up is still welcome when it turns up" {
  var room = room_that_gave_up()
  send(edit room, "a")
  send(edit room, "b", "a")
  expect drain(edit room) == ["a", "b"]
}

test "a later dependent is rejected at once, unless its source was never asked" {
  var room = room_that_gave_up()
  send(edit room, "c", "b")
  expect drain(edit room) == ["c: it needs b, which needs a, and no source supplied a"]

  send(edit room, "c", "b", "bo")
  expect drain(edit room) == [] and poll(edit room) == ["b from bo"]
}

test "a source that has joined since is asked, whoever sends the next dependent" {
  var room = room_that_gave_up()
  if each(true, false) { room.add_source("bo") } else { send(edit room, "other", "", "bo") }
  _ = drain(edit room)

  send(edit room, "b", "a")
  expect drain(edit room) == [] and poll(edit room) == ["a from ann"]

  room.decline("a", "ann")
  expect poll(edit room) == ["a from bo"]
}

test "an id that turns up in a refused item is no longer called unobtainable" {
  var room = room_that_gave_up()
  room.reject("x", "forged")
  send(edit room, "x a")
  send(edit room, "b", "a")
  expect drain(edit room)
    == ["x a: x was refused (forged)", "b: it needs a, and x was refused (forged)"]
}

test "an answer that's a conflict supplies nothing, and leaves its request open" {
  var room = TextRoom.new()
  room.mark_present("a")
  send(edit room, "d", "c")
  for elapsed in [0s, 10s] {
    expect poll(edit room, elapsed) == ["c from ann"]
    send(edit room, "a c")
    expect drain(edit room) == ["a c conflicts on a"] and room.status("c") == :requested
  }

  expect poll(edit room, 20s) == []
  expect drain(edit room) == ["d: it needs c, and no source supplied c"]
}

test "a cause leaves out a source that was asked, and has been removed" {
  var room = TextRoom.new()
  send(edit room, "b", "a")
  room.add_source("bo")
  expect poll(edit room) == ["a from ann"] and poll(edit room, 10s) == ["a from bo"]

  room.remove_source("ann")
  room.decline("a", "bo")
  expect poll(edit room, 11s) == []
  expect room.next() is some(:rejected(item, chain))
    and item.value == "b"
    and chain.cause() == :unobtainable("a", ["bo"])
}
