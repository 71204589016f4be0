import waitroom { Options, Request }
import ./helpers { TextRoom, at, b_is_rejected, drain, poll, room_that_asked_ann, send }

fn reconnect_ann(edit room: TextRoom) {
  room.remove_source("ann")
  room.add_source("ann")
}

test "a request that's cut short doesn't use up a try" {
  var room = TextRoom.new()
  send(edit room, "b", "a")
  send(edit room, "c", "b")
  for elapsed in [0ms, 100ms] {
    expect poll(edit room, elapsed) == ["a from ann"]
    reconnect_ann(edit room)
  }

  expect room.poll(at(200ms)) == [Request { id: "a", source: "ann", deadline: at(10.2s) }]
  expect drain(edit room) == []

  send(edit room, "a")
  expect drain(edit room) == ["a", "b", "c"]
}

test "nor does one that's cut short just before its deadline" {
  var room = room_that_asked_ann(Options { tries_per_source: 1 })
  expect poll(edit room, 10s - 1us) == []

  reconnect_ann(edit room)
  expect poll(edit room, 10s) == ["a from ann"] and drain(edit room) == []
}

test "nor does one that stayed open while nothing needed its id" {
  var room = room_that_asked_ann(Options { tries_per_source: 1 })
  room.reject("b", "forged")
  send(edit room, "c", "a")
  room.add_source("bo")
  reconnect_ann(edit room)
  expect poll(edit room, 1s) == ["a from bo"] and poll(edit room, 11s) == ["a from ann"]
}

test "a source that reconnects gets its only try after the others have been asked" {
  var room = room_that_asked_ann(Options { tries_per_source: 1 })
  room.add_source("bo")
  reconnect_ann(edit room)
  expect poll(edit room, 1s) == ["a from bo"]
  expect poll(edit room, 11s) == ["a from ann"] and drain(edit room) == []

  expect poll(edit room, 21s) == []
  expect room.next() is some(:rejected(item, chain))
    and item.value == "b"
    and chain.cause() == :unobtainable("a", ["bo", "ann"])
}

test "the source that has been asked least goes first, though another has more tries left" {
  var room = room_that_asked_ann()
  room.add_source("bo")
  reconnect_ann(edit room)
  expect poll(edit room, 1s) == ["a from bo"] and poll(edit room, 11s) == ["a from ann"]

  reconnect_ann(edit room)
  expect poll(edit room, 12s) == ["a from bo"]
  expect poll(edit room, 22s) == ["a from ann"]
  expect poll(edit room, 32s) == ["a from ann"] and drain(edit room) == []
  expect poll(edit room, 42s) == [] and drain(edit room) == [b_is_rejected]
}

test "a try that timed out stays used, however often its source reconnects" {
  var room = room_that_asked_ann()
  expect poll(edit room, 10s) == ["a from ann"]

  reconnect_ann(edit room)
  reconnect_ann(edit room)
  expect poll(edit room, 11s) == ["a from ann"] and drain(edit room) == []
  expect poll(edit room, 21s) == [] and drain(edit room) == [b_is_rejected]
}

test "a decline stands after its source reconnects" {
  var room = room_that_asked_ann()
  room.decline("a", "ann")
  reconnect_ann(edit room)
  expect poll(edit room, 1s) == [] and drain(edit room) == [b_is_rejected]
}
