import waitroom { Options, Request }
import ./helpers { TextRoom, at, b_is_rejected, drain, poll, room_that_asked_ann, send }

// Expects a poll to ask just this source for a, and says that the request failed.
fn ask_and_fail(edit room: TextRoom, elapsed: Duration, source: Str = "ann") {
  expect poll(edit room, elapsed) == ["a from {source}"]
  room.failed("a", source)
}

test "an id whose request failed is asked for again at the next poll" {
  var room = room_that_asked_ann()
  room.failed("a", "ann")
  expect room.status("a") == :missing and room.next_deadline() is none
  expect room.poll(at(1s)) == [Request { id: "a", source: "ann", deadline: at(11s) }]

  send(edit room, "a")
  expect drain(edit room) == ["a", "b"]
}

test "each failure uses a try, and giving up is left to poll" {
  var room = room_that_asked_ann()
  room.failed("a", "ann")
  ask_and_fail(edit room, 1s)
  expect room.next() is none and room.status("b") == :parked

  expect poll(edit room, 2s) == []
  expect room.next() is some(:rejected(item, chain))
    and item.value == "b"
    and chain.cause() == :unobtainable("a", ["ann"])
}

test "a failed request's deadline doesn't time out the next one" {
  var room = room_that_asked_ann()
  room.failed("a", "ann")
  expect poll(edit room, 1s) == ["a from ann"]
  expect poll(edit room, 10s) == [] and drain(edit room) == [] and room.status("a") == :requested
  expect poll(edit room, 11s) == [] and drain(edit room) == [b_is_rejected]
}

test "a failed request counts as having been asked, so the sources take turns" {
  var room = TextRoom.new()
  send(edit room, "b", "a")
  room.add_source("bo")
  ask_and_fail(edit room, 0s, "ann")
  ask_and_fail(edit room, 1s, "bo")
  expect poll(edit room, 2s) == ["a from ann"] and poll(edit room, 12s) == ["a from bo"]

  send(edit room, "a", "", "bo")
  expect drain(edit room) == ["a", "b"]
}

test "the source's other requests stay open" {
  var room = TextRoom.new()
  send(edit room, "b", "x y")
  expect poll(edit room) == ["x from ann", "y from ann"]

  room.failed("x", "ann")
  expect room.status("y") == :requested and room.next_deadline() == at(10s)
  expect room.poll(at(1s)) == [Request { id: "x", source: "ann", deadline: at(11s) }]
}

test "an id whose request failed keeps its place" {
  var room = TextRoom.new(each(Options { max_open: 1 }, Options { max_open_per_source: 1 }))
  send(edit room, "b", "x y")
  expect poll(edit room) == ["x from ann"]

  room.failed("x", "ann")
  expect poll(edit room, 1s) == ["x from ann"]
}

test "a failure frees the slot of a request that nothing needs any more" {
  var room = TextRoom.new(Options { max_open: 1 })
  send(edit room, "b", "x")
  expect poll(edit room) == ["x from ann"]

  room.reject("b", "forged")
  send(edit room, "d", "y")
  expect poll(edit room, 1s) == []

  room.failed("x", "ann")
  expect room.status("x") == :unknown and poll(edit room, 2s) == ["y from ann"]
}

test "saying twice that a request failed uses one try" {
  var room = room_that_asked_ann()
  room.failed("a", "ann")
  room.failed("a", "ann")
  expect poll(edit room, 1s) == ["a from ann"]
}

test "a late failure uses no second try, and leaves another source's request open" {
  var room = room_that_asked_ann()
  room.add_source("bo")
  expect poll(edit room, 10s) == ["a from bo"]

  room.failed("a", "ann")
  expect room.status("a") == :requested and room.next_deadline() == at(20s)
  expect poll(edit room, 20s) == ["a from ann"]
}

test "a late failure ends a newer request to the same source" {
  var room = room_that_asked_ann()
  expect poll(edit room, 10s) == ["a from ann"]

  room.failed("a", "ann")
  expect room.next_deadline() is none
  expect poll(edit room, 11s) == [] and drain(edit room) == [b_is_rejected]
}

test "a failure adds no source, and costs nothing once its source has been removed" {
  var room = room_that_asked_ann(Options { tries_per_source: 1 })
  room.remove_source("ann")
  room.failed("a", "ann")
  expect room.source_status("ann") == :unknown

  room.add_source("ann")
  expect poll(edit room, 1s) == ["a from ann"]
}

test "with rest set, a failure only uses a try if its source has been heard from" {
  var room = room_that_asked_ann(Options { rest: 30s, tries_per_source: 1 })
  room.failed("a", "ann")
  room.heard_from("ann")
  expect poll(edit room, 1s) == ["a from ann"] and drain(edit room) == []

  room.heard_from("ann")
  room.failed("a", "ann")
  expect poll(edit room, 2s) == [] and drain(edit room) == [b_is_rejected]
  expect room.source_status("ann") == :awake
}

test "with rest set, a source that always refuses rests longer each time, and loses no try" {
  var room = room_that_asked_ann(Options { rest: 30s, max_rest: 100s, tries_per_source: 1 })
  room.failed("a", "ann")
  expect room.source_status("ann") == :awake and room.next_deadline() is none
  expect poll(edit room, 1s) == [] and room.source_status("ann") == :resting(at(31s))
  expect room.next_deadline() == at(31s)

  ask_and_fail(edit room, 31s)
  expect room.source_status("ann") == :on_trial
  expect poll(edit room, 32s) == [] and room.source_status("ann") == :resting(at(92s))
  ask_and_fail(edit room, 92s)
  expect poll(edit room, 93s) == [] and room.source_status("ann") == :resting(at(193s))
  expect poll(edit room, 193s) == ["a from ann"] and drain(edit room) == []

  send(edit room, "a")
  expect drain(edit room) == ["a", "b"]
}

test "failures that come together start one rest, and another source is asked at once" {
  var room = TextRoom.new(Options { rest: 30s })
  send(edit room, "b", "x y z")
  room.add_source("bo")
  expect poll(edit room) == ["x from ann", "y from ann", "z from ann"]

  for id in ["x", "y"] { room.failed(id, "ann") }
  expect poll(edit room, 1s) == ["x from bo", "y from bo"] and room.status("z") == :requested
  expect room.source_status("ann") == :resting(at(31s))

  room.failed("z", "ann")
  expect poll(edit room, 2s) == ["z from bo"] and room.source_status("ann") == :resting(at(31s))
}

test "a request from before the rest holds up the probe only until it fails" {
  var room = TextRoom.new(Options { rest: 2s })
  send(edit room, "b", "x y")
  expect poll(edit room) == ["x from ann", "y from ann"]
  room.failed("x", "ann")
  expect poll(edit room, 1s) == [] and poll(edit room, 3s) == []

  room.failed("y", "ann")
  expect poll(edit room, 4s) == ["x from ann"] and room.source_status("ann") == :on_trial
}

test "a source that's heard from, or reconnects, before the next poll doesn't rest" {
  var room = room_that_asked_ann(Options { rest: 30s })
  room.failed("a", "ann")
  if each(true, false) {
    send(edit room, "c")
  } else {
    room.remove_source("ann")
    room.add_source("ann")
  }

  expect poll(edit room, 1s) == ["a from ann"] and room.source_status("ann") == :awake
}
