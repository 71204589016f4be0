import waitroom { Options }
import ./helpers { TextRoom, at, drain, poll, send }

test "a missing id is requested once, from the source that sent what needs it" {
  var room = TextRoom.new()
  room.add_source("ann")
  send(edit room, "b", "a", "bo")
  expect room.status("a") == :missing
  expect poll(edit room) == ["a from bo"] and room.status("a") == :requested

  send(edit room, "c", "a", "cy")
  expect poll(edit room, 1s) == []
}

test "an id that's parked, present or rejected isn't requested" {
  var room = TextRoom.new()
  send(edit room, "z", "a b c d")
  send(edit room, "y", "e")
  send(edit room, "a", "b")
  send(edit room, "c")
  room.mark_present("d")
  room.reject("e", "forged")
  expect poll(edit room) == ["b from ann"]
}

test "at the deadline another source is asked, and none is asked again before the rest" {
  var room = TextRoom.new(Options { timeout: 5s })
  room.add_source("ann")
  room.add_source("bo")
  send(edit room, "b", "a", "cy")
  expect poll(edit room) == ["a from cy"] and room.next_deadline() == at(5s)
  expect poll(edit room, 5s - 1us) == []
  expect poll(edit room, 5s) == ["a from ann"]
  expect poll(edit room, 10s) == ["a from bo"]
  expect poll(edit room, 15s) == ["a from cy"]
}

test "a source that sent a copy is asked before one that sent nothing" {
  var room = TextRoom.new()
  room.add_source("ann")
  send(edit room, "b", "a", "bo")
  send(edit room, "b", "a", "cy")
  expect poll(edit room) == ["a from bo"]
  expect poll(edit room, 10s) == ["a from cy"]
}

test "an arrival from any source closes the request and makes room for the next" {
  var room = TextRoom.new(Options { max_open: 1 })
  send(edit room, "z", "a b")
  expect poll(edit room) == ["a from ann"] and poll(edit room) == []

  send(edit room, "a", "", "bo")
  expect room.next_deadline() is none and poll(edit room) == ["b from ann"]
}

test "a request that's no longer needed stays open, so that it isn't sent twice" {
  var room = TextRoom.new()
  send(edit room, "b", "a")
  expect poll(edit room) == ["a from ann"]

  room.reject("b", "forged")
  send(edit room, "c", "a", "bo")
  expect poll(edit room, 1s) == []

  room.reject("c", "forged")
  expect poll(edit room, 10s) == [] and room.status("a") == :unknown
}

test "a removed source's requests go to another, or wait until there is one" {
  var room = TextRoom.new()
  send(edit room, "b", "a")
  expect poll(edit room) == ["a from ann"]

  room.remove_source("ann")
  expect poll(edit room) == [] and drain(edit room) == []

  room.add_source("bo")
  expect poll(edit room) == ["a from bo"]
}

// The defaults are those in README.md.
expect Options {} == Options {
  timeout: 10s,
  max_open: 16,
  tries_per_source: 2,
  count_limit: none,
  rest: none,
  max_rest: 5m,
  max_open_per_source: none,
}

test "by default, the first 16 of 17 missing ids are requested" {
  var room = TextRoom.new()
  needs = List.filled_by(17, i => "n{i}")
  send(edit room, "z", needs.join(" "))
  expect poll(edit room).sorted() == needs[..16].map(id => "{id} from ann").sorted()
}
