import waitroom { InUse }
import ./helpers { TextRoom, drain, poll, send }

test "an id that the user has already unblocks what needs it" {
  var room = TextRoom.new()
  send(edit room, "b", "a")
  room.mark_present("a")
  room.mark_present("a")
  send(edit room, "a")
  expect drain(edit room) == ["a is a duplicate", "b"]
}

test "marking an id as present overrules its rejection" {
  var room = TextRoom.new()
  send(edit room, "b", "a")
  room.reject("a", "forged")
  _ = drain(edit room)

  room.mark_present("a")
  send(edit room, "b", "a")
  expect drain(edit room) == ["b"]
}

test "a parked item can't be skipped or forgotten" {
  var room = TextRoom.new()
  send(edit room, "b", "a")
  expect room.mark_present("b") fails InUse {}
  expect room.forget("b") fails InUse {}
  expect room.forget("a") fails InUse {}
}

test "a released item is forgotten whole, once nothing parked needs it" {
  var room = TextRoom.new()
  send(edit room, "a b")
  send(edit room, "d", "b c")
  _ = drain(edit room)
  expect room.forget("a") fails InUse {}

  send(edit room, "c")
  _ = drain(edit room)
  room.forget("a")
  expect room.status("a") == :unknown and room.status("b") == :unknown
}

test "forgetting a rejection clears those that followed from it" {
  var room = TextRoom.new()
  send(edit room, "b", "a")
  room.reject("a", "disk full")
  _ = drain(edit room)

  room.forget("a")
  expect room.status("b") == :unknown
  send(edit room, "b", "a")
  send(edit room, "a")
  expect drain(edit room) == ["a", "b"]
}

test "a forgotten id's item is released again if a late copy comes" {
  var room = TextRoom.new()
  send(edit room, "b", "a")
  room.add_source("bo")
  expect poll(edit room) == ["a from ann"] and poll(edit room, 10s) == ["a from bo"]
  send(edit room, "a", "", "bo")
  expect drain(edit room) == ["a", "b"]

  room.forget("a")
  send(edit room, "a")
  expect drain(edit room) == ["a"]

  send(edit room, "b", "a")
  expect drain(edit room) == ["b is a duplicate"]
}

test "marking a rejected id as present doesn't bring back the ids that were released with it" {
  var room = TextRoom.new()
  send(edit room, "a b")
  expect drain(edit room) == ["a b"]

  room.reject("a", "forged")
  expect room.status("a") == :rejected and room.status("b") == :rejected

  room.mark_present("a")
  expect room.status("a") == :present and room.status("b") == :unknown
}
