import waitroom { InUse }
import ./helpers { TextRoom, drain, send }

test "an id that the user has already unblocks what needs it" {
  var room = TextRoom.new()
  send(edit room, "b", "a")
  room.mark_present("a")
  room.mark_present("a")
  send(edit room, "a")
  expect drain(edit room) == ["a is a duplicate", "b"]
}

test "marking an id as present overrules its rejection" {
  var room = TextRoom.new()
  send(edit room, "b", "a")
  room.reject("a", "forged")
  _ = drain(edit room)

  room.mark_present("a")
  send(edit room, "b", "a")
  expect drain(edit room) == ["b"]
}

test "a parked item can't be skipped or forgotten" {
  var room = TextRoom.new()
  send(edit room, "b", "a")
  expect room.mark_present("b") fails InUse {}
  expect room.forget("b") fails InUse {}
  expect room.forget("a") fails InUse {}
}

test "a released item is forgotten whole, once nothing parked needs it" {
  var room = TextRoom.new()
  send(edit room, "a b")
  send(edit room, "d", "b c")
  _ = drain(edit room)
  expect room.forget("a") fails InUse {}

  send(edit room, "c")
  _ = drain(edit room)
  room.forget("a")
  expect room.status("a") == :unknown and room.status("b") == :unknown
}

test "forgetting a rejection clears those that followed from it" {
  var room = TextRoom.new()
  send(edit room, "b", "a")
  room.reject("a", "disk full")
  _ = drain(edit room)

  room.forget("a")
  expect room.status("b") == :unknown
  send(edit room, "b", "a")
  send(edit room, "a")
  expect drain(edit room) == ["a", "b"]
}
