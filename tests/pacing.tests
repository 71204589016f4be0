import waitroom { Options }
import ./helpers { TextRoom, drain, poll, send }

fn one_each() -> TextRoom { TextRoom.new(Options { max_open_per_source: 1 }) }

test "the ids that block the most choose their sources first, though max_open has room for all" {
  var room = one_each()
  for i, need in ["x", "y", "y", "z", "z", "z"] { send(edit room, "item{i}", need) }
  room.add_source("bo")
  expect poll(edit room) == ["z from ann", "y from bo"] and room.status("x") == :missing

  send(edit room, "z")
  expect poll(edit room, 1s) == ["x from ann"]
}

test "the id that blocks the most gets the sender, even if there's a source for each" {
  var room = one_each()
  for i, need in ["x", "y", "y"] { send(edit room, "item{i}", need) }
  room.add_source("bo")
  expect poll(edit room) == ["y from ann", "x from bo"]
}

test "a request that's no longer needed counts toward its source's limit" {
  var room = one_each()
  send(edit room, "b", "a")
  expect poll(edit room) == ["a from ann"]

  room.reject("b", "forged")
  send(edit room, "d", "c")
  expect poll(edit room, 1s) == [] and poll(edit room, 10s) == ["c from ann"]
}

test "max_open still limits the total" {
  var room = TextRoom.new(Options { max_open: 3, max_open_per_source: 2 })
  send(edit room, "b", "w x y z")
  room.add_source("bo")
  expect poll(edit room) == ["w from ann", "x from ann", "y from bo"]
}

// A room in which ann is busy with w, and bo has declined x and y, which have been passed over.
fn room_that_waits_for_ann() -> TextRoom {
  var room = one_each()
  send(edit room, "b", "w x y z")
  room.add_source("bo")
  for id in ["x", "y"] { room.decline(id, "bo") }
  expect poll(edit room) == ["w from ann", "z from bo"]
  room
}

test "an id that's passed over keeps its place, and isn't given up" {
  var room = room_that_waits_for_ann()
  send(edit room, "c", "newer")
  send(edit room, "w")
  expect poll(edit room, 1s) == ["x from ann"] and drain(edit room) == ["w"]
}

test "an id that's passed over moves up when it comes to block more" {
  var room = room_that_waits_for_ann()
  send(edit room, "c", "y")
  send(edit room, "w")
  expect poll(edit room, 1s) == ["y from ann"]
}

test "an id that's passed over goes to a source that joins" {
  var room = room_that_waits_for_ann()
  room.add_source("cy")
  expect poll(edit room, 1s) == ["x from cy"]
}

test "an id that's passed over is given up when its last source declines or is removed" {
  var room = room_that_waits_for_ann()
  if each(true, false) { room.decline("x", "ann") } else { room.remove_source("ann") }
  expect poll(edit room, 1s) == [] and room.status("b") == :rejected
}

test "a snapshot's files don't take the room that's left from an id that blocks more" {
  var room = TextRoom.new(Options { max_open_per_source: 3 })
  send(edit room, "snapshot", "f1 f2 f3 f4 f5 f6 f7 f8 f9")
  expect poll(edit room) == ["f1 from ann", "f2 from ann", "f3 from ann"]

  for id in ["f1", "f2"] { send(edit room, id) }
  send(edit room, "tag", "snapshot")
  for id in ["p", "q", "r"] { send(edit room, id, "x") }
  expect poll(edit room) == ["x from ann", "f4 from ann"]
}
