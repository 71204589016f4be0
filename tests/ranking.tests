import waitroom { Options }
import ./helpers { TextRoom, drain, poll, send }

fn room_with_one_slot() -> TextRoom { TextRoom.new(Options { max_open: 1 }) }

// Returns the one id that the room asks for, and supplies it.
fn supply_next(edit room: TextRoom) -> Text {
  [request] = room.poll(MonotonicTime.distant_past()) else panic("one request is open at a time")
  send(edit room, request.id)
  request.id
}

test "a long chain outranks a shorter one that has more direct dependents" {
  var room = room_with_one_slot()
  for id in ["p", "q"] { send(edit room, id, "wide") }
  send(edit room, "a", "deep")
  send(edit room, "b", "a")
  send(edit room, "c", "b")
  expect poll(edit room) == ["deep from ann"]
}

test "an item that's blocked in two ways counts once, and the older id wins a tie" {
  var room = room_with_one_slot()
  for id in ["p", "q", "r"] { send(edit room, id, "older") }
  send(edit room, "left", "diamond")
  send(edit room, "right", "diamond")
  send(edit room, "top", "left right")
  expect poll(edit room) == ["older from ann"]
}

test "the order follows items that come and go far from the missing id" {
  var room = room_with_one_slot()
  for id in ["p", "q", "r", "s"] { send(edit room, id, "first") }
  for (id, need) in [("x1", "x"), ("x2", "x1"), ("x3", "x2"), ("y1", "y"), ("y2", "y1")] {
    send(edit room, id, need)
  }

  expect supply_next(edit room) == "first"

  if each(true, false) {
    send(edit room, "y3", "y2")
    send(edit room, "y4", "y3")
  } else {
    room.reject("x2", "forged")
  }

  expect supply_next(edit room) == "y" and supply_next(edit room) == "x"
}

test "an arrival passes its dependents on to its own needs" {
  var room = room_with_one_slot()
  for id in ["p", "q"] { send(edit room, id, "other") }
  for id in ["x", "y", "z"] { send(edit room, id, "b") }
  expect poll(edit room) == ["b from ann"]

  send(edit room, "b", "a")
  expect supply_next(edit room) == "a" and drain(edit room) == ["a", "b", "x", "y", "z"]
}

test "ids that reach the count limit tie, and still outrank the rest" {
  var room = TextRoom.new(Options { max_open: 1, count_limit: 2 })
  send(edit room, "p", "one")
  for id in ["q", "r"] { send(edit room, id, "two") }
  for id in ["x", "y", "z"] { send(edit room, id, "three") }
  expect List.filled_by(3, _ => supply_next(edit room)) == ["two", "three", "one"]
}

test "with no count limit, 5,001 blocked items outrank 5,000" {
  is_chain = each(false, true)
  var room = room_with_one_slot()
  for (id, count) in [("x", 5_000), ("y", 5_001)] {
    for i in 0..count {
      send(edit room, "{id}{i}", if is_chain and i > 0 { "{id}{i - 1}" } else { id })
    }
  }

  expect poll(edit room) == ["y from ann"]
}
