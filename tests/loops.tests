import ./helpers { TextRoom, drain, send }

test "a loop is reported with its members and their dependents" {
  var room = TextRoom.new()
  send(edit room, "d", "b")
  send(edit room, "a", "b")
  send(edit room, "b", "c unseen")
  send(edit room, "c", "a")
  expect drain(edit room) == [
    "c: there's a loop through a, b, c",
    "b: it needs c, and there's a loop through a, b, c",
    "a: it needs b, which needs c, and there's a loop through a, b, c",
    "d: it needs b, which needs c, and there's a loop through a, b, c",
  ]
}

test "an item that needs itself is a loop of one" {
  var room = TextRoom.new()
  send(edit room, "a b", "b")
  expect drain(edit room) == ["a b: there's a loop through b"]
}

test "two ways to the same need aren't a loop, and a loop's own needs are spared" {
  var room = TextRoom.new()
  send(edit room, "top", "left right")
  send(edit room, "left", "base")
  send(edit room, "base", "root")
  send(edit room, "right", "base left")
  send(edit room, "x", "top x")
  send(edit room, "root")
  expect drain(edit room) == ["x: there's a loop through x", "root", "base", "left", "right", "top"]
}

test "a long loop reads the same whichever end of the search finds it" {
  var room = TextRoom.new()
  for i in 1..30 { send(edit room, "{i}", "{i + 1}") }

  // Many needs slow the search in one direction, and many dependents in the other.
  if each(true, false) {
    for _ in 0..200 { send(edit room, "", "30") }
    send(edit room, "30", "1")
  } else {
    send(edit room, "30", "1" + " unseen".repeat(200))
  }

  ids = List.filled_by(30, i => "{i + 1}")
  expect drain(edit room)[0] == "30: there's a loop through {ids.join(", ")}"
}

test "correcting any member of a loop clears the others" {
  var room = TextRoom.new()
  send(edit room, "a", "b")
  send(edit room, "b", "c")
  send(edit room, "c", "a")
  _ = drain(edit room)

  corrected = each("a", "b", "c")
  send(edit room, corrected)
  expect drain(edit room) == [corrected]
  expect ["a", "b", "c"].all(id => room.status(id) != :rejected)
}
