import waitroom { Options }
import ./helpers { TextRoom, at, drain, poll, readme_options, send }

const with_rest_and_one_slot = Options { rest: 30s, max_open: 1 }

test "an id that a source keeps ignoring doesn't get every probe" {
  var room = TextRoom.new(readme_options)
  send(edit room, "b", "x")
  expect poll(edit room) == ["x from ann"]
  expect poll(edit room, 10s) == [] and room.source_status("ann") == :resting(at(40s))

  send(edit room, "d", "y", "bo")
  for id in ["x", "y"] { room.decline(id, "bo") }
  expect poll(edit room, 40s) == ["x from ann"]
  expect poll(edit room, 50s) == [] and room.source_status("ann") == :resting(at(110s))
  expect poll(edit room, 110s) == ["y from ann"]

  send(edit room, "y")
  expect drain(edit room) == ["y", "d"] and poll(edit room, 111s) == ["x from ann"]
}

test "ids whose requests keep failing don't take all of a source's slots" {
  var room = TextRoom.new(readme_options)
  bad = List.filled_by(6, i => "x{i + 1}")
  requests = bad.map(id => "{id} from ann")
  send(edit room, "b", bad.join(" "))
  send(edit room, "d", "y")
  for elapsed in [0s, 5s] {
    expect poll(edit room, elapsed) == requests
    for id in bad { room.failed(id, "ann") }
    room.heard_from("ann")
  }

  expect poll(edit room, 10s) == ["y from ann"] + requests[..5] and drain(edit room) == []
}

// Polls at each deadline until there's a request, and says when that was.
fn next_probe(edit room: TextRoom) -> Text {
  loop {
    elapsed = (room.next_deadline() else panic("the sync has stalled")) - at(0s)
    if poll(edit room, elapsed) is [request] { return "{request} at {elapsed.seconds()}" }
  }
}

// A room in which x blocks the most and is set back, y has just been requested, and z is missing.
fn room_that_set_x_back() -> TextRoom {
  var room = TextRoom.new(with_rest_and_one_slot)
  for (id, need) in [("p", "x"), ("q", "x"), ("r", "y"), ("s", "z")] { send(edit room, id, need) }
  expect poll(edit room) == ["x from ann"]
  expect next_probe(edit room) == "x from ann at 40"
  expect next_probe(edit room) == "y from ann at 110"
  room
}

test "once every id is set back, they take turns, starting with the one that blocks the most" {
  var room = room_that_set_x_back()
  expect List.filled_by(7, _ => next_probe(edit room)) == [
    "y from ann at 240",
    "z from ann at 490",
    "z from ann at 800",
    "x from ann at 1110",
    "y from ann at 1420",
    "z from ann at 1730",
    "x from ann at 2040",
  ]
}

test "an answer clears its source's counts, even if the item is rejected or no longer needed" {
  var room = room_that_set_x_back()
  if each(false, true) { room.reject("r", "forged") }
  send(edit room, each("y", "w y"), each("", "y"))
  expect poll(edit room, 111s) == ["x from ann"]
}

test "a decline clears no count" {
  var room = room_that_set_x_back()
  room.decline("y", "ann")
  expect poll(edit room, 111s) == ["z from ann"]
  expect drain(edit room) == ["r: it needs y, and no source supplied y"]
}

test "nor does anything else but the source's own answer to an open request" {
  var room = room_that_set_x_back()
  match each(0..6) {
    0 => send(edit room, "p", "x")  // A duplicate.
    1 => send(edit room, "y p")     // A conflict.
    2 => send(edit room, "unasked")
    3 => room.heard_from("ann")
    4 => send(edit room, "y", "", "bo")
    else => {
      room.remove_source("ann")
      send(edit room, "y")
    }
  }

  _ = drain(edit room)
  room.mark_present("y")
  expect poll(edit room, 111s) == ["z from ann"]
}

test "an id that's set back starts afresh if it goes missing again" {
  var room = room_that_set_x_back()
  for id in ["p", "q"] { room.reject(id, "forged") }
  for id in ["t", "u"] { send(edit room, id, "x") }
  expect next_probe(edit room) == "x from ann at 120"
}

test "one silence from each of several sources sets no id back" {
  var room = TextRoom.new(with_rest_and_one_slot)
  for (id, need) in [("p", "x"), ("q", "x"), ("r", "y")] { send(edit room, id, need) }
  for source in ["bo", "cy"] { room.add_source(source) }
  expect poll(edit room) == ["x from ann"]
  expect poll(edit room, 10s) == ["x from bo"]
  expect poll(edit room, 20s) == ["x from cy"]
}

test "timeouts that use a try set no id back" {
  var room = TextRoom.new(Options { ..with_rest_and_one_slot, tries_per_source: 3 })
  send(edit room, "b", "x y")
  for elapsed in [0s, 10s, 20s] {
    expect poll(edit room, elapsed) == ["x from ann"]
    room.heard_from("ann")
  }
}

// README.md gives this and the next as limits.
test "a removed source's silences keep an id set back" {
  var room = TextRoom.new(with_rest_and_one_slot)
  for (id, need) in [("p", "x"), ("q", "x"), ("r", "y")] { send(edit room, id, need) }
  expect poll(edit room) == ["x from ann"]
  expect poll(edit room, 10s) == [] and room.source_status("ann") == :resting(at(40s))
  expect poll(edit room, 40s) == ["x from ann"]
  expect poll(edit room, 50s) == [] and room.source_status("ann") == :resting(at(110s))

  room.remove_source("ann")
  room.add_source("bo")
  expect poll(edit room, 51s) == ["y from bo"]

  send(edit room, "y", "", "bo")
  expect poll(edit room, 52s) == ["x from bo"]
}

test "two ids that are set back in step keep their sources, until one is heard from or removed" {
  var room = TextRoom.new(readme_options)
  send(edit room, "b", "x")
  send(edit room, "d", "y", "bo")
  room.decline("x", "bo")
  for elapsed in [0s, 40s, 110s, 240s, 490s] {
    expect poll(edit room, elapsed) == ["x from ann", "y from bo"]
    expect poll(edit room, elapsed + 10s) == []
  }

  if each(true, false) {
    room.heard_from("ann")
    expect poll(edit room, 501s) == ["x from ann", "y from ann"]
  } else {
    room.remove_source("bo")
    expect next_probe(edit room) == "x from ann at 800"
    expect next_probe(edit room) == "y from ann at 1110"
  }
}
