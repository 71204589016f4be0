import waitroom { Options }
import ./helpers { TextRoom, at, b_is_rejected, drain, poll, room_that_asked_ann, send }

const with_rest = Options { rest: 30s }

fn ann_rests_until(room: TextRoom, end: Duration) -> Bool {
  room.source_status("ann") == :resting(at(end))
}

test "a silent source rests twice as long each time, up to max_rest, and loses no try" {
  var room = room_that_asked_ann(Options { rest: 30s, max_rest: 100s })
  expect poll(edit room, 10s) == [] and ann_rests_until(room, 40s)
  expect room.next_deadline() == at(40s)
  expect poll(edit room, 40s - 1us) == [] and ann_rests_until(room, 40s)
  expect poll(edit room, 40s) == ["a from ann"] and room.source_status("ann") == :on_trial
  expect poll(edit room, 50s) == [] and ann_rests_until(room, 110s)
  expect poll(edit room, 110s) == ["a from ann"]
  expect poll(edit room, 120s) == [] and ann_rests_until(room, 220s) and drain(edit room) == []

  send(edit room, "a")
  expect room.source_status("ann") == :awake and drain(edit room) == ["a", "b"]
}

test "a source that sends keep-alives uses up its tries, and never rests" {
  var room = room_that_asked_ann(with_rest)
  room.heard_from("ann")
  expect poll(edit room, 10s) == ["a from ann"] and room.source_status("ann") == :awake
  room.heard_from("ann")
  expect poll(edit room, 20s) == [] and room.source_status("ann") == :awake
  expect drain(edit room) == [b_is_rejected]
}

test "only the requests sent since a source was last heard from are silent" {
  var room = room_that_asked_ann(with_rest)
  send(edit room, "d", "e")
  expect poll(edit room, 5s) == ["e from ann"]
  expect poll(edit room, 10s) == ["a from ann"] and room.source_status("ann") == :awake
  expect poll(edit room, 15s) == [] and ann_rests_until(room, 45s)
  expect room.status("a") == :requested
  expect poll(edit room, 20s) == [] and ann_rests_until(room, 45s)
  expect poll(edit room, 45s) == ["a from ann"]

  room.heard_from("ann")
  expect poll(edit room, 55s) == ["e from ann"] and drain(edit room) == [b_is_rejected]
}

test "adding a resting source changes nothing, but one that's removed comes back awake" {
  var room = room_that_asked_ann(with_rest)
  expect poll(edit room, 10s) == [] and ann_rests_until(room, 40s)
  room.add_source("ann")
  expect ann_rests_until(room, 40s)

  room.remove_source("ann")
  expect room.source_status("ann") == :unknown
  room.heard_from("ann")
  expect room.source_status("ann") == :unknown

  room.add_source("ann")
  expect room.source_status("ann") == :awake and poll(edit room, 11s) == ["a from ann"]
  expect poll(edit room, 21s) == [] and ann_rests_until(room, 51s)
}

test "ids wait for a resting source that has a try left, and it's probed with just one" {
  var room = TextRoom.new(with_rest)
  send(edit room, "b", "x y z")
  room.add_source("bo")
  expect poll(edit room) == ["x from ann", "y from ann", "z from ann"]
  expect poll(edit room, 10s) == ["x from bo", "y from bo", "z from bo"]
  expect ann_rests_until(room, 40s)

  for id in ["x", "y", "z"] { room.decline(id, "bo") }
  expect poll(edit room, 11s) == [] and drain(edit room) == []
  expect poll(edit room, 40s) == ["x from ann"]

  send(edit room, "x")
  expect poll(edit room, 41s) == ["y from ann", "z from ann"]
}

test "an id that waits for a resting source takes no slot" {
  var room = TextRoom.new(Options { rest: 30s, max_open: 1 })
  for i, need in ["x", "x", "y"] { send(edit room, "item{i}", need) }
  room.add_source("bo")
  expect poll(edit room) == ["x from ann"] and poll(edit room, 10s) == ["x from bo"]
  room.decline("x", "bo")
  expect poll(edit room, 11s) == ["y from bo"]
  send(edit room, "y", "", "bo")
  expect poll(edit room, 12s) == [] and room.next_deadline() == at(40s)
  expect poll(edit room, 40s) == ["x from ann"]
}

test "any item or decline wakes a source, and its next rest is the shortest again" {
  var room = room_that_asked_ann(with_rest)
  for elapsed in [10s, 40s, 50s] { _ = poll(edit room, elapsed) }
  expect ann_rests_until(room, 110s)

  match each(0..4) {
    0 => send(edit room, "b", "a")
    1 => send(edit room, "b c")
    2 => room.decline("unheard of", "ann")
    else => room.heard_from("ann")
  }

  expect room.source_status("ann") == :awake and poll(edit room, 51s) == ["a from ann"]
  expect poll(edit room, 61s) == [] and ann_rests_until(room, 91s)
}

test "a probe whose id turns up elsewhere leaves its source on trial" {
  var room = room_that_asked_ann(with_rest)
  send(edit room, "d", "c e", "bo")
  room.remove_source("bo")
  expect poll(edit room, 10s) == [] and poll(edit room, 40s) == ["a from ann"]

  room.mark_present("a")
  expect room.source_status("ann") == :on_trial and poll(edit room, 41s) == ["c from ann"]
  expect poll(edit room, 51s) == [] and ann_rests_until(room, 111s)
}

test "a request from before the rest holds up the probe, but its timeout starts no rest" {
  var room = room_that_asked_ann(Options { rest: 1s })
  send(edit room, "d", "c", "bo")
  room.remove_source("bo")
  expect poll(edit room, 5s) == ["c from ann"]
  expect poll(edit room, 10s) == [] and ann_rests_until(room, 11s)
  expect poll(edit room, 11s) == [] and room.source_status("ann") == :on_trial
  expect poll(edit room, 15s) == ["a from ann"] and room.source_status("ann") == :on_trial
  expect poll(edit room, 25s) == [] and ann_rests_until(room, 27s)
}

test "the end of a rest is only a deadline while an id is missing" {
  var room = room_that_asked_ann(Options { rest: 5s })
  room.add_source("bo")
  expect poll(edit room, 10s) == ["a from bo"] and room.next_deadline() == at(20s)

  send(edit room, "d", "c", "bo")
  expect room.next_deadline() == at(15s)

  for id in ["a", "c"] { send(edit room, id, "", "bo") }
  expect room.next_deadline() is none and ann_rests_until(room, 15s)
}

test "the first rest is no longer than max_rest either" {
  var room = room_that_asked_ann(Options { rest: 10m })
  expect poll(edit room, 10s) == [] and ann_rests_until(room, 310s)
}

test "removing a source that stays silent lets the others settle the id" {
  var room = room_that_asked_ann(with_rest)
  room.add_source("bo")
  room.decline("a", "bo")
  for hour in 1..=100 { _ = poll(edit room, 1h * hour) }
  expect drain(edit room) == []

  room.remove_source("ann")
  expect poll(edit room, 101h) == [] and drain(edit room) == [b_is_rejected]
}
