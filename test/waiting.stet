// Checks that polls stay fast while very many ids wait for a source that can't take them. The
// number of ids can be given as an argument.

import random
import waitroom { Options }
import ./harness { Cases, IntRoom, check, send, size_argument }

const ann = 0
const bo = 1

// The id of the item that needs all the waiting ids, which count up from 1.
const hub = 0

fn poll(edit room: IntRoom, elapsed: Duration) -> List<(Int, Int)> {
  room.poll(MonotonicTime.distant_past() + elapsed).map(request => (request.id, request.source))
}

// A room in which ann has sent the hub and has been asked for this many ids, and bo has declined
// all.
fn room_that_waits(n: Int, options: Options, asked: Int, elapsed: Duration) -> IntRoom {
  var room = IntRoom.new(options)
  send(edit room, hub, List.filled_by(n, i => i + 1), ann)
  check(poll(edit room, 0s).size == asked, "ann is asked")
  check(poll(edit room, elapsed) == [], "ann takes no more")
  room.add_source(bo)
  for id in 1..=n { room.decline(id, bo) }
  room
}

// Has a source send an item that needs a new id and these, and then be asked for that id alone.
fn serve_one(edit room: IntRoom, round: Int, also_needs: [Int], source: Int, elapsed: Duration) {
  id = -2 * round
  send(edit room, id + 1, [id] + also_needs, source)
  check(poll(edit room, elapsed) == [(id, source)], "only the new id is requested")
  send(edit room, id, [], source)
}

// The ids wait for ann's rest to end, while bo serves new items. If those need the hub too, each
// changes every waiting id's count.
fn while_ann_rests(n: Int, also_needs: [Int]) {
  var room = room_that_waits(n, Options { rest: 30s }, 16, 10s)
  for round in 1..=n { serve_one(edit room, round, also_needs, bo, 11s) }
}

// Every waiting id can be taken after each of ann's answers, and none once she has been asked
// again.
fn while_ann_takes_one_at_a_time(n: Int) {
  var room = room_that_waits(n, Options { max_open_per_source: 1 }, 1, 0s)
  for id in 1..n {
    serve_one(edit room, id, [], bo, 0s)
    send(edit room, id, [], ann)
    check(poll(edit room, 0s) == [(id + 1, ann)], "ann is asked for the next")
  }
}

// Each id is set back by its second silence, and the first 16 have had one already.
fn probed_in(round: Int) -> Int {
  if round <= 16 { round } else { 17 + (round - 17) / 2 }
}

fn while_ann_is_probed(n: Int) {
  var room = room_that_waits(n, Options { rest: 30s, max_rest: 30s }, 16, 10s)
  for round in 1..=n {
    check(poll(edit room, 40s * round) == [(probed_in(round), ann)], "ann is probed")
    serve_one(edit room, round, [], bo, 40s * round + 10s)
  }
}

// Each of her probes fails at once, and so does bo's first request for each new id.
fn while_requests_fail(n: Int) {
  var room = room_that_waits(n, Options { rest: 30s, max_rest: 30s }, 16, 10s)
  for round in 1..=n {
    (id, elapsed) = (-2 * round, 40s * round)
    check(poll(edit room, elapsed) == [(probed_in(round), ann)], "ann is probed")
    room.failed(probed_in(round), ann)
    send(edit room, id + 1, [id], bo)
    check(poll(edit room, elapsed) == [(id, bo)], "only the new id is requested")
    room.heard_from(bo)
    room.failed(id, bo)
    check(poll(edit room, elapsed) == [(id, bo)], "it's requested again")
    send(edit room, id, [], bo)
  }
}

// The first id keeps its place, so each is asked for twice running, while all the others wait.
fn while_each_fails_once(n: Int) {
  var room = room_that_waits(n, Options { max_open: 1 }, 1, 0s)
  for id in 1..n {
    room.failed(id, ann)
    check(poll(edit room, 0s) == [(id, ann)], "ann is asked again")
    send(edit room, id, [], ann)
    check(poll(edit room, 0s) == [(id + 1, ann)], "ann is asked for the next")
  }
}

// Each of them takes one of the waiting ids, and is then full.
fn while_sources_join(n: Int) {
  var room = room_that_waits(n, Options { max_open: n, max_open_per_source: 1 }, 1, 0s)
  for source in 2..1_000 {
    room.add_source(source)
    check(poll(edit room, 0s) == [(source, source)], "the new source is asked")
  }
}

// Twenty sources are full, and hardly any two ids have been declined by the same ones.
fn while_ids_wait_for_different_sources(n: Int) {
  var room = room_that_waits(n, Options { max_open: 100, max_open_per_source: 1 }, 1, 0s)
  var rng = random.new(1)
  for source in 2..22 { room.add_source(source) }
  check(poll(edit room, 0s).size == 20, "each new source is asked")
  for id in 22..=n {
    for source in 2..22 {
      if rng.below(2) == 0 { room.decline(id, source) }
    }
  }

  for round in 1..=n { serve_one(edit room, round, [], bo, 0s) }
}

// A history with merges takes quadratic time to count. Ann stays on trial, and is nobody's first
// pick.
fn with_no_choice_to_make(n: Int) {
  var room = IntRoom.new(Options { rest: 30s }), asked = Deque<Int>()
  send(edit room, -1, [-2], ann)
  for elapsed in [0s, 10s] { _ = poll(edit room, elapsed) }
  send(edit room, -2, [], bo)
  asked.push_back(n)
  while asked.pop_front() is some(id) {
    send(edit room, id, [id - 1, id - 5].filter(need => need >= 1), bo)
    for (need, _) in poll(edit room, 40s) { asked.push_back(need) }
  }

  check(room.status(1) == :parked and room.source_status(ann) == :on_trial, "bo sends them all")
}

fn main() -> u8 {
  n = size_argument() else 100_000

  // The slowest case takes under a tenth of this. A look at every waiting id in each poll goes
  // over.
  limit = 1s + 100us * n
  var cases = Cases.new()
  cases.time("ann rests", limit, _ => while_ann_rests(n, []))
  cases.time("ann rests, and the counts keep changing", limit, _ => while_ann_rests(n, [hub]))
  cases.time("ann takes one at a time", limit, _ => while_ann_takes_one_at_a_time(n))
  cases.time("ann is probed", limit, _ => while_ann_is_probed(n))
  cases.time("ann's probes fail", limit, _ => while_requests_fail(n))
  cases.time("each id's first request fails", limit, _ => while_each_fails_once(n))
  cases.time("sources join", limit, _ => while_sources_join(n))
  cases.time("ids wait for different sources", limit, _ => while_ids_wait_for_different_sources(n))
  cases.time("a source is on trial, with no choice to make", limit, _ => with_no_choice_to_make(n))
  cases.exit_code()
}
