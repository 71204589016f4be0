// Checks that a sync stays fast when one item needs very many ids, or very many items need one id.

import waitroom { Options, Request }
import ./harness { Cases, Deadline, IntRoom, TooSlow, check, send }

const ann = 0
const bo = 1
const cy = 2
const readme_options = Options { rest: 30s, max_open_per_source: 6, count_limit: 1_000 }
const limited = Options { count_limit: 1_000 }

// The slowest case takes a tenth of this, and one that takes quadratic time goes over.
const time_limit = 10s

type Sync {
  room: IntRoom,
  deadline: Deadline,
  asked: Deque<Request<Int, Int>> = Deque(),
  released: Int = 0,
  rejected: Int = 0,
}

fn Sync.send(edit self, id: Int, take needs: List<Int>, source: Int = ann) {
  send(edit @room, id, needs, source)
}

// Polls the room, and takes all that it hands back.
fn Sync.poll(edit self, elapsed: Duration = 0s) {
  for request in @room.poll(MonotonicTime.distant_past() + elapsed) { @asked.push_back(request) }
  while @room.next() is some(outcome) {
    if outcome is :released(_) { @released += 1 }
    if outcome is :rejected(_, _) { @rejected += 1 }
  }

  @deadline.enforce()
}

fn Sync.oldest_request(edit self) -> Request<Int, Int> {
  @asked.pop_front() else panic("the sync has stalled")
}

// Files have negative ids.
fn files(count: Int) -> List<Int> { List.filled_by(count, i => -1 - i) }

// Each of bo's items needs ann's base, and a file that nobody has.
fn lost_files_over_a_base(edit sync: Sync) {
  sync.send(0, files(100_000))
  for id in 1..=5_000 { sync.send(id, [0, 5_000 + id], bo) }
  for file in files(100_000) { sync.room.decline(file, bo) }
  for id in 1..=5_000 { sync.room.decline(5_000 + id, ann) }
  sync.poll()
  while sync.room.size() > 0 {
    Request { id, source, .. } = sync.oldest_request()
    if source == ann { sync.send(id, []) } else { sync.room.decline(id, bo) }
    sync.poll()
  }

  check(sync.released == 100_001 and sync.rejected == 5_000, "only bo's items are rejected")
}

// A chain grows on one of two snapshots, while their files are fetched.
fn chain_over_two_snapshots(edit sync: Sync) {
  for id in [1, 2] { sync.send(id, files(10_000)) }
  sync.poll()
  for round in 0..10_000 {
    if round < 1_000 { sync.send(3 + round, [2 + round]) }
    sync.send(sync.oldest_request().id, [])
    sync.poll()
  }

  check(sync.released == 11_002, "all are released")
}

// The same, but no two files are needed by just the same items.
fn chain_over_tagged_files(edit sync: Sync) {
  for id in [1, 2] { sync.send(id, files(2_000)) }
  for file in files(2_000) { sync.send(10_000 - file, [file]) }
  for round in 0..1_000 {
    sync.send(3 + round, [2 + round])
    sync.poll()
    sync.send(sync.oldest_request().id, [])
  }
}

// How the item 0 and its fellows need the files, and what keeps happening to what needs that item.
type Base = one_item | two_snapshots | overlapping_snapshots | layers
type Churn = fan_grows | chain_grows | files_are_lost | replies_are_rejected

fn Sync.send_base(edit self, base: Base, all: [Int]) {
  tenth = all.size / 10
  match base {
    :one_item => @send(0, copy all)
    :two_snapshots => for id in 0..2 { @send(id, copy all) }
    :overlapping_snapshots => for id in 0..5 { @send(id, copy all[id * tenth..(id + 6) * tenth]) }
    :layers => {
      @send(0, [1, 2, 3, 4, 5])
      for id in 0..5 {
        @send(id + 1, copy all[2 * id * tenth..2 * (id + 1) * tenth])
      }
    }
  }
}

// In each round, what most of the files block changes, and one of them arrives. bo lacks two in
// three, and only says so once they've been counted.
fn churn_over_a_base(edit sync: Sync, base: Base, churn: Churn) {
  all = files(100_000)
  sync.room.add_source(bo)
  sync.send_base(base, all)
  sync.poll()
  for file in all.filter(file => file % 3 != 0 and sync.room.status(file) == :missing) {
    sync.room.decline(file, bo)
  }

  for id in 10..2_010 {
    match churn {
      :fan_grows => sync.send(id, [0])
      :chain_grows => sync.send(id, [if id == 10 { 0 } else { id - 1 }])
      :files_are_lost => {
        sync.send(id, [0, 10_000 + id])
        sync.room.decline(10_000 + id, ann)
        sync.poll()
        sync.room.decline(10_000 + id, bo)
      }
      :replies_are_rejected => {
        sync.send(id, [0])
        sync.poll()
        if id % 4 > 0 { sync.room.reject(id, "forged") }
      }
    }

    Request { id: file, source, .. } = sync.oldest_request()
    sync.send(file, [], source)
    sync.poll()
  }

  check(sync.released == 2_000, "each file that was sent is released")
}

// Only ann may have the id that all her items need, and each request for it fails at once.
fn failures_under_a_crowd(edit sync: Sync) {
  for id in 1..=100_000 {
    sync.send(id, [0])
    if id == 1 {
      for source in [bo, cy] {
        sync.room.add_source(source)
        sync.room.decline(0, source)
      }
    }

    sync.poll(1ms * id)
    request = sync.oldest_request()
    check(request.id == 0 and request.source == ann, "ann is asked each time")
    sync.room.failed(0, ann)
  }

  check(sync.room.size() == 100_000, "all are still parked")
}

// How each request ends, and what else happens to the items that need its id.
type Ending = failure | timeout | reconnection
type Crowd = grows | is_copied | loses_its_oldest

// Each of ann's items needs the same ids, which never arrive. bo and cy are asked for them too.
fn retries_under_a_crowd(edit sync: Sync, ids: [Int], ending: Ending, crowd: Crowd) {
  for source in [bo, cy] { sync.room.add_source(source) }
  for id in 1..=100_000 {
    sync.send(id, copy ids)
    match crowd {
      :grows => {}
      :is_copied => sync.send(1 + id / 2, copy ids, bo)
      :loses_its_oldest => if id % 4 == 0 { sync.room.reject(id / 4, "forged") }
    }

    sync.poll(10s * id)
    check(not sync.asked.is_empty(), "each poll asks again")
    while sync.asked.pop_front() is some(request) {
      match ending {
        :failure => sync.room.failed(request.id, request.source)
        :timeout => {}
        :reconnection => {
          sync.room.remove_source(request.source)
          sync.room.add_source(request.source)
        }
      }
    }
  }
}

// Six long chains keep ann busy, so each poll weighs up the id 0, and has no room for it.
fn crowd_awaits_its_turn(edit sync: Sync) {
  for id in 300_001..=600_006 { sync.send(id, [id - 6]) }
  for id in 1..=50_000 { sync.send(1_000_000 + id, [0]) }
  for _ in 0..200_000 {
    sync.poll()
    id = sync.oldest_request().id
    check(id != 0, "the chains go first")
    sync.send(id, [id - 6])
  }
}

fn time_sync(edit cases: Cases, name: Str, options: Options, run: fn(edit Sync) fails TooSlow) {
  cases.time(name, time_limit, deadline => {
    var sync = Sync { room: IntRoom.new(options), deadline }
    run(edit sync)
  })
}

fn main() -> u8 {
  var cases = Cases.new()
  time_sync(edit cases, "lost files over a base", readme_options, lost_files_over_a_base)
  time_sync(edit cases, "a chain over two snapshots", limited, chain_over_two_snapshots)
  time_sync(edit cases, "a chain over tagged files", limited, chain_over_tagged_files)
  time_sync(edit cases, "failures under a crowd", readme_options, failures_under_a_crowd)
  for (label, options) in [("defaults", Options {}), ("README's options", readme_options)] {
    for base in Base.all {
      for churn in Churn.all {
        name = "{churn.name} over {base.name}, with the {label}"
        time_sync(
          edit cases,
          name,
          options,
          (edit sync) => churn_over_a_base(edit sync, base, churn),
        )
      }
    }
  }

  // Two ids can be requested at once, so three have to be counted.
  tireless = Options { ..limited, max_open: 2, tries_per_source: 100_000 }
  for id_count in [1, 3] {
    for ending in Ending.all {
      for crowd in Crowd.all {
        name = "{ending.name} for {id_count} under a crowd that {crowd.name}"
        time_sync(edit cases, name, tireless, (edit sync) => {
          retries_under_a_crowd(edit sync, files(id_count), ending, crowd)
        })
      }
    }
  }

  paced = Options { max_open_per_source: 6 }
  time_sync(edit cases, "a crowd awaits its turn", paced, crowd_awaits_its_turn)
  cases.exit_code()
}
