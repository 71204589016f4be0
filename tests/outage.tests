import waitroom { Item, Options, Room }
import ./helpers { at }

type Mirror = north | south | west
data Run { released: Int = 0, rejected: Int = 0, answered: Map<Mirror, Int> = Map() }

const commit_count = 20_000
const branch_count = 16

fn commit(id: Int, source: Mirror) -> Item<Int, Mirror, Int> {
  needs: List<Int> = if id >= branch_count { [id - branch_count] } else { [] }
  Item { value: id, provides: [id], needs, source }
}

// Syncs some branches from their tips, and only polls after an answer or at `next_deadline`. Each
// round of answers takes 100ms, and what's sent during the outage is lost. It starts at 100s.
fn sync(options: Options, outage: Duration) -> Run {
  var room = Room<Int, Mirror, Int>.new(options), run = Run {}, now = at(0s)
  for mirror in Mirror.all { room.add_source(mirror) }
  for id in commit_count - branch_count..commit_count { room.submit(commit(id, :north)) }
  loop {
    requests = room.poll(now)
    is_down = at(100s) <= now < at(100s + outage)
    for request in requests {
      if is_down { continue }
      room.submit(commit(request.id, request.source))
      run.answered.increment(request.source)
    }

    while room.next() is some(outcome) {
      if outcome is :released(_) { run.released += 1 } else { run.rejected += 1 }
    }

    if room.size() == 0 { return run }
    now = if is_down or requests.is_empty() {
      room.next_deadline() else panic("the sync has stalled")
    } else {
      now + 100ms
    }
  }
}

test "with the defaults, an outage drops what's parked, and one mirror does all the work" {
  set_time_limit(120s)
  run = sync(Options {}, 70s)
  expect run.released == 0 and run.rejected == 16_016 and run.answered.keys() == [:north]
}

test "with the README's options, a sync outlasts an outage, and the mirrors share the work" {
  set_time_limit(120s)
  options = Options { rest: 30s, max_open_per_source: 6, count_limit: 1_000 }
  run = sync(options, each(0s, 70s, 24h))
  expect run.released == commit_count and run.rejected == 0
  expect Mirror.all.all(mirror => run.answered[mirror] > commit_count / 5)
}
