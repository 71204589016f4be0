import random
import waitroom { Item, Options, Room }
import ./helpers { at, readme_options }

type Mirror = north | south | west

data Run {
  released: Int = 0,
  rejected: Int = 0,
  answered: Map<Mirror, Int> = Map(),
  lost: Int = 0,
  took: Duration = 0s,
}

// How many requests in a hundred are lost outside the outage, and whether `failed` is called for
// each one that's lost.
data Losses { percent: Int = 0, are_reported: Bool = false }

const commit_count = 20_000
const branch_count = 16

fn commit(id: Int, source: Mirror) -> Item<Int, Mirror, Int> {
  needs: List<Int> = if id >= branch_count { [id - branch_count] } else { [] }
  Item { value: id, provides: [id], needs, source }
}

// Syncs some branches from their tips, and only polls after a change or at `next_deadline`. Each
// round of answers takes 100ms, and what's sent during the outage is lost. It starts at 100s.
fn sync(options: Options, outage: Duration, losses: Losses = Losses {}) -> Run {
  var room = Room<Int, Mirror, Int>.new(options), run = Run {}, now = at(0s), rng = random.new(1)
  for mirror in Mirror.all { room.add_source(mirror) }
  for id in commit_count - branch_count..commit_count { room.submit(commit(id, :north)) }
  loop {
    requests = room.poll(now)
    is_down = at(100s) <= now < at(100s + outage)
    for request in requests {
      if is_down or rng.below(100) < losses.percent {
        run.lost += 1
        if losses.are_reported { room.failed(request.id, request.source) }
      } else {
        room.submit(commit(request.id, request.source))
        run.answered.increment(request.source)
      }
    }

    while room.next() is some(outcome) {
      if outcome is :released(_) { run.released += 1 } else { run.rejected += 1 }
    }

    if room.size() == 0 { return Run { ..run, took: now - at(0s) } }
    now = if requests.is_empty() or (is_down and not losses.are_reported) {
      room.next_deadline() else panic("the sync has stalled")
    } else {
      now + 100ms
    }
  }
}

test "with the defaults, an outage drops what's parked, and one mirror does all the work" {
  set_time_limit(120s)
  run = sync(Options {}, 70s)
  expect run.released == 0 and run.rejected == 16_016 and run.answered.keys() == [:north]
}

test "with the README's options, a sync outlasts an outage, and the mirrors share the work" {
  set_time_limit(120s)
  run = sync(readme_options, each(0s, 70s, 24h))
  expect run.released == commit_count and run.rejected == 0
  expect Mirror.all.all(mirror => run.answered[mirror] > commit_count / 5)
}

test "when one request in twenty is lost, saying so keeps a sync near its usual time" {
  set_time_limit(120s)
  options = each(Options {}, readme_options)
  healthy = sync(options, 0s)
  waited = sync(options, 0s, Losses { percent: 5 })
  reported = sync(options, 0s, Losses { percent: 5, are_reported: true })
  expect reported.released == commit_count and reported.rejected == 0
  expect waited.took > healthy.took * 7 and reported.took < healthy.took * 3 / 2
}

test "with the README's options, a sync outlasts an outage in which every request fails at once" {
  set_time_limit(120s)
  outage = each(70s, 24h)
  run = sync(readme_options, outage, Losses { are_reported: true })
  expect run.released == commit_count and run.rejected == 0

  // Besides the first round and the short rests, each mirror is only probed once in five minutes.
  expect run.lost <= branch_count + Mirror.all.size * (4 + outage.seconds() / 300)
}
