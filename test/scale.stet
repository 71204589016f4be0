// Runs the shapes of data that could take quadratic time or deep recursion, and prints how long
// each takes. It fails if one is far too slow. The number of items can be given as an argument.

import random
import waitroom { Options }
import ./harness { Cases, IntRoom, check, send, size_argument }

data Tally { released: Int = 0, rejected: Int = 0 }

// The items come from four sources.
fn deliver(edit room: IntRoom, id: Int, take needs: List<Int>) {
  send(edit room, id, needs, id % 4)
}

fn drain(edit room: IntRoom, edit tally: Tally) {
  while room.next() is some(outcome) {
    match outcome {
      :released(_) => tally.released += 1
      :rejected(_, _) => tally.rejected += 1
      :duplicate(_) | :conflict(_, _) => panic("each id is sent once")
    }
  }
}

// Sends these items, then answers one request at a time, and polls after each answer.
fn sync(tips: [Int], needs_of: fn(Int) -> List<Int>, options: Options = Options {}) -> Tally {
  var room = IntRoom.new(options), tally = Tally {}, asked = Deque<Int>()
  for id in tips { deliver(edit room, id, needs_of(id)) }
  loop {
    drain(edit room, edit tally)
    for request in room.poll(MonotonicTime.distant_past()) { asked.push_back(request.id) }
    id = asked.pop_front() else return tally
    deliver(edit room, id, needs_of(id))
  }
}

// Sends each item of a chain that starts at 1, in this order, and then ends it somehow.
fn chain(order: [Int], end: fn(edit IntRoom)) -> Tally {
  var room = IntRoom.new(), tally = Tally {}
  for id in order { deliver(edit room, id, [id - 1]) }
  end(edit room)
  drain(edit room, edit tally)
  tally
}

// Sends all the items in this order, and never polls.
fn load(order: [Int], needs_of: fn(Int) -> List<Int>) -> Tally {
  var room = IntRoom.new(), tally = Tally {}
  for id in order { deliver(edit room, id, needs_of(id)) }
  drain(edit room, edit tally)
  tally
}

// The same, with a poll after each item. A request is only answered when its item's turn comes.
fn load_and_poll(order: [Int], needs_of: fn(Int) -> List<Int>, options: Options) -> Tally {
  var room = IntRoom.new(options), tally = Tally {}
  for id in order {
    deliver(edit room, id, needs_of(id))
    _ = room.poll(MonotonicTime.distant_past())
  }

  drain(edit room, edit tally)
  tally
}

// Sends a chain, oldest first, whose items each need a file too. The files come at half the pace.
fn chain_with_files(order: [Int], options: Options) -> Tally {
  var room = IntRoom.new(options), tally = Tally {}, asked = Deque<Int>()
  for id in order {
    deliver(edit room, id, before(id, [1]) + [-id])
    if id % 2 == 0 and asked.pop_front() is some(file) { deliver(edit room, file, []) }
    for request in room.poll(MonotonicTime.distant_past()) { asked.push_back(request.id) }
  }

  for id in order {
    if room.status(-id) != :parked { deliver(edit room, -id, []) }
  }

  drain(edit room, edit tally)
  tally
}

// Sends a chain of this many even ids that ends at 0, and one of odd ids that ends at -1. That one
// is an item longer, so -1 has to be requested first, though 0 has been missing for longer.
fn rival_chains(length: Int) -> Tally {
  var room = IntRoom.new(Options { max_open: 1 }), tally = Tally {}
  for id in reverse 1..=2 * length + 1 { deliver(edit room, id, [id - 2]) }
  asked = room.poll(MonotonicTime.distant_past()).map(request => request.id)
  check(asked == [-1], "the id that blocks the most goes first")

  for id in [-1, 0] { deliver(edit room, id, []) }
  drain(edit room, edit tally)
  tally
}

fn time_tally(edit cases: Cases, name: Str, expected: Tally, run: fn() -> Tally) {
  // The slowest case takes a tenth of this. A search of the whole graph for each item goes over.
  limit = 1s + 1ms * (expected.released + expected.rejected)
  cases.time(name, limit, _ => {
    tally = run()
    check(tally == expected, "{name} gives {expected}, and not {tally}")
  })
}

// The ids that are these distances before an id. The first id is 1.
fn before(id: Int, distances: [Int]) -> List<Int> {
  distances.map(distance => id - distance).filter(need => need >= 1)
}

fn near_and_far(id: Int) -> List<Int> {
  var rng = random.new(u64(id))
  before(id, [1 + rng.below(10), 1 + rng.below(1_000), 1 + rng.below(id)])
}

fn main() -> u8 {
  n = size_argument() else 100_000
  all = Tally { released: n }
  ids = List.filled_by(n, i => i + 1)
  tips = ids.last_items(100)
  var shuffled = copy ids, rng = random.new(1)
  rng.shuffle(edit shuffled)

  var cases = Cases.new()
  time_tally(edit cases, "a chain, oldest first", Tally { released: n + 1 }, () => {
    chain(ids, (edit room) => deliver(edit room, 0, []))
  })

  time_tally(edit cases, "a shuffled chain, rejected", Tally { rejected: n }, () => {
    chain(shuffled, (edit room) => room.reject(0, "forged"))
  })

  time_tally(edit cases, "one long loop", Tally { rejected: n + 1 }, () => {
    chain(shuffled, (edit room) => deliver(edit room, 0, [n]))
  })

  time_tally(edit cases, "a shuffled narrow history", all, () => {
    load(shuffled, id => before(id, [1, 5]))
  })

  time_tally(edit cases, "a shuffled wide history", all, () => {
    load(shuffled, id => before(id, [100, 101]))
  })

  time_tally(edit cases, "shuffled, with needs near and far", all, () => {
    load(shuffled, near_and_far)
  })

  time_tally(edit cases, "a shuffled narrow history, with polls and a low count limit", all, () => {
    load_and_poll(shuffled, id => before(id, [1, 5]), Options { count_limit: 10 })
  })

  time_tally(
    edit cases,
    "a chain whose items each need a file, with a low count limit",
    Tally { released: 2 * n },
    () => chain_with_files(ids, Options { count_limit: 10 }),
  )

  time_tally(
    edit cases,
    "two chains that differ by one item",
    Tally { released: 2 * n + 3 },
    () => rival_chains(n),
  )

  time_tally(edit cases, "100 chains, from their tips", all, () => {
    sync(tips, id => before(id, [100]))
  })

  time_tally(edit cases, "orphans with a parent each", all, () => {
    sync(ids[n / 2..], id => before(id, [n / 2]))
  })

  time_tally(edit cases, "one parent of all", all, () => {
    sync(ids[1..], id => if id > 1 { [1] } else { [] })
  })

  time_tally(edit cases, "one child of all", all, () => {
    sync([1], id => if id == 1 { copy ids[1..] } else { [] })
  })

  time_tally(edit cases, "a narrow history with merges", all, () => {
    sync([n], id => before(id, [1, 5]))
  })

  time_tally(edit cases, "a wide history with merges, and a count limit", all, () => {
    sync(tips, id => before(id, [100, 101]), Options { count_limit: 1_000 })
  })

  cases.exit_code()
}
