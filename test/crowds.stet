// Checks that a sync stays fast when one item needs very many ids, or very many items need one id.

import waitroom { Item, Options, Request, Room }

const ann = 0
const bo = 1
const readme_options = Options { rest: 30s, max_open_per_source: 6, count_limit: 1_000 }
const limited = Options { count_limit: 1_000 }

// The slowest case takes a tenth of this, and one that takes quadratic time goes over.
const time_limit = 10s

type TooSlow {}

type Sync {
  room: Room<Int, Int, Int>,
  give_up_at: MonotonicTime,
  asked: Deque<Request<Int, Int>> = Deque(),
  released: Int = 0,
  rejected: Int = 0,
}

fn Sync.send(edit self, id: Int, take needs: List<Int>, source: Int = ann) {
  @room.submit(Item { value: id, provides: [id], needs, source })
}

// Polls the room, and takes all that it hands back.
fn Sync.poll(edit self, elapsed: Duration = 0s) {
  for request in @room.poll(MonotonicTime.distant_past() + elapsed) { @asked.push_back(request) }
  while @room.next() is some(outcome) {
    if outcome is :released(_) { @released += 1 } else { @rejected += 1 }
  }

  if Clock.monotonic() > @give_up_at { fail TooSlow {} }
}

fn Sync.oldest_request(edit self) -> Request<Int, Int> {
  @asked.pop_front() else panic("the sync has stalled")
}

// Files have negative ids.
fn files(count: Int) -> List<Int> { List.filled_by(count, i => -1 - i) }

fn check(holds: Bool, rule: Str) {
  if not holds { panic("expected that {rule}") }
}

// Each of bo's items needs ann's base, and a file that nobody has.
fn lost_files_over_a_base(edit sync: Sync) {
  sync.send(0, files(100_000))
  for id in 1..=5_000 { sync.send(id, [0, 5_000 + id], bo) }
  for file in files(100_000) { sync.room.decline(file, bo) }
  for id in 1..=5_000 { sync.room.decline(5_000 + id, ann) }
  sync.poll()
  while sync.room.size() > 0 {
    Request { id, source, .. } = sync.oldest_request()
    if source == ann { sync.send(id, []) } else { sync.room.decline(id, bo) }
    sync.poll()
  }

  check(sync.released == 100_001 and sync.rejected == 5_000, "only bo's items are rejected")
}

// A chain grows on one of two snapshots, while their files are fetched.
fn chain_over_two_snapshots(edit sync: Sync) {
  for id in [1, 2] { sync.send(id, files(10_000)) }
  sync.poll()
  for round in 0..10_000 {
    if round < 1_000 { sync.send(3 + round, [2 + round]) }
    sync.send(sync.oldest_request().id, [])
    sync.poll()
  }

  check(sync.released == 11_002, "all are released")
}

fn is_fast(name: Str, options: Options, run: fn(edit Sync) fails TooSlow) -> Bool {
  start = Clock.monotonic()
  var sync = Sync { room: Room.new(options), give_up_at: start + time_limit }
  run(edit sync) catch _ {
    Console.print("{name}: too slow")
    return false
  }

  Console.print("{name}: {(Clock.monotonic() - start).ms()} ms")
  true
}

fn main() -> u8 {
  var verdicts = List<Bool>()
  verdicts.push(is_fast("lost files over a base", readme_options, lost_files_over_a_base))
  verdicts.push(is_fast("a chain over two snapshots", limited, chain_over_two_snapshots))
  if verdicts.has(false) { 1 } else { 0 }
}
