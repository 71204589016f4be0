import random

type Plain = Map<Int, (Rank, Set<Int>)>

// The first entry that one of these sources isn't spent for, by the plainest search.
fn plain_first(plain: Plain, ready: [Int]) -> Rank? {
  open = plain.values().filter(((_, spent)) => ready.any(source => not spent.has(source)))
  open.map(((rank, _)) => rank).min()
}

// The referee's rooms seldom pass over enough ids to make a deep tree.
test "the first id that a source can take is found, as ids come, move and go" (seed: u64) {
  set_time_limit(120s)
  var rng = random.new(seed), passed = Passed<Int, Int>.new(), plain = Plain()
  sources: List<Int> = [0, 1, 2, 3]
  serial_count = 1 + rng.below(60)
  for _ in 0..150 {
    serial = rng.below(serial_count)
    rank = Rank { priority: Priority.counted(rng.below(2), rng.below(8)), serial }
    match rng.below(4) {
      0 => {
        passed.remove(serial)
        plain.swap_remove(serial)
      }
      1 => {
        passed.move_to(rank)
        if edit plain.get(serial) is some(entry) { entry.0 = rank }
      }
      else => {
        spent = Set.of(sources.filter(_ => rng.below(4) > 0))
        passed.put(rank, 100 + serial, spent)
        plain[serial] = (rank, spent)
      }
    }

    ready = sources.filter(_ => rng.below(3) == 0)
    expected = plain_first(plain, ready).map(first => (first, 100 + first.serial))
    expect passed.first(Set.of(sources), source => ready.has(source)) == expected
    expect passed.is_empty() == plain.is_empty()
  }
}
