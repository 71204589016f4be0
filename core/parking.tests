import random

type IntParking = Parking<Int, Int, Int>

// The length of the shortest way from an id back to itself, by the plainest search.
fn loop_length(needs: Map<Int, List<Int>>, start: Int) -> Int? {
  var reached = Set.of([start])
  for length in 1..=needs.size {
    reached = Set.of(reached.keys().flat_map(id => needs.get(id) else []))
    if reached.has(start) { return length }
  }

  none
}

fn is_in_line(parking: IntParking) -> Bool {
  parking.items.all((_, parked) => parked.item.needs.all(id => {
    provider = parking.provider(id) else return true
    parking.line.position(parking.items[provider].place) < parking.line.position(parked.place)
  }))
}

// These graphs are deeper than the referee's, so that the search takes several turns.
test "each item is fitted in after its needs, or else is on a shortest loop" (seed: u64) {
  set_time_limit(120s)
  var rng = random.new(seed), ids = List.filled_by(100, id => id)
  var parking = IntParking.new(), parked = Map<Int, List<Int>>()
  rng.shuffle(edit ids)
  for id in ids {
    var needs = List.filled_by(1 + rng.below(3), _ => id - 1 - rng.below(6))
    if rng.below(8) == 0 { needs.push(rng.below(100)) }

    parked[id] = needs
    ticket = parking.park(Item { value: id, provides: [id], needs, source: 0 })
    around = parking.fit_in(ticket)
    expect around?.size == loop_length(parked, id)

    if around is some(path) {
      expect path.last() == id
      for i, need in path {
        expect parked[if i == 0 { id } else { path[i - 1] }].has(need)
      }

      _ = parking.remove(ticket)
      parked.swap_remove(id)
    }

    expect is_in_line(parking)
  }
}

// How many items need this id, directly or not, by the plainest search.
fn blocked_count(parking: IntParking, id: Int) -> Int {
  var reached = Set.of([id]), blocked = Set<Ticket>()
  while parking.items.keys().first_where(ticket => {
    not blocked.has(ticket) and parking.items[ticket].item.needs.any(need => reached.has(need))
  }) is some(ticket) {
    blocked.add(ticket)
    reached.extend(parking.items[ticket].item.provides)
  }

  blocked.size
}

// The referee only sees a count that's stale if it changes which id is requested.
test "a count is right until it's dropped, as items come and go" (seed: u64) {
  set_time_limit(120s)
  var rng = random.new(seed), parking = IntParking.new(), kept = Map<Int, Int>()
  limit = each(1, 2, 4, 7, Int.max_value())

  // Each id that took its count from another, with each item that needs it.
  var borrowers = List<(Int, Ticket)>()
  for _ in 0..100 {
    id = rng.below(24)
    var stale = List<Stale<Int>>(), arrived = List<Int>()
    if parking.provider(id) is some(ticket) {
      // As in the room, an item's dependents are removed with it.
      var doomed = Set.of([ticket]), done = 0
      while done < doomed.size {
        item = parking.remove(doomed.key_at(done))
        stale.push(parking.drop_counts(item.needs, :removal, limit))
        doomed.extend(item.provides.flat_map(own => parking.waiters_of(own)))
        done += 1
      }
    } else {
      var provides: List<Int> = [id]
      if rng.below(3) == 0 and not parking.is_taken(id + 1) { provides.push(id + 1) }
      var needs = List.filled_by(1 + rng.below(3), _ => id - 1 - rng.below(5))

      // Repeating a need makes an item wide, and leaves the graph as sparse as it was.
      if rng.below(3) < seed % 4 { needs.grow_by(few_needs, copy needs[0]) }
      _ = parking.park(Item { value: id, provides, needs, source: 0 })
      stale.push(parking.drop_counts(needs, :arrival, limit))
      arrived = provides
    }

    var dropped = arrived + stale.flat_map(one => one.direct + one.indirect)
    for (missing, waiter) in borrowers {
      if stale.any(one => one.wide_items.has(waiter)) { dropped.push(missing) }
    }

    kept.retain((missing, _) => not dropped.has(missing))
    borrowers.retain(((missing, _)) => kept.has(missing))
    for missing in -5..24 {
      if parking.is_taken(missing) or kept.has(missing) or rng.below(2) == 0 { continue }
      if parking.wide_waiters(missing, limit) is some(waiters)
          and kept.keys().first_where(other => parking.waiters_of(other) == waiters) is some(twin) {
        kept[missing] = kept[twin]
        for waiter in waiters { borrowers.push((missing, waiter)) }
      } else {
        kept[missing] = parking.count_blocked(missing, limit)
      }
    }

    for missing, count in kept { expect count == min(blocked_count(parking, missing), limit) }
  }
}

// Few of the referee's ids are needed by enough items to be indexed.
test "an id's senders are in order, as items come, are copied and go" (seed: u64) {
  set_time_limit(120s)
  var rng = random.new(seed), parking = IntParking.new()

  // Each parked item's id, needs and senders, oldest first.
  var plain = List<(Int, List<Int>, List<Int>)>()
  for _ in 0..200 {
    (id, source) = (rng.below(30), rng.below(8))
    if plain.find_where(entry => entry.0 == id) is some(at) {
      if rng.below(2) == 0 {
        parking.add_sender(id, source)
        plain[at].2.push(source)
      } else {
        _ = parking.remove(parking.provider(id) else panic("it's parked"))
        _ = plain.remove(at)
      }
    } else {
      needs = List.filled_by(1 + rng.below(3), _ => rng.below(3))
      _ = parking.park(Item { value: id, provides: [id], needs, source })
      plain.push((id, needs, [source]))
    }

    need = rng.below(3)
    expected = plain.filter(entry => entry.1.has(need)).flat_map(entry => entry.2)
    expect Set.of(parking.senders(need)).keys() == Set.of(expected).keys()
  }
}
