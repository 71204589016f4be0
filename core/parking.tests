import random

type IntParking = Parking<Int, Int, Int>

// The length of the shortest way from an id back to itself, by the plainest search.
fn loop_length(needs: Map<Int, List<Int>>, start: Int) -> Int? {
  var reached = Set.of([start])
  for length in 1..=needs.size {
    reached = Set.of(reached.keys().flat_map(id => needs.get(id) else []))
    if reached.has(start) { return length }
  }

  none
}

fn is_in_line(parking: IntParking) -> Bool {
  parking.items.all((_, parked) => parked.item.needs.all(id => {
    provider = parking.provider(id) else return true
    parking.line.rank(parking.items[provider].place) < parking.line.rank(parked.place)
  }))
}

// These graphs are deeper than the referee's, so that the search takes several turns.
test "each item is fitted in after its needs, or else is on a shortest loop" (seed: u64) {
  set_time_limit(120s)
  var rng = random.new(seed), ids = List.filled_by(100, id => id)
  var parking = IntParking.new(), parked = Map<Int, List<Int>>()
  rng.shuffle(edit ids)
  for id in ids {
    var needs = List.filled_by(1 + rng.below(3), _ => id - 1 - rng.below(6))
    if rng.below(8) == 0 { needs.push(rng.below(100)) }

    parked[id] = needs
    ticket = parking.park(Item { value: id, provides: [id], needs, source: 0 })
    around = parking.fit_in(ticket)
    expect around?.size == loop_length(parked, id)

    if around is some(path) {
      expect path.last() == id
      for i, need in path {
        expect parked[if i == 0 { id } else { path[i - 1] }].has(need)
      }

      _ = parking.remove(ticket)
      parked.swap_remove(id)
    }

    expect is_in_line(parking)
  }
}
