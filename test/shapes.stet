// Checks that no shape of graph takes quadratic time to sync when there's a count limit. It stacks
// each kind of layer on each other kind, over a layer of files, and sends the items in each order.

import random
import waitroom { Item, Options }
import ./harness { Cases, Deadline, IntRoom }

type IntItem = Item<Int, Int, Int>
type Layer = apart | chain | ladder | one_hub | two_hubs | two_packs
type Arrival = bottom_first | top_first | shuffled

const width = 30_000
const pack_size = 100_000

// The slowest shape takes under a tenth of this, and one that takes quadratic time goes over.
const time_limit = 15s

fn item(take provides: List<Int>, take needs: List<Int>) -> IntItem {
  Item { value: 0, provides, needs, source: 0 }
}

// Items that need the ids below, and whose own ids count up from `first`.
fn build(layer: Layer, below: [Int], first: Int) -> List<IntItem> {
  match layer {
    :apart => row(below, first, [])
    :chain => row(below, first, [1])
    :ladder => row(below, first, [1, 2])
    :one_hub => [item([first], copy below)]
    :two_hubs => List.filled_by(2, i => item([first + i], copy below))
    :two_packs => List.filled_by(2, i => {
      item(List.filled_by(pack_size, at => first + i * pack_size + at), copy below)
    })
  }
}

// Each item needs one id from below, and the items that are these distances before it.
fn row(below: [Int], first: Int, distances: [Int]) -> List<IntItem> {
  List.filled_by(width, i => {
    earlier = distances.filter(distance => distance <= i).map(distance => first + i - distance)
    item([first + i], earlier + [below[i % below.size]])
  })
}

// Sends the items, with a poll after each. Meanwhile the requests are answered at half that pace,
// so that there's always a choice of what to request.
fn sync(items: [IntItem], files: [IntItem], deadline: Deadline) {
  var room = IntRoom.new(Options { count_limit: 10 }), asked = Deque<Int>()
  all = items + files
  var providers = Map<Int, Int>()
  for at, one in all {
    for id in one.provides { providers[id] = at }
  }

  var is_sent = List.filled(all.size, false), released = 0, step = 0
  while released < all.size {
    var due = List<Int>()
    if step < items.size { due.push(step) }
    if step % 2 == 1 and asked.pop_front() is some(id) { due.push(providers[id]) }
    for at in due {
      if not replace(edit is_sent[at], true) { room.submit(all[at]) }
    }

    for request in room.poll(MonotonicTime.distant_past()) { asked.push_back(request.id) }
    while room.next() is some(outcome) {
      :released(_) = outcome else panic("each item is sent once, and has no loop")
      released += 1
    }

    deadline.enforce()
    step += 1
  }
}

fn time_shape(edit cases: Cases, lower: Layer, upper: Layer, arrival: Arrival) {
  file_ids = List.filled_by(width, i => i)
  var items = build(lower, file_ids, width), rng = random.new(1)
  items.append(build(upper, items.flat_map(one => one.provides), width + 2 * pack_size))
  match arrival {
    :bottom_first => {}
    :top_first => items.reverse()
    :shuffled => rng.shuffle(edit items)
  }

  name = "{upper.name} on {lower.name}, {arrival.name}"
  cases.time(
    name,
    time_limit,
    deadline => sync(items, file_ids.map(id => item([id], [])), deadline),
  )
}

fn main() -> u8 {
  var cases = Cases.new()
  for lower in Layer.all {
    for upper in Layer.all {
      for arrival in Arrival.all { time_shape(edit cases, lower, upper, arrival) }
    }
  }

  cases.exit_code()
}
