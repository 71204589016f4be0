import random

fn is_in_order(order: Order, places: [Place]) -> Bool {
  every i in 1..places.size { order.position(places[i - 1]) < order.position(places[i]) }
}

test "the positions agree with a plain list" (seed: u64) {
  var rng = random.new(seed), order = Order.new(), line = List<Place>()

  // A line that has been in use for long has crept around the circle, and is short of room at one
  // end.
  line.push(order.add_last())
  order.links[1].label = each(u64(1), u64(1) << 63, u64.max_value() - 1)

  for _ in 0..400 {
    if line.size < 3 or rng.below(2) == 0 {
      line.push(order.add_last())
    } else if rng.below(3) == 0 {
      order.remove(line.remove(rng.below(line.size)))
    } else {
      moved = List.filled_by(2, _ => line.remove(rng.below(line.size)))

      // Most go to the same few spots, so that the labels there run out.
      at = if rng.below(4) == 0 { rng.below(line.size + 1) } else { rng.below(2) }
      order.move_after(if at > 0 { line[at - 1] } else { none }, moved)
      line = line[..at] + moved + line[at..]
    }

    expect is_in_order(order, line)
  }
}

test "thousands of places fit in one spot" {
  var order = Order.new()
  places = List.filled_by(5_000, _ => order.add_last())
  expect is_in_order(order, places)

  anchor: Place? = each(none, some(places[0]))
  for place in places[1..] {
    order.move_after(anchor, [place])
    expect order.position(place) > (anchor.map(before => order.position(before)) else 0)
  }

  moved = places[1..].reversed()
  expect is_in_order(order, if anchor is none { moved + [places[0]] } else { [places[0]] + moved })
}

test "a removed place's memory is used again" {
  var order = Order.new()
  for _ in 0..100 { order.remove(order.add_last()) }
  expect order.links.size == 2
}
