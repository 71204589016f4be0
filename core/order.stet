// A line of places, which can be added, moved and removed, and compared in constant time.
//
// This is Dietz and Sleator's list. Each place has a label, and the labels increase around a
// circle of 2^64. When there's no label free between two places, their neighbors are spread out,
// which relabels about log n places for each one that's added or moved, on average.

pub type Place = distinct Int

const end_step: u64 = 1 << 32

type Link { label: u64, previous: Int, next: Int }

// The first link isn't a place. It marks where the circle starts and ends.
pub type Order {
  links: List<Link> = [Link { label: 0, previous: 0, next: 0 }],
  unused: List<Int> = [],
}

pub fn Order.new() -> Order { Order {} }

// An earlier place has a smaller position. Any change to the line may change every position.
pub fn Order.position(self, place: Place) -> u64 { @links[Int(place)].label -% @links[0].label }

pub fn Order.add_last(edit self) -> Place {
  at = @unused.pop() else @links.size
  if at == @links.size { @links.push(Link { label: 0, previous: 0, next: 0 }) }
  @link_after(@links[0].previous, at)
  Place(at)
}

pub fn Order.remove(edit self, place: Place) {
  @unlink(Int(place))
  @unused.push(Int(place))
}

// Moves these places, in this order, to just after one that isn't among them, or else to the front.
pub fn Order.move_after(edit self, anchor: Place?, places: [Place]) {
  var previous = anchor.map(place => Int(place)) else 0
  for place in places {
    @unlink(Int(place))
    @link_after(previous, Int(place))
    previous = Int(place)
  }
}

fn Order.unlink(edit self, at: Int) {
  link = @links[at]
  @links[link.previous].next = link.next
  @links[link.next].previous = link.previous
}

fn Order.link_after(edit self, previous: Int, at: Int) {
  next = @links[previous].next
  if @distance(previous, next) < 2 { @spread_after(previous) }

  // Halving the room at either end of a growing line would soon use it up.
  room = @distance(previous, next)
  var offset = room / 2
  if previous != 0 and next == 0 { offset = min(offset, end_step) }
  if previous == 0 and next != 0 { offset = room - min(offset, end_step) }

  @links[at] = Link { label: @links[previous].label +% offset, previous, next }
  @links[previous].next = at
  @links[next].previous = at
}

// Finds the nearest n links that span more than n squared labels, and spaces them evenly.
fn Order.spread_after(edit self, start: Int) {
  var count: u64 = 1, end = @links[start].next
  while @distance(start, end) <= count * count {
    count += 1
    end = @links[end].next
  }

  step = @distance(start, end) / count
  var at = start
  while @links[at].next != end {
    label = @links[at].label +% step
    at = @links[at].next
    @links[at].label = label
  }
}

// From a link to itself, it's once around the circle.
fn Order.distance(self, start: Int, end: Int) -> u64 {
  if start == end { u64.max_value() } else { @links[end].label -% @links[start].label }
}
