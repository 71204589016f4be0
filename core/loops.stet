// Finds the loop that a newly parked item closes.
//
// The parked items are kept in a line, where each comes after the items that it needs. A new item
// closes a loop just when it can't be fitted into that line. Finding out only has to look at the
// items that are out of order, and not at all that the item needs or blocks. This is the two-way
// search of Haeupler, Kavitha, Mathew, Sen and Tarjan.

part of parking

type Direction = toward_needs | toward_dependents

// One half of the search, which spreads from the new item in one direction.
type Front {
  direction: Direction,
  seen: Set<Ticket> = Set(),

  // The items whose links haven't been followed yet, each with its position in the line.
  ahead: Heap<(u64, Ticket)> = Heap(),
  passed: List<Ticket> = [],
  links_followed: Int = 0,
}

// These places have to go just after the anchor, or to the front if there's none.
type Move { anchor: Place?, places: List<Place> }

// The way to a parked item: it needs this id, which the item with this ticket provides.
type Step<Id: Owned> { id: Id, ticket: Ticket }

// Has to be called for each item as it's parked. If the item is on a loop, it has to be removed,
// and this returns the ids around a shortest one. The item needs the first, the provider of each
// needs the next, and the item provides the last.
pub fn Parking.fit_in(edit self, ticket: Ticket) -> List<Id>? {
  claim if result is some(ids) { @is_loop(ids) }

  // It's parked at the end of the line, which suits an item that nothing needs.
  if not @items[ticket].item.provides.any(id => @is_needed(id)) { return none }

  move = @find_move(ticket) else return @shortest_loop(ticket)
  @line.move_after(move.anchor, move.places)
  none
}

// Works out how to put the line in order again, or returns none if the item is on a loop.
fn Parking.find_move(self, ticket: Ticket) -> Move? {
  parked = @items[ticket]
  if not parked.item.needs.any(id => @providers.has(id)) {
    return Move { anchor: none, places: [parked.place] }
  }

  var needs = Front { direction: :toward_needs }
  var dependents = Front { direction: :toward_dependents }
  if @follow(ticket, edit needs, dependents) or @follow(ticket, edit dependents, needs) {
    return none
  }

  // Either front can settle it. Taking turns keeps the cost near that of the cheaper one.
  var budget = 8
  while is_out_of_order(needs, dependents) {
    if @advance(edit needs, dependents, budget) or @advance(edit dependents, needs, budget) {
      return none
    }

    budget *= 2
  }

  // All that has to move goes just after the last need that can stay where it is.
  anchor = needs.ahead.peek().map(((_, last)) => @items[last].place)
  var places = needs.passed.reversed().map(need => @items[need].place)
  places.push(parked.place)
  for dependent in dependents.passed {
    place = @items[dependent].place
    if anchor is some(last) and @line.position(place) < @line.position(last) { places.push(place) }
  }

  Move { anchor, places }
}

// Moves a front on while there's need and budget for that. Returns true if it meets the other.
fn Parking.advance(self, edit front: Front, other: Front, budget: Int) -> Bool {
  while is_out_of_order(front, other) and front.ahead.peek() is some((_, nearest)) {
    ticket = copy nearest
    cost = @link_count(ticket, front.direction)
    if front.links_followed + cost > budget { break }

    direction = front.direction
    front.ahead.pop((a, b) => is_nearer(direction, a.0, b.0))
    front.passed.push(ticket)
    front.links_followed += cost
    if @follow(ticket, edit front, other) { return true }
  }

  false
}

// Adds an item's neighbors to a front. Returns true if the other front has seen one of them.
fn Parking.follow(self, ticket: Ticket, edit front: Front, other: Front) -> Bool {
  direction = front.direction
  for neighbor in @neighbors(ticket, direction) {
    if other.seen.has(neighbor) { return true }
    if front.seen.add(neighbor) {
      position = @line.position(@items[neighbor].place)
      front.ahead.push((position, neighbor), (a, b) => is_nearer(direction, a.0, b.0))
    }
  }

  false
}

// Whether a front that goes this way along the line comes to position a before position b.
fn is_nearer(direction: Direction, a: u64, b: u64) -> Bool {
  match direction {
    :toward_needs => a > b
    :toward_dependents => a < b
  }
}

// Whether one of the dependents that are still ahead comes before one of the needs.
fn is_out_of_order(front: Front, other: Front) -> Bool {
  front.ahead.peek() is some(own)
    and other.ahead.peek() is some(theirs)
    and is_nearer(front.direction, own.0, theirs.0)
}

fn Parking.link_count(self, ticket: Ticket, direction: Direction) -> Int {
  match direction {
    :toward_needs => @items[ticket].item.needs.size
    :toward_dependents => 1 + (@dependents(ticket)?.size else 0)
  }
}

fn Parking.neighbors(self, ticket: Ticket, direction: Direction) -> List<Ticket> {
  match direction {
    :toward_needs => @items[ticket].item.needs.filter_map(id => @provider(id))
    :toward_dependents => @dependents(ticket)?.keys() else []
  }
}

// Searches breadth first for a way back to the start. It only visits the item's dependents, which
// are all about to be rejected, so no item is paid for twice.
fn Parking.shortest_loop(self, start: Ticket) -> List<Id> {
  claim @is_loop(result)

  var way_back = Map<Ticket, Step<Id>>(), queue = Deque<Ticket>()
  queue.push_back(start)
  while not way_back.has(start) {
    invariant @has_links(way_back)

    ticket = queue.pop_front() else panic("an item that doesn't fit in the line is on a loop")
    for id in @items[ticket].item.provides {
      invariant @has_links(way_back)

      for waiter in @waiters_of(id) {
        invariant @has_links(way_back)

        if way_back.has(waiter) { continue }
        way_back[waiter] = Step { id, ticket }
        queue.push_back(waiter)
      }
    }
  }

  @retrace(way_back, start)
}

fn Parking.retrace(self, way_back: Map<Ticket, Step<Id>>, start: Ticket) -> List<Id> {
  proved require @has_links(way_back)
  claim @is_loop(result)

  var ids = List<Id>(), at = start
  loop {
    invariant every i in 1..ids.size { @leads(ids[i - 1], ids[i]) }
    invariant if ids.last() is some(last) {
      @provider(last) == at and @needs(start, ids[0])
    } else {
      at == start
    }

    step = way_back[at]
    ids.push(step.id)
    at = step.ticket
    if at == start { return ids }
  }
}

// Whether the parked item that provides each of these ids needs the next, and the last the first.
pub spec fn Parking.is_loop(self, ids: [Id]) -> Bool {
  ids.last() is some(last)
    and @leads(last, ids[0])
    and every i in 1..ids.size { @leads(ids[i - 1], ids[i]) }
}

// Whether a parked item provides the first id, and needs the second.
pub spec fn Parking.leads(self, provided: Id, needed: Id) -> Bool {
  @provider(provided) is some(ticket) and @needs(ticket, needed)
}

// An item that's still parked has the ids that it had.
pub proof fn still_leads<Id: Key + Copy + Owned, Source: Key + Copy + Owned, Value: Owned>(
  before: Parking<Id, Source, Value>,
  after: Parking<Id, Source, Value>,
  provided: Id,
  needed: Id,
) {
  require after.is_within(before) and before.leads(provided, needed)
  claim if after.provider(provided) is some(ticket) {
    after.item(ticket) is some(item) and item.provides.has(provided) and item.needs.has(needed)
  }
}

spec fn Parking.has_links(self, way_back: Map<Ticket, Step<Id>>) -> Bool {
  every waiter, step in way_back {
    @needs(waiter, step.id) and @provider(step.id) == step.ticket
  }
}
