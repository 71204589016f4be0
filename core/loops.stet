// Finds the loop that a newly parked item closes.

part of parking

type Direction = toward_needs | toward_dependents
type Search<Id: Owned> = found(List<Id>) | no_loop | over_budget

// One step between two parked items, one of which needs the id that the other provides.
type Step<Id: Owned> { id: Id, ticket: Ticket }

// Returns the ids around a shortest loop through this item, if it's on one. The item needs the
// first, the provider of each needs the next, and the item provides the last.
pub fn Parking.loop_through(self, ticket: Ticket) -> List<Id>? {
  item = @items[ticket].item
  if not item.provides.any(id => @is_needed(id)) { return none }
  if not item.needs.any(id => @providers.has(id)) { return none }

  // A search in either direction settles it. Taking turns keeps the cost near that of the cheaper
  // one, so that adding to either end of a long chain doesn't walk the chain.
  var budget = 8
  loop {
    for direction in Direction.all {
      match @search(ticket, direction, budget) {
        :found(ids) => return ids
        :no_loop => return none
        :over_budget => {}
      }
    }

    budget *= 2
  }
}

// Searches breadth first for a way back to the start, and looks at no more than `budget` links.
fn Parking.search(self, start: Ticket, direction: Direction, budget: Int) -> Search<Id> {
  var way_back = Map<Ticket, Step<Id>>(), queue = Deque<Ticket>(), spent = 0
  queue.push_back(start)
  while queue.pop_front() is some(ticket) {
    spent += @link_count(ticket, direction)
    if spent > budget { return :over_budget }
    for step in @steps(ticket, direction) {
      if way_back.has(step.ticket) { continue }
      way_back[step.ticket] = Step { id: step.id, ticket }
      if step.ticket == start { return :found(retrace(way_back, start, direction)) }
      queue.push_back(step.ticket)
    }
  }

  :no_loop
}

fn Parking.link_count(self, ticket: Ticket, direction: Direction) -> Int {
  item = @items[ticket].item
  match direction {
    :toward_needs => item.needs.size
    :toward_dependents => item.provides.sum(id => 1 + (@waiters.get(id)?.size else 0))
  }
}

fn Parking.steps(self, ticket: Ticket, direction: Direction) -> List<Step<Id>> {
  item = @items[ticket].item
  match direction {
    :toward_needs => item.needs.filter_map(id => Step<Id> { id, ticket: try @provider(id) })
    :toward_dependents => item.provides.flat_map(id => {
      @waiters_of(id).map(waiter => Step<Id> { id, ticket: waiter })
    })
  }
}

fn retrace<Id: Copy + Owned>(
  way_back: Map<Ticket, Step<Id>>,
  start: Ticket,
  direction: Direction,
) -> List<Id> {
  var ids = List<Id>(), at = start
  loop {
    step = way_back[at]
    ids.push(step.id)
    at = step.ticket
    if at == start { break }
  }

  if direction is :toward_needs { ids.reverse() }
  ids
}
