// Counts the items that a missing id blocks, directly or through others.
//
// A count is worked out when it's asked for, and is kept until an item that it covers comes or
// goes. It marks each item that it passes through, so dropping stale counts can stop at the first
// item that has no mark.

part of parking

// The count stops at the limit, which has to be the same in every call.
pub fn Parking.count_blocked(edit self, id: Id, limit: Int) -> Int {
  // Along an unbranched line, each item blocks one more than the next. Keeping those counts makes
  // each step back through a history take constant time.
  var line = List<Ticket>(), waiting = @waiting_for([id]), count = 0
  while waiting.size == 1 and @items[waiting.key_at(0)].weight is none {
    ticket = waiting.key_at(0)
    line.push(ticket)
    waiting = @waiting_for(@items[ticket].item.provides)
  }

  if waiting.size == 1 and @items[waiting.key_at(0)].weight is some(weight) {
    count = weight
  } else {
    count = @count_with_dependents(waiting, limit)
  }

  for ticket in reverse line {
    count += 1
    edit parked = @items[ticket]
    parked.is_counted = true
    parked.weight = count
  }

  min(count, limit)
}

// Drops the counts that change when an item with these needs comes or goes. Returns the ids whose
// counts those were, and perhaps others that nothing provides.
pub fn Parking.drop_counts(edit self, needs: [Id]) -> List<Id> {
  var pending = copy needs, stale = List<Id>()
  while pending.pop() is some(id) {
    if @provider(id) is some(ticket) {
      edit parked = @items[ticket]
      if parked.is_counted { pending.extend(parked.item.needs) }
      parked.is_counted = false
      parked.weight = none
    } else {
      stale.push(id)
    }
  }

  stale
}

fn Parking.waiting_for(self, ids: [Id]) -> Set<Ticket> {
  var tickets = Set<Ticket>()
  for id in ids {
    if @waiters.by_id.get(id) is some(more) { tickets.add_all(more) }
  }

  tickets
}

fn Parking.count_with_dependents(edit self, take tickets: Set<Ticket>, limit: Int) -> Int {
  var found = tickets, visited = 0
  while visited < found.size < limit {
    edit parked = @items[found.key_at(visited)]
    parked.is_counted = true
    for id in parked.item.provides {
      if @waiters.by_id.get(id) is some(more) { found.add_all(more) }
    }

    visited += 1
  }

  min(found.size, limit)
}
