// Counts the items that a missing id blocks, directly or through others.
//
// A count is worked out when it's asked for, and is kept until an item that it covers comes or
// goes. It marks each item that it passes through, so dropping stale counts can stop at the first
// item that has no mark. An arrival can't change a count that has reached the limit, so only a
// removal drops one of those.

part of parking

pub type Change = arrival | removal

// An item is wide if it has more needs than this, and a search is long if it finds more items. Only
// speed depends on these.
const few_needs = 8
const short_search = 8

// For a wide item, the needs that a count may have reached it through. Dropping counts doesn't look
// at its other needs, of which there may be thousands. Keeping a trail takes time, so an item only
// gets one once its counts have been dropped, or have taken a long search.
type Trails<Id: Key + Copy + Owned> = Map<Ticket, Set<Id>>

// What a search from some items with trails found. The last one is kept until an item comes or
// goes, so ids that share those items, but not all of their waiters, only search from the rest.
type Search { start: Set<Ticket> = Set(), found: Set<Ticket> = Set() }

// The counts that have been dropped. Both lists may have more than they need to.
pub data Stale<Id: Owned> {
  // The ids that were counted.
  ids: List<Id> = [],

  // Any other id that shared one of those counts is needed by one of these wide items.
  wide_items: List<Ticket> = [],
}

// The items that need this id, if it's worth sharing one count with the other ids that just those
// need. That's so if there may be many such ids, and their counts have been costly before.
pub fn Parking.wide_waiters(self, id: Id, limit: Int) -> List<Ticket>? {
  if @trails.is_empty() or @waiters.count(id) >= limit { return none }

  tickets = try @waiters.by_id.get(id)
  is_worth_it =
    tickets.any(ticket => @trails.has(ticket)) and tickets.all(ticket => @items[ticket].is_wide())
  if is_worth_it { @waiters_of(id) } else { none }
}

// The count stops at the limit, which has to be the same in every call.
pub fn Parking.count_blocked(edit self, id: Id, limit: Int) -> Int {
  if @waiters.count(id) >= limit { return limit }

  // Along an unbranched line, each item blocks one more than the next. Keeping those counts makes
  // each step back through a history take constant time.
  var line = List<Ticket>(), waiting = Set<Ticket>(), count = 0
  add_up_to(limit, edit waiting, @waiters.by_id.get(id), Set())
  add_to_trails(edit @trails, waiting, 0, id)
  while waiting.size == 1 and @items[waiting.key_at(0)].weight is none {
    ticket = waiting.key_at(0)
    line.push(ticket)
    waiting.clear()
    @add_dependents(ticket, Set(), limit, edit waiting)
  }

  if waiting.size == 1 and @items[waiting.key_at(0)].weight is some(weight) {
    count = weight
  } else {
    count = @count_with_dependents(waiting, limit)
  }

  for ticket in reverse line {
    count += 1
    edit parked = @items[ticket]
    parked.is_counted = true
    if count < limit { parked.is_counted_exactly = true }
    parked.weight = count
  }

  min(count, limit)
}

// Drops the counts that change when an item with these needs comes or goes.
pub fn Parking.drop_counts(edit self, needs: [Id], change: Change, limit: Int) -> Stale<Id> {
  @last_search = Search {}
  var pending = copy needs, stale = Stale<Id> {}
  while pending.pop() is some(id) {
    ticket = @provider(id) else {
      stale.ids.push(id)
      continue
    }

    edit parked = @items[ticket]
    is_stale = match change {
      :arrival => parked.is_counted_exactly
      :removal => parked.is_counted
    }

    if not is_stale { continue }
    if parked.is_wide() {
      // While this many items need it, each count that passes through it stays at the limit.
      if change == :removal and @waiters.count(id) >= limit { continue }
      stale.wide_items.push(ticket)
      trail = @trails.get(ticket)?.keys() else copy parked.item.needs
      pending.extend(trail)

      // Counts from further down outlast an arrival if they're at the limit, and keep their trail.
      @trails[ticket] = Set.of(trail.filter(need => change == :arrival and @providers.has(need)))
    } else {
      pending.extend(parked.item.needs)
    }

    parked.is_counted = change == :arrival
    parked.is_counted_exactly = false
    parked.weight = none
  }

  stale
}

fn Parked.is_wide(self) -> Bool { @item.needs.size > few_needs }

fn add_up_to(limit: Int, edit found: Set<Ticket>, more: read Set<Ticket>?, known: Set<Ticket>) {
  tickets = more else return
  for ticket in tickets {
    if found.size == limit { return }
    if not known.has(ticket) { found.add(ticket) }
  }
}

// Notes that a count has found the items from this position on through this id.
fn add_to_trails<Id: Key + Copy + Owned>(
  edit trails: Trails<Id>,
  found: Set<Ticket>,
  start: Int,
  id: Id,
) {
  for at in start..found.size {
    if edit trails.get(found.key_at(at)) is some(trail) { trail.add(id) }
  }
}

fn Parking.add_dependents(
  edit self,
  ticket: Ticket,
  known: Set<Ticket>,
  limit: Int,
  edit found: Set<Ticket>,
) {
  start = found.size
  add_up_to(limit, edit found, @dependents(ticket), known)

  // Any of the item's ids leads back to it, whichever its dependents need.
  if not @trails.is_empty() and @items[ticket].item.provides.first() is some(id) {
    add_to_trails(edit @trails, found, start, id)
  }
}

fn Parking.count_with_dependents(edit self, take tickets: Set<Ticket>, limit: Int) -> Int {
  costly = tickets.filter(ticket => @trails.has(ticket) and @dependents(ticket) is not none)
  if costly.is_empty() { return @search(tickets, Set(), limit).size }

  var shared = replace(edit @last_search, Search {})
  if shared.start != costly {
    shared = Search { found: @search(costly, Set(), limit), start: costly }
  }

  others = @search(tickets.difference(shared.found), shared.found, limit - shared.found.size)
  count = shared.found.size + others.size
  @last_search = shared
  count
}

// Finds these items and their dependents, apart from those that are known, and marks its way.
fn Parking.search(
  edit self,
  take start: Set<Ticket>,
  known: Set<Ticket>,
  limit: Int,
) -> Set<Ticket> {
  start_count = start.size
  var found = start, visited = 0
  while visited < found.size < limit {
    @add_dependents(found.key_at(visited), known, limit, edit found)
    visited += 1
  }

  for at in 0..visited {
    ticket = found.key_at(at)
    edit parked = @items[ticket]
    parked.is_counted = true
    if found.size < limit { parked.is_counted_exactly = true }
    if at < start_count and found.size - start_count > short_search and parked.is_wide() {
      _ = @trails.get_or_insert_by(ticket, () => Set.of(parked.item.needs))
    }
  }

  found
}
