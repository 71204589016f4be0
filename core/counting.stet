// Counts the items that a missing id blocks, directly or through others.
//
// A count is worked out when it's asked for. The caller keeps it until `drop_counts` says that it's
// stale, which it finds by walking down the needs of an item that has come or gone. A count
// "passes through" each item whose dependents it looks at, which is all that it covers unless it
// stops at the limit. Every kept count is right as long as these four things are true:
//
// 1. Marks. Each item that a kept count passed through is marked, and is marked `below_limit` if
//    that count is. So a walk can stop at an item whose mark shows no count that could change.
// 2. Weights. An item's weight, if it has one, is the number of items that it blocks, plus itself,
//    or else both have reached the limit. It's a kept count that passed through that item, so it
//    goes whenever the item's mark is lowered.
// 3. Trails. If a wide item has a trail, then for each kept count that passed through the item, the
//    trail has an id that leads back the way that count came. So a walk can skip its other needs.
//    An id that only shares another's count leaves no trail, so the walk reports wide items too.
// 4. The last search. It holds what a new search from the same items would find, and its marks and
//    trails are still in place. So it's forgotten before each walk.
//
// A mark that's too high, or a trail that's too long, only costs time. A release needs no walk,
// since no missing id blocks an item that's ready.

part of parking

pub type Change = arrival | removal

// Which kept counts may have passed through an item: none, only those that have reached the limit,
// or any.
type Mark = unmarked | at_limit | below_limit

// An item is wide if it has more needs than this, and a search is long if it finds more items. Only
// speed depends on these.
const few_needs = 8
const short_search = 8

// A wide item may have thousands of needs that no count came through. But keeping a trail takes
// time, so an item only gets one once its counts have been dropped, or have taken a long search.
type Trails<Id: Key + Copy + Owned> = Map<Ticket, Set<Id>>

// What a search from some items with trails found. Ids that share those items, but not all of their
// waiters, then only have to search from the rest.
type Search { start: Set<Ticket> = Set(), found: Set<Ticket> = Set() }

// The counts that have been dropped. Each list may have more than it needs to.
pub data Stale<Id: Owned> {
  // The ids that the item which came or went needs itself.
  direct: List<Id> = [],

  // The ids that were counted, and that it needs through other items.
  indirect: List<Id> = [],

  // Any other id that shared one of those counts is needed by one of these wide items.
  wide_items: List<Ticket> = [],
}

// A walk down from an item that has come or gone, with the items that it has yet to visit.
type Walk<Id: Key + Copy + Owned> { pending: List<Step<Id>> = [], stale: Stale<Id> = Stale {} }

// The items that need this id, if it's worth sharing one count with the other ids that just those
// need. That's so if there may be many such ids, and their counts have been costly before.
pub fn Parking.wide_waiters(self, id: Id, limit: Int) -> List<Ticket>? {
  if @trails.is_empty() or @waiters.count(id) >= limit { return none }

  tickets = try @waiters.by_id.get(id)
  is_worth_it =
    tickets.any(ticket => @trails.has(ticket)) and tickets.all(ticket => @items[ticket].is_wide())
  if is_worth_it { @waiters_of(id) } else { none }
}

// The count stops at the limit, which has to be the same in every call.
pub fn Parking.count_blocked(edit self, id: Id, limit: Int) -> Int {
  if @waiters.count(id) >= limit { return limit }

  // Along an unbranched line, each item blocks one more than the next. Keeping those counts makes
  // each step back through a history take constant time.
  var line = List<Ticket>(), waiting = Set<Ticket>(), count = 0
  add_up_to(limit, edit waiting, @waiters.by_id.get(id), Set())
  add_to_trails(edit @trails, waiting, 0, id)
  while waiting.size == 1 and @items[waiting.key_at(0)].weight is none {
    ticket = waiting.key_at(0)
    line.push(ticket)
    waiting.clear()
    @add_dependents(ticket, Set(), limit, edit waiting)
  }

  if waiting.size == 1 and @items[waiting.key_at(0)].weight is some(weight) {
    count = weight
  } else {
    count = @count_with_dependents(waiting, limit)
  }

  for ticket in reverse line {
    count += 1
    edit parked = @items[ticket]
    parked.mark.raise(count, limit)
    parked.weight = count
  }

  min(count, limit)
}

// Drops the counts that change when an item with these needs comes or goes.
pub fn Parking.drop_counts(edit self, needs: [Id], change: Change, limit: Int) -> Stale<Id> {
  @last_search = Search {}
  var walk = Walk<Id> {}
  sort_out(needs, @providers, edit walk.pending, edit walk.stale.direct)
  match change {
    :arrival => @unmark_for_arrival(edit walk)
    :removal => @unmark_for_removal(edit walk, limit)
  }

  walk.stale
}

// An arrival can't change a count that has reached the limit, so those stay marked.
fn Parking.unmark_for_arrival(edit self, edit walk: Walk<Id>) {
  while walk.pending.pop() is some(Step { ticket, .. }) {
    edit parked = @items[ticket]
    if parked.mark != :below_limit { continue }

    parked.lower_mark(:at_limit)
    if parked.is_wide() {
      // The counts that outlast this walk come through other parked items, and keep their trail.
      trail = @follow_trail(ticket, edit walk)
      @trails[ticket] = Set.of(trail.filter(need => @providers.has(need)))
    } else {
      walk.reach(parked.item.needs, @providers)
    }
  }
}

fn Parking.unmark_for_removal(edit self, edit walk: Walk<Id>, limit: Int) {
  while walk.pending.pop() is some(Step { id, ticket }) {
    edit parked = @items[ticket]
    if parked.mark == :unmarked { continue }

    // While this many items need it, each count that passes through it stays at the limit.
    if parked.is_wide() and @waiters.count(id) >= limit { continue }

    parked.lower_mark(:unmarked)
    if parked.is_wide() {
      _ = @follow_trail(ticket, edit walk)
      @trails[ticket] = Set()
    } else {
      walk.reach(parked.item.needs, @providers)
    }
  }
}

// Takes a walk down a wide item's trail, or else all of its needs, and returns those ids.
fn Parking.follow_trail(self, ticket: Ticket, edit walk: Walk<Id>) -> List<Id> {
  trail = @trails.get(ticket)?.keys() else copy @items[ticket].item.needs
  walk.stale.wide_items.push(ticket)
  walk.reach(trail, @providers)
  trail
}

fn Walk.reach(edit self, ids: [Id], providers: Map<Id, Ticket>) {
  sort_out(ids, providers, edit @pending, edit @stale.indirect)
}

// Each of these ids either leads on to a parked item, or may have had a count of its own.
inline fn sort_out<Id: Key + Copy + Owned>(
  ids: [Id],
  providers: Map<Id, Ticket>,
  edit steps: List<Step<Id>>,
  edit stale: List<Id>,
) {
  for id in ids {
    if providers.get(id) is some(ticket) { steps.push(Step { id, ticket }) } else { stale.push(id) }
  }
}

// Notes that a count of this size has passed through.
fn Mark.raise(edit self, count: Int, limit: Int) {
  if count < limit { self = :below_limit } else if self == :unmarked { self = :at_limit }
}

fn Parked.lower_mark(edit self, mark: Mark) {
  @mark = mark
  @weight = none
}

fn Parked.is_wide(self) -> Bool { @item.needs.size > few_needs }

fn add_up_to(limit: Int, edit found: Set<Ticket>, more: read Set<Ticket>?, known: Set<Ticket>) {
  tickets = more else return
  for ticket in tickets {
    if found.size == limit { return }
    if not known.has(ticket) { found.add(ticket) }
  }
}

// Notes that a count has found the items from this position on through this id.
fn add_to_trails<Id: Key + Copy + Owned>(
  edit trails: Trails<Id>,
  found: Set<Ticket>,
  start: Int,
  id: Id,
) {
  for at in start..found.size {
    if edit trails.get(found.key_at(at)) is some(trail) { trail.add(id) }
  }
}

fn Parking.add_dependents(
  edit self,
  ticket: Ticket,
  known: Set<Ticket>,
  limit: Int,
  edit found: Set<Ticket>,
) {
  start = found.size
  add_up_to(limit, edit found, @dependents(ticket), known)

  // Any of the item's ids leads back to it, whichever its dependents need.
  if not @trails.is_empty() and @items[ticket].item.provides.first() is some(id) {
    add_to_trails(edit @trails, found, start, id)
  }
}

fn Parking.count_with_dependents(edit self, take tickets: Set<Ticket>, limit: Int) -> Int {
  costly = tickets.filter(ticket => @trails.has(ticket) and @dependents(ticket) is not none)
  if costly.is_empty() { return @cover(tickets, Set(), limit).size }

  var shared = replace(edit @last_search, Search {})
  if shared.start != costly {
    shared = Search { found: @cover(costly, Set(), limit), start: costly }
  }

  others = @cover(tickets.difference(shared.found), shared.found, limit - shared.found.size)
  count = shared.found.size + others.size
  @last_search = shared
  count
}

// Returns these items and their dependents, apart from those that are known. It leaves the marks
// that a kept count needs, and starts trails if the search was long.
fn Parking.cover(
  edit self,
  take start: Set<Ticket>,
  known: Set<Ticket>,
  limit: Int,
) -> Set<Ticket> {
  start_count = start.size
  var found = start
  passed_count = @search(known, limit, edit found)
  @mark_first(passed_count, found, limit)
  if found.size - start_count > short_search {
    @start_trails(min(start_count, passed_count), found)
  }

  found
}

// Adds the dependents of the items found, and theirs, up to the limit. It passes through the items
// in order, and returns how many it got to.
fn Parking.search(edit self, known: Set<Ticket>, limit: Int, edit found: Set<Ticket>) -> Int {
  var passed_count = 0
  while passed_count < found.size < limit {
    @add_dependents(found.key_at(passed_count), known, limit, edit found)
    passed_count += 1
  }

  passed_count
}

// Marks this many of the items that a search found, from the first.
fn Parking.mark_first(edit self, how_many: Int, found: Set<Ticket>, limit: Int) {
  for at in 0..how_many { @items[found.key_at(at)].mark.raise(found.size, limit) }
}

// Gives a trail to each wide item among this many of them, unless it has one.
fn Parking.start_trails(edit self, how_many: Int, found: Set<Ticket>) {
  for at in 0..how_many {
    ticket = found.key_at(at)
    parked = @items[ticket]
    if parked.is_wide() {
      _ = @trails.get_or_insert_by(ticket, () => Set.of(parked.item.needs))
    }
  }
}
