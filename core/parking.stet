// The parked items, the ids that link them, and the ids that are already present.

part counting, loops

import sorted { SortedSet }
import ./item { Item }

// Names a parked item. Tickets count up, so a smaller one was submitted earlier.
pub type Ticket = distinct Int

type Parked<Id: Owned, Source: Key + Owned, Value: Owned> {
  item: Item<Id, Source, Value>,

  // How many of the item's needs, from the start of its list, are present.
  met: Size,

  // The sources that have sent a copy of the item.
  also_from: Set<Source> = Set(),

  // Whether a count that's being kept may have passed through this item.
  is_counted: Bool = false,

  // The number of items that this one blocks, plus itself, if that's being kept. Past the count
  // limit, it may be too low.
  weight: Int? = none,
}

pub type Parking<Id: Key + Copy + Owned, Source: Key + Copy + Owned, Value: Owned> {
  items: Map<Ticket, Parked<Id, Source, Value>> = Map(),
  providers: Map<Id, Ticket> = Map(),

  // The parked items that need each id, whether or not it's present. No set is empty.
  waiters: Map<Id, Set<Ticket>> = Map(),

  // For an id whose item provided several, this holds them all, since they're rejected together.
  present: Map<Id, Frozen<List<Id>>?> = Map(),

  // The items that have all they need.
  ready: SortedSet<Ticket> = SortedSet.new(),
  tickets_issued: Int = 0,
}

pub fn Parking.new() -> Parking<Id, Source, Value> { Parking {} }

pub fn Parking.size(self) -> Size { @items.size }

pub fn Parking.is_present(self, id: Id) -> Bool { @present.has(id) }

pub fn Parking.provider(self, id: Id) -> Ticket? { try @providers.get(id) }

// Whether an item can no longer provide this id, because something else does.
pub fn Parking.is_taken(self, id: Id) -> Bool { @present.has(id) or @providers.has(id) }

pub fn Parking.is_needed(self, id: Id) -> Bool { @waiters.has(id) }

// This id, and any others that were released with it.
pub fn Parking.group_of(self, id: Id) -> List<Id> {
  if @present.get(id) is some(some(group)) { group.value } else { [id] }
}

// The parked items that need this id, oldest first.
pub fn Parking.waiters_of(self, id: Id) -> List<Ticket> {
  var tickets = @waiters.get(id)?.keys() else []
  tickets.sort_by_int(ticket => Int(ticket))
  tickets
}

// The sources of the items that need this id, starting with the oldest item's. One may be repeated.
pub fn Parking.senders(self, id: Id) -> List<Source> {
  var sources = List<Source>()
  for ticket in @waiters_of(id) {
    parked = @items[ticket]
    sources.push(parked.item.source)
    for source in parked.also_from { sources.push(source) }
  }

  sources
}

// Notes that a source has sent a copy of the item that provides this id, if that's still parked.
pub fn Parking.add_sender(edit self, id: Id, source: Source) {
  if @provider(id) is some(ticket) { @items[ticket].also_from.add(source) }
}

pub fn Parking.park(edit self, take item: Item<Id, Source, Value>) -> Ticket {
  require item.provides.all(id => not @is_taken(id))

  ticket = Ticket(@tickets_issued)
  @tickets_issued += 1
  for id in item.provides { @providers[id] = ticket }
  for id in item.needs { @waiters.get_or_insert(id, Set()).add(ticket) }
  @items[ticket] = Parked { item, met: 0 }
  @check_needs(ticket)
  ticket
}

// Takes out the oldest item that has all it needs, and makes its ids present.
pub fn Parking.release(edit self) -> Item<Id, Source, Value>? {
  item = @remove(try @ready.first())
  group = if item.provides.size > 1 { some(Frozen.of(item.provides)) } else { none }
  for id in item.provides { @make_present(id, group) }
  item
}

// Makes an id present without an item.
pub fn Parking.mark_present(edit self, id: Id) {
  require not @is_taken(id)

  @make_present(id, none)
}

// Undoes an id's presence, along with that of the ids that came with it, and returns them all. The
// caller has to remove the items that need them.
pub fn Parking.withdraw(edit self, id: Id) -> List<Id> {
  ids = @group_of(id)
  for member in ids { @present.swap_remove(member) }
  ids
}

pub fn Parking.remove(edit self, ticket: Ticket) -> Item<Id, Source, Value> {
  parked = @items.swap_remove(ticket) else panic("only a parked item is removed")
  _ = @ready.remove(ticket)
  for id in parked.item.provides { @providers.swap_remove(id) }
  for id in parked.item.needs {
    edit tickets = @waiters.get(id) else continue  // The item lists this need twice.
    tickets.swap_remove(ticket)
    if tickets.is_empty() { @waiters.swap_remove(id) }
  }

  take parked.item
}

fn Parking.make_present(edit self, id: Id, group: Frozen<List<Id>>?) {
  @present[id] = group
  for ticket in @waiters_of(id) { @check_needs(ticket) }
}

// Moves past the needs that are present, and marks the item as ready if that's all of them.
fn Parking.check_needs(edit self, ticket: Ticket) {
  edit parked = @items[ticket]
  while parked.item.needs.get(parked.met) is some(id) and @present.has(id) { parked.met += 1 }
  if parked.met == parked.item.needs.size { _ = @ready.add(ticket) }
}
