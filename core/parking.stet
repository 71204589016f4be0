// The parked items, the ids that link them, and the ids that are already present.

part counting, indexes, loops, senders

import sorted { SortedMap }
import ./item { Item }
import ./order { Order, Place }

// Names a parked item. Tickets count up, so a smaller one was submitted earlier.
pub type Ticket = distinct Int

type Parked<Id: Owned, Source: Key + Owned, Value: Owned> {
  item: Item<Id, Source, Value>,
  place: Place,

  // How many of the item's needs, from the start of its list, are present.
  met: Size,

  // The other sources that have sent a copy of the item.
  also_from: Set<Source> = Set(),

  // These belong to the kept counts, and counting.stet says what has to be true of them.
  mark: Mark = :unmarked,
  weight: Int? = none,
}

// For an id whose item provided several, this holds them all, since they're rejected together.
type Present<Id: Key + Owned> = Map<Id, Frozen<List<Id>>?>

pub type Parking<Id: Key + Copy + Owned, Source: Key + Copy + Owned, Value: Owned> {
  items: Map<Ticket, Parked<Id, Source, Value>> = Map(),
  providers: Map<Id, Ticket> = Map(),

  waiters: Waiters<Id> = Waiters {},
  pools: Pools = Pools {},
  trails: Trails<Id> = Map(),
  last_search: Search = Search {},
  sender_index: Senders<Id, Source> = Senders {},

  present: Present<Id> = Map(),

  // The items that have all they need.
  ready: SortedMap<Ticket, ()> = SortedMap.new(),

  // Each item's place is after those of the items that it needs.
  line: Order = Order.new(),
  tickets_issued: Int = 0,
}
  claim @ready.is_valid()
  claim every ticket, _ in @items { Int(ticket) < @tickets_issued }

  // An item is only ready when all of its needs are present.
  claim every ticket, parked in @items {
    parked.met <= parked.item.needs.size
      and (not @ready.has(ticket) or parked.met == parked.item.needs.size)
      and every i in 0..parked.met { @present.has(parked.item.needs[i]) }
  }
  claim every ticket: Ticket { not @ready.has(ticket) or @items.has(ticket) }

  // And it's ready as soon as they are.
  claim every ticket, parked in @items { @ready.has(ticket) or is_waiting(parked.item, @present) }

  // No two items provide the same id, and none provides one that's present.
  claim every ticket, parked in @items {
    every id in parked.item.provides { @providers.get(id) == ticket and not @present.has(id) }
  }
  claim every id, ticket in @providers { @item(ticket) is some(item) and item.provides.has(id) }

  // An item can be found from each of its needs, and from no other id.
  claim every ticket, parked in @items {
    every id in parked.item.needs { @waiters.has(id, ticket) }
  }
  claim every id: Id {
    every ticket: Ticket {
      if @waiters.has(id, ticket) {
        @items.get(ticket) is some(parked) and parked.item.needs.has(id)
      }
    }
  }

  // An id is in its own group.
  claim every id, group in @present {
    if group is some(ids) { ids.value.has(id) }
  }

  // Items come and go only by these three, and never change while they're parked.
  claim every method except [park, release, remove] { @keeps_items(old self) }
  claim every method except [park] { @is_within(old self) }
  claim every pub method except [release] { @only_groups([], old self) }

pub fn Parking.new() -> Parking<Id, Source, Value> { Parking {} }

pub fn Parking.size(self) -> Size { @items.size }

// How many of the parked items are just like this one.
pub spec fn Parking.copies(self, item: Item<Id, Source, Value>) -> Int {
  @items.entry_list().count(entry => identical(entry.value.item, item))
}

pub spec fn Parking.item(self, ticket: Ticket) -> Item<Id, Source, Value>? {
  (try @items.get(ticket)).item
}

// Whether this item is parked, and needs this id.
pub spec fn Parking.needs(self, ticket: Ticket, id: Id) -> Bool {
  @item(ticket) is some(item) and item.needs.has(id)
}

pub spec fn Parking.is_unneeded(self, id: Id) -> Bool {
  every ticket: Ticket { not @needs(ticket, id) }
}

pub fn Parking.is_present(self, id: Id) -> Bool { @present.has(id) }

pub fn Parking.provider(self, id: Id) -> Ticket? { try @providers.get(id) }

// Whether an item can no longer provide this id, because something else does.
pub fn Parking.is_taken(self, id: Id) -> Bool { @present.has(id) or @providers.has(id) }

pub fn Parking.is_needed(self, id: Id) -> Bool { @waiters.by_id.has(id) }

// This id, and any others that were released with it.
pub fn Parking.group_of(self, id: Id) -> List<Id> {
  if @present.get(id) is some(some(group)) { group.value } else { [id] }
}

// Whether the first id is present, and the second was released with it.
pub spec fn Parking.groups(self, id: Id, other: Id) -> Bool {
  @present.get(id) is some(some(group)) and group.value.has(other)
}

// Whether each group was there before, or is made of these ids.
pub spec fn Parking.only_groups(self, ids: [Id], before: Parking<Id, Source, Value>) -> Bool {
  every id: Id {
    every other: Id {
      if @groups(id, other) { before.groups(id, other) or (ids.has(id) and ids.has(other)) }
    }
  }
}

// The parked items that need this id, oldest first.
pub fn Parking.waiters_of(self, id: Id) -> List<Ticket> {
  claim every ticket: Ticket { result.has(ticket) == @needs(ticket, id) }

  var tickets = @waiters.by_id.get(id)?.keys() else []
  tickets.sort_by_int(ticket => Int(ticket))
  tickets
}

pub fn Parking.park(edit self, take item: Item<Id, Source, Value>) -> Ticket {
  proved require every id in item.provides { not @is_taken(id) }
  claim @size() == (old self).size() + 1
  claim every other: Item<Id, Source, Value> {
    @copies(other) == (old self).copies(other) + Int(identical(old item, other))
  }

  claim every id: Id {
    @is_taken(id) == ((old self).is_taken(id) or (old item).provides.has(id))
  }

  claim identical(@present, old @present) and identical(@item(result), some(old item))
  claim every other: Ticket {
    other == result or identical(@item(other), (old self).item(other))
  }

  ticket = Ticket(@tickets_issued)
  @tickets_issued += 1
  add_provider(edit @providers, item.provides, ticket)
  @waiters.add(item.needs, ticket)
  @pools.add(ticket, item.provides, item.needs, @providers, @waiters)
  @sender_index.forget(item.provides)
  @sender_index.update(item.needs, (edit sent) => sent.add(item.source, ticket, 0))

  var parked = Parked { item, place: @line.add_last(), met: 0 }
  if parked.check_needs(@present) { _ = @ready.put(ticket, ()) }
  @items[ticket] = parked
  ticket
}

// Takes out the oldest item that has all it needs, and makes its ids present.
pub fn Parking.release(edit self) -> Item<Id, Source, Value>? {
  claim @size() == (old self).size() - Int(result is not none)
  claim every other: Item<Id, Source, Value> {
    @copies(other)
      == (old self).copies(other) - Int(result is some(item) and identical(item, other))
  }

  claim (result is none) == (old self).is_all_waiting()
  claim @keeps_present(old self) and @only_adds(result?.provides else [], old self)
  claim @takes_no_more(old self)

  claim if result is some(item) {
    (every id in item.needs { (old self).is_present(id) })
      and every id in item.provides { not (old self).is_present(id) and @is_present(id) }
  }

  claim if result is some(item) {
    @only_groups(item.provides, old self)
      and any ticket: Ticket { identical((old self).item(ticket), result) }
  } else {
    identical(self, old self)
  }

  item = @remove((try @ready.first()).key)
  group = if item.provides.size > 1 { some(Frozen.of(item.provides)) } else { none }
  for at, id in item.provides {
    invariant every i in 0..at { @present.has(item.provides[i]) }
    invariant @only_groups(item.provides, old self) and @only_adds(item.provides, old self)

    @make_present(id, group)
  }

  item
}

// Makes an id present without an item.
pub fn Parking.mark_present(edit self, id: Id) {
  require not @is_taken(id)

  @sender_index.forget([id])
  @make_present(id, none)
}

// Undoes an id's presence, along with that of the ids that came with it, and returns them all.
pub fn Parking.withdraw(edit self, id: Id) -> List<Id> {
  claim @size() == (old self).size()
  claim result.has(id) and every member in result { member == id or (old self).groups(id, member) }
  claim identical(@providers, old @providers) and @only_adds([], old self)
  claim every member in result { not @is_present(member) }
  claim @only_withdraws(id, old self)

  ids = @group_of(id)
  for member in ids { @make_absent(member) }
  ids
}

pub fn Parking.remove(edit self, ticket: Ticket) -> Item<Id, Source, Value> {
  claim @size() == (old self).size() - 1
  claim every other: Item<Id, Source, Value> {
    @copies(other) == (old self).copies(other) - Int(identical(result, other))
  }

  claim identical((old self).item(ticket), some(result)) and @item(ticket) is none
  claim identical(@present, old @present)
  claim every id in result.provides { (old self).is_taken(id) and not @is_taken(id) }
  claim @takes_no_more(old self)

  parked = @items.swap_remove(ticket) else panic("only a parked item is removed")
  _ = @ready.remove(ticket)
  @line.remove(parked.place)
  @pools.remove(ticket, parked.item.needs, @providers)
  if parked.is_wide() { @trails.swap_remove(ticket) }
  @sender_index.update(parked.item.needs, (edit sent) => {
    sent.remove_item(ticket, parked.item.source, parked.also_from)
  })

  remove_provider(edit @providers, parked.item.provides)
  @waiters.remove(parked.item.needs, ticket)
  take parked.item
}

fn Parking.make_present(edit self, id: Id, group: Frozen<List<Id>>?) {
  claim @size() == (old self).size()
  claim every other: Id {
    identical(
      @present.get(other),
      if other == id { some(group) } else { (old @present).get(other) },
    )
  }

  proved require not @providers.has(id)
  proved require if group is some(ids) { ids.value.has(id) }

  @present[id] = group
  if @waiters.by_id.get(id) is some(tickets) {
    for ticket in tickets {
      invariant every other, parked in @items {
        _rest.has(other) or @ready.has(other) or is_waiting(parked.item, @present)
      }

      if @items[ticket].check_needs(@present) { _ = @ready.put(ticket, ()) }
    }
  }
}

fn Parking.make_absent(edit self, id: Id) {
  claim identical(@providers, old @providers) and @only_groups([], old self)
  claim every other: Id {
    @is_present(other) == (other != id and (old self).is_present(other))
  }

  if @waiters.by_id.get(id) is some(tickets) {
    for ticket in tickets {
      invariant every other, parked in @items {
        parked.met == 0 or _rest.has(other) or not parked.item.needs.has(id)
      }

      invariant every other, parked in @items {
        @ready.has(other) or is_waiting(parked.item, @present) or parked.item.needs.has(id)
      }

      _ = @ready.remove(ticket)
      @items[ticket].met = 0
    }
  }

  @present.swap_remove(id)
}

// Moves past the needs that are present, and returns true if that's all of them.
fn Parked.check_needs<Id: Key + Owned, Source: Key + Owned, Value: Owned>(
  edit self,
  present: Present<Id>,
) -> Bool {
  proved require @met <= @item.needs.size and every i in 0..@met { present.has(@item.needs[i]) }
  claim identical(self, Parked { ..old self, met: @met })
  claim @met <= @item.needs.size and every i in 0..@met { present.has(@item.needs[i]) }
  claim result == (@met == @item.needs.size)
  claim result or is_waiting(@item, present)

  while @item.needs.get(@met) is some(id) and present.has(id) { @met += 1 }
  @met == @item.needs.size
}

// Whether every parked item needs some id that isn't present.
pub spec fn Parking.is_all_waiting(self) -> Bool {
  every _, parked in @items { is_waiting(parked.item, @present) }
}

spec fn is_waiting<Id: Key + Owned, Source: Owned, Value: Owned>(
  item: Item<Id, Source, Value>,
  present: Present<Id>,
) -> Bool {
  any id in item.needs { not present.has(id) }
}

pub spec fn Parking.keeps_items(self, before: Parking<Id, Source, Value>) -> Bool {
  every item: Item<Id, Source, Value> { @copies(item) == before.copies(item) }
}

// Whether every item was parked before, with the same ticket.
pub spec fn Parking.is_within(self, before: Parking<Id, Source, Value>) -> Bool {
  every ticket: Ticket {
    @item(ticket) is none or identical(@item(ticket), before.item(ticket))
  }
}

pub spec fn Parking.takes_no_more(self, before: Parking<Id, Source, Value>) -> Bool {
  every id: Id {
    if @is_taken(id) { before.is_taken(id) }
  }
}

// Whether every id that's present was so before, or is one of these.
pub spec fn Parking.only_adds(self, ids: [Id], before: Parking<Id, Source, Value>) -> Bool {
  every id: Id {
    if @is_present(id) { before.is_present(id) or ids.has(id) }
  }
}

// Whether every id that was present before still is.
pub spec fn Parking.keeps_present(self, before: Parking<Id, Source, Value>) -> Bool {
  every id: Id {
    if before.is_present(id) { @is_present(id) }
  }
}

// The same, apart from this id and those that were released with it.
pub spec fn Parking.only_withdraws(self, id: Id, before: Parking<Id, Source, Value>) -> Bool {
  every other: Id {
    if before.is_present(other) {
      @is_present(other) or other == id or before.groups(id, other)
    }
  }
}
