// Finds the sources that sent the items which need an id.
//
// A missing id may be requested over and over, so that mustn't cost a look at each of those items.
// If there are many, they're indexed by source the first time, and that's kept while it's missing.

part of parking

// An id is indexed if more items than this need it. Only speed depends on it.
const few_waiters = 8

// For each source, the items that it sent, each with the source's position among their senders.
type Sent<Source: Key + Copy + Owned> { by_source: Map<Source, SortedMap<Ticket, Int>> = Map() }

type Senders<Id: Key + Copy + Owned, Source: Key + Copy + Owned> {
  by_id: Map<Id, Sent<Source>> = Map(),
}

// The sources of the items that need this id, starting with the oldest item's. One may be repeated.
pub fn Parking.senders(edit self, id: Id) -> List<Source> {
  claim identical(self, Parking { ..old self, sender_index: @sender_index })

  if @sender_index.by_id.get(id) is some(sent) { return sent.oldest_first() }

  tickets = @waiters_of(id)
  if tickets.size > few_waiters {
    edit sent = @sender_index.by_id.get_or_insert(id, Sent {})
    for ticket in tickets {
      parked = @items[ticket]
      sent.add_item(ticket, parked.item.source, parked.also_from)
    }

    return sent.oldest_first()
  }

  var sources = List<Source>()
  for ticket in tickets {
    parked = @items[ticket]
    sources.push(parked.item.source)
    for source in parked.also_from { sources.push(source) }
  }

  sources
}

// Notes that a source has sent a copy of the item that provides this id, if that's still parked.
pub fn Parking.add_sender(edit self, id: Id, source: Source) {
  ticket = @provider(id) else return
  edit parked = @items[ticket]
  if source != parked.item.source and parked.also_from.add(source) {
    @sender_index.update(
      parked.item.needs,
      (edit sent) => sent.add(source, ticket, parked.also_from.size),
    )
  }
}

// Makes a change for each of these ids that's indexed.
fn Senders.update(edit self, ids: [Id], change: fn(edit Sent<Source>)) {
  if @by_id.is_empty() { return }
  for id in ids {
    edit sent = @by_id.get(id) else continue
    change(edit sent)
    if sent.by_source.is_empty() { @by_id.swap_remove(id) }
  }
}

fn Senders.forget(edit self, ids: [Id]) {
  if @by_id.is_empty() { return }
  for id in ids { @by_id.swap_remove(id) }
}

fn Sent.add(edit self, source: Source, ticket: Ticket, position: Int) {
  _ = @by_source.get_or_insert_by(source, () => SortedMap.new()).put(ticket, position)
}

fn Sent.add_item(edit self, ticket: Ticket, first: Source, others: Set<Source>) {
  @add(first, ticket, 0)
  for at in 0..others.size { @add(others.key_at(at), ticket, at + 1) }
}

fn Sent.remove_item(edit self, ticket: Ticket, first: Source, others: Set<Source>) {
  for source in [first] + others.keys() {
    edit tickets = @by_source.get(source) else continue  // The item lists this need twice.
    _ = tickets.remove(ticket)
    if tickets.is_empty() { @by_source.swap_remove(source) }
  }
}

fn Sent.oldest_first(self) -> List<Source> {
  var sources = @by_source.map((source, tickets) => {
    oldest = tickets.first() else panic("a source is dropped with its last item")
    ((oldest.key, oldest.value), source)
  })

  sources.sort_by(((seniority, _)) => seniority)
  sources.map(((_, source)) => source)
}
