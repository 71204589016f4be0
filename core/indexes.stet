// Finds the parked items that provide or need an id.

part of parking

// The parked items that need each id, whether or not it's present.
type Waiters<Id: Key + Copy + Owned> { by_id: Map<Id, Set<Ticket>> = Map() }
  claim every _, tickets in @by_id { not tickets.is_empty() }

spec fn Waiters.has(self, id: Id, ticket: Ticket) -> Bool {
  @by_id.get(id) is some(tickets) and tickets.has(ticket)
}

fn Waiters.count(self, id: Id) -> Size { @by_id.get(id)?.size else 0 }

fn Waiters.add(edit self, needs: [Id], ticket: Ticket) {
  claim every id: Id {
    every other: Ticket {
      @has(id, other) == ((old self).has(id, other) or (other == ticket and needs.has(id)))
    }
  }

  for at, need in needs {
    invariant every id: Id {
      every other: Ticket {
        @has(id, other) == ((old self).has(id, other) or (other == ticket and needs[..at].has(id)))
      }
    }

    @by_id.get_or_insert(need, Set()).add(ticket)
  }
}

fn Waiters.remove(edit self, needs: [Id], ticket: Ticket) {
  claim every id: Id {
    every other: Ticket {
      @has(id, other) == ((old self).has(id, other) and not (other == ticket and needs.has(id)))
    }
  }

  for at, need in needs {
    invariant every id: Id {
      every other: Ticket {
        @has(id, other)
          == ((old self).has(id, other) and not (other == ticket and needs[..at].has(id)))
      }
    }

    edit tickets = @by_id.get(need) else continue  // The item lists this need twice.
    tickets.swap_remove(ticket)
    if tickets.is_empty() { @by_id.swap_remove(need) }
  }
}

// For each parked item that provides several ids, the items that need any of them. A search can
// then pass through it without looking up each id, of which there may be thousands.
type Pools { by_provider: Map<Ticket, Set<Ticket>> = Map() }

fn Pools.add<Id: Key + Copy + Owned>(
  edit self,
  ticket: Ticket,
  provides: [Id],
  needs: [Id],
  providers: Map<Id, Ticket>,
  waiters: Waiters<Id>,
) {
  for id in needs {
    if providers.get(id) is some(provider) and edit @by_provider.get(provider) is some(pool) {
      pool.add(ticket)
    }
  }

  if provides.size > 1 {
    @by_provider[ticket] = Set.of(provides.flat_map(id => waiters.by_id.get(id)?.keys() else []))
  }
}

fn Pools.remove<Id: Key + Copy + Owned>(
  edit self,
  ticket: Ticket,
  needs: [Id],
  providers: Map<Id, Ticket>,
) {
  @by_provider.swap_remove(ticket)
  for id in needs {
    if providers.get(id) is some(provider) and edit @by_provider.get(provider) is some(pool) {
      pool.swap_remove(ticket)
    }
  }
}

// The items that need one of this parked item's ids, if there are any.
fn Parking.dependents(self, ticket: Ticket) -> read Set<Ticket>? {
  [id] = @items[ticket].item.provides else return @pools.by_provider.get(ticket)
  @waiters.by_id.get(id)
}

fn add_provider<Id: Key + Copy + Owned>(
  edit providers: Map<Id, Ticket>,
  ids: [Id],
  ticket: Ticket,
) {
  claim every id: Id {
    if ids.has(id) {
      providers.get(id) == ticket
    } else {
      providers.get(id) == (old providers).get(id)
    }
  }

  for id in ids { providers[id] = ticket }
}

fn remove_provider<Id: Key + Copy + Owned>(edit providers: Map<Id, Ticket>, ids: [Id]) {
  claim every id: Id {
    if ids.has(id) { not providers.has(id) } else { providers.get(id) == (old providers).get(id) }
  }

  for id in ids { providers.swap_remove(id) }
}
