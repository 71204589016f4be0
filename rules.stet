// The terms that the room's claims are written in. None of this is ever run.

part of waitroom

spec fn item_in<Id: Owned, Source: Owned, Value: Owned>(
  outcome: Outcome<Id, Source, Value>,
) -> Item<Id, Source, Value> {
  match outcome {
    :released(item) | :rejected(item, _) | :duplicate(item) | :conflict(item, _) => item
  }
}

// How many of the items in the room have just this value, these ids and this source.
spec fn Room.copies(self, item: Item<Id, Source, Value>) -> Int {
  @parking.copies(item) + @returns.items().count(outcome => identical(item_in(outcome), item))
}

// Whether the room has the same items as before.
spec fn Room.keeps_items(self, before: Room<Id, Source, Value>) -> Bool {
  every item: Item<Id, Source, Value> { @copies(item) == before.copies(item) }
}

// Whether it has those, and this one besides.
spec fn Room.has_gained(
  self,
  item: Item<Id, Source, Value>,
  before: Room<Id, Source, Value>,
) -> Bool {
  every other: Item<Id, Source, Value> {
    @copies(other) == before.copies(other) + Int(identical(item, other))
  }
}

// Whether this item is still parked, though it needs this id, which has been rejected.
spec fn Room.is_stranded(self, ticket: Ticket, id: Id) -> Bool {
  @parking.needs(ticket, id) and @rejections.has(id)
}

spec fn Room.strands_nothing(self) -> Bool {
  every ticket: Ticket {
    every id: Id { not @is_stranded(ticket, id) }
  }
}

// Whether each item that's stranded was so before.
spec fn Room.strands_no_more(self, before: Room<Id, Source, Value>) -> Bool {
  every ticket: Ticket {
    every id: Id {
      if @is_stranded(ticket, id) { before.is_stranded(ticket, id) }
    }
  }
}

// Whether the user has rejected this id, and yet it's parked or present.
spec fn Room.has_let_in(self, id: Id) -> Bool {
  @rejections.is_refused(id) and @parking.is_taken(id)
}

spec fn Room.lets_nothing_in(self) -> Bool {
  every id: Id { not @has_let_in(id) }
}

spec fn Room.lets_no_more_in(self, before: Room<Id, Source, Value>) -> Bool {
  every id: Id {
    if @has_let_in(id) { before.has_let_in(id) }
  }
}

// Whether each id that has been rejected since then is one of these.
spec fn Room.rejects_only(self, ids: [Id], before: Room<Id, Source, Value>) -> Bool {
  every id: Id {
    if @rejections.has(id) { before.rejections.has(id) or ids.has(id) }
  }
}

// Whether this id has been rejected since then, though it wasn't parked or present.
spec fn Room.has_given_up(self, id: Id, before: Room<Id, Source, Value>) -> Bool {
  @rejections.has(id) and not before.rejections.has(id) and not before.parking.is_taken(id)
}

// Whether, for each missing id, a source has lost a try just if its request timed out by now, and
// counts as asked once more just if it was sent one of these requests.
spec fn Room.has_counted(
  self,
  sent: [Request<Id, Source>],
  now: MonotonicTime,
  before: Room<Id, Source, Value>,
) -> Bool {
  every id: Id {
    every source: Source {
      if @scheduler.is_wanted(id) {
        @scheduler.tries_left(id, source) == before.scheduler.tries_left_at(id, source, now)
          and @scheduler.times_asked(id, source)
            == before.scheduler.times_asked(id, source)
              + sent.count(request => request.id == id and request.source == source)
      }
    }
  }
}

// Whether each outcome that has been queued since then is a rejection, of an item whose ids are now
// all rejected.
spec fn Room.only_queued_rejections(self, before: Room<Id, Source, Value>) -> Bool {
  @returns.size >= before.returns.size and every i, outcome in @returns.items() {
    if i < before.returns.size {
      identical(outcome, before.returns.items()[i])
    } else {
      outcome is :rejected(item, _) and every id in item.provides { @rejections.has(id) }
    }
  }
}

// Whether all that has happened since then is that some ids and parked items were rejected.
spec fn Room.only_rejected(self, before: Room<Id, Source, Value>) -> Bool {
  @size() == before.size()
    and @keeps_items(before)
    and @scheduler.keeps_requests(before.scheduler, [])
    and @scheduler.wants_no_more(before.scheduler)
    and @parking.is_within(before.parking)
    and @parking.takes_no_more(before.parking)
    and @rejections.keeps_refusals(before.rejections)
    and @only_queued_rejections(before)
    and every id: Id {
      if before.rejections.has(id) { @rejections.has(id) }
    }
}

// Whether the history has every item that's parked, and every group of ids that were released.
spec fn knows<Id: Key + Copy + Owned, Source: Key + Copy + Owned, Value: Owned>(
  history: History<Id>,
  parking: Parking<Id, Source, Value>,
) -> Bool {
  (every ticket: Ticket {
    if parking.item(ticket) is some(item) { history.has(item.provides, item.needs) }
  })
    and every id: Id {
      every other: Id {
        if parking.groups(id, other) { history.pairs(id, other) }
      }
    }
}

// Whether the chain that's kept for each rejected id is true.
spec fn explains_all<Id: Key + Copy + Owned, Source: Key + Copy + Owned>(
  history: History<Id>,
  rejections: Rejections<Id, Source>,
) -> Bool {
  every id: Id {
    if rejections.chain(id) is some(chain) { history.explains_need(chain, id) }
  }
}

// Whether an outcome's chain is true, if it has one.
spec fn is_truthful<Id: Key + Copy + Owned, Source: Owned, Value: Owned>(
  history: History<Id>,
  outcome: Outcome<Id, Source, Value>,
) -> Bool {
  if outcome is :rejected(item, chain) { history.explains(chain, item.provides, item.needs) }
}
