// All that the user has told the room, which proofs judge each chain against. It's never stored.

import ./chain { Cause, Chain }

pub spec data Arrival<Id: Owned> { provides: List<Id>, needs: List<Id> }

pub spec data History<Id: Key + Copy + Owned> {
  // The ids of each item that has been submitted, apart from duplicates and conflicts.
  arrivals: List<Arrival<Id>>,

  // Each id that the user has rejected, with the reason.
  refusals: List<(Id, Text)>,
}

pub spec fn History.has(self, provides: [Id], needs: [Id]) -> Bool {
  any arrival in @arrivals { arrival.provides == provides and arrival.needs == needs }
}

// Whether one item provided the first id, and needed the second.
pub spec fn History.links(self, provided: Id, needed: Id) -> Bool {
  any arrival in @arrivals { arrival.provides.has(provided) and arrival.needs.has(needed) }
}

// Whether these are the same id, or one item provided both.
pub spec fn History.pairs(self, a: Id, b: Id) -> Bool {
  a == b or any arrival in @arrivals { arrival.provides.has(a) and arrival.provides.has(b) }
}

// Whether the item that provided each of these ids needed the next.
pub spec fn History.is_path(self, ids: [Id]) -> Bool {
  every i in 1..ids.size { @links(ids[i - 1], ids[i]) }
}

// Whether a cause really happened, and struck this id. That the sources of an unobtainable id have
// all had their turns is the scheduler's part.
pub spec fn History.struck<Id: Key + Copy + Owned, Source: Owned>(
  self,
  cause: Cause<Id, Source>,
  id: Id,
) -> Bool {
  match cause {
    :refused(refused, reason) => @refusals.has((refused, reason)) and @pairs(refused, id)
    :loop(ids) =>
      ids.last() is some(last) and @is_path(ids) and @links(last, ids[0]) and @pairs(last, id)
    :unobtainable(lost, _) => lost == id
  }
}

// Whether a chain leads from this id to its cause, by needs that items really had.
pub spec fn History.explains_need<Id: Key + Copy + Owned, Source: Owned>(
  self,
  chain: Chain<Id, Source>,
  id: Id,
) -> Bool {
  opaque

  path = chain.path()
  path.size > 0 and path[0] == id and @is_path(path) and @struck(chain.cause(), path[path.size - 1])
}

// Whether a chain is true of an item with these ids. It starts at one of the item's needs, unless
// the cause struck the item itself.
pub spec fn History.explains<Id: Key + Copy + Owned, Source: Owned>(
  self,
  chain: Chain<Id, Source>,
  provides: [Id],
  needs: [Id],
) -> Bool {
  opaque

  if chain.path().first() is some(need) { return needs.has(need) and @explains_need(chain, need) }

  match chain.cause() {
    :refused(id, _) => provides.has(id) and @struck(chain.cause(), id)
    :loop(ids) => ids.last() is some(last)
      and provides.has(last)
      and needs.has(ids[0])
      and @struck(chain.cause(), last)
    :unobtainable(_, _) => false
  }
}

// A chain that's true of an item explains each of its ids, once that id is put in front.
pub proof fn passes_on<Id: Key + Copy + Owned, Source: Owned>(
  history: History<Id>,
  chain: Chain<Id, Source>,
  provides: [Id],
  needs: [Id],
) {
  require history.has(provides, needs) and history.explains(chain, provides, needs)
  claim every id in provides {
    every longer: Chain<Id, Source> {
      if longer.extends(id, chain) { history.explains_need(longer, id) }
    }
  }
}

// What was true stays true as the history grows.
pub proof fn stays_true<Id: Key + Copy + Owned, Source: Owned>(
  before: History<Id>,
  after: History<Id>,
  chain: Chain<Id, Source>,
) {
  require before.arrivals.is_prefix_of(after.arrivals)
    and before.refusals.is_prefix_of(after.refusals)
  claim after.still_explains(chain, before)
}

pub spec fn History.still_explains<Id: Key + Copy + Owned, Source: Owned>(
  self,
  chain: Chain<Id, Source>,
  before: History<Id>,
) -> Bool {
  (every id: Id {
    if before.explains_need(chain, id) { @explains_need(chain, id) }
  })
    and every provides: List<Id> {
      every needs: List<Id> {
        if before.explains(chain, provides, needs) { @explains(chain, provides, needs) }
      }
    }
}
