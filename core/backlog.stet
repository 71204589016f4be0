// The ids that are waiting to be requested. Each is known by a serial number, and either has a
// place in the ranking, or follows its batch's leader, which has one.

import ./batches { Batches, Traits }
import ./parking { Ticket }
import ./rank { Priority, Rank }
import ./ranking { Ranking }

pub type Backlog<Id: Copy + Owned, Source: Key + Copy + Owned> {
  ranking: Ranking<Id, Source> = Ranking.new(),
  batches: Batches<Id, Source> = Batches.new(),
}
  claim every serial: Int {
    @ranking.get(serial) is none or @batches.follower(serial) is none
  }
  claim every serial: Int {
    if @batches.leader(serial) is some(leader) { @ranking.has(leader.serial, leader.id) }
  }

  // A leader is only kept from a source that's spent for its whole batch.
  claim every serial: Int {
    every id: Id {
      every source: Source {
        if @ranking.bars(serial, id, source) and @batches.has(serial) {
          @batches.is_spent(serial, source)
        }
      }
    }
  }

pub fn Backlog.new() -> Backlog<Id, Source> { Backlog {} }

pub spec fn Backlog.get(self, serial: Int) -> Id? {
  @ranking.get(serial) else @batches.follower(serial)
}

pub spec fn Backlog.has(self, serial: Int, id: Id) -> Bool { @get(serial) == id }

pub spec fn Backlog.is_placed(self, serial: Int) -> Bool { @ranking.get(serial) is not none }

// Whether this id may be kept from this source.
pub spec fn Backlog.bars(self, serial: Int, id: Id, source: Source) -> Bool {
  @ranking.bars(serial, id, source) or (@has(serial, id) and @batches.is_spent(serial, source))
}

// Whether it has the same entries as before.
pub spec fn Backlog.keeps_ids(self, before: Backlog<Id, Source>) -> Bool {
  every serial: Int { @get(serial) == before.get(serial) }
}

pub spec fn Backlog.bars_no_more(self, before: Backlog<Id, Source>) -> Bool {
  every serial: Int {
    every id: Id {
      every source: Source {
        if @bars(serial, id, source) { before.bars(serial, id, source) }
      }
    }
  }
}

// The same, except that this id may now be kept from these sources.
pub spec fn Backlog.only_bars(self, id: Id, spent: [Source], before: Backlog<Id, Source>) -> Bool {
  every serial: Int {
    every other: Id {
      every source: Source {
        if @bars(serial, other, source) {
          before.bars(serial, other, source) or (other == id and spent.has(source))
        }
      }
    }
  }
}

pub fn Backlog.is_empty(self) -> Bool { @ranking.is_empty() }

pub fn Backlog.is_batched(self, serial: Int) -> Bool { @batches.has(serial) }

pub fn Backlog.add(edit self, serial: Int, id: Id) {
  proved require @get(serial) is none
  claim @bars_no_more(old self) and every key: Int {
    @get(key) == if key == serial { some(id) } else { (old self).get(key) }
  }

  @ranking.add(serial, id)
}

// If the id led a batch, the next one takes its place.
pub fn Backlog.remove(edit self, serial: Int) {
  claim @bars_no_more(old self) and not @is_batched(serial) and every key: Int {
    @get(key) == if key == serial { none } else { (old self).get(key) }
  }

  if @batches.remove(serial) is some(heir) { @ranking.add_like(serial, heir.serial, heir.id) }
  @ranking.remove(serial)
}

// Has an id share one count and one place with the others that have these traits.
pub fn Backlog.batch(edit self, serial: Int, id: Id, take traits: Traits<Source>) {
  proved require @has(serial, id) and not @is_batched(serial)
  claim @keeps_ids(old self) and @only_bars(id, (old traits).spent, old self)

  @ranking.remove(serial)
  match @batches.add(serial, id, traits) {
    :starts_batch => @ranking.add(serial, id)
    :follows => {}
    :displaces(leader) => {
      @ranking.remove(leader)
      @ranking.add(serial, id)
    }
  }
}

// Puts an id back in line with no batch and no count, if it's here.
pub fn Backlog.requeue(edit self, serial: Int, id: Id) {
  proved require @get(serial) is none or @has(serial, id)
  claim @keeps_ids(old self) and @bars_no_more(old self) and not @is_batched(serial)

  if not @is_batched(serial) { return @drop_count(serial) }
  @remove(serial)
  @add(serial, id)
}

// Has an id counted again before the next choice, if it has a place in the ranking.
pub fn Backlog.drop_count(edit self, serial: Int) {
  claim @keeps_ids(old self) and @bars_no_more(old self)

  @ranking.drop_count(serial)
}

// The same, for each batch that this item needs.
pub fn Backlog.drop_batch_counts(edit self, waiter: Ticket) {
  claim @keeps_ids(old self) and @bars_no_more(old self)

  for leader in @batches.leaders_for(waiter) { @drop_count(leader) }
}

// Sets an id aside, in its place, until a source that isn't one of these can take a request.
pub fn Backlog.pass_over(edit self, rank: Rank, id: Id, spent: [Source]) {
  proved require @has(rank.serial, id) and @is_placed(rank.serial)
  claim @keeps_ids(old self) and @only_bars(id, spent, old self)

  // An id that has been declined since it joined its batch mustn't take its followers with it.
  if @batches.is_misplaced(rank.serial, spent) {
    @requeue(rank.serial, id)
    @ranking.pass_over(Rank.uncounted(rank.serial), id, Set.of(spent))
  } else {
    @ranking.pass_over(rank, id, Set.of(spent))
  }
}

// Whether there are more ids than this, or one that was passed over might now be taken.
pub fn Backlog.may_exceed(
  self,
  limit: Int,
  sources: Set<Source>,
  can_take: pure fn(Source) -> Bool,
) -> Bool {
  if @ranking.may_exceed(limit, sources, can_take) { return true }

  var size = 0
  not @batches.is_empty() and @ranking.any((serial, _) => {
    size += 1 + @batches.follower_count(serial)
    size > limit
  })
}

// Whether this holds for any id that hasn't been passed over.
pub fn Backlog.any(self, holds: fn(Id) -> Bool) -> Bool {
  @ranking.any((serial, id) => holds(id) or @batches.any_follower(serial, holds))
}

// An id that has to be counted before the top one is known.
pub fn Backlog.first_uncounted(
  self,
  sources: Set<Source>,
  can_take: pure fn(Source) -> Bool,
) -> (Rank, Id)? {
  claim if result is some((rank, id)) { @has(rank.serial, id) and @is_placed(rank.serial) }

  @ranking.first_uncounted(sources, can_take)
}

// The first id, leaving out those that were passed over and that none of these sources can take.
pub fn Backlog.top(self, sources: Set<Source>, can_take: pure fn(Source) -> Bool) -> (Rank, Id)? {
  claim if result is some((rank, id)) { @has(rank.serial, id) and @is_placed(rank.serial) }
  claim if result is none {
    every serial: Int {
      every id: Id {
        every source in sources {
          if @has(serial, id) and can_take(source) { @bars(serial, id, source) }
        }
      }
    }
  }

  @ranking.top(sources, can_take)
}

pub fn Backlog.set_priority(edit self, serial: Int, id: Id, priority: Priority) {
  proved require @has(serial, id) and @is_placed(serial)
  claim @keeps_ids(old self) and @bars_no_more(old self)

  @ranking.set_priority(serial, id, priority)
}
