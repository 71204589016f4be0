// The ids that are waiting to be requested, in order of how much they block. Each is known by a
// serial number, and the smaller one wins a tie.

import sorted { SortedMap }

// An id's count of blocked items, negated so that the largest comes first, and its serial number.
type Rank = (Int, Int)

pub type Backlog<Id: Copy + Owned> {
  unranked: SortedMap<Int, Id> = SortedMap.new(),
  ranked: SortedMap<Rank, Id> = SortedMap.new(),
  ranks: Map<Int, Rank> = Map(),
}
  claim @unranked.is_valid() and @ranked.is_valid()
  claim every rank: Rank { @ranked.has(rank) == (@ranks.get(rank.1) == rank) }
  claim every serial, rank in @ranks { rank.1 == serial }

pub fn Backlog.new() -> Backlog<Id> { Backlog {} }

pub spec fn Backlog.has(self, serial: Int, id: Id) -> Bool {
  @unranked.get(serial) == id or (@ranks.get(serial) is some(rank) and @ranked.get(rank) == id)
}

// Whether every entry was there before.
pub spec fn Backlog.is_within(self, before: Backlog<Id>) -> Bool {
  every serial: Int {
    every id: Id {
      if @has(serial, id) { before.has(serial, id) }
    }
  }
}

pub fn Backlog.add(edit self, serial: Int, id: Id) {
  claim every key: Int {
    every other: Id {
      if @has(key, other) {
        (old self).has(key, other) or (key == serial and other == id)
      }
    }
  }

  _ = @unranked.put(serial, id)
}

pub fn Backlog.remove(edit self, serial: Int) {
  claim @is_within(old self) and every id: Id { not @has(serial, id) }

  if @ranks.swap_remove(serial) is some(rank) { _ = @ranked.remove(rank) }
  _ = @unranked.remove(serial)
}

// Has an id counted again before the next choice, if it's in the backlog.
pub fn Backlog.unrank(edit self, serial: Int) {
  claim @is_within(old self)

  if @ranks.swap_remove(serial) is some(rank) and @ranked.remove(rank) is some(id) {
    @add(serial, id)
  }
}

// Gets ready for this many ids to be taken from the top.
pub fn Backlog.rank(edit self, limit: Int, count_blocked: fn(Id) -> Int) {
  claim @is_within(old self)

  // Counting is the costly part, so it's only done when there's a choice to make.
  if 0 < limit < @unranked.size + @ranked.size {
    while @unranked.first() is some(entry) {
      invariant @is_within(old self)

      @set_rank(entry.key, entry.value, count_blocked(entry.value))
    }
  }
}

// The id that blocks the most, of those that have been ranked, or else the oldest.
pub fn Backlog.top(self) -> (Int, Id)? {
  claim if result is some((serial, id)) { @has(serial, id) }

  if @ranked.first() is some(entry) { return (entry.key.1, entry.value) }
  oldest = try @unranked.first()
  (oldest.key, oldest.value)
}

fn Backlog.set_rank(edit self, serial: Int, id: Id, count: Int) {
  proved require @has(serial, id)
  claim @is_within(old self)

  @remove(serial)
  @ranks[serial] = (-count, serial)
  _ = @ranked.put((-count, serial), id)
}
