// The backlog's ids in order of rank, apart from those that follow another in a batch.

import sorted { SortedMap }
import ./passed { Passed }
import ./rank { Priority, Rank }

pub type Ranking<Id: Copy + Owned, Source: Key + Copy + Owned> {
  // The ids that have no count, by serial number.
  uncounted: SortedMap<Int, Id> = SortedMap.new(),

  // The ids that have one, and their ranks by serial number.
  counted: SortedMap<Rank, Id> = SortedMap.new(),
  ranks: Map<Int, Rank> = Map(),

  // These aren't looked at, or counted again, until a source can take them.
  passed: Passed<Id, Source> = Passed.new(),
}
  claim @uncounted.is_valid() and @counted.is_valid()
  claim every rank: Rank { @counted.has(rank) == (@ranks.get(rank.serial) == rank) }
  claim every serial, rank in @ranks { rank.serial == serial }

  // An id is in just one of the three places.
  claim every serial: Int {
    Int(@uncounted.has(serial)) + Int(@ranks.has(serial)) + Int(@passed.get(serial) is not none)
      <= 1
  }

pub fn Ranking.new() -> Ranking<Id, Source> { Ranking {} }

pub spec fn Ranking.get(self, serial: Int) -> Id? {
  if @ranks.get(serial) is some(rank) { return try @counted.get(rank) }
  if @uncounted.get(serial) is some(id) { id } else { @passed.get(serial) }
}

pub spec fn Ranking.has(self, serial: Int, id: Id) -> Bool { @get(serial) == id }

// Whether this id has been passed over, and won't be offered to this source.
pub spec fn Ranking.bars(self, serial: Int, id: Id, source: Source) -> Bool {
  @passed.bars(serial, id, source)
}

// Whether it has the same entries as before.
pub spec fn Ranking.keeps_ids(self, before: Ranking<Id, Source>) -> Bool {
  every serial: Int { @get(serial) == before.get(serial) }
}

pub spec fn Ranking.bars_no_more(self, before: Ranking<Id, Source>) -> Bool {
  every serial: Int {
    every id: Id {
      every source: Source {
        if @bars(serial, id, source) { before.bars(serial, id, source) }
      }
    }
  }
}

pub fn Ranking.is_empty(self) -> Bool {
  @uncounted.is_empty() and @counted.is_empty() and @passed.is_empty()
}

pub fn Ranking.add(edit self, serial: Int, id: Id) {
  proved require @get(serial) is none
  claim @bars_no_more(old self) and every key: Int {
    @get(key) == if key == serial { some(id) } else { (old self).get(key) }
  }

  _ = @uncounted.put(serial, id)
}

// Adds an id in the same place as another, and with its priority.
pub fn Ranking.add_like(edit self, model: Int, serial: Int, id: Id) {
  proved require @get(model) is not none and @get(serial) is none
  claim every key: Int {
    @get(key) == if key == serial { some(id) } else { (old self).get(key) }
  }

  claim every key: Int {
    every other: Id {
      every source: Source {
        if @bars(key, other, source) {
          if key == serial {
            (old self).get(model) is some(original) and (old self).bars(model, original, source)
          } else {
            (old self).bars(key, other, source)
          }
        }
      }
    }
  }

  if @ranks.get(model) is some(original) {
    rank = Rank { ..original, serial }
    @ranks[serial] = rank
    _ = @counted.put(rank, id)
  } else if @passed.place_of(model) is some((priority, spent)) {
    @passed.put(Rank { priority, serial }, id, spent)
  } else {
    @add(serial, id)
  }
}

pub fn Ranking.remove(edit self, serial: Int) {
  claim @bars_no_more(old self) and every key: Int {
    @get(key) == if key == serial { none } else { (old self).get(key) }
  }

  if @ranks.swap_remove(serial) is some(rank) { _ = @counted.remove(rank) }
  _ = @uncounted.remove(serial)
  @passed.remove(serial)
}

// Has an id counted again before the next choice, if it's here.
pub fn Ranking.drop_count(edit self, serial: Int) {
  claim @keeps_ids(old self) and @bars_no_more(old self)

  if @ranks.swap_remove(serial) is some(rank) and @counted.remove(rank) is some(id) {
    @add(serial, id)
  }

  @passed.move_to(Rank.uncounted(serial))
}

// Sets an id aside, in its place, until a source that isn't one of these can take a request.
pub fn Ranking.pass_over(edit self, rank: Rank, id: Id, take spent: Set<Source>) {
  proved require @has(rank.serial, id)
  claim @keeps_ids(old self) and every serial: Int {
    every other: Id {
      every source: Source {
        if @bars(serial, other, source) {
          (old self).bars(serial, other, source) or (other == id and (old spent).has(source))
        }
      }
    }
  }

  @remove(rank.serial)
  @passed.put(rank, id, spent)
}

// Whether there are more ids than this, or one that was passed over might now be taken.
pub fn Ranking.may_exceed(
  self,
  limit: Int,
  sources: Set<Source>,
  can_take: pure fn(Source) -> Bool,
) -> Bool {
  @uncounted.size + @counted.size > limit or @passed.first(sources, can_take) is not none
}

// Whether this holds for the serial number and id of any that hasn't been passed over.
pub fn Ranking.any(self, holds: fn(Int, Id) -> Bool) -> Bool {
  @counted.iter().any((rank, id) => holds(rank.serial, id)) or @uncounted.iter().any(holds)
}

// An id that has to be counted before the top one is known.
pub fn Ranking.first_uncounted(
  self,
  sources: Set<Source>,
  can_take: pure fn(Source) -> Bool,
) -> (Rank, Id)? {
  claim if result is some((rank, id)) { @has(rank.serial, id) }

  if @uncounted.first() is some(oldest) { return (Rank.uncounted(oldest.key), oldest.value) }
  (rank, id) = try @passed.first(sources, can_take)
  if rank.is_uncounted() { (rank, id) } else { none }
}

// The first id, of those that have been counted, or else the oldest. It leaves out
// those that were passed over, unless one of these sources might now take them.
pub fn Ranking.top(self, sources: Set<Source>, can_take: pure fn(Source) -> Bool) -> (Rank, Id)? {
  claim if result is some((rank, id)) { @has(rank.serial, id) }
  claim if result is none {
    every serial: Int {
      every id: Id {
        every source in sources {
          if @has(serial, id) and can_take(source) { @bars(serial, id, source) }
        }
      }
    }
  }

  passed = @passed.first(sources, can_take)
  if @counted.first() is some(entry) and not (passed is some((rank, _)) and rank < entry.key) {
    return (entry.key, entry.value)
  }

  if passed is not none { return passed }
  oldest = try @uncounted.first()
  (Rank.uncounted(oldest.key), oldest.value)
}

pub fn Ranking.set_priority(edit self, serial: Int, id: Id, priority: Priority) {
  proved require @has(serial, id)
  claim @keeps_ids(old self) and @bars_no_more(old self)

  @remove(serial)
  rank = Rank { priority, serial }
  @ranks[serial] = rank
  _ = @counted.put(rank, id)
}
