// The ids that are waiting to be requested, in order of how much they block. Each is known by a
// serial number, and the smaller one wins a tie.

import sorted { SortedMap }

// An id's count of blocked items, negated so that the largest comes first, and its serial number.
type Rank = (Int, Int)

pub type Backlog<Id: Copy + Owned> {
  unranked: SortedMap<Int, Id> = SortedMap.new(),
  ranked: SortedMap<Rank, Id> = SortedMap.new(),
  ranks: Map<Int, Rank> = Map(),
}

pub fn Backlog.new() -> Backlog<Id> { Backlog {} }

pub fn Backlog.add(edit self, serial: Int, id: Id) { _ = @unranked.put(serial, id) }

pub fn Backlog.remove(edit self, serial: Int) {
  if @ranks.swap_remove(serial) is some(rank) { _ = @ranked.remove(rank) }
  _ = @unranked.remove(serial)
}

// Has an id counted again before the next choice, if it's in the backlog.
pub fn Backlog.unrank(edit self, serial: Int) {
  if @ranks.swap_remove(serial) is some(rank) and @ranked.remove(rank) is some(id) {
    @add(serial, id)
  }
}

// Removes the ids that block the most, up to a limit.
pub fn Backlog.take_top(edit self, limit: Int, count_blocked: fn(Id) -> Int) -> List<Id> {
  // Counting is the costly part, so it's only done when there's a choice to make.
  if 0 < limit < @unranked.size + @ranked.size {
    while @unranked.pop_first() is some(entry) {
      rank = (-count_blocked(entry.value), entry.key)
      @ranks[entry.key] = rank
      _ = @ranked.put(rank, entry.value)
    }
  }

  var ids = List<Id>()
  while ids.size < limit and @ranked.pop_first() is some(entry) {
    @ranks.swap_remove(entry.key.1)
    ids.push(entry.value)
  }

  while ids.size < limit and @unranked.pop_first() is some(entry) { ids.push(entry.value) }
  ids
}
