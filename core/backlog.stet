// The ids that are waiting to be requested, in order of priority. Each is known by a serial number,
// and the smaller one wins a tie.

import sorted { SortedMap }
import ./batches { Batches, Traits }
import ./parking { Ticket }
import ./passed { Passed, Priority, Rank }

// Stands for the priority of an id that hasn't been counted. It comes before any real one.
const uncounted: Priority = (-1, 0)

pub type Backlog<Id: Copy + Owned, Source: Key + Copy + Owned> {
  unranked: SortedMap<Int, Id> = SortedMap.new(),
  ranked: SortedMap<Rank, Id> = SortedMap.new(),
  ranks: Map<Int, Rank> = Map(),

  // These aren't looked at, or counted again, until a source can take them.
  passed: Passed<Id, Source> = Passed.new(),

  // A batch's leader is in one of the places above, where it stands for its followers too.
  batches: Batches<Id, Source> = Batches.new(),
}
  claim @unranked.is_valid() and @ranked.is_valid()
  claim every rank: Rank { @ranked.has(rank) == (@ranks.get(rank.1) == rank) }
  claim every serial, rank in @ranks { rank.1 == serial }

  // An id is in just one of the three places.
  claim every serial: Int {
    Int(@unranked.has(serial)) + Int(@ranks.has(serial)) + Int(@passed.get(serial) is not none) <= 1
  }

pub fn Backlog.new() -> Backlog<Id, Source> { Backlog {} }

pub spec fn Backlog.get(self, serial: Int) -> Id? {
  if @ranks.get(serial) is some(rank) { return try @ranked.get(rank) }
  if @unranked.get(serial) is some(id) { id } else { @passed.get(serial) }
}

pub spec fn Backlog.has(self, serial: Int, id: Id) -> Bool { @get(serial) == id }

// Whether this id has been passed over, and won't be offered to this source.
pub spec fn Backlog.bars(self, serial: Int, id: Id, source: Source) -> Bool {
  @passed.bars(serial, id, source)
}

// Whether it has the same entries as before.
pub spec fn Backlog.keeps_ids(self, before: Backlog<Id, Source>) -> Bool {
  every serial: Int { @get(serial) == before.get(serial) }
}

pub spec fn Backlog.bars_no_more(self, before: Backlog<Id, Source>) -> Bool {
  every serial: Int {
    every id: Id {
      every source: Source {
        if @bars(serial, id, source) { before.bars(serial, id, source) }
      }
    }
  }
}

pub fn Backlog.is_empty(self) -> Bool {
  @unranked.is_empty() and @ranked.is_empty() and @passed.is_empty()
}

pub fn Backlog.has_batches(self) -> Bool { not @batches.is_empty() }

pub fn Backlog.is_batched(self, serial: Int) -> Bool { @batches.has(serial) }

pub fn Backlog.add(edit self, serial: Int, id: Id) {
  proved require @get(serial) is none
  claim @bars_no_more(old self) and every key: Int {
    @get(key) == if key == serial { some(id) } else { (old self).get(key) }
  }

  _ = @unranked.put(serial, id)
}

pub fn Backlog.remove(edit self, serial: Int) {
  claim @bars_no_more(old self) and every key: Int {
    @get(key) == if key == serial { none } else { (old self).get(key) }
  }

  if @batches.remove(serial) is some((heir, id)) { @place_like(serial, heir, id) }
  @unplace(serial)
}

// Has an uncounted id share one count and one place with the others that have these traits.
pub fn Backlog.batch(edit self, serial: Int, id: Id, take traits: Traits<Source>) {
  if @batches.add(serial, id, traits) is some(follower) { @unplace(follower) }
}

// Takes an id out of its batch, if it's in one, to be counted again.
pub fn Backlog.unbatch(edit self, serial: Int, id: Id) {
  if not @is_batched(serial) { return }
  @remove(serial)
  @add(serial, id)
}

pub fn Backlog.unrank_batches_of(edit self, waiter: Ticket) {
  for leader in @batches.leaders_for(waiter) { @unrank(leader) }
}

fn Backlog.place_like(edit self, model: Int, serial: Int, id: Id) {
  if @ranks.get(model) is some((priority, _)) {
    @ranks[serial] = (priority, serial)
    _ = @ranked.put((priority, serial), id)
  } else if @unranked.has(model) {
    _ = @unranked.put(serial, id)
  } else {
    @passed.put_like(model, serial, id)
  }
}

fn Backlog.unplace(edit self, serial: Int) {
  if @ranks.swap_remove(serial) is some(rank) { _ = @ranked.remove(rank) }
  _ = @unranked.remove(serial)
  @passed.remove(serial)
}

// Has an id counted again before the next choice, if it's in the backlog.
pub fn Backlog.unrank(edit self, serial: Int) {
  claim @keeps_ids(old self) and @bars_no_more(old self)

  if @ranks.swap_remove(serial) is some(rank) and @ranked.remove(rank) is some(id) {
    @add(serial, id)
  }

  @passed.move_to((uncounted, serial))
}

// Sets an id aside, in its place, until a source that isn't one of these can take a request.
pub fn Backlog.pass_over(edit self, rank: Rank, id: Id, take spent: Set<Source>) {
  proved require @has(rank.1, id)
  claim @keeps_ids(old self) and every serial: Int {
    every other: Id {
      every source: Source {
        if @bars(serial, other, source) {
          (old self).bars(serial, other, source) or (other == id and (old spent).has(source))
        }
      }
    }
  }

  // An id that has been declined since it joined its batch mustn't take the others with it.
  (priority, serial) = rank
  is_leaving = @batches.is_misplaced(serial, spent)
  if is_leaving { @unbatch(serial, id) }
  @unplace(serial)
  @passed.put((if is_leaving { uncounted } else { priority }, serial), id, spent)
}

// Whether there are more ids than this, or one that was passed over might now be taken.
pub fn Backlog.may_exceed(
  self,
  limit: Int,
  sources: Set<Source>,
  can_take: pure fn(Source) -> Bool,
) -> Bool {
  var size = @unranked.size + @ranked.size
  if size <= limit and @has_batches() {
    for entry in @unranked.iter() { size += @batches.follower_count(entry.key) }
    for serial, _ in @ranks { size += @batches.follower_count(serial) }
  }

  size > limit or @passed.first(sources, can_take) is not none
}

// Whether this holds for any id that hasn't been passed over.
pub fn Backlog.any(self, holds: fn(Id) -> Bool) -> Bool {
  @ranked.iter().any((rank, id) => holds(id) or @batches.any_follower(rank.1, holds))
    or @unranked.iter().any((serial, id) => holds(id) or @batches.any_follower(serial, holds))
}

// An id that has to be counted before the top one is known.
pub fn Backlog.first_uncounted(
  self,
  sources: Set<Source>,
  can_take: pure fn(Source) -> Bool,
) -> (Rank, Id)? {
  claim if result is some((rank, id)) { @has(rank.1, id) }

  if @unranked.first() is some(oldest) { return ((uncounted, oldest.key), oldest.value) }
  (rank, id) = try @passed.first(sources, can_take)
  if rank.0 == uncounted { (rank, id) } else { none }
}

// The first id, of those that have been ranked, or else the oldest. It leaves out
// those that were passed over, unless one of these sources might now take them.
pub fn Backlog.top(self, sources: Set<Source>, can_take: pure fn(Source) -> Bool) -> (Rank, Id)? {
  claim if result is some((rank, id)) { @has(rank.1, id) }
  claim if result is none {
    every serial: Int {
      every id: Id {
        every source in sources {
          if @has(serial, id) and can_take(source) { @bars(serial, id, source) }
        }
      }
    }
  }

  passed = @passed.first(sources, can_take)
  if @ranked.first() is some(entry) and not (passed is some((rank, _)) and rank < entry.key) {
    return (entry.key, entry.value)
  }

  if passed is not none { return passed }
  oldest = try @unranked.first()
  ((uncounted, oldest.key), oldest.value)
}

pub fn Backlog.set_rank(edit self, serial: Int, id: Id, priority: Priority) {
  proved require @has(serial, id)
  claim @keeps_ids(old self) and @bars_no_more(old self)

  @unplace(serial)
  @ranks[serial] = (priority, serial)
  _ = @ranked.put((priority, serial), id)
}
