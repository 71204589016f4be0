// The ids that a poll has passed over, because no source with a try left could take them.
//
// Sources fill up and free up all the time, so that mustn't cost a look at each id. Instead the
// entries form a binary tree, in no order, and each knows the first id at or below it for every
// source. An edit takes logarithmic time, and memory depends on the sources that are out of tries,
// however many others there are.

import ./rank { Priority, Rank }

// The spent sources are those that had no try left when the id was passed over.
type Entry<Id: Owned, Source: Key + Owned> { id: Id, rank: Rank, spent: Set<Source> }

// The first of some entries, and for each source that's spent for it, the first that it isn't for.
type Front<Source: Key + Copy + Owned> { first: Rank, instead: Map<Source, Rank?> }

pub type Passed<Id: Copy + Owned, Source: Key + Copy + Owned> {
  // By serial number. The children of position n are at 2n + 1 and 2n + 2.
  entries: Map<Int, Entry<Id, Source>> = Map(),

  // For each position, the front of its entry and all those below it.
  fronts: List<Front<Source>> = [],
}
  claim @fronts.size == @entries.size
    and every serial, entry in @entries { entry.rank.serial == serial }
  claim every at in 0..@fronts.size { covers_entry(@fronts, @entries, at) }
  claim every at in 1..@fronts.size { covers_child(@fronts, at) }

pub fn Passed.new() -> Passed<Id, Source> { Passed {} }

pub spec fn Passed.get(self, serial: Int) -> Id? { (try @entries.get(serial)).id }

// Whether this id is here, and is never offered to this source.
pub spec fn Passed.bars(self, serial: Int, id: Id, source: Source) -> Bool {
  @entries.get(serial) is some(entry) and entry.id == id and entry.spent.has(source)
}

pub fn Passed.is_empty(self) -> Bool { @entries.is_empty() }

// An id's priority and spent sources, if it's here.
pub fn Passed.place_of(self, serial: Int) -> (Priority, Set<Source>)? {
  entry = try @entries.get(serial)
  (entry.rank.priority, entry.spent)
}

spec fn Passed.bars_no_more(self, before: Passed<Id, Source>) -> Bool {
  every serial: Int {
    every id: Id {
      every source: Source {
        if @bars(serial, id, source) { before.bars(serial, id, source) }
      }
    }
  }
}

// Adds an id, or replaces the one with this serial number.
pub fn Passed.put(edit self, rank: Rank, id: Id, take spent: Set<Source>) {
  claim every serial: Int {
    @get(serial) == if serial == rank.serial { some(id) } else { (old self).get(serial) }
  }

  claim every serial: Int {
    every other: Id {
      every source: Source {
        if @bars(serial, other, source) {
          if serial == rank.serial {
            (old spent).has(source)
          } else {
            (old self).bars(serial, other, source)
          }
        }
      }
    }
  }

  entry = Entry { id, rank, spent }
  if not @entries.has(rank.serial) { @fronts.push(entry.front()) }
  @entries[rank.serial] = entry
  refresh(edit @fronts, @entries, @entries.position(rank.serial) else panic("it was just added"))
}

pub fn Passed.remove(edit self, serial: Int) {
  claim @bars_no_more(old self) and every other: Int {
    @get(other) == if other == serial { none } else { (old self).get(other) }
  }

  gap = @entries.position(serial) else return
  @entries.swap_remove(serial)
  _ = @fronts.pop()

  // The last entry has left its parent, and has moved into the gap.
  if gap < @fronts.size { refresh(edit @fronts, @entries, gap) }
  if @fronts.size > 0 { refresh(edit @fronts, @entries, parent(@fronts.size)) }
}

// Gives an id another rank, with the same serial number, if it's here.
pub fn Passed.move_to(edit self, rank: Rank) {
  claim @bars_no_more(old self) and every serial: Int { @get(serial) == (old self).get(serial) }

  at = @entries.position(rank.serial) else return
  if replace(edit @entries.value_at(at).rank, rank) != rank { refresh(edit @fronts, @entries, at) }
}

// The first id that one of these sources can take, and isn't spent for.
pub fn Passed.first(self, sources: Set<Source>, can_take: pure fn(Source) -> Bool) -> (Rank, Id)? {
  claim if result is some((rank, id)) { @get(rank.serial) == id }

  // No id is overlooked.
  claim if result is none {
    every source in sources {
      if can_take(source) {
        every _, entry in @entries { entry.spent.has(source) }
      }
    }
  } by {
    all_spent(self, source)
  }

  front = try @fronts.first()
  var best: Rank? = none
  for source in sources {
    invariant if best is none {
      every other in sources {
        _rest.has(other) or not can_take(other) or front.first_for(other) is none
      }
    }

    if can_take(source) { best = earlier(best, front.first_for(source)) }
    if best == front.first { break }
  }

  rank = try best
  (rank, @entries[rank.serial].id)
}

// Works out the fronts again, from this position up to the root.
fn refresh<Id: Owned, Source: Key + Copy + Owned>(
  edit fronts: List<Front<Source>>,
  entries: Map<Int, Entry<Id, Source>>,
  start: Int,
) {
  proved require 0 <= start < fronts.size and fronts.size == entries.size
  proved require covers_all_but(fronts, entries, start)
  claim fronts.size == entries.size
  claim every at in 0..fronts.size { covers_entry(fronts, entries, at) }
  claim every at in 1..fronts.size { covers_child(fronts, at) }

  var at = start
  loop {
    invariant covers_all_but(fronts, entries, at)

    var front = entries.value_at(at).front()
    if fronts.get(2 * at + 1) is some(left) { front = front.merge(left) }
    if fronts.get(2 * at + 2) is some(right) { front = front.merge(right) }
    fronts[at] = front
    if at == 0 { return }
    at = parent(at)
  }
}

fn parent(at: Int) -> Int { (at - 1) / 2 }

fn Entry.front<Id: Owned, Source: Key + Copy + Owned>(self) -> Front<Source> {
  claim every source: Source {
    if result.first_for(source) is none { @spent.has(source) }
  }

  var instead = Map<Source, Rank?>()
  for source in @spent { instead[source] = none }
  Front { first: @rank, instead }
}

fn Front.first_for(self, source: Source) -> Rank? {
  if @instead.get(source) is some(rank) { rank } else { @first }
}

fn Front.merge(self, other: Front<Source>) -> Front<Source> {
  claim every source: Source {
    if result.first_for(source) is none {
      @first_for(source) is none and other.first_for(source) is none
    }
  }

  var front = if @first <= other.first { copy self } else { copy other }
  for source, edit rank in front.instead {
    rank = earlier(@first_for(source), other.first_for(source))
  }

  front
}

fn earlier(a: Rank?, b: Rank?) -> Rank? {
  if a is some(x) and b is some(y) {
    if x <= y { a } else { b }
  } else {
    a else b
  }
}

// Whether a front only has nothing for a source if that's spent for its own entry.
spec fn covers_entry<Id: Owned, Source: Key + Copy + Owned>(
  fronts: List<Front<Source>>,
  entries: Map<Int, Entry<Id, Source>>,
  at: Int,
) -> Bool {
  every source: Source {
    if fronts[at].first_for(source) is none { entries.value_at(at).spent.has(source) }
  }
}

// Whether this position's parent only has nothing for a source if this one has nothing.
spec fn covers_child<Source: Key + Copy + Owned>(fronts: List<Front<Source>>, at: Int) -> Bool {
  every source: Source {
    if fronts[(at - 1) / 2].first_for(source) is none { fronts[at].first_for(source) is none }
  }
}

// Whether those hold wherever this position isn't involved.
spec fn covers_all_but<Id: Owned, Source: Key + Copy + Owned>(
  fronts: List<Front<Source>>,
  entries: Map<Int, Entry<Id, Source>>,
  stale: Int,
) -> Bool {
  (every at in 0..fronts.size { at == stale or covers_entry(fronts, entries, at) })
    and every at in 1..fronts.size {
      at == stale or (at - 1) / 2 == stale or covers_child(fronts, at)
    }
}

// If the root has nothing for a source, then it's spent for every entry.
proof fn all_spent<Id: Copy + Owned, Source: Key + Copy + Owned>(
  passed: Passed<Id, Source>,
  source: Source,
) {
  claim if passed.fronts.size > 0 and passed.fronts[0].first_for(source) is none {
    every _, entry in passed.entries { entry.spent.has(source) }
  }

  prove every at in 0..passed.fronts.size {
    if passed.fronts[0].first_for(source) is none { passed.entries.value_at(at).spent.has(source) }
  } by {
    reaches(passed, source, at)
  }
}

proof fn reaches<Id: Copy + Owned, Source: Key + Copy + Owned>(
  passed: Passed<Id, Source>,
  source: Source,
  at: Int,
) {
  require 0 <= at < passed.fronts.size
  claim if passed.fronts[0].first_for(source) is none {
    passed.fronts[at].first_for(source) is none
  }

  if at > 0 { reaches(passed, source, (at - 1) / 2) }
}
