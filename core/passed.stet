// The ids that a poll has passed over, because no source with a try left could take them.
//
// Sources fill up and free up all the time, so that mustn't cost a look at each id. Instead the
// entries form a binary tree, in no order, and each knows the first id at or below it for every
// source. An edit takes logarithmic time, and memory depends on the sources that are out of tries,
// however many others there are.

// An id's count of blocked items, negated so that the largest comes first, and its serial number.
pub type Rank = (Int, Int)

// The spent sources are those that had no try left when the id was passed over.
type Entry<Id: Owned, Source: Key + Owned> { id: Id, rank: Rank, spent: Set<Source> }

// The first of some entries, and for each source that's spent for it, the first that it isn't for.
type Front<Source: Key + Copy + Owned> { first: Rank, instead: Map<Source, Rank?> }

pub type Passed<Id: Copy + Owned, Source: Key + Copy + Owned> {
  // By serial number. The children of position n are at 2n + 1 and 2n + 2.
  entries: Map<Int, Entry<Id, Source>> = Map(),

  // For each position, the front of its entry and all those below it.
  fronts: List<Front<Source>> = [],
}

pub fn Passed.new() -> Passed<Id, Source> { Passed {} }

pub spec fn Passed.get(self, serial: Int) -> Id? { (try @entries.get(serial)).id }

pub fn Passed.is_empty(self) -> Bool { @entries.is_empty() }

// Adds an id, or replaces the one with this serial number.
pub fn Passed.put(edit self, rank: Rank, id: Id, take spent: Set<Source>) {
  entry = Entry { id, rank, spent }
  if not @entries.has(rank.1) { @fronts.push(entry.front()) }
  @entries[rank.1] = entry
  @refresh(@entries.position(rank.1) else panic("it was just added"))
}

pub fn Passed.remove(edit self, serial: Int) {
  gap = @entries.position(serial) else return
  @entries.swap_remove(serial)
  _ = @fronts.pop()

  // The last entry has left its parent, and has moved into the gap.
  if gap < @fronts.size { @refresh(gap) }
  if @fronts.size > 0 { @refresh(parent(@fronts.size)) }
}

// Gives an id another rank, with the same serial number, if it's here.
pub fn Passed.move_to(edit self, rank: Rank) {
  at = @entries.position(rank.1) else return
  if replace(edit @entries.value_at(at).rank, rank) != rank { @refresh(at) }
}

// The first id that one of these sources can take, and isn't spent for.
pub fn Passed.first(self, sources: Set<Source>, can_take: fn(Source) -> Bool) -> (Rank, Id)? {
  front = try @fronts.first()
  var best: Rank? = none
  for source in sources {
    if can_take(source) { best = earlier(best, front.first_for(source)) }
    if best == front.first { break }
  }

  rank = try best
  (rank, @entries[rank.1].id)
}

// Works out the fronts again, from this position up to the root.
fn Passed.refresh(edit self, start: Int) {
  var at = start
  loop {
    var front = @entries.value_at(at).front()
    if @fronts.get(2 * at + 1) is some(left) { front = front.merge(left) }
    if @fronts.get(2 * at + 2) is some(right) { front = front.merge(right) }
    @fronts[at] = front
    if at == 0 { return }
    at = parent(at)
  }
}

fn parent(at: Int) -> Int { (at - 1) / 2 }

fn Entry.front<Id: Owned, Source: Key + Copy + Owned>(self) -> Front<Source> {
  var instead = Map<Source, Rank?>()
  for source in @spent { instead[source] = none }
  Front { first: @rank, instead }
}

fn Front.first_for(self, source: Source) -> Rank? {
  if @instead.get(source) is some(rank) { rank } else { @first }
}

fn Front.merge(self, other: Front<Source>) -> Front<Source> {
  var front = if @first <= other.first { copy self } else { copy other }
  for source, edit rank in front.instead {
    rank = earlier(@first_for(source), other.first_for(source))
  }

  front
}

fn earlier(a: Rank?, b: Rank?) -> Rank? {
  if a is some(x) and b is some(y) {
    if x <= y { a } else { b }
  } else {
    a else b
  }
}
