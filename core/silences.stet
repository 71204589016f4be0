// Counts the requests for each missing id that have timed out or failed silently, by source.

// One silence may be an outage. A second from the same source casts doubt on the id.
const sets_back = 2

pub type Silences<Id: Key + Copy + Owned, Source: Key + Copy + Owned> {
  // Neither of these holds a count of 0, or anything that's empty.
  by_id: Map<Id, Map<Source, Int>> = Map(),
  by_source: Map<Source, Set<Id>> = Map(),
}

pub fn Silences.new() -> Silences<Id, Source> { Silences {} }

pub fn Silences.has_any(self, source: Source) -> Bool { @by_source.has(source) }

// An id's highest count if it's set back, or else 0.
pub fn Silences.setback(self, id: Id) -> Int {
  if @by_id.is_empty() { return 0 }
  highest = @by_id.get(id)?.values().max() else 0
  if highest >= sets_back { highest } else { 0 }
}

pub fn Silences.add(edit self, id: Id, source: Source) {
  @by_id.get_or_insert(id, Map()).increment(source)
  @by_source.get_or_insert(source, Set()).add(id)
}

pub fn Silences.clear_id(edit self, id: Id) {
  if @by_id.is_empty() { return }
  counts = @by_id.swap_remove(id) else return
  for source, _ in counts {
    edit ids = @by_source[source]
    ids.swap_remove(id)
    if ids.is_empty() { @by_source.swap_remove(source) }
  }
}

// Returns the ids that this source's counts had set back.
pub fn Silences.clear_source(edit self, source: Source) -> List<Id> {
  ids = @by_source.swap_remove(source) else return []
  var set_back = List<Id>()
  for id in ids {
    edit counts = @by_id[id]
    if counts[source] >= sets_back { set_back.push(id) }
    counts.swap_remove(source)
    if counts.is_empty() { @by_id.swap_remove(id) }
  }

  set_back
}
