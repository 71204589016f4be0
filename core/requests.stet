// The requests that have been sent, and haven't been answered or timed out.

import sorted { SortedMap }

// Ask this source for this id.
pub data Request<Id: Owned, Source: Owned> { id: Id, source: Source, deadline: MonotonicTime }

// A deadline, and a serial number to tell equal deadlines apart.
type Timer = (MonotonicTime, Int)
type Open<Source: Owned> { source: Source, timer: Timer }

// How many requests a source has open. It has been heard from since each one whose serial number is
// below `heard_before`.
type Load { size: Size = 0, heard_before: Int = 0 }

pub type Requests<Id: Key + Copy + Owned, Source: Key + Copy + Owned> {
  by_id: Map<Id, Open<Source>> = Map(),
  timers: SortedMap<Timer, Id> = SortedMap.new(),
  opened: Int = 0,

  // Keeping loads takes time, and only `rest` and `max_open_per_source` need them.
  pub readonly keeps_loads: Bool,

  // Only the sources that have a request open are listed.
  loads: Map<Source, Load> = Map(),
}
  // Each timer belongs to an open request, and each open request has its timer.
  claim @timers.is_valid()
  claim every timer: Timer {
    if @timers.get(timer) is some(id) { @by_id.get(id) is some(open) and open.timer == timer }
  }

  claim every id, open in @by_id { @timers.get(open.timer) == id and open.timer.1 < @opened }

  claim if @keeps_loads {
    every source: Source { (@loads.get(source)?.size else 0) == @count_to(source) }
  }
  claim @opened >= 0 and every _, load in @loads { load.heard_before <= @opened }

pub fn Requests.new(keeps_loads: Bool) -> Requests<Id, Source> { Requests { keeps_loads } }

pub spec fn Requests.get(self, id: Id) -> Request<Id, Source>? {
  open = try @by_id.get(id)
  Request { id, source: open.source, deadline: open.timer.0 }
}

// How many requests a source has open.
pub spec fn Requests.count_to(self, source: Source) -> Int {
  @by_id.entry_list().count(entry => entry.value.source == source)
}

pub fn Requests.size(self) -> Size { @by_id.size }

pub fn Requests.has(self, id: Id) -> Bool { @by_id.has(id) }

pub fn Requests.source(self, id: Id) -> Source? { (try @by_id.get(id)).source }

pub fn Requests.load(self, source: Source) -> Size {
  proved require @keeps_loads
  claim result == @count_to(source)

  @loads.get(source)?.size else 0
}

// Whether an id has an open request, whose source has been heard from since it was sent.
pub fn Requests.is_heard(self, id: Id) -> Bool {
  @by_id.get(id) is some(open)
    and @loads.get(open.source) is some(load)
    and open.timer.1 < load.heard_before
}

pub fn Requests.note_heard(edit self, source: Source) {
  if edit @loads.get(source) is some(load) { load.heard_before = @opened }
}

pub fn Requests.asked_of(self, source: Source) -> List<Id> {
  claim every id in result { @source(id) == source }

  @by_id.filter_map((id, open) => if open.source == source { some(copy id) } else { none })
}

pub fn Requests.next_deadline(self) -> MonotonicTime? {
  claim if result is some(time) {
    any id: Id { @get(id)?.deadline == time }
  }

  (try @timers.first()).key.0
}

// The id whose request timed out first, if any has.
pub fn Requests.first_overdue(self, now: MonotonicTime) -> Id? {
  claim if result is some(id) { @get(id) is some(request) and request.deadline <= now }
  claim if result is none {
    every id: Id {
      if @get(id) is some(request) { request.deadline > now }
    }
  }

  first = try @timers.first()
  if first.key.0 <= now { first.value } else { none }
}

pub fn Requests.open(edit self, request: Request<Id, Source>) {
  // An id has at most one open request.
  proved require not @has(request.id)
  claim every id: Id {
    @get(id) == if id == request.id { some(request) } else { (old self).get(id) }
  }

  claim @size() == (old self).size() + 1 and every source: Source {
    @count_to(source) == (old self).count_to(source) + Int(source == request.source)
  }

  claim every id: Id { @is_heard(id) == (old self).is_heard(id) }

  timer = (request.deadline, @opened)
  @opened += 1
  @by_id[request.id] = Open { source: request.source, timer }
  _ = @timers.put(timer, request.id)
  if @keeps_loads { @loads.get_or_insert(request.source, Load {}).size += 1 }
}

pub fn Requests.close(edit self, id: Id) {
  claim every other: Id {
    @get(other) == if other == id { none } else { (old self).get(other) }
  }

  claim every other: Id {
    @is_heard(other) == (other != id and (old self).is_heard(other))
  }

  open = @by_id.swap_remove(id) else return
  _ = @timers.remove(open.timer)
  if @keeps_loads {
    edit load = @loads[open.source]
    load.size -= 1
    if load.size == 0 { @loads.swap_remove(open.source) }
  }
}
