// The requests that have been sent, and haven't been answered or timed out.

import sorted { SortedMap }

// Ask this source for this id.
pub data Request<Id: Owned, Source: Owned> { id: Id, source: Source, deadline: MonotonicTime }

// A deadline, and a serial number to tell equal deadlines apart.
type Timer = (MonotonicTime, Int)
type Open<Source: Owned> { source: Source, timer: Timer }

pub type Requests<Id: Key + Copy + Owned, Source: Key + Copy + Owned> {
  by_id: Map<Id, Open<Source>> = Map(),
  timers: SortedMap<Timer, Id> = SortedMap.new(),
  opened: Int = 0,
}

pub fn Requests.new() -> Requests<Id, Source> { Requests {} }

pub fn Requests.size(self) -> Size { @by_id.size }

pub fn Requests.has(self, id: Id) -> Bool { @by_id.has(id) }

pub fn Requests.source(self, id: Id) -> Source? { (try @by_id.get(id)).source }

pub fn Requests.asked_of(self, source: Source) -> List<Id> {
  @by_id.filter_map((id, open) => if open.source == source { some(copy id) } else { none })
}

pub fn Requests.next_deadline(self) -> MonotonicTime? { (try @timers.first()).key.0 }

// The id whose request timed out first, if any has.
pub fn Requests.first_overdue(self, now: MonotonicTime) -> Id? {
  first = try @timers.first()
  if first.key.0 <= now { first.value } else { none }
}

pub fn Requests.open(edit self, request: Request<Id, Source>) {
  require not @has(request.id)

  timer = (request.deadline, @opened)
  @opened += 1
  @by_id[request.id] = Open { source: request.source, timer }
  _ = @timers.put(timer, request.id)
}

pub fn Requests.close(edit self, id: Id) {
  if @by_id.swap_remove(id) is some(open) { _ = @timers.remove(open.timer) }
}
