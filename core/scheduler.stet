// Decides which missing ids to ask for, from whom and when.

import ./backlog { Backlog }
import ./requests { Request, Requests }
import ./turns { Turns }

pub type Positive = Size where it >= 1
pub type Timeout = Duration where it > 0s

pub data Options {
  // How long a source has to answer before another is asked.
  timeout: Timeout = 10s,

  // How many requests may be open at once, to all sources together.
  max_open: Positive = 16,

  // How many of a source's requests for an id may time out before it's no longer asked for that id.
  tries_per_source: Positive = 2,

  // Ids that block at least this many items count as equal. Exact counts can take quadratic time on
  // a large graph, and a limit bounds what each arrival costs. README.md has figures.
  count_limit: Positive? = none,
}

// A smaller serial number means that the id has been missing for longer.
type Wanted<Source: Key + Copy + Owned> { serial: Int, turns: Turns<Source> }

pub type Scheduler<Id: Key + Copy + Owned, Source: Key + Copy + Owned> {
  options: Options,
  pub readonly sources: Set<Source> = Set(),
  wanted: Map<Id, Wanted<Source>> = Map(),
  requests: Requests<Id, Source> = Requests.new(),

  // The wanted ids that have no open request.
  backlog: Backlog<Id> = Backlog.new(),
  serials_issued: Int = 0,

  // The ids that may have run out of sources since the last poll.
  in_doubt: Set<Id> = Set(),
}
  // An id that has an open request isn't in line for another.
  claim every serial: Int {
    every id: Id {
      if @backlog.has(serial, id) {
        not @requests.has(id) and @wanted.get(id) is some(wanted) and wanted.serial == serial
      }
    }
  }

pub fn Scheduler.new(options: Options) -> Scheduler<Id, Source> { Scheduler { options } }

pub fn Scheduler.is_wanted(self, id: Id) -> Bool { @wanted.has(id) }

pub fn Scheduler.is_requested(self, id: Id) -> Bool { @requests.has(id) }

pub spec fn Scheduler.is_tracking(self, id: Id) -> Bool { @is_wanted(id) or @is_requested(id) }

pub spec fn Scheduler.request(self, id: Id) -> Request<Id, Source>? { @requests.get(id) }

pub spec fn Scheduler.tries_left(self, id: Id, source: Source) -> Int {
  if @wanted.get(id) is some(wanted) {
    wanted.turns.left(source)
  } else {
    @options.tries_per_source
  }
}

// The same, less one if the source's open request has timed out by now.
pub spec fn Scheduler.tries_left_at(self, id: Id, source: Source, now: MonotonicTime) -> Int {
  is_overdue =
    @request(id) is some(request) and request.source == source and request.deadline <= now
  @tries_left(id, source) - Int(is_overdue)
}

// How often a source has been asked since the id went missing, counting a request that was open
// then.
pub spec fn Scheduler.times_asked(self, id: Id, source: Source) -> Int {
  if @wanted.get(id) is some(wanted) {
    wanted.turns.asked(source)
  } else {
    Int(@requests.source(id) == source)
  }
}

// Whether a source's tries and requests for an id count as they did before, if that's missing.
pub spec fn Scheduler.keeps_tally(
  self,
  before: Scheduler<Id, Source>,
  id: Id,
  source: Source,
) -> Bool {
  if @is_wanted(id) {
    @tries_left(id, source) == before.tries_left(id, source)
      and @times_asked(id, source) == before.times_asked(id, source)
  }
}

pub spec fn Scheduler.keeps_tallies(self, before: Scheduler<Id, Source>) -> Bool {
  every id: Id {
    every source: Source { @keeps_tally(before, id, source) }
  }
}

// Whether each id that's missing was so before, with the same turns.
pub spec fn Scheduler.wants_no_more(self, before: Scheduler<Id, Source>) -> Bool {
  every id: Id {
    if @is_wanted(id) { identical(@wanted.get(id), before.wanted.get(id)) }
  }
}

// Whether the open requests are as they were before, except perhaps for these ids.
pub spec fn Scheduler.keeps_requests(self, before: Scheduler<Id, Source>, but_for: [Id]) -> Bool {
  every id: Id { but_for.has(id) or @request(id) == before.request(id) }
}

// Whether each request that was open before, with time left, still is.
pub spec fn Scheduler.keeps_live(self, before: Scheduler<Id, Source>, now: MonotonicTime) -> Bool {
  every id: Id {
    if before.request(id) is some(request) and request.deadline > now { @request(id) == request }
  }
}

// Whether each request that was open before, to any other source, still is.
pub spec fn Scheduler.keeps_others(self, before: Scheduler<Id, Source>, source: Source) -> Bool {
  every id: Id {
    if before.request(id) is some(request) and request.source != source { @request(id) == request }
  }
}

pub fn Scheduler.next_deadline(self) -> MonotonicTime? { @requests.next_deadline() }

pub fn Scheduler.add_source(edit self, source: Source) { @sources.add(source) }

pub fn Scheduler.remove_source(edit self, source: Source) {
  claim @keeps_others(old self, source)

  @sources.retain(other => other != source)
  for id in @requests.asked_of(source) {
    invariant @keeps_others(old self, source)

    @close_unanswered(id)
  }

  for id, wanted in @wanted {
    if not wanted.turns.is_untouched() { @in_doubt.add(id) }
  }
}

// Notes that a source doesn't have an id. A late answer doesn't close another source's request.
pub fn Scheduler.decline(edit self, id: Id, source: Source) {
  claim @keeps_others(old self, source) and @keeps_requests(old self, [id])

  if @requests.source(id) == source { @close_unanswered(id) }
  if edit @wanted.get(id) is some(wanted) {
    wanted.turns.note_decline(source)
    @in_doubt.add(id)
  }
}

// Notes that a parked item needs this id, and that nothing provides it.
pub fn Scheduler.want(edit self, id: Id) {
  if @wanted.has(id) { return }

  var wanted = Wanted<Source> {
    serial: @serials_issued,
    turns: Turns.new(@options.tries_per_source),
  }

  @serials_issued += 1
  if @requests.source(id) is some(source) {
    wanted.turns.note_request(source)
  } else {
    @backlog.add(wanted.serial, id)
  }

  @wanted[id] = wanted
}

// Notes that nothing needs this id any more. Its request stays open, since the source is still at
// work on it, and the id could otherwise be needed again and get a second one.
pub fn Scheduler.unwant(edit self, id: Id) {
  if @wanted.swap_remove(id) is some(wanted) { @backlog.remove(wanted.serial) }
}

// Notes that the number of items that this id blocks may have changed.
pub fn Scheduler.recount(edit self, id: Id) {
  if @wanted.get(id) is some(wanted) { @backlog.unrank(wanted.serial) }
}

// Notes that this id has arrived, or has been rejected.
pub fn Scheduler.settle(edit self, id: Id) {
  claim every other: Id {
    @is_tracking(other) == (other != id and (old self).is_tracking(other))
  }

  claim @keeps_requests(old self, [id])

  @unwant(id)
  @requests.close(id)
}

// Closes the requests that have timed out. Each costs its source a try.
pub fn Scheduler.expire(edit self, now: MonotonicTime) {
  claim @keeps_live(old self, now)
  claim every id: Id {
    @is_wanted(id) == (old self).is_wanted(id) and every source: Source {
      if @is_wanted(id) {
        @tries_left(id, source) == (old self).tries_left_at(id, source, now)
      }
    }
  }

  while @requests.first_overdue(now) is some(id) {
    invariant @keeps_live(old self, now)
    invariant every id: Id {
      @is_wanted(id) == (old self).is_wanted(id) and every source: Source {
        if @is_wanted(id) {
          @tries_left_at(id, source, now) == (old self).tries_left_at(id, source, now)
        }
      }
    }

    source = @requests.source(id) else panic("an overdue request is open")
    if edit @wanted.get(id) is some(wanted) { wanted.turns.note_timeout(source) }
    @close_unanswered(id)
  }
}

// Stops wanting the ids that no source is left to ask for, and returns them.
pub fn Scheduler.give_up(edit self) -> List<Id> {
  claim every id in result {
    (old self).is_wanted(id)
      and not @is_requested(id)
      and not @sources.is_empty()
      and every source in @sources { (old self).tries_left(id, source) == 0 }
  }

  // With no sources at all, as when the network is down, nothing is known to be unobtainable.
  if @sources.is_empty() { return [] }

  lost = replace(edit @in_doubt, Set()).into_list().filter(id => @is_exhausted(id))
  for id in lost { @unwant(id) }
  lost
}

// Brings the backlog's order up to date, if there isn't room to request all of it.
pub fn Scheduler.rank(edit self, count_blocked: fn(Id, Int) -> Int) {
  limit: Int = @options.count_limit else Int.max_value()
  @backlog.rank(@free_slots(), id => count_blocked(id, limit))
}

// The id to request next, if there's room for one.
pub fn Scheduler.next_due(self) -> Id? {
  claim if result is some(id) { @is_wanted(id) and not @is_requested(id) }

  if @free_slots() > 0 { (try @backlog.top()).1 } else { none }
}

// Opens a request. The senders are the sources of the items that need the id.
pub fn Scheduler.ask(
  edit self,
  id: Id,
  senders: [Source],
  now: MonotonicTime,
) -> Request<Id, Source> {
  proved require not @is_requested(id)
  claim result.id == id and @request(id) == result and @keeps_requests(old self, [id])

  edit wanted = @wanted[id]
  source = wanted.turns.next(@sources, senders) else panic("a chosen id has a source left")
  wanted.turns.note_request(source)
  @backlog.remove(wanted.serial)
  request = Request<Id, Source> { id, source, deadline: now + @options.timeout }
  @requests.open(request)
  request
}

fn Scheduler.free_slots(self) -> Int {
  if @sources.is_empty() { 0 } else { @options.max_open - @requests.size() }
}

fn Scheduler.is_exhausted(self, id: Id) -> Bool {
  wanted = @wanted.get(id) else return false
  not @requests.has(id) and wanted.turns.next(@sources, []) is none
}

fn Scheduler.close_unanswered(edit self, id: Id) {
  claim @keeps_requests(old self, [id])

  @requests.close(id)
  if @wanted.get(id) is some(wanted) {
    @backlog.add(wanted.serial, id)
    @in_doubt.add(id)
  }
}
