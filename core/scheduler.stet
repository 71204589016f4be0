// Decides which missing ids to ask for, from whom and when. This file has the scheduler's state,
// and tracks which ids are missing.

part asking, endings, priorities, scheduler_rules

import ./backlog { Backlog }
import ./batches { Traits }
import ./options { Options }
import ./parking { Parking, Stale, Ticket }
import ./rank { Priority, Rank }
import ./requests { Request, Requests }
import ./rests { Rests, SourceStatus }
import ./silences { Silences }
import ./turns { Turns }

// A smaller serial number means that the id has been missing for longer.
type Wanted<Source: Key + Copy + Owned> { serial: Int, turns: Turns<Source> }

pub type Scheduler<Id: Key + Copy + Owned, Source: Key + Copy + Owned> {
  options: Options,
  pub readonly sources: Set<Source> = Set(),
  wanted: Map<Id, Wanted<Source>> = Map(),
  requests: Requests<Id, Source>,
  rests: Rests<Source> = Rests.new(),
  silences: Silences<Id, Source> = Silences.new(),

  // The wanted ids that have no open request.
  backlog: Backlog<Id, Source> = Backlog.new(),
  serials_issued: Int = 0,

  // The ids that may have run out of sources since the last poll.
  in_doubt: Set<Id> = Set(),
}
  // An id that has an open request isn't in line for another.
  claim every serial: Int {
    if @backlog.get(serial) is some(id) {
      not @requests.has(id) and @wanted.get(id) is some(wanted) and wanted.serial == serial
    }
  }

  // Every other missing id is in line, and is only kept from the sources that have no try left.
  claim every id, wanted in @wanted { @requests.has(id) or @backlog.has(wanted.serial, id) }
  claim every id, wanted in @wanted {
    every source: Source {
      if @backlog.bars(wanted.serial, id, source) { wanted.turns.left(source) == 0 }
    }
  }

  claim every id, wanted in @wanted {
    wanted.serial < @serials_issued
      and every other_id, other in @wanted { id == other_id or wanted.serial != other.serial }
  }

  claim @requests.keeps_loads
    == (@options.rest is not none or @options.max_open_per_source is not none)
  claim @options.rest is not none or @rests.is_all_awake()
  claim every method except [decline, heard_from] { @hears_only([], old self) }
  claim every method except [decline, heard_from, remove_source, expire] {
    @keeps_rests(old self, [])
  }

pub fn Scheduler.new(options: Options) -> Scheduler<Id, Source> {
  keeps_loads = options.rest is not none or options.max_open_per_source is not none
  Scheduler { options, requests: Requests.new(keeps_loads) }
}

pub fn Scheduler.count_limit(self) -> Int { @options.count_limit else Int.max_value() }

pub fn Scheduler.is_wanted(self, id: Id) -> Bool { @wanted.has(id) }

pub fn Scheduler.is_requested(self, id: Id) -> Bool { @requests.has(id) }

pub fn Scheduler.next_deadline(self) -> MonotonicTime? {
  timeout = @requests.next_deadline()
  if @backlog.is_empty() { return timeout }
  end = @rests.first_end() else return timeout
  min(end, timeout else end)
}

pub fn Scheduler.source_status(self, source: Source) -> SourceStatus {
  if @sources.has(source) { @rests.status(source) } else { :unknown }
}

pub fn Scheduler.add_source(edit self, source: Source) { @sources.add(source) }

pub fn Scheduler.heard_from(edit self, source: Source) {
  @requests.note_heard(source)
  @rests.wake(source)
}

// Notes that a parked item needs this id, and that nothing provides it.
pub fn Scheduler.want(edit self, id: Id) {
  claim @keeps_requests(old self, []) and every other: Id { @has_same_tallies(old self, other) }
  claim every other: Id {
    @is_tracking(other) == (other == id or (old self).is_tracking(other))
  }

  if @wanted.has(id) { return }

  var wanted = Wanted<Source> {
    serial: @serials_issued,
    turns: Turns.new(@options.tries_per_source),
  }

  @serials_issued += 1
  if @requests.source(id) is some(source) {
    wanted.turns.note_request(source)
  } else {
    @backlog.add(wanted.serial, id)
  }

  @wanted[id] = wanted
}

// Notes that nothing needs this id any more. Its request stays open, since the source is still at
// work on it, and the id could otherwise be needed again and get a second one.
pub fn Scheduler.unwant(edit self, id: Id) {
  wanted = @wanted.swap_remove(id) else return
  @backlog.remove(wanted.serial)
  @silences.clear_id(id)
}

// Notes that this id has arrived, or has been rejected.
pub fn Scheduler.settle(edit self, id: Id) {
  claim every other: Id {
    @is_tracking(other) == (other != id and (old self).is_tracking(other))
  }

  claim @keeps_requests(old self, [id]) and @wants_no_more(old self)
  claim every other: Id { other == id or @has_same_tallies(old self, other) }

  @unwant(id)
  @requests.close(id)
}
