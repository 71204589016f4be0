// Decides which missing ids to ask for, from whom and when.

part scheduler_rules

import ./backlog { Backlog }
import ./batches { Traits }
import ./options { Options }
import ./parking { Stale, Ticket }
import ./passed { Rank }
import ./requests { Request, Requests }
import ./rests { Rests, SourceStatus }
import ./silences { Silences }
import ./turns { Turns }

// A smaller serial number means that the id has been missing for longer.
type Wanted<Source: Key + Copy + Owned> { serial: Int, turns: Turns<Source> }

pub type Scheduler<Id: Key + Copy + Owned, Source: Key + Copy + Owned> {
  options: Options,
  pub readonly sources: Set<Source> = Set(),
  wanted: Map<Id, Wanted<Source>> = Map(),
  requests: Requests<Id, Source>,
  rests: Rests<Source> = Rests.new(),
  silences: Silences<Id, Source> = Silences.new(),

  // The wanted ids that have no open request.
  backlog: Backlog<Id, Source> = Backlog.new(),
  serials_issued: Int = 0,

  // The ids that may have run out of sources since the last poll.
  in_doubt: Set<Id> = Set(),
}
  // An id that has an open request isn't in line for another.
  claim every serial: Int {
    if @backlog.get(serial) is some(id) {
      not @requests.has(id) and @wanted.get(id) is some(wanted) and wanted.serial == serial
    }
  }

  // Every other missing id is in line, and is only kept from the sources that have no try left.
  claim every id, wanted in @wanted { @requests.has(id) or @backlog.has(wanted.serial, id) }
  claim every id, wanted in @wanted {
    every source: Source {
      if @backlog.bars(wanted.serial, id, source) { wanted.turns.left(source) == 0 }
    }
  }

  claim every id, wanted in @wanted {
    wanted.serial < @serials_issued
      and every other_id, other in @wanted { id == other_id or wanted.serial != other.serial }
  }

  claim @requests.keeps_loads
    == (@options.rest is not none or @options.max_open_per_source is not none)
  claim @options.rest is not none or @rests.is_all_awake()
  claim every method except [decline, heard_from] { @hears_only([], old self) }
  claim every method except [decline, heard_from, remove_source, expire, time_out] {
    @keeps_rests(old self, [])
  }

pub fn Scheduler.new(options: Options) -> Scheduler<Id, Source> {
  is_paced = options.rest is not none or options.max_open_per_source is not none
  Scheduler { options, requests: Requests.new(is_paced) }
}

pub fn Scheduler.count_limit(self) -> Int { @options.count_limit else Int.max_value() }

pub fn Scheduler.is_wanted(self, id: Id) -> Bool { @wanted.has(id) }

pub fn Scheduler.is_requested(self, id: Id) -> Bool { @requests.has(id) }

pub fn Scheduler.next_deadline(self) -> MonotonicTime? {
  timeout = @requests.next_deadline()
  if @backlog.is_empty() { return timeout }
  end = @rests.first_end() else return timeout
  min(end, timeout else end)
}

pub fn Scheduler.source_status(self, source: Source) -> SourceStatus {
  if @sources.has(source) { @rests.status(source) } else { :unknown }
}

pub fn Scheduler.add_source(edit self, source: Source) { @sources.add(source) }

pub fn Scheduler.heard_from(edit self, source: Source) {
  @requests.note_heard(source)
  @rests.wake(source)
}

pub fn Scheduler.remove_source(edit self, source: Source) {
  claim @keeps_others(old self, source) and @keeps_rests(old self, [source])

  @sources.retain(other => other != source)
  @rests.wake(source)
  for id in @requests.asked_of(source) {
    invariant @keeps_others(old self, source)

    @close_unanswered(id)
  }

  for id, wanted in @wanted {
    if not wanted.turns.is_untouched() { @in_doubt.add(id) }
  }
}

// Notes that a source doesn't have an id. A late answer doesn't close another source's request.
pub fn Scheduler.decline(edit self, id: Id, source: Source) {
  claim @keeps_others(old self, source) and @keeps_requests(old self, [id])
  claim @hears_only([source], old self) and @keeps_rests(old self, [source])

  @heard_from(source)
  if @requests.source(id) == source { @close_unanswered(id) }
  if edit @wanted.get(id) is some(wanted) {
    wanted.turns.note_decline(source)
    @in_doubt.add(id)
  }
}

// Closes a request that got nowhere, if it's still open. Like a timeout, that costs its source a
// try, unless it's silent and sources may rest.
pub fn Scheduler.failed(edit self, id: Id, source: Source) {
  if @requests.source(id) != source { return }

  is_silent = not @requests.is_heard(id)
  @close_unanswered(id)
  if is_silent and @options.rest is not none {
    @rests.note_failure(source)
    @count_silence(id, source)
  } else if edit @wanted.get(id) is some(wanted) {
    wanted.turns.use_try(source)
  }
}

// Notes that a source has sent a new item with these ids. If it has an open request for one, then
// it works, and its silences no longer count against any id.
pub fn Scheduler.note_supplied(edit self, ids: [Id], source: Source) {
  claim identical(self, Scheduler { ..old self, silences: @silences, backlog: @backlog })

  if @silences.has_any(source) and ids.any(id => @requests.source(id) == source) {
    cleared = @silences.clear_source(source)
    @unbatch(cleared)
    @unrank(cleared)
  }
}

// Notes that a parked item needs this id, and that nothing provides it.
pub fn Scheduler.want(edit self, id: Id) {
  claim @keeps_requests(old self, []) and every other: Id { @has_same_tallies(old self, other) }
  claim every other: Id {
    @is_tracking(other) == (other == id or (old self).is_tracking(other))
  }

  if @wanted.has(id) { return }

  var wanted = Wanted<Source> {
    serial: @serials_issued,
    turns: Turns.new(@options.tries_per_source),
  }

  @serials_issued += 1
  if @requests.source(id) is some(source) {
    wanted.turns.note_request(source)
  } else {
    @backlog.add(wanted.serial, id)
  }

  @wanted[id] = wanted
}

// Notes that nothing needs this id any more. Its request stays open, since the source is still at
// work on it, and the id could otherwise be needed again and get a second one.
pub fn Scheduler.unwant(edit self, id: Id) {
  wanted = @wanted.swap_remove(id) else return
  @backlog.remove(wanted.serial)
  @silences.clear_id(id)
}

// Notes that an item with these needs has come or gone, and that these counts were dropped for it.
pub fn Scheduler.recount(edit self, needs: [Id], stale: Stale<Id>) {
  @unbatch(needs)
  for ticket in stale.wide_items { @backlog.unrank_batches_of(ticket) }
  @unrank(stale.ids)
}

// Notes that this id has arrived, or has been rejected.
pub fn Scheduler.settle(edit self, id: Id) {
  claim every other: Id {
    @is_tracking(other) == (other != id and (old self).is_tracking(other))
  }

  claim @keeps_requests(old self, [id]) and @wants_no_more(old self)
  claim every other: Id { other == id or @has_same_tallies(old self, other) }

  @unwant(id)
  @requests.close(id)
}

// Ends the rests that are over, starts those that failures call for, and closes the requests that
// have timed out. Each costs its source a try, unless it's silent and sources may rest.
pub fn Scheduler.expire(edit self, now: MonotonicTime) {
  claim @keeps_live(old self, now) and @only_timed_out(old self, now)
  claim @cuts_no_rest_short(old self, now)
  claim every id: Id {
    if @request(id) is some(request) { request.deadline > now and (old self).is_requested(id) }
  }

  @rests.start_trials(now)
  if @options.rest is some(rest) { @rests.rest_failing(now, rest, @options.max_rest) }
  while @requests.first_overdue(now) is some(id) {
    invariant @keeps_live(old self, now) and @only_timed_out(old self, now)
    invariant @hears_only([], old self)
    invariant every other: Id {
      if @is_requested(other) { (old self).is_requested(other) }
    }

    invariant @cuts_no_rest_short(old self, now)

    @time_out(id, now)
  }
}

// Stops wanting the ids that no source is left to ask for, and returns them.
pub fn Scheduler.give_up(edit self) -> List<Id> {
  claim @wants_no_more(old self) and @keeps_requests(old self, [])
  claim every id in result {
    (old self).is_wanted(id)
      and not @is_requested(id)
      and not @sources.is_empty()
      and every source in @sources { (old self).tries_left(id, source) == 0 }
  }

  // With no sources at all, as when the network is down, nothing is known to be unobtainable.
  if @sources.is_empty() { return [] }

  lost = replace(edit @in_doubt, Set()).into_list().filter(id => @is_exhausted(id))
  for id in lost { @unwant(id) }
  lost
}

// Whether the order of the backlog could change who's asked for what. It can't if there's room for
// each id at the source that it would pick first. Counting is costly, so this is worth finding out.
pub fn Scheduler.has_choice(self, senders: fn(Id) -> List<Source>) -> Bool {
  slots = @free_slots()
  if slots <= 0 { return false }
  if @backlog.may_exceed(slots, @sources, source => @can_take(source)) { return true }
  if not @is_pacing() { return false }

  var picks = Map<Source, Int>()
  @backlog.any(id => {
    source = @choose(id, senders(id)) else return true
    picks.increment(source)
    picks[source] > @room_at(source)
  })
}

// The serial number and id of one that a source can take, and that has to be counted before the
// backlog's order is known. The ids for which `waiters` gives the same items can share a count, so
// it only returns one of them.
pub fn Scheduler.next_to_count(edit self, waiters: fn(Id) -> List<Ticket>?) -> (Int, Id)? {
  claim if result is some((serial, id)) { @is_placed(serial, id) }

  loop {
    (rank, id) = try @backlog.first_uncounted(@sources, source => @can_take(source))
    if @has_to_wait(id) {
      @pass_over(rank, id)
    } else if not @backlog.is_batched(rank.1) and waiters(id) is some(tickets) {
      @batch(rank.1, id, tickets)
    } else {
      return (rank.1, id)
    }
  }
}

// Says how many items are blocked by the id that `next_to_count` gave.
pub fn Scheduler.set_count(edit self, serial: Int, id: Id, count: Int) {
  proved require @is_placed(serial, id)

  @backlog.set_rank(serial, id, (@silences.setback(id), -count))
}

// The id to request next, if there's room for one. It passes over those that no source can take.
pub fn Scheduler.next_due(edit self) -> Id? {
  claim if result is some(id) { @is_wanted(id) and not @is_requested(id) } else { @is_saturated() }

  if @free_slots() <= 0 { return none }
  loop {
    (rank, id) = try @backlog.top(@sources, source => @can_take(source))
    if not @has_to_wait(id) { return id }
    @pass_over(rank, id)
  }
}

// Opens a request. The senders are the sources of the items that need the id.
pub fn Scheduler.ask(
  edit self,
  id: Id,
  senders: [Source],
  now: MonotonicTime,
) -> Request<Id, Source> {
  proved require not @is_requested(id)
  claim result.id == id and @request(id) == result and @keeps_requests(old self, [id])
  claim every other: Id { @is_heard(other) == (old self).is_heard(other) }
  claim (old self).is_free(result.source) and not @is_overloaded(result.source)
  claim every other: Source {
    if (old self).is_free(other) { (old self).goes_before(result, other) }
  }

  claim every other: Source {
    (if @is_free(other) { (old self).is_free(other) })
      and (if @is_overloaded(other) { (old self).is_overloaded(other) })
  }

  // The request is counted, and uses up no try.
  claim every other: Id {
    @is_wanted(other) == (old self).is_wanted(other) and every source: Source {
      @tries_left(other, source) == (old self).tries_left(other, source)
        and @times_asked(other, source)
          == (old self).times_asked(other, source) + Int(other == id and source == result.source)
    }
  }

  source = @choose(id, senders) else panic("a source can take an id that's due")
  edit wanted = @wanted[id]
  wanted.turns.note_request(source)
  @backlog.remove(wanted.serial)
  request = Request<Id, Source> { id, source, deadline: now + @options.timeout }
  @requests.open(request)
  @rests.note_request(source)
  request
}

// How many more requests a source can take now, leaving `max_open` aside.
fn Scheduler.room_at(self, source: Source) -> Int {
  proved require @is_pacing()

  limit: Int = match @rests.status(source) {
    :awake => @options.max_open_per_source else return Int.max_value()
    :on_trial => 1
    :resting(_) | :unknown => 0
  }

  limit - @requests.load(source)
}

fn Scheduler.can_take(self, source: Source) -> Bool {
  claim if @sources.has(source) { result == @is_free(source) }

  not @is_pacing() or @room_at(source) > 0
}

// Whether any source's room is limited.
fn Scheduler.is_pacing(self) -> Bool {
  @options.max_open_per_source is not none or not @rests.is_all_awake()
}

fn Scheduler.free_slots(self) -> Int {
  if @sources.any(source => @can_take(source)) { @options.max_open - @requests.size() } else { 0 }
}

fn Scheduler.choose(self, id: Id, senders: [Source]) -> Source? {
  @wanted[id].turns.next(@sources, senders, source => @can_take(source))
}

// Whether no source can take an id now. Without pacing, `give_up` has left none like that.
fn Scheduler.has_to_wait(self, id: Id) -> Bool { @is_pacing() and @choose(id, []) is none }

fn Scheduler.pass_over(edit self, rank: Rank, id: Id) {
  proved require @is_placed(rank.1, id)

  @backlog.pass_over(rank, id, @wanted[id].turns.spent())
}

fn Scheduler.unrank(edit self, ids: [Id]) {
  for id in ids {
    if @wanted.get(id) is some(wanted) { @backlog.unrank(wanted.serial) }
  }
}

fn Scheduler.batch(edit self, serial: Int, id: Id, take waiters: List<Ticket>) {
  proved require @backlog.has(serial, id) and not @backlog.is_batched(serial)

  spent = @wanted[id].turns.spent()
  @backlog.batch(serial, id, Traits { waiters, setback: @silences.setback(id), spent })
}

// Has to be called when these ids' waiters or setbacks change.
fn Scheduler.unbatch(edit self, ids: [Id]) {
  if not @backlog.has_batches() { return }
  for id in ids {
    if @wanted.get(id) is some(wanted) { @backlog.unbatch(wanted.serial, id) }
  }
}

fn Scheduler.is_exhausted(self, id: Id) -> Bool {
  wanted = @wanted.get(id) else return false
  not @requests.has(id) and wanted.turns.next(@sources, [], _ => true) is none
}

fn Scheduler.time_out(edit self, id: Id, now: MonotonicTime) {
  proved require @request(id) is some(request) and request.deadline <= now
  claim @keeps_requests(old self, [id]) and not @is_requested(id) and @only_timed_out(old self, now)
  claim @cuts_no_rest_short(old self, now)

  source = @requests.source(id) else panic("an overdue request is open")
  is_silent = not @requests.is_heard(id)
  @close_unanswered(id)
  if is_silent and @options.rest is some(rest) {
    @rests.note_silence(source, now, rest, @options.max_rest)
    @count_silence(id, source)
  } else if edit @wanted.get(id) is some(wanted) {
    wanted.turns.use_try(source)
  }
}

// The id's request has only just closed, so it has no rank yet that this could put out of date.
fn Scheduler.count_silence(edit self, id: Id, source: Source) {
  if @wanted.has(id) { @silences.add(id, source) }
}

fn Scheduler.close_unanswered(edit self, id: Id) {
  require @is_requested(id)
  claim @keeps_requests(old self, [id]) and not @is_requested(id)
  claim every other: Id {
    other == id or @is_heard(other) == (old self).is_heard(other)
  }

  @requests.close(id)
  if @wanted.get(id) is some(wanted) {
    @backlog.add(wanted.serial, id)
    @in_doubt.add(id)
  }
}
