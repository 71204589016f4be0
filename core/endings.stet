// Ends the requests that aren't answered, and gives up on the ids that have no source left.

part of scheduler

pub fn Scheduler.remove_source(edit self, source: Source) {
  claim @keeps_others(old self, source) and @keeps_rests(old self, [source])

  @sources.retain(other => other != source)
  @rests.wake(source)
  for id in @requests.asked_of(source) {
    invariant @keeps_others(old self, source)

    @close_unanswered(id)
  }

  for id, wanted in @wanted {
    if not wanted.turns.is_untouched() { @in_doubt.add(id) }
  }
}

// Notes that a source doesn't have an id. A late answer doesn't close another source's request.
pub fn Scheduler.decline(edit self, id: Id, source: Source) {
  claim @keeps_others(old self, source) and @keeps_requests(old self, [id])
  claim @hears_only([source], old self) and @keeps_rests(old self, [source])

  @heard_from(source)
  if @requests.source(id) == source { @close_unanswered(id) }
  if edit @wanted.get(id) is some(wanted) {
    wanted.turns.note_decline(source)
    @in_doubt.add(id)
  }
}

// Ends a request that got nowhere, if it's still open.
pub fn Scheduler.failed(edit self, id: Id, source: Source) {
  if @requests.source(id) == source { @write_off(id, source) }
}

// Ends the rests that are over and the requests that have timed out, and then starts the rests that
// silence calls for.
pub fn Scheduler.expire(edit self, now: MonotonicTime) {
  claim @keeps_live(old self, now) and @only_timed_out(old self, now)
  claim @cuts_no_rest_short(old self, now)
  claim every id: Id {
    if @request(id) is some(request) { request.deadline > now and (old self).is_requested(id) }
  }

  @rests.start_trials(now)
  while @requests.first_overdue(now) is some(id) {
    invariant @keeps_live(old self, now) and @only_timed_out(old self, now)
    invariant @hears_only([], old self)
    invariant every other: Id {
      if @is_requested(other) { (old self).is_requested(other) }
    }

    invariant @cuts_no_rest_short(old self, now)

    source = @requests.source(id) else panic("an overdue request is open")
    @write_off(id, source)
  }

  if @options.rest is some(rest) { @rests.start_rests(now, rest, @options.max_rest) }
}

// Stops wanting the ids that no source is left to ask for, and returns them.
pub fn Scheduler.give_up(edit self) -> List<Id> {
  claim @wants_no_more(old self) and @keeps_requests(old self, [])
  claim every id in result {
    (old self).is_wanted(id)
      and not @is_requested(id)
      and not @sources.is_empty()
      and every source in @sources { (old self).tries_left(id, source) == 0 }
  }

  // With no sources at all, as when the network is down, nothing is known to be unobtainable.
  if @sources.is_empty() { return [] }

  lost = replace(edit @in_doubt, Set()).into_list().filter(id => @is_exhausted(id))
  for id in lost { @unwant(id) }
  lost
}

// Ends a request that has timed out or failed. That costs its source a try, unless it's silent and
// sources may rest.
fn Scheduler.write_off(edit self, id: Id, source: Source) {
  proved require @requests.source(id) == source
  claim @keeps_requests(old self, [id]) and not @is_requested(id)
  claim every now: MonotonicTime {
    if (old self).request(id) is some(request) and request.deadline <= now {
      @only_timed_out(old self, now)
    }
  }

  is_silent = @options.rest is not none and not @requests.is_heard(id)
  @close_unanswered(id)
  if is_silent { @rests.note_silence(source) }

  // The id has just gone back in line uncounted, so a setback puts no priority out of date.
  edit wanted = @wanted.get(id) else return
  if is_silent { @silences.add(id, source) } else { wanted.turns.use_try(source) }
}

fn Scheduler.close_unanswered(edit self, id: Id) {
  require @is_requested(id)
  claim @keeps_requests(old self, [id]) and not @is_requested(id)
  claim every other: Id {
    other == id or @is_heard(other) == (old self).is_heard(other)
  }

  @requests.close(id)
  if @wanted.get(id) is some(wanted) {
    @backlog.add(wanted.serial, id)
    @in_doubt.add(id)
  }
}

fn Scheduler.is_exhausted(self, id: Id) -> Bool {
  wanted = @wanted.get(id) else return false
  not @requests.has(id) and wanted.turns.next(@sources, [], _ => true) is none
}
