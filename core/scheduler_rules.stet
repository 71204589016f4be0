// The terms that the scheduler's claims are written in. None of this is ever run.

part of scheduler

pub spec fn Scheduler.is_tracking(self, id: Id) -> Bool { @is_wanted(id) or @is_requested(id) }

// Whether an id is in the backlog, and doesn't follow another in a batch.
pub spec fn Scheduler.is_placed(self, serial: Int, id: Id) -> Bool {
  @backlog.has(serial, id) and @backlog.is_placed(serial)
}

pub spec fn Scheduler.request(self, id: Id) -> Request<Id, Source>? { @requests.get(id) }

// Whether an id has an open request, whose source has been heard from since it was sent.
pub spec fn Scheduler.is_heard(self, id: Id) -> Bool { @requests.is_heard(id) }

// Whether sources may rest, and the room has heard nothing since it sent any request for this id.
pub spec fn Scheduler.is_excused(self, id: Id) -> Bool {
  @options.rest is not none and not @is_heard(id)
}

// Whether each request whose source has been heard from was so before, or went to one of these.
pub spec fn Scheduler.hears_only(self, sources: [Source], before: Scheduler<Id, Source>) -> Bool {
  every id: Id {
    if @is_heard(id) {
      before.is_heard(id) or (before.request(id) is some(request) and sources.has(request.source))
    }
  }
}

pub spec fn Scheduler.tries_left(self, id: Id, source: Source) -> Int {
  if @wanted.get(id) is some(wanted) {
    wanted.turns.left(source)
  } else {
    @options.tries_per_source
  }
}

// The same, less one if the source's open request has timed out by now, unless that's excused.
pub spec fn Scheduler.tries_left_at(self, id: Id, source: Source, now: MonotonicTime) -> Int {
  is_overdue =
    @request(id) is some(request) and request.source == source and request.deadline <= now
  @tries_left(id, source) - Int(is_overdue and not @is_excused(id))
}

// How often a source has been asked since the id went missing, counting a request that was open
// then.
pub spec fn Scheduler.times_asked(self, id: Id, source: Source) -> Int {
  if @wanted.get(id) is some(wanted) {
    wanted.turns.asked(source)
  } else {
    Int(@requests.source(id) == source)
  }
}

// Whether a source's tries and requests for an id count as they did before.
pub spec fn Scheduler.has_same_tally(
  self,
  before: Scheduler<Id, Source>,
  id: Id,
  source: Source,
) -> Bool {
  @tries_left(id, source) == before.tries_left(id, source)
    and @times_asked(id, source) == before.times_asked(id, source)
}

// Whether that's so for every source.
pub spec fn Scheduler.has_same_tallies(self, before: Scheduler<Id, Source>, id: Id) -> Bool {
  every source: Source { @has_same_tally(before, id, source) }
}

// And for every id that's missing.
pub spec fn Scheduler.keeps_tallies(self, before: Scheduler<Id, Source>) -> Bool {
  every id: Id {
    if @is_wanted(id) { @has_same_tallies(before, id) }
  }
}

// Whether each id that's missing was so before, with the same turns.
pub spec fn Scheduler.wants_no_more(self, before: Scheduler<Id, Source>) -> Bool {
  every id: Id {
    if @is_wanted(id) { identical(@wanted.get(id), before.wanted.get(id)) }
  }
}

// Whether the same ids are missing as before, and their counts differ only by timeouts up to now.
pub spec fn Scheduler.only_timed_out(
  self,
  before: Scheduler<Id, Source>,
  now: MonotonicTime,
) -> Bool {
  every id: Id {
    @is_wanted(id) == before.is_wanted(id) and every source: Source {
      if @is_wanted(id) {
        @tries_left_at(id, source, now) == before.tries_left_at(id, source, now)
          and @times_asked(id, source) == before.times_asked(id, source)
      }
    }
  }
}

// Whether a source can take a request now.
pub spec fn Scheduler.is_free(self, source: Source) -> Bool {
  open = @requests.count_to(source)
  status = @source_status(source)
  (status == :awake or (status == :on_trial and open == 0))
    and not (@options.max_open_per_source is some(limit) and open >= limit)
}

// Whether a source is resting, or has more requests open than its limit or its trial allows.
pub spec fn Scheduler.is_overloaded(self, source: Source) -> Bool {
  open = @requests.count_to(source)
  status = @source_status(source)
  status is :resting(_)
    or (status == :on_trial and open > 1)
    or (@options.max_open_per_source is some(limit) and open > limit)
}

pub spec fn Scheduler.rests_until(self, source: Source, end: MonotonicTime) -> Bool {
  @rests.status(source) == :resting(end)
}

// Whether each source is awake, resting or on trial as it was before, apart from these.
pub spec fn Scheduler.keeps_rests(self, before: Scheduler<Id, Source>, but_for: [Source]) -> Bool {
  every source: Source {
    but_for.has(source) or @rests.status(source) == before.rests.status(source)
  }
}

// Whether no source has woken since then, and each rest that isn't over by now is unchanged.
pub spec fn Scheduler.cuts_no_rest_short(
  self,
  before: Scheduler<Id, Source>,
  now: MonotonicTime,
) -> Bool {
  every source: Source {
    status = before.rests.status(source)
    (status == :awake or @rests.status(source) != :awake)
      and if status is :resting(end) and end > now { @rests.status(source) == status }
  }
}

// Whether `max_open` is reached, or no source can take any of the ids that haven't been requested.
pub spec fn Scheduler.is_saturated(self) -> Bool {
  @requests.size() >= @options.max_open or every id: Id {
    every source in @sources {
      if @is_wanted(id) and not @is_requested(id) {
        @tries_left(id, source) == 0 or not @is_free(source)
      }
    }
  }
}

// Whether a source has a try left by now, and the other has none or has been asked as often.
pub spec fn Scheduler.may_ask(
  self,
  request: Request<Id, Source>,
  other: Source,
  now: MonotonicTime,
) -> Bool {
  Request { id, source, .. } = request
  @sources.has(source)
    and @tries_left_at(id, source, now) > 0
    and (@tries_left_at(id, other, now) == 0 or @times_asked(id, source) <= @times_asked(id, other))
}

// Whether all that has happened since then is that these requests were opened and counted, each for
// a missing id that had none.
pub spec fn Scheduler.only_opened(
  self,
  sent: [Request<Id, Source>],
  before: Scheduler<Id, Source>,
) -> Bool {
  (every request in sent {
    @request(request.id) == request
      and @is_wanted(request.id)
      and not before.is_requested(request.id)
  })
    and (every j in 0..sent.size {
      every i in 0..j { sent[i].id != sent[j].id }
    })
    and (every id: Id {
      @is_wanted(id) == before.is_wanted(id)
        and @is_tracking(id) == before.is_tracking(id)
        and @is_heard(id) == before.is_heard(id)
        and if before.is_requested(id) { @request(id) == before.request(id) }
    })
    and every id: Id {
      every source: Source {
        @tries_left(id, source) == before.tries_left(id, source)
          and @times_asked(id, source)
            == before.times_asked(id, source)
              + sent.count(request => request.id == id and request.source == source)
      }
    }
}

// Whether a source has a try left, and the other has none or has been asked as often.
pub spec fn Scheduler.goes_before(self, request: Request<Id, Source>, other: Source) -> Bool {
  Request { id, source, .. } = request
  @sources.has(source)
    and @tries_left(id, source) > 0
    and (@tries_left(id, other) == 0 or @times_asked(id, source) <= @times_asked(id, other))
}

// Whether each of these requests overloaded nobody, and went to a source whose turn it was. The
// others that could have taken it are those that still can, and those that took a later one.
pub spec fn Scheduler.chose_fairly(
  self,
  sent: [Request<Id, Source>],
  before: Scheduler<Id, Source>,
) -> Bool {
  (every request in sent {
    not @is_overloaded(request.source) and every other: Source {
      if @is_free(other) { before.goes_before(request, other) }
    }
  })
    and every j in 0..sent.size {
      every i in 0..=j { before.goes_before(sent[i], sent[j].source) }
    }
}

// Whether nothing has changed since then but the backlog.
pub spec fn Scheduler.only_reordered(self, before: Scheduler<Id, Source>) -> Bool {
  identical(self, Scheduler { ..before, backlog: @backlog })
}

// Whether the open requests are as they were before, except perhaps for these ids.
pub spec fn Scheduler.keeps_requests(self, before: Scheduler<Id, Source>, but_for: [Id]) -> Bool {
  every id: Id { but_for.has(id) or @request(id) == before.request(id) }
}

// Whether each request that was open before, with time left, still is.
pub spec fn Scheduler.keeps_live(self, before: Scheduler<Id, Source>, now: MonotonicTime) -> Bool {
  every id: Id {
    if before.request(id) is some(request) and request.deadline > now { @request(id) == request }
  }
}

// Whether each request that was open before, to any other source, still is.
pub spec fn Scheduler.keeps_others(self, before: Scheduler<Id, Source>, source: Source) -> Bool {
  every id: Id {
    if before.request(id) is some(request) and request.source != source { @request(id) == request }
  }
}
