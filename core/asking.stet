// Picks the id to request next, and the source to ask for it.

part of scheduler

// Whether the order of the backlog could change who's asked for what. It can't if there's room for
// each id at the source that it would pick first. Counting is costly, so this is worth finding out.
pub fn Scheduler.has_choice(self, senders: fn(Id) -> List<Source>) -> Bool {
  slots = @free_slots()
  if slots <= 0 { return false }
  if @backlog.may_exceed(slots, @sources, source => @can_take(source)) { return true }
  if not @is_any_source_limited() { return false }

  var picks = Map<Source, Int>()
  @backlog.any(id => {
    source = @choose(id, senders(id)) else return true
    picks.increment(source)
    picks[source] > @room_at(source)
  })
}

// The id to request next, if there's room for one. It passes over those that no source can take.
pub fn Scheduler.next_due(edit self) -> Id? {
  claim if result is some(id) { @is_wanted(id) and not @is_requested(id) } else { @is_saturated() }

  if @free_slots() <= 0 { return none }
  loop {
    (rank, id) = try @backlog.top(@sources, source => @can_take(source))
    if not @has_to_wait(id) { return id }
    @pass_over(rank, id)
  }
}

// Opens a request. The senders are the sources of the items that need the id.
pub fn Scheduler.ask(
  edit self,
  id: Id,
  senders: [Source],
  now: MonotonicTime,
) -> Request<Id, Source> {
  proved require not @is_requested(id)
  claim result.id == id and @request(id) == result and @keeps_requests(old self, [id])
  claim every other: Id { @is_heard(other) == (old self).is_heard(other) }
  claim (old self).is_free(result.source) and not @is_overloaded(result.source)
  claim every other: Source {
    if (old self).is_free(other) { (old self).goes_before(result, other) }
  }

  claim every other: Source {
    (if @is_free(other) { (old self).is_free(other) })
      and (if @is_overloaded(other) { (old self).is_overloaded(other) })
  }

  // The request is counted, and uses up no try.
  claim every other: Id {
    @is_wanted(other) == (old self).is_wanted(other) and every source: Source {
      @tries_left(other, source) == (old self).tries_left(other, source)
        and @times_asked(other, source)
          == (old self).times_asked(other, source) + Int(other == id and source == result.source)
    }
  }

  source = @choose(id, senders) else panic("a source can take an id that's due")
  edit wanted = @wanted[id]
  wanted.turns.note_request(source)
  @backlog.remove(wanted.serial)
  request = Request<Id, Source> { id, source, deadline: now + @options.timeout }
  @requests.open(request)
  @rests.note_request(source)
  request
}

fn Scheduler.choose(self, id: Id, senders: [Source]) -> Source? {
  @wanted[id].turns.next(@sources, senders, source => @can_take(source))
}

// Whether no source can take an id now. While none is limited, `give_up` has left no such id.
fn Scheduler.has_to_wait(self, id: Id) -> Bool {
  @is_any_source_limited() and @choose(id, []) is none
}

fn Scheduler.pass_over(edit self, rank: Rank, id: Id) {
  proved require @is_placed(rank.serial, id)

  @backlog.pass_over(rank, id, @wanted[id].turns.spent())
}

fn Scheduler.free_slots(self) -> Int {
  if @sources.any(source => @can_take(source)) { @options.max_open - @requests.size() } else { 0 }
}

fn Scheduler.can_take(self, source: Source) -> Bool {
  claim if @sources.has(source) { result == @is_free(source) }

  not @is_any_source_limited() or @room_at(source) > 0
}

// How many more requests a source can take now, leaving `max_open` aside.
fn Scheduler.room_at(self, source: Source) -> Int {
  proved require @is_any_source_limited()

  limit: Int = match @rests.status(source) {
    :awake => @options.max_open_per_source else return Int.max_value()
    :on_trial => 1
    :resting(_) | :unknown => 0
  }

  limit - @requests.load(source)
}

// Whether a source may have to turn a request down just now, even if `max_open` has room for it.
fn Scheduler.is_any_source_limited(self) -> Bool {
  @options.max_open_per_source is not none or not @rests.is_all_awake()
}
