// Parks items that refer to things not yet seen, schedules requests for those things, and releases
// whole chains when they turn up.

pub module

part rules

import ./core/chain as chains
import ./core/history { Arrival, History, passes_on, stays_true }
import ./core/item as items
import ./core/options as settings
import ./core/parking { Change, Parking, Ticket, still_leads }
import ./core/rejections { Rejections }
import ./core/requests
import ./core/rests
import ./core/scheduler { Scheduler }

pub type Item<Id: Owned, Source: Owned, Value: Owned> = items.Item<Id, Source, Value>
pub type Chain<Id: Owned, Source: Owned> = chains.Chain<Id, Source>
pub type Cause<Id: Owned, Source: Owned> = chains.Cause<Id, Source>
pub type Request<Id: Owned, Source: Owned> = requests.Request<Id, Source>
pub type SourceStatus = rests.SourceStatus
pub type Options = settings.Options
pub type Positive = settings.Positive
pub type Timeout = settings.Timeout

// Each item that's submitted comes back in one of these, and in no other.
pub type Outcome<Id: Owned, Source: Owned, Value: Owned> =
  // Everything that it needs has been released before it.
  | released(Item<Id, Source, Value>)
  // It can't be released, and the chain says why.
  | rejected(Item<Id, Source, Value>, Chain<Id, Source>)
  // All of its ids were already parked or present.
  | duplicate(Item<Id, Source, Value>)
  // These of its ids were already parked or present, and the rest weren't. It provides none.
  | conflict(Item<Id, Source, Value>, List<Id>)

pub type Status =
  | unknown
  // A parked item needs it, and it's waiting for its turn to be requested.
  | missing
  | requested
  // The item that provides it is in the room.
  | parked
  // It has been released, or marked as present.
  | present
  | rejected

// The call was refused because a parked item relies on the id. Nothing has changed.
pub data InUse {}

InUse is Shown {
  fn text(self) -> Text { "a parked item provides or needs this id" }
}

pub type Room<Id: Key + Copy + Owned, Source: Key + Copy + Owned, Value: Owned> {
  parking: Parking<Id, Source, Value>,
  rejections: Rejections<Id, Source>,
  scheduler: Scheduler<Id, Source>,

  // The items that won't be released, until `next` hands them back.
  returns: Deque<Outcome<Id, Source, Value>>,
  history: ProofOnly<History<Id>>,
}
  claim every outcome in @returns.items() { outcome is not :released(_) }

  // An id that's parked or present has no open request, and isn't in line for one.
  claim every id: Id { not (@parking.is_taken(id) and @scheduler.is_tracking(id)) }

  // An id stays present until the user rejects or forgets it, so it can't be released again.
  claim every method except [reject, refuse, forget] { @parking.keeps_present(old @parking) }

  // And it only becomes present when its item is released, or the user says that it is.
  claim every method except [next, mark_present] { @parking.only_adds([], old @parking) }

  // Items come in only by `submit`, and go out only by `next`.
  claim every pub method except [submit, next] { @size() == (old self).size() }
  claim every pub method except [submit, next] { @keeps_items(old self) }

  // Only these open or close a request, and each says which.
  claim every pub method except [
    submit,
    poll,
    decline,
    failed,
    remove_source,
    reject,
    mark_present,
  ] { @scheduler.keeps_requests(old @scheduler, []) }

  // Only these change a missing id's tries, or how often a source has been asked for it.
  claim every pub method except [poll, decline, failed] { @scheduler.keeps_tallies(old @scheduler) }

  // Only these count as hearing from a source, so a request stays silent through any other call.
  claim every method except [submit, decline, heard_from] {
    @scheduler.hears_only([], old @scheduler)
  }

  // Only these start or end a rest or a trial.
  claim every method except [submit, decline, heard_from, remove_source, poll] {
    @scheduler.keeps_rests(old @scheduler, [])
  }

  // No item is left parked once an id that it needs has been rejected.
  claim every pub method {
    if (old self).strands_nothing() { @strands_nothing() }
  }

  // An id that the user has rejected is neither parked nor present, so nothing releases it.
  claim every pub method {
    if (old self).lets_nothing_in() { @lets_nothing_in() }
  }

  // Whatever leaves the parked items without being released is rejected, along with all of its ids.
  claim every pub method except [submit, next] { @only_queued_rejections(old self) }

  // Every chain is true to what the user has submitted and rejected.
  claim every outcome in @returns.items() { is_truthful(@history, outcome) }
  claim explains_all(@history, @rejections)
  claim knows(@history, @parking)
  claim every pub method except [submit, reject] { identical(@history, old @history) }

pub fn Room.new(options: Options = Options {}) -> Room<Id, Source, Value> {
  claim result.size() == 0 and result.strands_nothing() and result.lets_nothing_in()

  Room {
    parking: Parking.new(),
    rejections: Rejections.new(),
    scheduler: Scheduler.new(options),
    returns: Deque(),
    history: proof_only(History { arrivals: [], refusals: [] }),
  }
}

// Takes in an item. Call `next` to get it back, along with whatever it unblocks.
pub fn Room.submit(edit self, take item: Item<Id, Source, Value>) {
  claim @size() == (old self).size() + 1
  claim @has_gained(old item, old self)
  claim @scheduler.keeps_requests(old @scheduler, (old item).provides)
  claim @scheduler.hears_only([(old item).source], old @scheduler)
  claim @scheduler.keeps_rests(old @scheduler, [(old item).source])

  // It's only a duplicate or a conflict if one of its ids is taken, and then no other item is
  // moved.
  claim if every id in (old item).provides { not (old @parking).is_taken(id) } {
    @only_queued_rejections(old self)
  } else {
    @parking.keeps_items(old @parking)
      and @returns.items().last() is some(:duplicate(_) | :conflict(_, _))
  }

  @scheduler.add_source(item.source)
  @scheduler.heard_from(item.source)
  taken = item.provides.filter(id => @parking.is_taken(id))
  if taken.is_empty() {
    @scheduler.note_supplied(item.provides, item.source)
    @note_arrival(item)
    @admit(item)
  } else if taken.size == item.provides.size {
    for id in taken { @parking.add_sender(id, item.source) }
    @returns.push_back(:duplicate(item))
  } else {
    @returns.push_back(:conflict(item, taken))
  }
}

// Hands back one item, or none if all the rest have to wait. Of the items that can be released, the
// one that was submitted first goes first.
pub fn Room.next(edit self) -> Outcome<Id, Source, Value>? {
  claim @size() == (old self).size() - Int(result is not none)
  claim if result is some(outcome) {
    (old self).has_gained(item_in(outcome), self)
  } else {
    @keeps_items(old self)
  }

  // Nothing is held back: there's no answer only if every item needs an id that isn't present.
  claim (result is none) == ((old @returns).is_empty() and (old @parking).is_all_waiting())
  claim if result is some(:released(item)) {
    (every id in item.needs { (old @parking).is_present(id) }) and every id in item.provides {
      not (old @parking).is_present(id) and @parking.is_present(id)
    }
  }

  claim if result is some(:released(item)) {
    @parking.only_adds(item.provides, old @parking)
  } else {
    identical(@parking, old @parking)
  }

  claim @returns.size == max((old @returns).size - 1, 0)

  // A rejected item's chain is true.
  claim if result is some(outcome) { is_truthful(@history, outcome) }

  @returns.pop_front() else :released(try @parking.release())
}

// Closes the requests that have timed out, and returns the new ones for you to send. Call it after
// you've changed the room, and at `next_deadline`. It rejects the ids that have run out of sources,
// so call `next` afterward.
//
// The ids that block the most items get the first pick of the slots and the sources, unless silence
// has set them back. One that no source can take now is passed over, and keeps its place.
pub fn Room.poll(edit self, now: MonotonicTime) -> List<Request<Id, Source>> {
  claim every request in result { not @parking.is_taken(request.id) }

  // An id isn't requested while an earlier request for it has time left, or twice in one poll.
  claim every request in result {
    if (old @scheduler).request(request.id) is some(earlier) { earlier.deadline <= now }
  }

  claim every j in 0..result.size {
    every i in 0..j { result[i].id != result[j].id }
  }

  // The room remembers each request, the new ones too, for as long as it has time left.
  claim every request in result { @scheduler.request(request.id) == request }
  claim @scheduler.keeps_live(old @scheduler, now)

  // A missing id is only rejected once every source has had its tries, and the last has run out.
  claim every id: Id {
    if @has_given_up(id, old self) {
      (old @scheduler).is_wanted(id)
        and not (old @scheduler).sources.is_empty()
        and (every source in (old @scheduler).sources {
          (old @scheduler).tries_left_at(id, source, now) == 0
        })
        and not ((old @scheduler).request(id) is some(last) and last.deadline > now)
    }
  }

  // With `rest` set, a request starts out silent, and silence never makes an id unobtainable.
  claim every request in result { not @scheduler.is_heard(request.id) }
  claim every id: Id {
    every source in (old @scheduler).sources {
      if (old @scheduler).is_excused(id) and (old @scheduler).tries_left(id, source) > 0 {
        not @has_given_up(id, old self)
      }
    }
  }

  // No source is asked while another that has a try left, and can take a request, has been asked
  // less often. Those that could are the ones that still can, and the ones that took a later
  // request.
  claim every request in result {
    every other: Source {
      if @scheduler.is_free(other) { (old @scheduler).may_ask(request, other, now) }
    }
  }

  claim every j in 0..result.size {
    every i in 0..=j { (old @scheduler).may_ask(result[i], result[j].source, now) }
  }

  claim @has_counted(result, now, old self)

  // No request goes to a source that's resting, is at its limit, or is on trial with a request
  // open.
  claim every request in result { not @scheduler.is_overloaded(request.source) }
  claim @scheduler.cuts_no_rest_short(old @scheduler, now)

  // And nothing is left unrequested that could have been.
  claim @scheduler.is_saturated()

  @scheduler.expire(now)
  prove @has_counted([], now, old self)
  @reject_unobtainable(@scheduler.give_up())
  prove @scheduler.hears_only([], old @scheduler)
  prove @scheduler.cuts_no_rest_short(old @scheduler, now)
  prove @has_counted([], now, old self)
  @request_due(now)
}

// When the next request will time out, or none if no request is open. While an id is waiting to be
// requested, the end of a source's rest counts too.
pub fn Room.next_deadline(self) -> MonotonicTime? {
  // Nothing waits for the deadline of a request that has ended.
  claim if result is some(time) {
    (any id: Id { @scheduler.request(id)?.deadline == time })
      or any source: Source { @scheduler.rests_until(source, time) }
  }

  @scheduler.next_deadline()
}

// Says that a source has answered that it doesn't have an id, so that the next poll moves on.
pub fn Room.decline(edit self, id: Id, source: Source) {
  claim @scheduler.keeps_others(old @scheduler, source)
  claim @scheduler.keeps_requests(old @scheduler, [id])
  claim @scheduler.hears_only([source], old @scheduler)
  claim @scheduler.keeps_rests(old @scheduler, [source])

  // It takes away this source's tries for this id, and no others.
  claim if @scheduler.is_wanted(id) {
    @scheduler.tries_left(id, source) == 0
      and @scheduler.times_asked(id, source) == (old @scheduler).times_asked(id, source)
  }

  claim every other_id: Id {
    every other: Source {
      (other_id == id and other == source)
        or @scheduler.has_same_tally(old @scheduler, other_id, other)
    }
  }

  @scheduler.decline(id, source)
}

// Says that a request got nowhere, as when the connection is refused, so that the next poll can ask
// again. It counts as a timeout would, and isn't hearing from the source. It does nothing unless
// that source has an open request for that id.
pub fn Room.failed(edit self, id: Id, source: Source) {
  spec was_open = (old @scheduler).request(id)?.source == source

  // It ends that request and no other, and neither rejects anything nor adds a source.
  claim if was_open { not @scheduler.is_requested(id) } else { identical(self, old self) }
  claim @scheduler.keeps_requests(old @scheduler, [id])
  claim identical(self, Room { ..old self, scheduler: @scheduler })
  claim identical(@scheduler.sources, (old @scheduler).sources)

  // The same ids are missing, and the only count that changes is this source's tries for this id.
  claim every other_id: Id {
    @scheduler.is_wanted(other_id) == (old @scheduler).is_wanted(other_id) and every other: Source {
      is_charged =
        was_open and other_id == id and other == source and not (old @scheduler).is_excused(id)
      if @scheduler.is_wanted(other_id) {
        @scheduler.tries_left(other_id, other)
            == (old @scheduler).tries_left(other_id, other) - Int(is_charged)
          and @scheduler.times_asked(other_id, other)
            == (old @scheduler).times_asked(other_id, other)
      }
    }
  }

  // With `rest` set, an outage that refuses every request brings no id nearer to being given up.
  claim if (old @scheduler).is_excused(id) { @scheduler.keeps_tallies(old @scheduler) }

  @scheduler.failed(id, source)
}

// Adds a source to ask. One that sends an item is added without this.
pub fn Room.add_source(edit self, source: Source) { @scheduler.add_source(source) }

// Says that a source is still there, as for a keep-alive, which wakes it. Its items and declines
// say that too. It doesn't add a source.
pub fn Room.heard_from(edit self, source: Source) {
  claim @scheduler.hears_only([source], old @scheduler)
  claim @scheduler.keeps_rests(old @scheduler, [source])

  @scheduler.heard_from(source)
}

// Stops asking a source, and closes its requests, which costs it no tries. The items that it sent
// stay parked. If it comes back, it's awake, but its declines and the tries that it used still
// count.
pub fn Room.remove_source(edit self, source: Source) {
  claim @scheduler.keeps_others(old @scheduler, source)
  claim @scheduler.keeps_rests(old @scheduler, [source])

  @scheduler.remove_source(source)
}

// Rejects an id, the item that provides it, and every item that needs it, now or later. The id may
// be parked, present or not yet seen. Items that were released already aren't affected.
pub fn Room.reject(edit self, id: Id, reason: Str) {
  claim @scheduler.keeps_requests(old @scheduler, [id])
  claim @rejections.is_refused(id)
  claim @parking.only_withdraws(id, old @parking)

  @note_refusal(id, reason)
  if @rejections.refusal(id) is none { @reject_dependents(@refuse(id, reason)) }
}

// Says that you have this id already, as from an earlier run. It overrules a rejection. It fails if
// a parked item provides the id, since what needs that item has to come after it.
pub fn Room.mark_present(edit self, id: Id) fails InUse {
  claim @scheduler.keeps_requests(old @scheduler, [id])
  claim fails == ((old @parking).provider(id) is not none)
  claim @parking.only_adds([id], old @parking) and (fails or @parking.is_present(id))

  if @parking.provider(id) is not none { fail InUse {} }
  if @parking.is_present(id) { return }

  @rejections.lift(id)
  @parking.mark_present(id)
  @scheduler.settle(id)
}

// Drops what's remembered of a present or rejected id, to save memory or to give it another try.
// The ids that were released with it, or rejected because of it, go too. An item that provides a
// forgotten id counts as new. It fails if a parked item provides or needs one of those ids.
pub fn Room.forget(edit self, id: Id) fails InUse {
  claim @parking.only_withdraws(id, old @parking)

  if @parking.provider(id) is not none { fail InUse {} }
  if @parking.group_of(id).any(member => @parking.is_needed(member)) { fail InUse {} }

  _ = @parking.withdraw(id)
  @rejections.lift(id)
}

pub fn Room.status(self, id: Id) -> Status {
  if @rejections.has(id) { return :rejected }
  if @parking.is_present(id) { return :present }
  if @parking.provider(id) is not none { return :parked }
  if @scheduler.is_requested(id) { return :requested }
  if @scheduler.is_wanted(id) { :missing } else { :unknown }
}

pub fn Room.source_status(self, source: Source) -> SourceStatus { @scheduler.source_status(source) }

// The number of items that have been submitted, and that `next` hasn't handed back.
pub fn Room.size(self) -> Int { @parking.size() + @returns.size }

// Opens as many requests as there's room for, in order of priority.
fn Room.request_due(edit self, now: MonotonicTime) -> List<Request<Id, Source>> {
  claim @parking.keeps_items(old @parking) and @scheduler.only_opened(result, old @scheduler)
  claim @scheduler.chose_fairly(result, old @scheduler) and @scheduler.is_saturated()

  @rank()

  var opened = List<Request<Id, Source>>()
  while @scheduler.next_due() is some(id) {
    invariant @scheduler.only_opened(opened, old @scheduler)
    invariant @scheduler.chose_fairly(opened, old @scheduler)

    prove every request in opened { request.id != id }
    prove every source: Source {
      opened.count(request => request.id == id and request.source == source) == 0
    }

    latest = @scheduler.ask(id, @parking.senders(id), now)
    prove every request in opened { @scheduler.request(request.id) == request }
    opened.push(latest)
  }

  opened
}

// Brings the order of the missing ids up to date, if it could change who's asked for what.
fn Room.rank(edit self) {
  claim @parking.keeps_items(old @parking) and @scheduler.only_reordered(old @scheduler)

  if @scheduler.has_choice(id => @parking.senders(id)) { @scheduler.rank_backlog(edit @parking) }
}

// Parks or rejects an item whose ids aren't taken.
fn Room.admit(edit self, take item: Item<Id, Source, Value>) {
  proved require every id in item.provides { not @parking.is_taken(id) }
  proved require @history.has(item.provides, item.needs)
  claim @size() == (old self).size() + 1 and @has_gained(old item, old self)
  claim @scheduler.keeps_requests(old @scheduler, (old item).provides)
  claim @scheduler.keeps_tallies(old @scheduler)
  claim @strands_no_more(old self) and @lets_no_more_in(old self)
  claim @only_queued_rejections(old self)

  @reconsider(item)
  for at, id in item.provides {
    invariant every i in 0..at { not @rejections.is_refused(item.provides[i]) }

    if @rejections.refusal(id) is some(cause) {
      return @reject_dependents(@turn_away(item, chains.start(cause), copy id))
    }
  }

  for at, id in item.needs {
    invariant every i in 0..at { not @rejections.has(item.needs[i]) }

    if @rejections.chain(id) is some(chain) {
      return @reject_dependents(@turn_away(item, chain, copy id))
    }
  }

  ticket = @park(item)
  if @parking.fit_in(ticket) is some(ids) { @reject_dependents(@reject_loop(ids)) }
}

fn Room.park(edit self, take item: Item<Id, Source, Value>) -> Ticket {
  proved require every id in item.provides { not @parking.is_taken(id) }
  proved require @history.has(item.provides, item.needs)
  claim @size() == (old self).size() + 1 and @has_gained(old item, old self)
  claim @scheduler.keeps_requests(old @scheduler, (old item).provides)
  claim @scheduler.keeps_tallies(old @scheduler)
  claim if every id in (old item).needs { not @rejections.has(id) } { @strands_no_more(old self) }
  claim if every id in (old item).provides { not @rejections.is_refused(id) } {
    @lets_no_more_in(old self)
  }

  for at, id in item.provides {
    // These ids are about to be parked, so they mustn't be requested.
    invariant every i in 0..at { not @scheduler.is_tracking(item.provides[i]) }
    invariant every other: Id {
      item.provides.has(other) or @scheduler.has_same_tallies(old @scheduler, other)
    }

    @scheduler.settle(id)
  }

  needs = copy item.needs
  ticket = @parking.park(item)
  for id in needs {
    invariant @scheduler.keeps_requests(old @scheduler, (old item).provides)
    invariant every other: Id {
      @parking.is_taken(other) or @scheduler.has_same_tallies(old @scheduler, other)
    }

    if not @parking.is_taken(id) { @scheduler.want(id) }
  }

  @recount(needs, :arrival)
  ticket
}

fn Room.unpark(edit self, ticket: Ticket) -> Item<Id, Source, Value> {
  claim @size() == (old self).size() - 1 and (old self).has_gained(result, self)
  claim @scheduler.keeps_requests(old @scheduler, []) and @scheduler.wants_no_more(old @scheduler)
  claim every id in result.provides { not @scheduler.is_tracking(id) and not @parking.is_taken(id) }
  claim @parking.takes_no_more(old @parking)
  claim @parking.is_within(old @parking) and @parking.item(ticket) is none
  claim identical((old @parking).item(ticket), some(result))

  item = @parking.remove(ticket)
  for id in item.needs {
    if not @parking.is_needed(id) { @scheduler.unwant(id) }
  }

  @recount(item.needs, :removal)
  item
}

fn Room.recount(edit self, needs: [Id], change: Change) {
  claim @keeps_items(old self) and @scheduler.keeps_requests(old @scheduler, [])
  claim @parking.is_within(old @parking) and @scheduler.wants_no_more(old @scheduler)

  @scheduler.recount(@parking.drop_counts(needs, change, @scheduler.count_limit()))
}

// Rejects an id for the user, with the item that provides it. Returns all of that item's ids.
fn Room.refuse(edit self, id: Id, reason: Str) -> List<Id> {
  proved require @history.refusals.has((id, reason))
  claim @size() == (old self).size() and @keeps_items(old self)
  claim @scheduler.keeps_requests(old @scheduler, [id]) and @scheduler.wants_no_more(old @scheduler)
  claim @parking.is_within(old @parking) and @only_queued_rejections(old self)
  claim @rejections.is_refused(id) and @rejects_only(result, old self)
  claim @lets_no_more_in(old self) and @parking.only_withdraws(id, old @parking)

  chain = chains.start<Id, Source>(:refused(id, reason))
  @rejections.lift(id)
  @rejections.add(id, chain, none)
  @scheduler.settle(id)
  if @parking.provider(id) is some(ticket) { return @reject_parked(ticket, chain, id) }

  ids = @parking.withdraw(id)
  prove every member in ids { @history.pairs(id, member) }
  for member in ids { @rejections.add(member, chain, id) }

  ids
}

fn Room.reject_unobtainable(edit self, ids: [Id]) {
  claim @only_rejected(old self) and @strands_no_more(old self)
  claim every id: Id {
    if @has_given_up(id, old self) { ids.has(id) }
  }

  for id in ids {
    invariant @only_rejected(old self) and @rejects_only(ids, old self)

    cause: Cause<Id, Source> = :unobtainable(id, @scheduler.sources.keys())
    @rejections.add(id, chains.start(cause), none)
  }

  @reject_dependents(ids)
}

// Each item on the loop is blamed on the next, so that correcting any of them lifts the whole
// loop's rejection. Returns the ids that those items provide.
fn Room.reject_loop(edit self, ids: [Id]) -> List<Id> {
  proved require @parking.is_loop(ids)
  claim @only_rejected(old self) and @rejects_only(result, old self)

  var chain = chains.start<Id, Source>(:loop(copy ids)), blamed = ids[0], rejected = List<Id>()
  prove every i in 1..ids.size { @history.links(ids[i - 1], ids[i]) }
  prove @history.links(ids[ids.size - 1], ids[0])
  for at, id in reverse ids {
    invariant blamed == if at == ids.size { ids[0] } else { ids[at] }
    invariant chain.cause() is :loop(around) and around == ids
    invariant if at == ids.size {
      chain.path().is_empty()
    } else {
      @history.explains_need(chain, blamed)
    }

    invariant @only_rejected(old self) and @rejects_only(rejected, old self)

    ticket = @parking.provider(id) else panic("a loop passes each parked item once")
    proof still_leads(old @parking, @parking, id, blamed)
    rejected.append(@reject_parked(ticket, chain, blamed))
    chain = chains.through(id, chain)
    blamed = id
  }

  rejected
}

// Lifts the rejections that this item puts out of date.
fn Room.reconsider(edit self, item: Item<Id, Source, Value>) {
  claim @rejections.is_within(old @rejections)

  for id in @rejections.outdated_by(item.provides, item.needs) { @rejections.lift(id) }

  // A source that has joined since an id was given up may have it.
  for id in item.needs {
    if @rejections.untried_cause(id, @scheduler.sources) is some(lost) { @rejections.lift(lost) }
  }
}

// Rejects one item that isn't parked, because of the id `blamed`. Returns the ids that it provides.
fn Room.turn_away(
  edit self,
  take item: Item<Id, Source, Value>,
  chain: Chain<Id, Source>,
  blamed: Id,
) -> List<Id> {
  proved require @history.has(item.provides, item.needs)
  proved require @history.explains(chain, item.provides, item.needs)
  claim @size() == (old self).size() + 1 and @has_gained(old item, old self)
  claim @scheduler.keeps_requests(old @scheduler, (old item).provides)
  claim every id in (old item).provides { not @scheduler.is_tracking(id) }
  claim @rejections.keeps_refusals(old @rejections) and @scheduler.wants_no_more(old @scheduler)
  claim result == (old item).provides and @only_queued_rejections(old self)
  claim every id: Id {
    @rejections.has(id) == ((old @rejections).has(id) or result.has(id))
  }

  proof passes_on(@history, chain, item.provides, item.needs)
  ids = copy item.provides
  for id in ids {
    @rejections.add(id, chain, blamed)
    @scheduler.settle(id)
  }

  @returns.push_back(:rejected(item, chain))
  ids
}

// Rejects all that waits for these rejected ids. The nearest go first, which keeps chains short.
fn Room.reject_dependents(edit self, ids: [Id]) {
  claim @only_rejected(old self) and @strands_no_more(old self)
  claim every id in ids { @parking.is_unneeded(id) }
  claim every id: Id { not @has_given_up(id, old self) }

  var rejected = copy ids, done = 0
  while done < rejected.size {
    invariant @only_rejected(old self) and 0 <= done <= rejected.size and ids.is_prefix_of(rejected)
    invariant @rejects_only(rejected, old self) and every id: Id { not @has_given_up(id, old self) }
    invariant every i in 0..done { @parking.is_unneeded(rejected[i]) }

    rejected.append(@reject_waiters(copy rejected[done]))
    done += 1
  }
}

// Rejects the items that need this rejected id themselves. Returns the ids that they provide.
fn Room.reject_waiters(edit self, id: Id) -> List<Id> {
  claim @only_rejected(old self)
  claim @parking.is_unneeded(id) and @rejects_only(result, old self)
  claim every other: Id { not @has_given_up(other, old self) }

  chain = @rejections.chain(id) else panic("only rejected ids are queued")
  tickets = @parking.waiters_of(id)
  var rejected = List<Id>()
  for at, ticket in tickets {
    invariant @only_rejected(old self)
    invariant every i in 0..at { @parking.item(tickets[i]) is none }

    rejected.append(@reject_parked(ticket, chain, id))
  }

  rejected
}

// Rejects one parked item, because of the id `blamed`. Returns the ids that it provides.
fn Room.reject_parked(edit self, ticket: Ticket, chain: Chain<Id, Source>, blamed: Id) -> List<Id> {
  proved require if @parking.item(ticket) is some(item) {
    @history.explains(chain, item.provides, item.needs)
  }

  claim @only_rejected(old self) and @parking.item(ticket) is none
  claim (old @parking).item(ticket) is some(item) and result == item.provides
  claim every id in result { (old @parking).is_taken(id) and not @parking.is_taken(id) }
  claim every id: Id {
    @rejections.has(id) == ((old @rejections).has(id) or result.has(id))
  }

  item = @unpark(ticket)
  @turn_away(item, chain, blamed)
}

// These two only keep the history for proofs, and do nothing when they run.
fn Room.note_arrival(edit self, item: Item<Id, Source, Value>) {
  claim @history.has(item.provides, item.needs)

  @history = proof_only(
    History {
      ..@history,
      arrivals: @history.arrivals + [Arrival { provides: item.provides, needs: item.needs }],
    }
  )

  // Nothing is taken out, so no chain is spoiled.
  prove every chain: Chain<Id, Source> { @history.still_explains(chain, old @history) } by {
    stays_true(old @history, @history, chain)
  }
}

fn Room.note_refusal(edit self, id: Id, reason: Str) {
  claim @history.refusals.has((id, reason))

  @history = proof_only(History { ..@history, refusals: @history.refusals + [(id, reason)] })

  // Nothing is taken out, so no chain is spoiled.
  prove every chain: Chain<Id, Source> { @history.still_explains(chain, old @history) } by {
    stays_true(old @history, @history, chain)
  }
}
