// Plays steps on a room, and checks each answer against the rules, in the plainest way. It keeps
// its own account of what was submitted and returned, and shares no code with the package.

import waitroom { Cause, Chain, Item, Options, Outcome, Request, Room, SourceStatus }
import ./verdicts { Verdicts }

pub type Id = Int where 0 <= it < 40
pub type Source = ann | bo | cy

pub type Step =
  | submit(List<Id>, List<Id>, Source)
  | next
  | poll(u8)
  | reject(Id)
  | decline(Id, Source)
  | failed(Id, Source)
  // These pick one of the open requests, which the steps above seldom hit.
  | one_fails(u8)
  | one_is_answered(u8, List<Id>)
  | mark_present(Id)
  | forget(Id)
  | add_source(Source)
  | remove_source(Source)
  | heard_from(Source)

// An item's value is the number of its submission.
type Entry = Item<Id, Source, Int>

pub type Referee {
  room: Room<Id, Source, Int>,
  options: Options,
  now: MonotonicTime = MonotonicTime.distant_past(),
  submitted: Int = 0,
  held: List<Entry> = [],
  thrown_out: List<Entry> = [],

  // The ids of each released item, and each id that was marked as present.
  present: List<List<Id>> = [],
  verdicts: Verdicts = Verdicts.new(),
  refusals: Int = 0,

  // In the order that they became known.
  sources: List<Source> = [],
  open: List<Request<Id, Source>> = [],

  // The ids of the requests whose source has been heard from since they were sent, and of probes.
  heard: Set<Id> = Set(),
  probes: Set<Id> = Set(),

  // The requests that have failed silently since the last poll, and whose source is still silent.
  silent_failures: List<Request<Id, Source>> = [],

  // The sources that aren't awake, and how long each last rested.
  naps: Map<Source, (SourceStatus, Duration)> = Map(),

  // What has happened between each missing id and each source, since the id went missing.
  asks: Map<(Id, Source), Int> = Map(),
  tries_used: Map<(Id, Source), Int> = Map(),
  declines: Set<(Id, Source)> = Set(),
  silences: Map<(Id, Source), Int> = Map(),

  // The missing ids, starting with the one that has been missing longest.
  missing: List<Id> = [],

  // A held item's number and a source that sent a copy of it, in the order that the copies came.
  copies: List<(Int, Source)> = [],
}

pub fn Referee.new(options: Options) -> Referee { Referee { room: Room.new(options), options } }

pub fn Referee.play(edit self, step: Step) {
  match step {
    :submit(provides, needs, source) => @submit(Item { value: @submitted, provides, needs, source })
    :next => @release_one()
    :poll(seconds) => @poll(1s * seconds)
    :reject(id) => @reject(id)
    :decline(id, source) => {
      @room.decline(id, source)
      @hear(source)
      @open.retain(request => request.id != id or request.source != source)
      if @is_missing(id) { @declines.add((id, source)) }
    }
    :failed(id, source) => @failed(id, source)
    :one_fails(pick) => if @open.size > 0 {
      Request { id, source, .. } = @open[pick % @open.size]
      @failed(id, source)
    }
    :one_is_answered(pick, needs) => if @open.size > 0 {
      Request { id, source, .. } = @open[pick % @open.size]
      @submit(Item { value: @submitted, provides: [id], needs, source })
    }
    :mark_present(id) => @mark_present(id)
    :forget(id) => @forget(id)
    :add_source(source) => {
      @room.add_source(source)
      @sources.push_unique(source)
    }
    :remove_source(source) => {
      @room.remove_source(source)
      @sources.retain(other => other != source)
      @open.retain(request => request.source != source)
      @wake(source)
    }
    :heard_from(source) => {
      @room.heard_from(source)
      @hear(source)
    }
  }

  @take_rejections()
  @check_state()
}

// With sources that are there but never answer, every item has to come back in the end.
pub fn Referee.finish(edit self) {
  @play(:add_source(:ann))
  for _ in 0..1_000 {
    if @held.is_empty() { break }
    @play(:next)
    @play(:poll(255))
    if @options.rest is not none {
      for source in Source.all { @play(:heard_from(source)) }
    }
  }

  expect @held.is_empty()
}

fn Referee.is_present(self, id: Id) -> Bool { @present.any(ids => ids.has(id)) }

fn Referee.is_parked(self, id: Id) -> Bool { @held.any(item => item.provides.has(id)) }

fn Referee.is_needed(self, id: Id) -> Bool { @held.any(item => item.needs.has(id)) }

fn Referee.is_requested(self, id: Id) -> Bool { @open.any(request => request.id == id) }

fn Referee.is_missing(self, id: Id) -> Bool {
  @is_needed(id) and not @is_parked(id) and not @is_present(id)
}

fn Referee.times_asked(self, id: Id, source: Source) -> Int { @asks.get((id, source)) else 0 }

// Whether a source has declined the id, or has used all of its tries.
fn Referee.is_spent(self, id: Id, source: Source) -> Bool {
  @declines.has((id, source)) or @tries_used.get((id, source)) == @options.tries_per_source
}

// The held items that need one of these ids, directly or not.
fn Referee.blocked_by(self, ids: [Id]) -> Set<Int> {
  var blocked = Set<Int>(), reached = copy ids
  while @held.first_where(item => {
    not blocked.has(item.value) and item.needs.any(need => reached.has(need))
  }) is some(item) {
    blocked.add(item.value)
    reached.extend(item.provides)
  }

  blocked
}

fn Referee.urgency(self, id: Id) -> Int {
  count = @blocked_by([id]).size
  if @options.count_limit is some(limit) { min(count, limit) } else { count }
}

// An id's highest count of silences if it's set back, or else 0.
fn Referee.setback(self, id: Id) -> Int {
  counts = Source.all.map(source => @silences.get((id, source)) else 0)
  counts.filter(count => count >= 2).max() else 0
}

fn Referee.settle(edit self, id: Id) { @open.retain(request => request.id != id) }

fn Referee.source_status(self, source: Source) -> SourceStatus {
  if @sources.has(source) { @naps.get(source)?.0 else :awake } else { :unknown }
}

fn Referee.wake(edit self, source: Source) {
  @naps.swap_remove(source)
  @silent_failures.retain(request => request.source != source)
}

fn Referee.hear(edit self, source: Source) {
  @wake(source)
  for request in @open {
    if request.source == source { @heard.add(request.id) }
  }
}

fn Referee.time_out(edit self, request: Request<Id, Source>) {
  Request { id, source, .. } = request
  if @options.rest is not none and not @heard.has(id) {
    @silences.increment((id, source))
    @rest_after(request)
  } else {
    @tries_used.increment((id, source))
  }
}

fn Referee.rest_after(edit self, silent: Request<Id, Source>) {
  Request { id, source, .. } = silent
  rest = @options.rest else panic("only a room with rests has silent requests")
  if @source_status(source) == :awake { @start_rest(source, rest) }
  if @probes.has(id) { @start_rest(source, @naps[source].1 * 2) }
}

fn Referee.failed(edit self, id: Id, source: Source) {
  @room.failed(id, source)
  position = @open.find_where(request => request.id == id and request.source == source) else return
  request = @open.remove(position)
  if @options.rest is not none and not @heard.has(id) {
    @silences.increment((id, source))
    @silent_failures.push(request)
  } else {
    @tries_used.increment((id, source))
  }
}

fn Referee.start_rest(edit self, source: Source, wanted: Duration) {
  length = if wanted > @options.max_rest { @options.max_rest } else { wanted }
  @naps[source] = (:resting(@now + length), length)
}

fn Referee.submit(edit self, item: Entry) {
  @room.submit(item)
  @hear(item.source)
  @submitted += 1
  @sources.push_unique(item.source)
  taken = item.provides.filter(id => @is_parked(id) or @is_present(id))
  if taken.is_empty() {
    @held.push(item)
    @verdicts.judge_afresh(item.provides, item.needs, @sources)
    if @open.any(request => request.source == item.source and item.provides.has(request.id)) {
      @silences.retain(((_, source), _) => source != item.source)
    }

    for id in item.provides { @settle(id) }
  } else if item.provides.all(id => taken.has(id)) {
    expect @room.next() is some(:duplicate(back)) and back == item
    for original in @held {
      if original.provides.any(id => taken.has(id)) { @copies.push((original.value, item.source)) }
    }
  } else {
    expect @room.next() is some(:conflict(back, ids)) and back == item and ids == taken
  }
}

fn Referee.release_one(edit self) {
  outcome = @room.next()
  position = @held.find_where(item => item.needs.all(id => @is_present(id))) else {
    expect outcome is none
    return
  }

  item = @held.remove(position)
  expect outcome is some(:released(back)) and back == item
  expect not item.provides.any(id => @is_present(id) or @verdicts.has(id))
  @present.push(item.provides)
}

fn Referee.reject(edit self, id: Id) {
  // Each reason is different, so that a chain shows which call it came from.
  @refusals += 1
  reason = "refusal {@refusals}"
  @room.reject(id, reason)
  if @verdicts.is_refused(id) { return }

  @verdicts.end(id)
  @verdicts.add(id, [], :refused(id, reason), none)
  @settle(id)
  if @present.find_where(ids => ids.has(id)) is some(position) {
    for member in @present.remove(position) { @verdicts.add(member, [], :refused(id, reason), id) }
  }
}

fn Referee.mark_present(edit self, id: Id) {
  if @is_parked(id) {
    expect @room.mark_present(id) fails _
    return
  }

  expect @room.mark_present(id) succeeds
  @verdicts.end(id)
  @settle(id)
  if not @is_present(id) { @present.push([id]) }
}

fn Referee.forget(edit self, id: Id) {
  is_group_needed = @present.any(ids => ids.has(id) and ids.any(member => @is_needed(member)))
  if @is_parked(id) or @is_needed(id) or is_group_needed {
    expect @room.forget(id) fails _
    return
  }

  expect @room.forget(id) succeeds and @room.status(id) != :rejected
  @present.retain(ids => not ids.has(id))
  @verdicts.end(id)
}

fn Referee.poll(edit self, elapsed: Duration) {
  @now += elapsed
  requests = @room.poll(@now)
  @pass_time()
  @give_up_on_spent_ids()
  @take_rejections()

  expected = @open_due_requests()
  expect requests.sorted_by(request => request.id) == expected.sorted_by(request => request.id)
  @check_limits()
  for id in @waiting() {
    @check_not_overtaken(id, requests)
    @check_no_slot_was_due(id, requests)
  }
}

// Times requests out, and starts and ends rests.
fn Referee.pass_time(edit self) {
  for request in replace(edit @silent_failures, []) { @rest_after(request) }
  for request in @open.filter(request => request.deadline <= @now) { @time_out(request) }
  for source in Source.all {
    if @source_status(source) is :resting(end) and end <= @now { @naps[source].0 = :on_trial }
  }

  @open.retain(request => request.deadline > @now)
}

// The room has to have given up on just the same ids.
fn Referee.give_up_on_spent_ids(edit self) {
  for id in 0..40 {
    if not @is_missing(id) { continue }
    is_spent = not @sources.is_empty() and @sources.all(source => @is_spent(id, source))
    expect (@room.status(id) == :rejected) == is_spent
    if is_spent { @verdicts.add(id, [], :unobtainable(id, @sources), none) }
  }
}

// Opens the requests that the room should have made, and returns them.
fn Referee.open_due_requests(edit self) -> List<Request<Id, Source>> {
  var opened = List<Request<Id, Source>>()

  // The sort is stable, so the id that has been missing longest wins a tie.
  for id in @waiting().sorted_by(id => (@setback(id), -@urgency(id))) {
    if @open.size == @options.max_open { break }
    source = @whose_turn(id) else continue
    @check_turn(id, source)
    opened.push(@open_request(id, source))
  }

  opened
}

fn Referee.open_request(edit self, id: Id, source: Source) -> Request<Id, Source> {
  request = Request { id, source, deadline: @now + @options.timeout }
  @asks.increment((id, source))
  @open.push(request)
  @heard.swap_remove(id)
  if @source_status(source) == :on_trial { @probes.add(id) } else { @probes.swap_remove(id) }
  request
}

// The source could be asked, and no other that could has been asked less often.
fn Referee.check_turn(self, id: Id, source: Source) {
  times = @times_asked(id, source)
  expect @sources.has(source) and @could_ask(id, source)
  expect @sources.all(other => not @could_ask(id, other) or @times_asked(id, other) >= times)
}

fn Referee.check_limits(self) {
  expect @open.size <= @options.max_open
  if @options.max_open_per_source is some(limit) {
    expect @sources.all(source => @load(source) <= limit)
  }
}

// An id that's set back has taken no source that this waiting one could have had, unless it is too.
fn Referee.check_not_overtaken(self, id: Id, requests: [Request<Id, Source>]) {
  if @setback(id) > 0 { return }
  expect requests.all(request => @setback(request.id) == 0 or @is_spent(id, request.source))
}

// If a source is still free for this waiting id, every slot went to one at least as deserving.
fn Referee.check_no_slot_was_due(self, id: Id, requests: [Request<Id, Source>]) {
  if not @sources.any(source => @could_ask(id, source)) { return }
  expect @open.size == @options.max_open
  for request in requests {
    expect @setback(request.id) <= @setback(id)
    expect @setback(request.id) < @setback(id) or @urgency(request.id) >= @urgency(id)
  }
}

// The missing ids that have no open request, starting with the one that has been missing longest.
fn Referee.waiting(self) -> List<Id> {
  @missing.filter(id => @is_missing(id) and not @is_requested(id))
}

fn Referee.load(self, source: Source) -> Int { @open.count(request => request.source == source) }

// Whether a source has a try left, and can take a request now.
fn Referee.could_ask(self, id: Id, source: Source) -> Bool {
  status = @source_status(source)
  not @is_spent(id, source)
    and @load(source) != @options.max_open_per_source
    and (status == :awake or (status == :on_trial and @load(source) == 0))
}

// Of the sources that could be asked, the first that has been asked least often. Those that sent
// what needs the id come before the rest.
fn Referee.whose_turn(self, id: Id) -> Source? {
  var line = List<Source>()
  for item in @held.filter(item => item.needs.has(id)) {
    line.push(item.source)
    for (original, source) in @copies {
      if original == item.value { line.push(source) }
    }
  }

  line = line.filter(source => @sources.has(source)) + @sources
  line.retain(source => @could_ask(id, source))
  try line.sorted_by(source => @times_asked(id, source)).first()
}

// Takes what the room has rejected, and leaves its releases for a later step.
fn Referee.take_rejections(edit self) {
  var chains = List<(Entry, Chain<Id, Source>)>()
  loop {
    var preview = copy @room
    some(:rejected(item, chain)) = preview.next() else break
    _ = @room.next()
    position = @held.find(item) else panic("a rejected item was held, and comes back only once")
    culprit = @culprit(item, chain)
    for id in item.provides { @verdicts.add(id, chain.ids(), chain.cause(), culprit) }
    @thrown_out.push(@held.remove(position))
    chains.push((item, chain))
  }

  for (item, chain) in chains { @check_chain(item, chain) }
}

// Checks that a held item's chain gives a reason that holds right now, and returns the id that the
// rejection rests on. If there are several such reasons, the room may pick any.
fn Referee.culprit(self, item: Entry, chain: Chain<Id, Source>) -> Id {
  if chain.ids().first() is some(need) {
    expect item.needs.has(need)
      and @verdicts.get(need) is some(verdict)
      and verdict.path == chain.ids()
      and verdict.cause == chain.cause()
    return need
  }

  match chain.cause() {
    :refused(id, _) => {
      expect item.provides.has(id) and @verdicts.get(id)?.cause == chain.cause()
      id
    }
    :loop(around) => {
      expect item.needs.has(around[0]) and item.provides.has(around[around.size - 1])
      for i in 1..around.size {
        expect @held.any(other => other.provides.has(around[i - 1]) and other.needs.has(around[i]))
      }

      around[0]
    }
    :unobtainable(_, _) => panic("an item that has arrived isn't unobtainable")
  }
}

fn Referee.is_link(self, provided: Id, needed: Id) -> Bool {
  @thrown_out.any(item => item.provides.has(provided) and item.needs.has(needed))
}

fn Referee.check_chain(self, item: Entry, chain: Chain<Id, Source>) {
  ids = chain.ids()
  expect (item.provides + ids).all(id => @room.status(id) == :rejected)
  if ids.first() is some(first) { expect item.needs.has(first) }
  for i in 1..ids.size { expect @is_link(ids[i - 1], ids[i]) }

  match chain.cause() {
    :refused(id, _) => expect @verdicts.is_refused(id) and (ids.size > 0 or item.provides.has(id))
    :unobtainable(id, asked) => {
      expect @verdicts.get(id)?.cause == chain.cause() and ids.last() == id

      // However old the verdict is, no item is dropped while there's a source that could be asked.
      expect @sources.all(source => asked.has(source))
    }
    :loop(around) => for i, id in around {
      expect @room.status(id) == :rejected and @is_link(id, around[(i + 1) % around.size])
    }
  }
}

fn Referee.check_state(edit self) {
  expect @room.size() == @held.size
  for source in Source.all { expect @room.source_status(source) == @source_status(source) }
  for item in @held {
    expect not @blocked_by(item.provides).has(item.value)
    expect (item.provides + item.needs).all(id => @room.status(id) != :rejected)
  }

  for id in 0..40 {
    status = @room.status(id)
    expect (status == :parked) == @is_parked(id) and (status == :present) == @is_present(id)
    expect (status == :requested) == @is_requested(id)
    expect (status == :missing) == (@is_missing(id) and not @is_requested(id))
    expect (status == :rejected) == @verdicts.has(id)
  }

  @missing = @missing.filter(id => @is_missing(id))
  for id in @held.flat_map(item => item.needs) {
    if @is_missing(id) { @missing.push_unique(id) }
  }

  var deadlines = @open.map(request => request.deadline)
  for source in @sources {
    if @source_status(source) is :resting(end) and @waiting().size > 0 { deadlines.push(end) }
  }

  expect @room.next_deadline() == deadlines.min()

  // An id that nothing needs starts afresh, except that its open request still counts.
  @asks = @asks.filter(((id, _), _) => @is_missing(id))
  @tries_used = @tries_used.filter(((id, _), _) => @is_missing(id))
  @declines = @declines.filter(((id, _)) => @is_missing(id))
  @silences = @silences.filter(((id, _), _) => @is_missing(id))
  for request in @open { _ = @asks.get_or_insert((request.id, request.source), 1) }
}
