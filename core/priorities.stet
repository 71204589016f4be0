// Keeps the backlog's priorities and batches up to date.

part of scheduler

// Notes that a source has sent a new item with these ids. If it has an open request for one, then
// it works, and its silences no longer count against any id.
pub fn Scheduler.note_supplied(edit self, ids: [Id], source: Source) {
  claim identical(self, Scheduler { ..old self, silences: @silences, backlog: @backlog })

  if @silences.has_any(source) and ids.any(id => @requests.source(id) == source) {
    @requeue(@silences.clear_source(source))
  }
}

// Notes that an item has come or gone, and that these counts were dropped for it.
pub fn Scheduler.recount(edit self, stale: Stale<Id>) {
  @requeue(stale.direct)

  // The same items still need the others, so they stay in their batches.
  for ticket in stale.wide_items { @backlog.drop_batch_counts(ticket) }
  for id in stale.indirect {
    if @wanted.get(id) is some(wanted) { @backlog.drop_count(wanted.serial) }
  }
}

// The serial number and id of one that a source can take, and that has to be counted before the
// backlog's order is known. The ids for which `waiters` gives the same items can share a count, so
// it only returns one of them.
pub fn Scheduler.next_to_count(edit self, waiters: fn(Id) -> List<Ticket>?) -> (Int, Id)? {
  claim if result is some((serial, id)) { @is_placed(serial, id) }

  loop {
    (rank, id) = try @backlog.first_uncounted(@sources, source => @can_take(source))
    if @has_to_wait(id) {
      @pass_over(rank, id)
    } else if not @backlog.is_batched(rank.serial) and waiters(id) is some(tickets) {
      @batch(rank.serial, id, tickets)
    } else {
      return (rank.serial, id)
    }
  }
}

// Says how many items are blocked by the id that `next_to_count` gave.
pub fn Scheduler.set_count(edit self, serial: Int, id: Id, count: Int) {
  proved require @is_placed(serial, id)

  @backlog.set_priority(serial, id, Priority.counted(@silences.setback(id), count))
}

fn Scheduler.batch(edit self, serial: Int, id: Id, take waiters: List<Ticket>) {
  proved require @backlog.has(serial, id) and not @backlog.is_batched(serial)

  spent = @wanted[id].turns.spent()
  @backlog.batch(serial, id, Traits { waiters, setback: @silences.setback(id), spent })
}

// Has these ids batched and counted afresh, because their waiters or setbacks have changed.
fn Scheduler.requeue(edit self, ids: [Id]) {
  for id in ids {
    if @wanted.get(id) is some(wanted) { @backlog.requeue(wanted.serial, id) }
  }
}
