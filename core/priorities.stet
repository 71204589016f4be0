// Keeps the backlog's priorities and batches up to date.

part of scheduler

// Notes that a source has sent a new item with these ids. If it has an open request for one, then
// it works, and its silences no longer count against any id.
pub fn Scheduler.note_supplied(edit self, ids: [Id], source: Source) {
  claim identical(self, Scheduler { ..old self, silences: @silences, backlog: @backlog })

  if @silences.has_any(source) and ids.any(id => @requests.source(id) == source) {
    @requeue(@silences.clear_source(source))
  }
}

// Notes that an item has come or gone, and that these counts were dropped for it.
pub fn Scheduler.recount(edit self, stale: Stale<Id>) {
  @requeue(stale.direct)

  // The same items still need the others, so they stay in their batches.
  for ticket in stale.wide_items { @backlog.drop_batch_counts(ticket) }
  for id in stale.indirect {
    if @wanted.get(id) is some(wanted) { @backlog.drop_count(wanted.serial) }
  }
}

// Brings the backlog's order up to date. Each uncounted id is passed over if no source can take it,
// and is otherwise counted, or shares the count of a batch.
pub fn Scheduler.rank_backlog<Id: Key + Copy + Owned, Source: Key + Copy + Owned, Value: Owned>(
  edit self,
  edit parking: Parking<Id, Source, Value>,
) {
  claim parking.keeps_items(old parking) and @only_reordered(old self)

  limit = @count_limit()
  while @backlog.first_uncounted(@sources, source => @can_take(source)) is some((rank, id)) {
    if @has_to_wait(id) {
      @pass_over(rank, id)
    } else if not @backlog.is_batched(rank.serial)
        and parking.wide_waiters(id, limit) is some(waiters) {
      // If it now leads its batch, it comes up again, and is counted for them all.
      @batch(rank.serial, id, waiters)
    } else {
      priority = Priority.counted(@silences.setback(id), parking.count_blocked(id, limit))
      @backlog.set_priority(rank.serial, id, priority)
    }
  }
}

fn Scheduler.batch(edit self, serial: Int, id: Id, take waiters: List<Ticket>) {
  proved require @backlog.has(serial, id) and not @backlog.is_batched(serial)

  spent = @wanted[id].turns.spent()
  @backlog.batch(serial, id, Traits { waiters, setback: @silences.setback(id), spent })
}

// Has these ids batched and counted afresh, because their waiters or setbacks have changed.
fn Scheduler.requeue(edit self, ids: [Id]) {
  for id in ids {
    if @wanted.get(id) is some(wanted) { @backlog.requeue(wanted.serial, id) }
  }
}
