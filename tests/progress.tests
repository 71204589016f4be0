// Checks that a sync gets past its bad ids, without looking at how the room orders its requests.

import random
import waitroom { Item, Options, Room, Timeout }
import ./helpers { at }

// What a source does with every request for one id.
type Habit = supplies | declines | ignores | resets

test "with rest set, a healthy id arrives, whatever the sources do with the others" (seed: u64) {
  set_time_limit(120s)
  var rng = random.new(seed)
  var options = Options { rest: Timeout(1s * (1 + rng.below(60))), max_open: 1 + rng.below(8) }
  if rng.below(2) == 0 { options.max_open_per_source = 1 + rng.below(4) }
  if rng.below(2) == 0 { options.count_limit = 1 + rng.below(3) }

  (id_count, source_count) = (2 + rng.below(10), 1 + rng.below(3))
  habits = List.filled_by(id_count, _ => List.filled_by(source_count, _ => Habit.all[rng.below(4)]))
  var room = Room<Int, Int, Int>.new(options), now = at(0s)
  for source in 0..source_count { room.add_source(source) }
  for id in 0..id_count {
    for _ in 0..=rng.below(3) {
      room.submit(Item { value: id, provides: [], needs: [id], source: rng.below(source_count) })
    }
  }

  (has_keep_alives, has_reconnections) = (rng.below(2) == 0, rng.below(4) == 0)
  for _ in 0..1_000 {
    for request in room.poll(now) {
      (id, source) = (request.id, request.source)
      match habits[id][source] {
        :supplies => room.submit(Item { value: id, provides: [id], needs: [], source })
        :declines => room.decline(id, source)
        :ignores => {}
        :resets => room.failed(id, source)
      }
    }

    while room.next() is not none {}
    is_idle = List.filled_by(id_count, id => room.status(id)).all(status => status != :requested)
    for source in 0..source_count {
      if has_keep_alives { room.heard_from(source) }

      // A source that always drops its open requests may keep an id waiting, as README.md warns.
      if has_reconnections and is_idle {
        room.remove_source(source)
        room.add_source(source)
      }
    }

    now = room.next_deadline() else (now + 1s)
  }

  for id, by_source in habits {
    status = room.status(id)
    if not by_source.has(:supplies) {
      expect status != :present
    } else if by_source.has(:ignores) or by_source.has(:resets) {
      // It may only ever be asked of the silent source, which README.md gives as a limit.
      expect status != :rejected
    } else {
      expect status == :present
    }
  }
}
