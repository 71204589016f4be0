// Checks that an item with very many ids doesn't take quadratic time when it's sent again, whatever
// it was rejected for.

import waitroom { Item }
import ./harness { Cases, IntRoom, check }

type Fault =
  | own_id_refused
  | refused_after_release
  | need_refused
  | need_unobtainable
  | own_id_needed

const width = 400_000

// Each takes under a tenth of this, and comparing each id with each other one goes over.
const time_limit = 5s

// The id that's at fault comes last in its list, where it takes longest to find.
fn time_resending(edit cases: Cases, fault: Fault) {
  var room = IntRoom.new()
  provides = List.filled_by(width, i => i + 1)
  var needs = provides.map(id => -id)
  if fault == :refused_after_release { needs.clear() }
  if fault == :own_id_needed { needs.push(width) }

  pack = Item { value: 0, provides, needs, source: 0 }
  room.submit(pack)
  match fault {
    :own_id_refused => room.reject(width, "forged")
    :refused_after_release => {
      _ = room.next()
      room.reject(width, "forged")
    }
    :need_refused => room.reject(-width, "forged")
    :need_unobtainable => {
      room.decline(-width, 0)
      _ = room.poll(MonotonicTime.distant_past())
    }
    :own_id_needed => {}
  }

  _ = room.next()
  cases.time(fault.name, time_limit, _ => room.submit(pack))
  check(room.next() is some(:rejected(_, _)), "the pack is rejected again")
}

fn main() -> u8 {
  var cases = Cases.new()
  for fault in Fault.all { time_resending(edit cases, fault) }
  cases.exit_code()
}
