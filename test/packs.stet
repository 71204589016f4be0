// Checks that an item with very many ids doesn't take quadratic time when it's sent again, whatever
// it was rejected for.

import waitroom { Item, Room }

type Fault =
  | own_id_refused
  | refused_after_release
  | need_refused
  | need_unobtainable
  | own_id_needed

const width = 400_000

// Each takes under a tenth of this, and comparing each id with each other one goes over.
const time_limit = 5s

// The id that's at fault comes last in its list, where it takes longest to find.
fn is_fast(fault: Fault) -> Bool {
  var room = Room<Int, Int, Int>.new()
  provides = List.filled_by(width, i => i + 1)
  var needs = provides.map(id => -id)
  if fault == :refused_after_release { needs.clear() }
  if fault == :own_id_needed { needs.push(width) }

  pack = Item { value: 0, provides, needs, source: 0 }
  room.submit(pack)
  match fault {
    :own_id_refused => room.reject(width, "forged")
    :refused_after_release => {
      _ = room.next()
      room.reject(width, "forged")
    }
    :need_refused => room.reject(-width, "forged")
    :need_unobtainable => {
      room.decline(-width, 0)
      _ = room.poll(MonotonicTime.distant_past())
    }
    :own_id_needed => {}
  }

  _ = room.next()
  start = Clock.monotonic()
  room.submit(pack)
  elapsed = Clock.monotonic() - start
  some(:rejected(_, _)) = room.next() else panic("the pack is rejected again")
  Console.print("{fault.name}: {elapsed.ms()} ms")
  elapsed <= time_limit
}

fn main() -> u8 {
  if Fault.all.count(fault => not is_fast(fault)) == 0 { 0 } else { 1 }
}
