// Checks that an item with very many ids doesn't take quadratic time when it's sent again.

import waitroom { Item, Room }

const width = 400_000

// It takes about a tenth of this, and comparing each id with each other one goes over.
const time_limit = 5s

fn main() -> u8 {
  var room = Room<Int, Int, Int>.new()
  provides = List.filled_by(width, i => i + 1)
  pack = Item { value: 0, provides, needs: provides.map(id => -id), source: 0 }
  room.submit(pack)
  room.reject(-width, "forged")
  _ = room.next()

  start = Clock.monotonic()
  room.submit(pack)
  elapsed = Clock.monotonic() - start
  some(:rejected(_, _)) = room.next() else panic("the pack is rejected again")
  Console.print("{elapsed.ms()} ms")
  if elapsed <= time_limit { 0 } else { 1 }
}
