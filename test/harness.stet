// What the timed scripts share. It has no main, so it isn't run itself.

import waitroom { Item, Room }

pub type IntRoom = Room<Int, Int, Int>

pub fn send(edit room: IntRoom, id: Int, take needs: List<Int>, source: Int) {
  room.submit(Item { value: id, provides: [id], needs, source })
}

pub fn check(holds: Bool, rule: Str) {
  if not holds { panic("expected that {rule}") }
}

// The script's argument, if it was given one.
pub fn size_argument() -> Int? {
  [size] = Env.args() else return none
  size.to_int() else panic("not a number")
}

pub type TooSlow {}
pub type Deadline { end: MonotonicTime }

// A case may call this as it goes, so that it needn't finish to be found too slow.
pub fn Deadline.enforce(self) fails TooSlow {
  if Clock.monotonic() > @end { fail TooSlow {} }
}

// Times a script's cases. One that's too slow fails the script, but the rest still run.
pub type Cases { slow_count: Int = 0 }

pub fn Cases.new() -> Cases { Cases {} }

// Runs a case, and prints how long it took.
pub fn Cases.time(edit self, name: Str, limit: Duration, run: fn(Deadline) fails TooSlow) {
  start = Clock.monotonic()
  deadline = Deadline { end: start + limit }
  {
    run(deadline)
    deadline.enforce()
    Console.print("{name}: {(Clock.monotonic() - start).ms()} ms")
  } catch _ {
    Console.print("{name}: too slow")
    @slow_count += 1
  }
}

pub fn Cases.exit_code(self) -> u8 {
  if @slow_count == 0 { 0 } else { 1 }
}
