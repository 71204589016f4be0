// Whose turn it is to be asked for one id.

pub type Turns<Source: Key + Copy + Owned> { asks: Map<Source, Int> = Map() }

pub fn Turns.new() -> Turns<Source> { Turns {} }

pub fn Turns.times_asked(self, source: Source) -> Int { @asks.get(source) else 0 }

pub fn Turns.record(edit self, source: Source) { @asks[source] = @times_asked(source) + 1 }

// The source that has been asked least. Among those, one that sent an item which needs the id is
// likeliest to have it, and after that the one that has been known longest goes first.
pub fn Turns.next(self, sources: Set<Source>, senders: [Source]) -> Source? {
  var best: Source? = none
  for source in senders {
    if sources.has(source) and @is_before(source, best) { best = source }
  }

  for source in sources {
    // Nothing beats a source that hasn't been asked, and there may be thousands more.
    if best is some(chosen) and @times_asked(chosen) == 0 { break }
    if @is_before(source, best) { best = source }
  }

  best
}

fn Turns.is_before(self, source: Source, best: Source?) -> Bool {
  other = best else return true
  @times_asked(source) < @times_asked(other)
}
