// Whose turn it is to be asked for one id.

// Each source starts with the full number of turns, so only those that have used one are listed.
pub type Turns<Source: Key + Copy + Owned> { full: Size, remaining: Map<Source, Size> = Map() }
  claim every _, count in @remaining { count <= @full }

pub fn Turns.new(full: Size) -> Turns<Source> { Turns { full } }

pub fn Turns.left(self, source: Source) -> Size { @remaining.get(source) else @full }

pub fn Turns.is_untouched(self) -> Bool { @remaining.is_empty() }

pub fn Turns.use_one(edit self, source: Source) {
  require @left(source) > 0

  @remaining[source] = @left(source) - 1
}

pub fn Turns.use_all(edit self, source: Source) { @remaining[source] = 0 }

// The source with the most turns left, or none if they're all used up. Among equals, one that sent
// an item which needs the id is likeliest to have it, and after that the one that has been known
// longest goes first.
pub fn Turns.next(self, sources: Set<Source>, senders: [Source]) -> Source? {
  // An id is only given up when every source has had all of its turns.
  claim (result is none) == every source in sources { @left(source) == 0 }

  // No source is asked again while another has had fewer turns.
  claim if result is some(chosen) {
    sources.has(chosen)
      and @left(chosen) > 0
      and every source in sources { @left(source) <= @left(chosen) }
  }

  var best: Source? = none, most = 0
  for source in senders {
    if sources.has(source) and @left(source) > most { (best, most) = (source, @left(source)) }
  }

  for source in sources {
    invariant if best is some(chosen) {
      sources.has(chosen) and @left(chosen) == most > 0
    } else {
      most == 0
    }

    invariant every other in sources { _rest.has(other) or @left(other) <= most }

    // Nothing beats a source that hasn't been asked, and there may be thousands more.
    if most == @full { break }
    if @left(source) > most { (best, most) = (source, @left(source)) }
  }

  best
}
