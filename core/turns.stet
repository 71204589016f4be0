// Whose turn it is to be asked for one id.

// A request that's cut short uses no try, so neither of these follows from the other.
type Tally { asked: Size, left: Size }

// Each source starts with the full number of tries, so only those that have been asked or have
// declined are listed.
pub type Turns<Source: Key + Copy + Owned> { full: Size, tallies: Map<Source, Tally> = Map() }
  claim every _, tally in @tallies { tally.left <= @full }

pub fn Turns.new(full: Size) -> Turns<Source> { Turns { full } }

fn Turns.tally(self, source: Source) -> Tally {
  @tallies.get(source) else Tally { asked: 0, left: @full }
}

// How many requests a source has been sent, however they ended.
pub fn Turns.asked(self, source: Source) -> Size { @tally(source).asked }

// How many more of a source's requests may time out or fail.
pub fn Turns.left(self, source: Source) -> Size { @tally(source).left }

pub fn Turns.is_untouched(self) -> Bool { @tallies.is_empty() }

// The sources that have no try left.
pub fn Turns.spent(self) -> List<Source> {
  claim every source in result { @left(source) == 0 }

  var spent = List<Source>()
  for source, tally in @tallies {
    if tally.left == 0 { spent.push(source) }
  }

  spent
}

pub fn Turns.note_request(edit self, source: Source) {
  claim every other: Source {
    @left(other) == (old self).left(other)
      and @asked(other) == (old self).asked(other) + Int(other == source)
  }

  @tallies[source] = Tally { asked: @asked(source) + 1, left: @left(source) }
}

pub fn Turns.use_try(edit self, source: Source) {
  require @left(source) > 0

  @tallies[source] = Tally { asked: @asked(source), left: @left(source) - 1 }
}

pub fn Turns.note_decline(edit self, source: Source) {
  @tallies[source] = Tally { asked: @asked(source), left: 0 }
}

// Of the sources that have a try left and can take a request, the one that has been asked least
// often. Among equals, one that sent an item which needs the id is likeliest to have it, and after
// that the one that has been known longest goes first.
pub fn Turns.next(
  self,
  sources: Set<Source>,
  senders: [Source],
  can_take: pure fn(Source) -> Bool,
) -> Source? {
  // An id is only given up or passed over when every such source has had all of its tries.
  claim (result is none) == every source in sources { @left(source) == 0 or not can_take(source) }

  // No source is asked while another such source has been asked less often.
  claim if result is some(chosen) {
    sources.has(chosen) and @left(chosen) > 0 and can_take(chosen) and every source in sources {
      @left(source) == 0 or not can_take(source) or @asked(chosen) <= @asked(source)
    }
  }

  var best: Source? = none, fewest = Int.max_value()
  for source in senders {
    Tally { asked, left } = @tally(source)
    if left > 0 and asked < fewest and sources.has(source) and can_take(source) {
      (best, fewest) = (source, asked)
    }
  }

  for source in sources {
    invariant if best is some(chosen) {
      sources.has(chosen) and @left(chosen) > 0 and can_take(chosen) and @asked(chosen) == fewest
    } else {
      fewest == Int.max_value()
    }

    invariant every other in sources {
      _rest.has(other) or @left(other) == 0 or not can_take(other) or fewest <= @asked(other)
    }

    // Nothing beats a source that hasn't been asked, and there may be thousands more.
    if fewest == 0 { break }
    Tally { asked, left } = @tally(source)
    if left > 0 and asked < fewest and can_take(source) { (best, fewest) = (source, asked) }
  }

  best
}
