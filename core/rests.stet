// The sources that have gone silent, and when each may be tried again.

pub type SourceStatus =
  // It isn't one of the room's sources.
  | unknown
  | awake
  // It's sent nothing before the first poll at or after this time.
  | resting(MonotonicTime)
  // It's only sent a request while it has none open.
  | on_trial

// A probe waits for the source's older requests to close, so once one has been sent, any request
// that's open is a probe.
type Stage = resting(MonotonicTime) | on_trial | probed

type Rest { length: Duration, stage: Stage }

pub type Rests<Source: Key + Copy + Owned> {
  // A source that isn't listed is awake.
  by_source: Map<Source, Rest> = Map(),

  // The sources that have had a request end silently, until a poll starts their rests. A failure
  // has to wait for that, since only a poll is given the time.
  silent: Set<Source> = Set(),
}

pub fn Rests.new() -> Rests<Source> { Rests {} }

pub fn Rests.is_all_awake(self) -> Bool { @by_source.is_empty() }

pub fn Rests.status(self, source: Source) -> SourceStatus {
  rest = @by_source.get(source) else return :awake
  if rest.stage is :resting(end) { :resting(end) } else { :on_trial }
}

pub fn Rests.first_end(self) -> MonotonicTime? {
  claim if result is some(end) {
    any source: Source { @status(source) == :resting(end) }
  }

  @by_source
    .filter_map((_, rest) => if rest.stage is :resting(end) { some(end) } else { none })
    .min()
}

pub fn Rests.wake(edit self, source: Source) {
  @by_source.swap_remove(source)
  if not @silent.is_empty() { @silent.swap_remove(source) }
}

// Puts each source whose rest has ended on trial.
pub fn Rests.start_trials(edit self, now: MonotonicTime) {
  claim @is_all_awake() == (old self).is_all_awake()
  claim every source: Source {
    before = (old self).status(source)
    @status(source) == if before is :resting(end) and end <= now { :on_trial } else { before }
  }

  for _, edit rest in @by_source {
    if rest.stage is :resting(end) and end <= now { rest.stage = :on_trial }
  }
}

pub fn Rests.note_request(edit self, source: Source) {
  claim every other: Source { @status(other) == (old self).status(other) }

  if edit @by_source.get(source) is some(rest) and rest.stage == :on_trial { rest.stage = :probed }
}

pub fn Rests.note_silence(edit self, source: Source) { @silent.add(source) }

// Starts the rests that the silences since the last call have earned.
pub fn Rests.start_rests(edit self, now: MonotonicTime, first: Duration, longest: Duration) {
  claim every source: Source {
    before = (old self).status(source)
    @status(source) == before or (before is not :resting(_) and @status(source) is :resting(_))
  }

  if @silent.is_empty() { return }
  for source in replace(edit @silent, Set()) { @start_rest(source, now, first, longest) }
}

// A silent source only rests if it was awake, or the request was a probe.
fn Rests.start_rest(
  edit self,
  source: Source,
  now: MonotonicTime,
  first: Duration,
  longest: Duration,
) {
  var length = first
  if @by_source.get(source) is some(last) {
    if last.stage != :probed { return }
    length = last.length * 2
  }

  length = min(length, longest)
  @by_source[source] = Rest { length, stage: :resting(now + length) }
}
