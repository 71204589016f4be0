// The referee's own account of which ids are rejected, why, and until when. It follows NOTES.md.

import waitroom { Cause }
import ./referee { Id, Source }

pub data Verdict {
  // The chain that an item which needs the id has to come back with.
  path: List<Id>,
  cause: Cause<Id, Source>,

  // The rejection that this one followed from.
  rests_on: Id?,
}

pub type Verdicts { by_id: Map<Id, Verdict> = Map() }

pub fn Verdicts.new() -> Verdicts { Verdicts {} }

pub fn Verdicts.has(self, id: Id) -> Bool { @by_id.has(id) }

pub fn Verdicts.get(self, id: Id) -> Verdict? { try @by_id.get(id) }

// Whether the user rejected this very id.
pub fn Verdicts.is_refused(self, id: Id) -> Bool {
  @get(id) is some(verdict) and verdict.cause is :refused(refused, _) and refused == id
}

// Rejects an id whose item has this path to the cause, unless it's rejected already.
pub fn Verdicts.add(edit self, id: Id, path: [Id], cause: Cause<Id, Source>, rests_on: Id?) {
  if not @has(id) { @by_id[id] = Verdict { path: [id] + path, cause, rests_on } }
}

// When a rejection ends, so do those that followed from it.
pub fn Verdicts.end(edit self, id: Id) {
  @by_id.swap_remove(id)
  while @by_id.keys().first_where(other => @is_unfounded(other)) is some(other) {
    @by_id.swap_remove(other)
  }
}

// Ends the rejections that a new item puts out of date.
pub fn Verdicts.judge_afresh(edit self, provides: [Id], needs: [Id], sources: [Source]) {
  for id in provides {
    is_still_true = @get(id)?.rests_on is some(other)
      and (needs.has(other) or (provides.has(other) and @is_refused(other)))
    if not is_still_true and not @is_refused(id) { @end(id) }
  }

  for id in needs {
    some(:unobtainable(lost, asked)) = @get(id)?.cause else continue
    if sources.any(source => not asked.has(source)) { @end(lost) }
  }
}

fn Verdicts.is_unfounded(self, id: Id) -> Bool {
  @by_id[id].rests_on is some(other) and not @has(other)
}
