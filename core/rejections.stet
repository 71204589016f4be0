// Remembers which ids were rejected and why, so that an item that comes later gets the same answer.

import ./chain { Cause, Chain, through }

type Rejection<Id: Owned, Source: Owned> {
  // The chain for an item that needs the id.
  chain: Chain<Id, Source>,

  // The rejected id that brought this one down, unless it was rejected in its own right.
  blamed: Id?,
}

// A rejection lasts only as long as the one that it's blamed on, so that no chain goes out of date.
pub type Rejections<Id: Key + Copy + Owned, Source: Key + Copy + Owned> {
  by_id: Map<Id, Rejection<Id, Source>> = Map(),

  // For each id, the ids that are blamed on it.
  casualties: Map<Id, Set<Id>> = Map(),
}
  claim every id, rejection in @by_id {
    if rejection.blamed is none and rejection.chain.cause() is :refused(refused, _) {
      refused == id
    }
  }

pub fn Rejections.new() -> Rejections<Id, Source> { Rejections {} }

pub fn Rejections.has(self, id: Id) -> Bool { @by_id.has(id) }

// Whether the user rejected this very id.
pub spec fn Rejections.is_refused(self, id: Id) -> Bool {
  @by_id.get(id) is some(rejection)
    and rejection.blamed is none
    and rejection.chain.cause() is :refused(_, _)
}

pub spec fn Rejections.keeps_refusals(self, before: Rejections<Id, Source>) -> Bool {
  every id: Id { @is_refused(id) == before.is_refused(id) }
}

// Whether every id that's rejected was so before, for the same reason.
pub spec fn Rejections.is_within(self, before: Rejections<Id, Source>) -> Bool {
  every id: Id {
    if @has(id) {
      before.has(id)
        and identical(@chain(id), before.chain(id))
        and @is_refused(id) == before.is_refused(id)
    }
  }
}

// The chain for an item that needs this id.
pub fn Rejections.chain(self, id: Id) -> Chain<Id, Source>? { (try @by_id.get(id)).chain }

// The cause, if the user rejected this very id.
pub fn Rejections.refusal(self, id: Id) -> Cause<Id, Source>? {
  claim (result is not none) == @is_refused(id)
  claim if result is some(cause) {
    cause is :refused(refused, _)
      and refused == id
      and @chain(id) is some(chain)
      and identical(chain.cause(), cause)
  }

  rejection = try @by_id.get(id)
  cause = rejection.chain.cause()
  if rejection.blamed is none and cause is :refused(_, _) { cause } else { none }
}

// The ids that a new item provides, and that were rejected for a reason that isn't true of it.
pub fn Rejections.outdated_by(self, provides: [Id], needs: [Id]) -> List<Id> {
  rejected = provides.filter(id => @has(id))
  if rejected.is_empty() { return [] }

  var culprits = Set.of(needs)
  culprits.extend(rejected.filter(id => @refusal(id) is not none))
  rejected.filter(id => {
    culprit = @blamed(id) else return @refusal(id) is none
    not culprits.has(culprit)
  })
}

// The unobtainable id that this one's rejection goes back to, if its cause doesn't list all of
// these sources.
pub fn Rejections.untried_cause(self, id: Id, sources: Set<Source>) -> Id? {
  :unobtainable(lost, asked) = (try @by_id.get(id)).chain.cause() else return none
  if Set.of(asked).has_all(sources) { none } else { lost }
}

// Rejects an id whose item has this chain. An id that's already rejected keeps its first reason.
pub fn Rejections.add(edit self, id: Id, chain: Chain<Id, Source>, blamed: Id?) {
  proved require if blamed is none and chain.cause() is :refused(refused, _) { refused == id }
  claim every other: Id { @has(other) == ((old self).has(other) or other == id) }
  claim every other: Id {
    if other != id or (old self).has(id) { identical(@chain(other), (old self).chain(other)) }
  }

  claim (old self).has(id) or (@chain(id) is some(added) and added.extends(id, chain))
  claim every other: Id {
    @is_refused(other)
      == if other == id and not (old self).has(id) {
        blamed is none and chain.cause() is :refused(_, _)
      } else {
        (old self).is_refused(other)
      }
  }

  if @by_id.has(id) { return }
  @by_id[id] = Rejection { chain: through(id, chain), blamed }
  if blamed is some(culprit) { @casualties.get_or_insert(culprit, Set()).add(id) }
}

// Forgets an id's rejection, and all those that followed from it.
pub fn Rejections.lift(edit self, id: Id) {
  claim not @has(id) and @is_within(old self)

  if not @by_id.has(id) { return }
  if @blamed(id) is some(culprit) {
    edit others = @casualties[culprit]
    others.swap_remove(id)
    if others.is_empty() { @casualties.swap_remove(culprit) }
  }

  var pending: List<Id> = [id]
  while pending.pop() is some(lifted) {
    invariant @is_within(old self) and (not @has(id) or pending == [id])

    @by_id.swap_remove(lifted)
    if @casualties.swap_remove(lifted) is some(ids) { pending.append(ids.into_list()) }
  }
}

fn Rejections.blamed(self, id: Id) -> Id? { (try @by_id.get(id)).blamed }
