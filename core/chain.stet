// Why an item was rejected.

// What went wrong at the far end of a chain.
pub type Cause<Id: Owned, Source: Owned> =
  // The user rejected this id, for this reason.
  | refused(Id, Text)
  // An item needs the first of these ids and provides the last, and the item that provides each of
  // the others needs the next.
  | loop(List<Id>)
  // Each of these sources declined this id, or used up its tries without supplying it.
  | unobtainable(Id, List<Source>)

// The needs that lead from a rejected item to the cause. Chains share their tails, so rejecting a
// line of n items takes memory for n links, and not for n squared.
pub type Chain<Id: Owned, Source: Owned> {
  first: Frozen<Link<Id>>?,
  root: Frozen<Cause<Id, Source>>,
}

type Link<Id: Owned> { id: Id, next: Frozen<Link<Id>>? }

// The chain for the item that the cause struck. This and `through` aren't methods, so that the
// package's users can't make up a chain.
pub fn start<Id: Owned, Source: Owned>(take cause: Cause<Id, Source>) -> Chain<Id, Source> {
  claim result.path().is_empty() and identical(result.cause(), old cause)

  Chain { first: none, root: Frozen.of(cause) }
}

// The chain for an item that needs `id`, given the chain for the item that provides it.
pub fn through<Id: Copy + Owned, Source: Owned>(
  id: Id,
  rest: Chain<Id, Source>,
) -> Chain<Id, Source> {
  claim result.extends(id, rest)

  Chain { first: Frozen.of(Link<Id> { id, next: rest.first }), root: rest.root }
}

pub fn Chain.cause(self) -> read Cause<Id, Source> { @root.value }

// The rejected item needs the first of these ids, the item that provides that one needs the second,
// and so on to the one that the cause struck. It's empty if the cause struck the item itself.
pub fn Chain.ids<Id: Copy + Owned, Source: Owned>(self) -> List<Id> {
  claim identical(result[..], @path())

  var ids = List<Id>(), rest = @first
  while rest is some(link) {
    ids.push(link.id)
    rest = link.next
  }

  ids
}

// The same ids, for claims.
pub spec fn Chain.path(self) -> [Id] { path_from(@first) }

// Whether this is the rest, with one more id in front.
pub spec fn Chain.extends(self, id: Id, rest: Chain<Id, Source>) -> Bool {
  identical(@path(), [id] + rest.path()) and identical(@cause(), rest.cause())
}

spec fn path_from<Id: Owned>(first: Frozen<Link<Id>>?) -> [Id] {
  link = first else return []
  [link.id] + path_from(link.next)
}

pub Cause<Id: Owned + Shown, Source: Owned> is Shown {
  fn text(self) -> Text {
    match self {
      :refused(id, reason) => "{id} was refused ({reason})"
      :loop(ids) => "there's a loop through {ids.map(id => "{id}").join(", ")}"
      :unobtainable(id, _) => "no source supplied {id}"
    }
  }
}

pub Chain<Id: Copy + Owned + Shown, Source: Owned> is Shown {
  fn text(self) -> Text {
    steps = @ids().map(id => "needs {id}").join(", which ")
    if steps.is_empty() { "{@cause()}" } else { "it {steps}, and {@cause()}" }
  }
}
