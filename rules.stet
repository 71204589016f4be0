// The terms that the room's claims are written in. None of this is ever run.

part of waitroom

spec fn item_in<Id: Owned, Source: Owned, Value: Owned>(
  outcome: Outcome<Id, Source, Value>,
) -> Item<Id, Source, Value> {
  match outcome {
    :released(item) | :rejected(item, _) | :duplicate(item) | :conflict(item, _) => item
  }
}

// How many of the items in the room have just this value, these ids and this source.
spec fn Room.copies(self, item: Item<Id, Source, Value>) -> Int {
  @parking.copies(item) + @returns.items().count(outcome => identical(item_in(outcome), item))
}

// Whether the room has the same items as before.
spec fn Room.keeps_items(self, before: Room<Id, Source, Value>) -> Bool {
  every item: Item<Id, Source, Value> { @copies(item) == before.copies(item) }
}

// Whether it has those, and this one besides.
spec fn Room.has_gained(
  self,
  item: Item<Id, Source, Value>,
  before: Room<Id, Source, Value>,
) -> Bool {
  every other: Item<Id, Source, Value> {
    @copies(other) == before.copies(other) + Int(identical(item, other))
  }
}
