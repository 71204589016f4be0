// Something that has arrived. The room never looks at the value, and hands the whole item back.
pub data Item<Id: Owned, Source: Owned, Value: Owned> {
  value: Value,
  provides: List<Id>,
  needs: List<Id>,
  source: Source,
}
