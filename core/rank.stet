// An id's place in the backlog. The uncounted ids come first, so that they're found and counted.
// Then come those that are set back least, and of those, the ones that block the most items.
//
// Both records are compared field by field, and the smaller one goes first.

// Only this file knows how the order is encoded. A third field would make ranks slower to compare.
pub type Priority { tier: Int, minus_blocked: Int }

Priority is Ordered

// A counted id's tier is its setback, which is never negative.
const uncounted_tier = -1

// The smaller serial number wins a tie, since that id has been missing for longer.
pub data Rank { priority: Priority, serial: Int }

Rank is Ordered

// The priority of an id that's set back this far, and blocks this many items.
pub fn Priority.counted(setback: Int, blocked: Int) -> Priority {
  Priority { tier: setback, minus_blocked: -blocked }
}

pub fn Rank.uncounted(serial: Int) -> Rank {
  Rank { priority: Priority { tier: uncounted_tier, minus_blocked: 0 }, serial }
}

pub fn Rank.is_uncounted(self) -> Bool { @priority.tier == uncounted_tier }
