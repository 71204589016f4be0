// Groups the ids in the backlog that differ only in how long they've been missing.
//
// The files of a snapshot all block the same items, so the oldest always goes before the rest. It
// leads their batch, and is the only one that's counted. A change to what they block then
// costs the same however many they are.

import sorted { SortedMap }
import ./parking { Ticket }

// What the ids in a batch have in common.
pub data Traits<Source: Owned> {
  // The parked items that need them, oldest first.
  waiters: List<Ticket>,
  setback: Int,

  // The sources that have no try left for any of them. One may have run out of others since.
  spent: List<Source>,
}

pub data Member<Id: Owned> { serial: Int, id: Id }

// What an id does when it's put in a batch.
pub type Joining =
  | starts_batch
  | follows
  // It's older than the leader with this serial number, which now follows it.
  | displaces(Int)

type Batch<Id: Copy + Owned, Source: Owned> {
  traits: Traits<Source>,
  leader: Member<Id>,
  followers: SortedMap<Int, Id> = SortedMap.new(),
}

pub type Batches<Id: Copy + Owned, Source: Key + Copy + Owned> {
  by_number: Map<Int, Batch<Id, Source>> = Map(),
  numbers_issued: Int = 0,

  // These give the numbers of batches.
  by_serial: Map<Int, Int> = Map(),
  by_traits: Map<Traits<Source>, Int> = Map(),
  by_waiter: Map<Ticket, Set<Int>> = Map(),
}
  // An id is in just one batch, where it either leads or follows.
  claim every number, batch in @by_number {
    number < @numbers_issued
      and batch.followers.is_valid()
      and not batch.followers.has(batch.leader.serial)
      and @by_serial.get(batch.leader.serial) == number
      and every serial: Int {
        if batch.followers.has(serial) { @by_serial.get(serial) == number }
      }
  }
  claim every serial, number in @by_serial {
    @by_number.get(number) is some(batch)
      and (batch.leader.serial == serial or batch.followers.has(serial))
  }
  claim every traits, number in @by_traits { @by_number.get(number)?.traits == traits }

pub fn Batches.new() -> Batches<Id, Source> { Batches {} }

// The id with this serial number, if it follows another.
pub spec fn Batches.follower(self, serial: Int) -> Id? {
  try (try @batch_of(serial)).followers.get(serial)
}

// The leader of this id's batch.
pub spec fn Batches.leader(self, serial: Int) -> Member<Id>? { (try @batch_of(serial)).leader }

// Whether this source is spent for all of this id's batch.
pub spec fn Batches.is_spent(self, serial: Int, source: Source) -> Bool {
  @batch_of(serial) is some(batch) and batch.traits.spent.has(source)
}

pub fn Batches.is_empty(self) -> Bool { @by_serial.is_empty() }

pub fn Batches.has(self, serial: Int) -> Bool { @by_serial.has(serial) }

// Whether this id is in a batch, and has run out of other sources than the rest may have.
pub fn Batches.is_misplaced(self, serial: Int, spent: [Source]) -> Bool {
  claim if @has(serial) and not result {
    every source in spent { @is_spent(serial, source) }
  }

  @batch_of(serial) is some(batch) and batch.traits.spent != spent
}

pub fn Batches.follower_count(self, leader: Int) -> Int { @batch_of(leader)?.followers.size else 0 }

pub fn Batches.any_follower(self, leader: Int, holds: fn(Id) -> Bool) -> Bool {
  @batch_of(leader) is some(batch) and batch.followers.iter().any((_, id) => holds(id))
}

// The serial numbers of the leaders whose batches this item needs.
pub fn Batches.leaders_for(self, waiter: Ticket) -> List<Int> {
  numbers = @by_waiter.get(waiter) else return []
  numbers.map(number => @by_number[number].leader.serial)
}

// Puts an id in the batch with these traits.
pub fn Batches.add(edit self, serial: Int, id: Id, take traits: Traits<Source>) -> Joining {
  proved require not @has(serial)
  claim if result is :displaces(key) { (old self).leader(key)?.serial == key }
  claim every key: Int {
    @follower(key)
      == if result == :follows and key == serial {
        some(id)
      } else if result == :displaces(key) {
        (old self).leader(key)?.id
      } else {
        (old self).follower(key)
      }
  }

  // Whichever id has become a follower leads no batch, and only this one can be a new leader.
  claim every key: Int {
    if @leader(key) is some(leader) {
      not (result == :follows and leader.serial == serial)
        and result != :displaces(leader.serial)
        and (leader == Member { serial, id } or (old self).leader(leader.serial) == leader)
    }
  }

  claim every key: Int {
    @has(key) == (key == serial or (old self).has(key)) and every source: Source {
      @is_spent(key, source)
        == if key == serial {
          (old traits).spent.has(source)
        } else {
          (old self).is_spent(key, source)
        }
    }
  }

  number = @by_traits.get(traits) else {
    fresh = @numbers_issued
    @numbers_issued += 1
    for waiter in traits.waiters { @by_waiter.get_or_insert(waiter, Set()).add(fresh) }
    @by_serial[serial] = fresh
    @by_traits[traits] = fresh
    @by_number[fresh] = Batch { traits, leader: Member { serial, id } }
    return :starts_batch
  }

  @by_serial[serial] = number
  edit batch = @by_number[number]
  if batch.leader.serial < serial {
    _ = batch.followers.put(serial, id)
    return :follows
  }

  displaced = replace(edit batch.leader, Member { serial, id })
  _ = batch.followers.put(displaced.serial, displaced.id)
  :displaces(displaced.serial)
}

// Takes an id out of its batch, if it's in one. If it led others, this returns their new leader.
pub fn Batches.remove(edit self, serial: Int) -> Member<Id>? {
  number = try @by_serial.swap_remove(serial)
  edit batch = @by_number[number]
  if batch.leader.serial != serial {
    _ = batch.followers.remove(serial)
  } else if batch.followers.pop_first() is some(oldest) {
    batch.leader = Member { serial: oldest.key, id: oldest.value }
    return batch.leader
  } else {
    drop_number(edit @by_waiter, batch.traits.waiters, number)
    @by_traits.swap_remove(batch.traits)
    @by_number.swap_remove(number)
  }

  none
}

fn Batches.batch_of(self, serial: Int) -> read Batch<Id, Source>? {
  @by_number.get(try @by_serial.get(serial))
}

fn drop_number(edit by_waiter: Map<Ticket, Set<Int>>, waiters: [Ticket], number: Int) {
  for waiter in waiters {
    edit numbers = by_waiter[waiter]
    numbers.swap_remove(number)
    if numbers.is_empty() { by_waiter.swap_remove(waiter) }
  }
}
