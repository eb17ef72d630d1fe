// A flat hash table from keys to tallies, with linear probing. Each slot holds its own tally, so
// adding a history touches one place in memory. It never grows by itself, since rehashing would
// hold two copies at once, and that could break the memory limit.
import ./state { Key }
import ./tally { Tally }

const no_key: Key = 0

data Slot<words> { key: Key, tally: Tally<words> }

pub type StateTable<words> {
  slots: List<Slot<words>>,
  seed: u64,
  pub readonly size: Size,
  pub readonly capacity: Size,
}

// Tables that fill each other need different seeds. With one seed, keys would arrive in the order
// of their slots and pile up in long runs.
pub fn new<words>(seed: u64) -> StateTable<words> {
  StateTable { slots: [empty_slot<words>()], seed, size: 0, capacity: 0 }
}

// Empties the table, and gives it room for this many keys.
pub fn StateTable.reset(edit self, capacity: Size) {
  if capacity == @capacity {
    for edit slot in @slots { slot.key = no_key }
  } else {
    @slots = []  // The old slots are freed before the new ones are made.
    @slots = List.filled(slots_for(capacity), empty_slot<words>())
  }

  @size = 0
  @capacity = capacity
}

// Merges the tally into the key's. Returns false, and changes nothing, if a new key doesn't fit.
pub inline fn StateTable.add(edit self, key: Key, added: Tally<words>) -> Bool {
  edit slot = @slots[@find_slot(key)]
  if slot.key == key {
    slot.tally.merge(added)
    return true
  }

  if @size == @capacity { return false }
  slot = Slot { key, tally: added }
  @size += 1
  true
}

// Visits the keys until visit returns false. Returns true if it never did.
pub inline fn StateTable.all(self, visit: fn(Key, Tally<words>) -> Bool) -> Bool {
  for slot in @slots {
    if slot.key != no_key and not visit(slot.key, slot.tally) { return false }
  }

  true
}

pub fn StateTable.first(self) -> Tally<words>? {
  (try @slots.first_where(slot => slot.key != no_key)).tally
}

// Returns the slot that holds the key, or else the empty one where it belongs.
inline fn StateTable.find_slot(self, key: Key) -> Int {
  var at = @home_slot(key)
  while @slots[at].key != key and @slots[at].key != no_key { at = @slot_after(at) }
  at
}

// Scaling the hash, where a mask is usual, lets a table have any size and so use all of its limit.
inline fn StateTable.home_slot(self, key: Key) -> Int {
  Int(hash(key ^ @seed).mul_high(u64(@slots.size)))
}

inline fn StateTable.slot_after(self, at: Int) -> Int {
  if at + 1 == @slots.size { 0 } else { at + 1 }
}

// The factor is 2^64 over the golden ratio.
pub inline fn hash(bits: u64) -> u64 {
  factor = u64(0x9e37_79b9_7f4a_7c15)
  ((bits *% factor) ^ bits.mul_high(factor)) *% factor
}

// A quarter of the slots stay empty, so that a probe soon ends.
fn slots_for(capacity: Size) -> Int { capacity + capacity / 3 + 1 }

fn empty_slot<words>() -> Slot<words> { Slot { key: no_key, tally: tally.no_histories<words>() } }
