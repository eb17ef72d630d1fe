// A flat hash table from keys to tallies, with linear probing. Each slot holds its own tally, so
// adding a history touches one place in memory. It never grows by itself, since rehashing would
// hold two copies at once, and that could break the memory limit.
import sorted
import ./endings { Future }
import ./month { max_days }
import ./state { Key }
import ./tally { Tally }

pub const no_key: Key = 0
const sample_size = 255

// With less room, there would be no worse half to drop.
pub const min_capacity = 2

pub type TallyWords = Int where 1 <= it <= max_days

pub data Slot<words> { key: Key, tally: Tally<words> }

pub spec fn Slot.is_sum(self, before: Slot<words>, key: Key, added: Tally<words>) -> Bool {
  @key == key
    and if before.key == key {
      @tally.score == max(before.tally.score, added.score)
        and @tally.histories() == before.tally.histories() + added.histories()
    } else {
      before.key == no_key and @tally == added
    }
}

pub spec fn histories<words>(slots: [Slot<words>]) -> Int {
  slots.sum(slot => if slot.key == no_key { 0 } else { slot.tally.histories() })
}

// The number of schedules that begin with one of these histories.
pub spec fn schedules<words>(future: Future, slots: [Slot<words>]) -> Int {
  slots.sum(slot => slot.schedules(future))
}

pub spec fn Slot.schedules(self, future: Future) -> Int {
  claim result >= 0, @key != no_key or result == 0

  @tally.histories() * future.endings_of(@key)
}

pub type StateTable<words> {
  pub readonly slots: List<Slot<words>>,
  seed: u64,
  pub readonly size: Size,
  pub readonly capacity: Size,
}
  // The capacity alone decides how much memory it takes, and only `reset` changes that.
  claim @slots.size == slots_for(@capacity)
  claim every method except [reset] { @capacity == old @capacity }

// Tables that fill each other need different seeds. With one seed, keys would arrive in the order
// of their slots and pile up in long runs.
pub fn new<words>(seed: u64) -> StateTable<words> {
  StateTable { slots: [empty_slot<words>()], seed, size: 0, capacity: 0 }
}

// Empties the table, and gives it room for this many keys.
pub fn StateTable.reset(edit self, capacity: Size) {
  claim @capacity == capacity, @size == 0, every slot in @slots { slot.key == no_key }

  if capacity == @capacity {
    for edit slot in @slots { slot.key = no_key }
  } else {
    @slots = []  // The old slots are freed before the new ones are made.
    @slots = List.filled(slots_for(capacity), empty_slot<words>())
  }

  @size = 0
  @capacity = capacity
}

// Merges the tally into the key's. Returns false, and changes nothing, if a new key doesn't fit.
pub inline fn StateTable.add(edit self, key: Key, added: Tally<words>) -> Bool {
  claim result or (@size == @capacity and identical(self, old self))

  claim if result {
    every future: Future {
      schedules(future, @slots)
        == schedules(future, old @slots) + added.histories() * future.endings_of(key)
    }
  }

  // Only a tally with the same key is merged into, and no other slot changes.
  claim if result {
    any at in 0..@slots.size {
      @slots == (old @slots).with_item_at(at, @slots[at])
        and @slots[at].is_sum((old @slots)[at], key, added)
    }
  }

  edit slot = @slots[@find_slot(key)]
  if slot.key == key {
    slot.tally.merge(added)
    return true
  }

  if @size == @capacity { return false }
  slot = Slot { key, tally: added }
  @size += 1
  true
}

// Starts to fetch the memory that adding this key will touch.
pub inline fn StateTable.prefetch(self, key: Key) { @slots.prefetch(@home_slot(key)) }

// Drops about half of the keys, those with the lower ranks. At least one goes and one stays.
pub fn StateTable.drop_worse_half(edit self, rank: fn(Key, Int) -> Int) {
  require @size >= min_capacity
  claim every future: Future { schedules(future, @slots) <= schedules(future, old @slots) }

  // Slots are in the order of a hash, so the first few are a fair sample.
  var sample = List<(Int, u64)>()
  _ = @all((key, kept) => {
    sample.push((rank(key, kept.score), tiebreak(key)))
    sample.size < sample_size
  })

  middle = sample.size / 2
  sorted.select_nth(edit sample, middle, (a, b) => a < b)
  median = sample[middle]
  @retain((key, score) => (rank(key, score), tiebreak(key)) >= median)
}

// Takes out each key in turn, and puts back those that stay. It starts at an empty slot, which no
// probe crosses, so a key only ever moves into slots that have already been visited.
inline fn StateTable.retain(edit self, keep: fn(Key, Int) -> Bool) {
  claim every future: Future { schedules(future, @slots) <= schedules(future, old @slots) }

  var at = @find_slot(no_key)
  for _ in 0..@slots.size {
    at = @slot_after(at)
    key = replace(edit @slots[at].key, no_key)
    if key == no_key { continue }
    if keep(key, @slots[at].tally.score) {
      @slots[@find_slot(key)] = Slot { key, tally: @slots[at].tally }
    } else {
      @size -= 1
    }
  }
}

// The factor is odd, so no two keys tie. It scatters them, so no kind of state always loses.
inline fn tiebreak(key: Key) -> u64 { key *% 0xd6e8_feb8_6659_fd93 }

// Visits the keys until visit returns false. Returns true if it never did.
inline fn StateTable.all<words, E>(self, visit: fn(Key, Tally<words>) -> Bool fails E) -> Bool {
  for slot in @slots {
    if slot.key != no_key and not visit(slot.key, slot.tally) { return false }
  }

  true
}

// Merges all of the tallies. Returns none if there are none.
pub fn StateTable.merged(self) -> Tally<words>? {
  claim every slot in @slots {
    slot.key == no_key or (result is some(all) and all.score >= slot.tally.score)
  }

  claim (result?.histories() else 0) == histories(@slots)

  var all: Tally<words>? = none
  for slot in @slots {
    if slot.key == no_key { continue }
    if edit all is some(so_far) { so_far.merge(slot.tally) } else { all = slot.tally }
  }

  all
}

// Returns the slot that holds the key, or else the empty one where it belongs.
inline fn StateTable.find_slot(self, key: Key) -> Int {
  var at = @home_slot(key)
  while @slots[at].key != key and @slots[at].key != no_key { at = @slot_after(at) }
  at
}

// Scaling the hash, where a mask is usual, lets a table have any size and so use all of its limit.
inline fn StateTable.home_slot(self, key: Key) -> Int {
  Int(hash(key ^ @seed).mul_high(u64(@slots.size)))
}

inline fn StateTable.slot_after(self, at: Int) -> Int {
  if at + 1 == @slots.size { 0 } else { at + 1 }
}

// The factor is 2^64 over the golden ratio.
pub inline fn hash(bits: u64) -> u64 {
  factor = u64(0x9e37_79b9_7f4a_7c15)
  ((bits *% factor) ^ bits.mul_high(factor)) *% factor
}

// A quarter of the slots stay empty, so that a probe soon ends.
fn slots_for(capacity: Size) -> Int { capacity + capacity / 3 + 1 }

// A slot has a key, a score, a history and a count.
fn slot_bytes(words: TallyWords) -> Int { 8 * (2 + 2 * words) }

pub fn bytes_for(capacity: Size, words: TallyWords) -> Int {
  slots_for(capacity) * slot_bytes(words)
}

// Returns the most keys that a table can hold in this many bytes.
pub fn capacity_within(bytes: Size, words: TallyWords) -> Size {
  claim result == 0 or bytes_for(result, words) <= bytes
  claim bytes_for(result + 1, words) > bytes

  slots = bytes / slot_bytes(words)
  if slots == 0 { 0 } else { (3 * slots - 1) / 4 }
}

fn empty_slot<words>() -> Slot<words> { Slot { key: no_key, tally: tally.no_histories<words>() } }
