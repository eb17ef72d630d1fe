// All that still matters about a history, and the key that it's packed into.
import ./month { Days, Minutes }

// A worker's position at the start of a day.
pub data State {
  ready: Minutes,  // No shift may start before this minute of the month.
  worked: Minutes,
  nights_left: Days,
  days_in_row_left: Days,
  nights_in_row_left: Days,
  owes_break: Bool,  // A day off now would begin a break of several days.
}

// bit  48 | 47         | 46-42              | 41-37            | 36-32       | 31-16  | 15-0
//      1  | owes_break | nights_in_row_left | days_in_row_left | nights_left | worked | ready
pub type Key = u64

pub inline fn State.key(self) -> Key {
  // Tables use 0 to mark an empty slot.
  claim result != 0

  // Nothing is lost, so different states never share a key.
  claim State.of_key(result) == self

  u64(@ready)
    | (u64(@worked) << 16)
    | (u64(@nights_left) << 32)
    | (u64(@days_in_row_left) << 37)
    | (u64(@nights_in_row_left) << 42)
    | (u64(Int(@owes_break)) << 47)
    | (1 << 48)
}

pub inline fn State.of_key(key: Key) -> State {
  State {
    ready: Int(key & 0xffff),
    worked: Int((key >> 16) & 0xffff),
    nights_left: Int((key >> 32) & 31),
    days_in_row_left: Int((key >> 37) & 31),
    nights_in_row_left: Int((key >> 42) & 31),
    owes_break: (key >> 47) & 1 == 1,
  }
}
