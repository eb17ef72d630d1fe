// What's kept for each key: the best history that reaches it, and how many histories do.
//
// A history is packed whole, so the search needs no trail of earlier days. Each day has a field of
// bits for its choice, with the first day in the highest bits of the first word. The count never
// needs more words than the history, since each history that it counts has different bits.
import big { Nat }
import ./month { Month }

// This leaves an Int room for a carry.
const word_bits = 62
const word_mask = (1 << word_bits) - 1

// Where one day's choice is kept in a history.
pub type Field { word: Size, shift: Size, bits: Size } where shift + bits <= word_bits

pub type Layout { pub readonly fields: List<Field>, pub readonly words: Size }

// A field never spans two words, so a month needs at most one word for each day.
pub fn Layout.new(month: Month) -> Layout {
  var fields = List<Field>(), word = 0, free_bits = word_bits
  for offers in month.offers {
    bits = u64(offers.size).bit_width()
    if bits > free_bits { (word, free_bits) = (word + 1, word_bits) }
    free_bits -= bits
    fields.push(Field { word, shift: free_bits, bits })
  }

  Layout { fields, words: word + 1 }
}

// The count is in base 2^62, with its lowest word first. Its last word may be 2^62 itself.
pub type Tally<words> { pub readonly score: Int, history: [Int; words], count: [Int; words] }
  claim every word in @count { word >= 0 }

pub spec fn Tally.histories(self) -> Int {
  claim result >= 0

  value_from(@count, 0)
}

spec fn value_from(count: [Int], word: Int) -> Int {
  decreases count.size - word
  claim (any each in count { each < 0 }) or result >= 0

  if 0 <= word < count.size {
    count[word] + (1 << word_bits) * value_from(count, word + 1)
  } else {
    0
  }
}

// The words from this one on have the sums, if `carries` has what was carried into each.
proof fn words_add_up(one: [Int], other: [Int], sum: [Int], carries: [Int], word: Int) {
  require one.size == sum.size, other.size == sum.size, carries.size == sum.size + 1
  require 0 <= word <= sum.size, carries[sum.size] == 0
  require every at in word..sum.size {
    sum[at] + (1 << word_bits) * carries[at + 1] == one[at] + other[at] + carries[at]
  }

  decreases sum.size - word
  claim value_from(sum, word) == value_from(one, word) + value_from(other, word) + carries[word]

  if word < sum.size { words_add_up(one, other, sum, carries, word + 1) }
}

pub fn no_histories<words>() -> Tally<words> {
  Tally { score: 0, history: [0; words], count: [0; words] }
}

pub fn empty_history<words>() -> Tally<words> {
  claim result.histories() == 1, result.score == 0

  var tally = Tally<words> { score: 0, history: [0; words], count: [0; words] }
  tally.count[0] = 1
  tally
}

// Makes the same choice at the end of every history.
pub inline fn Tally.extend(edit self, field: Field, choice: Size, score: i32) {
  claim @score == old @score + score, @histories() == old @histories()

  @score += score
  @history[field.word] |= choice << field.shift
}

pub inline fn Tally.merge(edit self, other: Tally<words>) {
  claim @score == max(old @score, other.score)
  claim @histories() == old @histories() + other.histories()

  if other.is_better_than(self) { (@score, @history) = (other.score, other.history) }

  var carry = 0
  spec var carries: List<Int> = [0]
  for word in 0..words - 1 {
    invariant carries.size == word + 1, carries[0] == 0, carries[word] == carry, carry >= 0
    invariant every at in 0..word {
      @count[at] >= 0
        and @count[at] + (1 << word_bits) * carries[at + 1]
          == (old @count)[at] + other.count[at] + carries[at]
    }

    sum = @count[word] + other.count[word] + carry
    @count[word] = sum & word_mask
    carry = sum >> word_bits
    spec carries = carries + [carry]
  }

  @count[words - 1] += other.count[words - 1] + carry
  proof words_add_up(old @count, other.count, @count, carries + [0], 0)
}

// Ties go to the lower history, so the answer doesn't depend on the order of a table's slots.
inline fn Tally.is_better_than(self, other: Tally<words>) -> Bool {
  if @score != other.score { return @score > other.score }
  for word in 0..words {
    if @history[word] != other.history[word] { return @history[word] < other.history[word] }
  }

  false
}

pub fn Tally.choice(self, field: Field) -> Size {
  (@history[field.word] >> field.shift) & ((1 << field.bits) - 1)
}

pub fn Tally.history_count(self) -> Nat {
  claim result.value() == @histories()

  var total = Nat.zero()
  for word in reverse @count { total = total.shl(word_bits).add(Nat.from_u64(u64(word))) }

  total
}
