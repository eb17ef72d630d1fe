import ./month { Limits }
import ./samples { even_month, long_month, plain_findings, plenty, small_month }

fn count_of(month: Month, memory_limit: Size) -> Count? {
  of_month(month, moves.of_month(month), memory_limit)
}

test "it finds the plain search's count and largest table" (seed: u64) {
  month = if each(true, false) { small_month(seed) } else { long_month(seed) }
  plain = plain_findings(month)
  counted = count_of(month, plenty) else panic("there's plenty of memory")
  expect counted.schedules == plain.schedules and counted.largest_table == plain.largest_table
}

test "the memory that it reports is enough, and a byte less isn't" (seed: u64) {
  month = long_month(seed)
  counted = count_of(month, plenty) else panic("there's plenty of memory")
  expect count_of(month, counted.table_bytes) == counted
  expect count_of(month, counted.table_bytes - 1) is none
}

test "counts grow by a plane whenever they need one" {
  month = even_month(Limits { min_worked: 20 * 480, max_worked: 20 * 480 }, 200)
  expect count_of(month, plenty)?.schedules
    == Nat.from_u64(84_672_315).mul(Nat.from_u64(200).pow(20))
}
