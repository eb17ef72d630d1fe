import sim
import ./sheet_table { Sheet }

const items = 4096

// The bytes that a list takes for each item.
fn item_bytes<T: Copy>(item: T) -> Int {
  var list = List<T>()
  sim.bytes_allocated(() => { list = List.filled(items, item) }).ceil_div(items)
}

test "link_bytes covers a link that adds a sheet and a row, when every list has just doubled" {
  link = Link { from: 0, bundle: 0, to: 0, ready: 0 }
  var found = List.filled_by(items, index => Link { ..link, to: u32(index * 7919 % items) })
  sorting = sim.bytes_allocated(() => sort(edit found)).ceil_div(items)
  grouping = sim.bytes_allocated(() => { _ = found.chunks_by(each => each.to) }).ceil_div(items)

  // A sheet has a start and up to four slots, and a row has a time.
  sheet = Sheet { key: 1, span: Span { low: 0, high: 1 } }
  for_one_table = 2 * item_bytes(sheet) + (2 + 4) * item_bytes(0) + 2 * item_bytes(Minutes(0))
  for_both = 2 * item_bytes(link) + max(sorting, grouping)
  expect 2 * for_one_table + for_both <= 2 * link_bytes
}
