// Tells the user that states are being dropped, and what to try.

// The rest of the search may take minutes, so this is written at once. A failed write is ignored.
pub fn give(memory_limit: Size) {
  size = size_text(4 * memory_limit)
  Log.line(
    "dockplan: states are being dropped, so the result won't be exact and may take many minutes; try --memory {size} or more"
  )
}

// Uses the largest unit that needs no fraction.
fn size_text(bytes: Int) -> Text {
  for (unit, letter) in [(1 << 30, "G"), (1 << 20, "M"), (1 << 10, "K")] {
    if bytes % unit == 0 { return "{bytes / unit}{letter}" }
  }

  "{bytes}"
}

expect [768, 1600, 4 << 10, 2000 << 10, 1 << 20, 1025 << 20, 6 << 30].map(size => size_text(size))
  == ["768", "1600", "4K", "2000K", "1M", "1025M", "6G"]
