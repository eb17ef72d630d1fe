// Why the links carry each of today's histories to the right place tomorrow.
part of links

spec fn divides_all(step: Int, shifts: [Shift]) -> Bool {
  every shift in shifts { step > 0 and shift.length % step == 0 }
}

// A day's shifts

spec fn Day.is_sound(self) -> Bool {
  stage = @stage
  stage.is_sound()
    and stage.day < stage.days.size
    and identical(@moves, stage.days[stage.day])
    and is_permutation(@shifts, @moves.shifts)
    and @members.size == @shifts.size
    and (every at in 0..@shifts.size {
      @members[at].start == @shifts[at].start
        and @members[at].lanes == @shifts[at].length / stage.step
    })
    and are_bundled(@bundles, @shifts, @members, @shifts.size)
    and are_lanes_between(@possible, @moves.possible_minutes(), stage.step)
    and are_lanes_between(@safe, @moves.safe_minutes(), stage.step)
    and @safe.low >= 0
    and (@safe.is_empty() or @safe.is_within(@possible))
    and @tomorrow_ends == (stage.day + 2) * day_minutes
    and has_last_of_each_kind(@last_tomorrow, stage.later().shifts())
}

spec fn are_lanes_between(span: Span, minutes: (Int, Int), step: Int) -> Bool {
  (span.low - 1) * step < minutes.0 <= span.low * step
    and (span.high - 1) * step <= minutes.1 < span.high * step
}

// The bundles share out the first so many shifts.
spec fn are_bundled(bundles: [Bundle], shifts: [Shift], members: [Member], end: Int) -> Bool {
  end <= shifts.size == members.size
    and (bundles.last()?.end_member else 0) == end
    and every index in 0..bundles.size {
      bundle = bundles[index]
      bundle.first_member == (bundles.get(index - 1)?.end_member else 0)
        and bundle.first_member < bundle.end_member <= end
        and (any at in bundle.first_member..bundle.end_member {
          bundle.shortest == members[at].lanes
        })
        and every at in bundle.first_member..bundle.end_member {
          is_alike(bundle.last, shifts[at])
            and shifts[at].start <= bundle.last.start
            and bundle.shortest <= members[at].lanes <= bundle.longest
        }
    }
}

spec fn has_last_of_each_kind(lasts: [Shift], shifts: [Shift]) -> Bool {
  every shift in shifts {
    any last in lasts {
      last.is_night == shift.is_night and last.start >= shift.start
    }
  }
}

// Where a link leads

// The state after a bundle's shifts, but for the minutes worked. It's none if there's no room,
// or for a day off in place of a booking.
spec fn Day.next(self, sheet: Sheet, bundle: Int) -> State? {
  state = try sheet.state()
  if bundle == day_off and @moves.is_booked { return none }
  if bundle == day_off { return @moves.after_day_off(state) }
  last = (try @bundles.get(bundle)).last
  if not moves.has_room_for(state, last) or state.worked + last.length > month_minutes {
    return none
  }

  @moves.after_shift(state, last)
}

spec fn Day.shortest(self, bundle: Int) -> Int { @bundles.get(bundle)?.shortest else 0 }

spec fn Day.longest(self, bundle: Int) -> Int { @bundles.get(bundle)?.longest else 0 }

spec fn Day.moves_within(self, sheet: Sheet, bundle: Int, moved: Span) -> Bool {
  moved.low == sheet.span.low + @shortest(bundle)
    and moved.high == sheet.span.high + @longest(bundle)
}

// Its sheet for tomorrow has the right key, and a lane for all that it brings.
spec fn Day.is_link(self, link: Link, today: [Sheet], tomorrow: [Sheet]) -> Bool {
  from = today.get(link.from) else return false
  to = tomorrow.get(link.to) else return false
  next = @next(from, link.bundle) else return false
  low = max(from.span.low + @shortest(link.bundle), @possible.low)
  high = min(from.span.high + @longest(link.bundle), @possible.high)
  link.ready == next.ready
    and to.state() == @stage.later().sheet_for(next)
    and to.span.low <= @safe.pooled(low)
    and @safe.pooled(high - 1) < to.span.high
}

spec fn Day.are_unsorted_links(self, links: [Link], today: [Sheet], tomorrow: [Sheet]) -> Bool {
  (every link in links { @is_link(link, today, tomorrow) }) and every index in 0..tomorrow.size {
    @can_have(tomorrow[index])
      and tomorrow[index].row_count == 0
      and any link in links { link.to == index }
  }
}

pub spec fn Day.can_have(self, sheet: Sheet) -> Bool {
  0 <= sheet.span.low < sheet.span.high and sheet.span.is_within(@possible)
}

// The rows that links feed

spec fn are_sorted(links: [Link]) -> Bool {
  every later in 0..links.size {
    every at in 0..later {
      links[at].to < links[later].to
        or (links[at].to == links[later].to and links[at].ready <= links[later].ready)
    }
  }
}

spec fn differ_in_rows(before: [Link], links: [Link], unrowed: [Sheet], sheets: [Sheet]) -> Bool {
  links.size == before.size
    and sheets.size == unrowed.size
    and (every at in 0..links.size { links[at] == Link { ..before[at], row: links[at].row } })
    and every at in 0..sheets.size {
      sheets[at].key == unrowed[at].key and sheets[at].span == unrowed[at].span
    }
}

spec fn Day.exact_row_time(self, sheet: State, ready: Int) -> Int {
  can_work = any shift in @last_tomorrow {
    shift.start >= ready and moves.has_room_for(sheet, shift)
  }

  if can_work { ready } else { month_minutes }
}

// A sheet's links go through its rows in order, and those with the same time share one.
pub spec fn follows_on(links: [Link], at: Int) -> Bool {
  link = links.get(at) else return false
  if links.get(at - 1) is some(before) and before.to == link.to {
    link.row == before.row or (link.row == before.row + 1 and link.ready != before.ready)
  } else {
    link.row == 0
  }
}

// The first so many links have their rows.
spec fn Day.have_rows(self, links: [Link], table: SheetTable, end: Int) -> Bool {
  end <= links.size and every at in 0..end {
    link = links[at]
    is_last = at + 1 == end or links[at + 1].to != link.to
    table.sheets.get(link.to) is some(sheet)
      and sheet.state() is some(state)
      and table.has_rows(link.to)
      and follows_on(links, at)
      and link.row < sheet.row_count
      and (not is_last or link.row == sheet.row_count - 1)
      and table.time_of(link.to, link.row) == @exact_row_time(state, link.ready)
  }
}

// The latest link's sheet has the last of the rows, and no later sheet has any.
spec fn is_latest_row(links: [Link], table: SheetTable, end: Int) -> Bool {
  latest = if links.get(end - 1) is some(link) { Int(link.to) } else { -1 }
  (every index in latest + 1..table.sheets.size { table.sheets[index].row_count == 0 })
    and (table.sheets.get(latest) is not some(sheet)
      or sheet.first_row + sheet.row_count == table.ready_times.size)
}

pub spec fn Day.can_read(self, link: Link, today: [Sheet]) -> Bool {
  link.from < today.size and day_off <= link.bundle < @bundles.size
}

// Its row lets its histories take just the shifts that they could tomorrow.
pub spec fn Day.feeds(self, link: Link, today: [Sheet], tomorrow: SheetTable) -> Bool {
  @is_link(link, today, tomorrow.sheets)
    and link.row < tomorrow.sheets[link.to].row_count
    and @next(today[link.from], link.bundle) is some(next)
    and @stage.later().is_row_for(next, tomorrow.time_of(link.to, link.row))
}

pub spec fn Day.are_links(self, links: [Link], today: [Sheet], tomorrow: SheetTable) -> Bool {
  (every link in links { @feeds(link, today, tomorrow) })
    and (every later in 0..links.size {
      every at in 0..later { links[at].to <= links[later].to }
    })
    and (every at in 0..links.size {
      follows_on(links, at)
        and (links.get(at + 1)?.to == links[at].to
          or links[at].row + 1 == tomorrow.sheets.get(links[at].to)?.row_count)
    })
    and every index in 0..tomorrow.sheets.size {
      @can_have(tomorrow.sheets[index])
        and tomorrow.has_rows(index)
        and any link in links { link.to == index }
    }
}

proof fn rows_complete_links(
  day: Day,
  sorted: [Link],
  links: [Link],
  today: [Sheet],
  sheets: [Sheet],
  tomorrow: SheetTable,
) {
  require day.are_unsorted_links(sorted, today, sheets), are_sorted(sorted)
  require differ_in_rows(sorted, links, sheets, tomorrow.sheets),
    day.have_rows(links, tomorrow, links.size)
  claim day.are_links(links, today, tomorrow)

  prove every at in 0..links.size { day.feeds(links[at], today, tomorrow) }
}
