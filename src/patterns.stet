// Patterns, which say yes or no to each length of stay, and how a calendar is converted to them.
import ./calendar { Calendar, Nights, Restrictions, listed, permits }
import ./day_numbers { earliest_day }

// One row for each arrival day from `first` on, with an answer for each of 1 to `lengths` nights.
pub data Patterns { first: Int, lengths: Nights, rows: List<List<Bool>> }
  where every row in rows { row.size == lengths }

// The day after the last arrival.
pub fn Patterns.end(self) -> Int { @first + @rows.size }

// Whether the patterns have a letter for this stay.
pub spec fn covers(patterns: Patterns, arrival: Int, nights: Int) -> Bool {
  0 <= arrival - patterns.first < patterns.rows.size and 1 <= nights <= patterns.lengths
}

pub spec fn says_yes(patterns: Patterns, arrival: Int, nights: Int) -> Bool {
  covers(patterns, arrival, nights) and patterns.rows[arrival - patterns.first][nights - 1]
}

pub spec fn reproduces(calendar: Calendar, patterns: Patterns) -> Bool {
  every arrival: Int, nights: Int {
    if covers(patterns, arrival, nights) {
      permits(calendar, arrival, nights) == says_yes(patterns, arrival, nights)
    }
  }
}

// Returns false for a stay that the patterns don't cover.
pub fn Patterns.is_yes(self, arrival: Int, nights: Nights) -> Bool {
  claim result == says_yes(self, arrival, nights)

  @first <= arrival < @end() and nights <= @lengths and @rows[arrival - @first][nights - 1]
}

// Returns whether the calendar permits 1 night from `arrival`, 2 nights, and so on.
pub fn pattern_for(calendar: Calendar, arrival: Int, lengths: Nights) -> List<Bool> {
  claim result.size == lengths
  claim every nights in 1..=lengths { result[nights - 1] == permits(calendar, arrival, nights) }

  start = calendar.on(arrival)
  longest = start.max_stay else lengths

  // Each length includes the nights of the one before it, so their restrictions accumulate.
  var row = List<Bool>(), is_blocked = start.no_arrival, shortest = start.min_stay
  for offset in 0..lengths {
    invariant row.size == offset
    invariant every at in 0..offset { row[at] == permits(calendar, arrival, at + 1) }
    invariant is_blocked
      == (start.no_arrival
        or any night in arrival..arrival + offset { listed(calendar, night).is_closed })
    invariant shortest >= start.min_stay
    invariant every night in arrival..arrival + offset {
      shortest >= listed(calendar, night).min_through
    }

    invariant shortest == start.min_stay
      or any night in arrival..arrival + offset { shortest == listed(calendar, night).min_through }

    nights = offset + 1
    last_night = calendar.on(arrival + offset)
    is_blocked = is_blocked or last_night.is_closed
    shortest = max(shortest, last_night.min_through)
    may_leave = not calendar.on(arrival + nights).no_departure
    row.push(not is_blocked and shortest <= nights <= longest and may_leave)
  }

  row
}

// Covers the arrivals from `first` up to, and not including, `end`.
pub fn patterns_for(calendar: Calendar, first: Int, end: Int, lengths: Nights) -> Patterns {
  require first <= end

  claim result.first == first and result.rows.size == end - first and result.lengths == lengths
  claim every arrival in first..end {
    every nights in 1..=lengths {
      says_yes(result, arrival, nights) == permits(calendar, arrival, nights)
    }
  }

  rows = List.filled_by(end - first, at => pattern_for(calendar, first + at, lengths))
  Patterns { first, lengths, rows }
}

// Whether the arrival's pattern has an N.
pub spec fn has_a_no(calendar: Calendar, arrival: Int, lengths: Int) -> Bool {
  any nights in 1..=lengths { not permits(calendar, arrival, nights) }
}

// How many days before a date a stay of up to `lengths` nights can arrive and be refused by it.
fn reach_back(restrictions: Restrictions, lengths: Nights) -> Int {
  if restrictions.no_departure { return lengths }

  // The earliest stay that a night refuses is the longest, and has it as its last night.
  longest_refused = if restrictions.is_closed {
    lengths
  } else {
    min(restrictions.min_through - 1, lengths)
  }

  max(longest_refused - 1, 0)
}

// An arrival before all of the calendar's dates has an N just when one of them reaches back to it.
proof fn no_means_in_reach(calendar: Calendar, arrival: Int, lengths: Nights) {
  require every day: Int { day > arrival or not calendar.days.has(day) }

  claim has_a_no(calendar, arrival, lengths) == any day: Int {
    calendar.days.has(day) and day - reach_back(listed(calendar, day), lengths) <= arrival
  }

  // The shortest stay that's refused either checks out on that date, or has it as its last night.
  prove every day: Int {
    if calendar.days.has(day) and day - reach_back(listed(calendar, day), lengths) <= arrival {
      if listed(calendar, day).no_departure {
        not permits(calendar, arrival, day - arrival)
      } else {
        not permits(calendar, arrival, day - arrival + 1)
      }
    }
  }
}

// Returns the earliest arrival before the calendar's first date whose pattern has an N.
//
// It goes by the codes, since a pattern for each arrival would take the square of `lengths`.
pub fn earliest_no_before(calendar: Calendar, lengths: Nights) -> Int? {
  claim if result is some(arrival) {
    calendar.first_day() is some(first)
      and earliest_day <= arrival < first
      and has_a_no(calendar, arrival, lengths)
  }

  claim if calendar.first_day() is some(first) {
    every arrival in earliest_day..(result else first) { not has_a_no(calendar, arrival, lengths) }
  }

  first = try calendar.first_day()
  earliest = calendar.days.map((day, restrictions) => day - reach_back(restrictions, lengths)).min()
    else first
  prove every day in earliest_day..first {
    has_a_no(calendar, day, lengths) == (earliest <= day)
  } by {
    no_means_in_reach(calendar, day, lengths)
  }

  arrival = max(earliest, earliest_day)
  if arrival < first { arrival } else { none }
}

// Writes a pattern as the chains do, such as NNYYYNY.
pub fn letters(row: [Bool]) -> Text {
  claim result.size == row.size
  claim every at, is_permitted in row {
    result[at] == if is_permitted { 'Y' } else { 'N' }
  }

  var text = ""
  for is_permitted in row {
    text.push(if is_permitted { 'Y' } else { 'N' })
  }

  text
}
