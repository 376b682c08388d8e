// Patterns, which say yes or no to each length of stay, and how a calendar is converted to them.
import ./calendar { Calendar, Nights, listed, permits }

// Returns whether the calendar permits 1 night from `arrival`, 2 nights, and so on.
pub fn pattern_for(calendar: Calendar, arrival: Int, lengths: Nights) -> List<Bool> {
  claim result.size == lengths
  claim every nights in 1..=lengths { result[nights - 1] == permits(calendar, arrival, nights) }

  start = calendar.on(arrival)
  longest = start.max_stay else lengths

  // Each length includes the nights of the one before it, so their restrictions accumulate.
  var row = List<Bool>(), is_blocked = start.no_arrival, shortest = start.min_stay
  for offset in 0..lengths {
    invariant row.size == offset
    invariant every at in 0..offset { row[at] == permits(calendar, arrival, at + 1) }
    invariant is_blocked
      == (start.no_arrival
        or any night in arrival..arrival + offset { listed(calendar, night).is_closed })
    invariant shortest >= start.min_stay
    invariant every night in arrival..arrival + offset {
      shortest >= listed(calendar, night).min_through
    }

    invariant shortest == start.min_stay
      or any night in arrival..arrival + offset { shortest == listed(calendar, night).min_through }

    nights = offset + 1
    last_night = calendar.on(arrival + offset)
    is_blocked = is_blocked or last_night.is_closed
    shortest = max(shortest, last_night.min_through)
    may_leave = not calendar.on(arrival + nights).no_departure
    row.push(not is_blocked and shortest <= nights <= longest and may_leave)
  }

  row
}

// Writes a pattern as the chains do, such as NNYYYNY.
pub fn letters(row: [Bool]) -> Text {
  claim result.size == row.size
  claim every at, is_permitted in row {
    result[at] == if is_permitted { 'Y' } else { 'N' }
  }

  var text = ""
  for is_permitted in row {
    text.push(if is_permitted { 'Y' } else { 'N' })
  }

  text
}
