// Finds stranded nights, which are those that no permitted stay includes.
import ./calendar { Calendar, Nights, Restrictions, listed, may_include, permits }
import ./patterns { Patterns, pattern_for, says_yes }

pub spec fn is_in_a_stay(patterns: Patterns, night: Int) -> Bool {
  any arrival: Int, nights: Int {
    says_yes(patterns, arrival, nights) and arrival <= night < arrival + nights
  }
}

// Whether some permitted stay of up to `lengths` nights includes this night.
pub spec fn is_sold(calendar: Calendar, lengths: Int, night: Int) -> Bool {
  any arrival: Int, nights: Int {
    nights <= lengths and arrival <= night < arrival + nights and permits(calendar, arrival, nights)
  }
}

// Returns 0 if the row permits no stay.
fn longest_stay(row: [Bool]) -> Int {
  claim 0 <= result <= row.size
  claim result == 0 or row[result - 1]
  claim every at in result..row.size { not row[at] }

  if row.find_last_where(is_permitted => is_permitted) is some(at) { at + 1 } else { 0 }
}

// Looks at the night of each arrival day, in order.
pub fn in_patterns(patterns: Patterns) -> List<Int> {
  claim every night: Int {
    result.has(night)
      == (0 <= night - patterns.first < patterns.rows.size and not is_in_a_stay(patterns, night))
  }

  claim result.strictly_sorted((a, b) => a < b)

  var stranded = List<Int>(), last_checkout = patterns.first
  spec var latest = patterns.first  // The arrival of a stay that ends on last_checkout.
  for at, row in patterns.rows {
    // No stay that has arrived so far checks out later than last_checkout.
    invariant every arrival: Int, nights: Int {
      if arrival < patterns.first + at and says_yes(patterns, arrival, nights) {
        arrival + nights <= last_checkout
      }
    }

    // If last_checkout is still ahead, some stay does last until then.
    invariant last_checkout <= patterns.first + at
      or (latest < patterns.first + at and says_yes(patterns, latest, last_checkout - latest))

    day = patterns.first + at
    checkout = day + longest_stay(row)
    spec latest = if checkout > last_checkout { day } else { latest }
    last_checkout = max(last_checkout, checkout)
    if last_checkout <= day { stranded.push(day) }
  }

  stranded
}

// A barrier is a night whose own codes refuse every stay of up to `lengths` nights. Returns the
// first from `start` on, or `limit` if there's none before that.
fn next_barrier(calendar: Calendar, start: Int, limit: Int, lengths: Nights) -> Int {
  require start <= limit

  claim start <= result <= limit
  claim every night in start..result { may_include(listed(calendar, night), lengths) }
  claim result == limit or not may_include(listed(calendar, result), lengths)

  for night in start..limit {
    restrictions = calendar.on(night)
    if restrictions.is_closed or restrictions.min_through > lengths { return night }
  }

  limit
}

// Whether the stays of up to `lengths` nights that arrive before `day` have all left by `checkout`.
spec fn have_left(calendar: Calendar, lengths: Int, day: Int, checkout: Int) -> Bool {
  every arrival: Int, nights: Int {
    if arrival < day and 1 <= nights <= lengths and permits(calendar, arrival, nights) {
      arrival + nights <= checkout
    }
  }
}

// Returns the longest stay from `arrival`, or perhaps none if it would end by `last_checkout`.
//
// Working out a whole pattern for each arrival would take the square of `lengths`, so that's only
// done after a date that has codes.
fn longer_stay(
  calendar: Calendar,
  arrival: Int,
  lengths: Nights,
  barrier: Int,
  last_checkout: Int,
) -> Nights? {
  proved require arrival <= barrier <= arrival + lengths
  proved require every night in arrival..barrier { may_include(listed(calendar, night), lengths) }
  proved require barrier == arrival + lengths or not may_include(listed(calendar, barrier), lengths)
  proved require have_left(calendar, lengths, arrival, last_checkout)

  claim if result is some(nights) { nights <= lengths and permits(calendar, arrival, nights) }
  claim every nights in 1..=lengths {
    if permits(calendar, arrival, nights) {
      arrival + nights <= last_checkout or (result is some(longest) and nights <= longest)
    }
  }

  start = calendar.on(arrival)
  most = min(barrier - arrival, start.max_stay else lengths)
  if start.no_arrival or most < start.min_stay or arrival + most <= last_checkout { return none }
  if most == lengths and not calendar.on(barrier).no_departure { return lengths }

  // Any shorter stay could have begun a day earlier, so its checkout has been counted.
  if calendar.on(arrival - 1) == Restrictions {} { return none }

  Nights.of(longest_stay(pattern_for(calendar, arrival, most)))
}

// Looks at the nights from `first` up to `end`, and at stays of up to `lengths` nights, including
// those that arrive before `first`.
pub fn in_calendar(calendar: Calendar, first: Int, end: Int, lengths: Nights) -> List<Int> {
  require first <= end

  claim every night: Int {
    result.has(night) == (first <= night < end and not is_sold(calendar, lengths, night))
  }

  claim result.strictly_sorted((a, b) => a < b)

  earliest = first - (lengths - 1)
  var stranded = List<Int>(), last_checkout = first, barrier = earliest
  spec var latest = earliest  // The arrival of a stay that ends on last_checkout.
  for day in earliest..end {
    // No stay that has arrived so far checks out later than last_checkout.
    invariant have_left(calendar, lengths, day, last_checkout) and last_checkout >= first

    // If last_checkout is still ahead, some stay does last until then.
    invariant last_checkout <= max(first, day)
      or (latest < day
        and last_checkout - latest <= lengths
        and permits(calendar, latest, last_checkout - latest))

    barrier = next_barrier(calendar, max(barrier, day), day + lengths, lengths)
    if longer_stay(calendar, day, lengths, barrier, last_checkout) is some(nights) {
      spec latest = if day + nights > last_checkout { day } else { latest }
      last_checkout = max(last_checkout, day + nights)
    }

    if last_checkout <= day { stranded.push(day) }
  }

  stranded
}
