// Finds stranded nights, which are those that no permitted stay includes.
import ./calendar { Calendar, Nights, permits }
import ./patterns { Patterns, patterns_for, says_yes }

pub spec fn is_in_a_stay(patterns: Patterns, night: Int) -> Bool {
  any arrival: Int, nights: Int {
    says_yes(patterns, arrival, nights) and arrival <= night < arrival + nights
  }
}

// Returns 0 if the row permits no stay.
fn longest_stay(row: [Bool]) -> Int {
  claim 0 <= result <= row.size
  claim result == 0 or row[result - 1]
  claim every at in result..row.size { not row[at] }

  if row.find_last_where(is_permitted => is_permitted) is some(at) { at + 1 } else { 0 }
}

// Looks at the night of each arrival day, in order.
pub fn in_patterns(patterns: Patterns) -> List<Int> {
  claim every night: Int {
    result.has(night)
      == (0 <= night - patterns.first < patterns.rows.size and not is_in_a_stay(patterns, night))
  }

  var stranded = List<Int>(), last_checkout = patterns.first
  spec var latest = patterns.first  // The arrival of a stay that ends on last_checkout.
  for at, row in patterns.rows {
    // No stay that has arrived so far checks out later than last_checkout.
    invariant every arrival: Int, nights: Int {
      if arrival < patterns.first + at and says_yes(patterns, arrival, nights) {
        arrival + nights <= last_checkout
      }
    }

    // If last_checkout is still ahead, some stay does last until then.
    invariant last_checkout <= patterns.first + at
      or (latest < patterns.first + at and says_yes(patterns, latest, last_checkout - latest))

    day = patterns.first + at
    checkout = day + longest_stay(row)
    spec latest = if checkout > last_checkout { day } else { latest }
    last_checkout = max(last_checkout, checkout)
    if last_checkout <= day { stranded.push(day) }
  }

  stranded
}

// Looks at the nights from `first` up to `end`, and at stays of up to `lengths` nights, including
// those that arrive before `first`.
pub fn in_calendar(calendar: Calendar, first: Int, end: Int, lengths: Nights) -> List<Int> {
  require first <= end

  claim every night: Int {
    result.has(night)
      == (first <= night < end and not any arrival: Int, nights: Int {
        nights <= lengths
          and arrival <= night < arrival + nights
          and permits(calendar, arrival, nights)
      })
  }

  patterns = patterns_for(calendar, first - (lengths - 1), end, lengths)
  in_patterns(patterns).filter(night => night >= first)
}
