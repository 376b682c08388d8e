// Works backward from patterns to codes.
import ./calendar { Calendar, Nights, Restrictions, can_be_written, is_within, listed, permits }
import ./codes { DatedCode, has_code }
import ./patterns { Patterns, covers, patterns_for, reproduces, says_yes }
import ./simplify { is_needed, simplify }
import ./strictest { keeps_every_yes, strictest }

pub data Stay { arrival: Int, nights: Nights }

// `differences` are the stays that the calendar permits though their patterns say N.
pub data Recovery { calendar: Calendar, differences: List<Stay> }

// Whether they're in order of arrival and then of length, and so none is there twice.
pub spec fn are_in_order(stays: [Stay]) -> Bool {
  every j in 0..stays.size {
    every i in 0..j {
      stays[i].arrival < stays[j].arrival
        or (stays[i].arrival == stays[j].arrival and stays[i].nights < stays[j].nights)
    }
  }
}

fn differences_between(a: Patterns, b: Patterns) -> List<Stay> {
  require a.first == b.first and a.rows.size == b.rows.size and a.lengths == b.lengths

  claim every stay: Stay {
    result.has(stay)
      == (says_yes(a, stay.arrival, stay.nights) != says_yes(b, stay.arrival, stay.nights))
  }

  claim are_in_order(result)

  var differences = List<Stay>()
  for arrival in a.first..a.end() {
    for nights in 1..a.lengths + 1 {
      if a.is_yes(arrival, nights) != b.is_yes(arrival, nights) {
        differences.push(Stay { arrival, nights })
      }
    }
  }

  differences
}

pub fn recover(patterns: Patterns) -> Recovery {
  // Every stay on which the codes and the patterns disagree is listed, and no other.
  claim every stay: Stay {
    result.differences.has(stay)
      == (covers(patterns, stay.arrival, stay.nights)
        and permits(result.calendar, stay.arrival, stay.nights)
          != says_yes(patterns, stay.arrival, stay.nights))
  }

  claim are_in_order(result.differences)

  // No guest whom the patterns accept is turned away.
  claim keeps_every_yes(result.calendar, patterns)

  // No other codes could refuse a listed stay, without turning such a guest away.
  claim every other: Calendar, stay: Stay {
    if can_be_written(other) and keeps_every_yes(other, patterns) and result.differences.has(stay) {
      permits(other, stay.arrival, stay.nights)
    }
  }

  // If any codes reproduce the patterns, these do.
  claim every other: Calendar {
    if can_be_written(other) and reproduces(other, patterns) {
      reproduces(result.calendar, patterns) and result.differences.is_empty()
    }
  }

  // No code is spare, since each is alone in refusing some N.
  claim every dated: DatedCode {
    if has_code(result.calendar, dated) { is_needed(result.calendar, patterns, dated) }
  }

  // No code is before the first arrival or after the last checkout, where it wouldn't be printed.
  claim is_within(
    result.calendar,
    patterns.first,
    patterns.first + patterns.rows.size + patterns.lengths,
  )

  claim can_be_written(result.calendar) and result.calendar.seasons.is_empty()

  var calendar = strictest(patterns)
  closest = patterns_for(calendar, patterns.first, patterns.end(), patterns.lengths)
  simplify(edit calendar, closest)
  Recovery { calendar, differences: differences_between(patterns, closest) }
}

// A calendar that's been cut to a range. `no_longer_refused` are the stays that arrive in the
// range, and that only the dropped codes refused.
pub data Excerpt { calendar: Calendar, no_longer_refused: List<Stay> }

// Drops the codes that aren't on the days from `first` to `last`.
pub fn cut_to(take calendar: Calendar, patterns: Patterns, first: Int, last: Int) -> Excerpt {
  proved require calendar.seasons.is_empty() and first <= last and covers(patterns, first, 1)

  claim every day: Int {
    listed(result.calendar, day)
      == if first <= day <= last { listed(old calendar, day) } else { Restrictions {} }
  }

  claim are_in_order(result.no_longer_refused) and every stay: Stay {
    result.no_longer_refused.has(stay)
      == (first <= stay.arrival <= last
        and covers(patterns, stay.arrival, stay.nights)
        and permits(result.calendar, stay.arrival, stay.nights)
        and not permits(old calendar, stay.arrival, stay.nights))
  }

  // No code refuses a later arrival, so only the stays that check out after `last` can change.
  end = min(last + 1, patterns.end())
  start = min(max(first, last + 1 - patterns.lengths), end)
  before = patterns_for(calendar, start, end, patterns.lengths)
  calendar.days.retain((day, _) => first <= day <= last)
  after = patterns_for(calendar, start, end, patterns.lengths)
  Excerpt { calendar, no_longer_refused: differences_between(before, after) }
}
