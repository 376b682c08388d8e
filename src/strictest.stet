// Finds the strictest calendar that permits every stay marked Y.
//
// A code only ever refuses stays, so patterns can be reproduced just when each N is refused by some
// code that refuses no Y. Taking all such codes therefore succeeds whenever anything could.
import ./calendar {
  Calendar, Nights, Restrictions, can_be_written, is_within, listed, may_arrive, may_include,
  permits,
}
import ./day_numbers { latest_day }
import ./patterns { Patterns, covers, says_yes }

pub spec fn keeps_every_yes(calendar: Calendar, patterns: Patterns) -> Bool {
  every arrival: Int, nights: Int {
    if says_yes(patterns, arrival, nights) { permits(calendar, arrival, nights) }
  }
}

// Whether these restrictions, if they were on `day`, would refuse no Y.
spec fn spares_every_yes(restrictions: Restrictions, day: Int, patterns: Patterns) -> Bool {
  every arrival: Int, nights: Int {
    if says_yes(patterns, arrival, nights) {
      (day != arrival or may_arrive(restrictions, nights))
        and (not (arrival <= day < arrival + nights) or may_include(restrictions, nights))
        and (day != arrival + nights or not restrictions.no_departure)
    }
  }
}

spec fn is_as_strict(restrictions: Restrictions, other: Restrictions, lengths: Int) -> Bool {
  (restrictions.no_departure or not other.no_departure) and every nights in 1..=lengths {
    (may_arrive(other, nights) or not may_arrive(restrictions, nights))
      and (may_include(other, nights) or not may_include(restrictions, nights))
  }
}

// Returns the shortest and the longest Y that arrive on this day.
fn lengths_from(patterns: Patterns, day: Int) -> (Nights, Nights)? {
  claim every nights: Int {
    if says_yes(patterns, day, nights) { result is some((least, most)) and least <= nights <= most }
  }

  claim if result is some((least, most)) {
    says_yes(patterns, day, least) and says_yes(patterns, day, most)
  }

  if day < patterns.first or day >= patterns.end() { return none }
  row = patterns.rows[day - patterns.first]
  shortest_at = try row.find_where(is_yes => is_yes)
  longest_at = try row.find_last_where(is_yes => is_yes)
  (shortest_at + 1, longest_at + 1)
}

// Returns the length of the shortest Y that includes this night.
fn shortest_through(patterns: Patterns, night: Int) -> Nights? {
  claim every arrival: Int, nights: Int {
    if says_yes(patterns, arrival, nights) and arrival <= night < arrival + nights {
      result is some(least) and least <= nights
    }
  }

  claim if result is some(least) {
    any arrival in night - least + 1..night + 1 { says_yes(patterns, arrival, least) }
  }

  for nights in 1..patterns.lengths + 1 {
    for arrival in max(night - nights + 1, patterns.first)..min(night + 1, patterns.end()) {
      if patterns.is_yes(arrival, nights) { return nights }
    }
  }

  none
}

fn has_departure(patterns: Patterns, day: Int) -> Bool {
  claim result == any arrival: Int { says_yes(patterns, arrival, day - arrival) }

  for arrival in day - patterns.lengths..day {
    if patterns.is_yes(arrival, day - arrival) { return true }
  }

  false
}

fn strictest_on(patterns: Patterns, day: Int) -> Restrictions {
  claim spares_every_yes(result, day, patterns)
  claim every other: Restrictions {
    if spares_every_yes(other, day, patterns) { is_as_strict(result, other, patterns.lengths) }
  }

  var restrictions = Restrictions { no_departure: not has_departure(patterns, day) }
  if lengths_from(patterns, day) is some((least, most)) {
    restrictions.min_stay = least

    // A pattern that ends in Y doesn't show where longer stays stop.
    if most < patterns.lengths { restrictions.max_stay = most }
  } else {
    restrictions.no_arrival = true
  }

  if shortest_through(patterns, day) is some(least) {
    restrictions.min_through = least
  } else {
    restrictions.is_closed = true
  }

  restrictions
}

// Lists each day from the first arrival to the last checkout, or to 9999-12-31 if that comes first.
pub fn strictest(patterns: Patterns) -> Calendar {
  claim is_within(result, patterns.first, patterns.first + patterns.rows.size + patterns.lengths)
  claim keeps_every_yes(result, patterns) and can_be_written(result) and result.seasons.is_empty()
  claim every other: Calendar, arrival: Int, nights: Int {
    if can_be_written(other)
        and keeps_every_yes(other, patterns)
        and covers(patterns, arrival, nights)
        and permits(result, arrival, nights) {
      permits(other, arrival, nights)
    }
  }

  var calendar = Calendar {}
  for day in patterns.first..min(patterns.end() + patterns.lengths, latest_day + 1) {
    invariant every done in patterns.first..day {
      spares_every_yes(listed(calendar, done), done, patterns) and every other: Restrictions {
        if spares_every_yes(other, done, patterns) {
          is_as_strict(listed(calendar, done), other, patterns.lengths)
        }
      }
    }

    calendar.days[day] = strictest_on(patterns, day)
  }

  calendar
}
