// Makes a calendar readable, by dropping each code that its patterns can do without.
import ./calendar { Calendar, Nights, Restrictions, listed, permits }
import ./codes { Code, DatedCode, carries, codes_of, has_code, has_its_codes }
import ./patterns { Patterns, covers, pattern_for, reproduces, says_yes }
import ./refusals { forbids }

// Where several codes would do, the one that's tried last is kept. So one CLOSED is preferred to a
// CTA and a run of MAXes, and one CTD to a MAX and a MIN on other dates.
table turn_to_drop(code: Code) -> Int {
  :min_through(_) => 1
  :max_stay(_)    => 2
  :no_departure   => 3
  :min_stay(_)    => 4
  :no_arrival     => 5
  :closed         => 6
}

// Whether this code refuses some N that no other code does.
pub spec fn is_needed(calendar: Calendar, patterns: Patterns, dated: DatedCode) -> Bool {
  any arrival: Int, nights: Int {
    covers(patterns, arrival, nights)
      and not says_yes(patterns, arrival, nights)
      and forbids(dated.code, dated.day, arrival, nights)
      and is_alone(calendar, dated, arrival, nights)
  }
}

spec fn is_alone(calendar: Calendar, dated: DatedCode, arrival: Int, nights: Int) -> Bool {
  every other: DatedCode {
    other == dated
      or not (has_code(calendar, other) and forbids(other.code, other.day, arrival, nights))
  }
}

fn in_dropping_order(calendar: Calendar, patterns: Patterns) -> List<DatedCode> {
  proved require calendar.seasons.is_empty()

  claim every dated: DatedCode {
    if has_code(calendar, dated) { result.has(dated) }
  }

  var all = List<DatedCode>()
  for day, restrictions in calendar.days {
    invariant every dated: DatedCode {
      if has_code(calendar, dated) and not _rest.has(dated.day) { all.has(dated) }
    }

    all.append(codes_of(restrictions).map(code => DatedCode { day, code }))
  }

  // The patterns say little about the days after their last arrival, or about whether anyone may
  // stay on through the days before their first Y. Codes there go first, as they're mostly guesses.
  first_open =
    patterns.first + (patterns.rows.find_where(row => row.has(true)) else patterns.rows.size)
  all.sort_by(dated => {
    is_guess = dated.day >= patterns.end() or (dated.day < first_open and dated.code is :closed)
    (not is_guess, turn_to_drop(dated.code), dated.day)
  })

  all
}

// Compares just the arrivals whose stays can reach `day`.
fn matches_around(calendar: Calendar, patterns: Patterns, day: Int) -> Bool {
  claim if result {
    every arrival: Int, nights: Int {
      if covers(patterns, arrival, nights) and arrival <= day <= arrival + nights {
        permits(calendar, arrival, nights) == says_yes(patterns, arrival, nights)
      }
    }
  }

  claim result or any arrival: Int, nights: Int {
    covers(patterns, arrival, nights)
      and permits(calendar, arrival, nights) != says_yes(patterns, arrival, nights)
  }

  for arrival in reverse max(day - patterns.lengths, patterns.first)..min(day + 1, patterns.end()) {
    if pattern_for(calendar, arrival, patterns.lengths) != patterns.rows[arrival - patterns.first] {
      return false
    }
  }

  true
}

// Whether every day that had no restrictions still has none.
pub spec fn adds_nothing(after: Calendar, before: Calendar) -> Bool {
  every day: Int {
    listed(before, day) != Restrictions {} or listed(after, day) == Restrictions {}
  }
}

fn drop_if_spare(edit calendar: Calendar, patterns: Patterns, dated: DatedCode) {
  proved require reproduces(calendar, patterns) and calendar.seasons.is_empty()

  claim reproduces(calendar, patterns) and adds_nothing(calendar, old calendar)

  claim every other: DatedCode {
    if has_code(calendar, other) { has_code(old calendar, other) }
  }

  claim if has_code(calendar, dated) { is_needed(calendar, patterns, dated) }

  before = calendar.on(dated.day)
  var looser = before
  codes.remove(edit looser, dated.code)
  calendar.days[dated.day] = looser
  spec dropped = calendar
  if not matches_around(calendar, patterns, dated.day) {
    calendar.days[dated.day] = before
    prove reproduces(calendar, patterns)
    prove if has_code(calendar, dated) { is_needed(calendar, patterns, dated) } by {
      is_missed(calendar, dropped, patterns, dated)
    }
  }
}

// Whether `looser` has all of the calendar's codes but one.
spec fn lacks_only(looser: Calendar, calendar: Calendar, dated: DatedCode) -> Bool {
  every other: DatedCode {
    has_code(looser, other) == (has_code(calendar, other) and other != dated)
  }
}

// If dropping a code changes a letter, then no other code refused that stay.
proof fn is_missed(calendar: Calendar, looser: Calendar, patterns: Patterns, dated: DatedCode) {
  require reproduces(calendar, patterns), not reproduces(looser, patterns)
  require every day: Int {
    day == dated.day or listed(looser, day) == listed(calendar, day)
  }

  require lacks_only(looser, calendar, dated)

  claim is_needed(calendar, patterns, dated)

  (loose, strict) = (listed(looser, dated.day), listed(calendar, dated.day))
  prove every code: Code {
    if carries(loose, code) { carries(strict, code) }
  } by {
    prove has_code(looser, DatedCode { day: dated.day, code }) == carries(loose, code)
  }

  has_its_codes(loose)

  prove every code: Code {
    if carries(strict, code) { code == dated.code or carries(loose, code) }
  } by {
    prove has_code(looser, DatedCode { day: dated.day, code }) == carries(loose, code)
  }

  has_its_codes(strict)
  prove every arrival: Int, nights: Nights {
    if permits(looser, arrival, nights) and not permits(calendar, arrival, nights) {
      forbids(dated.code, dated.day, arrival, nights) and is_alone(calendar, dated, arrival, nights)
    }
  }
}

// Dropping a code never makes another one spare, so a single pass leaves only those that are
// needed.
pub fn simplify(edit calendar: Calendar, patterns: Patterns) {
  proved require reproduces(calendar, patterns) and calendar.seasons.is_empty()

  claim reproduces(calendar, patterns) and adds_nothing(calendar, old calendar)

  claim every dated: DatedCode {
    if has_code(calendar, dated) { is_needed(calendar, patterns, dated) }
  }

  order = in_dropping_order(calendar, patterns)
  for at, dated in order {
    invariant every kept: DatedCode {
      if has_code(calendar, kept) { order[at..].has(kept) or is_needed(calendar, patterns, kept) }
    }

    drop_if_spare(edit calendar, patterns, dated)
  }
}
