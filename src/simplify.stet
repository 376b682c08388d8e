// Makes a calendar readable, by dropping each code that its patterns can do without.
import ./calendar { Calendar, Restrictions, listed, permits }
import ./codes { Code, DatedCode, codes_of }
import ./patterns { Patterns, covers, pattern_for, reproduces, says_yes }

// Where several codes would do, the one that's tried last is kept. So one CLOSED is preferred to a
// CTA and a run of MAXes, and one CTD to a MAX and a MIN on other dates.
table turn_to_drop(code: Code) -> Int {
  :min_through(_) => 1
  :max_stay(_)    => 2
  :no_departure   => 3
  :min_stay(_)    => 4
  :no_arrival     => 5
  :closed         => 6
}

fn in_dropping_order(calendar: Calendar, patterns: Patterns) -> List<DatedCode> {
  var all = List<DatedCode>()
  for day, date in calendar.days {
    for code in codes_of(date) { all.push(DatedCode { day, code }) }
  }

  // The patterns say little about the days after their last arrival, or about whether anyone may
  // stay on through the days before their first Y. Codes there go first, as they're mostly guesses.
  first_open =
    patterns.first + (patterns.rows.find_where(row => row.has(true)) else patterns.rows.size)
  all.sort_by(dated => {
    is_guess = dated.day >= patterns.end() or (dated.day < first_open and dated.code is :closed)
    (not is_guess, turn_to_drop(dated.code), dated.day)
  })

  all
}

// Compares just the arrivals whose stays can reach `day`.
fn matches_around(calendar: Calendar, patterns: Patterns, day: Int) -> Bool {
  claim if result {
    every arrival: Int, nights: Int {
      if covers(patterns, arrival, nights) and arrival <= day <= arrival + nights {
        permits(calendar, arrival, nights) == says_yes(patterns, arrival, nights)
      }
    }
  }

  for arrival in reverse max(day - patterns.lengths, patterns.first)..min(day + 1, patterns.end()) {
    if pattern_for(calendar, arrival, patterns.lengths) != patterns.rows[arrival - patterns.first] {
      return false
    }
  }

  true
}

// Whether every day that had no restrictions still has none.
pub spec fn adds_nothing(after: Calendar, before: Calendar) -> Bool {
  every day: Int {
    listed(before, day) != Restrictions {} or listed(after, day) == Restrictions {}
  }
}

fn drop_if_spare(edit calendar: Calendar, patterns: Patterns, dated: DatedCode) {
  proved require reproduces(calendar, patterns)

  claim reproduces(calendar, patterns) and adds_nothing(calendar, old calendar)

  before = calendar.on(dated.day)
  var looser = before
  codes.remove(edit looser, dated.code)
  calendar.days[dated.day] = looser
  if not matches_around(calendar, patterns, dated.day) { calendar.days[dated.day] = before }
}

// Dropping a code never makes another one spare, so a single pass leaves only those that are
// needed.
pub fn simplify(edit calendar: Calendar, patterns: Patterns) {
  proved require reproduces(calendar, patterns)

  claim reproduces(calendar, patterns) and adds_nothing(calendar, old calendar)

  for dated in in_dropping_order(calendar, patterns) {
    invariant reproduces(calendar, patterns) and adds_nothing(calendar, old calendar)

    drop_if_spare(edit calendar, patterns, dated)
  }
}
