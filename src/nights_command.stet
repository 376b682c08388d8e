// The `nights` command, which lists the nights that no permitted stay includes.
import time { Date }
import ./calendar { Calendar, Nights, Restrictions, is_open_outside, listed, permits }
import ./date_range { DateRange, is_in_range, spans }
import ./day_numbers { date_of, day_text, is_a_date }
import ./files
import ./patterns { Patterns, covers }
import ./report { BadRequest, Report, counted, nights_text }
import ./rules { calendar_of }
import ./stay_lengths { remarks_on_minimum, usual_lengths }
import ./stranded { is_in_a_stay, is_sold }

pub fn list_nights(text: Str, range: DateRange, given_lengths: Nights?) -> Report {
  match files.read_any(text) {
    :dated(calendar) => nights_in_calendar(calendar, range, given_lengths)
    :rules(rules) => nights_in_calendar(calendar_of(rules), range, given_lengths)
    :patterns(patterns) if range == DateRange {} and given_lengths is none =>
      nights_in_patterns(patterns)
    :patterns(_) => fail BadRequest {
      message: "--from, --to and --lengths are only for a calendar of codes",
    }
  }
}

fn nights_in_calendar(calendar: Calendar, range: DateRange, given_lengths: Nights?) -> Report {
  proved require every day: Int { is_a_date(day) or not calendar.days.has(day) }
  proved require is_open_outside(calendar)

  claim succeeds
    == (asks_only_up_to_eve(range, calendar)
      or any first: Int, last: Int { spans(range, calendar, first, last) })

  // A request is never refused while a night that it asks about is stranded.
  claim every night: Int {
    if fails and is_asked_about(range, night) { is_sold(calendar, given_lengths else 7, night) }
  }

  // Only the options limit the answer, so no night is missed for being outside the calendar.
  claim if succeeds {
    any found: List<Int> {
      reports(result, found, Caveat {}) and every night: Int {
        found.has(night)
          == (is_asked_about(range, night) and not is_sold(calendar, given_lengths else 7, night))
      }
    }
  }

  prove every night: Int {
    if is_a_date(night)
        and listed(calendar, night) == Restrictions {}
        and listed(calendar, night + 1) == Restrictions {} {
      permits(calendar, night, 1) and is_sold(calendar, given_lengths else 7, night)
    }
  }

  (first, last) = DateRange { ..range, from: range.from else eve_of(calendar) }.days_in(calendar)
  prove if range.from is none and calendar.first_day() is some(start) {
    spans(range, calendar, start, last) or asks_only_up_to_eve(range, calendar)
  } else {
    spans(range, calendar, first, last)
  }

  lengths = given_lengths else usual_lengths
  nights = stranded.in_calendar(calendar, first, last + 1, lengths)
  Report {
    output: write_nights(nights, Caveat {}),
    remarks: [nights_summary(nights.size, lengths)] + remarks_on_minimum(calendar, lengths),
    has_problem: not nights.is_empty(),
  }
}

// The first date's codes can strand the night before it, by letting nobody leave or stay on.
fn eve_of(calendar: Calendar) -> Date? {
  first = try calendar.first_day()
  date_of(try time.DayNumber.of(first - 1))
}

fn nights_in_patterns(patterns: Patterns) -> Report {
  claim any found: List<Int>, caveat: Caveat {
    reports(result, found, caveat)
      and caveat.before == patterns.first + patterns.lengths - 1
      and caveat.text
        == " (unless a stay that arrives before " + day_text(patterns.first) + " includes it)"
      and every night: Int {
        found.has(night) == (covers(patterns, night, 1) and not is_in_a_stay(patterns, night))
      }
  }

  nights = stranded.in_patterns(patterns)
  caveat = Caveat {
    before: patterns.first + patterns.lengths - 1,
    text: " (unless a stay that arrives before {date_of(patterns.first)} includes it)",
  }

  Report {
    output: write_nights(nights, caveat),
    remarks: [nights_summary(nights.size, patterns.lengths)],
    has_problem: not nights.is_empty(),
  }
}

// A remark on the nights before a certain day. The default says nothing.
data Caveat { before: Int = 0, text: Text = "" }

fn write_nights(nights: [Int], caveat: Caveat) -> Text {
  claim result == night_lines(nights, caveat)

  var text = ""
  for at, night in nights {
    invariant text == night_lines(nights[..at], caveat)

    text.add("{date_of(night)}{if night < caveat.before { caveat.text[..] } else { "" }}\n")
  }

  text
}

fn nights_summary(count: Int, lengths: Nights) -> Text {
  claim sums_up(result, count)

  stay = "permitted stay of up to {nights_text(lengths)}"
  if count == 0 { return "Every night is in some {stay}." }
  "{count.with_noun("night is", "nights are")} in no {stay}."
}

// ---- Spec functions, which are only for the claims ----

spec fn is_asked_about(range: DateRange, night: Int) -> Bool {
  is_a_date(night) and is_in_range(range, night)
}

spec fn asks_only_up_to_eve(range: DateRange, calendar: Calendar) -> Bool {
  range.from is none
    and range.to is some(date)
    and calendar.first_day() is some(first)
    and date.day_number() == first - 1
}

// Whether the text begins with this count of nights.
spec fn sums_up(text: [u8], count: Int) -> Bool {
  text.starts_with(if count == 0 { "Every night" } else { counted(count, "night") })
}

spec fn night_lines(nights: [Int], caveat: Caveat) -> [u8] {
  nights.flat_map(
    night => day_text(night) + (if night < caveat.before { caveat.text.bytes } else { "" }) + "\n"
  )
}

// Whether the report has one line for each of the nights, in order, and counts them.
spec fn reports(report: Report, nights: [Int], caveat: Caveat) -> Bool {
  nights.strictly_sorted((a, b) => a < b)
    and report.output == night_lines(nights, caveat)
    and report.remarks.size > 0
    and sums_up(report.remarks[0], nights.size)
    and report.has_problem == (nights.size > 0)
}
