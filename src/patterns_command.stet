// The `patterns` command, which converts a calendar to patterns.
import ./calendar { Calendar, Nights }
import ./date_range { DateRange, spans }
import ./day_numbers { date_of, day_text, is_a_date }
import ./files { patterns_text }
import ./patterns { earliest_no_before, has_a_no }
import ./report { Report }
import ./stay_lengths { remarks_on_maximum, remarks_on_minimum, usual_lengths, warns_of_maximum }

pub fn to_patterns(text: Str, range: DateRange, given_lengths: Nights?) -> Report {
  patterns_from(files.read_calendar(text), range, given_lengths)
}

fn patterns_from(calendar: Calendar, range: DateRange, given_lengths: Nights?) -> Report {
  claim succeeds == any first: Int, last: Int { spans(range, calendar, first, last) }
  claim every first: Int, last: Int {
    if succeeds and spans(range, calendar, first, last) {
      result.output == patterns_text(calendar, first, last + 1, given_lengths else 7)
        and not result.has_problem
    }
  }

  // After any remark on a minimum, a hidden maximum is pointed out. So is an N before the first
  // row, unless --from is given.
  claim every first: Int, last: Int {
    if succeeds and spans(range, calendar, first, last) {
      any maximum: List<Text>, lines: List<Text> {
        result.remarks == remarks_on_minimum(calendar, given_lengths else 7) + maximum + lines
          and warns_of_maximum(maximum, calendar, given_lengths else 7)
          and if range.from is none {
            warns_of_earlier(lines, calendar, first, given_lengths else 7)
          } else {
            lines.size == 0
          }
      }
    }
  }

  (first, last) = range.days_in(calendar)
  lengths = given_lengths else usual_lengths
  Report {
    output: files.write_patterns(calendar, first, last + 1, lengths),
    remarks: remarks_on_minimum(calendar, lengths)
      + remarks_on_maximum(calendar, lengths)
      + remarks_on_start(calendar, range, lengths),
  }
}

// Earlier arrivals get no row, so the user is told if that hides an N, unless they chose the start.
fn remarks_on_start(calendar: Calendar, range: DateRange, lengths: Nights) -> List<Text> {
  claim if range.from is none and calendar.first_day() is some(first) {
    warns_of_earlier(result, calendar, first, lengths)
  } else {
    result.is_empty()
  }

  if range.from is not none { return [] }
  first = calendar.first_day() else return []
  earliest = earliest_no_before(calendar, lengths) else return []
  [
    "The calendar also refuses stays that arrive before {date_of(first)}, "
      + "which only show with --from {date_of(earliest)}.",
  ]
}

// ---- Spec functions, which are only for the claims ----

// Whether there's one line that names the earliest arrival with an N, if that's before `first`, and
// otherwise no line.
spec fn warns_of_earlier(lines: [Text], calendar: Calendar, first: Int, lengths: Int) -> Bool {
  if lines.size == 0 { return is_all_yes_before(calendar, first, lengths) }
  lines.size == 1 and any earliest: Int {
    is_a_date(earliest)
      and earliest < first
      and has_a_no(calendar, earliest, lengths)
      and is_all_yes_before(calendar, earliest, lengths)
      and lines[0]
        == "The calendar also refuses stays that arrive before "
          + day_text(first)
          + ", which only show with --from "
          + day_text(earliest)
          + "."
  }
}

spec fn is_all_yes_before(calendar: Calendar, end: Int, lengths: Int) -> Bool {
  every arrival: Int {
    if is_a_date(arrival) and arrival < end { not has_a_no(calendar, arrival, lengths) }
  }
}
