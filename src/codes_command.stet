// The `codes` command, which recovers codes from patterns and lists the stays that differ.
import ./calendar { Calendar, Nights, Restrictions, can_be_written, is_within, listed, permits }
import ./cells { has_only_codes, needs_no_quotes, stands_for }
import ./condense { are_rules_for, condense }
import ./date_range { DateRange, is_in_range, refuse_if_backward }
import ./day_numbers { date_of, day_text, latest_day }
import ./files { calendar_text, rules_text }
import ./patterns { Patterns, covers, says_yes }
import ./recovery { Excerpt, Stay, are_in_order, cut_to, recover }
import ./report { BadRequest, Report, counted, nights_text }
import ./rows { Row, are_by_date, has_dated_arrivals, rows_for }
import ./rules { RuleRow }

pub fn to_codes(text: Str, range: DateRange = DateRange {}, as_rules: Bool = false) -> Report {
  codes_from(files.read_patterns(text), range, as_rules)
}

fn codes_from(patterns: Patterns, range: DateRange, as_rules: Bool) -> Report {
  proved require has_dated_arrivals(patterns)

  spec whole = recover(patterns).calendar
  claim succeeds == holds_an_arrival(range, patterns)

  claim if succeeds and as_rules { shows_rules(result.output, whole, patterns, range) }

  claim if succeeds and not as_rules { shows(result.output, whole, patterns, range) }

  claim if succeeds { lists_differences(result.remarks, whole, patterns, range) }

  // The exit code is about the codes that are printed, since those are what a script would load.
  claim if succeeds {
    any printed: Calendar {
      is_excerpt(printed, whole, range)
        and result.has_problem == not reproduces_range(printed, patterns, range)
    }
  }

  (first, last) = days_to_print(range, patterns)

  // The codes come from the whole file, so that the range can't change them.
  recovery = recover(patterns)
  rows = rows_between(recovery.calendar, patterns, first, last)
  prove are_rows_for(rows, whole, patterns, range) and rows.size > 0
  Excerpt { calendar: excerpt, no_longer_refused } =
    cut_to(take recovery.calendar, patterns, first, last)
  prove is_excerpt(excerpt, whole, range)
  output = if as_rules {
    files.write_rules(condense(excerpt, rows[0].day, rows[rows.size - 1].day))
  } else {
    files.write_calendar(rows)
  }

  differences = recovery.differences.filter(stay => first <= stay.arrival <= last)
  prove are_in_order(differences)
  prove differences.is_empty() or differences.has(differences[0])
  prove no_longer_refused.is_empty() or no_longer_refused.has(no_longer_refused[0])
  prove every arrival: Int, nights: Nights {
    differences.has(Stay { arrival, nights })
      == (is_in_range(range, arrival)
        and covers(patterns, arrival, nights)
        and permits(whole, arrival, nights) != says_yes(patterns, arrival, nights))
  }

  prove every arrival: Int, nights: Nights {
    (differences.has(Stay { arrival, nights }) or no_longer_refused.has(Stay { arrival, nights }))
      == (is_in_range(range, arrival)
        and covers(patterns, arrival, nights)
        and permits(excerpt, arrival, nights) != says_yes(patterns, arrival, nights))
  }

  prove reproduces_range(excerpt, patterns, range)
    == (differences.is_empty() and no_longer_refused.is_empty())

  Report {
    output,
    remarks: describe_differences(differences, no_longer_refused),
    has_problem: not (differences.is_empty() and no_longer_refused.is_empty()),
  }
}

// Returns the first and the last day in the range, of those that the patterns' stays reach.
fn days_to_print(range: DateRange, patterns: Patterns) -> (Int, Int) {
  proved require patterns.rows.size > 0

  claim succeeds == holds_an_arrival(range, patterns)
  claim if succeeds {
    result.0 <= result.1 and covers(patterns, result.0, 1) and every day: Int {
      (result.0 <= day <= result.1)
        == (is_in_range(range, day)
          and 0 <= day - patterns.first < patterns.rows.size + patterns.lengths)
    }
  }

  if (range.from, range.to) is (some(from), some(to)) {
    refuse_if_backward(from.day_number(), to.day_number())
  }

  var first = patterns.first, last = patterns.end() + patterns.lengths - 1
  if range.from is some(date) { first = max(first, date.day_number()) }
  if range.to is some(date) { last = min(last, date.day_number()) }
  if first > last or first >= patterns.end() {
    arrivals = "from {date_of(patterns.first)} to {date_of(patterns.end() - 1)}"
    fail BadRequest { message: "the range holds none of the arrivals, which are {arrivals}" }
  }

  prove is_in_range(range, first) and covers(patterns, first, 1)
  (first, last)
}

// Returns the rows that the whole calendar has from `first` to `last`.
fn rows_between(calendar: Calendar, patterns: Patterns, first: Int, last: Int) -> List<Row> {
  proved require has_dated_arrivals(patterns) and can_be_written(calendar)
  proved require is_within(
    calendar,
    patterns.first,
    patterns.first + patterns.rows.size + patterns.lengths,
  )

  claim are_by_date(result)
  claim every row in result {
    first <= row.day <= last and is_row_of(row, calendar, patterns)
  }

  claim every day in first..=last {
    if has_a_row(calendar, patterns, day) {
      any row in result { row.day == day }
    }
  }

  end = min(patterns.end() + patterns.lengths, latest_day + 1)
  var rows = rows_for(calendar, patterns.first, patterns.rows.size, end)
  prove every day: Int {
    if has_a_row(calendar, patterns, day) {
      any row in rows { row.day == day }
    }
  } by {
    prove if covers(patterns, day, 1) { rows[day - patterns.first].day == day }
  }

  rows.retain(row => first <= row.day <= last)
  rows
}

const inexact = "No codes reproduce these patterns exactly. The closest permit"
const cut_short = "Leaving out the codes after --to permits"

fn describe_differences(differences: [Stay], no_longer_refused: [Stay]) -> List<Text> {
  claim lists_both(result, differences, no_longer_refused)

  list_stays(inexact, differences) + list_stays(cut_short, no_longer_refused)
}

fn list_stays(opening: Str, stays: [Stay]) -> List<Text> {
  claim lists(result, opening, stays)

  if stays.is_empty() { return [] }
  ["{opening} {stays.size.with_noun("stay", "stays")} marked N:"]
    + stays.map(stay => "  {date_of(stay.arrival)} for {nights_text(stay.nights)}")
}

// ---- Spec functions, which are only for the claims ----

spec fn holds_an_arrival(range: DateRange, patterns: Patterns) -> Bool {
  any arrival: Int { is_in_range(range, arrival) and covers(patterns, arrival, 1) }
}

// Every arrival has a row, so that converting back covers the same dates.
spec fn has_a_row(calendar: Calendar, patterns: Patterns, day: Int) -> Bool {
  covers(patterns, day, 1) or listed(calendar, day) != Restrictions {}
}

// Whether the row's date should have one, and its cell reads back as that date's codes.
spec fn is_row_of(row: Row, calendar: Calendar, patterns: Patterns) -> Bool {
  has_a_row(calendar, patterns, row.day)
    and stands_for(row.cell, listed(calendar, row.day))
    and has_only_codes(row.cell)
    and needs_no_quotes(row.cell)
}

spec fn are_rows_for(
  rows: [Row],
  calendar: Calendar,
  patterns: Patterns,
  range: DateRange,
) -> Bool {
  are_by_date(rows)
    and (every row in rows {
      is_in_range(range, row.day) and is_row_of(row, calendar, patterns)
    })
    and every day: Int {
      if is_in_range(range, day) and has_a_row(calendar, patterns, day) {
        any row in rows { row.day == day }
      }
    }
}

// Whether the text is a calendar file with just the rows in the range, each with just its codes.
spec fn shows(text: [u8], calendar: Calendar, patterns: Patterns, range: DateRange) -> Bool {
  any rows: List<Row> {
    text == calendar_text(rows) and are_rows_for(rows, calendar, patterns, range)
  }
}

// Whether `printed` has the calendar's codes on each date in the range, and none on any other.
spec fn is_excerpt(printed: Calendar, calendar: Calendar, range: DateRange) -> Bool {
  every day: Int {
    listed(printed, day)
      == if is_in_range(range, day) { listed(calendar, day) } else { Restrictions {} }
  }
}

// Whether the text is a file of rules with just the codes in the range, over the dates that would
// have rows.
spec fn shows_rules(text: [u8], calendar: Calendar, patterns: Patterns, range: DateRange) -> Bool {
  any rules: List<RuleRow>, rows: List<Row>, printed: Calendar {
    text == rules_text(rules)
      and are_rows_for(rows, calendar, patterns, range)
      and rows.size > 0
      and is_excerpt(printed, calendar, range)
      and are_rules_for(rules, printed, rows[0].day, rows[rows.size - 1].day)
  }
}

// Whether there's a heading that counts the stays, and then a line for each.
spec fn lists(lines: [Text], opening: [u8], stays: [Stay]) -> Bool {
  if stays.size == 0 { return lines.size == 0 }
  lines.size == stays.size + 1
    and lines[0] == opening + " " + counted(stays.size, "stay") + " marked N:"
    and every at, stay in stays {
      lines[at + 1] == "  " + day_text(stay.arrival) + " for " + counted(stay.nights, "night")
    }
}

spec fn lists_both(lines: [Text], differences: [Stay], no_longer_refused: [Stay]) -> Bool {
  any first: List<Text>, second: List<Text> {
    lines == first + second
      and lists(first, inexact, differences)
      and lists(second, cut_short, no_longer_refused)
  }
}

// Whether the lines list each stay that arrives in the range, if the printed codes and its letter
// disagree. Those that the whole calendar permits too come first.
spec fn lists_differences(
  lines: [Text],
  calendar: Calendar,
  patterns: Patterns,
  range: DateRange,
) -> Bool {
  any printed: Calendar, differences: List<Stay>, no_longer_refused: List<Stay> {
    is_excerpt(printed, calendar, range)
      and lists_both(lines, differences, no_longer_refused)
      and are_in_order(differences)
      and are_in_order(no_longer_refused)
      and every stay: Stay {
        Stay { arrival, nights } = stay
        differs = is_in_range(range, arrival)
          and covers(patterns, arrival, nights)
          and permits(printed, arrival, nights) != says_yes(patterns, arrival, nights)
        differences.has(stay) == (differs and permits(calendar, arrival, nights))
          and no_longer_refused.has(stay) == (differs and not permits(calendar, arrival, nights))
      }
  }
}

spec fn reproduces_range(printed: Calendar, patterns: Patterns, range: DateRange) -> Bool {
  every arrival: Int, nights: Int {
    if is_in_range(range, arrival) and covers(patterns, arrival, nights) {
      permits(printed, arrival, nights) == says_yes(patterns, arrival, nights)
    }
  }
}
