// What each command prints, given the text of its file. Nothing here uses a port.
import time { Date }
import ./calendar {
  Calendar, Nights, Restrictions, can_be_written, is_open_outside, is_within, listed, permits,
}
import ./cells { has_only_codes, needs_no_quotes, stands_for }
import ./codes { DatedCode, spells }
import ./condense { are_rules_for, condense }
import ./date_range { DateRange, is_in_range, refuse_if_backward, spans }
import ./day_numbers { date_of, day_text, is_a_date, latest_day }
import ./files { calendar_text, rules_text }
import ./patterns { Patterns, covers, letters, says_yes }
import ./recovery { Excerpt, Stay, are_in_order, cut_to, recover }
import ./refusals { refusals }
import ./report { BadRequest, Report, counted, nights_text }
import ./rows { Row, are_by_date, has_dated_arrivals, rows_for }
import ./rules { RuleRow, calendar_of, lines_giving }
import ./stay_lengths { remarks_on_minimum, usual_lengths }
import ./stranded { is_in_a_stay, is_sold }
import ./strictest { keeps_every_yes }

// Whether there's a heading that counts the stays, and then a line for each.
spec fn lists(lines: [Text], opening: [u8], stays: [Stay]) -> Bool {
  if stays.size == 0 { return lines.size == 0 }
  lines.size == stays.size + 1
    and lines[0] == opening + " " + counted(stays.size, "stay") + " marked N:"
    and every at, stay in stays {
      lines[at + 1] == "  " + day_text(stay.arrival) + " for " + counted(stay.nights, "night")
    }
}

fn list_stays(opening: Str, stays: [Stay]) -> List<Text> {
  claim lists(result, opening, stays)

  if stays.is_empty() { return [] }
  ["{opening} {stays.size.with_noun("stay", "stays")} marked N:"]
    + stays.map(stay => "  {date_of(stay.arrival)} for {nights_text(stay.nights)}")
}

const inexact = "No codes reproduce these patterns exactly. The closest permit"
const cut_short = "Leaving out the codes after --to permits"

spec fn lists_both(lines: [Text], differences: [Stay], no_longer_refused: [Stay]) -> Bool {
  any first: List<Text>, second: List<Text> {
    lines == first + second
      and lists(first, inexact, differences)
      and lists(second, cut_short, no_longer_refused)
  }
}

fn describe_differences(differences: [Stay], no_longer_refused: [Stay]) -> List<Text> {
  claim lists_both(result, differences, no_longer_refused)

  list_stays(inexact, differences) + list_stays(cut_short, no_longer_refused)
}

spec fn holds_an_arrival(range: DateRange, patterns: Patterns) -> Bool {
  any arrival: Int { is_in_range(range, arrival) and covers(patterns, arrival, 1) }
}

// Returns the first and the last day in the range, of those that the patterns' stays reach.
fn days_to_print(range: DateRange, patterns: Patterns) -> (Int, Int) {
  proved require patterns.rows.size > 0

  claim succeeds == holds_an_arrival(range, patterns)
  claim if succeeds {
    result.0 <= result.1 and covers(patterns, result.0, 1) and every day: Int {
      (result.0 <= day <= result.1)
        == (is_in_range(range, day)
          and 0 <= day - patterns.first < patterns.rows.size + patterns.lengths)
    }
  }

  if (range.from, range.to) is (some(from), some(to)) {
    refuse_if_backward(from.day_number(), to.day_number())
  }

  var first = patterns.first, last = patterns.end() + patterns.lengths - 1
  if range.from is some(date) { first = max(first, date.day_number()) }
  if range.to is some(date) { last = min(last, date.day_number()) }
  if first > last or first >= patterns.end() {
    arrivals = "from {date_of(patterns.first)} to {date_of(patterns.end() - 1)}"
    fail BadRequest { message: "the range holds none of the arrivals, which are {arrivals}" }
  }

  prove is_in_range(range, first) and covers(patterns, first, 1)
  (first, last)
}

// Every arrival has a row, so that converting back covers the same dates.
spec fn has_a_row(calendar: Calendar, patterns: Patterns, day: Int) -> Bool {
  covers(patterns, day, 1) or listed(calendar, day) != Restrictions {}
}

// Whether the text is a calendar file with just the rows in the range, each with just its codes.
spec fn shows(text: [u8], calendar: Calendar, patterns: Patterns, range: DateRange) -> Bool {
  any rows: List<Row> {
    text == calendar_text(rows) and are_rows_for(rows, calendar, patterns, range)
  }
}

// Whether the row's date should have one, and its cell reads back as that date's codes.
spec fn is_row_of(row: Row, calendar: Calendar, patterns: Patterns) -> Bool {
  has_a_row(calendar, patterns, row.day)
    and stands_for(row.cell, listed(calendar, row.day))
    and has_only_codes(row.cell)
    and needs_no_quotes(row.cell)
}

spec fn are_rows_for(
  rows: [Row],
  calendar: Calendar,
  patterns: Patterns,
  range: DateRange,
) -> Bool {
  are_by_date(rows)
    and (every row in rows {
      is_in_range(range, row.day) and is_row_of(row, calendar, patterns)
    })
    and every day: Int {
      if is_in_range(range, day) and has_a_row(calendar, patterns, day) {
        any row in rows { row.day == day }
      }
    }
}

// Whether `printed` has the calendar's codes on each date in the range, and none on any other.
spec fn is_excerpt(printed: Calendar, calendar: Calendar, range: DateRange) -> Bool {
  every day: Int {
    listed(printed, day)
      == if is_in_range(range, day) { listed(calendar, day) } else { Restrictions {} }
  }
}

// Whether the text is a file of rules with just the codes in the range, over the dates that would
// have rows.
spec fn shows_rules(text: [u8], calendar: Calendar, patterns: Patterns, range: DateRange) -> Bool {
  any rules: List<RuleRow>, rows: List<Row>, printed: Calendar {
    text == rules_text(rules)
      and are_rows_for(rows, calendar, patterns, range)
      and rows.size > 0
      and is_excerpt(printed, calendar, range)
      and are_rules_for(rules, printed, rows[0].day, rows[rows.size - 1].day)
  }
}

// Whether the lines list each stay that arrives in the range, if the printed codes and its letter
// disagree. Those that the whole calendar permits too come first.
spec fn lists_differences(
  lines: [Text],
  calendar: Calendar,
  patterns: Patterns,
  range: DateRange,
) -> Bool {
  any printed: Calendar, differences: List<Stay>, no_longer_refused: List<Stay> {
    is_excerpt(printed, calendar, range)
      and lists_both(lines, differences, no_longer_refused)
      and are_in_order(differences)
      and are_in_order(no_longer_refused)
      and every stay: Stay {
        Stay { arrival, nights } = stay
        differs = is_in_range(range, arrival)
          and covers(patterns, arrival, nights)
          and permits(printed, arrival, nights) != says_yes(patterns, arrival, nights)
        differences.has(stay) == (differs and permits(calendar, arrival, nights))
          and no_longer_refused.has(stay) == (differs and not permits(calendar, arrival, nights))
      }
  }
}

spec fn reproduces_range(printed: Calendar, patterns: Patterns, range: DateRange) -> Bool {
  every arrival: Int, nights: Int {
    if is_in_range(range, arrival) and covers(patterns, arrival, nights) {
      permits(printed, arrival, nights) == says_yes(patterns, arrival, nights)
    }
  }
}

// Returns the rows that the whole calendar has from `first` to `last`.
fn rows_between(calendar: Calendar, patterns: Patterns, first: Int, last: Int) -> List<Row> {
  proved require has_dated_arrivals(patterns) and can_be_written(calendar)
  proved require is_within(
    calendar,
    patterns.first,
    patterns.first + patterns.rows.size + patterns.lengths,
  )

  claim are_by_date(result)
  claim every row in result {
    first <= row.day <= last and is_row_of(row, calendar, patterns)
  }

  claim every day in first..=last {
    if has_a_row(calendar, patterns, day) {
      any row in result { row.day == day }
    }
  }

  end = min(patterns.end() + patterns.lengths, latest_day + 1)
  var rows = rows_for(calendar, patterns.first, patterns.rows.size, end)
  prove every day: Int {
    if has_a_row(calendar, patterns, day) {
      any row in rows { row.day == day }
    }
  } by {
    prove if covers(patterns, day, 1) { rows[day - patterns.first].day == day }
  }

  rows.retain(row => first <= row.day <= last)
  rows
}

fn codes_from(patterns: Patterns, range: DateRange, as_rules: Bool) -> Report {
  proved require has_dated_arrivals(patterns)

  spec whole = recover(patterns).calendar
  claim succeeds == holds_an_arrival(range, patterns)

  claim if succeeds and as_rules { shows_rules(result.output, whole, patterns, range) }

  claim if succeeds and not as_rules { shows(result.output, whole, patterns, range) }

  claim if succeeds { lists_differences(result.remarks, whole, patterns, range) }

  // The exit code is about the codes that are printed, since those are what a script would load.
  claim if succeeds {
    any printed: Calendar {
      is_excerpt(printed, whole, range)
        and result.has_problem == not reproduces_range(printed, patterns, range)
    }
  }

  (first, last) = days_to_print(range, patterns)

  // The codes come from the whole file, so that the range can't change them.
  recovery = recover(patterns)
  rows = rows_between(recovery.calendar, patterns, first, last)
  prove are_rows_for(rows, whole, patterns, range) and rows.size > 0
  Excerpt { calendar: excerpt, no_longer_refused } =
    cut_to(take recovery.calendar, patterns, first, last)
  prove is_excerpt(excerpt, whole, range)
  output = if as_rules {
    files.write_rules(condense(excerpt, rows[0].day, rows[rows.size - 1].day))
  } else {
    files.write_calendar(rows)
  }

  differences = recovery.differences.filter(stay => first <= stay.arrival <= last)
  prove are_in_order(differences)
  prove differences.is_empty() or differences.has(differences[0])
  prove no_longer_refused.is_empty() or no_longer_refused.has(no_longer_refused[0])
  prove every arrival: Int, nights: Nights {
    differences.has(Stay { arrival, nights })
      == (is_in_range(range, arrival)
        and covers(patterns, arrival, nights)
        and permits(whole, arrival, nights) != says_yes(patterns, arrival, nights))
  }

  prove every arrival: Int, nights: Nights {
    (differences.has(Stay { arrival, nights }) or no_longer_refused.has(Stay { arrival, nights }))
      == (is_in_range(range, arrival)
        and covers(patterns, arrival, nights)
        and permits(excerpt, arrival, nights) != says_yes(patterns, arrival, nights))
  }

  prove reproduces_range(excerpt, patterns, range)
    == (differences.is_empty() and no_longer_refused.is_empty())

  Report {
    output,
    remarks: describe_differences(differences, no_longer_refused),
    has_problem: not (differences.is_empty() and no_longer_refused.is_empty()),
  }
}

pub fn to_codes(text: Str, range: DateRange = DateRange {}, as_rules: Bool = false) -> Report {
  codes_from(files.read_patterns(text), range, as_rules)
}

// Whether the line begins with the reason's date and code.
spec fn names(line: [u8], reason: DatedCode) -> Bool {
  any word: Text {
    spells(word, reason.code) and line.starts_with("  " + day_text(reason.day) + " " + word + ":")
  }
}

spec fn name_each(lines: [Text], reasons: [DatedCode]) -> Bool {
  lines.size == reasons.size and every at, reason in reasons { names(lines[at], reason) }
}

fn cite(lines: [Int]) -> Text {
  if lines.is_empty() { return "" }
  numbers = lines.map(line => "{line}").join(", ")
  if lines.size == 1 { " (line {numbers})" } else { " (lines {numbers})" }
}

fn describe(reason: DatedCode, rules: [rules.Rule]) -> Text {
  claim names(result, reason)
  claim result.ends_with(cite(lines_giving(rules, reason)) + "\n")

  meaning: Text = match reason.code {
    :closed => "no stay may include this night"
    :no_arrival => "no stay may arrive on this date"
    :no_departure => "no stay may check out on this date"
    :min_stay(least) => "a stay that arrives on this date must be at least {nights_text(least)}"
    :max_stay(most) => "a stay that arrives on this date must be at most {nights_text(most)}"
    :min_through(least) => "a stay that includes this night must be at least {nights_text(least)}"
  }

  "  {date_of(reason.day)} {reason.code.word()}: {meaning}{cite(lines_giving(rules, reason))}\n"
}

// Returns a line for each reason to refuse the stay, and so none if it's permitted. `rules` are
// those that the calendar was made from, if any.
fn reasons_in_calendar(
  calendar: Calendar,
  arrival: Int,
  nights: Nights,
  rules: [rules.Rule] = [],
) -> List<Text> {
  claim result.is_empty() == permits(calendar, arrival, nights)
  claim name_each(result, refusals(calendar, arrival, nights))
  claim every at, reason in refusals(calendar, arrival, nights) {
    result[at].ends_with(cite(lines_giving(rules, reason)) + "\n")
  }

  refusals(calendar, arrival, nights).map(reason => describe(reason, rules))
}

fn reasons_in_patterns(patterns: Patterns, arrival: Int, nights: Nights) -> List<Text> {
  claim fails == not covers(patterns, arrival, nights)
  claim if succeeds { result.is_empty() == says_yes(patterns, arrival, nights) }

  // After a line about the N, each recovered code that refuses the stay is named.
  claim if succeeds and result.size > 0 {
    name_each(result[1..], refusals(recover(patterns).calendar, arrival, nights))
  }

  // If none is named, it's true that no code could refuse the stay and spare every Y.
  claim every other: Calendar {
    if succeeds
        and result.size == 1
        and can_be_written(other)
        and keeps_every_yes(other, patterns) {
      permits(other, arrival, nights)
    }
  }

  if arrival < patterns.first or arrival >= patterns.end() {
    fail BadRequest { message: "there's no pattern for {date_of(arrival)}" }
  }

  if nights > patterns.lengths {
    fail BadRequest { message: "the patterns stop at {nights_text(patterns.lengths)}" }
  }

  if patterns.is_yes(arrival, nights) { return [] }

  letter = "  Letter {nights} of {letters(patterns.rows[arrival - patterns.first])} is N"
  recovery = recover(patterns)
  reasons = reasons_in_calendar(recovery.calendar, arrival, nights)
  if reasons.is_empty() {
    return ["{letter}. No code could refuse this stay without refusing one that's marked Y.\n"]
  }

  ["{letter}, which these recovered codes account for:\n"] + reasons
}

fn report_stay(stay: Str, reasons: [Text]) -> Report {
  claim result.has_problem == (reasons.size > 0)
  claim result.output
    == (if reasons.size > 0 { "Refused: " } else { "Permitted: " }) + stay + "\n" + reasons.join("")

  if reasons.is_empty() { return Report { output: "Permitted: {stay}\n" } }
  Report { output: "Refused: {stay}\n" + reasons.join(""), has_problem: true }
}

pub fn explain(text: Str, arrival: Date, nights: Nights) -> Report {
  checkout = arrival.plus_days(nights)
    else fail BadRequest { message: "the stay would end after 9999-12-31" }
  reasons = match files.read_any(text) {
    :dated(calendar) => reasons_in_calendar(calendar, arrival.day_number(), nights)
    :rules(rules) => reasons_in_calendar(calendar_of(rules), arrival.day_number(), nights, rules)
    :patterns(patterns) => reasons_in_patterns(patterns, arrival.day_number(), nights)
  }

  report_stay("{nights_text(nights)} from {arrival}, checking out on {checkout}", reasons)
}

// Whether the text begins with this count of nights.
spec fn sums_up(text: [u8], count: Int) -> Bool {
  text.starts_with(if count == 0 { "Every night" } else { counted(count, "night") })
}

fn nights_summary(count: Int, lengths: Nights) -> Text {
  claim sums_up(result, count)

  stay = "permitted stay of up to {nights_text(lengths)}"
  if count == 0 { return "Every night is in some {stay}." }
  "{count.with_noun("night is", "nights are")} in no {stay}."
}

// A remark on the nights before a certain day. The default says nothing.
data Caveat { before: Int = 0, text: Text = "" }

spec fn night_lines(nights: [Int], caveat: Caveat) -> [u8] {
  nights.flat_map(
    night => day_text(night) + (if night < caveat.before { caveat.text.bytes } else { "" }) + "\n"
  )
}

fn write_nights(nights: [Int], caveat: Caveat) -> Text {
  claim result == night_lines(nights, caveat)

  var text = ""
  for at, night in nights {
    invariant text == night_lines(nights[..at], caveat)

    text.add("{date_of(night)}{if night < caveat.before { caveat.text[..] } else { "" }}\n")
  }

  text
}

// Whether the report has one line for each of the nights, in order, and counts them.
spec fn reports(report: Report, nights: [Int], caveat: Caveat) -> Bool {
  nights.strictly_sorted((a, b) => a < b)
    and report.output == night_lines(nights, caveat)
    and report.remarks.size > 0
    and sums_up(report.remarks[0], nights.size)
    and report.has_problem == (nights.size > 0)
}

spec fn is_asked_about(range: DateRange, night: Int) -> Bool {
  is_a_date(night) and is_in_range(range, night)
}

// The first date's codes can strand the night before it, by letting nobody leave or stay on.
fn eve_of(calendar: Calendar) -> Date? {
  first = try calendar.first_day()
  date_of(try time.DayNumber.of(first - 1))
}

spec fn asks_only_up_to_eve(range: DateRange, calendar: Calendar) -> Bool {
  range.from is none
    and range.to is some(date)
    and calendar.first_day() is some(first)
    and date.day_number() == first - 1
}

fn nights_in_calendar(calendar: Calendar, range: DateRange, given_lengths: Nights?) -> Report {
  proved require every day: Int { is_a_date(day) or not calendar.days.has(day) }
  proved require is_open_outside(calendar)

  claim succeeds
    == (asks_only_up_to_eve(range, calendar)
      or any first: Int, last: Int { spans(range, calendar, first, last) })

  // A request is never refused while a night that it asks about is stranded.
  claim every night: Int {
    if fails and is_asked_about(range, night) { is_sold(calendar, given_lengths else 7, night) }
  }

  // Only the options limit the answer, so no night is missed for being outside the calendar.
  claim if succeeds {
    any found: List<Int> {
      reports(result, found, Caveat {}) and every night: Int {
        found.has(night)
          == (is_asked_about(range, night) and not is_sold(calendar, given_lengths else 7, night))
      }
    }
  }

  prove every night: Int {
    if is_a_date(night)
        and listed(calendar, night) == Restrictions {}
        and listed(calendar, night + 1) == Restrictions {} {
      permits(calendar, night, 1) and is_sold(calendar, given_lengths else 7, night)
    }
  }

  (first, last) = DateRange { ..range, from: range.from else eve_of(calendar) }.days_in(calendar)
  prove if range.from is none and calendar.first_day() is some(start) {
    spans(range, calendar, start, last) or asks_only_up_to_eve(range, calendar)
  } else {
    spans(range, calendar, first, last)
  }

  lengths = given_lengths else usual_lengths
  nights = stranded.in_calendar(calendar, first, last + 1, lengths)
  Report {
    output: write_nights(nights, Caveat {}),
    remarks: [nights_summary(nights.size, lengths)] + remarks_on_minimum(calendar, lengths),
    has_problem: not nights.is_empty(),
  }
}

fn nights_in_patterns(patterns: Patterns) -> Report {
  claim any found: List<Int>, caveat: Caveat {
    reports(result, found, caveat)
      and caveat.before == patterns.first + patterns.lengths - 1
      and caveat.text
        == " (unless a stay that arrives before " + day_text(patterns.first) + " includes it)"
      and every night: Int {
        found.has(night) == (covers(patterns, night, 1) and not is_in_a_stay(patterns, night))
      }
  }

  nights = stranded.in_patterns(patterns)
  caveat = Caveat {
    before: patterns.first + patterns.lengths - 1,
    text: " (unless a stay that arrives before {date_of(patterns.first)} includes it)",
  }

  Report {
    output: write_nights(nights, caveat),
    remarks: [nights_summary(nights.size, patterns.lengths)],
    has_problem: not nights.is_empty(),
  }
}

pub fn list_nights(text: Str, range: DateRange, given_lengths: Nights?) -> Report {
  match files.read_any(text) {
    :dated(calendar) => nights_in_calendar(calendar, range, given_lengths)
    :rules(rules) => nights_in_calendar(calendar_of(rules), range, given_lengths)
    :patterns(patterns) if range == DateRange {} and given_lengths is none =>
      nights_in_patterns(patterns)
    :patterns(_) => fail BadRequest {
      message: "--from, --to and --lengths are only for a calendar of codes",
    }
  }
}
