// What each command prints, given the text of its file. Nothing here uses a port.
import time { Date }
import ./calendar {
  Calendar, Nights, Restrictions, can_be_written, is_open_outside, listed, permits,
}
import ./codes { DatedCode, spells }
import ./date_range { DateRange, is_in_range, spans }
import ./day_numbers { date_of, day_text, is_a_date }
import ./files
import ./patterns { Patterns, covers, letters, says_yes }
import ./recovery { recover }
import ./refusals { refusals }
import ./report { BadRequest, Report, counted, nights_text }
import ./rules { calendar_of, lines_giving }
import ./stay_lengths { remarks_on_minimum, usual_lengths }
import ./stranded { is_in_a_stay, is_sold }
import ./strictest { keeps_every_yes }

// Whether the line begins with the reason's date and code.
spec fn names(line: [u8], reason: DatedCode) -> Bool {
  any word: Text {
    spells(word, reason.code) and line.starts_with("  " + day_text(reason.day) + " " + word + ":")
  }
}

spec fn name_each(lines: [Text], reasons: [DatedCode]) -> Bool {
  lines.size == reasons.size and every at, reason in reasons { names(lines[at], reason) }
}

fn cite(lines: [Int]) -> Text {
  if lines.is_empty() { return "" }
  numbers = lines.map(line => "{line}").join(", ")
  if lines.size == 1 { " (line {numbers})" } else { " (lines {numbers})" }
}

fn describe(reason: DatedCode, rules: [rules.Rule]) -> Text {
  claim names(result, reason)
  claim result.ends_with(cite(lines_giving(rules, reason)) + "\n")

  meaning: Text = match reason.code {
    :closed => "no stay may include this night"
    :no_arrival => "no stay may arrive on this date"
    :no_departure => "no stay may check out on this date"
    :min_stay(least) => "a stay that arrives on this date must be at least {nights_text(least)}"
    :max_stay(most) => "a stay that arrives on this date must be at most {nights_text(most)}"
    :min_through(least) => "a stay that includes this night must be at least {nights_text(least)}"
  }

  "  {date_of(reason.day)} {reason.code.word()}: {meaning}{cite(lines_giving(rules, reason))}\n"
}

// Returns a line for each reason to refuse the stay, and so none if it's permitted. `rules` are
// those that the calendar was made from, if any.
fn reasons_in_calendar(
  calendar: Calendar,
  arrival: Int,
  nights: Nights,
  rules: [rules.Rule] = [],
) -> List<Text> {
  claim result.is_empty() == permits(calendar, arrival, nights)
  claim name_each(result, refusals(calendar, arrival, nights))
  claim every at, reason in refusals(calendar, arrival, nights) {
    result[at].ends_with(cite(lines_giving(rules, reason)) + "\n")
  }

  refusals(calendar, arrival, nights).map(reason => describe(reason, rules))
}

fn reasons_in_patterns(patterns: Patterns, arrival: Int, nights: Nights) -> List<Text> {
  claim fails == not covers(patterns, arrival, nights)
  claim if succeeds { result.is_empty() == says_yes(patterns, arrival, nights) }

  // After a line about the N, each recovered code that refuses the stay is named.
  claim if succeeds and result.size > 0 {
    name_each(result[1..], refusals(recover(patterns).calendar, arrival, nights))
  }

  // If none is named, it's true that no code could refuse the stay and spare every Y.
  claim every other: Calendar {
    if succeeds
        and result.size == 1
        and can_be_written(other)
        and keeps_every_yes(other, patterns) {
      permits(other, arrival, nights)
    }
  }

  if arrival < patterns.first or arrival >= patterns.end() {
    fail BadRequest { message: "there's no pattern for {date_of(arrival)}" }
  }

  if nights > patterns.lengths {
    fail BadRequest { message: "the patterns stop at {nights_text(patterns.lengths)}" }
  }

  if patterns.is_yes(arrival, nights) { return [] }

  letter = "  Letter {nights} of {letters(patterns.rows[arrival - patterns.first])} is N"
  recovery = recover(patterns)
  reasons = reasons_in_calendar(recovery.calendar, arrival, nights)
  if reasons.is_empty() {
    return ["{letter}. No code could refuse this stay without refusing one that's marked Y.\n"]
  }

  ["{letter}, which these recovered codes account for:\n"] + reasons
}

fn report_stay(stay: Str, reasons: [Text]) -> Report {
  claim result.has_problem == (reasons.size > 0)
  claim result.output
    == (if reasons.size > 0 { "Refused: " } else { "Permitted: " }) + stay + "\n" + reasons.join("")

  if reasons.is_empty() { return Report { output: "Permitted: {stay}\n" } }
  Report { output: "Refused: {stay}\n" + reasons.join(""), has_problem: true }
}

pub fn explain(text: Str, arrival: Date, nights: Nights) -> Report {
  checkout = arrival.plus_days(nights)
    else fail BadRequest { message: "the stay would end after 9999-12-31" }
  reasons = match files.read_any(text) {
    :dated(calendar) => reasons_in_calendar(calendar, arrival.day_number(), nights)
    :rules(rules) => reasons_in_calendar(calendar_of(rules), arrival.day_number(), nights, rules)
    :patterns(patterns) => reasons_in_patterns(patterns, arrival.day_number(), nights)
  }

  report_stay("{nights_text(nights)} from {arrival}, checking out on {checkout}", reasons)
}

// Whether the text begins with this count of nights.
spec fn sums_up(text: [u8], count: Int) -> Bool {
  text.starts_with(if count == 0 { "Every night" } else { counted(count, "night") })
}

fn nights_summary(count: Int, lengths: Nights) -> Text {
  claim sums_up(result, count)

  stay = "permitted stay of up to {nights_text(lengths)}"
  if count == 0 { return "Every night is in some {stay}." }
  "{count.with_noun("night is", "nights are")} in no {stay}."
}

// A remark on the nights before a certain day. The default says nothing.
data Caveat { before: Int = 0, text: Text = "" }

spec fn night_lines(nights: [Int], caveat: Caveat) -> [u8] {
  nights.flat_map(
    night => day_text(night) + (if night < caveat.before { caveat.text.bytes } else { "" }) + "\n"
  )
}

fn write_nights(nights: [Int], caveat: Caveat) -> Text {
  claim result == night_lines(nights, caveat)

  var text = ""
  for at, night in nights {
    invariant text == night_lines(nights[..at], caveat)

    text.add("{date_of(night)}{if night < caveat.before { caveat.text[..] } else { "" }}\n")
  }

  text
}

// Whether the report has one line for each of the nights, in order, and counts them.
spec fn reports(report: Report, nights: [Int], caveat: Caveat) -> Bool {
  nights.strictly_sorted((a, b) => a < b)
    and report.output == night_lines(nights, caveat)
    and report.remarks.size > 0
    and sums_up(report.remarks[0], nights.size)
    and report.has_problem == (nights.size > 0)
}

spec fn is_asked_about(range: DateRange, night: Int) -> Bool {
  is_a_date(night) and is_in_range(range, night)
}

// The first date's codes can strand the night before it, by letting nobody leave or stay on.
fn eve_of(calendar: Calendar) -> Date? {
  first = try calendar.first_day()
  date_of(try time.DayNumber.of(first - 1))
}

spec fn asks_only_up_to_eve(range: DateRange, calendar: Calendar) -> Bool {
  range.from is none
    and range.to is some(date)
    and calendar.first_day() is some(first)
    and date.day_number() == first - 1
}

fn nights_in_calendar(calendar: Calendar, range: DateRange, given_lengths: Nights?) -> Report {
  proved require every day: Int { is_a_date(day) or not calendar.days.has(day) }
  proved require is_open_outside(calendar)

  claim succeeds
    == (asks_only_up_to_eve(range, calendar)
      or any first: Int, last: Int { spans(range, calendar, first, last) })

  // A request is never refused while a night that it asks about is stranded.
  claim every night: Int {
    if fails and is_asked_about(range, night) { is_sold(calendar, given_lengths else 7, night) }
  }

  // Only the options limit the answer, so no night is missed for being outside the calendar.
  claim if succeeds {
    any found: List<Int> {
      reports(result, found, Caveat {}) and every night: Int {
        found.has(night)
          == (is_asked_about(range, night) and not is_sold(calendar, given_lengths else 7, night))
      }
    }
  }

  prove every night: Int {
    if is_a_date(night)
        and listed(calendar, night) == Restrictions {}
        and listed(calendar, night + 1) == Restrictions {} {
      permits(calendar, night, 1) and is_sold(calendar, given_lengths else 7, night)
    }
  }

  (first, last) = DateRange { ..range, from: range.from else eve_of(calendar) }.days_in(calendar)
  prove if range.from is none and calendar.first_day() is some(start) {
    spans(range, calendar, start, last) or asks_only_up_to_eve(range, calendar)
  } else {
    spans(range, calendar, first, last)
  }

  lengths = given_lengths else usual_lengths
  nights = stranded.in_calendar(calendar, first, last + 1, lengths)
  Report {
    output: write_nights(nights, Caveat {}),
    remarks: [nights_summary(nights.size, lengths)] + remarks_on_minimum(calendar, lengths),
    has_problem: not nights.is_empty(),
  }
}

fn nights_in_patterns(patterns: Patterns) -> Report {
  claim any found: List<Int>, caveat: Caveat {
    reports(result, found, caveat)
      and caveat.before == patterns.first + patterns.lengths - 1
      and caveat.text
        == " (unless a stay that arrives before " + day_text(patterns.first) + " includes it)"
      and every night: Int {
        found.has(night) == (covers(patterns, night, 1) and not is_in_a_stay(patterns, night))
      }
  }

  nights = stranded.in_patterns(patterns)
  caveat = Caveat {
    before: patterns.first + patterns.lengths - 1,
    text: " (unless a stay that arrives before {date_of(patterns.first)} includes it)",
  }

  Report {
    output: write_nights(nights, caveat),
    remarks: [nights_summary(nights.size, patterns.lengths)],
    has_problem: not nights.is_empty(),
  }
}

pub fn list_nights(text: Str, range: DateRange, given_lengths: Nights?) -> Report {
  match files.read_any(text) {
    :dated(calendar) => nights_in_calendar(calendar, range, given_lengths)
    :rules(rules) => nights_in_calendar(calendar_of(rules), range, given_lengths)
    :patterns(patterns) if range == DateRange {} and given_lengths is none =>
      nights_in_patterns(patterns)
    :patterns(_) => fail BadRequest {
      message: "--from, --to and --lengths are only for a calendar of codes",
    }
  }
}
