// The `explain` command, which says why a stay is refused.
import time { Date }
import ./calendar { Calendar, Nights, can_be_written, permits }
import ./codes { DatedCode, spells }
import ./day_numbers { date_of, day_text }
import ./files
import ./patterns { Patterns, covers, letters, says_yes }
import ./recovery { recover }
import ./refusals { refusals }
import ./report { BadRequest, Report, nights_text }
import ./rules { calendar_of, lines_giving }
import ./strictest { keeps_every_yes }

pub fn explain(text: Str, arrival: Date, nights: Nights) -> Report {
  checkout = arrival.plus_days(nights)
    else fail BadRequest { message: "the stay would end after 9999-12-31" }
  reasons = match files.read_any(text) {
    :dated(calendar) => reasons_in_calendar(calendar, arrival.day_number(), nights)
    :rules(rules) => reasons_in_calendar(calendar_of(rules), arrival.day_number(), nights, rules)
    :patterns(patterns) => reasons_in_patterns(patterns, arrival.day_number(), nights)
  }

  report_stay("{nights_text(nights)} from {arrival}, checking out on {checkout}", reasons)
}

fn report_stay(stay: Str, reasons: [Text]) -> Report {
  claim result.has_problem == (reasons.size > 0)
  claim result.output
    == (if reasons.size > 0 { "Refused: " } else { "Permitted: " }) + stay + "\n" + reasons.join("")

  if reasons.is_empty() { return Report { output: "Permitted: {stay}\n" } }
  Report { output: "Refused: {stay}\n" + reasons.join(""), has_problem: true }
}

// Returns a line for each reason to refuse the stay, and so none if it's permitted. `rules` are
// those that the calendar was made from, if any.
fn reasons_in_calendar(
  calendar: Calendar,
  arrival: Int,
  nights: Nights,
  rules: [rules.Rule] = [],
) -> List<Text> {
  claim result.is_empty() == permits(calendar, arrival, nights)
  claim name_each(result, refusals(calendar, arrival, nights))
  claim every at, reason in refusals(calendar, arrival, nights) {
    result[at].ends_with(cite(lines_giving(rules, reason)) + "\n")
  }

  refusals(calendar, arrival, nights).map(reason => describe(reason, rules))
}

fn reasons_in_patterns(patterns: Patterns, arrival: Int, nights: Nights) -> List<Text> {
  claim fails == not covers(patterns, arrival, nights)
  claim if succeeds { result.is_empty() == says_yes(patterns, arrival, nights) }

  // After a line about the N, each recovered code that refuses the stay is named.
  claim if succeeds and result.size > 0 {
    name_each(result[1..], refusals(recover(patterns).calendar, arrival, nights))
  }

  // If none is named, it's true that no code could refuse the stay and spare every Y.
  claim every other: Calendar {
    if succeeds
        and result.size == 1
        and can_be_written(other)
        and keeps_every_yes(other, patterns) {
      permits(other, arrival, nights)
    }
  }

  if arrival < patterns.first or arrival >= patterns.end() {
    fail BadRequest { message: "there's no pattern for {date_of(arrival)}" }
  }

  if nights > patterns.lengths {
    fail BadRequest { message: "the patterns stop at {nights_text(patterns.lengths)}" }
  }

  if patterns.is_yes(arrival, nights) { return [] }

  letter = "  Letter {nights} of {letters(patterns.rows[arrival - patterns.first])} is N"
  recovery = recover(patterns)
  reasons = reasons_in_calendar(recovery.calendar, arrival, nights)
  if reasons.is_empty() {
    return ["{letter}. No code could refuse this stay without refusing one that's marked Y.\n"]
  }

  ["{letter}, which these recovered codes account for:\n"] + reasons
}

fn describe(reason: DatedCode, rules: [rules.Rule]) -> Text {
  claim names(result, reason)
  claim result.ends_with(cite(lines_giving(rules, reason)) + "\n")

  meaning: Text = match reason.code {
    :closed => "no stay may include this night"
    :no_arrival => "no stay may arrive on this date"
    :no_departure => "no stay may check out on this date"
    :min_stay(least) => "a stay that arrives on this date must be at least {nights_text(least)}"
    :max_stay(most) => "a stay that arrives on this date must be at most {nights_text(most)}"
    :min_through(least) => "a stay that includes this night must be at least {nights_text(least)}"
  }

  "  {date_of(reason.day)} {reason.code.word()}: {meaning}{cite(lines_giving(rules, reason))}\n"
}

fn cite(lines: [Int]) -> Text {
  if lines.is_empty() { return "" }
  numbers = lines.map(line => "{line}").join(", ")
  if lines.size == 1 { " (line {numbers})" } else { " (lines {numbers})" }
}

// ---- Spec functions, which are only for the claims ----

// Whether the line begins with the reason's date and code.
spec fn names(line: [u8], reason: DatedCode) -> Bool {
  any word: Text {
    spells(word, reason.code) and line.starts_with("  " + day_text(reason.day) + " " + word + ":")
  }
}

spec fn name_each(lines: [Text], reasons: [DatedCode]) -> Bool {
  lines.size == reasons.size and every at, reason in reasons { names(lines[at], reason) }
}
