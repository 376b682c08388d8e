// Rules, which give codes to some weekdays from one date to another, and the calendar that they
// make.
import time { DayNumber }
import ./calendar { Calendar, Restrictions }
import ./codes { DatedCode, codes_of }
import ./rows { BadFile, date_of, read_restrictions }
import ./weekdays { Weekdays, weekday }

// Each date from `from` to `to`, both included, that falls on one of `days`.
pub data Dates { from: DayNumber, to: DayNumber, days: Weekdays }

pub fn Dates.has(self, day: Int) -> Bool { @from <= day <= @to and @days[weekday(day)] }

pub data Rule { line: Int, dates: Dates, codes: Restrictions }

// A rule's row in a file, with its codes as they're written.
pub data RuleRow { line: Int, dates: Dates, cell: Text }

// A first week has every weekday that a later one does.
fn Dates.is_empty(self) -> Bool {
  for day in @from..@from + 7 {
    if @has(day) { return false }
  }

  true
}

fn rule_in(row: RuleRow) -> Rule {
  RuleRow { line, dates, cell } = row
  (from, to) = (date_of(dates.from), date_of(dates.to))
  if dates.to < dates.from {
    fail BadFile { line, message: "the rule ends on {to}, before it starts on {from}" }
  }

  if dates.is_empty() {
    fail BadFile { line, message: "no date from {from} to {to} falls on the rule's days" }
  }

  Rule { line, dates, codes: read_restrictions(cell, line) }
}

pub fn rules_in(rows: [RuleRow]) -> List<Rule> { rows.map(rule_in) }

// Returns the lines of the rules that give this date this very code.
pub fn lines_giving(rules: [Rule], dated: DatedCode) -> List<Int> {
  rules
    .filter(rule => rule.dates.has(dated.day) and codes_of(rule.codes).has(dated.code))
    .map(rule => rule.line)
}

// The days that a calendar has to list, in order: each season's first week, and the last day.
fn days_to_list(seasons: [Int], last: Int) -> List<Int> {
  var days: List<Int> = [last]
  for start in seasons {
    for day in start..min(start + 7, last) { days.push(day) }
  }

  days.sort()
  days.dedup()
  days
}

pub fn calendar_of(rules: [Rule]) -> Calendar {
  last = rules.map(rule => rule.dates.to).max() else return Calendar {}

  // No rule starts or ends within a season, so its weeks are all alike.
  seasons =
    (rules.map(rule => Int(rule.dates.from)) + rules.map(rule => rule.dates.to + 1)).sorted()
  days = days_to_list(seasons, last)
  var dates = List.filled(days.size, Restrictions {})
  for rule in rules {
    start = days.partition_point(day => day < rule.dates.from)
    end = days.partition_point(day => day <= rule.dates.to)
    for code in codes_of(rule.codes) {
      for at in start..end {
        if rule.dates.has(days[at]) { codes.add(edit dates[at], code) }
      }
    }
  }

  Calendar { days: Map.of_pairs(List.filled_by(days.size, at => (days[at], dates[at]))), seasons }
}
