// Rules, which give codes to some weekdays from one date to another, and the calendar that they
// make.
import time { DayNumber }
import ./calendar { Calendar, Restrictions, is_open_outside, listed, repeated }
import ./cells { has_only_codes, says, stands_for }
import ./codes { Code, DatedCode, carries, codes_of, has_its_codes, imposes, stricter }
import ./day_numbers { date_of }
import ./rows { BadFile, Numbered, Row, describes, read_restrictions, without_lines }
import ./weekdays { Weekdays, falls_on, weekday }

// Each date from `from` to `to`, both included, that falls on one of `days`.
pub data Dates { from: DayNumber, to: DayNumber, days: Weekdays }

pub spec fn takes(dates: Dates, day: Int) -> Bool {
  dates.from <= day <= dates.to and dates.days[falls_on(day)]
}

pub fn Dates.has(self, day: Int) -> Bool {
  claim result == takes(self, day)

  @from <= day <= @to and @days[weekday(day)]
}

pub data Rule { line: Int, dates: Dates, codes: Restrictions }

// A rule's row in a file, with its codes as they're written.
pub data RuleRow { dates: Dates, cell: Text }

// A first week has every weekday that a later one does.
fn Dates.is_empty(self) -> Bool {
  claim result == not any day: Int { takes(self, day) }

  prove every day: Int {
    if takes(self, day) { takes(self, @from + (day - @from) % 7) }
  }

  for day in @from..@from + 7 {
    if @has(day) { return false }
  }

  true
}

pub spec fn is_a_rule(row: RuleRow) -> Bool {
  has_only_codes(row.cell) and any day: Int { takes(row.dates, day) }
}

pub spec fn is_read_as(row: RuleRow, rule: Rule) -> Bool {
  rule.dates == row.dates and stands_for(row.cell, rule.codes)
}

pub spec fn are_read_as(numbered: [Numbered<RuleRow>], rules: [Rule]) -> Bool {
  rules.size == numbered.size and every at in 0..numbered.size {
    rules[at].line == numbered[at].line and is_read_as(numbered[at].row, rules[at])
  }
}

fn rule_in(row: RuleRow, line: Int) -> Rule {
  claim succeeds == is_a_rule(row)
  claim if succeeds { result.line == line and is_read_as(row, result) }

  RuleRow { dates, cell } = row
  (from, to) = (date_of(dates.from), date_of(dates.to))
  if dates.to < dates.from {
    fail BadFile { line, message: "the rule ends on {to}, before it starts on {from}" }
  }

  if dates.is_empty() {
    fail BadFile { line, message: "no date from {from} to {to} falls on the rule's days" }
  }

  Rule { line, dates, codes: read_restrictions(cell, line) }
}

pub fn rules_in(numbered: [Numbered<RuleRow>]) -> List<Rule> {
  claim succeeds == every each in numbered { is_a_rule(each.row) }
  claim if succeeds { are_read_as(numbered, result) }

  numbered.map(each => rule_in(each.row, each.line))
}

pub spec fn gives(rule: Rule, day: Int, code: Code) -> Bool {
  takes(rule.dates, day) and carries(rule.codes, code)
}

// Returns the lines of the rules that give this date this very code.
pub fn lines_giving(rules: [Rule], dated: DatedCode) -> List<Int> {
  claim result == rules.filter(rule => gives(rule, dated.day, dated.code)).map(rule => rule.line)

  rules
    .filter(rule => rule.dates.has(dated.day) and codes_of(rule.codes).has(dated.code))
    .map(rule => rule.line)
}

// The days that a calendar has to list, in order: each season's first week, and the last day.
fn days_to_list(seasons: [Int], last: Int) -> List<Int> {
  claim result.strictly_sorted((a, b) => a < b)
  claim every day: Int { result.has(day) == is_to_list(seasons, last, day) }

  var days: List<Int> = [last]
  for at, start in seasons {
    invariant every day: Int { days.has(day) == is_to_list(seasons[..at], last, day) }

    for day in start..min(start + 7, last) { days.push(day) }
  }

  days.sort()
  days.dedup()
  days
}

spec fn is_to_list(seasons: [Int], last: Int, day: Int) -> Bool {
  day == last or (day < last and any start in seasons { start <= day < start + 7 })
}

// They impose every code that a rule gives this day, and have none that no rule does.
pub spec fn combines(restrictions: Restrictions, rules: [Rule], day: Int) -> Bool {
  every code: Code {
    is_given = any rule in rules { gives(rule, day, code) }
    (not is_given or imposes(restrictions, code)) and (not carries(restrictions, code) or is_given)
  }
}

// Adds the rule's codes on each of `days` that it takes. `restrictions[at]` is for `days[at]`.
fn apply(edit restrictions: List<Restrictions>, days: [Int], rule: Rule) {
  proved require restrictions.size == days.size and days.strictly_sorted((a, b) => a < b)

  claim restrictions.size == days.size
  claim every at in 0..days.size {
    if takes(rule.dates, days[at]) {
      restrictions[at] == stricter((old restrictions)[at], rule.codes)
    } else {
      restrictions[at] == (old restrictions)[at]
    }
  }

  start = days.partition_point(day => day < rule.dates.from)
  end = days.partition_point(day => day <= rule.dates.to)
  for at in start..end {
    if rule.dates.has(days[at]) { restrictions[at] = stricter(restrictions[at], rule.codes) }
  }
}

// Whether the calendar's first date is the earliest `from`, and its last is the latest `to`.
pub spec fn has_span_of(calendar: Calendar, rules: [Rule]) -> Bool {
  (every rule in rules {
    (any day: Int { calendar.days.has(day) and day <= rule.dates.from })
      and any day: Int { calendar.days.has(day) and day >= rule.dates.to }
  })
    and every day: Int {
      if calendar.days.has(day) {
        (any rule in rules { rule.dates.from <= day })
          and any rule in rules { day <= rule.dates.to }
      }
    }
}

// Returns the day on which each rule starts, and the day after it ends, in order.
fn seasons_of(rules: [Rule]) -> List<Int> {
  claim are_seasons_of(result, rules)

  (rules.map(rule => Int(rule.dates.from)) + rules.map(rule => rule.dates.to + 1)).sorted()
}

spec fn are_seasons_of(seasons: [Int], rules: [Rule]) -> Bool {
  (every j in 0..seasons.size {
    every i in 0..j { seasons[i] <= seasons[j] }
  })
    and (every rule in rules {
      seasons.has(rule.dates.from) and seasons.has(rule.dates.to + 1)
    })
    and every start in seasons {
      any rule in rules { start == rule.dates.from or start == rule.dates.to + 1 }
    }
}

fn combine_on(days: [Int], rules: [Rule]) -> Map<Int, Restrictions> {
  proved require days.strictly_sorted((a, b) => a < b)

  claim every day: Int { result.has(day) == days.has(day) }
  claim every day: Int {
    if result.get(day) is some(combined) { combines(combined, rules, day) }
  }

  var restrictions = List.filled(days.size, Restrictions {})
  for done, rule in rules {
    invariant every at in 0..days.size { combines(restrictions[at], rules[..done], days[at]) }

    apply(edit restrictions, days, rule)
  }

  Map.of_pairs(List.filled_by(days.size, at => (days[at], restrictions[at])))
}

// No rule starts or ends within a season, so its weeks are all alike.
proof fn weeks_are_alike(seasons: [Int], rules: [Rule], day: Int) {
  require are_seasons_of(seasons, rules)

  spec alike = repeated(seasons, day)
  claim every rule in rules {
    takes(rule.dates, alike) == takes(rule.dates, day)
      and (alike <= rule.dates.to) == (day <= rule.dates.to)
  }

  claim (any start in seasons { start <= alike < start + 7 })
    or (every rule in rules { day < rule.dates.from })
    or every rule in rules { day > rule.dates.to }
}

pub fn calendar_of(rules: [Rule]) -> Calendar {
  proved require every rule in rules { rule.dates.from <= rule.dates.to }

  claim every day: Int { combines(listed(result, day), rules, day) }
  claim has_span_of(result, rules) and is_open_outside(result)

  last = rules.map(rule => rule.dates.to).max() else return Calendar {}
  seasons = seasons_of(rules)
  calendar = Calendar { days: combine_on(days_to_list(seasons, last), rules), seasons }
  prove every day: Int { combines(listed(calendar, day), rules, day) } by {
    weeks_are_alike(calendar.seasons, rules, day)
  }

  prove calendar.days.has(last) and every rule in rules { calendar.days.has(rule.dates.from) }
  prove every day: Int {
    listed(calendar, day) == Restrictions {} or any rule in rules { takes(rule.dates, day) }
  } by {
    has_its_codes(listed(calendar, day))
  }

  calendar
}

// Whether the code is written in some row that takes this day.
pub spec fn is_written(rows: [RuleRow], day: Int, code: Code) -> Bool {
  any row in rows { takes(row.dates, day) and says(row.cell, code) }
}

// Each date imposes every code that's written for it, and has none that isn't.
pub spec fn mean(rows: [RuleRow], calendar: Calendar) -> Bool {
  every day: Int, code: Code {
    (not is_written(rows, day, code) or imposes(listed(calendar, day), code))
      and (not carries(listed(calendar, day), code) or is_written(rows, day, code))
  }
}

pub proof fn calendar_is_as_written(
  numbered: [Numbered<RuleRow>],
  rules: [Rule],
  calendar: Calendar,
) {
  require are_read_as(numbered, rules)
  require every day: Int { combines(listed(calendar, day), rules, day) }

  spec rows = without_lines(numbered)
  claim mean(rows, calendar)

  prove every day: Int, code: Code {
    every at in 0..rows.size {
      if takes(rows[at].dates, day) and says(rows[at].cell, code) {
        imposes(listed(calendar, day), code)
      }
    }
  } by {
    has_its_codes(rules[at].codes)
  }
}

// The rows that are cited for a date's code are just those in which it's written for that date.
pub proof fn cites_what_is_written(
  row: RuleRow,
  rule: Rule,
  restrictions: Restrictions,
  rules: [Rule],
  dated: DatedCode,
) {
  require is_read_as(row, rule), rules.has(rule)
  require combines(restrictions, rules, dated.day), carries(restrictions, dated.code)

  claim gives(rule, dated.day, dated.code)
    == (takes(row.dates, dated.day) and says(row.cell, dated.code))

  has_its_codes(rule.codes)
}

// Rules can't mean two different calendars.
pub proof fn have_one_meaning(rows: [RuleRow], a: Calendar, b: Calendar, day: Int) {
  require mean(rows, a), mean(rows, b)

  claim listed(a, day) == listed(b, day)

  has_its_codes(listed(a, day))
  has_its_codes(listed(b, day))
}

// Rules restrict each date just as the calendar that lists their dates one by one does.
pub proof fn are_like_their_dates(
  rows: [RuleRow],
  ruled: Calendar,
  dated_rows: [Row],
  dated: Calendar,
  day: Int,
) {
  require mean(rows, ruled), describes(dated_rows, dated)
  require every each: Int, code: Code {
    is_written(rows, each, code)
      == any row in dated_rows { row.day == each and says(row.cell, code) }
  }

  claim listed(ruled, day) == listed(dated, day)

  have_one_meaning(rows, ruled, dated, day)
}
