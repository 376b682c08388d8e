// Condenses a calendar into rules, each of which takes as many dates as it can.
import time { DayNumber }
import ./calendar { Calendar, Restrictions, is_within, listed }
import ./cells { needs_no_quotes, write_codes }
import ./codes { Code, DatedCode, carries, codes_of, has_code, has_its_codes, imposes }
import ./rules { Dates, RuleRow, is_a_rule, is_written, mean, takes }
import ./weekdays { every_day, falls_on, weekday }

// Leaves out the weekdays that none of the dates falls on, unless no day is skipped. So the same
// dates are always written the same way.
fn tidy(dates: Dates) -> Dates {
  claim result.from == dates.from and every day: Int { takes(result, day) == takes(dates, day) }

  if dates.days == every_day { return dates }

  var days = dates.days
  for day in dates.to + 1..dates.from + 7 { days[weekday(day)] = false }

  Dates { ..dates, days }
}

// Whether they begin with their `from`, and the code is left on each of them.
spec fn are_left(dates: Dates, left: Set<DatedCode>, code: Code) -> Bool {
  takes(dates, dates.from) and every day: Int {
    if takes(dates, day) { left.has(DatedCode { day, code }) }
  }
}

// Returns the most dates that one row can take from `from` on, and the latest to end on a tie.
//
// A rule that ends on a given day does best to take every weekday that hasn't yet missed the code.
fn widest_from(left: Set<DatedCode>, from: DayNumber, code: Code) -> Dates {
  proved require left.has(DatedCode { day: from, code })

  claim result.from == from and are_left(result, left, code)

  var widest = Dates { from, to: from, days: every_day }, most = 1
  var days = every_day, counts = [0; 7], day = Int(from)
  while days[weekday(from)] {
    invariant day >= from and widest.from == from and are_left(widest, left, code)
    invariant every done in from..day {
      if days[falls_on(done)] { left.has(DatedCode { day: done, code }) }
    }

    if not left.has(DatedCode { day, code }) {
      days[weekday(day)] = false
      counts[weekday(day)] = 0
    } else if days[weekday(day)] {
      counts[weekday(day)] += 1
      if counts.sum() >= most {
        (widest, most) = (Dates { from, to: day, days }, counts.sum())
      }
    }

    day += 1
  }

  tidy(widest)
}

fn take_dates(edit left: Set<DatedCode>, from: DayNumber, code: Code) -> Dates {
  proved require left.has(DatedCode { day: from, code })

  claim result.from == from and are_left(result, old left, code)
  claim every dated: DatedCode {
    left.has(dated)
      == ((old left).has(dated) and not (dated.code == code and takes(result, dated.day)))
  }

  dates = widest_from(left, from, code)
  for day in dates.from..dates.to + 1 {
    invariant every dated: DatedCode {
      left.has(dated)
        == ((old left).has(dated)
          and not (dated.code == code and dated.day < day and takes(dates, dated.day)))
    }

    if dates.has(day) { left.swap_remove(DatedCode { day, code }) }
  }

  dates
}

// In order of date, and then of kind.
fn dated_codes(calendar: Calendar, first: DayNumber, last: DayNumber) -> List<DatedCode> {
  claim every dated: DatedCode {
    result.has(dated) == (first <= dated.day <= last and has_code(calendar, dated))
  }

  var all = List<DatedCode>()
  for day in first..last + 1 {
    invariant every dated: DatedCode {
      all.has(dated) == (first <= dated.day < day and has_code(calendar, dated))
    }

    all.append(codes_of(calendar.on(day)).map(code => DatedCode { day, code }))
  }

  all
}

// Whether the calendar has each of these codes on each of these dates, and there is such a date.
spec fn is_part_of(calendar: Calendar, dates: Dates, given: Restrictions) -> Bool {
  takes(dates, dates.from) and every day: Int, code: Code {
    if takes(dates, day) and carries(given, code) { carries(listed(calendar, day), code) }
  }
}

spec fn is_found(found: Map<Dates, Restrictions>, dated: DatedCode) -> Bool {
  any dates: Dates {
    found.get(dates) is some(given) and takes(dates, dated.day) and imposes(given, dated.code)
  }
}

// Returns the rules in order of their first date, and then of their first code.
fn codes_by_dates(
  calendar: Calendar,
  first: DayNumber,
  last: DayNumber,
) -> Map<Dates, Restrictions> {
  claim every dates, given in result { is_part_of(calendar, dates, given) }
  claim every dated: DatedCode {
    if first <= dated.day <= last and has_code(calendar, dated) { is_found(result, dated) }
  }

  all = dated_codes(calendar, first, last)
  var left = Set.of(all), found = Map<Dates, Restrictions>()
  for at, dated in all {
    invariant every dates, given in found { is_part_of(calendar, dates, given) }
    invariant every other: DatedCode {
      if left.has(other) { has_code(calendar, other) }
    }

    invariant every done in all[..at] { not left.has(done) }
    invariant every other in all { left.has(other) or is_found(found, other) }

    if not left.has(dated) { continue }
    dates = take_dates(edit left, dated.day, dated.code)
    codes.add(edit found.get_or_insert(dates, Restrictions {}), dated.code)
  }

  found
}

// Whether the rows can be read back, begin with a bare one from `first` to `last`, and give each
// date just the codes that the calendar has on it.
pub spec fn are_rules_for(rows: [RuleRow], calendar: Calendar, first: Int, last: Int) -> Bool {
  rows.size > 0
    and rows[0].dates.from == first
    and rows[0].dates.to == last
    and rows[0].dates.days == every_day
    and rows[0].cell.size == 0
    and (every row in rows { is_a_rule(row) and needs_no_quotes(row.cell) })
    and every day: Int, code: Code {
      is_written(rows, day, code) == carries(listed(calendar, day), code)
    }
}

// The first row has no codes, and only says which dates the calendar covers.
pub fn condense(calendar: Calendar, first: DayNumber, last: DayNumber) -> List<RuleRow> {
  proved require first <= last and is_within(calendar, first, last + 1)

  claim are_rules_for(result, calendar, first, last) and mean(result, calendar)

  // The sort is stable, so rules with the same ends stay in order of their first code.
  found = codes_by_dates(calendar, first, last)
    .entry_list()
    .sorted_by(rule => (rule.key.from, rule.key.to))

  span = Dates { from: first, to: last, days: every_day }
  var rows: List<RuleRow> = [RuleRow { dates: span, cell: "" }]
  prove takes(span, first)
  prove every rule in found { is_part_of(calendar, rule.key, rule.value) }
  prove every day: Int, code: Code {
    if carries(listed(calendar, day), code) {
      any rule in found { takes(rule.key, day) and carries(rule.value, code) }
    }
  } by {
    prove has_code(calendar, DatedCode { day, code })
    prove every rule in found {
      if takes(rule.key, day) and imposes(rule.value, code) { carries(rule.value, code) }
    } by {
      has_its_codes(rule.value)
    }
  }

  for at, rule in found {
    invariant rows.size > 0 and rows[0].dates == span and rows[0].cell.size == 0
    invariant every row in rows { is_a_rule(row) and needs_no_quotes(row.cell) }
    invariant every day: Int, code: Code {
      is_written(rows, day, code)
        == any done in found[..at] { takes(done.key, day) and carries(done.value, code) }
    }

    rows.push(RuleRow { dates: rule.key, cell: write_codes(rule.value) })
  }

  rows
}
