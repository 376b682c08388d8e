// Condenses a calendar into rules, each of which takes as many dates as it can.
import time { DayNumber }
import ./calendar { Calendar, Restrictions }
import ./cells { write_codes }
import ./codes { Code, DatedCode, codes_of }
import ./rules { Dates, RuleRow }
import ./weekdays { every_day, weekday }

// Leaves out the weekdays that none of the dates falls on, unless no day is skipped. So the same
// dates are always written the same way.
fn tidy(dates: Dates) -> Dates {
  if dates.days == every_day { return dates }

  var days = [false; 7]
  for day in dates.from..dates.from + 7 { days[weekday(day)] = dates.has(day) }

  Dates { ..dates, days }
}

// Returns the most dates that one row can take from `from` on, and the latest to end on a tie.
//
// A rule that ends on a given day does best to take every weekday that hasn't yet missed the code.
fn widest_from(left: Set<DatedCode>, from: DayNumber, code: Code) -> Dates {
  var widest = Dates { from, to: from, days: every_day }, most = 1
  var days = every_day, counts = [0; 7], day = Int(from)
  while days[weekday(from)] {
    if not left.has(DatedCode { day, code }) {
      days[weekday(day)] = false
      counts[weekday(day)] = 0
    } else if days[weekday(day)] {
      counts[weekday(day)] += 1
      if counts.sum() >= most {
        (widest, most) = (Dates { from, to: day, days }, counts.sum())
      }
    }

    day += 1
  }

  tidy(widest)
}

fn take_dates(edit left: Set<DatedCode>, from: DayNumber, code: Code) -> Dates {
  dates = widest_from(left, from, code)
  for day in dates.from..dates.to + 1 {
    if dates.has(day) { left.swap_remove(DatedCode { day, code }) }
  }

  dates
}

// In order of date, and then of kind.
fn dated_codes(calendar: Calendar, first: DayNumber, last: DayNumber) -> List<DatedCode> {
  var all = List<DatedCode>()
  for day in first..last + 1 {
    all.append(codes_of(calendar.on(day)).map(code => DatedCode { day, code }))
  }

  all
}

// Returns the rules in order of their first date, and then of their first code.
fn codes_by_dates(all: [DatedCode]) -> Map<Dates, Restrictions> {
  var left = Set.of(all), found = Map<Dates, Restrictions>()
  for dated in all {
    if not left.has(dated) { continue }
    dates = take_dates(edit left, dated.day, dated.code)
    codes.add(edit found.get_or_insert(dates, Restrictions {}), dated.code)
  }

  found
}

// The first row has no codes, and only says which dates the calendar covers.
pub fn condense(calendar: Calendar, first: DayNumber, last: DayNumber) -> List<RuleRow> {
  var found = codes_by_dates(dated_codes(calendar, first, last)).entry_list()
  found.sort_by(rule => (rule.key.from, rule.key.to))

  span = Dates { from: first, to: last, days: every_day }
  var rows: List<RuleRow> = [RuleRow { line: 2, dates: span, cell: "" }]
  for rule in found {
    rows.push(RuleRow { line: rows.size + 2, dates: rule.key, cell: write_codes(rule.value) })
  }

  rows
}
