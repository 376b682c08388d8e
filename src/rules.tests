import ./cells { read_codes, write_codes }
import ./weekdays { read_days }

// Day 4 is a Monday.
fn rule(from: DayNumber, to: DayNumber, days: Str, cell: Str) -> Rule {
  Rule { line: 2, dates: Dates { from, to, days: read_days(days) }, codes: read_codes(cell) }
}

// The codes on the days from 3 to 12.
fn codes_by_day(rules: [Rule]) -> Text {
  calendar = calendar_of(rules)
  List.filled_by(10, at => write_codes(calendar.on(3 + at))).join(",")
}

test "a rule gives its codes to its weekdays, on both of its ends and no further" {
  expect codes_by_day([rule(4, 11, "", "CTA")]) == ",CTA,CTA,CTA,CTA,CTA,CTA,CTA,CTA,"
  expect codes_by_day([rule(4, 11, "Sun-Tue", "CTA")]) == ",CTA,CTA,,,,,CTA,CTA,"
  expect codes_by_day([]) == ",,,,,,,,,"
}

test "where rules overlap, all apply, in whichever order" {
  (a, b) = (rule(4, 6, "", "MIN2 MAX4"), rule(6, 7, "", "CTD MIN3 MAX5"))
  expect codes_by_day(each([a, b, a], [b, a, b]))
    == ",MIN2 MAX4,MIN2 MAX4,CTD MIN3 MAX4,CTD MIN3 MAX5,,,,,"
}

test "the calendar spans its rules, whatever their days and codes" {
  calendar = calendar_of([rule(5, 90, "Mon", "CTA"), rule(-20, 5, "Sat", "")])
  expect calendar.first_day() == -20 and calendar.last_day() == 90
}

test "a rule over every date that there is needs only a week and a day" (day: DayNumber) {
  calendar = calendar_of([rule(-719_528, 2_932_896, "Fri", "CTD")])
  expect calendar.days.size == 8
  expect calendar.on(day).no_departure == (time.Date.from_day_number(day).weekday() == 5)
  expect not calendar.on(-719_529).no_departure and not calendar.on(2_932_903).no_departure
}
