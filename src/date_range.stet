// The range of dates that a command is asked about.
import time { Date }
import ./calendar { Calendar }
import ./day_numbers { date_of }
import ./report { BadRequest }

// The dates of --from and --to, both included. Each command has its own default for a missing end.
pub data DateRange { from: Date? = none, to: Date? = none }

pub spec fn is_in_range(range: DateRange, day: Int) -> Bool {
  (if range.from is some(date) { date.day_number() <= day })
    and if range.to is some(date) { day <= date.day_number() }
}

pub fn refuse_if_backward(first: Int, last: Int) {
  if first > last {
    fail BadRequest { message: "there are no dates from {date_of(first)} to {date_of(last)}" }
  }
}

// Whether these are the days that were asked for, or else the calendar's first and last.
pub spec fn spans(range: DateRange, calendar: Calendar, first: Int, last: Int) -> Bool {
  starts = if range.from is some(date) {
    first == date.day_number()
  } else {
    calendar.days.has(first) and every day: Int { day >= first or not calendar.days.has(day) }
  }

  ends = if range.to is some(date) {
    last == date.day_number()
  } else {
    calendar.days.has(last) and every day: Int { day <= last or not calendar.days.has(day) }
  }

  starts and ends and first <= last
}

// Returns the first and the last day.
pub fn DateRange.days_in(self, calendar: Calendar) -> (Int, Int) {
  claim succeeds == any first: Int, last: Int { spans(self, calendar, first, last) }
  claim if succeeds { spans(self, calendar, result.0, result.1) }

  first = @from?.day_number() else calendar.first_day()
  last = @to?.day_number() else calendar.last_day()
  (some(from), some(to)) = (first, last)
    else fail BadRequest { message: "the calendar has no dates, so give --from and --to" }
  refuse_if_backward(from, to)
  prove spans(self, calendar, from, to)
  (from, to)
}
