// Reads and writes the cell that holds a rule's days of the week, such as "Wed Fri-Mon".
import time

// Monday is 0.
pub type Weekday = Int where 0 <= it <= 6

// Whether each weekday is included.
pub type Weekdays = [Bool; 7]

pub const every_day: Weekdays = [true; 7]

const names: [Str; 7] = ["Mon", "Tue", "Wed", "Thu", "Fri", "Sat", "Sun"]

pub data NotADay { word: Text }

// Day 0, which is 1970-01-01, was a Thursday.
pub spec fn falls_on(day: Int) -> Int { (day + 3).floor_mod(7) }

pub fn weekday(day: Int) -> Weekday {
  claim result == falls_on(day)

  (day.floor_mod(7) + 3) % 7
}

pub proof fn agrees_with_dates(date: time.Date) {
  claim falls_on(date.day_number()) + 1 == date.weekday()
}

fn weekday_named(word: Str) -> Weekday? {
  names.find_where(name => name.equals_no_case_ascii(word))
}

pub fn read_days(cell: Str) -> Weekdays {
  if cell.is_blank() { return every_day }

  var days = [false; 7]
  for word in cell.words() {
    (start, end) = word.cut('-')
    (some(first), some(last)) = (weekday_named(start), weekday_named(end else start))
      else fail NotADay { word }
    for later in 0..=(last - first).floor_mod(7) { days[(first + later) % 7] = true }
  }

  days
}

pub spec fn days_text(days: Weekdays) -> [u8] {
  opaque
  if days == every_day { return "" }
  range_list(0, 7).filter(at => days[at]).map(at => names[at].bytes).join(" ")
}

pub fn write_days(days: Weekdays) -> Text {
  claim result == days_text(days)

  if days == every_day { return "" }

  var words = List<Str>()
  for at, name in names {
    invariant words == range_list(0, at).filter(done => days[done]).map(done => names[done])

    if days[at] { words.push(name) }
  }

  words.join(" ")
}
