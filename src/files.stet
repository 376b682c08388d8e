// Reads and writes the CSV files that the chains send, which hold a calendar of codes or patterns.
import csv
import time { Date, DayNumber }
import ./calendar { Calendar, Nights, permits }
import ./cells { has_only_codes, is_all_codes }
import ./day_numbers { date_of, day_text }
import ./header { FileKind, Header }
import ./patterns { Patterns, letters, pattern_for }
import ./rows {
  BadFile, Numbered, Row, are_by_date, are_patterns, by_date, calendar_in, describes,
  has_dated_arrivals, patterns_in, spell_out, without_lines,
}
import ./rules { Dates, Rule, RuleRow, are_read_as, calendar_of, is_a_rule, rules_in }
import ./weekdays { days_text, read_days, write_days }

fn bad_csv(error: csv.ParseError) -> BadFile {
  BadFile { line: error.line, message: "{error.kind.message()}" }
}

// Moves to the next row that has anything in it. A spreadsheet saves an empty row as just commas.
fn next_row(edit reader: csv.Reader) -> Bool {
  while reader.next() {
    if reader.row.any(cell => not cell.is_blank()) { return true }
  }

  false
}

// csv.named_reader won't do, since it refuses a repeated name even among the columns that are
// ignored.
fn read_header(edit reader: csv.Reader) -> Header {
  if not next_row(edit reader) { return Header { line: reader.line, names: [] } }
  Header { line: reader.line, names: reader.row.map(name => name.trim().lower_ascii()) }
}

fn header_of(text: Str) -> Header {
  var reader = csv.reader(text, ',')
  read_header(edit reader) catch csv.ParseError(e) { fail bad_csv(e) }
}

fn next_whole_row(edit reader: csv.Reader, width: Int) -> Bool {
  if not next_row(edit reader) { return false }
  if reader.row.size != width {
    fail csv.ParseError { line: reader.line, kind: :wrong_cell_count }
  }

  true
}

fn read_day(cell: Str, line: Int) -> DayNumber {
  written = cell.trim()
  date = Date.parse(written)
    else fail BadFile { line, message: "\"{written}\" isn't a date like 2027-03-01" }
  date.day_number()
}

// A code that's typed after a comma lands in the next cell, where it would be lost.
fn refuse_stray_codes(cell: Str, line: Int) {
  if not is_all_codes(cell) { return }
  advice = "codes share one cell, with spaces between"
  fail BadFile { line, message: "\"{cell.trim()}\" is in a column that's ignored: {advice}" }
}

// Reads each row below the header. `read_row` gets the row's line, its cells, and where each of the
// kind's columns is among them.
fn split<T: Owned>(
  text: Str,
  kind: FileKind,
  read_row: fn(Int, [Text], [Int]) -> T fails BadFile,
) -> List<Numbered<T>> {
  var reader = csv.reader(text, ',')
  header = read_header(edit reader)
  positions = header.find_columns(kind)
  after_codes = header.ignored_after_codes(kind, positions)

  var rows = List<Numbered<T>>()
  while next_whole_row(edit reader, header.names.size) {
    line = reader.line
    rows.push(Numbered { line, row: read_row(line, reader.row, positions) })
    if after_codes is some(column) { refuse_stray_codes(reader.row[column], line) }
  }

  rows
}

// This is for dated rows and for patterns, which both have a date and one more cell.
fn split_rows(text: Str, kind: FileKind) -> List<Numbered<Row>> {
  split(text, kind, (line, cells, at) => {
    Row { day: read_day(cells[at[0]], line), cell: cells[at[1]] }
  })
}

fn split_rules(text: Str) -> List<Numbered<RuleRow>> {
  split(text, :rules, (line, cells, at) => {
    from = read_day(cells[at[0]], line)
    to = read_day(cells[at[1]], line)
    days = read_days(cells[at[2]]) catch bad {
      message = "\"{bad.word}\" isn't a day like Fri, or a range like Fri-Mon"
      fail BadFile { line, message }
    }

    RuleRow { dates: Dates { from, to, days }, cell: cells[at[3]] }
  })
}

fn read_rows(text: Str, kind: FileKind) -> List<Numbered<Row>> {
  claim if split_rows(text, kind) returns numbered {
    succeeds == numbered.all_distinct(each => each.row.day)
      and if succeeds {
        is_permutation(result, numbered) and are_by_date(without_lines(result))
      }
  }

  by_date(split_rows(text, kind) catch csv.ParseError(e) { fail bad_csv(e) })
}

pub fn read_dated(text: Str) -> Calendar {
  claim if split_rows(text, :dated) returns numbered {
    rows = without_lines(numbered)
    succeeds
        == (rows.all_distinct(row => row.day) and every row in rows { has_only_codes(row.cell) })
      and if succeeds { describes(rows, result) }
  }

  calendar_in(read_rows(text, :dated))
}

fn read_rules(text: Str) -> List<Rule> {
  claim if split_rules(text) returns numbered {
    succeeds == (every each in numbered { is_a_rule(each.row) })
      and if succeeds { are_read_as(numbered, result) }
  }

  rules_in(split_rules(text) catch csv.ParseError(e) { fail bad_csv(e) })
}

pub fn read_patterns(text: Str) -> Patterns {
  claim if succeeds { has_dated_arrivals(result) }
  claim if read_rows(text, :patterns) returns numbered {
    rows = without_lines(numbered)
    succeeds == are_patterns(rows) and if succeeds { spell_out(rows, result) }
  }

  patterns_in(read_rows(text, :patterns))
}

// Reads either form of calendar.
pub fn read_calendar(text: Str) -> Calendar {
  form = header_of(text).choose_form()
  if form is :rules { calendar_of(read_rules(text)) } else { read_dated(text) }
}

pub type Contents = dated(Calendar) | rules(List<Rule>) | patterns(Patterns)

// Reads any of the three kinds of file.
pub fn read_any(text: Str) -> Contents {
  match header_of(text).choose_kind() {
    :dated => :dated(read_dated(text))
    :rules => :rules(read_rules(text))
    :patterns => :patterns(read_patterns(text))
  }
}

pub spec fn calendar_text(rows: [Row]) -> [u8] {
  "date,codes\n" + rows.flat_map(row => day_text(row.day) + "," + row.cell + "\n")
}

pub fn write_calendar(rows: [Row]) -> Text {
  claim result == calendar_text(rows)

  var text = "date,codes\n"
  for row in rows { text.add("{date_of(row.day)},{row.cell}\n") }

  text
}

pub spec fn rules_text(rows: [RuleRow]) -> [u8] {
  "from,to,days,codes\n" + rows.flat_map(row => {
    day_text(row.dates.from)
      + ","
      + day_text(row.dates.to)
      + ","
      + days_text(row.dates.days)
      + ","
      + row.cell
      + "\n"
  })
}

pub fn write_rules(rows: [RuleRow]) -> Text {
  claim result == rules_text(rows)

  var text = "from,to,days,codes\n"
  for row in rows {
    Dates { from, to, days } = row.dates
    text.add("{date_of(from)},{date_of(to)},{write_days(days)},{row.cell}\n")
  }

  text
}

spec fn pattern_text(calendar: Calendar, arrival: Int, lengths: Int) -> [u8] {
  range_list(1, lengths + 1)
    .map(nights => if permits(calendar, arrival, nights) { u8('Y') } else { u8('N') })
}

pub spec fn patterns_text(calendar: Calendar, first: Int, end: Int, lengths: Int) -> [u8] {
  "arrival,pattern\n" + range_list(first, end).flat_map(arrival => {
    day_text(arrival) + "," + pattern_text(calendar, arrival, lengths) + "\n"
  })
}

// Writes the arrivals from `first` up to `end`.
pub fn write_patterns(calendar: Calendar, first: Int, end: Int, lengths: Nights) -> Text {
  require first <= end

  claim result == patterns_text(calendar, first, end, lengths)

  var text = "arrival,pattern\n"
  for arrival in first..end {
    invariant text == patterns_text(calendar, first, arrival, lengths)

    pattern = letters(pattern_for(calendar, arrival, lengths))
    prove pattern == pattern_text(calendar, arrival, lengths)
    text.add("{date_of(arrival)},{pattern}\n")
  }

  text
}
