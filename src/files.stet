// Reads and writes the CSV files that the chains send, which hold a calendar of codes or patterns.
import csv
import time { Date, DayNumber }
import ./calendar { Calendar, Nights, permits }
import ./cells { has_only_codes, is_all_codes }
import ./day_numbers { date_of, day_text }
import ./patterns { Patterns, letters, pattern_for }
import ./rows {
  BadFile, Row, are_by_date, are_patterns, by_date, calendar_in, describes, has_dated_arrivals,
  patterns_in, spell_out,
}
import ./rules { Dates, Rule, RuleRow, are_read_as, calendar_of, is_a_rule, rules_in }
import ./weekdays { days_text, read_days, write_days }

fn bad_csv(error: csv.ParseError) -> BadFile {
  BadFile { line: error.line, message: "{error.kind.message()}" }
}

// Moves to the next row that has anything in it. A spreadsheet saves an empty row as just commas.
fn next_row(edit reader: csv.Reader) -> Bool {
  while reader.next() {
    if reader.row.any(cell => not cell.is_blank()) { return true }
  }

  false
}

// Returns the columns' names. csv.named_reader won't do, since it refuses a repeated name even
// among the columns that are ignored.
fn read_header(edit reader: csv.Reader) -> List<Text> {
  if next_row(edit reader) { reader.row.map(name => name.trim().lower_ascii()) } else { [] }
}

// Returns where each of the wanted columns is among the header's names.
fn find_columns(names: [Text], wanted: [Str], line: Size) -> List<Int> {
  columns = wanted.map(column => {
    names.find(column) else fail BadFile { line, message: "expected the header {wanted.join(",")}" }
  })

  if names.count(name => wanted.has(name)) > wanted.size {
    fail csv.ParseError { line, kind: :duplicate_column }
  }

  columns
}

fn next_whole_row(edit reader: csv.Reader, width: Int) -> Bool {
  if not next_row(edit reader) { return false }
  if reader.row.size != width {
    fail csv.ParseError { line: reader.line, kind: :wrong_cell_count }
  }

  true
}

fn read_day(cell: Str, line: Int) -> DayNumber {
  written = cell.trim()
  date = Date.parse(written)
    else fail BadFile { line, message: "\"{written}\" isn't a date like 2027-03-01" }
  date.day_number()
}

// Returns the column just after `codes`, if that one is ignored and `codes` isn't.
fn ignored_after_codes(names: [Text], wanted: [Str]) -> Int? {
  if not wanted.has("codes") { return none }
  next = (try names.find("codes")) + 1
  if wanted.has(try names.get(next)) { none } else { next }
}

// A code that's typed after a comma lands in the next cell, where it would be lost.
fn refuse_stray_codes(cell: Str, line: Int) {
  if not is_all_codes(cell) { return }
  advice = "codes share one cell, with spaces between"
  fail BadFile { line, message: "\"{cell.trim()}\" is in a column that's ignored: {advice}" }
}

fn split_rows(text: Str, date_column: Str, cell_column: Str) -> List<Row> {
  var reader = csv.reader(text, ',')
  names = read_header(edit reader)
  wanted = [date_column, cell_column]
  at = find_columns(names, wanted, reader.line)
  after_codes = ignored_after_codes(names, wanted)

  var rows = List<Row>()
  while next_whole_row(edit reader, names.size) {
    line = reader.line
    day = read_day(reader.row[at[0]], line)
    if after_codes is some(column) { refuse_stray_codes(reader.row[column], line) }
    rows.push(Row { line, day, cell: reader.row[at[1]] })
  }

  rows
}

const rule_columns: [Str; 4] = ["from", "to", "days", "codes"]

fn split_rules(text: Str) -> List<RuleRow> {
  var reader = csv.reader(text, ',')
  names = read_header(edit reader)
  at = find_columns(names, rule_columns, reader.line)
  after_codes = ignored_after_codes(names, rule_columns)

  var rows = List<RuleRow>()
  while next_whole_row(edit reader, names.size) {
    line = reader.line
    from = read_day(reader.row[at[0]], line)
    to = read_day(reader.row[at[1]], line)
    days = read_days(reader.row[at[2]]) catch bad {
      message = "\"{bad.word}\" isn't a day like Fri, or a range like Fri-Mon"
      fail BadFile { line, message }
    }

    if after_codes is some(column) { refuse_stray_codes(reader.row[column], line) }
    rows.push(RuleRow { line, dates: Dates { from, to, days }, cell: reader.row[at[3]] })
  }

  rows
}

fn read_rows(text: Str, date_column: Str, cell_column: Str) -> List<Row> {
  claim if split_rows(text, date_column, cell_column) returns rows {
    succeeds == rows.all_distinct(row => row.day)
      and if succeeds { is_permutation(result, rows) and are_by_date(result) }
  }

  by_date(split_rows(text, date_column, cell_column) catch csv.ParseError(e) { fail bad_csv(e) })
}

pub fn read_calendar(text: Str) -> Calendar {
  claim if split_rows(text, "date", "codes") returns rows {
    succeeds
        == (rows.all_distinct(row => row.day) and every row in rows { has_only_codes(row.cell) })
      and if succeeds { describes(rows, result) }
  }

  calendar_in(read_rows(text, "date", "codes"))
}

pub fn read_patterns(text: Str) -> Patterns {
  claim if succeeds { has_dated_arrivals(result) }
  claim if read_rows(text, "arrival", "pattern") returns rows {
    succeeds == are_patterns(rows) and if succeeds { spell_out(rows, result) }
  }

  patterns_in(read_rows(text, "arrival", "pattern"))
}

fn read_rules(text: Str) -> List<Rule> {
  claim if split_rules(text) returns rows {
    succeeds == (every row in rows { is_a_rule(row) }) and if succeeds { are_read_as(rows, result) }
  }

  rules_in(split_rules(text) catch csv.ParseError(e) { fail bad_csv(e) })
}

// A header that has only some of the columns for rules counts, so that it's told what it lacks.
fn is_for_rules(names: [Text], line: Int) -> Bool {
  if names.has("date") and rule_columns.all(column => names.has(column)) {
    message = "the file could be either form of calendar, since it has both date and from,to,days"
    fail BadFile { line, message }
  }

  not names.has("date") and names.any(name => name is "from" | "to" | "days")
}

// Reads a calendar that's written either date by date or as rules.
pub fn read_any_calendar(text: Str) -> Calendar {
  var reader = csv.reader(text, ',')
  names = read_header(edit reader) catch csv.ParseError(e) { fail bad_csv(e) }
  if is_for_rules(names, reader.line) { calendar_of(read_rules(text)) } else { read_calendar(text) }
}

pub type Contents = calendar(Calendar) | rules(List<Rule>) | patterns(Patterns)

// Tells the kinds of file apart by the header.
pub fn read_either(text: Str) -> Contents {
  var reader = csv.reader(text, ',')
  names = read_header(edit reader) catch csv.ParseError(e) { fail bad_csv(e) }
  is_rules = is_for_rules(names, reader.line)
  columns: List<Str> = if is_rules { copy rule_columns[..] } else { ["date", "codes"] }
  match (columns.all(column => names.has(column)), names.has("arrival") and names.has("pattern")) {
    (true, false) if is_rules => :rules(read_rules(text))
    (true, false) => :calendar(read_calendar(text))
    (false, true) => :patterns(read_patterns(text))
    else => fail BadFile {
      line: reader.line,
      message: "expected either the header {columns.join(",")} or arrival,pattern",
    }
  }
}

pub spec fn calendar_text(rows: [Row]) -> [u8] {
  "date,codes\n" + rows.flat_map(row => day_text(row.day) + "," + row.cell + "\n")
}

pub fn write_calendar(rows: [Row]) -> Text {
  claim result == calendar_text(rows)

  var text = "date,codes\n"
  for row in rows { text.add("{date_of(row.day)},{row.cell}\n") }

  text
}

pub spec fn rules_text(rows: [RuleRow]) -> [u8] {
  "from,to,days,codes\n" + rows.flat_map(row => {
    day_text(row.dates.from)
      + ","
      + day_text(row.dates.to)
      + ","
      + days_text(row.dates.days)
      + ","
      + row.cell
      + "\n"
  })
}

pub fn write_rules(rows: [RuleRow]) -> Text {
  claim result == rules_text(rows)

  var text = "from,to,days,codes\n"
  for row in rows {
    Dates { from, to, days } = row.dates
    text.add("{date_of(from)},{date_of(to)},{write_days(days)},{row.cell}\n")
  }

  text
}

spec fn pattern_text(calendar: Calendar, arrival: Int, lengths: Int) -> [u8] {
  range_list(1, lengths + 1)
    .map(nights => if permits(calendar, arrival, nights) { u8('Y') } else { u8('N') })
}

pub spec fn patterns_text(calendar: Calendar, first: Int, end: Int, lengths: Int) -> [u8] {
  "arrival,pattern\n" + range_list(first, end).flat_map(arrival => {
    day_text(arrival) + "," + pattern_text(calendar, arrival, lengths) + "\n"
  })
}

// Writes the arrivals from `first` up to `end`.
pub fn write_patterns(calendar: Calendar, first: Int, end: Int, lengths: Nights) -> Text {
  require first <= end

  claim result == patterns_text(calendar, first, end, lengths)

  var text = "arrival,pattern\n"
  for arrival in first..end {
    invariant text == patterns_text(calendar, first, arrival, lengths)

    pattern = letters(pattern_for(calendar, arrival, lengths))
    prove pattern == pattern_text(calendar, arrival, lengths)
    text.add("{date_of(arrival)},{pattern}\n")
  }

  text
}
