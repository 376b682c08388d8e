// Reads and writes the CSV files that the chains send, which hold a calendar of codes or patterns.
import csv
import time { Date }
import ./calendar { Calendar, Nights, permits }
import ./cells { has_only_codes }
import ./patterns { Patterns, letters, pattern_for }
import ./rows {
  BadFile, Row, are_by_date, are_patterns, by_date, calendar_in, date_of, day_text, describes,
  patterns_in, spell_out,
}

fn bad_csv(error: csv.ParseError) -> BadFile {
  BadFile { line: error.line, message: "{error.kind.message()}" }
}

// Moves to the next row that has anything in it. A spreadsheet saves an empty row as just commas.
fn next_row(edit reader: csv.Reader) -> Bool {
  while reader.next() {
    if reader.row.any(cell => not cell.is_blank()) { return true }
  }

  false
}

// Returns the columns' names. csv.named_reader won't do, since it refuses a repeated name even
// among the columns that are ignored.
fn read_header(edit reader: csv.Reader) -> List<Text> {
  if next_row(edit reader) { reader.row.map(name => name.trim().lower_ascii()) } else { [] }
}

fn split_rows(text: Str, date_column: Str, cell_column: Str) -> List<Row> {
  var reader = csv.reader(text, ',')
  names = read_header(edit reader)
  (some(date_at), some(cell_at)) = (names.find(date_column), names.find(cell_column))
    else fail BadFile {
      line: reader.line,
      message: "expected the header {date_column},{cell_column}",
    }

  if names.count(name => name == date_column or name == cell_column) > 2 {
    fail csv.ParseError { line: reader.line, kind: :duplicate_column }
  }

  var rows = List<Row>()
  while next_row(edit reader) {
    if reader.row.size != names.size {
      fail csv.ParseError { line: reader.line, kind: :wrong_cell_count }
    }

    written = reader.row[date_at].trim()
    date = Date.parse(written)
      else fail BadFile { line: reader.line, message: "\"{written}\" isn't a date like 2027-03-01" }
    rows.push(Row { line: reader.line, day: date.day_number(), cell: reader.row[cell_at] })
  }

  rows
}

fn read_rows(text: Str, date_column: Str, cell_column: Str) -> List<Row> {
  claim if split_rows(text, date_column, cell_column) returns rows {
    succeeds == rows.all_distinct(row => row.day)
      and if succeeds { is_permutation(result, rows) and are_by_date(result) }
  }

  by_date(split_rows(text, date_column, cell_column) catch csv.ParseError(e) { fail bad_csv(e) })
}

pub fn read_calendar(text: Str) -> Calendar {
  claim if split_rows(text, "date", "codes") returns rows {
    succeeds
        == (rows.all_distinct(row => row.day) and every row in rows { has_only_codes(row.cell) })
      and if succeeds { describes(rows, result) }
  }

  calendar_in(read_rows(text, "date", "codes"))
}

pub fn read_patterns(text: Str) -> Patterns {
  claim if read_rows(text, "arrival", "pattern") returns rows {
    succeeds == are_patterns(rows) and if succeeds { spell_out(rows, result) }
  }

  patterns_in(read_rows(text, "arrival", "pattern"))
}

pub type Contents = calendar(Calendar) | patterns(Patterns)

// Tells the two kinds of file apart by the header.
pub fn read_either(text: Str) -> Contents {
  var reader = csv.reader(text, ',')
  names = read_header(edit reader) catch csv.ParseError(e) { fail bad_csv(e) }
  match (names.has("date") and names.has("codes"), names.has("arrival") and names.has("pattern")) {
    (true, false) => :calendar(read_calendar(text))
    (false, true) => :patterns(read_patterns(text))
    else => fail BadFile {
      line: reader.line,
      message: "expected either the header date,codes or arrival,pattern",
    }
  }
}

pub spec fn calendar_text(rows: [Row]) -> [u8] {
  "date,codes\n" + rows.flat_map(row => day_text(row.day) + "," + row.cell + "\n")
}

pub fn write_calendar(rows: [Row]) -> Text {
  claim result == calendar_text(rows)

  var text = "date,codes\n"
  for row in rows { text.add("{date_of(row.day)},{row.cell}\n") }

  text
}

spec fn pattern_text(calendar: Calendar, arrival: Int, lengths: Int) -> [u8] {
  range_list(1, lengths + 1)
    .map(nights => if permits(calendar, arrival, nights) { u8('Y') } else { u8('N') })
}

pub spec fn patterns_text(calendar: Calendar, first: Int, end: Int, lengths: Int) -> [u8] {
  "arrival,pattern\n" + range_list(first, end).flat_map(arrival => {
    day_text(arrival) + "," + pattern_text(calendar, arrival, lengths) + "\n"
  })
}

// Writes the arrivals from `first` up to `end`.
pub fn write_patterns(calendar: Calendar, first: Int, end: Int, lengths: Nights) -> Text {
  require first <= end

  claim result == patterns_text(calendar, first, end, lengths)

  var text = "arrival,pattern\n"
  for arrival in first..end {
    invariant text == patterns_text(calendar, first, arrival, lengths)

    pattern = letters(pattern_for(calendar, arrival, lengths))
    prove pattern == pattern_text(calendar, arrival, lengths)
    text.add("{date_of(arrival)},{pattern}\n")
  }

  text
}
