// Reads the CSV files that the chains send, which hold a calendar of codes or patterns.
import csv
import time { Date }
import ./calendar { Calendar, Nights, Restrictions }
import ./cells { read_codes }
import ./patterns { Patterns }

pub data BadFile { line: Int, message: Text }

// A row's date and the cell that goes with it.
data Entry { line: Int, day: Int, cell: Text }

pub fn date_of(day: Int) -> Date { Date.from_day_number(day) }

fn bad_csv(error: csv.ParseError) -> BadFile {
  BadFile { line: error.line, message: "{error.kind.message()}" }
}

fn open(text: Str) -> csv.Reader {
  var reader = csv.named_reader(text, ',')
  reader.rename_columns(name => name.trim().lower_ascii())
  reader
}

fn read_rows(text: Str, date_column: Str, cell_column: Str) -> List<Entry> {
  var reader = open(text)
  (some(date_at), some(cell_at)) = (reader.names.find(date_column), reader.names.find(cell_column))
    else fail BadFile { line: 1, message: "expected the header {date_column},{cell_column}" }

  var entries = List<Entry>()
  while reader.next() {
    written = reader.row[date_at].trim()
    date = Date.parse(written)
      else fail BadFile { line: reader.line, message: "\"{written}\" isn't a date like 2027-03-01" }
    entries.push(Entry { line: reader.line, day: date.day_number(), cell: reader.row[cell_at] })
  }

  entries
}

// Returns the entries in order of date.
fn read_entries(text: Str, date_column: Str, cell_column: Str) -> List<Entry> {
  var entries = read_rows(text, date_column, cell_column) catch csv.ParseError(e) {
    fail bad_csv(e)
  }

  entries.sort_by_int(entry => entry.day)
  for at in 1..entries.size {
    earlier = entries[at - 1]
    if entries[at].day == earlier.day {
      message = "{date_of(earlier.day)} is already on line {earlier.line}"
      fail BadFile { line: entries[at].line, message }
    }
  }

  entries
}

fn read_restrictions(entry: Entry) -> Restrictions {
  read_codes(entry.cell) catch bad {
    message = "\"{bad.word}\" isn't a code like MIN3, MAX5, THRU2, CTA, CTD or CLOSED"
    fail BadFile { line: entry.line, message }
  }
}

pub fn read_calendar(text: Str) -> Calendar {
  var calendar = Calendar {}
  for entry in read_entries(text, "date", "codes") {
    calendar.days[entry.day] = read_restrictions(entry)
  }

  calendar
}

fn read_pattern(entry: Entry) -> List<Bool> {
  written = entry.cell.trim()
  upper = written.upper_ascii()
  if upper.is_empty() or not upper.bytes.all(letter => letter is 'Y' | 'N') {
    fail BadFile { line: entry.line, message: "\"{written}\" isn't a pattern like NNYYYNY" }
  }

  upper.bytes.map(letter => letter == 'Y')
}

// A missing date or letter is refused, because taking it for either Y or N would be a guess.
pub fn read_patterns(text: Str) -> Patterns {
  entries = read_entries(text, "arrival", "pattern")
  first = entries.first() else fail BadFile { line: 1, message: "no patterns follow the header" }
  lengths = Nights.of(read_pattern(first).size)
    else fail BadFile { line: first.line, message: "the pattern is longer than any stay can be" }

  var rows = List<List<Bool>>()
  for at, entry in entries {
    if entry.day != first.day + at {
      message = "there's no pattern for {date_of(first.day + at)}, which comes before this one"
      fail BadFile { line: entry.line, message }
    }

    row = read_pattern(entry)
    if row.size != lengths {
      message = "the pattern's length is {row.size}, but on line {first.line} it's {lengths}"
      fail BadFile { line: entry.line, message }
    }

    rows.push(row)
  }

  Patterns { first: first.day, lengths, rows }
}

pub type Contents = calendar(Calendar) | patterns(Patterns)

// Tells the two kinds of file apart by the header.
pub fn read_either(text: Str) -> Contents {
  reader = open(text) catch csv.ParseError(e) { fail bad_csv(e) }
  match (reader.names.has("codes"), reader.names.has("pattern")) {
    (true, false) => :calendar(read_calendar(text))
    (false, true) => :patterns(read_patterns(text))
    else => fail BadFile {
      line: 1,
      message: "expected either the header date,codes or arrival,pattern",
    }
  }
}
