// Reads the CSV files that the chains send.
import csv
import time { Date }
import ./calendar { Calendar, Restrictions }
import ./codes { Code }

pub data BadFile { line: Int, message: Text }

// A row's date and the cell that goes with it.
data Entry { line: Int, day: Int, cell: Text }

pub fn date_of(day: Int) -> Date { Date.from_day_number(day) }

// Returns the entries in order of date.
fn read_entries(text: Str, date_column: Str, cell_column: Str) -> List<Entry> {
  var reader = csv.named_reader(text, ',')
  reader.rename_columns(name => name.trim().lower_ascii())
  (some(date_at), some(cell_at)) = (reader.names.find(date_column), reader.names.find(cell_column))
    else fail BadFile { line: 1, message: "expected the header {date_column},{cell_column}" }

  var entries = List<Entry>()
  while reader.next() {
    written = reader.row[date_at].trim()
    date = Date.parse(written)
      else fail BadFile { line: reader.line, message: "\"{written}\" isn't a date like 2027-03-01" }
    entries.push(Entry { line: reader.line, day: date.day_number(), cell: reader.row[cell_at] })
  }

  entries.sort_by_int(entry => entry.day)
  for at in 1..entries.size {
    earlier = entries[at - 1]
    if entries[at].day == earlier.day {
      message = "{date_of(earlier.day)} is already on line {earlier.line}"
      fail BadFile { line: entries[at].line, message }
    }
  }

  entries
}

fn read_restrictions(entry: Entry) -> Restrictions {
  var date = Restrictions {}
  for word in entry.cell.words() {
    code = Code.parse(word) else {
      message = "\"{word}\" isn't a code like MIN3, MAX5, THRU2, CTA, CTD or CLOSED"
      fail BadFile { line: entry.line, message }
    }

    codes.add(edit date, code)
  }

  date
}

pub fn read_calendar(text: Str) -> Calendar {
  entries = read_entries(text, "date", "codes") catch csv.ParseError(e) {
    fail BadFile { line: e.line, message: "{e.kind.message()}" }
  }

  var calendar = Calendar {}
  for entry in entries { calendar.days[entry.day] = read_restrictions(entry) }
  calendar
}
