import ./calendar { Restrictions }
import ./model { Plan }
import ./rows { rows_for }

// Returns the line and the message with which `read_file` refuses the text, or else "none".
fn problem<T>(read_file: fn(Str) -> T fails BadFile, text: Str) -> Text {
  _ = read_file(text) catch e { return "{e.line}: {e.message}" }
  "none"
}

// `first_stray` is the first of the cells to hold only codes, in a column that's ignored.
data Column { name: Text, cells: List<Text>, first_stray: Int? = none }

fn sheet_of(columns: [Column]) -> Text {
  lines = List.filled_by(columns.first()?.cells.size else 1, row => {
    columns.map(column => column.cells[row]).join(",")
  })

  "{columns.map(column => column.name).join(",")}\n{lines.join("\n")}\n"
}

// Returns the line of a calendar's sheet that's refused for the cell after its codes, if any is.
fn stray_line(columns: [Column]) -> Int? {
  codes_at = columns.find_where(column => column.name == "codes") else panic("it's a calendar")
  (try (try columns.get(codes_at + 1)).first_stray) + 2
}

test "a calendar may come from a spreadsheet, in any order" {
  text = "\u{feff}Note, Codes ,Date\r\n\"a, b\",min3  CTD,1970-01-03\r\n\r\n,, 1970-01-01\r\n"
  expect read_dated(text).days
    == Map.of_pairs([(0, Restrictions {}), (2, Restrictions { min_stay: 3, no_departure: true })])
}

test "a spreadsheet's empty row is skipped, like a blank line" {
  expect read_dated("date,codes\n1970-01-01,CTA\n,\n").days
    == Map.of_pairs([(0, Restrictions { no_arrival: true })])
}

test "a row with anything in it needs a date" {
  row = each(",CTA,", ",,closed for Easter")
  expect problem(read_dated, "date,codes,note\n{row}\n") == `2: "" isn't a date like 2027-03-01`
}

test "a mistake in a calendar is reported with its line" {
  expect problem(read_dated, "2027-03-01,CTA\n") == "1: expected the header date,codes"
  expect problem(read_dated, ",\n\nday,codes\n") == "3: expected the header date,codes"
  expect problem(read_dated, "") == "1: expected the header date,codes"
  expect problem(read_dated, "date,codes\n2027-02-29,CTA\n")
    == `2: "2027-02-29" isn't a date like 2027-03-01`
  expect problem(read_dated, "date,codes\n\n2027-03-01,MIN 3\n")
    == `3: "MIN" isn't a code like MIN3, MAX5, THRU2, CTA, CTD or CLOSED`
  expect problem(read_dated, "date,codes\n2027-03-01,CTA\n2027-03-02,\n2027-03-01,CTD\n")
    == "4: 2027-03-01 is already on line 2"
}

test "a code after a comma is refused, and not lost" {
  expect problem(read_dated, "date,codes\n2027-03-01,CTA,CTD\n")
    == "2: a row has a different number of cells than the header"
}

test "a row that's cut short is refused" {
  expect problem(read_dated, "date,codes\n2027-03-01,CTA\n2027-03-02")
    == "3: a row has a different number of cells than the header"
}

test "patterns may be in any order and either case" {
  expect read_patterns("arrival,pattern\n1970-01-03, yn\n1970-01-02,NY\n")
    == Patterns { first: 1, lengths: 2, rows: [[false, true], [true, false]] }
}

test "a mistake in patterns is reported with its line" {
  expect problem(read_patterns, "arrival,pattern\n") == "1: no patterns follow the header"
  expect problem(read_patterns, "arrival,pattern\n2027-03-01,\n")
    == `2: "" isn't a pattern like NNYYYNY`
  expect problem(read_patterns, "arrival,pattern\n2027-03-01,YY\n2027-03-02,Y1\n")
    == `3: "Y1" isn't a pattern like NNYYYNY`
  expect problem(read_patterns, "arrival,pattern\n2027-03-01,YY\n2027-03-02,Y\n")
    == "3: the pattern's length is 1, but on line 2 it's 2"
  expect problem(read_patterns, "arrival,pattern\n2027-03-01,Y\n2027-03-04,Y\n")
    == "3: there's no pattern for 2027-03-02, which comes before this one"
  expect problem(read_patterns, "arrival,pattern\n2027-03-01,Y\n2027-03-01,N\n")
    == "3: 2027-03-01 is already on line 2"
}

test "damaged input is read or refused, without a panic" (position: u8, new_byte: u8?) {
  var input = copy "date,arrival,codes,pattern\n9999-12-31,0000-01-01,\"MIN3 CTA\",NY\n".bytes
  at = Int(position) % input.size
  if new_byte is some(byte) { input[at] = byte } else { input.truncate(at) }
  _ = read_dated(input.utf8_lossy()) catch BadFile(_) {}
  _ = read_patterns(input.utf8_lossy()) catch BadFile(_) {}
}

test "a header that isn't CSV is reported, whichever kind of file it is" {
  expect read_any("date,\"codes\n") fails BadFile { line: 1, .. }
}

test "a column that's there twice is refused, so that neither is lost" {
  expect problem(read_dated, "date,codes,Codes\n2027-03-01,CTA,CTD\n")
    == "1: two columns have the same name"
  expect problem(read_dated, "date,codes,date\n2027-03-01,CTA,2027-03-02\n")
    == "1: two columns have the same name"
}

test "other columns may share a name" {
  expect read_dated("date,note,codes,Note\n1970-01-01,a,CTA,b\n").days
    == Map.of_pairs([(0, Restrictions { no_arrival: true })])
}

test "another column may have a name from the other kind of file" {
  expect read_any("date,codes,pattern\n1970-01-01,CTA,weekend\n") is :dated(_)
  expect read_any("arrival,pattern,codes\n1970-01-01,NY,BAR\n") is :patterns(_)
}

test "patterns may have a code in any other column" {
  expect read_any("arrival,pattern,codes,note\n1970-01-01,NY,MIN2,CTA\n") is :patterns(_)
}

test "a pattern that's longer than any stay is refused" {
  expect problem(read_patterns, "arrival,pattern\n2027-03-01,{"Y".repeat(3_652_425)}\n")
    == "2: the pattern is longer than any stay can be"
}

type Gap = no_gap | blank_line | commas | spaces | quotes
type Cell = empty | one_code | two_codes | comma | quote
data Export { has_mark: Bool, is_swapped: Bool, has_quotes: Bool, has_cr: Bool, has_last_end: Bool }

fn Gap.lines(self) -> List<Text> {
  match self {
    :no_gap => []
    :blank_line => [""]
    :commas => [",,"]
    :spaces => [" ", " , , "]
    :quotes => [`"","",""`]
  }
}

// The proofs start from these rows, so this is what checks them.
test "every row is found, however a spreadsheet saved it" (
  drawn: List<(time.DayNumber, Cell, Gap)>,
  export: Export,
  top: Gap,
) {
  var lines = top.lines()
  lines.push(if export.is_swapped { "Codes,note,DATE" } else { "date,note,codes" })
  var expected = List<Numbered<Row>>()
  for (day, kind, gap) in drawn {
    cell: Text = ["", "cta", "MIN2 CTD", "CTA,CTD", `a "b"`][Int(kind)]
    needs_quotes = export.has_quotes or kind is :comma | :quote
    written: Text = if needs_quotes { "\"{cell.replace("\"", "\"\"")}\"" } else { cell }
    date = date_of(day)
    lines.push(if export.is_swapped { "{written},CLOSED?,{date}" } else { "{date},,{written}" })
    expected.push(Numbered { line: lines.size, row: Row { day, cell } })
    lines.append(gap.lines())
  }

  line_end = if export.has_cr { "\r\n" } else { "\n" }
  var text = lines.join(line_end)
  if export.has_mark { text.insert(0, "\u{feff}") }
  if export.has_last_end { text.add(line_end) }
  expect split_rows(text, :dated) == expected
}

type OtherName = note | unnamed | space | other_date | other_cell
data OtherColumn { name: OtherName, is_upper: Bool, position: u8 }

test "other columns change nothing, short of a stray code or the other kind's header" (
  is_calendar: Bool,
  others: List<OtherColumn>,
) {
  calendar: List<Column> = [
    Column { name: "date", cells: ["2027-03-01"] },
    Column { name: "codes", cells: ["CTA"] },
  ]
  patterns: List<Column> = [
    Column { name: "arrival", cells: ["2027-04-01"] },
    Column { name: "pattern", cells: ["NY"] },
  ]
  (own, foreign) = if is_calendar { (calendar, patterns) } else { (patterns, calendar) }

  var columns = copy own
  for other in others {
    var column = match other.name {
      :note => Column { name: "note", cells: ["CLOSED"], first_stray: 0 }
      :unnamed => Column { name: "", cells: ["YY"] }
      :space => Column { name: " ", cells: [""] }
      :other_date => foreign[0]
      :other_cell => foreign[1]
    }

    if other.is_upper { column.name = column.name.upper_ascii() }
    columns.insert(Int(other.position) % (columns.size + 1), column)
  }

  (file, plain) = (sheet_of(columns), read_any(sheet_of(own)))
  if is_calendar and stray_line(columns) is some(line) {
    expect problem(read_dated, file).starts_with("{line}: ")
    expect read_any(file) fails BadFile { .. }
    return
  }

  expect plain
    == if is_calendar { :dated(read_dated(file)) } else { :patterns(read_patterns(file)) }

  names = others.map(other => other.name)
  if names.has(:other_date) and names.has(:other_cell) {
    expect read_any(file) fails BadFile { line: 1, .. }
  } else {
    expect read_any(file) == plain
  }
}

table Jotting   | text: Str            | is_only_codes: Bool {
  nothing       | ""                   | false
  spaces        | "  "                 | false
  one_code      | "CLOSED"             | true
  lower_case    | "ctd"                | true
  several_codes | " Max5  THRU2\tcta " | true
  idle_code     | "MIN1"               | true
  quoted_code   | `"MIN3"`             | true
  code_first    | "Closed for works"   | false
  code_last     | "was MIN3"           | false
  near_code     | "MIN0"               | false
}

// Neither form reads these, and none of them can change which form a header has.
type IgnoredName = note | unnamed | pattern

data IgnoredColumn { name: IgnoredName, cells: [Jotting; 3], position: u8 }

test "a calendar is refused just when the ignored cell after its codes holds only codes" (
  is_rules: Bool,
  order: [u8; 4],
  others: List<IgnoredColumn>,
) {
  dates: List<Text> = ["2027-03-01", "2027-03-02", "2027-03-03"]
  var own: List<Column> = [Column { name: "codes", cells: ["MIN2", "", "CTA CTD"] }]
  if is_rules {
    own.push(Column { name: "from", cells: dates })
    own.push(Column { name: "to", cells: dates })
    own.push(Column { name: "days", cells: ["Mon", "", "Wed"] })
  } else {
    own.push(Column { name: "date", cells: dates })
  }

  var columns = List<Column>()
  for at, column in own { columns.insert(Int(order[at]) % (at + 1), column) }

  plain = sheet_of(columns)
  for other in others {
    columns.insert(Int(other.position) % (columns.size + 1), Column {
      name: if other.name is :unnamed { "" } else { other.name.name },
      cells: other.cells.map(cell => "{cell.text}"),
      first_stray: other.cells.find_where(cell => cell.is_only_codes),
    })
  }

  file = sheet_of(columns)
  if stray_line(columns) is some(line) {
    expect problem(read_calendar, file).starts_with("{line}: ")
    expect problem(read_calendar, file).ends_with("codes share one cell, with spaces between")
    expect read_any(file) fails BadFile { .. }
  } else {
    expect read_calendar(file) == read_calendar(plain)
    expect read_any(file) == read_any(plain)
  }
}

test "a calendar that's written reads back, on any dates" (
  first: time.DayNumber,
  by_day: List<Restrictions>,
) {
  end = min(first + by_day.size, 2_932_897)  // The day after 9999-12-31.
  calendar = Calendar {
    days: Map.of_pairs(List.filled_by(end - first, at => (first + at, by_day[at]))),
  }

  written = rows_for(calendar, first, end - first, end)
  expect read_dated(write_calendar(written)) == calendar
}

test "a mistake in a rule is reported with its line" {
  (row, message) = each(
    (",2027-03-31,,CTA", `"" isn't a date like 2027-03-01`),
    ("2027-03-01,,,CTA", `"" isn't a date like 2027-03-01`),
    ("2027-03-01,2027-04-31,,CTA", `"2027-04-31" isn't a date like 2027-03-01`),
    ("2027-03-02,2027-03-01,,", "the rule ends on 2027-03-01, before it starts on 2027-03-02"),
    ("2027-03-01,2027-03-31,Fry,CTA", `"Fry" isn't a day like Fri, or a range like Fri-Mon`),
    ("2027-03-01,2027-03-31,,X", `"X" isn't a code like MIN3, MAX5, THRU2, CTA, CTD or CLOSED`),
    (
      "2027-03-01,2027-03-06,Sun,",
      "no date from 2027-03-01 to 2027-03-06 falls on the rule's days",
    ),
    ("2027-03-01,2027-03-31,Fri,Sat,CTA", "a row has a different number of cells than the header"),
  )
  expect problem(read_calendar, "from,to,days,codes\n2027-03-01,2027-03-07,Sun,\n\n{row}\n")
    == "4: {message}"
}

test "rules may come from a spreadsheet, with other columns and empty rows" {
  text = "\u{feff},,\r\nNote, Codes ,DAYS,To,note,From\r\n,,,,,\r\n"
    + "\"a, b\",min3,\"thu\", 1970-01-09,,1970-01-01 \r\n"
  dates = Dates { from: 0, to: 8, days: read_days("Thu") }
  expect read_any(text) == :rules([Rule { line: 4, dates, codes: Restrictions { min_stay: 3 } }])
}

test "rules need each of their four columns, once" {
  header = each("to,days,codes", "from,days,codes", "from,to,codes", "from,to,days")
  expect problem(read_calendar, header) == "1: expected the header from,to,days,codes"
  expect read_any(header) fails BadFile {
    line: 1,
    message: "expected either the header from,to,days,codes or arrival,pattern",
  }

  expect problem(read_calendar, "from,to,days,codes,{each("From", "to", "days", "codes")}")
    == "1: two columns have the same name"
}

test "columns for rules change how another whole header is read only if all four are there" {
  expect read_any("date,from,to,days,days,codes\n1970-01-01,a,b,c,d,CTA\n") fails BadFile {
    line: 1,
    ..,
  }

  expect read_any("date,from,days,days,codes\n1970-01-01,a,c,d,CTA\n") is :dated(_)
  expect read_any("arrival,pattern,from,to,days\n1970-01-01,NY,a,b,c\n") is :patterns(_)
}

// The cells make a row that closes 1970-01-01 if it's read by its date, and two later nights if
// it's read as a rule.
table Heading | cell: Str {
  date        | "1970-01-01"
  from        | "1970-01-05"
  to          | "1970-01-06"
  days        | ""
  codes       | "CLOSED"
  note        | "works"
}

test "a header is read as one form of calendar only if it can't be the other" (
  order: [u8; 6],
  is_upper: [Bool; 6],
) {
  left_out = each(0..64)
  var columns = List<Column>(), kept = List<Heading>()
  for at, heading in Heading.all {
    if ((left_out >> at) & 1) == 1 { continue }
    name: Text = if is_upper[at] { " {heading.name.upper_ascii()}" } else { heading.name }
    columns.insert(Int(order[at]) % (columns.size + 1), Column { name, cells: [heading.cell] })
    kept.push(heading)
  }

  file = "\n{sheet_of(columns)}"
  is_dated = kept.has(:date) and kept.has(:codes)
  is_rules = kept.has(:from) and kept.has(:to) and kept.has(:days) and kept.has(:codes)
  if is_dated == is_rules {
    found = problem(read_calendar, file)
    expect found != "none"
    expect found.starts_with("2: the file could be either form") == is_dated
    expect read_any(file) fails BadFile { .. }
  } else {
    calendar = read_calendar(file)
    closed: List<Int> = if is_dated { [0] } else { [4, 5] }
    expect List.filled_by(9, day => day).filter(day => calendar.on(day).is_closed) == closed
    expect read_any(file) == if is_dated { :dated(calendar) } else { :rules(read_rules(file)) }
  }
}

test "a header for both rules and patterns is refused only where either would do" {
  header = "from,to,days,codes,arrival,pattern"
  expect read_any(header) fails BadFile { line: 1, .. }
  expect read_calendar(header) == Calendar {}
}

test "rules are refused at the first row that has no dates" (plan: Plan) {
  if plan.rows.find_where(row => row.dates(plan.season).is_empty()) is some(at) {
    _ = read_calendar(plan.file()) catch bad {
      expect bad.line == at + 2
      return
    }

    expect false
  }

  expect read_calendar(plan.file()) succeeds
}
