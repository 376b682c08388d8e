// Decides what a file's header means: which kind of file it is, and where that kind's columns are.
import csv
import ./rows { BadFile }

// A calendar has two forms, which are dated rows and rules.
pub table FileKind | columns: [Str] {
  dated            | ["date", "codes"]
  rules            | ["from", "to", "days", "codes"]
  patterns         | ["arrival", "pattern"]
}

// The names are trimmed, and in lower case.
pub data Header { line: Size, names: List<Text> }

fn Header.has_columns_of(self, kind: FileKind) -> Bool {
  kind.columns.all(column => @names.has(column))
}

// Chooses between the two forms of calendar, and refuses a header that could be either. One that
// has only some of the columns for rules counts as rules, so that it's told what it lacks.
pub fn Header.choose_form(self) -> FileKind {
  if @has_columns_of(:dated) and @has_columns_of(:rules) {
    message = "the file could be either form of calendar, since it has both date and from,to,days"
    fail BadFile { line: @line, message }
  }

  is_for_rules = not @names.has("date") and @names.any(name => name is "from" | "to" | "days")
  if is_for_rules { :rules } else { :dated }
}

// Chooses among all three kinds, and refuses a header that doesn't have the columns of just one.
pub fn Header.choose_kind(self) -> FileKind {
  form = @choose_form()
  match (@has_columns_of(form), @has_columns_of(:patterns)) {
    (true, false) => form
    (false, true) => :patterns
    else => fail BadFile {
      line: @line,
      message: "expected either the header {form.columns.join(",")} or arrival,pattern",
    }
  }
}

// Returns where each of the kind's columns is, and refuses a header that lacks or repeats one.
pub fn Header.find_columns(self, kind: FileKind) -> List<Int> {
  positions = kind.columns.map(column => {
    @names.find(column)
      else fail BadFile { line: @line, message: "expected the header {kind.columns.join(",")}" }
  })

  if @names.count(name => kind.columns.has(name)) > positions.size {
    fail csv.ParseError { line: @line, kind: :duplicate_column }
  }

  positions
}

// Returns the column just after the codes, if it's ignored. `positions` is from `find_columns`.
pub fn Header.ignored_after_codes(self, kind: FileKind, positions: [Int]) -> Int? {
  next = positions[try kind.columns.find("codes")] + 1
  if next < @names.size and not positions.has(next) { next } else { none }
}
