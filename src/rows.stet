// The rows of a file, once its CSV has been taken apart, and what they mean.
import time { DayNumber }
import ./calendar { Calendar, Nights, Restrictions, is_within, listed, most_nights, permits }
import ./cells { has_only_codes, needs_no_quotes, read_codes, says, stands_for, write_codes }
import ./codes { Code }
import ./day_numbers { date_of, is_a_date }
import ./patterns { Patterns, says_yes }
import ./refusals { forbids, some_code_is_to_blame }

pub data BadFile { line: Int, message: Text }

// A row's date and the cell that goes with it.
pub data Row { day: DayNumber, cell: Text }

// A row that was read from this line of a file. A row that's made to be printed has no line.
pub data Numbered<T> { line: Int, row: T }

pub spec fn without_lines<T>(numbered: [Numbered<T>]) -> List<T> { numbered.map(each => each.row) }

// Whether they're in order of date, with no date twice.
pub spec fn are_by_date(rows: [Row]) -> Bool {
  every j in 0..rows.size {
    every i in 0..j { rows[i].day < rows[j].day }
  }
}

pub fn by_date(take numbered: List<Numbered<Row>>) -> List<Numbered<Row>> {
  claim succeeds == (old numbered).all_distinct(each => each.row.day)
  claim if succeeds {
    is_permutation(result, old numbered) and are_by_date(without_lines(result))
  }

  numbered.sort_by_int(each => each.row.day)
  for at in 1..numbered.size {
    invariant numbered.is_empty() or are_by_date(without_lines(numbered)[..at])

    earlier = numbered[at - 1]
    if numbered[at].row.day == earlier.row.day {
      message = "{date_of(earlier.row.day)} is already on line {earlier.line}"
      fail BadFile { line: numbered[at].line, message }
    }
  }

  numbered
}

// Each row stands for its date's restrictions, and every date that has any has a row.
pub spec fn describes(rows: [Row], calendar: Calendar) -> Bool {
  (every row in rows { stands_for(row.cell, listed(calendar, row.day)) }) and every day: Int {
    listed(calendar, day) == Restrictions {} or any row in rows { row.day == day }
  }
}

pub spec fn is_forbidden(rows: [Row], arrival: Int, nights: Int) -> Bool {
  any row in rows {
    any code: Code {
      says(row.cell, code) and forbids(code, row.day, arrival, nights)
    }
  }
}

// A stay is permitted just when no code that's written forbids it.
pub proof fn written_codes_decide(
  rows: [Row],
  calendar: Calendar,
  arrival: DayNumber,
  nights: Nights,
) {
  require describes(rows, calendar)

  claim permits(calendar, arrival, nights) == not is_forbidden(rows, arrival, nights)

  if not permits(calendar, arrival, nights) { some_code_is_to_blame(calendar, arrival, nights) }
}

pub fn read_restrictions(cell: Str, line: Int) -> Restrictions {
  read_codes(cell) catch bad {
    message = "\"{bad.word}\" isn't a code like MIN3, MAX5, THRU2, CTA, CTD or CLOSED"
    fail BadFile { line, message }
  }
}

pub fn calendar_in(numbered: [Numbered<Row>]) -> Calendar {
  proved require are_by_date(without_lines(numbered))

  spec rows = without_lines(numbered)
  claim succeeds == every row in rows { has_only_codes(row.cell) }
  claim if succeeds { describes(rows, result) and result.seasons.is_empty() }
  claim if succeeds {
    every day: Int {
      result.days.has(day) == any row in rows { row.day == day }
    }
  }

  var calendar = Calendar {}
  for at, Numbered { line, row } in numbered {
    invariant every done in rows[..at] {
      has_only_codes(done.cell) and stands_for(done.cell, listed(calendar, done.day))
    }

    invariant every day: Int {
      calendar.days.has(day) == any done in rows[..at] { done.day == day }
    }

    calendar.days[row.day] = read_restrictions(row.cell, line)
  }

  calendar
}

// The rows are a calendar that can be read back, and the first `count` are for the days from
// `first`.
pub spec fn are_written(rows: [Row], first: Int, count: Int) -> Bool {
  are_by_date(rows)
    and (every row in rows { has_only_codes(row.cell) and needs_no_quotes(row.cell) })
    and rows.size >= count
    and every at in 0..count { rows[at].day == first + at }
}

// Gives a row to each of `count` days from `first`, and to each later day that has codes.
pub fn rows_for(calendar: Calendar, first: Int, count: Size, end: Int) -> List<Row> {
  proved require first + count <= end and is_within(calendar, first, end)
  proved require is_a_date(first) and is_a_date(end - 1)

  claim describes(result, calendar) and are_written(result, first, count)
  claim every row in result {
    row.day < first + count or listed(calendar, row.day) != Restrictions {}
  }

  var rows = List<Row>()
  for day in first..end {
    invariant are_written(rows, first, min(count, day - first))
    invariant day > first + count or rows.size == day - first
    invariant every row in rows {
      row.day < day and stands_for(row.cell, listed(calendar, row.day))
    }

    invariant every done in first..day {
      if done < first + count or listed(calendar, done) != Restrictions {} {
        any row in rows { row.day == done }
      }
    }

    cell = write_codes(calendar.on(day))
    if cell.is_empty() and day >= first + count { continue }
    rows.push(Row { day, cell })
  }

  rows
}

spec fn is_pattern(written: [u8], lengths: Int) -> Bool {
  written.size == lengths and every letter in written { letter is 'Y' | 'y' | 'N' | 'n' }
}

fn read_pattern(cell: Str, line: Int) -> List<Bool> {
  spec letters = cell.bytes.trim()
  claim succeeds == (letters.size > 0 and is_pattern(letters, letters.size))
  claim if succeeds {
    result.size == letters.size
      and every at in 0..result.size { result[at] == (letters[at] is 'Y' | 'y') }
  }

  written = cell.trim()
  upper = written.upper_ascii()
  if upper.is_empty() or not upper.bytes.all(letter => letter is 'Y' | 'N') {
    fail BadFile { line, message: "\"{written}\" isn't a pattern like NNYYYNY" }
  }

  upper.bytes.map(letter => letter == 'Y')
}

// Whether the rows are for one date after another, and their patterns have one length.
pub spec fn are_patterns(rows: [Row]) -> Bool {
  if rows.size == 0 { return false }
  lengths = rows[0].cell.bytes.trim().size
  1 <= lengths <= most_nights and every at in 0..rows.size {
    rows[at].day == rows[0].day + at and is_pattern(rows[at].cell.bytes.trim(), lengths)
  }
}

// Each row is the pattern for its date, and there are no others.
pub spec fn spell_out(rows: [Row], patterns: Patterns) -> Bool {
  rows.size == patterns.rows.size and every at in 0..rows.size {
    letters = rows[at].cell.bytes.trim()
    rows[at].day == patterns.first + at
      and letters.size == patterns.lengths
      and every nights in 1..=letters.size {
        says_yes(patterns, rows[at].day, nights) == (letters[nights - 1] is 'Y' | 'y')
      }
  }
}

// Whether there's an arrival, and each is from 0000-01-01 to 9999-12-31. A checkout may be later.
pub spec fn has_dated_arrivals(patterns: Patterns) -> Bool {
  patterns.rows.size > 0
    and is_a_date(patterns.first)
    and is_a_date(patterns.first + patterns.rows.size - 1)
}

// A missing date or letter is refused, because taking it for either Y or N would be a guess.
pub fn patterns_in(numbered: [Numbered<Row>]) -> Patterns {
  spec rows = without_lines(numbered)
  claim succeeds == are_patterns(rows)
  claim if succeeds { spell_out(rows, result) }

  first = numbered.first() else fail BadFile { line: 1, message: "no patterns follow the header" }
  lengths = Nights.of(read_pattern(first.row.cell, first.line).size)
    else fail BadFile { line: first.line, message: "the pattern is longer than any stay can be" }

  var answers = List<List<Bool>>()
  for at, Numbered { line, row } in numbered {
    invariant answers.size == at
    invariant every done in 0..at {
      letters = rows[done].cell.bytes.trim()
      rows[done].day == first.row.day + done
        and is_pattern(letters, lengths)
        and answers[done].size == lengths
        and every i in 0..lengths { answers[done][i] == (letters[i] is 'Y' | 'y') }
    }

    if row.day != first.row.day + at {
      message = "there's no pattern for {date_of(first.row.day + at)}, which comes before this one"
      fail BadFile { line, message }
    }

    pattern = read_pattern(row.cell, line)
    if pattern.size != lengths {
      message = "the pattern's length is {pattern.size}, but on line {first.line} it's {lengths}"
      fail BadFile { line, message }
    }

    answers.push(pattern)
  }

  Patterns { first: first.row.day, lengths, rows: answers }
}
