// Compares the whole answer of `patterns` with the slow model's.
import time { Date }
import ./helpers { Range, date_in, in_nights, minimum_warnings, outcome }
import ./model { DayCode, Hotel, Length, Plan, Season, allows, patterns_file }
import ./report { BadRequest }

// A MAX counts only if no other on its date refuses a stay of that length.
fn maximum_warnings(codes: [DayCode], lengths: Int) -> List<Text> {
  maximums = codes.filter(code => code.kind is :max)
  hidden = maximums.filter(code => {
    code.nights >= lengths and allows(maximums, code.day, code.nights)
  })

  most = hidden.map(code => code.nights).max() else return []
  ["The calendar has a maximum of {in_nights(most)}, which only shows with --lengths {most + 1}."]
}

// Tries every stay, from well before any code could reach.
fn earlier_warnings(season: Season, codes: [DayCode], first: Int, lengths: Int) -> List<Text> {
  for arrival in -30..first {
    for nights in 1..=lengths {
      if allows(codes, arrival, nights) { continue }
      return [
        "The calendar also refuses stays that arrive before {season.date(first)}, "
          + "which only show with --from {season.date(arrival)}.",
      ]
    }
  }

  []
}

test "patterns matches the model" (hotel: Hotel, range: Range, given_lengths: Length?) {
  dates = range.dates(hotel.season)
  (first, last) = range.span(hotel) else {
    expect to_patterns(hotel.file(), dates, given_lengths) fails BadRequest { .. }
    return
  }

  (codes, lengths) = (hotel.codes(), given_lengths else 7)
  earlier = if range.from is none {
    earlier_warnings(hotel.season, codes, first, lengths)
  } else {
    []
  }

  expect to_patterns(hotel.file(), dates, given_lengths) == Report {
    output: patterns_file(hotel.season, first, last, lengths, (day, n) => allows(codes, day, n)),
    remarks: minimum_warnings(codes, lengths) + maximum_warnings(codes, lengths) + earlier,
  }
}

test "patterns leaves out no N, once any --from that it names is given" (
  hotel: Hotel,
  lengths: Length,
) {
  to = date_in(hotel.season, 20)
  file = Hotel { ..hotel, lists_every_date: true }.file()
  var report = to_patterns(file, DateRange { to }, lengths)
  if report.remarks.last()?.cut_text("--from ") is some((_, some(named))) {
    from = Date.parse(named.trim_suffix(".")) else panic("the remark ends with a date")
    report = to_patterns(file, DateRange { from, to }, lengths)
    expect report.output.lines()[1].has('N')
  }

  everything = to_patterns(file, DateRange { from: date_in(hotel.season, -30), to }, lengths)
  expect report.output.count("N") == everything.output.count("N")
}

test "rules get the same patterns as their dates one by one" (
  drawn: Plan,
  range: Range,
  given_lengths: Length?,
) {
  plan = drawn.valid()
  (rules, dated) = (plan.file(), plan.dated_file())
  for dates in [range.dates(plan.season), DateRange {}] {
    expect outcome(() => to_patterns(rules, dates, given_lengths))
      == outcome(() => to_patterns(dated, dates, given_lengths))
  }
}
