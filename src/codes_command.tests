// Compares the whole answer of `codes` with the slow model's.
import ./files
import ./helpers { Range, date_in, in_nights }
import ./model {
  DayCode, Feed, Hotel, Length, Plan, Season, allows, as_rules, codes_in, is_refusable,
}
import ./patterns_command { to_patterns }

const inexact_opening = "No codes reproduce these patterns exactly. The closest permit"

// The listing of the stays that arrive in the range, are marked N and are picked, if there are any.
fn listing(feed: Feed, range: Range, start: Str, is_picked: fn(Int, Int) -> Bool) -> List<Text> {
  var lines = List<Text>()
  for arrival in 0..=feed.hotel.last {
    for nights in 1..=feed.lengths {
      if range.has(arrival) and not feed.is_yes(arrival, nights) and is_picked(arrival, nights) {
        lines.push("  {feed.hotel.season.date(arrival)} for {in_nights(nights)}")
      }
    }
  }

  if lines.is_empty() { return [] }
  ["{start} {lines.size} {if lines.size == 1 { "stay" } else { "stays" }} marked N:"] + lines
}

fn check_rules_from(season: Season, file: Str, dates: DateRange = DateRange {}) {
  (dated, ruled) = (to_codes(file, dates), to_codes(file, dates, as_rules: true))
  expect ruled == Report { ..dated, output: as_rules(season, dated.output) }

  (expected, read_back) = (files.read_dated(dated.output), files.read_calendar(ruled.output))
  for day in -12..60 {
    number = date_in(season, day).day_number()
    expect read_back.on(number) == expected.on(number)
  }
}

fn check_range(feed: Feed, range: Range) {
  (season, file) = (feed.hotel.season, feed.file())
  dates = range.dates(season)
  if not List.filled_by(feed.hotel.last + 1, day => day).any(day => range.has(day)) {
    expect to_codes(file, dates) fails BadRequest { .. }
    expect to_codes(file, dates, as_rules: true) fails BadRequest { .. }
    return
  }

  whole = to_codes(file).output
  wanted = List.filled_by(40, day => day).filter(day => range.has(day)).map(day => season.date(day))
  kept = whole.lines().filter(line => wanted.any(date => line.starts_with(date)))
  output = "date,codes\n{kept.join("\n")}\n"

  recovered = codes_in(season, whole)
  differences = listing(feed, range, inexact_opening, (arrival, n) => allows(recovered, arrival, n))

  printed = codes_in(season, output)
  no_longer_refused = listing(
    feed,
    range,
    "Leaving out the codes after --to permits",
    (arrival, n) => {
      allows(printed, arrival, n) and not allows(recovered, arrival, n)
    },
  )

  oversold = listing(feed, range, "", (arrival, n) => allows(printed, arrival, n))
  expect to_codes(file, dates) == Report {
    output,
    remarks: differences + no_longer_refused,
    has_problem: not oversold.is_empty(),
  }

  check_rules_from(season, file, dates)
}

test "a calendar's patterns come back exactly, over the same dates" (
  hotel: Hotel,
  lengths: Length,
) {
  file = Feed { hotel, lengths, flipped: [] }.file()
  report = to_codes(file)
  expect report.remarks == [] and not report.has_problem
  expect to_patterns(report.output, DateRange {}, lengths).output == file
}

test "for any patterns, the printed codes differ just as listed, and none is spare" (feed: Feed) {
  season = feed.hotel.season
  report = to_codes(feed.file())
  recovered = codes_in(season, report.output)

  var needed = List<DayCode>()
  for arrival in 0..=feed.hotel.last {
    for nights in 1..=feed.lengths {
      culprits = recovered.filter(code => code.forbids(arrival, nights))
      if culprits is [only] { needed.push(only) }
      expect culprits.is_empty() or not feed.is_yes(arrival, nights)
    }
  }

  differences = listing(feed, Range {}, inexact_opening, (day, n) => allows(recovered, day, n))
  expect report.has_problem == not differences.is_empty()
  expect report.remarks == differences
  expect recovered.all(code => needed.has(code))
}

// The model's season of the new year is moved to 9999, where day 11 is the last date that there is.
test "in the last days of 9999, codes refuses just the Ns that a code up to then can" (
  drawn: Feed,
) {
  feed = Feed { ..drawn, hotel: Hotel { ..drawn.hotel, season: :new_year, last: each(9, 10, 11) } }
  file = feed.file().replace("2027-", "9999-")
  report = to_codes(file)
  printed = codes_in(:new_year, report.output.replace("9999-", "2027-"))
  for arrival in 0..=feed.hotel.last {
    for nights in 1..=feed.lengths {
      expect allows(printed, arrival, nights)
        == (feed.is_yes(arrival, nights) or not is_refusable(feed, arrival, nights, last_day: 11))
    }
  }

  differences = listing(feed, Range {}, inexact_opening, (arrival, nights) => {
    allows(printed, arrival, nights)
  })

  expect report.remarks == differences.map(line => line.replace("2027-", "9999-"))
  expect report.has_problem == not differences.is_empty()

  ruled = to_codes(file, as_rules: true)
  expect ruled == Report { ..report, output: ruled.output }
  expect to_patterns(ruled.output, DateRange {}, feed.lengths)
    == to_patterns(report.output, DateRange {}, feed.lengths)
}

test "codes --rules matches the model and reads back, for any patterns" (feed: Feed) {
  check_rules_from(feed.hotel.season, feed.file())
}

// These have long weekly runs that overlap, which few generated calendars do.
test "codes --rules matches the model and reads back, for patterns made from rules" (
  drawn: Plan,
  lengths: Length,
) {
  dates = Range { from: 0, to: 29 }.dates(drawn.season)
  check_rules_from(drawn.season, to_patterns(drawn.valid().file(), dates, lengths).output)
}

test "a range of codes is what's left when the other rows are cut out" (feed: Feed, range: Range) {
  check_range(feed, range)

  // This one starts among the arrivals, however few they are, and is no longer than a pattern.
  from = (range.from else 0).floor_mod(feed.hotel.last + 1)
  check_range(feed, Range { from, to: from + (range.to else 0).floor_mod(feed.lengths) })
}
