// Compares the commands' whole output with the slow model's.
import ./files
import ./helpers { Range, date_in, in_nights, minimum_warnings, outcome }
import ./model {
  AnyDay, Day, DayCode, Feed, Hotel, Kind, Length, Plan, Season, allows, as_rules, codes_in,
  is_refusable, patterns_file, unsold,
}
import ./patterns_command { to_patterns }

fn meaning(code: DayCode) -> Text {
  match code.kind {
    :closed => "no stay may include this night"
    :cta => "no stay may arrive on this date"
    :ctd => "no stay may check out on this date"
    :min => "a stay that arrives on this date must be at least {in_nights(code.nights)}"
    :max => "a stay that arrives on this date must be at most {in_nights(code.nights)}"
    :thru => "a stay that includes this night must be at least {in_nights(code.nights)}"
  }
}

// Of two codes of one kind on one date, only the stricter is named.
fn blame(season: Season, codes: [DayCode], arrival: Int, nights: Int) -> Text {
  culprits = codes.filter(code => code.forbids(arrival, nights))
  var lines = ""
  for day in arrival..=arrival + nights {
    for kind in Kind.all {
      alike = culprits.filter(code => code.day == day and code.kind == kind)
      code =
        alike.max_by(each => if kind is :max { -each.nights } else { each.nights }) else continue
      lines.add("  {season.date(day)} {code.word()}: {meaning(code)}\n")
    }
  }

  lines
}

fn verdict(season: Season, arrival: Int, nights: Int, is_allowed: Bool, why: Str) -> Report {
  word = if is_allowed { "Permitted" } else { "Refused" }
  dates = "from {season.date(arrival)}, checking out on {season.date(arrival + nights)}"
  Report { output: "{word}: {in_nights(nights)} {dates}\n{why}", has_problem: not is_allowed }
}

test "explain matches the model" (hotel: Hotel, day: AnyDay, nights: Length) {
  (season, codes) = (hotel.season, hotel.codes())

  // The second arrival is among the codes, however few days they're on.
  for arrival in [Int(day), day.floor_mod(hotel.last + 1)] {
    is_allowed = allows(codes, arrival, nights)
    expect explain(hotel.file(), date_in(season, arrival), nights)
      == verdict(season, arrival, nights, is_allowed, blame(season, codes, arrival, nights))

    file = patterns_file(season, arrival - 3, arrival + 3, 10, (at, n) => allows(codes, at, n))
    expect explain(file, date_in(season, arrival), nights).has_problem == not is_allowed
  }
}

fn summary(count: Int, lengths: Int) -> Text {
  start = match count {
    0 => "Every night is in some"
    1 => "1 night is in no"
    else => "{count} nights are in no"
  }

  "{start} permitted stay of up to {in_nights(lengths)}."
}

test "nights matches the model, and none is stranded outside its dates" (
  hotel: Hotel,
  range: Range,
  given_lengths: Length?,
) {
  dates = range.dates(hotel.season)
  is_eve_last = range.from is none and range.to is some(to) and hotel.days().min() == to + 1
  if range.span(hotel) is none and not is_eve_last {
    expect list_nights(hotel.file(), dates, given_lengths) fails BadRequest { .. }
    return
  }

  // Where no option sets a limit, the model looks well past the calendar.
  (codes, lengths) = (hotel.codes(), given_lengths else 7)
  found = unsold(range.from else -12, range.to else 32, lengths, (day, nights) => {
    allows(codes, day, nights)
  })

  expect list_nights(hotel.file(), dates, given_lengths) == Report {
    output: found.map(night => "{hotel.season.date(night)}\n").join(""),
    remarks: [summary(found.size, lengths)] + minimum_warnings(codes, lengths),
    has_problem: not found.is_empty(),
  }
}

const inexact_opening = "No codes reproduce these patterns exactly. The closest permit"

// The listing of the stays that arrive in the range, are marked N and are picked, if there are any.
fn listing(feed: Feed, range: Range, start: Str, is_picked: fn(Int, Int) -> Bool) -> List<Text> {
  var lines = List<Text>()
  for arrival in 0..=feed.hotel.last {
    for nights in 1..=feed.lengths {
      if range.has(arrival) and not feed.is_yes(arrival, nights) and is_picked(arrival, nights) {
        lines.push("  {feed.hotel.season.date(arrival)} for {in_nights(nights)}")
      }
    }
  }

  if lines.is_empty() { return [] }
  ["{start} {lines.size} {if lines.size == 1 { "stay" } else { "stays" }} marked N:"] + lines
}

test "a calendar's patterns come back exactly, over the same dates" (
  hotel: Hotel,
  lengths: Length,
) {
  file = Feed { hotel, lengths, flipped: [] }.file()
  report = to_codes(file)
  expect report.remarks == [] and not report.has_problem
  expect to_patterns(report.output, DateRange {}, lengths).output == file
}

test "for any patterns, the printed codes differ just as listed, and none is spare" (feed: Feed) {
  season = feed.hotel.season
  report = to_codes(feed.file())
  recovered = codes_in(season, report.output)

  var needed = List<DayCode>()
  for arrival in 0..=feed.hotel.last {
    for nights in 1..=feed.lengths {
      culprits = recovered.filter(code => code.forbids(arrival, nights))
      if culprits is [only] { needed.push(only) }
      expect culprits.is_empty() or not feed.is_yes(arrival, nights)
    }
  }

  differences = listing(feed, Range {}, inexact_opening, (day, n) => allows(recovered, day, n))
  expect report.has_problem == not differences.is_empty()
  expect report.remarks == differences
  expect recovered.all(code => needed.has(code))
}

test "nights on patterns matches the model" (feed: Feed) {
  season = feed.hotel.season
  found = unsold(0, feed.hotel.last, feed.lengths, (day, nights) => feed.is_yes(day, nights))

  // A night is marked if it wouldn't be listed when every earlier arrival is permitted.
  sure = unsold(0, feed.hotel.last, feed.lengths, (day, n) => day < 0 or feed.is_yes(day, n))
  mark = " (unless a stay that arrives before {season.date(0)} includes it)"
  lines = found.map(night => season.date(night) + if sure.has(night) { "" } else { mark })
  expect list_nights(feed.file(), DateRange {}, none) == Report {
    output: lines.map(line => "{line}\n").join(""),
    remarks: [summary(found.size, feed.lengths)],
    has_problem: not found.is_empty(),
  }
}

test "explain names the recovered codes behind every N that any code could refuse" (
  feed: Feed,
  day: Day,
) {
  // A changed letter is the likeliest to have no code behind it.
  arrival = (feed.flipped.first().map(stay => stay.0) else day) % (feed.hotel.last + 1)
  (season, file) = (feed.hotel.season, feed.file())
  recovered = codes_in(season, to_codes(file).output)
  for nights in 1..=feed.lengths {
    is_yes = feed.is_yes(arrival, nights)
    letter = "  Letter {nights} of {file.lines()[arrival + 1][11..]} is N"
    why = if is_yes {
      ""
    } else if is_refusable(feed, arrival, nights) {
      "{letter}, which these recovered codes account for:\n"
        + blame(season, recovered, arrival, nights)
    } else {
      "{letter}. No code could refuse this stay without refusing one that's marked Y.\n"
    }

    expect explain(file, date_in(season, arrival), nights)
      == verdict(season, arrival, nights, is_yes, why)
  }
}

test "explain answers only for the stays that patterns cover" (
  feed: Feed,
  arrival: AnyDay,
  nights: Length,
) {
  date = date_in(feed.hotel.season, arrival)
  if 0 <= arrival <= feed.hotel.last and nights <= feed.lengths {
    expect explain(feed.file(), date, nights).has_problem == not feed.is_yes(arrival, nights)
  } else {
    expect explain(feed.file(), date, nights) fails BadRequest { .. }
  }
}

test "rules get the same nights as their dates one by one" (
  drawn: Plan,
  range: Range,
  given_lengths: Length?,
) {
  plan = drawn.valid()
  (rules, dated) = (plan.file(), plan.dated_file())
  for dates in [range.dates(plan.season), DateRange {}] {
    expect outcome(() => list_nights(rules, dates, given_lengths))
      == outcome(() => list_nights(dated, dates, given_lengths))
  }
}

// Adds the lines of the rows that give the reason's date its code.
fn with_lines(reason: Str, plan: Plan) -> Text {
  var lines = List<Text>()
  for at, row in plan.rows {
    is_on_date = row.dates(plan.season).any(day => plan.season.date(day) == reason[2..12])
    if is_on_date and row.words().has(reason[13..].cut(':').0) { lines.push("{at + 2}") }
  }

  "{reason} ({if lines.size == 1 { "line" } else { "lines" }} {lines.join(", ")})\n"
}

test "rules are explained as their dates one by one are, with their lines" (
  drawn: Plan,
  day: AnyDay,
  nights: Length,
) {
  plan = drawn.valid()
  arrival = date_in(plan.season, day)
  dated = explain(plan.dated_file(), arrival, nights)
  lines = dated.output.lines()
  output = "{lines[0]}\n" + lines[1..].map(reason => with_lines(reason, plan)).join("")
  expect explain(plan.file(), arrival, nights) == Report { ..dated, output }
}

fn check_rules_from(season: Season, file: Str, dates: DateRange = DateRange {}) {
  (dated, ruled) = (to_codes(file, dates), to_codes(file, dates, as_rules: true))
  expect ruled == Report { ..dated, output: as_rules(season, dated.output) }

  (expected, read_back) = (files.read_dated(dated.output), files.read_calendar(ruled.output))
  for day in -12..60 {
    number = date_in(season, day).day_number()
    expect read_back.on(number) == expected.on(number)
  }
}

test "codes --rules matches the model and reads back, for any patterns" (feed: Feed) {
  check_rules_from(feed.hotel.season, feed.file())
}

// These have long weekly runs that overlap, which few generated calendars do.
test "codes --rules matches the model and reads back, for patterns made from rules" (
  drawn: Plan,
  lengths: Length,
) {
  dates = Range { from: 0, to: 29 }.dates(drawn.season)
  check_rules_from(drawn.season, to_patterns(drawn.valid().file(), dates, lengths).output)
}

fn check_range(feed: Feed, range: Range) {
  (season, file) = (feed.hotel.season, feed.file())
  dates = range.dates(season)
  if not List.filled_by(feed.hotel.last + 1, day => day).any(day => range.has(day)) {
    expect to_codes(file, dates) fails BadRequest { .. }
    expect to_codes(file, dates, as_rules: true) fails BadRequest { .. }
    return
  }

  whole = to_codes(file).output
  wanted = List.filled_by(40, day => day).filter(day => range.has(day)).map(day => season.date(day))
  kept = whole.lines().filter(line => wanted.any(date => line.starts_with(date)))
  output = "date,codes\n{kept.join("\n")}\n"

  recovered = codes_in(season, whole)
  differences = listing(feed, range, inexact_opening, (arrival, n) => allows(recovered, arrival, n))

  printed = codes_in(season, output)
  no_longer_refused = listing(
    feed,
    range,
    "Leaving out the codes after --to permits",
    (arrival, n) => {
      allows(printed, arrival, n) and not allows(recovered, arrival, n)
    },
  )

  oversold = listing(feed, range, "", (arrival, n) => allows(printed, arrival, n))
  expect to_codes(file, dates) == Report {
    output,
    remarks: differences + no_longer_refused,
    has_problem: not oversold.is_empty(),
  }

  check_rules_from(season, file, dates)
}

test "a range of codes is what's left when the other rows are cut out" (feed: Feed, range: Range) {
  check_range(feed, range)

  // This one starts among the arrivals, however few they are, and is no longer than a pattern.
  from = (range.from else 0).floor_mod(feed.hotel.last + 1)
  check_range(feed, Range { from, to: from + (range.to else 0).floor_mod(feed.lengths) })
}

// The model's season of the new year is moved to 9999, where day 11 is the last date that there is.
test "in the last days of 9999, codes refuses just the Ns that a code up to then can" (
  drawn: Feed,
) {
  feed = Feed { ..drawn, hotel: Hotel { ..drawn.hotel, season: :new_year, last: each(9, 10, 11) } }
  file = feed.file().replace("2027-", "9999-")
  report = to_codes(file)
  printed = codes_in(:new_year, report.output.replace("9999-", "2027-"))
  for arrival in 0..=feed.hotel.last {
    for nights in 1..=feed.lengths {
      expect allows(printed, arrival, nights)
        == (feed.is_yes(arrival, nights) or not is_refusable(feed, arrival, nights, last_day: 11))
    }
  }

  differences = listing(feed, Range {}, inexact_opening, (arrival, nights) => {
    allows(printed, arrival, nights)
  })

  expect report.remarks == differences.map(line => line.replace("2027-", "9999-"))
  expect report.has_problem == not differences.is_empty()

  ruled = to_codes(file, as_rules: true)
  expect ruled == Report { ..report, output: ruled.output }
  expect to_patterns(ruled.output, DateRange {}, feed.lengths)
    == to_patterns(report.output, DateRange {}, feed.lengths)
}
