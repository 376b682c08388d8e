// Compares the commands' whole output with the slow model's.
import ./codes_command { to_codes }
import ./helpers { Range, date_in, in_nights, minimum_warnings, outcome }
import ./model {
  AnyDay, Day, DayCode, Feed, Hotel, Kind, Length, Plan, Season, allows, codes_in, is_refusable,
  patterns_file, unsold,
}

fn meaning(code: DayCode) -> Text {
  match code.kind {
    :closed => "no stay may include this night"
    :cta => "no stay may arrive on this date"
    :ctd => "no stay may check out on this date"
    :min => "a stay that arrives on this date must be at least {in_nights(code.nights)}"
    :max => "a stay that arrives on this date must be at most {in_nights(code.nights)}"
    :thru => "a stay that includes this night must be at least {in_nights(code.nights)}"
  }
}

// Of two codes of one kind on one date, only the stricter is named.
fn blame(season: Season, codes: [DayCode], arrival: Int, nights: Int) -> Text {
  culprits = codes.filter(code => code.forbids(arrival, nights))
  var lines = ""
  for day in arrival..=arrival + nights {
    for kind in Kind.all {
      alike = culprits.filter(code => code.day == day and code.kind == kind)
      code =
        alike.max_by(each => if kind is :max { -each.nights } else { each.nights }) else continue
      lines.add("  {season.date(day)} {code.word()}: {meaning(code)}\n")
    }
  }

  lines
}

fn verdict(season: Season, arrival: Int, nights: Int, is_allowed: Bool, why: Str) -> Report {
  word = if is_allowed { "Permitted" } else { "Refused" }
  dates = "from {season.date(arrival)}, checking out on {season.date(arrival + nights)}"
  Report { output: "{word}: {in_nights(nights)} {dates}\n{why}", has_problem: not is_allowed }
}

test "explain matches the model" (hotel: Hotel, day: AnyDay, nights: Length) {
  (season, codes) = (hotel.season, hotel.codes())

  // The second arrival is among the codes, however few days they're on.
  for arrival in [Int(day), day.floor_mod(hotel.last + 1)] {
    is_allowed = allows(codes, arrival, nights)
    expect explain(hotel.file(), date_in(season, arrival), nights)
      == verdict(season, arrival, nights, is_allowed, blame(season, codes, arrival, nights))

    file = patterns_file(season, arrival - 3, arrival + 3, 10, (at, n) => allows(codes, at, n))
    expect explain(file, date_in(season, arrival), nights).has_problem == not is_allowed
  }
}

fn summary(count: Int, lengths: Int) -> Text {
  start = match count {
    0 => "Every night is in some"
    1 => "1 night is in no"
    else => "{count} nights are in no"
  }

  "{start} permitted stay of up to {in_nights(lengths)}."
}

test "nights matches the model, and none is stranded outside its dates" (
  hotel: Hotel,
  range: Range,
  given_lengths: Length?,
) {
  dates = range.dates(hotel.season)
  is_eve_last = range.from is none and range.to is some(to) and hotel.days().min() == to + 1
  if range.span(hotel) is none and not is_eve_last {
    expect list_nights(hotel.file(), dates, given_lengths) fails BadRequest { .. }
    return
  }

  // Where no option sets a limit, the model looks well past the calendar.
  (codes, lengths) = (hotel.codes(), given_lengths else 7)
  found = unsold(range.from else -12, range.to else 32, lengths, (day, nights) => {
    allows(codes, day, nights)
  })

  expect list_nights(hotel.file(), dates, given_lengths) == Report {
    output: found.map(night => "{hotel.season.date(night)}\n").join(""),
    remarks: [summary(found.size, lengths)] + minimum_warnings(codes, lengths),
    has_problem: not found.is_empty(),
  }
}

test "nights on patterns matches the model" (feed: Feed) {
  season = feed.hotel.season
  found = unsold(0, feed.hotel.last, feed.lengths, (day, nights) => feed.is_yes(day, nights))

  // A night is marked if it wouldn't be listed when every earlier arrival is permitted.
  sure = unsold(0, feed.hotel.last, feed.lengths, (day, n) => day < 0 or feed.is_yes(day, n))
  mark = " (unless a stay that arrives before {season.date(0)} includes it)"
  lines = found.map(night => season.date(night) + if sure.has(night) { "" } else { mark })
  expect list_nights(feed.file(), DateRange {}, none) == Report {
    output: lines.map(line => "{line}\n").join(""),
    remarks: [summary(found.size, feed.lengths)],
    has_problem: not found.is_empty(),
  }
}

test "explain names the recovered codes behind every N that any code could refuse" (
  feed: Feed,
  day: Day,
) {
  // A changed letter is the likeliest to have no code behind it.
  arrival = (feed.flipped.first().map(stay => stay.0) else day) % (feed.hotel.last + 1)
  (season, file) = (feed.hotel.season, feed.file())
  recovered = codes_in(season, to_codes(file).output)
  for nights in 1..=feed.lengths {
    is_yes = feed.is_yes(arrival, nights)
    letter = "  Letter {nights} of {file.lines()[arrival + 1][11..]} is N"
    why = if is_yes {
      ""
    } else if is_refusable(feed, arrival, nights) {
      "{letter}, which these recovered codes account for:\n"
        + blame(season, recovered, arrival, nights)
    } else {
      "{letter}. No code could refuse this stay without refusing one that's marked Y.\n"
    }

    expect explain(file, date_in(season, arrival), nights)
      == verdict(season, arrival, nights, is_yes, why)
  }
}

test "explain answers only for the stays that patterns cover" (
  feed: Feed,
  arrival: AnyDay,
  nights: Length,
) {
  date = date_in(feed.hotel.season, arrival)
  if 0 <= arrival <= feed.hotel.last and nights <= feed.lengths {
    expect explain(feed.file(), date, nights).has_problem == not feed.is_yes(arrival, nights)
  } else {
    expect explain(feed.file(), date, nights) fails BadRequest { .. }
  }
}

test "rules get the same nights as their dates one by one" (
  drawn: Plan,
  range: Range,
  given_lengths: Length?,
) {
  plan = drawn.valid()
  (rules, dated) = (plan.file(), plan.dated_file())
  for dates in [range.dates(plan.season), DateRange {}] {
    expect outcome(() => list_nights(rules, dates, given_lengths))
      == outcome(() => list_nights(dated, dates, given_lengths))
  }
}

// Adds the lines of the rows that give the reason's date its code.
fn with_lines(reason: Str, plan: Plan) -> Text {
  var lines = List<Text>()
  for at, row in plan.rows {
    is_on_date = row.dates(plan.season).any(day => plan.season.date(day) == reason[2..12])
    if is_on_date and row.words().has(reason[13..].cut(':').0) { lines.push("{at + 2}") }
  }

  "{reason} ({if lines.size == 1 { "line" } else { "lines" }} {lines.join(", ")})\n"
}

test "rules are explained as their dates one by one are, with their lines" (
  drawn: Plan,
  day: AnyDay,
  nights: Length,
) {
  plan = drawn.valid()
  arrival = date_in(plan.season, day)
  dated = explain(plan.dated_file(), arrival, nights)
  lines = dated.output.lines()
  output = "{lines[0]}\n" + lines[1..].map(reason => with_lines(reason, plan)).join("")
  expect explain(plan.file(), arrival, nights) == Report { ..dated, output }
}
