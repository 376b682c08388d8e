// Compares the whole answer of `explain` with the slow model's.
import ./codes_command { to_codes }
import ./helpers { date_in, in_nights }
import ./model {
  AnyDay, Day, DayCode, Feed, Hotel, Kind, Length, Plan, Season, allows, codes_in, is_refusable,
  patterns_file,
}

fn meaning(code: DayCode) -> Text {
  match code.kind {
    :closed => "no stay may include this night"
    :cta => "no stay may arrive on this date"
    :ctd => "no stay may check out on this date"
    :min => "a stay that arrives on this date must be at least {in_nights(code.nights)}"
    :max => "a stay that arrives on this date must be at most {in_nights(code.nights)}"
    :thru => "a stay that includes this night must be at least {in_nights(code.nights)}"
  }
}

// Of two codes of one kind on one date, only the stricter is named.
fn blame(season: Season, codes: [DayCode], arrival: Int, nights: Int) -> Text {
  culprits = codes.filter(code => code.forbids(arrival, nights))
  var lines = ""
  for day in arrival..=arrival + nights {
    for kind in Kind.all {
      alike = culprits.filter(code => code.day == day and code.kind == kind)
      code =
        alike.max_by(each => if kind is :max { -each.nights } else { each.nights }) else continue
      lines.add("  {season.date(day)} {code.word()}: {meaning(code)}\n")
    }
  }

  lines
}

fn verdict(season: Season, arrival: Int, nights: Int, is_allowed: Bool, why: Str) -> Report {
  word = if is_allowed { "Permitted" } else { "Refused" }
  dates = "from {season.date(arrival)}, checking out on {season.date(arrival + nights)}"
  Report { output: "{word}: {in_nights(nights)} {dates}\n{why}", has_problem: not is_allowed }
}

// Adds the lines of the rows that give the reason's date its code.
fn with_lines(reason: Str, plan: Plan) -> Text {
  var lines = List<Text>()
  for at, row in plan.rows {
    is_on_date = row.dates(plan.season).any(day => plan.season.date(day) == reason[2..12])
    if is_on_date and row.words().has(reason[13..].cut(':').0) { lines.push("{at + 2}") }
  }

  "{reason} ({if lines.size == 1 { "line" } else { "lines" }} {lines.join(", ")})\n"
}

test "explain matches the model" (hotel: Hotel, day: AnyDay, nights: Length) {
  (season, codes) = (hotel.season, hotel.codes())

  // The second arrival is among the codes, however few days they're on.
  for arrival in [Int(day), day.floor_mod(hotel.last + 1)] {
    is_allowed = allows(codes, arrival, nights)
    expect explain(hotel.file(), date_in(season, arrival), nights)
      == verdict(season, arrival, nights, is_allowed, blame(season, codes, arrival, nights))

    file = patterns_file(season, arrival - 3, arrival + 3, 10, (at, n) => allows(codes, at, n))
    expect explain(file, date_in(season, arrival), nights).has_problem == not is_allowed
  }
}

test "rules are explained as their dates one by one are, with their lines" (
  drawn: Plan,
  day: AnyDay,
  nights: Length,
) {
  plan = drawn.valid()
  arrival = date_in(plan.season, day)
  dated = explain(plan.dated_file(), arrival, nights)
  lines = dated.output.lines()
  output = "{lines[0]}\n" + lines[1..].map(reason => with_lines(reason, plan)).join("")
  expect explain(plan.file(), arrival, nights) == Report { ..dated, output }
}

test "explain names the recovered codes behind every N that any code could refuse" (
  feed: Feed,
  day: Day,
) {
  // A changed letter is the likeliest to have no code behind it.
  arrival = (feed.flipped.first().map(stay => stay.0) else day) % (feed.hotel.last + 1)
  (season, file) = (feed.hotel.season, feed.file())
  recovered = codes_in(season, to_codes(file).output)
  for nights in 1..=feed.lengths {
    is_yes = feed.is_yes(arrival, nights)
    letter = "  Letter {nights} of {file.lines()[arrival + 1][11..]} is N"
    why = if is_yes {
      ""
    } else if is_refusable(feed, arrival, nights) {
      "{letter}, which these recovered codes account for:\n"
        + blame(season, recovered, arrival, nights)
    } else {
      "{letter}. No code could refuse this stay without refusing one that's marked Y.\n"
    }

    expect explain(file, date_in(season, arrival), nights)
      == verdict(season, arrival, nights, is_yes, why)
  }
}

test "explain answers only for the stays that patterns cover" (
  feed: Feed,
  arrival: AnyDay,
  nights: Length,
) {
  date = date_in(feed.hotel.season, arrival)
  if 0 <= arrival <= feed.hotel.last and nights <= feed.lengths {
    expect explain(feed.file(), date, nights).has_problem == not feed.is_yes(arrival, nights)
  } else {
    expect explain(feed.file(), date, nights) fails BadRequest { .. }
  }
}
