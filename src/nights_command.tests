// Compares the whole answer of `nights` with the slow model's.
import ./helpers { Range, in_nights, minimum_warnings, outcome }
import ./model { Feed, Hotel, Length, Plan, allows, unsold }

fn summary(count: Int, lengths: Int) -> Text {
  start = match count {
    0 => "Every night is in some"
    1 => "1 night is in no"
    else => "{count} nights are in no"
  }

  "{start} permitted stay of up to {in_nights(lengths)}."
}

test "nights matches the model, and none is stranded outside its dates" (
  hotel: Hotel,
  range: Range,
  given_lengths: Length?,
) {
  dates = range.dates(hotel.season)
  is_eve_last = range.from is none and range.to is some(to) and hotel.days().min() == to + 1
  if range.span(hotel) is none and not is_eve_last {
    expect list_nights(hotel.file(), dates, given_lengths) fails BadRequest { .. }
    return
  }

  // Where no option sets a limit, the model looks well past the calendar.
  (codes, lengths) = (hotel.codes(), given_lengths else 7)
  found = unsold(range.from else -12, range.to else 32, lengths, (day, nights) => {
    allows(codes, day, nights)
  })

  expect list_nights(hotel.file(), dates, given_lengths) == Report {
    output: found.map(night => "{hotel.season.date(night)}\n").join(""),
    remarks: [summary(found.size, lengths)] + minimum_warnings(codes, lengths),
    has_problem: not found.is_empty(),
  }
}

test "rules get the same nights as their dates one by one" (
  drawn: Plan,
  range: Range,
  given_lengths: Length?,
) {
  plan = drawn.valid()
  (rules, dated) = (plan.file(), plan.dated_file())
  for dates in [range.dates(plan.season), DateRange {}] {
    expect outcome(() => list_nights(rules, dates, given_lengths))
      == outcome(() => list_nights(dated, dates, given_lengths))
  }
}

test "nights on patterns matches the model" (feed: Feed) {
  season = feed.hotel.season
  found = unsold(0, feed.hotel.last, feed.lengths, (day, nights) => feed.is_yes(day, nights))

  // A night is marked if it wouldn't be listed when every earlier arrival is permitted.
  sure = unsold(0, feed.hotel.last, feed.lengths, (day, n) => day < 0 or feed.is_yes(day, n))
  mark = " (unless a stay that arrives before {season.date(0)} includes it)"
  lines = found.map(night => season.date(night) + if sure.has(night) { "" } else { mark })
  expect list_nights(feed.file(), DateRange {}, none) == Report {
    output: lines.map(line => "{line}\n").join(""),
    remarks: [summary(found.size, feed.lengths)],
    has_problem: not found.is_empty(),
  }
}
