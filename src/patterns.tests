import ./calendar { Restrictions }

// The patterns for arrivals on days 0 to 4, when only day 3 is restricted.
fn around(restrictions: Restrictions) -> Text {
  calendar = Calendar { days: Map.of_pairs([(3, restrictions)]) }
  List.filled_by(5, arrival => letters(pattern_for(calendar, arrival, 4))).join(" ")
}

test "codes on an arrival leave other arrivals alone" {
  expect around(Restrictions { min_stay: 3 }) == "YYYY YYYY YYYY NNYY YYYY"
  expect around(Restrictions { max_stay: 2 }) == "YYYY YYYY YYYY YYNN YYYY"
  expect around(Restrictions { no_arrival: true }) == "YYYY YYYY YYYY NNNN YYYY"
  expect around(Restrictions { min_stay: 3, max_stay: 2 }) == "YYYY YYYY YYYY NNNN YYYY"
}

test "codes on a night bind the stays that include it, and not those that check out that day" {
  expect around(Restrictions { min_through: 4 }) == "YYYY YYNY YNNY NNNY YYYY"
  expect around(Restrictions { is_closed: true }) == "YYYN YYNN YNNN NNNN YYYY"
}

test "no departures binds only the stays that check out that day" {
  expect around(Restrictions { no_departure: true }) == "YYNY YNYY NYYY YYYY YYYY"
}

test "the spec's pattern" {
  days = Map.of_pairs([(0, Restrictions { min_stay: 3 }), (6, Restrictions { no_departure: true })])
  expect letters(pattern_for(Calendar { days }, 0, 7)) == "NNYYYNY"
}

// The earliest N before day 0, in patterns of 4 letters, when day 0 is listed and `day` has codes.
fn earliest_no(day: Int, restrictions: Restrictions) -> Int? {
  var calendar = Calendar { days: Map.of_pairs([(0, Restrictions {})]) }
  calendar.days[day] = restrictions
  earliest_no_before(calendar, 4)
}

test "codes on a night or a checkout refuse earlier arrivals, and those on an arrival don't" {
  expect earliest_no(0, Restrictions { no_departure: true }) == -4
  expect earliest_no(0, Restrictions { is_closed: true }) == -3
  expect earliest_no(0, Restrictions { min_through: each(5, 99) }) == -3
  expect earliest_no(0, Restrictions { min_through: 4 }) == -2
  expect earliest_no(0, Restrictions { min_through: 2 }) is none
  expect earliest_no(0, Restrictions { no_arrival: true, min_stay: 3, max_stay: 1 }) is none
}

test "a later date's codes count only if an earlier arrival can reach them" {
  expect earliest_no(3, Restrictions { no_departure: true }) == -1
  expect earliest_no(4, Restrictions { no_departure: true }) is none
  expect earliest_no(2, Restrictions { is_closed: true }) == -1
  expect earliest_no(3, Restrictions { is_closed: true }) is none
  expect earliest_no_before(Calendar {}, 4) is none
}
