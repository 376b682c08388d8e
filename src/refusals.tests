import ./calendar { Restrictions }

const everything = Restrictions {
  is_closed: true,
  min_through: 4,
  no_arrival: true,
  min_stay: 3,
  max_stay: 1,
  no_departure: true,
}

// The codes on day 10 that refuse a stay.
fn codes_refusing(arrival: Int, nights: Nights) -> Text {
  calendar = Calendar { days: Map.of_pairs([(10, everything)]) }
  refusals(calendar, arrival, nights).map(reason => "{reason.code}").join(" ")
}

test "which codes refuse a stay depends on where their date falls in it" {
  expect codes_refusing(10, 2) == "CLOSED CTA MIN3 MAX1 THRU4"
  expect codes_refusing(9, 2) == "CLOSED THRU4"
  expect codes_refusing(8, 2) == "CTD"
  expect codes_refusing(7, 2) == ""
  expect codes_refusing(11, 2) == ""
}

test "a limit that's just met isn't blamed" {
  expect codes_refusing(10, 1) == "CLOSED CTA MIN3 THRU4"
  expect codes_refusing(10, 3) == "CLOSED CTA MAX1 THRU4"
  expect codes_refusing(10, 4) == "CLOSED CTA MAX1"
}
