fn calendar_problem(text: Str) -> Text {
  _ = read_calendar(text) catch e { return "{e.line}: {e.message}" }
  "none"
}

test "a calendar may come from a spreadsheet, in any order" {
  text = "\u{feff}Note, Codes ,Date\r\n\"a, b\",min3  CTD,1970-01-03\r\n\r\n,, 1970-01-01\r\n"
  expect read_calendar(text).days
    == Map.of_pairs([(0, Restrictions {}), (2, Restrictions { min_stay: 3, no_departure: true })])
}

test "a mistake in a calendar is reported with its line" {
  expect calendar_problem("2027-03-01,CTA\n") == "1: expected the header date,codes"
  expect calendar_problem("") == "1: expected the header date,codes"
  expect calendar_problem("date,codes\n2027-02-29,CTA\n")
    == `2: "2027-02-29" isn't a date like 2027-03-01`
  expect calendar_problem("date,codes\n\n2027-03-01,MIN 3\n")
    == `3: "MIN" isn't a code like MIN3, MAX5, THRU2, CTA, CTD or CLOSED`
  expect calendar_problem("date,codes\n2027-03-01,CTA\n2027-03-02,\n2027-03-01,CTD\n")
    == "4: 2027-03-01 is already on line 2"
}

test "a code after a comma is refused, and not lost" {
  expect calendar_problem("date,codes\n2027-03-01,CTA,CTD\n")
    == "2: a row has a different number of cells than the header"
}
