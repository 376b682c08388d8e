import ./cells { read_codes }
import ./weekdays { write_days }

// Takes each cell and the days that have it, where day 4 is a Monday. Leaves out the first row.
fn condensed(cells: [(Str, List<Int>)]) -> List<Text> {
  var calendar = Calendar {}
  for (cell, days) in cells {
    for day in days { calendar.days[day] = read_codes(cell) }
  }

  condense(calendar, 0, 40)[1..]
    .map(row => "{row.dates.from},{row.dates.to},{write_days(row.dates.days)},{row.cell}")
}

test "days are blank just when no date is skipped" {
  expect condensed([("CTA", [4])]) == ["4,4,,CTA"]
  expect condensed([("CTA", [8, 9, 10, 11])]) == ["8,11,,CTA"]
  expect condensed([("CTA", [9, 11])]) == ["9,11,Mon Sat,CTA"]
}

test "a rule takes the most dates, even if another would run longer" {
  expect condensed([("CTA", [4, 5, 6, 11, 18])]) == ["4,11,Mon Tue Wed,CTA", "18,18,,CTA"]
}

test "on a tie, the rule that ends latest is taken" {
  expect condensed([("CTA", [4, 5, 11, 18])]) == ["4,18,Mon,CTA", "5,5,,CTA"]
}

test "a rule doesn't take a date that an earlier one has" {
  expect condensed([("CTA", [4, 11, 18, 25, 32, 39, 17, 19])])
    == ["4,39,Mon,CTA", "17,19,Tue Sun,CTA"]
}

test "a stricter code doesn't stand in for a milder one" {
  expect condensed([("MIN2", [4, 6]), ("MIN3", [5])]) == ["4,6,Mon Wed,MIN2", "5,5,,MIN3"]
}

test "codes with the same dates share a row, and rows go by their ends and then their codes" {
  cells: List<(Str, List<Int>)> = [
    ("CLOSED CTA MAX3 THRU2 CTD", [4]),
    ("CTD", [5]),
    ("CTA CTD THRU2", [6]),
    ("CLOSED", [11]),
  ]
  expect condensed(cells) == ["4,4,,MAX3", "4,6,Mon Wed,CTA THRU2", "4,6,,CTD", "4,11,Mon,CLOSED"]
}

test "a rule may end on the last date that there is" {
  calendar = Calendar { days: Map.of_pairs([(2_932_896, read_codes("CTA"))]) }
  expect condense(calendar, 2_932_896, 2_932_896).map(row => row.cell) == ["", "CTA"]
}
