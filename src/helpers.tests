// Helpers that the tests share.
import time { Date }
import ./date_range { DateRange }
import ./model { AnyDay, DayCode, Hotel, Season }
import ./patterns { Patterns }
import ./report { Report }

// Takes words such as "NYY YYN", for arrivals from day 0 on.
pub fn patterns_from_words(words: Str) -> Patterns {
  rows = words.words().map(word => word.bytes.map(letter => letter == 'Y'))
  Patterns { first: 0, lengths: rows[0].size, rows }
}

pub fn date_in(season: Season, day: Int) -> Date {
  Date.parse(season.date(day)) else panic("the model's dates exist")
}

pub fn in_nights(count: Int) -> Text {
  if count == 1 { "1 night" } else { "{count} nights" }
}

// The days of --from and --to.
pub data Range { from: AnyDay? = none, to: AnyDay? = none }

pub fn Range.has(self, day: Int) -> Bool { (@from else day) <= day <= (@to else day) }

pub fn Range.dates(self, season: Season) -> DateRange {
  DateRange {
    from: @from.map(day => date_in(season, day)),
    to: @to.map(day => date_in(season, day)),
  }
}

// Returns none if the range leaves no dates to look at.
pub fn Range.span(self, hotel: Hotel) -> (Int, Int)? {
  first = if @from is some(day) { Int(day) } else { try hotel.days().min() }
  last = if @to is some(day) { Int(day) } else { try hotel.days().max() }
  if first <= last { (first, last) } else { none }
}

pub fn minimum_warnings(codes: [DayCode], lengths: Int) -> List<Text> {
  too_long = codes.filter(code => code.kind is :min | :thru and code.nights > lengths)
  longest = too_long.map(code => code.nights).max() else return []
  ["The calendar has a minimum of {longest} nights, which only shows with --lengths {longest}."]
}

pub fn outcome<E: Shown>(command: fn() -> Report fails E) -> Report {
  command() catch e { Report { output: "failed: {e}" } }
}
