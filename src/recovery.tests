import ./calendar { Restrictions }
import ./codes { Code, codes_of }
import ./helpers { patterns_from_words }

// Such as "0 MIN3, 6 CTD".
fn listing(calendar: Calendar) -> Text {
  var items = List<Text>()
  for day, restrictions in calendar.days {
    for code in codes_of(restrictions) { items.push("{day} {code}") }
  }

  items.join(", ")
}

fn recovered(words: Str) -> Text { listing(recover(patterns_from_words(words)).calendar) }

fn round_trip(dated: [(Int, Code)]) -> Text {
  var calendar = Calendar {}
  for (day, code) in dated {
    codes.add(edit calendar.days.get_or_insert(day, Restrictions {}), code)
  }

  listing(recover(patterns_for(calendar, 0, 14, 7)).calendar)
}

test "the spec's pattern" { expect recovered("NNYYYNY") == "0 MIN3, 6 CTD" }

test "open patterns need no codes" { expect recovered("YYY YYY") == "" }

test "a code that stands alone comes back as itself" {
  code: Code =
    each(:closed, :no_arrival, :no_departure, :min_stay(3), :max_stay(4), :min_through(3))
  day = each(2..14)
  expect round_trip([(day, code)]) == "{day} {code}"
}

test "a code that's on every date comes back on every date" {
  code: Code = each(:no_arrival, :min_stay(2), :min_stay(7), :max_stay(1), :max_stay(6))
  expect round_trip(List.filled_by(14, day => (day, code)))
    == List.filled_by(14, day => "{day} {code}").join(", ")
}

test "a closure of several nights stays a closure" {
  expect round_trip([(4, :closed), (5, :closed), (6, :closed)]) == "4 CLOSED, 5 CLOSED, 6 CLOSED"
}

test "a long run of all-N patterns comes back as closed nights, unless it opens the file" {
  expect recovered("YYY NNN NNN NNN NNN YYY") == "1 CTA, 2 CTA, 3 CLOSED, 4 CLOSED"
  expect recovered("NNN NNN NNN NNN YYY") == "0 CTA, 1 CTA, 2 CTA, 3 CTA"
}

test "a night isn't closed on no evidence" { expect recovered("NNN YYY") == "0 CTA" }

test "an N that no code can account for is listed" {
  recovery = recover(patterns_from_words("NYNY YYYY YYYY YYYY"))
  expect listing(recovery.calendar) == "0 MIN2"
  expect recovery.differences == [Stay { arrival: 0, nights: 3 }]
}
