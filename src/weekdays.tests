import time { Date, DayNumber }

// Such as "M...F..".
fn week_of(cell: Str) -> Text {
  days = read_days(cell)
  List.filled_by(7, at => if days[at] { "MTWTFSS"[at..at + 1] } else { "." }).join("")
}

test week_of {
  ""                    => "MTWTFSS"
  " \t"                 => "MTWTFSS"
  "Fri Sat"             => "....FS."
  " sun  TUE sun "      => ".T....S"
  "Tue-Thu"             => ".TWT..."
  "fri-Mon"             => "M...FSS"
  "Mon-Mon"             => "M......"
  "Tue-Mon"             => "MTWTFSS"
  "Wed Sat-Sun Sun-Mon" => "M.W..SS"
}

test "the first word that isn't a day or a range is named" {
  word = each("Friday", "Fr", "-", "Fri-", "-Fri", "Mon-Tue-Wed", "Fri,Sat", "Fri–Sat", "5")
  expect read_days("Mon {word} x") fails NotADay { word }
}

test "a day's weekday is its date's" (day: DayNumber) {
  expect weekday(day) + 1 == Date.from_day_number(day).weekday()
}

test "days are written singly from Monday, and every day as a blank" {
  expect write_days(read_days("sat-TUE")) == "Mon Tue Sat Sun"
  expect write_days(read_days("Wed-Tue")) == ""
}

test "every choice of days reads back as it's written" {
  for bits in 1..128 {
    var days = every_day
    for at in 0..7 { days[at] = ((bits >> at) & 1) == 1 }

    expect read_days(write_days(days)) == days
  }
}
