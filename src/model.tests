// A slow model that's written from the spec's words. It counts its own dates, reads and writes its
// own text, and calls none of the program's code.

pub type Length = Int where 1 <= it <= 10
pub type Day = Int where 0 <= it <= 20

// A day that may be well outside the dates that have codes.
pub type AnyDay = Int where -12 <= it <= 32

pub type DayName = mon | tue | wed | thu | fri | sat | sun

// The date of day 0. The days after it cross the end of a month.
pub table Season   | year: Int | month: Int | day: Int | starts_on: DayName {
  common_february  | 2027      | 2          | 25       | :thu
  leap_february    | 2028      | 2          | 25       | :fri
  century_february | 2100      | 2          | 15       | :mon
  new_year         | 2027      | 12         | 20       | :mon
  epoch            | 1969      | 12         | 29       | :mon
}

pub fn Season.day_name(self, days_later: Int) -> DayName {
  DayName.all[(Int(@starts_on) + days_later).floor_mod(7)]
}

fn days_in(year: Int, month: Int) -> Int {
  is_leap = year % 4 == 0 and (year % 100 != 0 or year % 400 == 0)
  [31, if is_leap { 29 } else { 28 }, 31, 30, 31, 30, 31, 31, 30, 31, 30, 31][month - 1]
}

pub fn Season.date(self, days_later: Int) -> Text {
  var year = @year, month = @month, day = @day + days_later
  while day < 1 {
    (year, month) = if month == 1 { (year - 1, 12) } else { (year, month - 1) }
    day += days_in(year, month)
  }

  while day > days_in(year, month) {
    day -= days_in(year, month)
    (year, month) = if month == 12 { (year + 1, 1) } else { (year, month + 1) }
  }

  "{year}-{month.zero_pad(2)}-{day.zero_pad(2)}"
}

pub type Kind = closed | cta | ctd | min | max | thru

// One code on one day. `nights` means nothing for a kind that takes no number.
pub data DayCode { day: Int, kind: Kind, nights: Int }

pub fn DayCode.word(self) -> Text {
  name = @kind.name.upper_ascii()
  if @kind is :min | :max | :thru { "{name}{@nights}" } else { name }
}

pub fn DayCode.forbids(self, arrival: Int, nights: Int) -> Bool {
  is_stayed = List.filled_by(nights, at => arrival + at).has(@day)
  match @kind {
    :closed => is_stayed
    :thru => is_stayed and nights < @nights
    :cta => @day == arrival
    :min => @day == arrival and nights < @nights
    :max => @day == arrival and nights > @nights
    :ctd => @day == arrival + nights
  }
}

pub fn allows(codes: [DayCode], arrival: Int, nights: Int) -> Bool {
  not codes.any(code => code.forbids(arrival, nights))
}

// The nights from `first` to `last` that no stay of up to `lengths` nights includes.
pub fn unsold(first: Int, last: Int, lengths: Int, is_yes: fn(Int, Int) -> Bool) -> List<Int> {
  var found = List<Int>()
  for night in first..=last {
    var is_sold = false
    for nights in 1..=lengths {
      for earlier in 0..nights { is_sold = is_sold or is_yes(night - earlier, nights) }
    }

    if not is_sold { found.push(night) }
  }

  found
}

pub data DrawnCode { day: Day, kind: Kind, nights: Length }

// A generated calendar. Its codes are folded onto days 0 to `last`, so some are crowded and some
// are sparse.
pub data Hotel {
  season: Season,
  last: Day,
  drawn: List<DrawnCode>,
  lists_every_date: Bool,
  is_backward: Bool,
}

pub fn Hotel.codes(self) -> List<DayCode> {
  @drawn.map(code => DayCode { day: code.day % (@last + 1), kind: code.kind, nights: code.nights })
}

// The days that have a row in the file.
pub fn Hotel.days(self) -> List<Int> {
  List
    .filled_by(@last + 1, day => day)
    .filter(day => @lists_every_date or @codes().any(code => code.day == day))
}

pub fn Hotel.file(self) -> Text {
  var rows = @days().map(day => {
    words = @codes().filter(code => code.day == day).map(code => code.word())
    "{@season.date(day)},{words.join(" ")}\n"
  })

  if @is_backward { rows.reverse() }
  "date,codes\n" + rows.join("")
}

pub fn patterns_file(
  season: Season,
  first: Int,
  last: Int,
  lengths: Int,
  is_yes: fn(Int, Int) -> Bool,
) -> Text {
  var text = "arrival,pattern\n"
  for arrival in first..=last {
    text.add("{season.date(arrival)},")
    for nights in 1..=lengths {
      text.add(if is_yes(arrival, nights) { "Y" } else { "N" })
    }

    text.add("\n")
  }

  text
}

// Generated patterns: a calendar's, with some letters changed.
pub data Feed { hotel: Hotel, lengths: Length, flipped: List<(Day, Length)> }

pub fn Feed.is_yes(self, arrival: Int, nights: Int) -> Bool {
  is_flipped = @flipped.any(stay => stay.0 % (@hotel.last + 1) == arrival and stay.1 == nights)
  0 <= arrival <= @hotel.last and allows(@hotel.codes(), arrival, nights) != is_flipped
}

pub fn Feed.file(self) -> Text {
  patterns_file(@hotel.season, 0, @hotel.last, @lengths, (day, nights) => @is_yes(day, nights))
}

fn refuses_a_yes(code: DayCode, feed: Feed) -> Bool {
  for arrival in 0..=feed.hotel.last {
    for nights in 1..=feed.lengths {
      if code.forbids(arrival, nights) and feed.is_yes(arrival, nights) { return true }
    }
  }

  false
}

// Tries every code that could refuse the stay. A limit that only just refuses it is the mildest of
// its kind, so no other needs trying. No code may be after `last_day`, if that's given.
pub fn is_refusable(feed: Feed, arrival: Int, nights: Int, last_day: Int? = none) -> Bool {
  for day in arrival..=arrival + nights {
    if last_day is some(last) and day > last { break }
    for kind in Kind.all {
      code = DayCode { day, kind, nights: if kind is :max { nights - 1 } else { nights + 1 } }
      if code.nights > 0 and code.forbids(arrival, nights) and not refuses_a_yes(code, feed) {
        return true
      }
    }
  }

  false
}

// Reads a calendar that the program printed.
pub fn codes_in(season: Season, file: Str) -> List<DayCode> {
  dates = List.filled_by(40, day => season.date(day))
  var codes = List<DayCode>()
  for line in file.lines()[1..] {
    day = dates.find_where(date => line.starts_with("{date},")) else panic("a row has a date")
    for word in line[11..].words() {
      digits = word.trim_chars(ascii_set_where(c => c is 'A'..='Z'))
      kind = Kind.from_name(word.trim_suffix(digits).lower_ascii()) else panic("it's a code")
      codes.push(DayCode { day, kind, nights: digits.to_int() else 0 })
    }
  }

  codes
}

// One day, or a range of them.
pub data DayWord { first: DayName, last: DayName? }

fn DayWord.text(self) -> Text {
  if @last is some(last) { "{@first.name}-{last.name.upper_ascii()}" } else { @first.name }
}

fn DayWord.includes(self, name: DayName) -> Bool {
  var day = @first
  while day != name and day != (@last else @first) { day = DayName.all[(Int(day) + 1) % 7] }

  day == name
}

// A generated row in a file of rules.
pub data PlanRow { from: Day, more_days: Day, days: List<DayWord>, codes: List<(Kind, Length)> }

pub fn PlanRow.dates(self, season: Season) -> List<Int> {
  List
    .filled_by(@more_days + 1, at => @from + at)
    .filter(day => @days.is_empty() or @days.any(word => word.includes(season.day_name(day))))
}

pub fn PlanRow.words(self) -> List<Text> {
  @codes.map(((kind, nights)) => DayCode { day: 0, kind, nights }.word())
}

// A generated file of rules.
pub data Plan { season: Season, rows: List<PlanRow> }

// Leaves out the rows that have no dates, which the program refuses.
pub fn Plan.valid(self) -> Plan {
  Plan { season: @season, rows: @rows.filter(row => not row.dates(@season).is_empty()) }
}

pub fn Plan.file(self) -> Text {
  "from,to,days,codes\n"
    + @rows
      .map(row => {
        (from, to) = (@season.date(row.from), @season.date(row.from + row.more_days))
        "{from},{to},{row.days.map(word => word.text()).join(" ")},{row.words().join(" ")}\n"
      })
      .join("")
}

// The calendar that lists its dates one by one.
pub fn Plan.dated_file(self) -> Text {
  var text = "date,codes\n"
  first = @rows.map(row => row.from).min() else return text
  last = @rows.map(row => row.from + row.more_days).max() else return text
  dates = @rows.map(row => row.dates(@season))
  for day in first..=last {
    var words = List<Text>()
    for at, row in @rows {
      if dates[at].has(day) { words.append(row.words()) }
    }

    text.add("{@season.date(day)},{words.join(" ")}\n")
  }

  text
}

// Tries every end and every choice of weekdays, for a rule that starts on the first date left.
fn widest(season: Season, left: [Int]) -> List<Int> {
  var best = List<Int>()
  for choice in 1..128 {
    var taken = List<Int>()
    for day in left[0]..=left[left.size - 1] {
      if ((choice >> Int(season.day_name(day))) & 1) == 0 { continue }
      if not left.has(day) { break }
      taken.push(day)
      if taken[0] == left[0] and (taken.size, day) > (best.size, best.last() else 0) {
        best = taken
      }
    }
  }

  best
}

fn days_cell(season: Season, dates: [Int]) -> Text {
  if dates.size == dates[dates.size - 1] - dates[0] + 1 { return "" }
  DayName.all
    .filter(name => dates.any(day => season.day_name(day) == name))
    .map(name => name.name[..1].upper_ascii() + name.name[1..])
    .join(" ")
}

// Rewrites a calendar that has some row, and at most one code of each kind on a date.
pub fn as_rules(season: Season, file: Str) -> Text {
  all = codes_in(season, file)
  var kinds = all.map(code => DayCode { ..code, day: 0 })
  kinds.sort_by(code => (Int(code.kind), code.nights))
  kinds.dedup()

  var rows = Map<List<Int>, List<DayCode>>()
  for code in kinds {
    var left = all.filter(each => each.word() == code.word()).map(each => each.day)
    while not left.is_empty() {
      dates = widest(season, left)
      rows.get_or_insert(dates, []).push(code)
      left.retain(day => not dates.has(day))
    }
  }

  lines = file.lines()
  var text = "from,to,days,codes\n{lines[1][..10]},{lines[lines.size - 1][..10]},,\n"
  for row in rows.entry_list()
      .sorted_by(row => (row.key[0], row.key[row.key.size - 1], Int(row.value[0].kind))) {
    (from, to) = (season.date(row.key[0]), season.date(row.key[row.key.size - 1]))
    words = row.value.map(code => code.word()).join(" ")
    text.add("{from},{to},{days_cell(season, row.key)},{words}\n")
  }

  text
}
