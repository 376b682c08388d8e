// A calendar of restrictions, and what it means for a stay to be permitted by one.
//
// Days are numbered consecutively. A stay of n nights that arrives on day a includes the nights of
// days a to a + n - 1, and checks out on day a + n.

// No stay can be longer than the span from 0000-01-01 to 9999-12-31.
pub const most_nights = 3_652_424
pub type Nights = Int where 1 <= it <= most_nights

// The restrictions on one date. The defaults restrict nothing.
pub data Restrictions {
  // These bind a stay that includes the date's night.
  is_closed: Bool = false,
  min_through: Nights = 1,
  // These bind a stay that arrives on the date.
  no_arrival: Bool = false,
  min_stay: Nights = 1,
  max_stay: Nights? = none,
  // This binds a stay that checks out on the date.
  no_departure: Bool = false,
}

// `seasons` holds the first day of each season, in order. A season repeats its first week until the
// next one starts, so that a rule which runs for centuries needs only a few entries in `days`. A
// calendar that's written date by date has no seasons.
pub data Calendar { days: Map<Int, Restrictions> = Map(), seasons: List<Int> = [] }

// Returns the restrictions on the same weekday, in the first week of this day's season.
fn Calendar.repeated_on(self, day: Int) -> Restrictions {
  claim @days.has(day) or result == listed(self, day)

  started = @seasons.partition_point(start => start <= day)
  if started == 0 or started == @seasons.size { return Restrictions {} }
  start = @seasons[started - 1]
  @days.get(start + (day - start) % 7) else Restrictions {}
}

// A day that isn't listed, and repeats none that is, has no restrictions.
pub inline fn Calendar.on(self, day: Int) -> Restrictions {
  @days.get(day) else if @seasons.is_empty() { Restrictions {} } else { @repeated_on(day) }
}

pub fn Calendar.first_day(self) -> Int? {
  claim if result is some(first) { @days.has(first) }
  claim every day: Int {
    if @days.has(day) { result is some(first) and first <= day }
  }

  @days.keys().min()
}

pub fn Calendar.last_day(self) -> Int? {
  claim if result is some(last) { @days.has(last) }
  claim every day: Int {
    if @days.has(day) { result is some(last) and day <= last }
  }

  @days.keys().max()
}

// The longest stay that any date asks for, by either kind of minimum. The stored days are enough,
// even with seasons, since any other day repeats one of them or has no restrictions.
pub fn Calendar.longest_minimum(self) -> Int {
  @days.map((_, restrictions) => max(restrictions.min_stay, restrictions.min_through)).max() else 1
}

// The longest of the dates' maximums, leaving out any that's too long to refuse a stay.
pub fn Calendar.longest_maximum(self) -> Nights? {
  claim if result is some(most) {
    most < most_nights and any day: Int { listed(self, day).max_stay == most }
  }

  claim every day: Int {
    if listed(self, day).max_stay is some(nights) and nights < most_nights {
      result is some(most) and nights <= most
    }
  }

  @days
    .filter_map((_, restrictions) => restrictions.max_stay)
    .filter(nights => nights < most_nights)
    .max()
}

// The definition that the claims are stated in. The program never runs it.
pub spec fn permits(calendar: Calendar, arrival: Int, nights: Int) -> Bool {
  may_arrive(listed(calendar, arrival), nights)
    and every night in arrival..arrival + nights { may_include(listed(calendar, night), nights) }
    and not listed(calendar, arrival + nights).no_departure
}

pub spec fn listed(calendar: Calendar, day: Int) -> Restrictions {
  opaque

  claim if calendar.days.get(day) is some(restrictions) { result == restrictions }
  claim if calendar.seasons.size == 0 and not calendar.days.has(day) { result == Restrictions {} }
  claim result == Restrictions {} or Int.min_value() <= day <= Int.max_value()

  calendar.days.get(day)
    else calendar.days.get(repeated(calendar.seasons, day))
    else Restrictions {}
}

// The day in the first week of this day's season that falls on the same weekday.
pub spec fn repeated(seasons: [Int], day: Int) -> Int {
  opaque

  claim result <= day and (result == day or Int.min_value() <= day <= Int.max_value())
  claim if seasons.size == 0 { result == day }

  started = seasons.partition_point(start => start <= day)
  if started == 0 or started == seasons.size { return day }
  seasons[started - 1] + (day - seasons[started - 1]) % 7
}

pub spec fn may_arrive(restrictions: Restrictions, nights: Int) -> Bool {
  not restrictions.no_arrival
    and restrictions.min_stay <= nights <= (restrictions.max_stay else nights)
}

pub spec fn may_include(restrictions: Restrictions, nights: Int) -> Bool {
  not restrictions.is_closed and nights >= restrictions.min_through
}

// Whether all of its restrictions are on the days from `first` up to `end`.
pub spec fn is_within(calendar: Calendar, first: Int, end: Int) -> Bool {
  every day: Int {
    first <= day < end or listed(calendar, day) == Restrictions {}
  }
}

// Whether it has no restrictions after 9999-12-31, where no file could give any. This doesn't use
// `latest_day`, so that a slip there would fail the proofs.
pub spec fn can_be_written(calendar: Calendar) -> Bool {
  every day: Int { day <= 2_932_896 or listed(calendar, day) == Restrictions {} }
}

// Whether nothing is restricted before the calendar's first date, or after its last.
pub spec fn is_open_outside(calendar: Calendar) -> Bool {
  every day: Int {
    listed(calendar, day) == Restrictions {}
      or ((any first: Int { calendar.days.has(first) and first <= day })
        and any last: Int { calendar.days.has(last) and day <= last })
  }
}

// A night's restrictions reach every stay that includes it, whenever that stay arrived.
pub proof fn night_binds_every_stay(calendar: Calendar, arrival: Int, nights: Nights, night: Int) {
  require arrival <= night < arrival + nights
  require calendar.on(night).is_closed or nights < calendar.on(night).min_through

  claim not permits(calendar, arrival, nights)
}

// Of all that's on the checkout date, only a ban on departures matters.
pub proof fn checkout_is_not_a_night(a: Calendar, b: Calendar, arrival: Int, nights: Nights) {
  require every day in arrival..arrival + nights { listed(a, day) == listed(b, day) }
  require listed(a, arrival + nights).no_departure == listed(b, arrival + nights).no_departure

  claim permits(a, arrival, nights) == permits(b, arrival, nights)
}
