// Days, which are dates as numbers. They count on from 1970-01-01, which is day 0.
import time { Date }

// No stay arrives before 0000-01-01.
pub const earliest_day = -719_528

// No code can be written after 9999-12-31, though a pattern may have letters for stays that run on.
pub const latest_day = 2_932_896

pub fn date_of(day: Int) -> Date { Date.from_day_number(day) }

// Whether the day is from 0000-01-01 to 9999-12-31. This doesn't use `earliest_day` or
// `latest_day`, so that a slip in either would fail the proofs.
pub spec fn is_a_date(day: Int) -> Bool { -719_528 <= day <= 2_932_896 }

// The day as YYYY-MM-DD.
pub spec fn day_text(day: Int) -> [u8] { time.date_text(time.date_of_epoch_day(day)) }
