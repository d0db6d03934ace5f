// The register counts in whole days, by the calendar at the post.
import time

// The number of days since 1970, which is easier to count with than a date.
pub type Day = time.DayNumber

pub fn date_of(day: Day) -> time.Date { time.Date.from_day_number(day) }
