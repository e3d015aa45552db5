// The garden's calendar.
import time
import zone

// Western Australia has no daylight saving.
const utc_offset = 8h

pub fn date(at: Moment) -> time.Date { time.date(at + utc_offset) }

expect date(Moment.epoch() + 15h + 59m).day == 1
expect date(Moment.epoch() + 16h).day == 2

// As in "8 March 2027".
pub fn in_words(day: time.Date) -> Text { zone.format("%-d %B %Y", day.start_of_day()) }
