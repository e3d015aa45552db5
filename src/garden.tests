// What the scenes share. A scene starts on Monday 1 March 2027, just after 5 pm in Perth.
import time
import ./records { Details }

pub fn day(text: Str) -> time.Date { time.Date.parse(text) else panic("that isn't a date") }

pub const kangaroo_paw = Details {
  number: "KP-1",
  species: "Anigozanthos manglesii",
  common_name: "Red and green kangaroo paw",
  collected_on: day("2020-01-15"),
  interval_months: 12,
  test_size: 20,
  reserve: 100,
}
