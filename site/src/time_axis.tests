fn ticks_between(first: Str, last: Str) -> List<Text> {
  axis = Axis { first: time.Date.parse(first) else never, last: time.Date.parse(last) else never }
  axis.ticks().map(day => "{day}")
}

expect ticks_between("2026-11-20", "2027-01-05") == ["2026-12-01", "2027-01-01"]

expect ticks_between("2026-03-01", "2027-03-01")
  == ["2026-04-01", "2026-07-01", "2026-10-01", "2027-01-01"]

expect ticks_between("2019-03-10", "2027-03-01")
  == ["2020-01-01", "2022-01-01", "2024-01-01", "2026-01-01"]

expect ticks_between("0026-01-01", "2027-03-01").size <= 5
