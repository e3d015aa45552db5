pub fn result_in(
  year: time.Year,
  pretreatment: Str,
  sprouted: SeedCount,
  of: SomeSeeds = 100,
) -> Reading {
  Reading { pretreatment, sown_on: time.Date { year, month: 6, day: 1 }, sown: of, sprouted }
}

// One smoke test a year from 2020, with these percentages.
pub fn yearly(percents: [Percent]) -> List<Reading> {
  List.filled_by(percents.size, i => result_in(2020 + i, "Smoke", percents[i]))
}

fn falls_in(results: [Reading]) -> List<(Int, Int)> {
  all_series(results)
    .flat_map(it => it.declines)
    .map(it => (Int(it.from.percent()), Int(it.to.percent())))
}

fn is_fading(results: [Reading]) -> Bool { all_series(results).any(it => it.fading is not none) }

test "a percentage is rounded to the nearest" {
  expect result_in(2020, "Smoke", 1, of: 3).percent() == 33
  expect result_in(2020, "Smoke", 2, of: 3).percent() == 67
  expect result_in(2020, "Smoke", 1, of: 8).percent() == 13
}

test "ten points is a decline, and nine isn't" {
  expect falls_in(yearly([90, 80])) == [(90, 80)]
  expect falls_in(yearly([90, 81])).is_empty()
  expect falls_in(yearly([90])).is_empty() and falls_in([]).is_empty()
}

test "a slow slide is caught, and one fall is counted once" {
  expect falls_in(yearly([90, 84, 78, 76, 72, 68])) == [(90, 78), (78, 68)]
  expect falls_in(yearly([90, 60, 60, 60])) == [(90, 60)]
}

test "seed that wakes from dormancy is held against its new best" {
  expect falls_in(yearly([40, 85, 70])) == [(85, 70)]
}

test "a poor result with another pretreatment is no decline, and doesn't hide one" {
  results = [result_in(2020, "Smoke", 90), result_in(2021, "Untreated", 12)]
  expect falls_in(results).is_empty() and not is_fading(results)
  expect falls_in(results + [result_in(2022, "Smoke", 70)]) == [(90, 70)]
}

test "results are taken in the order that they were sown" {
  expect falls_in(yearly([50, 90]).reversed()).is_empty()
  expect falls_in(yearly([90, 50]).reversed()) == [(90, 50)]
}

test "replicates are added together, each by its size" {
  replicates = [result_in(2020, "Smoke", 30, of: 30), result_in(2020, "Smoke", 2, of: 10)]
  expect all_series(replicates)[0].readings == [result_in(2020, "Smoke", 32, of: 40)]
  expect falls_in(replicates).is_empty()
}

test "a batch is fading under three quarters of its best, until it recovers" {
  expect not is_fading(yearly([80, 60]))
  expect is_fading(yearly([70, 80, 72, 59]))
  expect not is_fading(yearly([80, 50, 75]))
  expect not is_fading(yearly([8, 4]))  // That's a single seed in 25.
}

test "a batch barely sprouts only if nothing that was tried works" {
  dormant = [result_in(2020, "Untreated", 9)]
  expect barely_sprouts(all_series(dormant))
  expect not barely_sprouts(all_series(dormant + [result_in(2019, "Smoke", 10)]))
  expect barely_sprouts(all_series(yearly([15, 8])))
  expect not barely_sprouts([])
}

type Treatment = smoke | heat | untreated
type Year = Int where 2020 <= it <= 2025

test "any results make one series for each pretreatment, with every seed in its own" (
  dishes: List<(Treatment, Year, Percent)>,
) {
  results = dishes.map(((treatment, year, sprouted)) => result_in(year, treatment.name, sprouted))
  all = all_series(results)
  for treatment in Treatment.all {
    own = results.filter(it => it.pretreatment == treatment.name)
    expect all.filter(it => it.pretreatment == treatment.name) == all_series(own.reversed())
    readings = all_series(own).flat_map(it => it.readings)
    expect readings.sum(it => it.sprouted) == own.sum(it => it.sprouted)
    expect readings.sum(it => it.sown) == own.sum(it => it.sown)
    for i in 1..readings.size { expect readings[i - 1].sown_on < readings[i].sown_on }
  }
}
