pub fn result_in(
  year: time.Year,
  pretreatment: Str,
  sprouted: SeedCount,
  of: SomeSeeds = 100,
) -> Reading {
  Reading { pretreatment, sown_on: time.Date { year, month: 6, day: 1 }, sown: of, sprouted }
}

// One smoke test a year from 2020, with these percentages.
pub fn yearly(percents: [Percent]) -> List<Reading> {
  List.filled_by(percents.size, i => result_in(2020 + i, "Smoke", percents[i]))
}

fn falls_in(results: [Reading]) -> List<(Int, Int)> {
  all_series(results)
    .flat_map(it => it.declines())
    .map(it => (Int(it.from.percent()), Int(it.to.percent())))
}

// One smoke test a year from 2020, each given as the seeds that sprouted and those sown.
fn sized(counts: [(SeedCount, SomeSeeds)]) -> List<Reading> {
  List.filled_by(counts.size, i => result_in(2020 + i, "Smoke", counts[i].0, of: counts[i].1))
}

fn out_of_25(counts: [SeedCount]) -> List<Reading> { sized(counts.map(it => (it, 25))) }

// What each result shows, and the year that it fell from.
fn marks(results: [Reading]) -> List<Text> {
  all_series(results).flat_map(it => it.findings).map(finding => {
    if finding.fall() is some(fall) { "{finding.name} {fall.from.sown_on.year}" } else { "" }
  })
}

fn is_fading(results: [Reading]) -> Bool { all_series(results).any(it => it.fading is not none) }

test "a percentage is rounded to the nearest" {
  expect result_in(2020, "Smoke", 1, of: 3).percent() == 33
  expect result_in(2020, "Smoke", 2, of: 3).percent() == 67
  expect result_in(2020, "Smoke", 1, of: 8).percent() == 13
}

test "ten points is a decline if there are seeds enough to be sure, and nine never is" {
  expect falls_in(sized([(900, 1_000), (800, 1_000)])) == [(90, 80)]
  expect marks(sized([(900_000, 1_000_000), (810_000, 1_000_000)])) == ["", ""]
  expect falls_in(yearly([90])).is_empty() and falls_in([]).is_empty()
}

test "a fall that doesn't pass the formula is a dip, and one that just does is a decline" {
  expect marks(yearly([90, 81])) == ["", ""]
  expect marks(yearly([90, 80])) == ["", "dip 2020"]  // 1,000,000 is less than 1,020,000.
  expect marks(yearly([90, 79])) == ["", "decline 2020"]
  expect marks(sized([(30, 50), (20, 50)])) == ["", "decline 2020"]  // Both sides are 1,000,000.
}

test "the formula holds for the largest batches" {
  expect falls_in(sized([(360_000_000, 400_000_000), (320_000_000, 400_000_000)])) == [(90, 80)]
  expect falls_in(sized([(500_000_000, 500_000_000), (0, 500_000_000)])) == [(100, 0)]
}

test "two low results in a row may be added together, but no others" {
  expect marks(out_of_25([20, 14, 14])) == ["", "dip 2020", "decline 2020"]
  expect marks(out_of_25([20, 14, 18, 14])) == ["", "dip 2020", "", "dip 2020"]
  expect marks(out_of_25([22, 19, 19, 19, 19, 19, 19])).all(it => not it.starts_with("decline"))

  // Each of the two has to be low by itself, however many seeds the other has.
  expect marks(sized([(900, 1_000), (810, 1_000), (8, 10)])) == ["", "", "dip 2020"]
  expect marks(sized([(90, 100), (80, 100), (81, 100)])) == ["", "dip 2020", ""]

  // A low result from before the high one is no part of the fall.
  expect marks(out_of_25([14, 20, 14])) == ["", "", "dip 2021"]
}

test "a decline is from the highest result that it has clearly fallen from" {
  expect falls_in(sized([(10, 10), (190, 200), (168, 200)])) == [(95, 84)]
  expect marks(yearly([90, 95, 92, 50])) == ["", "", "", "decline 2021"]
}

test "of equal results, a dip or a decline is from the latest, and fading from the earliest" {
  expect marks(yearly([90, 90, 80])) == ["", "", "dip 2021"]
  expect marks(yearly([90, 90, 50])) == ["", "", "decline 2021"]
  expect all_series(yearly([90, 90, 50]))[0].fading?.from.sown_on.year == 2020
}

test "a slow slide is caught, and one fall is counted once" {
  expect falls_in(yearly([90, 84, 78, 76, 72, 68, 64])) == [(90, 78), (78, 64)]
  expect falls_in(yearly([90, 60, 60, 60])) == [(90, 60)]
}

test "a decline is lifted by two later results in a row that are under ten points below" {
  expect marks(yearly([90, 60, 81, 81]))[1] == "lifted_decline 2020"
  expect marks(yearly([90, 60, 60, 100, 95]))[1] == "lifted_decline 2020"
  expect marks(yearly([90, 60] + each([90], [81, 80], [80, 81], [85, 80, 85])))[1] == "decline 2020"
}

test "recovery goes by the result that the decline fell from, and not by the highest" {
  expect marks(sized([(10, 10), (190, 200), (168, 200), (86, 100), (86, 100)]))[2]
    == "lifted_decline 2021"
}

test "a lifted decline still parts the results, and a fresh fall doesn't bring it back" {
  expect marks(yearly([90, 60, 81, 81, 75])) == ["", "lifted_decline 2020", "", "", ""]
  expect marks(yearly([90, 60, 85, 85, 50])) == ["", "lifted_decline 2020", "", "", "decline 2023"]
  expect falls_in(yearly([90, 70, 50, 65, 65])) == [(90, 70)]
}

test "seed that wakes from dormancy is held against its new best" {
  expect falls_in(yearly([40, 85, 70])) == [(85, 70)]
}

test "a poor result with another pretreatment is no decline, and doesn't hide one" {
  results = [result_in(2020, "Smoke", 90), result_in(2021, "Untreated", 12)]
  expect falls_in(results).is_empty() and not is_fading(results)
  expect falls_in(results + [result_in(2022, "Smoke", 70)]) == [(90, 70)]
}

test "results are taken in the order that they were sown" {
  expect falls_in(yearly([50, 90]).reversed()).is_empty()
  expect falls_in(yearly([90, 50]).reversed()) == [(90, 50)]
}

test "replicates are added together, each by its size" {
  replicates = [result_in(2020, "Smoke", 30, of: 30), result_in(2020, "Smoke", 2, of: 10)]
  expect all_series(replicates)[0].readings == [result_in(2020, "Smoke", 32, of: 40)]
  expect falls_in(replicates).is_empty()
}

test "a batch is fading under three quarters of its best, until it recovers" {
  expect not is_fading(yearly([80, 60]))
  expect is_fading(yearly([70, 80, 72, 59]))
  expect not is_fading(yearly([80, 50, 75]))
  expect not is_fading(yearly([8, 4]))  // That's a single seed in 25.
}

test "a batch is fading only from a result that it has clearly fallen from" {
  expect not is_fading(out_of_25([20, 14]))
  expect is_fading(out_of_25([20, 14, 14]))
  expect not is_fading(sized([(10, 10), (900, 1_000), (74, 100)]))
  expect all_series(sized([(8, 10), (750, 1_000), (550, 1_000)]))[0].fading?.from.percent() == 75

  // A decline between the two doesn't hide it, and may be the low result that's added.
  expect marks(out_of_25([20, 10, 14])) == ["", "decline 2020", ""]
  expect is_fading(out_of_25([20, 10, 14]))
}

test "a batch barely sprouts only if nothing that was tried works" {
  dormant = [result_in(2020, "Untreated", 9)]
  expect barely_sprouts(all_series(dormant))
  expect not barely_sprouts(all_series(dormant + [result_in(2019, "Smoke", 10)]))
  expect barely_sprouts(all_series(yearly([15, 8])))
  expect not barely_sprouts([])
}

type Treatment = smoke | heat | untreated
type Year = Int where 2020 <= it <= 2025

test "any results make one series for each pretreatment, with every seed in its own" (
  dishes: List<(Treatment, Year, Percent)>,
) {
  results = dishes.map(((treatment, year, sprouted)) => result_in(year, treatment.name, sprouted))
  all = all_series(results)
  for treatment in Treatment.all {
    own = results.filter(it => it.pretreatment == treatment.name)
    expect all.filter(it => it.pretreatment == treatment.name) == all_series(own.reversed())
    readings = all_series(own).flat_map(it => it.readings)
    expect readings.sum(it => it.sprouted) == own.sum(it => it.sprouted)
    expect readings.sum(it => it.sown) == own.sum(it => it.sown)
    for i in 1..readings.size { expect readings[i - 1].sown_on < readings[i].sown_on }
  }
}
