import ../share/stock { SeedCount, SomeSeeds, Stock }
import ./garden { day, kangaroo_paw, sowing_of }
import ./records { Outcome, Pretreatment }

// It's tested every 12 months, 20 seeds at a time, and keeps 100.
pub fn batch_storing(stored: SeedCount) -> Batch {
  Batch { details: kangaroo_paw, stock: Stock(stored), entered_on: day("2026-11-05") }
}

pub fn dish(
  on: Str,
  outcome: Outcome,
  pretreatment: Pretreatment = "Smoke",
  of: SomeSeeds = 20,
) -> Trial {
  Trial {
    batch_id: "paw",
    sowing: sowing_of(of, pretreatment, on),
    sown_by: "ann",
    outcome,
    outcome_by: "ann",
  }
}

pub fn outlook_after(trials: [Trial]) -> Outlook { of(batch_storing(500), trials) }

test "a batch that has never been tested is due from the day that it was entered" {
  expect outlook_after([]).due_on == day("2026-11-05")
  expect outlook_after([]).warnings.is_empty()
}

test "a test is due one interval after the latest sowing, whenever that was entered" {
  trials = [dish("2026-03-10", :counted(18)), dish("2025-03-10", :counted(18))]
  expect outlook_after(trials).due_on == day("2027-03-10")
  expect outlook_after([dish("2024-02-29", :counted(18))]).due_on == day("2025-02-28")
}

test "a growing test puts off the next, and one that's spoiled or struck out doesn't" {
  first = dish("2025-03-10", :counted(18))
  growing = outlook_after([first, dish("2026-04-01", :growing)])
  expect growing.due_on == day("2027-04-01") and growing.interval_months == 12
  lost = outlook_after([first, dish("2026-04-01", each(:spoiled("Mould"), :struck_out("Oops")))])
  expect lost.due_on == day("2026-03-10") and lost.warnings.is_empty()
}

test "each decline halves the interval, down to a month" {
  var trials = List<Trial>(), intervals = List<Int>()
  for i, sprouted in [200, 180, 180, 160, 140, 120] {
    trials.push(dish("{2020 + i}-08-31", :counted(sprouted), of: 200))
    intervals.push(outlook_after(trials).interval_months)
  }

  expect intervals == [12, 6, 6, 3, 1, 1]
  expect outlook_after(trials[..2]).due_on == day("2022-02-28")
}

test "a dip halves nothing, and isn't fading however far it is" {
  outlook = outlook_after([dish("2024-03-10", :counted(16)), dish("2025-03-10", :counted(11))])
  expect outlook.interval_months == 12 and outlook.warnings.is_empty()
}

test "a lower result with another pretreatment changes nothing" {
  outlook =
    outlook_after([dish("2025-03-10", :counted(18)), dish("2026-03-10", :counted(0), "Heat")])
  expect outlook.interval_months == 12 and outlook.warnings.is_empty()
  expect outlook.due_on == day("2026-03-10")
}

test "any pretreatment puts off the next test until a result, with enough seeds, reaches 10%" {
  heat = dish("2026-03-10", :growing, "Heat")
  expect outlook_after([dish("2025-03-10", :counted(9), of: 100), heat]).due_on == day("2027-03-10")
  expect outlook_after([dish("2025-03-10", :counted(9), of: 9), heat]).due_on == day("2027-03-10")
  expect outlook_after([dish("2025-03-10", :counted(10), of: 100), heat]).due_on
    == day("2026-03-10")
}

test "a pretreatment that holds the best result puts off the next test, however it does now" {
  trials = [
    dish("2023-03-10", :counted(18)),
    dish("2025-03-10", :counted(17), "Heat"),
    dish("2024-03-10", :counted(4)),
  ]
  expect outlook_after(trials).due_on == day("2024-09-10")
}

test "two pretreatments that decline on one day halve the interval once" {
  firsts = [dish("2025-03-10", :counted(18)), dish("2025-03-10", :counted(18), "Heat")]
  smoke = dish("2026-03-10", :counted(10))
  expect outlook_after(firsts + [smoke, dish("2026-03-10", :counted(10), "Heat")]).interval_months
    == 6
  expect outlook_after(firsts + [smoke, dish("2026-09-10", :counted(10), "Heat")]).interval_months
    == 3
}

test "a day's halving stands until each of its declines is lifted" {
  var trials = List<Trial>()
  for i, sprouted in [18, 10, 18, 18] {
    trials.push(dish("{2020 + i}-03-10", :counted(sprouted)))
    trials.push(dish("{2020 + i}-03-10", :counted(sprouted), "Heat"))
  }

  expect outlook_after(trials[..7]).interval_months == 6
  expect outlook_after(trials).interval_months == 12
}

test "a weaker pretreatment's recovery undoes its own halving, and no more" {
  var trials: List<Trial> = [dish("2020-01-20", :counted(20))]
  for i, sprouted in [15, 5, 15, 15] {
    trials.push(dish("{2020 + i}-03-10", :counted(sprouted), "Heat"))
  }

  expect outlook_after(trials[..4]).due_on == day("2020-07-20")
  expect outlook_after(trials).due_on == day("2021-01-20")
}

test "a batch is running out with seed for under three tests, and isn't due with none" {
  expect of(batch_storing(160), []).warnings.is_empty()
  expect of(batch_storing(159), []).warnings == [:running_out(2)]
  expect of(batch_storing(101), []).due_on is not none

  empty = of(batch_storing(each(100, 40)), [])
  expect empty.warnings == [:running_out(0)] and empty.spare == 0 and empty.due_on is none
}

test "a batch whose seed has died is to be collected again" {
  outlook = outlook_after([dish("2025-03-10", :counted(18)), dish("2026-03-10", :counted(0))])
  expect outlook.warnings[..] is [:fading(_), :barely_sprouts]
}

test "a retired batch is never due, and gives no warning" {
  retired = of(Batch { ..batch_storing(110), standing: each(:retired, :replaced("new")) }, [])
  expect retired.due_on is none and retired.warnings.is_empty()
}

// These are few, so that tests are often replicates, and results often tie.
pub type Treatment = smoke | heat | untreated
pub type Year = Int where 2020 <= it <= 2023
pub type Share = Int where 0 <= it <= 2  // How many halves of the seeds sprout.
pub type FewSeeds = Int where 1 <= it <= 9
pub type Drawn = (Treatment, Year, Share)

pub fn drawn_dish(drawn: Drawn, seeds: SomeSeeds) -> Trial {
  (treatment, year, halves) = drawn
  pretreatment = Pretreatment.of(treatment.name) else never
  dish("{year}-06-01", :counted(seeds * halves / 2), pretreatment, of: seeds)
}

test "a sowing that can't show a decline in the best pretreatment never makes a batch due later" (
  earlier: List<Drawn>,
  tried: Treatment,
  few: FewSeeds,
) {
  others = earlier.filter(it => it.0 != tried).map(it => drawn_dish(it, 20))
  pretreatment = Pretreatment.of(tried.name) else never
  small = dish("2027-01-10", each(:growing, :counted(few)), pretreatment, of: few)
  expect outlook_after(others + [small]).due_on == outlook_after(others).due_on

  best =
    outlook_after(others).series.flat_map(it => it.readings).map(it => it.percent()).max() else 0
  if best < 10 { return }
  worse = dish("2027-01-10", each(:growing, :counted(best - 1)), pretreatment, of: 100)
  expect outlook_after(others + [worse]).due_on == outlook_after(others).due_on
}
