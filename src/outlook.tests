import ../share/stock { SeedCount, SomeSeeds, Stock }
import ./garden { day, kangaroo_paw, sowing_of }
import ./records { Outcome, Pretreatment }

// It's tested every 12 months, 20 seeds at a time, and keeps 100.
pub fn batch_storing(stored: SeedCount) -> Batch {
  Batch { details: kangaroo_paw, stock: Stock(stored), entered_on: day("2026-11-05") }
}

pub fn dish(
  on: Str,
  outcome: Outcome,
  pretreatment: Pretreatment = "Smoke",
  of: SomeSeeds = 20,
) -> Trial {
  Trial {
    batch_id: "paw",
    sowing: sowing_of(of, pretreatment, on),
    sown_by: "ann",
    outcome,
    outcome_by: "ann",
  }
}

pub fn outlook_after(trials: [Trial]) -> Outlook { of(batch_storing(500), trials) }

test "a batch is running out with seed for under three tests, and isn't due with none" {
  expect of(batch_storing(160), []).warnings.is_empty()
  expect of(batch_storing(159), []).warnings == [:running_out(2)]
  expect of(batch_storing(101), []).due_on is not none

  empty = of(batch_storing(each(100, 40)), [])
  expect empty.warnings == [:running_out(0)] and empty.spare == 0 and empty.due_on is none
}

test "a batch whose seed has died is to be collected again" {
  outlook = outlook_after([dish("2025-03-10", :counted(18)), dish("2026-03-10", :counted(0))])
  expect outlook.warnings[..] is [:fading(_), :barely_sprouts]
}

test "a retired batch is never due, and gives no warning" {
  retired = of(Batch { ..batch_storing(110), standing: each(:retired, :replaced("new")) }, [])
  expect retired.due_on is none and retired.warnings.is_empty()
}

// These are few, so that tests are often replicates, and results often tie.
pub type Treatment = smoke | heat | untreated
pub type Year = Int where 2020 <= it <= 2023
pub type Share = Int where 0 <= it <= 2  // How many halves of the seeds sprout.
pub type FewSeeds = Int where 1 <= it <= 9
pub type Drawn = (Treatment, Year, Share)

pub fn drawn_dish(drawn: Drawn, seeds: SomeSeeds) -> Trial {
  (treatment, year, halves) = drawn
  pretreatment = Pretreatment.of(treatment.name) else never
  dish("{year}-06-01", :counted(seeds * halves / 2), pretreatment, of: seeds)
}
