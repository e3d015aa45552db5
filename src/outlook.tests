// Batches and tests that are made up with no server, for the tests of each part of an outlook.
import ../share/stock { SeedCount, SomeSeeds, Stock }
import ./garden { day, kangaroo_paw, sowing_of }
import ./records { Outcome, Pretreatment }

// It's tested every 12 months, 20 seeds at a time, and keeps 100.
pub fn batch_storing(stored: SeedCount) -> Batch {
  Batch { details: kangaroo_paw, stock: Stock(stored), entered_on: day("2026-11-05") }
}

pub fn dish(
  on: Str,
  outcome: Outcome,
  pretreatment: Pretreatment = "Smoke",
  of: SomeSeeds = 20,
) -> Trial {
  Trial {
    batch_id: "paw",
    sowing: sowing_of(of, pretreatment, on),
    sown_by: "ann",
    outcome,
    outcome_by: "ann",
  }
}

pub fn outlook_after(trials: [Trial]) -> Outlook { of(batch_storing(500), trials) }

// These are few, so that tests are often replicates, and results often tie.
pub type Treatment = smoke | heat | untreated
type Year = Int where 2020 <= it <= 2023
type Share = Int where 0 <= it <= 2  // How many halves of the seeds sprout.
pub type FewSeeds = Int where 1 <= it <= 9
pub type Drawn = (Treatment, Year, Share)

pub fn drawn_dish(drawn: Drawn, seeds: SomeSeeds) -> Trial {
  (treatment, year, halves) = drawn
  pretreatment = Pretreatment.of(treatment.name) else never
  dish("{year}-06-01", :counted(seeds * halves / 2), pretreatment, of: seeds)
}
