// The rows that the server saves. A form shows the message that follows each `where`.
import time
import ../share/stock { SeedCount, SomeSeeds, Stock }
import ../share/thresholds { days_set_aside }

pub type UserName = Text
  where not it.is_blank() and it.char_count() <= 100, "Enter a name of up to 100 characters."

pub type BatchNumber = Text
  where not it.is_blank() and it.char_count() <= 30, "Enter a number of up to 30 characters."

pub type Species = Text
  where not it.is_blank() and it.char_count() <= 150, "Enter a species of up to 150 characters."

// A batch's shelf or common name.
pub type Label = Text where it.char_count() <= 100, "Keep this to 100 characters."

pub type Note = Text where it.char_count() <= 2_000, "Keep this to 2,000 characters."
pub type Months = Int where 1 <= it <= 240, "Enter a whole number of months, from 1 to 240."

// What the curator says about a batch, and may change later.
pub data Details {
  number: BatchNumber,  // This is what's written on the packet.
  species: Species,
  common_name: Label = "",
  collected_on: time.Date,
  shelf: Label = "",
  notes: Note = "",
  interval_months: Months = 12,  // This is the interval before any halving.
  test_size: SomeSeeds = 25,
  reserve: SeedCount,
}

// A batch that has been replaced by a fresh collection is retired too.
pub type Standing = in_use | retired | replaced(by_id: Text)

pub data Batch {
  details: Details,
  stock: Stock,
  entered_on: time.Date,
  standing: Standing = :in_use,
  size_before_edits: SomeSeeds? = none,  // See "The usual test size", below.
}

pub type Pretreatment = Text
  where not it.is_blank() and it.char_count() <= 40, "Enter a name of up to 40 characters."

// What went into the dish.
pub data Sowing {
  seeds: SomeSeeds,
  pretreatment: Pretreatment,
  sown_on: time.Date,
  note: Note = "",
}

pub type Reason = Text
  where not it.is_blank() and it.char_count() <= 300, "Say what happened, in up to 300 characters."

pub type Outcome =
  | growing
  | counted(sprouted: SeedCount)
  | spoiled(reason: Reason)     // The seeds are gone, as to mould, and show nothing.
  | struck_out(reason: Reason)  // It never happened, or a corrected test has taken its place.

pub fn Outcome.sprouted(self) -> SeedCount {
  if self is :counted(seeds) { seeds } else { 0 }
}

// The test that another has taken the place of, and the one that began their chain of corrections.
pub data Corrected { id: Text, first_id: Text }

// A sprouting test. The code calls it a trial, to tell it from the program's own tests.
pub data Trial {
  batch_id: Text,
  sowing: Sowing,
  sown_by: Text,
  outcome: Outcome,
  outcome_by: Text,
  corrects: Corrected? = none,
  usual_size: SomeSeeds? = none,  // See "The usual test size", below.
} where outcome.sprouted() <= sowing.seeds

// The id that this test was first recorded under, given the one that it has now.
pub fn Trial.first_id(self, id: Str) -> Text { @corrects?.first_id else id }

// How many of its batch's seeds this accounts for.
pub fn Trial.seeds_used(self) -> SeedCount {
  if @outcome is :struck_out(_) { 0 } else { @sowing.seeds }
}

// A test is recorded before the packet is opened, so for a while its seeds may still be in there.
pub fn Trial.is_set_aside(self, today: time.Date) -> Bool {
  @outcome is :growing and time.days_between(@sowing.sown_on, today) < days_set_aside
}

pub type Event =
  | received
  | sown(sowing: Sowing)
  | ended(sowing: Sowing, outcome: Outcome)
  | corrected(was: Sowing, now: Sowing, has_changed_note: Bool, reason: Reason)
  | edited(was: Details, now: Details)
  | recounted(was: SeedCount, reason: Reason)
  | retired
  | replaced(by_number: BatchNumber)
  | restored

// A line of a batch's history. `stored` is how many seeds it had afterwards.
pub data Entry { at: Moment, by: Text, event: Event, stored: SeedCount }

// ## The usual test size
// A batch's `details.test_size` is its usual test size today. Small results are judged by it, so if
// that were all, raising it would wipe the warnings that they had given. Each test therefore keeps
// the size that its batch had when it was first recorded.
//
// A new test saves that as its `usual_size`, and a correction copies it. A test from an older
// release saved none, so its batch keeps one for it. That's `test_size` until the batch is first
// edited, and `size_before_edits` from then on. These three methods hide the difference.

pub fn Trial.kept_size(self, batch: Batch) -> SomeSeeds {
  @usual_size else batch.size_kept_for_older_tests()
}

pub fn Batch.size_kept_for_older_tests(self) -> SomeSeeds {
  @size_before_edits else @details.test_size
}

// The batch after an edit, which leaves its older tests the size that they had.
pub fn Batch.with_details(self, take details: Details) -> Batch {
  Batch { ..self, details, size_before_edits: @size_kept_for_older_tests() }
}
