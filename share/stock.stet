// The count of a batch's seeds.

// A spoonful of orchid seed runs to millions, so this limit only catches a slip of the hand.
pub const max_seeds = 1_000_000_000

pub type SeedCount = Int where 0 <= it <= max_seeds, "Enter a whole number of seeds."
pub type SomeSeeds = Int where 1 <= it <= max_seeds, "Enter a whole number of seeds, 1 or more."

// A Stock that doesn't add up can't be made, saved or read back from the disk.
pub data Stock { received: SeedCount, stored: SeedCount, tested: SeedCount }
  where received == stored + tested

pub fn Stock.new(received: SeedCount) -> Stock { Stock { received, stored: received, tested: 0 } }

// The seeds that tests may use. The reserve can be more than what's stored, as after a recount.
pub fn Stock.spare(self, reserve: SeedCount) -> SeedCount { max(0, @stored - reserve) }

// The stock after a test has taken its seeds, or none if that would dip into the reserve.
pub fn Stock.after_sowing(self, sown: SomeSeeds, reserve: SeedCount) -> Stock? {
  claim (result is not none) == (@stored - sown >= reserve)
  claim if result is some(left) {
    left.received == @received and left.tested == @tested + sown and left.stored >= reserve
  }

  if sown > @spare(reserve) { return none }
  Stock { received: @received, stored: @stored - sown, tested: @tested + sown }
}

// The stock after a test that never happened has given its seeds back.
pub fn Stock.after_returning(self, seeds: SeedCount) -> Stock {
  require seeds <= @tested

  Stock { received: @received, stored: @stored + seeds, tested: @tested - seeds }
}

// The stock after a test turns out to have sown `extra` more seeds, or fewer if that's negative,
// when a recount has already put the seeds stored right. That took the difference for seeds
// received, so that's the figure to change. It's none if that's beyond the limit.
pub fn Stock.after_correcting_received(self, extra: Int) -> Stock? {
  require -extra <= @tested

  Stock { received: try SeedCount.of(@received + extra), stored: @stored, tested: @tested + extra }
}

// The stock after the packet has been counted again. The tests are known, so a different number in
// the packet means that a different number was received. It's none if that's beyond the limit.
pub fn Stock.after_recount(self, stored: SeedCount) -> Stock? {
  Stock { received: try SeedCount.of(stored + @tested), stored, tested: @tested }
}
