// The count of a batch's seeds.

// A spoonful of orchid seed runs to millions, so this limit only catches a slip of the hand.
pub const max_seeds = 1_000_000_000

pub type SeedCount = Int where 0 <= it <= max_seeds, "Enter a whole number of seeds."
pub type SomeSeeds = Int where 1 <= it <= max_seeds, "Enter a whole number of seeds, 1 or more."

// A Stock that doesn't add up can't be made, saved or read back from the disk.
pub data Stock { received: SeedCount, stored: SeedCount, tested: SeedCount }
  where received == stored + tested

pub fn Stock.new(received: SeedCount) -> Stock { Stock { received, stored: received, tested: 0 } }
