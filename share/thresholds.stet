// The judgements that the brief leaves to us. NOTES.md gives the rules, and the guide screen
// quotes these figures to volunteers.

// A result needs this many seeds to be judged, or else its batch's usual test size, now or as it
// was when one of its tests was recorded.
pub const seeds_to_judge = 10

// A fall of this many percentage points is a dip, or a decline if it's clear.
pub const decline_points = 10

// A fall is clear if it's at least this many standard errors.
pub const clear_standard_errors = 2

// A dip is tested again this many months after its sowing, at the latest.
pub const months_to_check = 3

// A batch is fading once it sprouts at under this share of an earlier result, and clearly so.
pub const fading_percent_of_best = 75

// A result under this shows next to no life.
pub const poor_percent = 10

// A batch is running out once it can't spare the seed for this many more tests.
pub const comfortable_test_count = 3

// A count can't be saved until this many days after the sowing.
pub const days_before_count = 7

// A growing test's seeds may still be in the packet until this many days after its sowing.
pub const days_set_aside = 7

// Most dishes have done sprouting after this many weeks.
pub const weeks_to_sprout = 4

// A test that's due within this many days is shown as coming up.
pub const days_of_notice = 90

// A volunteer may add this many lines of history in a day. A test with its result takes two.
pub const daily_entries = 2_000
