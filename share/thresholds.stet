// The judgements that the brief leaves to us. NOTES.md gives the reasons, and the guide screen
// quotes these figures to volunteers.

// A fall of this many percentage points is a decline.
pub const decline_points = 10

// A batch is fading once it sprouts at under this share of its best.
pub const fading_percent_of_best = 75

// A result under this shows next to no life.
pub const poor_percent = 10
